import icons { Icon }
import widgets/dialog
import ../observatory { Observatory }
import ../season { Season, Year }
import ../sky { Latitude, Longitude, Site }
import ../words
import ./publishing { FixedNote }
import ./state

pub view SettingsButton() {
  var is_open = false

  <button class="settings" data-tip="Change the season or the site" on.click={@is_open = true}>
    <Icon name={icons.telescope}/>"{state.plan.season.name()} · {words.place(state.plan.site)}"
  </button>
  if @is_open { <SettingsDialog on.close={@is_open = false}/> }
}

view SettingsDialog(on.close) {
  var first_season = state.plan.season
  var first_site = state.plan.site
  var year: Year? = state.plan.season.year
  var half = state.plan.season.half
  var latitude: Latitude? = state.plan.site.latitude
  var longitude: Longitude? = state.plan.site.longitude

  live site = site_at(@latitude, @longitude)
  live observatory = if @site is some(site) { Observatory.at(site) } else { none }
  live follows_closed = not state.plan.past.is_empty()
  live is_season_fixed = @follows_closed or state.is_published

  fn choose(chosen: Observatory?) {
    @latitude = chosen?.latitude
    @longitude = chosen?.longitude
  }

  // This saves just what was edited, since another tab may have changed the rest.
  fn save() {
    new_site = @site else return
    new_year = @year else return
    var season = copy state.plan.season
    if new_year != @first_season.year { season.year = new_year }
    if @half != @first_season.half { season.half = @half }
    is_saved = state.change(plan => {
      if new_site != @first_site { plan.choose_site(new_site) }
      plan.choose_season(season)
    })

    if is_saved { on.close() }
  }

  <dialog.AlertDialog aria-label="Season and site" on.close={on.close()}>
    <form on.submit={save()}>
      <h2>"Season and site"</h2>
      <FixedNote what="The season and the site"/>
      <div class="pair">
        <label>
          "Year"
          <input inputmode="numeric" required disabled={@is_season_fixed} value={edit @year}/>
        </label>
        <label>
          "Half"
          <select disabled={@is_season_fixed} value={edit @half}>
            <option value="a">"A: Feb to Jul"</option>
            <option value="b">"B: Aug to Jan"</option>
          </select>
        </label>
      </div>
      if @follows_closed {
        <small class="muted">"This season follows the one that you closed."</small>
      }
      <label>
        "Observatory"
        <select disabled={state.is_published} value={@observatory} on.change={choose(value)}>
          for known in Observatory.all { <option value={known.name}>{known.label}</option> }
          <option value="">"Somewhere else"</option>
        </select>
      </label>
      <div class="pair">
        <label>
          "Latitude, ° north" <input required disabled={state.is_published} value={edit @latitude}/>
        </label>
        <label>
          "Longitude, ° east"
          <input required disabled={state.is_published} value={edit @longitude}/>
        </label>
      </div>
      <small class="muted">"South and west are negative. Give at most two decimals."</small>
      <footer>
        <button type="button" on.click={on.close()}>"Cancel"</button>
        <button class="primary" disabled={state.is_published}>"Save"</button>
      </footer>
    </form>
  </dialog.AlertDialog>
}

fn site_at(latitude: Latitude?, longitude: Longitude?) -> Site? {
  Site { latitude: try latitude, longitude: try longitude }
}
