// Plays the draft back, a pick at a time.
import icons { Icon }
import ../explain
import ../words
import ./state

var wants_to_play = false

live pick_count = state.finished.picks.size
live is_playing = @wants_to_play and state.is_replaying

live next_pick = state.finished.picks.get(state.schedule.picks.size)
pub live next_date = @next_pick.map(pick => state.finished.slots[pick.at].night.date)

task play {
  run while @is_playing

  loop {
    // The first few picks are slow enough to read.
    await sleep(if state.schedule.picks.size < 5 { 1500ms } else { 110ms })
    state.show_picks(state.schedule.picks.size + 1)
  }
}

fn toggle() {
  @wants_to_play = not @is_playing
  if not state.is_replaying { state.show_picks(0) }
}

fn pause_at(count: Int) {
  @wants_to_play = false
  state.show_picks(count)
}

pub view Replay() {
  made: Int = state.schedule.picks.size

  <div class="replay">
    <button class="small" disabled={@pick_count == 0} on.click={toggle()}>
      <Icon name={if @is_playing { icons.pause } else { icons.play }}/>
      if @is_playing { "Pause" } else if state.is_replaying { "Go on" } else { "Watch them pick" }
    </button>
    <input
      type="range"
      aria-label="Picks made"
      disabled={state.is_published}
      min="0"
      max={@pick_count}
      value={made}
      on.input={pause_at(value)}
    />
    <p class="commentary" class.muted={not state.is_replaying}>
      if @next_pick is some(pick) and @next_date is some(date) {
        "Pick {made + 1}: {state.partners[pick.position].name} is {explain.standing(state.finished, made)}, and takes {words.day(date)}."
      } else if state.is_published {
        "The replay is off while the season is published, since nobody picks unless you ask."
      } else {
        "Select a night to see why it went where it did, or to change it."
      }
    </p>
    if state.is_replaying {
      <button class="small ghost" on.click={pause_at(@pick_count)}>"Skip to the end"</button>
    }
  </div>
  if state.is_replaying {
    <p class="unfinished">"This schedule is unfinished. It shows {made} of {@pick_count} picks."</p>
  }
}
