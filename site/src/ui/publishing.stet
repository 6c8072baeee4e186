// Says whether the season is a draft or published, and has the buttons that change that.
import widgets/dialog
import ../season { Season }
import ./state

pub view Publishing() {
  <div class="publishing" class.published={state.is_published}>
    <p class="version" role="status">
      if state.plan.publication is some(published) {
        <strong>"Version {state.plan.version()} is published."</strong>
        " {published.count_changed().with_noun("night has", "nights have")} changed since."
      } else {
        <strong>"Draft"</strong>
      }
    </p>
    <div class="row buttons">
      if state.is_published {
        <button class="small ghost" on.click={withdraw(state.plan.season)}>"Withdraw"</button>
      }
      // A replay's schedule isn't the one that would be published.
      <button
        class="small primary"
        disabled={state.is_replaying or state.plan.next_version() is none}
        on.click={state.change(plan => plan.publish())}
      >
        if state.is_published { "Publish again" } else { "Publish" }
      </button>
    </div>
  </div>
}

action withdraw(season: Season) {
  skip if running

  detail = "It will be a draft again, and be shared out afresh from the nights that you decided. Nights that visitors have booked may change hands."
  if not await dialog.confirm(
    "Withdraw {season.name()}?",
    detail: detail,
    accept: "Withdraw the season",
    is_destructive: true,
  ) {
    return
  }

  // Another tab may have closed it meanwhile.
  if state.plan.season == season { state.change(plan => plan.withdraw()) }
}

// Says why something is switched off, as in `what="The prices"`. It draws nothing in a draft.
pub view FixedNote(what: Str) {
  if state.is_published {
    <small class="muted fixed">"{what} can't change while the season is published."</small>
  }
}
