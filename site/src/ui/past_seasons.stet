import icons { Icon }
import widgets/dialog
import widgets/toasts
import ../roster { BalanceTooLarge }
import ../season { Season }
import ./balances { StatementTable }
import ./refusals
import ./run_table { RunTable }
import ./state

pub view CloseSeasonButton() {
  next = state.plan.season.next() else return

  // A replay's balances aren't the ones that would be carried.
  <button
    class="primary"
    disabled={state.is_replaying}
    on.click={close_season(state.plan.season, next)}
  >
    "Carry into {next.name()}"<Icon name={icons.arrow_right}/>
  </button>
}

action close_season(season: Season, next: Season) {
  skip if running

  detail = "Its balances and runs will be kept under Past seasons. Partners that are owed time will pick first in {next.name()}."
  if not await dialog.confirm(
    "Close {season.name()}?",
    detail: detail,
    accept: "Close the season",
  ) {
    return
  }

  // Another tab may have closed it meanwhile.
  if state.plan.season != season { return }
  is_saved = state.change(plan => plan.close_season()) catch BalanceTooLarge {} {
    return refusals.show_balance_too_large()
  }

  if is_saved {
    toasts.show("The balances were carried into {next.name()}.", kind: :success)
  }
}

pub view PastSeasons() {
  var chosen: Season? = none
  live shown =
    state.plan.past.first_where(closed => closed.season == @chosen) else state.plan.past.last()

  if @shown is some(shown) {
    <div class="row">
      for i, closed in state.plan.past key i {
        <button
          class="small"
          aria-pressed={closed.season == shown.season}
          on.click={@chosen = closed.season}
        >
          {closed.season.name()}
        </button>
      }
      <span class="muted end">
        "An hour cost {shown.prices.dark} dark, {shown.prices.half_lit} half-lit and {shown.prices.bright} bright."
      </span>
    </div>
    <StatementTable rows={shown.statements} label="Balances of {shown.season.name()}"/>
    <RunTable runs={shown.runs} label="Runs of {shown.season.name()}"/>
  } else {
    <p class="empty">"When you carry a season's balances forward, its results are kept here."</p>
  }
}
