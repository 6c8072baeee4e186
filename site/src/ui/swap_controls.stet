// Swaps the selected nights with another stretch of a published season.
import time { Date }
import widgets/toasts
import ../swap { Swap, SwapOutcome, choices }
import ../words
import ./clicks
import ./state

pub view SwapControls(first: Date, size: Size) {
  var wanted: Date? = none
  live dates = state.plan.season.dates()
  live offered = if @dates.find(first) is some(at) { choices(at, size, @dates.size) } else { [] }

  // The stretch that was asked for may not suit a later selection.
  live chosen = @offered.first_where(swap => @dates[swap.other] == @wanted) else @offered.first()

  <div class="swap">
    <label>
      "Swap with"
      if @chosen is some(chosen) {
        <select value={@dates[chosen.other]} on.change={@wanted = value}>
          for date in @offered.map(swap => @dates[swap.other]) key date {
            <option value="{date}">{words.day(date)}</option>
          }
        </select>
      } else {
        <select disabled><option>"No room"</option></select>
      }
    </label>
    <button
      disabled={@chosen is none}
      on.click={if not clicks.is_repeat(event) and @chosen is some(swap) { make(swap) }}
    >
      "Swap"
    </button>
  </div>
}

fn make(swap: Swap) {
  var outcome = SwapOutcome {}
  if not state.change(plan => { outcome = plan.swap(swap) }) { return }
  toasts.show("{outcome.changed} nights changed hands.")
  if outcome.skipped > 0 {
    names = words.listed(outcome.unable.map(owner => words.owner(state.schedule, owner)))
    toasts.show(
      "Skipped {outcome.skipped.with_noun("pair", "pairs")} of nights, since {names} can't use what "
        + "{if outcome.unable.size == 1 { "it" } else { "they" }} would get.",
      kind: :warning,
    )
  }
}
