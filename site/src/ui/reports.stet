// The tabs under the calendar.
import widgets/tabs
import ../runs { runs_of }
import ./balances { Balances }
import ./changes { Changes }
import ./debt { DebtButton }
import ./past_seasons { CloseSeasonButton, PastSeasons }
import ./rate_charts { RateCharts }
import ./run_table { RunTable }
import ./state

table Report | label: Str {
  balances   | "Balances"
  what_if    | "What if"
  runs       | "Runs"
  changes    | "Changes"
  past       | "Past seasons"
}

pub view Reports() {
  var shown = Report.balances

  <section class="panel" aria-label="Reports">
    <tabs.Tabs
      id="reports"
      aria-label="Report"
      items={Report.all}
      selected={@shown}
      on.select={@shown = value}
    >
      view label(report) { "{report.label}" }
    </tabs.Tabs>
    <tabs.Panel id="reports" class="stack report">
      match @shown {
        :balances => <Balances><DebtButton/><CloseSeasonButton/></Balances>
        :what_if => if state.is_published {
          <p class="empty">
            "What if is off while the season is published, since its prices can't change."
          </p>
        } else {
          <RateCharts/>
        }
        :runs => <RunTable runs={runs_of(state.finished)} label="This season's runs"/>
        :changes => <Changes/>
        :past => <PastSeasons/>
      }
    </tabs.Panel>
    // Paper has the changes whichever tab is shown.
    if @shown != :changes and not state.amendments.is_empty() {
      <div class="stack report on-paper"><Changes/></div>
    }
  </section>
}
