// Ways to take the plan out of the browser, or to replace it.
import browser
import icons { Icon }
import json
import uploads
import widgets/dialog
import widgets/menus { Menu, MenuItem }
import widgets/toasts
import ../example { example_plan }
import ../plan { Plan }
import ../roster { Roster }
import ../spreadsheet
import ./downloads
import ./state
import ./unreadable

pub view FileButtons() {
  <uploads.FileButton
    class="ghost icon"
    aria-label="Open a plan"
    data-tip="Open a plan"
    accept=".json"
    multiple={false}
    on.files={for file in value { open_file(file) }}
  >
    <Icon name={icons.folder_open}/>
  </uploads.FileButton>
  <Menu class="ghost icon" aria-label="More" data-tip="Save, print or start again">
    view label() { <Icon name={icons.ellipsis}/> }
    <MenuItem on.click={downloads.offer("plan.json", json.encode(state.plan))}>
      "Save the plan as a file"
    </MenuItem>
    if state.is_unreadable or unreadable.is_any_set_aside {
      <MenuItem on.click={download_unreadable()}>"Save the plan that couldn't be read"</MenuItem>
    }
    <MenuItem on.click={downloads.offer("nights.csv", spreadsheet.calendar_csv(state.finished))}>
      "Download the calendar as CSV"
    </MenuItem>
    <MenuItem on.click={print()}>"Print"</MenuItem>
    <MenuItem on.click={start_empty()}>"Start again with no partners"</MenuItem>
    <MenuItem on.click={replace_plan(example_plan(state.plan.season))}>
      "Start again from the example"
    </MenuItem>
  </Menu>
}

fn download_unreadable() {
  if unreadable.latest() is some(text) { Files.download(File([text], "unreadable-plan.json")) }
}

action print() {
  skip if running

  state.show_picks(state.finished.picks.size)
  await next_draw()
  Window.print()
}

action open_file(file: File) {
  queue if running

  if await Files.read_text(file) is some(text) and read_plan(text) is some(opened) {
    replace_plan(opened)
  } else {
    toasts.show("That file isn't a plan that this page can read.", kind: :error)
  }
}

// A field that's misspelled would otherwise be skipped, along with the marks or seasons in it.
fn read_plan(text: Str) -> Plan? {
  json.decode_strict<Plan>(text) catch json.Error(_) { return none }
}

fn start_empty() {
  replace_plan(Plan(state.plan.season, state.plan.site, Roster()))
}

// Undo doesn't outlast a reload, and a plan may hold years of balances, so this asks first.
action replace_plan(replacement: Plan) {
  skip if running

  schedule = if state.is_published { "published schedule, " } else { "" }
  detail = "Its {schedule}partners, balances and past seasons will go. To keep them, save the plan as a file first."
  if await dialog.confirm(
    "Replace this plan?",
    detail: detail,
    accept: "Replace",
    is_destructive: true,
  ) {
    state.change(plan => plan = replacement)
  }
}
