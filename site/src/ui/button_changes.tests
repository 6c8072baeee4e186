// Every way to change the small plan with a button, for the tests that have to try them all.
import test_tabs { BrowserTab, css }
import ./controls { choose_from_menu, fill_in }
import ./pages { cell }

pub type ButtonChange =
  | hold
  | reserve
  | mark
  | swap
  | join
  | reshare
  | leave
  | owe
  | move_site
  | move_season
  | close
  | publish
  | withdraw
  | start_again
  | undo
  | redo

// Takes all but the last step of a change, and returns the button that would finish it.
pub fn begin(tab: BrowserTab, change: ButtonChange) -> Text {
  match change {
    :hold | :reserve | :mark => tab.click(cell(21))
    :swap => {
      tab.click("Publish")
      fill_in(tab, cell(7), "Swap with", "Mon 8 Mar")
    }
    :join => fill_in(tab, "Add partner", "Name", "Leiden")
    :reshare => fill_in(tab, "Edit Partner 2", "Shares", "7")
    :leave => for button in ["Edit Partner 2", "Remove…"] { tab.click(button) }
    :owe => fill_in(tab, "Record a debt", "Credits", "5")
    :move_site => fill_in(tab, css(".settings"), "Observatory", "Hanle, India")
    :move_season => fill_in(tab, css(".settings"), "Year", "2030")
    :close => tab.click("Carry into 2027B")
    :publish => {}
    :withdraw => for button in ["Publish", "Withdraw"] { tab.click(button) }
    :start_again => choose_from_menu(tab, "Start again with no partners")
    :undo | :redo => for button in [cell(22), "Nobody", "Maintenance", "Undo"] { tab.click(button) }
  }

  last_button(change)
}

table last_button(change: ButtonChange) -> Str {
  :hold        => "Maintenance"
  :reserve     => "Reserve for Partner 2"
  :mark        => "Unusable for Partner 2"
  :swap        => "Swap"
  :join or :reshare or :move_site or :move_season => "Save"
  :leave       => "Remove"
  :owe         => "Record"
  :close       => "Close the season"
  :publish     => "Publish"
  :withdraw    => "Withdraw the season"
  :start_again => "Replace"
  :undo        => "Undo"
  :redo        => "Redo"
}
