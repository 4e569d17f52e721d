// What the page tests do to the board, as a person would.
import test_tabs { BrowserTab, css, open_tab, wait }

// Lifts a card, and holds it over the top of a lane.
pub fn hold_over(tab: BrowserTab, id: Int, name: Str) {
  tab.point_at(css("#card-{id} h3"), 10.0, 5.0)
  tab.pointer_down()
  tab.point_at(css("[data-lane={name}]"), 40.0, 50.0)
  tab.point_at(css("[data-lane={name}]"), 60.0, 62.0)
  wait(300ms)
}

pub fn drag_to(tab: BrowserTab, id: Int, name: Str) {
  hold_over(tab, id, name)
  tab.pointer_up()
  wait(500ms)
}

pub fn set_checked(tab: BrowserTab, id: Int, title: Str) {
  tab.click("Open L{id}")
  tab.type("Stage of {title}", "Checked")
}

pub fn open_finished_board() -> BrowserTab {
  tab = open_tab("/")
  set_checked(tab, 3, "The 3-4-1 trick")
  set_checked(tab, 4, "Contour integral")
  set_checked(tab, 2, "Newman's method")
  tab
}
