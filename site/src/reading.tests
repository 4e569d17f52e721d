// How the page tests read the board back, and drag its cards.
import test_tabs { BrowserTab, css, open_tab, wait }

// The labels of the cards in a lane, such as "L3 L9".
pub fn lane(tab: BrowserTab, name: Str) -> Text {
  tab.texts(css("[data-lane={name}] .lemma .label")).join(" ")
}

// A card's standing and the reason for it.
pub fn verdict(tab: BrowserTab, id: Int) -> Text {
  tab.texts(css("#card-{id} .standing, #card-{id} .reason")).join(": ")
}

// The rows of a list in the details panel, such as "L4: Check “Contour integral”".
pub fn rows(tab: BrowserTab, list: Str) -> List<Text> {
  (labels, notes) = (tab.texts(css("{list} .label")), tab.texts(css("{list} small")))
  List.filled_by(labels.size, at => "{labels[at]}: {notes[at]}")
}

pub fn banner(tab: BrowserTab) -> Text {
  tab.texts(css(".banner strong, .banner .standing, .banner .tally")).join(", ")
}

// Lifts a card, and holds it over the top of a lane.
pub fn hold_over(tab: BrowserTab, id: Int, name: Str) {
  tab.point_at(css("#card-{id} h3"), 10.0, 5.0)
  tab.pointer_down()
  tab.point_at(css("[data-lane={name}]"), 40.0, 50.0)
  tab.point_at(css("[data-lane={name}]"), 60.0, 62.0)
  wait(300ms)
}

pub fn drag_to(tab: BrowserTab, id: Int, name: Str) {
  hold_over(tab, id, name)
  tab.pointer_up()
  wait(500ms)
}

pub fn standings(tab: BrowserTab, ids: [Int]) -> List<Text> {
  ids.flat_map(id => tab.texts(css("#card-{id} .standing")))
}

pub fn stage_of(tab: BrowserTab, id: Int, title: Str) -> Text {
  tab.click("Open L{id}")
  tab.value("Stage of {title}")
}

pub fn set_checked(tab: BrowserTab, id: Int, title: Str) {
  tab.click("Open L{id}")
  tab.type("Stage of {title}", "Checked")
}

pub fn open_finished_board() -> BrowserTab {
  tab = open_tab("/")
  set_checked(tab, 3, "The 3-4-1 trick")
  set_checked(tab, 4, "Contour integral")
  set_checked(tab, 2, "Newman's method")
  tab
}
