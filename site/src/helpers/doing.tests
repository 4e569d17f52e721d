// What the page tests do to the board, as a person would.
import test_tabs { BrowserTab, css, open_tab, wait }

// A first visit, in a window that has room for the details beside the board.
pub fn open_example() -> BrowserTab {
  tab = open_tab("/")
  tab.resize(1440, 900)
  tab
}

pub fn click_all(tab: BrowserTab, targets: [Str]) {
  for target in targets { tab.click(target) }
}

// Opens a card, and chooses from its menu.
pub fn choose_for(tab: BrowserTab, id: Int, item: Str) {
  click_all(tab, ["Open L{id}", "More for this lemma", item])
}

pub fn add_lemma(tab: BrowserTab, name: Str) {
  tab.click("New lemma")
  tab.type("Name", name)
  tab.click("Save")
}

// The form may then ask whether it's the same claim.
pub fn reword(tab: BrowserTab, id: Int, field: Str, text: Str) {
  click_all(tab, ["Open L{id}", "Edit lemma"])
  tab.type(field, text)
  tab.click("Save")
}

pub fn refute(tab: BrowserTab, id: Int) {
  tab.click("Open L{id}")
  refute_shown(tab)
}

pub fn refute_shown(tab: BrowserTab) { click_all(tab, ["What if it's false?", "Refute it"]) }

pub fn ask_to_combine(tab: BrowserTab, duplicate: Int, kept: Int) {
  choose_for(tab, duplicate, "Duplicate of…")
  tab.type("The card that stays", "L{kept}")
  tab.press("enter")
}

pub fn combine(tab: BrowserTab, duplicate: Int, kept: Int) {
  ask_to_combine(tab, duplicate, kept)
  tab.click("Combine")
}

// `item` is the one in the File menu that asks for it.
pub fn give_file(tab: BrowserTab, item: Str, text: Str) {
  click_all(tab, ["File", item])
  tab.add_file("board.json", "application/json", text.bytes)
  tab.drop_files(css(".drop-zone"), ["board.json"])
}

// Lifts a card, and holds it over the top of a lane.
pub fn hold_over(tab: BrowserTab, id: Int, name: Str) {
  tab.point_at(css("#card-{id} h3"), 10.0, 5.0)
  tab.pointer_down()
  tab.point_at(css("[data-lane={name}]"), 40.0, 50.0)
  tab.point_at(css("[data-lane={name}]"), 60.0, 62.0)
  wait(300ms)
}

pub fn drag_to(tab: BrowserTab, id: Int, name: Str) {
  hold_over(tab, id, name)
  tab.pointer_up()
  wait(500ms)
}

pub fn set_checked(tab: BrowserTab, id: Int, title: Str) {
  tab.click("Open L{id}")
  tab.type("Stage of {title}", "Checked")
}

pub fn open_finished_board() -> BrowserTab {
  tab = open_tab("/")
  set_checked(tab, 3, "The 3-4-1 trick")
  set_checked(tab, 4, "Contour integral")
  set_checked(tab, 2, "Newman's method")
  tab
}
