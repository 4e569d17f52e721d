// Dragging by touch. What a drop means is tested with a mouse, in moves.tests.
import test_tabs { BrowserTab, becomes_true, css, open_blank_tab, wait }
import ../helpers/reading { lane, rows, verdict }

with test_tabs

fn open_touch_screen(width: Int, height: Int) -> BrowserTab {
  tab = open_blank_tab()
  tab.add_touch_screen()
  tab.resize(width, height)
  tab.visit("/")
  tab
}

fn open_tablet() -> BrowserTab { open_touch_screen(1024, 768) }

fn open_phone() -> BrowserTab { open_touch_screen(390, 800) }

fn touch(tab: BrowserTab, id: Int) { tab.finger_down(css("#card-{id} h3"), 10.0, 5.0) }

// A finger lifts a card by resting on it.
fn lift(tab: BrowserTab, id: Int) {
  touch(tab, id)
  wait(1s)
}

fn slide_over(tab: BrowserTab, name: Str) {
  tab.finger_move(css("[data-lane={name}]"), 40.0, 50.0)
  tab.finger_move(css("[data-lane={name}]"), 60.0, 62.0)
  wait(300ms)
}

fn let_go(tab: BrowserTab) {
  tab.finger_up()
  wait(500ms)
}

fn left_edge(tab: BrowserTab, name: Str) -> F64 { tab.bounding_box(css("[data-lane={name}]")).x }

test "a finger drags a card forward, and that doesn't open it" {
  tab = open_tablet()
  lift(tab, 4)
  slide_over(tab, "Checked")
  let_go(tab)
  expect lane(tab, "Checked") == "L4 L1 L5 L8 L10"
  expect verdict(tab, 4) == "Established: By “Contour integral”"
  expect tab.count(css(".details")) == 0
  tab.tap(css("#card-4 h3"))
  expect tab.texts(css(".details .top .label")) == ["L4"]
}

test "a finger over Refuted shows what would fall, and letting go refutes the card" {
  tab = open_tablet()
  lift(tab, 7)
  slide_over(tab, "Refuted")
  expect tab.texts(css(".lemma:has(.falls) .label")).sorted() == ["L8", "L9"]
  expect tab.is_disabled("Undo")
  let_go(tab)
  expect lane(tab, "Refuted") == "L7 L13"
  expect rows(tab, ".fallen") == ["L8: Rests on hope → Unproved", "L9: Rests on hope → Unproved"]
}

test "a touch that's interrupted moves nothing" {
  tab = open_tablet()
  lift(tab, 7)
  slide_over(tab, "Refuted")
  expect tab.count(css(".falls")) == 2
  tab.cancel_touch()
  wait(500ms)
  expect lane(tab, "Refuted") == "L13" and tab.count(css(".falls")) == 0
  expect tab.is_disabled("Undo")
}

test "on a phone, a swipe from a card scrolls the lanes and moves nothing" {
  tab = open_phone()
  start = left_edge(tab, "Sketched")
  touch(tab, 3)
  tab.finger_move(css(".lanes"), 40.0, 90.0)
  let_go(tab)
  expect left_edge(tab, "Sketched") < start - 50.0
  expect lane(tab, "Sketched") == "L3 L9 L11" and tab.is_disabled("Undo")
}

test "on a phone, a card that's held at the edge gets to a lane that was out of view" {
  tab = open_phone()
  expect left_edge(tab, "Refuted") > 390.0
  lift(tab, 7)
  tab.finger_move(css(".lanes"), tab.bounding_box(css(".lanes")).width - 5.0, 62.0)
  expect becomes_true(5s, () => left_edge(tab, "Refuted") < 250.0)
  slide_over(tab, "Refuted")
  let_go(tab)
  expect lane(tab, "Refuted") == "L7 L13"
}
