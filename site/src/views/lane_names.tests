// However the board is scrolled, a lane shows its name, and a card lands where that name says.
import json
import test_tabs { BoundingBox, BrowserTab, css, open_tab, wait }
import ../reading { lane, standings }
import ../rules/boards { Board }
import ../rules/sketches { board_of }

with test_tabs

const names = ["Conjectured", "Sketched", "Written", "Checked", "Refuted", "Given"]

fn open_board(board: Board, width: Int, height: Int) -> BrowserTab {
  tab = open_tab("/")
  tab.resize(width, height)
  tab.store(:unsent, "board", json.encode(board))
  tab
}

fn named_board(rows: [Str]) -> Board {
  var board = board_of(rows)
  for id in 1..=rows.size { board.change(id, it => it.title = "Lemma {id}") }
  board
}

// L1 is checked from L15, and the rest have no argument.
fn twenty_lemmas() -> Board {
  named_board(List.filled_by(20, at => if at == 0 { "checked 15"[..] } else { ""[..] }))
}

fn lane_box(tab: BrowserTab, name: Str) -> BoundingBox {
  tab.bounding_box(css("[data-lane={name}]"))
}

fn heading(tab: BrowserTab, name: Str) -> BoundingBox {
  tab.bounding_box(css("[data-lane={name}] h2"))
}

// The part of the window through which the lanes are seen.
fn opening(tab: BrowserTab) -> BoundingBox {
  (across, down) = (tab.bounding_box(css(".lanes")), tab.bounding_box(css(".workspace")))
  BoundingBox { x: across.x, y: down.y, width: across.width, height: down.height }
}

// Layout rounds to a fraction of a pixel.
fn is_within(inner: BoundingBox, outer: BoundingBox) -> Bool {
  inner.x > outer.x - 1.0
    and inner.y > outer.y - 1.0
    and inner.x + inner.width < outer.x + outer.width + 1.0
    and inner.y + inner.height < outer.y + outer.height + 1.0
}

fn readable_names(tab: BrowserTab) -> List<Str> {
  frame = opening(tab)
  names.filter(name => is_within(heading(tab, name), frame))
}

fn scroll_down_to(tab: BrowserTab, id: Int) {
  tab.hover(css("#card-{id} h3"))
  wait(500ms)
}

// It goes by the window's coordinates, so that the test scrolls nothing on the way.
fn carry(tab: BrowserTab, id: Int, x: F64, y: F64) {
  tab.point_at(css("#card-{id} h3"), 10.0, 5.0)
  tab.pointer_down()
  tab.point_at(css(".app"), x - 8.0, y)
  tab.point_at(css(".app"), x, y)
  wait(100ms)
  tab.pointer_up()
  wait(500ms)
}

fn drop_on_name(tab: BrowserTab, id: Int, name: Str) {
  box = heading(tab, name)
  carry(tab, id, box.x + 20.0, box.y + box.height / 2.0)
}

test "far down a board of twenty, a card can be refuted or accepted without scrolling back" {
  set_time_limit(2m)
  (width, height) = each((1440, 900), (820, 1100))
  (name, outcome) = each(("Refuted", "Unproved"), ("Given", "Established"))
  tab = open_board(twenty_lemmas(), width, height)
  scroll_down_to(tab, 15)
  expect readable_names(tab) == names[..]
  drop_on_name(tab, 15, name)
  expect lane(tab, name) == "L15" and standings(tab, [1]) == [outcome]
}

test "on a phone, the lanes that are in view far down the board show their names" {
  tab = open_board(twenty_lemmas(), 390, 800)
  scroll_down_to(tab, 15)
  expect readable_names(tab) == ["Conjectured", "Sketched"]
  expect names.count(name => lane_box(tab, name).overlaps(opening(tab))) == 2
}
