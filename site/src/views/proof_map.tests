import test_tabs { BrowserTab, css, open_tab, wait }
import ../helpers/doing { click_all, open_example, refute, refute_shown }
import ../helpers/examples { example_board }
import ../helpers/reading { rows }
import ../helpers/sketches { board_of }
import ../helpers/storing { saved, store_board, stored_text }

with test_tabs

fn open_map() -> BrowserTab {
  tab = open_tab("/")
  tab.click("Map")
  tab
}

fn number_in(tab: BrowserTab, selector: Str, attribute: Str) -> Int {
  tab.attribute(css(selector), attribute)?.to_int() else panic("the map's places are whole numbers")
}

// Whether a wire runs from the top of the assumption's box to the knot.
fn is_wired(tab: BrowserTab, knot: Str, assumed: Int) -> Bool {
  (box, dot) = ("#node-{assumed}", "{knot} circle")
  start = "M{number_in(tab, box, "x") + box_width / 2} {number_in(tab, box, "y")} "
  end = " {number_in(tab, dot, "cx")} {number_in(tab, dot, "cy")}"
  tab.count(css("{knot}:has(.wire[d^='{start}'][d$='{end}'])")) == 1
}

test "an argument is wired to just what it assumes" {
  tab = open_map()
  expect tab.count(css(".node")) == 15 and tab.count(css(".knot")) == 15
  for id in 1..=15 {
    expect is_wired(tab, "#knot-2-0", id) == [3, 4, 5, 14, 15].has(id)
  }

  expect tab.attribute(css("#knot-8-0"), "data-standing") == "hopeful"
  expect tab.attribute(css("#knot-8-2"), "data-standing") == "unproved"
}

test "a wire that closes a circle comes down from its assumption to its own knot" {
  tab = open_map()
  expect tab.count(css("#knot-8-2 .wire")) == 1 and tab.count(css(".wire")) == 18
  path = tab.attribute(css("#knot-8-2 .wire"), "d") else ""
  numbers = path[1..].words().list().filter_map(word => word.to_int())
  expect 0 < numbers[0] - number_in(tab, "#node-9", "x") < box_width
  expect numbers[1] == number_in(tab, "#node-9", "y") + box_height
  dot = "#knot-8-2 circle"
  expect path.ends_with(" {number_in(tab, dot, "cx")} {number_in(tab, dot, "cy")}")
}

test "the route of the lemma that's open is bold" {
  tab = open_map()
  expect tab.count(css(".bold")) == 5
  tab.click(css("#node-9 button"))
  expect tab.texts(css(".details h2")) == ["Von Koch's error term"]
  expect tab.count(css(".bold")) == 2 and tab.count(css("#knot-9-0.bold, #knot-8-0.bold")) == 2
}

test "the map shows what would fall" {
  tab = open_map()
  tab.click(css("#node-7 button"))
  tab.click("What if it's false?")
  expect tab.count(css(".falls")) == 2 and tab.count(css("#node-8 .falls, #node-9 .falls")) == 2
}

fn is_in_frame(tab: BrowserTab, id: Int) -> Bool {
  (box, frame) =
    (tab.bounding_box(css("#node-{id} button")), tab.bounding_box(css(".zoomable-frame")))
  frame.x <= box.x
    and box.x + box.width <= frame.x + frame.width
    and frame.y <= box.y
    and box.y + box.height <= frame.y + frame.height
}

fn drawn_width(tab: BrowserTab) -> F64 {
  tab.bounding_box(css(".map svg:has(.node)")).width.round()
}

test "each box that Tab reaches on a zoomed map comes into view, at the same zoom" {
  set_time_limit(2m)
  tab = open_map()
  tab.resize(1440, 900)
  whole = drawn_width(tab)
  for _ in 0..2 { tab.click("Zoom in") }
  wait(1s)
  zoomed = drawn_width(tab)
  expect zoomed > 2.0 * whole
  tab.focus(css(".zoomable-frame"))
  for id in 1..=15 {
    tab.press("tab")
    expect tab.is_focused(css("#node-{id} button"))
    expect is_in_frame(tab, id) and drawn_width(tab) == zoomed
  }
}

// Whether all of it can be seen: in the frame, in the window, and clear of the zoom buttons.
fn is_in_sight(tab: BrowserTab, id: Int) -> Bool {
  box = tab.bounding_box(css("#node-{id} button"))
  workspace = tab.bounding_box(css(".workspace"))

  // Scrolling goes by whole pixels.
  is_in_frame(tab, id)
    and workspace.y - 1.0 <= box.y
    and box.y + box.height <= workspace.y + workspace.height + 1.0
    and not box.overlaps(tab.bounding_box(css(".zoomable-buttons")))
}

test "the box that has the focus is in sight, whatever the map, the window and the zoom" {
  set_time_limit(3m)
  rows: List<Str> = each(
    List.filled(12, ""),
    ["written 2", "written 3", "written 4", "written 5", "written 6", "written 7", ""],
    ["", "checked 7 1", "sketched 2 6", "", "written 3, written 8", "checked 5", "given", ""],
  )
  (width, height) = each((1440, 900), (390, 800), (844, 390))
  tab = open_map()
  store_board(tab, board_of(rows))
  tab.resize(width, height)
  for _ in 0..2 {
    tab.press_in(css(".zoomable-frame"), "+")
    tab.press("+")
    wait(1s)
    zoomed = drawn_width(tab)
    for id in 1..=rows.size {
      tab.press("tab")
      expect tab.is_focused(css("#node-{id} button")) and is_in_sight(tab, id)
    }

    for id in reverse 1..rows.size {
      tab.press("shift+tab")
      expect tab.is_focused(css("#node-{id} button")) and is_in_sight(tab, id)
    }

    expect drawn_width(tab) == zoomed
  }
}

test "the focus comes into view on a map of 200 lemmas, zoomed all the way in" {
  set_time_limit(2m)
  tab = open_map()
  store_board(tab, board_of(List.filled(200, "")))
  for _ in 0..7 { tab.press_in(css(".zoomable-frame"), "+") }
  tab.press("tab")
  expect is_in_sight(tab, 1)
  tab.press_in(css(".zoomable-buttons button:first-child"), "shift+tab")
  expect tab.is_focused(css("#node-200 button")) and is_in_sight(tab, 200)
}

test "the map stays still for a box that's well in view, and for one that's clicked" {
  tab = open_map()
  tab.resize(1440, 900)
  tab.press_in(css(".zoomable-frame"), "+")
  tab.press("tab")
  expect is_in_frame(tab, 1)
  first = tab.bounding_box(css("#node-1 button"))
  tab.press("tab")
  expect tab.is_focused(css("#node-2 button")) and tab.bounding_box(css("#node-1 button")) == first

  expect not is_in_frame(tab, 10)
  tab.point_at(css("#node-10 button"), 10.0, 10.0)
  tab.pointer_down()
  tab.pointer_up()
  wait(1s)
  expect tab.texts(css(".details h2")) == ["Lindelöf hypothesis"]
  expect tab.bounding_box(css("#node-1 button")) == first
}

fn boxes(tab: BrowserTab) -> Text {
  List
    .filled_by(15, at => at + 1)
    .filter(id => tab.count(css("#node-{id}")) == 1)
    .map(wording.label)
    .join(" ")
}

test "Route only draws the bold route, and keeps to it while other boxes are opened" {
  set_time_limit(2m)
  tab = open_map()
  tab.click("Route only")
  for opened in [1, 3] {
    tab.click(css("#node-{opened} button"))
    expect tab.texts(css(".details .top .label")) == ["L{opened}"]
    expect boxes(tab) == "L1 L2 L3 L4 L5 L14 L15" and tab.count(css(".knot")) == 5
    expect [1, 2, 3, 4, 5].all(id => tab.count(css("#knot-{id}-0.bold")) == 1)
  }

  expect tab.count(css(".wire")) == 8
    and [3, 4, 5, 14, 15].all(id => is_wired(tab, "#knot-2-0", id))
  tab.click("Board")
  tab.click("Map")
  expect tab.is_checked("Route only") and tab.has_text(css(".key"), "Only the best route to L1")
  tab.press_in("Route only", "space")
  expect tab.count(css(".node")) == 15 and tab.count(css(".knot")) == 15
  expect tab.count(css(".bold")) == 1 and tab.is_focused("Route only")
  expect tab.is_disabled("Undo") and stored_text(tab) is none
}

test "Route only follows its lemma's best route when that changes" {
  set_time_limit(2m)
  tab = open_map()
  tab.click("Route only")
  tab.click(css("#node-5 button"))
  refute_shown(tab)
  expect boxes(tab) == "L1 L2 L6 L7" and tab.count(css(".knot")) == 3
  expect is_wired(tab, "#knot-2-1", 6) and is_wired(tab, "#knot-6-1", 7)
  tab.click("Undo")
  expect boxes(tab) == "L1 L2 L3 L4 L5 L14 L15"
}

test "Route only, the open lemma and what would fall all follow another tab's change" {
  set_time_limit(2m)
  tab = open_example()
  click_all(tab, ["Map", "Route only", css("#node-5 button"), "What if it's false?"])
  expect rows(tab, ".fallen").sorted()
    == [1, 2, 6].map(id => "L{id}: Proof sketched → Rests on hope")
  refute(open_example(), 7)
  expect tab.is_checked("Route only") and tab.count(css(".node")) == 7
  expect tab.texts(css(".details .top .label")) == ["L5"] and tab.is_visible("What would fall")
  expect rows(tab, ".fallen").sorted() == [1, 2, 6].map(id => "L{id}: Proof sketched → Unproved")
}

test "Route only turns off when its lemma goes, and stays off if that number comes back" {
  set_time_limit(2m)
  tab = open_map()
  tab.click(css("#node-12 button"))
  tab.click("Route only")
  expect boxes(tab) == "L12"
  tab.click(each("Map", "Board"))
  var board = example_board()
  board.delete(12)
  store_board(tab, board)
  store_board(tab, example_board())
  tab.click("Map")
  expect not tab.is_checked("Route only") and tab.count(css(".node")) == 15
}

test "Route only turns off when its lemma is combined away, and needs a lemma to be shown" {
  set_time_limit(2m)
  tab = open_map()
  store_board(tab, board_of(["checked 2", "", ""]))
  tab.click("Route only")
  tab.click("More for this lemma")
  tab.click("Duplicate of…")
  tab.press("enter")
  tab.click("Combine")
  expect boxes(tab) == "L2 L3" and not tab.is_checked("Route only")
  tab.click("Undo")
  expect boxes(tab) == "L1 L2 L3" and not tab.is_checked("Route only")

  var board = saved(tab)
  board.delete(1)
  store_board(tab, board)
  tab.click("Close")
  expect tab.is_disabled("Route only")
}

test "Route only turns off when another board is opened" {
  set_time_limit(2m)
  tab = open_map()
  store_board(tab, board_of(["", ""]))
  tab.click("Route only")
  tab.click("File")
  tab.click("Load the example")
  tab.click("Replace")
  expect not tab.is_checked("Route only") and tab.count(css(".node")) == 15
}

test "among 60 lemmas the route fits and can be read, however the map was zoomed" {
  set_time_limit(2m)
  var board = example_board()
  for id in 16..=60 { _ = board.add("Side result {id}") }
  tab = open_map()
  tab.resize(1440, 900)
  store_board(tab, board)
  expect tab.bounding_box(css("#node-1 button")).width < F64(box_width) / 4.0
  for _ in 0..2 { tab.click("Zoom in") }
  tab.click("Route only")
  wait(1s)
  expect [1, 2, 3, 4, 5, 14, 15].all(id => is_in_sight(tab, id))
  expect tab.bounding_box(css("#node-1 button")).width >= F64(box_width)
  tab.click("Zoom in")
  tab.click("Route only")
  wait(1s)
  expect tab.count(css(".node")) == 60 and [1, 16, 60].all(id => is_in_frame(tab, id))
}
