import json
import test_tabs { BrowserTab, css, open_tab, wait }
import ../rules/sketches { board_of }

with test_tabs

fn open_map() -> BrowserTab {
  tab = open_tab("/")
  tab.click("Map")
  tab
}

fn number_in(tab: BrowserTab, selector: Str, attribute: Str) -> Int {
  tab.attribute(css(selector), attribute)?.to_int() else panic("the map's places are whole numbers")
}

// Whether a wire runs from the top of the assumption's box to the knot.
fn is_wired(tab: BrowserTab, knot: Str, assumed: Int) -> Bool {
  (box, dot) = ("#node-{assumed}", "{knot} circle")
  start = "M{number_in(tab, box, "x") + box_width / 2} {number_in(tab, box, "y")} "
  end = " {number_in(tab, dot, "cx")} {number_in(tab, dot, "cy")}"
  tab.count(css("{knot}:has(.wire[d^='{start}'][d$='{end}'])")) == 1
}

test "an argument is wired to just what it assumes" {
  tab = open_map()
  expect tab.count(css(".node")) == 15 and tab.count(css(".knot")) == 15
  for id in 1..=15 {
    expect is_wired(tab, "#knot-2-0", id) == [3, 4, 5, 14, 15].has(id)
  }

  expect tab.attribute(css("#knot-8-0"), "data-standing") == "hopeful"
  expect tab.attribute(css("#knot-8-2"), "data-standing") == "unproved"
}

test "a wire that closes a circle comes down from its assumption to its own knot" {
  tab = open_map()
  expect tab.count(css("#knot-8-2 .wire")) == 1 and tab.count(css(".wire")) == 18
  path = tab.attribute(css("#knot-8-2 .wire"), "d") else ""
  numbers = path[1..].words().list().filter_map(word => word.to_int())
  expect 0 < numbers[0] - number_in(tab, "#node-9", "x") < box_width
  expect numbers[1] == number_in(tab, "#node-9", "y") + box_height
  dot = "#knot-8-2 circle"
  expect path.ends_with(" {number_in(tab, dot, "cx")} {number_in(tab, dot, "cy")}")
}

test "the route of the lemma that's open is bold" {
  tab = open_map()
  expect tab.count(css(".bold")) == 5
  tab.click(css("#node-9 button"))
  expect tab.texts(css(".details h2")) == ["Von Koch's error term"]
  expect tab.count(css(".bold")) == 2 and tab.count(css("#knot-9-0.bold, #knot-8-0.bold")) == 2
}

test "the map shows what would fall" {
  tab = open_map()
  tab.click(css("#node-7 button"))
  tab.click("What if it's false?")
  expect tab.count(css(".falls")) == 2 and tab.count(css("#node-8 .falls, #node-9 .falls")) == 2
}

fn is_in_frame(tab: BrowserTab, id: Int) -> Bool {
  (box, frame) =
    (tab.bounding_box(css("#node-{id} button")), tab.bounding_box(css(".zoomable-frame")))
  frame.x <= box.x
    and box.x + box.width <= frame.x + frame.width
    and frame.y <= box.y
    and box.y + box.height <= frame.y + frame.height
}

fn drawn_width(tab: BrowserTab) -> F64 {
  tab.bounding_box(css(".map svg:has(.node)")).width.round()
}

test "each box that Tab reaches on a zoomed map comes into view, at the same zoom" {
  set_time_limit(2m)
  tab = open_map()
  tab.resize(1440, 900)
  whole = drawn_width(tab)
  for _ in 0..2 { tab.click("Zoom in") }
  wait(1s)
  zoomed = drawn_width(tab)
  expect zoomed > 2.0 * whole
  tab.focus(css(".zoomable-frame"))
  for id in 1..=15 {
    tab.press("tab")
    expect tab.is_focused(css("#node-{id} button"))
    expect is_in_frame(tab, id) and drawn_width(tab) == zoomed
  }
}

// Whether all of it can be seen: in the frame, in the window, and clear of the zoom buttons.
fn is_in_sight(tab: BrowserTab, id: Int) -> Bool {
  box = tab.bounding_box(css("#node-{id} button"))
  workspace = tab.bounding_box(css(".workspace"))

  // Scrolling goes by whole pixels.
  is_in_frame(tab, id)
    and workspace.y - 1.0 <= box.y
    and box.y + box.height <= workspace.y + workspace.height + 1.0
    and not box.overlaps(tab.bounding_box(css(".zoomable-buttons")))
}

test "the box that has the focus is in sight, whatever the map, the window and the zoom" {
  set_time_limit(3m)
  rows: List<Str> = each(
    List.filled(12, ""),
    ["written 2", "written 3", "written 4", "written 5", "written 6", "written 7", ""],
    ["", "checked 7 1", "sketched 2 6", "", "written 3, written 8", "checked 5", "given", ""],
  )
  (width, height) = each((1440, 900), (390, 800), (844, 390))
  tab = open_map()
  tab.store(:unsent, "board", json.encode(board_of(rows)))
  tab.resize(width, height)
  for _ in 0..2 {
    tab.press_in(css(".zoomable-frame"), "+")
    tab.press("+")
    wait(1s)
    zoomed = drawn_width(tab)
    for id in 1..=rows.size {
      tab.press("tab")
      expect tab.is_focused(css("#node-{id} button")) and is_in_sight(tab, id)
    }

    for id in reverse 1..rows.size {
      tab.press("shift+tab")
      expect tab.is_focused(css("#node-{id} button")) and is_in_sight(tab, id)
    }

    expect drawn_width(tab) == zoomed
  }
}

test "the focus comes into view on a map of 200 lemmas, zoomed all the way in" {
  set_time_limit(2m)
  tab = open_map()
  tab.store(:unsent, "board", json.encode(board_of(List.filled(200, ""))))
  for _ in 0..7 { tab.press_in(css(".zoomable-frame"), "+") }
  tab.press("tab")
  expect is_in_sight(tab, 1)
  tab.press_in(css(".zoomable-buttons button:first-child"), "shift+tab")
  expect tab.is_focused(css("#node-200 button")) and is_in_sight(tab, 200)
}

test "the map stays still for a box that's well in view, and for one that's clicked" {
  tab = open_map()
  tab.resize(1440, 900)
  tab.press_in(css(".zoomable-frame"), "+")
  tab.press("tab")
  expect is_in_frame(tab, 1)
  first = tab.bounding_box(css("#node-1 button"))
  tab.press("tab")
  expect tab.is_focused(css("#node-2 button")) and tab.bounding_box(css("#node-1 button")) == first

  expect not is_in_frame(tab, 10)
  tab.point_at(css("#node-10 button"), 10.0, 10.0)
  tab.pointer_down()
  tab.pointer_up()
  wait(1s)
  expect tab.texts(css(".details h2")) == ["Lindelöf hypothesis"]
  expect tab.bounding_box(css("#node-1 button")) == first
}
