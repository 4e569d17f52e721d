// However the board is scrolled, a lane shows its name, and a card lands where that name says.
import random
import test_tabs { BoundingBox, BrowserTab, css, wait }
import ../helpers/reading { lane, standings }
import ../helpers/sketches { board_of }
import ../helpers/storing { open_board, saved, store_board }
import ../rules/boards { Board }
import ../rules/lemmas { Argument }
import ../wording

with test_tabs

const names = ["Conjectured", "Sketched", "Written", "Checked", "Refuted", "Given"]

fn named_board(rows: [Str]) -> Board {
  var board = board_of(rows)
  for id in 1..=rows.size { board.change(id, it => it.title = "Lemma {id}") }
  board
}

// L1 is checked from L15, and the rest have no argument.
fn twenty_lemmas() -> Board {
  named_board(List.filled_by(20, at => if at == 0 { "checked 15"[..] } else { ""[..] }))
}

fn lane_box(tab: BrowserTab, name: Str) -> BoundingBox {
  tab.bounding_box(css("[data-lane={name}]"))
}

fn heading(tab: BrowserTab, name: Str) -> BoundingBox {
  tab.bounding_box(css("[data-lane={name}] h2"))
}

// The part of the window through which the lanes are seen.
fn opening(tab: BrowserTab) -> BoundingBox {
  (across, down) = (tab.bounding_box(css(".lanes")), tab.bounding_box(css(".workspace")))
  BoundingBox { x: across.x, y: down.y, width: across.width, height: down.height }
}

// Layout rounds to a fraction of a pixel.
fn is_within(inner: BoundingBox, outer: BoundingBox) -> Bool {
  inner.x > outer.x - 1.0
    and inner.y > outer.y - 1.0
    and inner.x + inner.width < outer.x + outer.width + 1.0
    and inner.y + inner.height < outer.y + outer.height + 1.0
}

// The lanes whose boxes, which are in the order of `names`, pass a test.
fn names_where(boxes: [BoundingBox], passes: fn(BoundingBox) -> Bool) -> List<Str> {
  var found = List<Str>()
  for at, box in boxes {
    if passes(box) { found.push(names[at]) }
  }

  found
}

fn readable_names(tab: BrowserTab) -> List<Str> {
  frame = opening(tab)
  names_where(tab.bounding_boxes(css(".lane h2")), box => is_within(box, frame))
}

fn lanes_over(tab: BrowserTab, area: BoundingBox) -> List<Str> {
  names_where(tab.bounding_boxes(css(".lane")), box => box.overlaps(area))
}

fn scroll_down_to(tab: BrowserTab, id: Int) {
  tab.hover(css("#card-{id} h3"))
  wait(500ms)
}

// It goes by the window's coordinates, so that the test scrolls nothing on the way.
fn hold_at(tab: BrowserTab, id: Int, x: F64, y: F64) {
  tab.point_at(css("#card-{id} h3"), 10.0, 5.0)
  tab.pointer_down()
  tab.point_at(css(".app"), x - 8.0, y)
  tab.point_at(css(".app"), x, y)
}

fn let_go(tab: BrowserTab) {
  tab.pointer_up()
  wait(500ms)
}

fn drop_on_name(tab: BrowserTab, id: Int, name: Str) {
  box = heading(tab, name)
  hold_at(tab, id, box.x + 20.0, box.y + box.height / 2.0)
  let_go(tab)
}

test "far down a board of twenty, a card can be refuted or accepted without scrolling back" {
  set_time_limit(2m)
  (width, height) = each((1440, 900), (820, 1100))
  (name, outcome) = each(("Refuted", "Unproved"), ("Given", "Established"))
  tab = open_board(twenty_lemmas(), window: (width, height))
  scroll_down_to(tab, 15)
  expect readable_names(tab) == names[..]
  drop_on_name(tab, 15, name)
  expect lane(tab, name) == "L15" and standings(tab, [1]) == [outcome]
}

test "on a phone, the lanes that are in view far down the board show their names" {
  tab = open_board(twenty_lemmas(), window: (390, 800))
  scroll_down_to(tab, 15)
  expect readable_names(tab) == ["Conjectured", "Sketched"]
  expect lanes_over(tab, opening(tab)) == ["Conjectured", "Sketched"]
}

// Twenty each are conjectures, refuted and given. If L1 rests on the rest, its banner is a tall
// one.
fn sixty_lemmas(has_route: Bool = false) -> Board {
  var board = named_board(List.filled_by(60, at => [""[..], "refuted", "given"][at / 20]))
  assumes = List.filled_by(59, at => at + 2).filter(id => id <= 20 or id > 40)
  if has_route {
    board.change(1, it => it.record(Argument { title: "By all", stage: :checked, assumes }))
  }

  board
}

fn card_box(tab: BrowserTab, id: Int) -> BoundingBox { tab.bounding_box(css("#card-{id}")) }

// Whether all of a card shows, in this lane and below its name.
fn is_clear(tab: BrowserTab, id: Int, name: Str) -> Bool {
  (card, top) = (card_box(tab, id), tab.bounding_box(css("[data-lane={name}] header")))
  is_within(card, opening(tab))
    and is_within(card, lane_box(tab, name))
    and card.y >= top.y + top.height
}

test "at the top, middle and foot of sixty lemmas, a conjecture can be refuted or accepted" {
  set_time_limit(2m)
  tab = open_board(sixty_lemmas(), window: (1440, 900))
  id = each(1, 10, 20)
  for shown in [id + 40, id + 20, id] { scroll_down_to(tab, shown) }
  expect readable_names(tab) == names[..]
  expect not lane_box(tab, "Refuted").overlaps(lane_box(tab, "Given"))
  name = each("Refuted", "Given")
  drop_on_name(tab, id, name)
  expect standings(tab, [id]) == [name]
}

test "the wheel brings each of sixty cards into view, under its own lane's name" {
  set_time_limit(2m)
  tab = open_board(sixty_lemmas(), window: (1440, 900))
  for at, name in ["Conjectured", "Refuted", "Given"] {
    for id in 20 * at + 1..=20 * at + 20 {
      (card, box) = (card_box(tab, id), lane_box(tab, name))
      tab.scroll_by(css("[data-lane={name}] .cards"), 0.0, card.y - box.y - 60.0)
      expect is_clear(tab, id, name)
    }
  }
}

test "so does the keyboard, forward and back" {
  set_time_limit(3m)
  (width, height) = each((1440, 900), (390, 800))
  tab = open_board(sixty_lemmas(), window: (width, height))
  tab.focus("Open L1")
  ids = List.filled_by(59, at => at + 2) + List.filled_by(59, at => 59 - at)
  for at, id in ids {
    // Each card has a handle and a label.
    for _ in 0..2 {
      tab.press(if at < 59 { "tab" } else { "shift+tab" })
    }

    expect tab.is_focused("Open L{id}")
    name = ["Conjectured"[..], "Refuted", "Given"][(id - 1) / 20]
    expect is_clear(tab, id, name)
  }
}

const windows = [
  (1440, 900), (1200, 500), (820, 1100), (700, 900), (500, 600), (390, 800), (320, 568), (800, 360),
]

fn expect_names(tab: BrowserTab) -> List<Str> {
  wait(50ms)
  frame = opening(tab)

  // Lanes that are only just coming over the window's foot have no room for two names yet.
  if tab.bounding_box(css(".lanes")).y > frame.y + frame.height - 72.0 { return [] }
  shown = lanes_over(tab, BoundingBox { ..frame, x: frame.x + 1.0, width: frame.width - 2.0 })
  expect readable_names(tab) == shown and shown.has("Refuted") == shown.has("Given")
  shown
}

test "in any window, however it's scrolled, each lane in view shows its name" {
  set_time_limit(3m)
  (width, height) = each(windows)
  tab = open_board(sixty_lemmas(has_route: true), window: (width, height))
  var seen = Set.of(expect_names(tab))
  for (across, down) in [(130.0, 0.0), (0.0, 70.0), (200.0, 0.0), (0.0, 5000.0), (5000.0, 0.0)] {
    tab.scroll_by(css(".lanes"), across, down)
    for name in expect_names(tab) { seen.add(name) }
  }

  for id in [60, 40, 20] {
    scroll_down_to(tab, id)
    for name in expect_names(tab) { seen.add(name) }
  }

  expect seen.size == 6
}

test "wherever a card is let go, it lands only in a lane whose name shows" {
  set_time_limit(3m)
  (width, height) = each(windows)

  // L1 has an argument to take back, so no drop asks a question.
  var board = sixty_lemmas()
  board.change(1, it => it.record(Argument { title: "Directly", stage: :checked, assumes: [] }))
  tab = open_board(board, window: (width, height))
  var rng = random.new(2)
  for _ in 0..8 {
    (x, y) = (F64(width) * rng.float(), F64(height) * rng.float())
    hold_at(tab, 1, x, y)
    legible = readable_names(tab)
    under =
      lanes_over(tab, BoundingBox { x, y, width: 0.1, height: 0.1 }).filter(it => legible.has(it))
    let_go(tab)
    landed = wording.lane_name(saved(tab).get(1)?.lane() else panic("L1 is on the board"))
    expect if under is [name] { landed == name } else { landed == "Checked" or legible.has(landed) }
    if tab.count(css(".drawer")) > 0 { tab.click("Close") }
    store_board(tab, board)
  }
}

test "a card that's let go where a lane is out of view stays put, and the page says why" {
  tab = open_board(twenty_lemmas(), window: (390, 800))
  hold_at(tab, 2, 388.0, 400.0)
  let_go(tab)
  expect tab.is_visible("L2 wasn't moved, since the name of that lane was out of view.")
  expect tab.is_disabled("Undo")
}

test "a card that's held over a lane's name says that name itself" {
  tab = open_board(twenty_lemmas(), window: (1440, 900))
  name = each("Refuted", "Given")
  box = heading(tab, name)
  hold_at(tab, 2, box.x + 20.0, box.y)
  expect tab.texts(css(".destination")) == ["To {name}"]
}

test "on a phone, the keys take a card to a lane that was out of view, and show its name" {
  set_time_limit(2m)
  tab = open_board(twenty_lemmas(), window: (390, 800))
  tab.press_in("Move Lemma 15", "space")
  for name in names[1..] {
    tab.press("right")
    wait(300ms)
    expect readable_names(tab).has(name)
  }

  tab.press("space")
  expect lane(tab, "Given") == "L15"
}

test "a card that's held at a lane's foot goes on down it, and a search finds it there" {
  set_time_limit(2m)
  tab = open_board(twenty_lemmas(), window: (1440, 900))
  box = lane_box(tab, "Conjectured")
  hold_at(tab, 2, box.x + 50.0, box.y + box.height - 5.0)
  wait(4s)
  let_go(tab)
  expect lane(tab, "Conjectured").ends_with("L20 L2")
  for id in [3, 2] {
    tab.press("/")
    tab.type(css(".palette input"), "L{id} Lemma {id}")
    tab.press("enter")
    expect is_clear(tab, id, "Conjectured")
  }
}

test "where the banner leaves the lanes little room, the keyboard or a search makes more" {
  set_time_limit(2m)
  (width, height) = each((320, 568), (800, 360))
  tab = open_board(sixty_lemmas(has_route: true), window: (width, height))
  tab.press("tab")
  if each(true, false) {
    tab.focus("Open L30")
  } else {
    tab.press("/")
    tab.type(css(".palette input"), "L30 Lemma 30")
    tab.press("enter")
    tab.click("Close")
  }

  wait(100ms)
  expect is_clear(tab, 30, "Refuted")
}
