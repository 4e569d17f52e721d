// Places the map's boxes and wires. A wire has a slot of its own in each row that it passes, so it
// never runs behind a box.
import ../rules/lemmas { Id }
import ../rules/surveys { Survey }
import ./rows { Link }
import ./scopes { Scope }

pub const box_width = 156
pub const box_height = 62
const row_pitch = 124
const spacing = 16
const sweeps = 12

// `x` is the middle of a slot, and `y` is its top.
pub data Spot { x: Int, y: Int }

// `passes` has the wire's slots, in order from the assumption.
pub data Wire { link: Link, passes: List<Spot> }
pub data Layout { scope: Scope, boxes: Map<Id, Spot>, wires: List<Wire>, width: Int, height: Int }

type Slot { row: Int, width: Int, x: Int = 0, neighbors: List<Size> = [] }

// Given a goal, it has just that lemma's best route.
pub fn Layout.new(survey: Survey, goal: Id? = none) -> Layout {
  scope = if goal is some(id) { scopes.route(survey, id) } else { scopes.whole(survey) }
  row_of = rows.assign(survey, scope)
  var slots = List<Slot>(), slot_of = Map<Id, Size>(), chains = List<(Link, List<Size>)>()
  for id in row_of.keys().sorted() {
    slot_of[id] = slots.size
    slots.push(Slot { row: row_of[id], width: box_width })
  }

  for link in rows.links(survey, scope) {
    chains.push((link, thread(edit slots, slot_of[link.assumed], slot_of[link.user])))
  }

  arrange(edit slots)
  left = slots.map(slot => slot.x - slot.width / 2).min() else 0
  spots = slots.map(slot => Spot { x: slot.x - left, y: slot.row * row_pitch })
  Layout {
    scope,
    boxes: Map.of(slot_of.keys(), id => (id, spots[slot_of[id]])),
    wires: chains.map(((link, chain)) => Wire { link, passes: chain.map(at => spots[at]) }),
    width: slots.map(slot => slot.x + slot.width / 2 - left).max() else 0,
    height: spots.map(spot => spot.y + box_height).max() else 0,
  }
}

// Adds a wire's slots. It ends under its user's box, so one that comes from above passes that too.
fn thread(edit slots: List<Slot>, assumed: Size, user: Size) -> List<Size> {
  (from, to) = (slots[assumed].row, slots[user].row)
  passed = if from > to {
    List.filled_by(from - to - 1, n => from - 1 - n)
  } else {
    List.filled_by(to - from, n => from + 1 + n)
  }

  var chain = List<Size>()
  for row in passed {
    added = slots.size
    slots.push(Slot { row, width: 0 })
    join(edit slots, chain.last() else assumed, added)
    chain.push(added)
  }

  join(edit slots, chain.last() else assumed, user)
  chain
}

fn join(edit slots: List<Slot>, first: Size, second: Size) {
  slots[first].neighbors.push(second)
  slots[second].neighbors.push(first)
}

// Sweeps down and up the rows, which untangles and straightens the wires a little each time.
fn arrange(edit slots: List<Slot>) {
  var members = List.filled(slots.map(slot => slot.row + 1).max() else 0, List<Size>())
  for at, slot in slots { members[slot.row].push(at) }
  for _ in 0..sweeps {
    for row in members { settle(edit slots, row) }
    members.reverse()
  }
}

// Moves each slot of a row toward its neighbors. Where slots would overlap, it pushes them apart
// once to the right and once to the left, and takes the middle of the two.
fn settle(edit slots: List<Slot>, row: [Size]) {
  order = row.map(at => (pull(slots, slots[at]), at)).sorted()
  reach = order.map(((_, at)) => (slots[at].width + spacing) / 2)
  var rightward = order.map(((x, _)) => x), leftward = copy rightward
  for n in 1..order.size {
    rightward[n] = max(rightward[n], rightward[n - 1] + reach[n - 1] + reach[n])
  }

  for n in reverse 1..order.size {
    leftward[n - 1] = min(leftward[n - 1], leftward[n] - reach[n - 1] - reach[n])
  }

  for n, (_, at) in order { slots[at].x = (rightward[n] + leftward[n]).floor_div(2) }
}

fn pull(slots: [Slot], slot: Slot) -> Int {
  if slot.neighbors.is_empty() { return slot.x }
  slot.neighbors.sum(at => slots[at].x) / slot.neighbors.size
}
