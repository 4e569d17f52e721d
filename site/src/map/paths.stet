// The curves of the map's wires.
import ./layout { Spot, box_height, box_width }

const knot_drop = 15
const hook_depth = 30

// An argument's wires meet at a knot, which hangs under its lemma's box.
pub fn knot(box: Spot, argument: Int, argument_count: Int) -> Spot {
  offset = box_width * (argument + 1) / (argument_count + 1) - box_width / 2
  Spot { x: box.x + offset, y: box.y + box_height + knot_drop }
}

// An SVG path from an assumption's box, through the wire's slots, to a knot.
pub fn wire(box: Spot, passes: [Spot], end: Spot) -> Text {
  if box.y > end.y { rising(box, passes, end) } else { falling(box, passes, end) }
}

fn rising(box: Spot, passes: [Spot], end: Spot) -> Text {
  var at = box, path = "M{box.x} {box.y}"
  for slot in passes {
    path += "{curve(at, Spot { x: slot.x, y: slot.y + box_height })} V{slot.y}"
    at = slot
  }

  path + curve(at, end)
}

// It leaves by a bottom corner, to keep clear of the box's own knots, and hooks up into its knot.
fn falling(box: Spot, passes: [Spot], end: Spot) -> Text {
  side = if (passes.first()?.x else end.x) < box.x { -1 } else { 1 }
  var at = Spot { x: box.x + side * (box_width / 2 - 10), y: box.y + box_height }
  var path = "M{at.x} {at.y}"
  for slot in passes {
    path += "{curve(at, slot)} V{slot.y + box_height}"
    at = Spot { x: slot.x, y: slot.y + box_height }
  }

  "{path} C{at.x} {end.y + hook_depth} {end.x} {end.y + hook_depth} {end.x} {end.y}"
}

fn curve(from: Spot, to: Spot) -> Text {
  middle = (from.y + to.y) / 2
  " C{from.x} {middle} {to.x} {middle} {to.x} {to.y}"
}
