// Pans a zoomed map to show one of its boxes.
import page { Rect }
import extra/gestures { Motion }
import extra/zoomable/zoom { Extent, Zoom }

// This much room round a box, in pixels, keeps it out from under the zoom buttons.
const clearance = 56.0

// Moves no further than it has to. The three are as they're drawn now.
pub fn showing(box: Rect, picture: Rect, frame: Rect, from: Zoom) -> Zoom {
  var moved = Zoom(
    scale: from.scale,
    x: nearest_middle(from.x, box.x - picture.x, box.width, picture.width, frame.width),
    y: nearest_middle(from.y, box.y - picture.y, box.height, picture.height, frame.height),
  )

  // A motion that goes nowhere still stops the picture at its edges.
  moved.follow(
    Motion { x: 0.0, y: 0.0 },
    Extent(frame.width, picture.width / from.scale),
    Extent(frame.height, picture.height / from.scale),
    from.scale,
  )
  moved
}

// A middle is a share of the picture, and the rest are pixels.
fn nearest_middle(middle: F64, start: F64, size: F64, picture: F64, frame: F64) -> F64 {
  (center, slack) = (start + size / 2.0, max((frame - size) / 2.0 - clearance, 0.0))
  middle.clamp((center - slack) / picture, (center + slack) / picture)
}
