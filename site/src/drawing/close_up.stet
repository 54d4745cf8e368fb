// How far to zoom the picture, and where to, so that a step's ports can be read.
import extra/zoomable/zoom { Zoom }
import ../rules/steps { Step }
import ./layout { Area, Layout }

// These are in pixels for each of the layout's units.
const barely_readable = 0.85
const easily_read = 1.25

// The box that the picture is fitted into, in pixels, and the blank strip below it.
pub data Frame { width: F64, height: F64, footer: F64 }

// How many pixels a unit takes up while the whole row is showing.
fn Frame.fit(self, layout: Layout) -> F64 {
  min(@width / F64(layout.width), @height / F64(layout.height))
}

// The zoom at which a port's number is easily read.
pub fn Frame.reading_scale(self, layout: Layout) -> F64 { easily_read / @fit(layout) }

pub fn zoom_to(layout: Layout, frame: Frame, step: Step) -> Zoom {
  fit = frame.fit(layout)
  if fit >= barely_readable { return Zoom() }

  // Both ends of the cable are shown if there's room, and otherwise the one that's handled first.
  (near_x, near_y) = middle_of(layout.sockets[step.near()].area)
  (far_x, far_y) = middle_of(layout.sockets[step.far()].area)
  has_room = (far_x - near_x).abs() * easily_read < frame.width * 0.75
    and (far_y - near_y).abs() * easily_read < frame.height * 0.75
  (x, y) = if has_room {
    ((near_x + far_x) / 2.0, (near_y + far_y) / 2.0)
  } else {
    (near_x, near_y)
  }

  // The picture is centered in its box, with room to spare one way or the other.
  left = frame.width / 2.0 + (x - F64(layout.width) / 2.0) * fit
  top = frame.height / 2.0 + (y - F64(layout.height) / 2.0) * fit
  Zoom(
    scale: frame.reading_scale(layout),
    x: left / frame.width,
    y: top / (frame.height + frame.footer),
  )
}

fn middle_of(area: Area) -> (F64, F64) { (F64(area.center()), F64(area.y + area.height / 2)) }
