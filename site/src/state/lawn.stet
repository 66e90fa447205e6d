// How much ground the map shows, in centimeters.
import page
import ../rules/gestures { Point }
import ./notebook

const least_width = 750
const least_depth = 400

// The lawn grows with the beds, so there's always room to start another.
pub live width = max(least_width, notebook.saved.right_edge() + 80)

pub live depth = max(least_depth, notebook.saved.bottom_edge() + 50)

var zoom = 1.0
live spread = max(F64(@width) / F64(least_width), F64(@depth) / F64(least_depth))

// Labels and handles are measured in this, so that they keep their size as the lawn grows. Zooming
// in on a large garden then makes room for the labels of its small patches.
pub live unit = max(1.0, @spread / @zoom)

pub fn set_zoom(scale: F64) { @zoom = scale }

// The drawing is centered in its element, at whatever scale fits. Measuring the element allows for
// any zoom.
pub fn point_of(event: PointerEvent) -> Point {
  box = page.rect("#map") else panic("the map isn't drawn")
  scale = min(box.width / F64(@width), box.height / F64(@depth))
  x = (event.client_x - box.x - box.width / 2.0) / scale + F64(@width) / 2.0
  y = (event.client_y - box.y - box.height / 2.0) / scale + F64(@depth) / 2.0
  Point {
    x: x.floor().to_int_clamped(-99_999, 99_999),
    y: y.floor().to_int_clamped(-99_999, 99_999),
  }
}
