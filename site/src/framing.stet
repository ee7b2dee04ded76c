// Fits a diagram to the window.
import extra/zoomable { Zoom }

pub data Area { width: F64, height: F64 }

// This share of the diagram's full size keeps its 12-pixel titles above 11.
const smallest_readable = 0.95

// `canvas` is the diagram with enough room around it to have the shape of its frame. `scale` is the
// least zoom at which it can be read.
pub data Framing { diagram: Area, canvas: Area, scale: F64 }

// The frame's size is only an estimate, which makes the labels a little larger or smaller.
pub fn fit(diagram: Area, window: Area) -> Framing {
  frame_width = (window.width - margins(window)).clamp(240.0, 1_136.0)
  shrink = (frame_width / diagram.width).clamp(smallest_readable, 1.0)
  frame_height = max(220.0, min(diagram.height * shrink, window.height * 0.7))
  units_per_pixel = max(1.0, max(diagram.width / frame_width, diagram.height / frame_height))
  canvas = Area { width: frame_width * units_per_pixel, height: frame_height * units_per_pixel }
  Framing { diagram, canvas, scale: max(1.0, smallest_readable * units_per_pixel) }
}

// The look's margins come to 32 pixels on a phone, and 80 in any wider window. The 8 more, with
// what `smallest_readable` has to spare, allow for a scroll bar.
fn margins(window: Area) -> F64 {
  if window.width <= 768.0 { 40.0 } else { 88.0 }
}

// Shows this point of the diagram at a readable size, with as much of the rest as will fit.
pub fn Framing.zoom_to(self, x: F64, y: F64) -> Zoom {
  across = middle(x, @diagram.width, @canvas.width, @scale)
  down = middle(y, @diagram.height, @canvas.height, @scale)
  Zoom(@scale, across, down)
}

// Returns the middle of the view in one direction, as a share of the canvas.
fn middle(point: F64, diagram: F64, canvas: F64, scale: F64) -> F64 {
  reach = max(0.0, (diagram - canvas / scale) / 2.0)
  0.5 + (point - diagram / 2.0).clamp(-reach, reach) / canvas
}

test "a small diagram is shown whole, and a wide one from its end" {
  phone = Area { width: 440.0, height: 800.0 }
  expect fit(Area { width: 400.0, height: 180.0 }, phone).zoom_to(300.0, 60.0) == Zoom()
  wide = fit(Area { width: 2_000.0, height: 180.0 }, phone).zoom_to(1_900.0, 60.0)
  expect [wide.scale, wide.x, wide.y].map(it => it.to_fixed(6))
    == ["4.750000", "0.894737", "0.500000"]
}
