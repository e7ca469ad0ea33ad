import browser
import ./camera { Camera }

// Clears a canvas and sizes it to the screen's own pixels, and returns a pen that works in the
// camera's. It's none if the canvas isn't on the page.
pub fn fresh_pen(id: Str, camera: Camera) -> CanvasRenderingContext2D? {
  canvas = try document.get_element_by_id(id)?.as<HTMLCanvasElement>()
  sharpness = min(window.device_pixel_ratio, 2.0)
  width = (camera.width * sharpness).round().to_int_clamped(1, 16_000)
  height = (camera.height * sharpness).round().to_int_clamped(1, 16_000)
  if canvas.width != width or canvas.height != height {
    canvas.width = width
    canvas.height = height
  }

  pen = try canvas.get_context("2d")
  pen.set_transform(sharpness, 0, 0, sharpness, 0, 0)
  pen.clear_rect(0, 0, camera.width + 1.0, camera.height + 1.0)
  pen
}
