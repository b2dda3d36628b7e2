// A canvas's pen, together with the part of the garden that's in view and the lettuces' pictures.
import browser
import math { tau }
import ../garden { Lettuce }
import ./lettering { Lettering, Words }
import ./plane { Patch, Pixel, Spot, hedge_width, plot_size, whole_plot }

// The canvas has this many of its own pixels to each of the picture's, to keep it sharp.
pub const sharpness = 2.0

pub const cream = "#fff8e1"
pub const ink = "#22301b"

// A frame may have a hundred lettuces, and copying pixels is much quicker than drawing each leaf.
pub data Picture { image: HTMLImageElement, canvas: OffscreenCanvas }

pub data Brush {
  pen: CanvasRenderingContext2D,
  pictures: List<Picture?>,
  camera: Patch = whole_plot,
}

// It has to be prepared before it paints.
pub fn brush_for(canvas: HTMLCanvasElement) -> Brush? {
  pen = try canvas.get_context("2d")
  var pictures = List<Picture?>()
  for lettuce in Lettuce.all { pictures.push(await picture_of(lettuce)) }
  Brush { pen, pictures }
}

fn picture_of(lettuce: Lettuce) -> Picture? {
  image = Image()
  image.src = "/lettuces/{lettuce.name}.svg"
  await image.decode() catch _ { return none }
  Picture { image, canvas: OffscreenCanvas(160, 160) }
}

// When the browser restarts its graphics, it wipes each canvas and resets its pen. So all that has
// to last from one frame to the next is set up here, and can be set up again.
pub fn Brush.prepare(self) {
  @pen.set_transform(sharpness, 0, 0, sharpness, 0, 0)
  @pen.line_join = :round
  @pen.image_smoothing_quality = :medium
  for loaded in @pictures {
    picture = loaded else continue
    pen = picture.canvas.get_context("2d") else continue
    pen.clear_rect(0, 0, picture.canvas.width, picture.canvas.height)
    pen.draw_image(picture.image, 0, 0, picture.canvas.width, picture.canvas.height)
  }
}

// A pen that's new or has been reset has a scale of 1, and only `prepare` gives it a lasting one.
// So this tells even in a browser that doesn't report a restart.
pub fn Brush.is_prepared(self) -> Bool { @pen.get_transform().a == sharpness }

pub table color_of(lettuce: Lettuce) -> Literal {
  :romaine    => "#7fe08a"
  :iceberg    => "#a5e6f2"
  :lollo      => "#ff8fab"
  :butterhead => "#ffe066"
}

pub fn Brush.pixel(self, spot: Spot) -> Pixel { @camera.pixel(spot) }

// How many pixels wide a patch is drawn.
pub fn Brush.width_of(self, patch: Patch) -> F64 { patch.size / @camera.size * plot_size }

// Starts a path round a patch.
pub fn Brush.trace(self, patch: Patch, inset: F64 = 0.0) {
  corner = @pixel(patch.at(0.0, 1.0))
  width = @width_of(patch) - 2.0 * inset
  @pen.begin_path()
  @pen.rect(corner.x + inset, corner.y + inset, width, width)
}

pub fn Brush.fill(self, color: Str, opacity: F64 = 1.0) {
  @pen.save()
  @pen.global_alpha = @pen.global_alpha * opacity
  @pen.fill_style = color
  @pen.fill(:evenodd)
  @pen.restore()
}

pub fn Brush.stroke(self, color: Str, width: F64, dashes: [F64] = []) {
  @pen.stroke_style = color
  @pen.line_width = width
  @pen.line_cap = if dashes.is_empty() { :butt } else { :round }
  @pen.set_line_dash(dashes)
  @pen.stroke()
}

pub fn Brush.line(self, from: Pixel, to: Pixel) {
  @pen.begin_path()
  @pen.move_to(from.x, from.y)
  @pen.line_to(to.x, to.y)
}

pub fn Brush.disc(self, at: Pixel, radius: F64, color: Str) {
  @pen.begin_path()
  @pen.arc(at.x, at.y, radius, 0, tau)
  @fill(color)
}

// Draws with everything faded to `opacity`.
pub fn Brush.faded(self, opacity: F64, draw: fn()) {
  @pen.save()
  @pen.global_alpha = @pen.global_alpha * opacity.clamp(0.0, 1.0)
  draw()
  @pen.restore()
}

// Draws without spilling over the hedge.
pub fn Brush.within_plot(self, draw: fn()) {
  @pen.save()
  @pen.begin_path()
  @pen.rect(hedge_width, hedge_width, plot_size, plot_size)
  @pen.clip()
  draw()
  @pen.restore()
}

pub fn Brush.lettuce(self, lettuce: Lettuce, at: Pixel, radius: F64) {
  @disc(Pixel { x: at.x, y: at.y + radius * 0.12 }, radius * 0.94, "rgb(20 25 10 / 0.3)")

  // If its picture didn't load, a disc of its color still tells it from the others.
  picture = @pictures[Int(lettuce)] else return @disc(at, radius * 0.9, color_of(lettuce))
  @pen.draw_image(picture.canvas, at.x - radius, at.y - radius, 2.0 * radius, 2.0 * radius)
}

pub fn Brush.write(self, text: Str, at: Pixel, size: F64, color: Str, is_sideways: Bool = false) {
  Lettering.write(@pen, Words { text, at, size, color, opacity: @pen.global_alpha, is_sideways })
}

// Writes on a rounded label.
pub fn Brush.tag(self, text: Str, at: Pixel, size: F64, color: Str) {
  (width, height) = (size * (0.9 + 0.56 * F64(text.size)), size * 1.45)
  @pen.begin_path()
  @pen.round_rect(at.x - width / 2.0, at.y - height / 2.0, width, height, height / 2.0)
  @fill(color)
  @stroke(ink, 1.0)
  @write(text, Pixel { x: at.x, y: at.y + 0.5 }, size, ink)
}
