// The snail, seen from the side, and the flowerpot that it lives under.
import browser
import ./brush { Brush }
import ./plane { Pixel }

const body = "M-25 12Q-14 3 8 3Q11-9 18-9Q26-9 25 0Q24 13 12 13Z"
const feelers = "M17-8L14-19M21-8L25-18"
const spiral = "M-5-4a2 2 0 0 1 3 1a4 4 0 0 1-7 1a6.5 6.5 0 0 1 11-5.5a9.5 9.5 0 0 1-4 15"

// `stretch` is 0 at rest, and swings either side of that as it crawls.
pub fn snail(brush: Brush, at: Pixel, faces_east: Bool, stretch: F64 = 0.0) {
  pen = brush.pen
  pen.save()
  pen.translate(at.x, at.y)
  pen.scale((if faces_east { 1.0 } else { -1.0 }) * (1.0 + stretch), 1.0 - stretch / 2.0)

  pen.set_line_dash([0.0; 0])
  pen.stroke_style = "#5b3a1e"
  pen.line_width = 1.6
  pen.fill_style = "#f6e3bd"
  pen.stroke(Path2D(feelers))
  pen.fill(Path2D(body))
  pen.stroke(Path2D(body))

  for eye in [Pixel { x: 14.0, y: -19.0 }, Pixel { x: 25.0, y: -18.0 }] {
    brush.disc(eye, 3.2, "white")
    brush.disc(Pixel { x: eye.x + 0.8, y: eye.y }, 1.6, "#2b1a0c")
  }

  brush.disc(Pixel { x: -4.0, y: -4.0 }, 14.0, "#e08a3c")
  pen.stroke()
  pen.stroke(Path2D(spiral))
  pen.restore()
}

pub fn flowerpot(brush: Brush, at: Pixel) {
  pen = brush.pen
  pen.save()
  pen.translate(at.x, at.y)
  pen.fill_style = "#c4653c"
  pen.fill(Path2D("M-9-15H9L13 5H-13Z"))
  pen.fill_style = "#dd7f52"
  pen.fill(Path2D("M-15 3H15V10H-15Z"))
  pen.fill_style = "#3a2113"
  pen.fill(Path2D("M-5 10V4a5 5 0 0 1 10 0V10Z"))
  pen.restore()
}
