// A canvas keeps only pixels, so its words go through a port, where a test can read them.
import browser
import math { tau }
import ./plane { Pixel }

// `at` is the middle of the words. Sideways ones read from the bottom up.
pub data Words { text: Text, at: Pixel, size: F64, color: Text, opacity: F64, is_sideways: Bool }

pub port Lettering {
  write(pen: CanvasRenderingContext2D, words: Words)
}

pub data CanvasLettering {}

pub CanvasLettering is Lettering {
  fn write(self, pen: CanvasRenderingContext2D, words: Words) {
    pen.save()
    pen.translate(words.at.x, words.at.y)
    if words.is_sideways { pen.rotate(-tau / 4.0) }
    pen.font = "600 {words.size}px system-ui, sans-serif"
    pen.text_align = :center
    pen.text_baseline = :middle
    pen.fill_style = words.color
    pen.global_alpha = words.opacity
    pen.fill_text(words.text, 0, 0)
    pen.restore()
  }
}
