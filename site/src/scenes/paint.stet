// Flat marks of color. A scene is kept as plain marks, so that the same ones can be shown as SVG
// and painted on a canvas for export.

pub data Color { hue: Int, saturation: Int, lightness: Int, opacity: F64 = 1.0 }

// `path` is in SVG's notation. A word is centered on x = 0.
pub type Figure = shape(path: Text) | word(text: Text, baseline: Int, size: Int)

pub data Mark { figure: Figure, color: Color }

pub const cream = hsl(42, 60, 95)

pub fn hsl(hue: Int, saturation: Int, lightness: Int) -> Color {
  Color { hue, saturation, lightness }
}

pub fn shade(opacity: F64) -> Color { Color { ..hsl(25, 40, 8), opacity } }
pub fn gleam(opacity: F64) -> Color { Color { ..hsl(0, 0, 100), opacity } }

pub fn shape(path: Str, color: Color) -> Mark { Mark { figure: :shape(path), color } }

pub fn block(left: Int, top: Int, right: Int, bottom: Int, color: Color) -> Mark {
  shape("M{left} {top}H{right}V{bottom}H{left}Z", color)
}

pub fn oval(x: Int, y: Int, across: Int, down: Int, color: Color) -> Mark {
  arc = "a{across} {down} 0 1 0"
  shape("M{x - across} {y}{arc} {2 * across} 0{arc} {-2 * across} 0Z", color)
}

pub fn word(text: Str, baseline: Int, size: Int, color: Color) -> Mark {
  Mark { figure: :word(text, baseline, size), color }
}
