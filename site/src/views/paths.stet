// Shapes in the notation of SVG's paths, which a canvas reads too.
import ../rules/geometry { Point }
import ../rules/outline { Outline }

pub fn through(points: [Point]) -> Text {
  "M" + points.map(point => "{point.x} {point.y}").join("L")
}

pub fn of_outline(outline: Outline) -> Text { through(outline.corners) + "Z" }
