// Shapes in the notation of SVG's paths, which a canvas reads too.
import ../rules/borders
import ../rules/geometry { Bounds, Point }
import ../rules/mask { Mask }
import ../rules/measures { Measured }
import ../rules/outline { Outline }

pub fn through(points: [Point]) -> Text {
  "M" + points.map(point => "{point.x} {point.y}").join("L")
}

pub fn of_outline(outline: Outline) -> Text { through(outline.corners) + "Z" }

pub fn of_mask(pixels: Mask) -> Text { borders.rings(pixels).map(of_outline).join("") }

pub fn of_visible(object: Measured) -> Text {
  object.pieces.flat_map(piece => piece.rings.map(of_outline)).join("")
}

pub fn of_box(box: Bounds) -> Text { "M{box.left} {box.top}H{box.right}V{box.bottom}H{box.left}Z" }
