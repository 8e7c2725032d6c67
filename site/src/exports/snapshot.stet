// A scene as a PNG, with no labels on it. This paints the same marks that views/drawn_scene.stet
// shows.
import browser
import ../rules/paths
import ../scenes/goods
import ../scenes/paint { Color, Mark }
import ../scenes/scene { Item, Scene, height, width }

pub fn png(scene: Scene, name: Str) -> File? {
  canvas = OffscreenCanvas(width, height)
  pen = try canvas.get_context("2d")
  pen.text_align = :center
  paint_marks(pen, scene.backdrop())
  for item in scene.items { paint_item(pen, item) }
  blob = await canvas.convert_to_blob(type: "image/png") catch _ { return none }
  File([blob], name, type: "image/png")
}

fn paint_item(pen: OffscreenCanvasRenderingContext2D, item: Item) {
  edge = Path2D(paths.of_outline(item.outline()))
  pen.save()
  pen.clip(edge)
  pen.translate(item.x, item.y)
  pen.rotate(item.radians())
  pen.scale(item.scale, item.scale)
  paint_marks(pen, goods.marks(item.product, item.hue))
  pen.reset_transform()
  pen.stroke_style = "#0005"
  pen.line_width = 3
  pen.stroke(edge)
  pen.restore()
}

fn paint_marks(pen: OffscreenCanvasRenderingContext2D, marks: [Mark]) {
  for mark in marks {
    Color { hue, saturation, lightness, opacity } = mark.color
    pen.fill_style = "hsl({hue} {saturation}% {lightness}% / {opacity})"
    match mark.figure {
      :shape(path) => pen.fill(Path2D(path))
      :word(text, baseline, size) => {
        pen.font = "bold {size}px sans-serif"
        pen.fill_text(text, 0, baseline)
      }
    }
  }
}
