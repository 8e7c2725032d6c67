// A picture of shelves. The page draws it, and so knows the true shape of everything in it.
import math { tau }
import ../rules/geometry { scene_size }
import ../rules/labels { Labels, Object }
import ../rules/outline { Outline }
import ../rules/product { BuiltIn }
import ./goods
import ./paint { Mark, block, cream, hsl, oval, shade }

pub const width: Int = scene_size.width
pub const height: Int = scene_size.height

// `x` and `y` are where the middle of its base is, and it's turned about there by `degrees`.
pub data Item { product: BuiltIn, hue: Int, x: F64, y: F64, scale: F64, degrees: F64 = 0.0 }

pub fn Item.radians(self) -> F64 { @degrees * tau / 360.0 }

// The corners of its silhouette, measured from the middle of its base.
fn Item.offsets(self) -> List<(F64, F64)> {
  (cos, sin) = (@radians().cos() * @scale, @radians().sin() * @scale)
  goods.silhouette(@product)
    .map(((x, y)) => (F64(x) * cos - F64(y) * sin, F64(x) * sin + F64(y) * cos))
}

// An item is painted inside exactly this outline.
pub fn Item.outline(self) -> Outline {
  Outline { corners: @offsets().map(((dx, dy)) => scene_size.nearest(@x + dx, @y + dy)) }
}

// Lifts a tilted item until its lowest corner rests on the shelf, and keeps it off the side walls.
pub fn Item.settled(self) -> Item {
  var left = 0.0, right = 0.0, lowest = 0.0
  for (dx, dy) in @offsets() {
    (left, right, lowest) = (min(left, dx), max(right, dx), max(lowest, dy))
  }

  Item { ..self, x: @x.clamp(F64(wall) - left, F64(width - wall) - right), y: @y - lowest }
}

const wall = 16

// `shelves` has the height of each one's front edge, and `items` run from back to front.
pub data Scene { hue: Int, shelves: List<Int>, items: List<Item> }

// What a perfect labeller would say. The nearest item is object 1.
pub fn Scene.answer(self) -> Labels {
  var answer = Labels()
  for item in reverse @items {
    object = Object { outline: item.outline(), product: item.product }
    _ = answer.add(object) catch _ { panic("every item covers some pixels") }
  }

  answer
}

// Everything that's behind the items.
pub fn Scene.backdrop(self) -> List<Mark> {
  var marks: List<Mark> = [block(0, 0, width, height, hsl(@hue, 16, 27))]
  for x in 80..width by 100 { marks.push(block(x - 1, 0, x + 1, height, shade(0.14))) }
  marks.push(block(0, 0, width, 22, shade(0.2)))
  for edge in @shelves { marks += shelf(edge) }
  for x in [0, width - wall] { marks.push(block(x, 0, x + wall, height, hsl(@hue, 16, 17))) }
  marks + @items.map(shadow)
}

fn shelf(edge: Int) -> List<Mark> {
  var marks: List<Mark> = [
    block(0, edge - 52, width, edge, hsl(32, 30, 56)),
    block(0, edge, width, edge + 46, shade(0.25)),
    block(0, edge, width, edge + 24, hsl(28, 32, 40)),
  ]
  for x in 90..width by 240 {
    marks.push(block(x, edge + 4, x + 58, edge + 20, cream))
    marks.push(block(x + 38, edge + 4, x + 58, edge + 20, hsl(46, 90, 62)))
    marks.push(block(x + 6, edge + 10, x + 30, edge + 14, shade(0.5)))
  }

  marks
}

fn shadow(item: Item) -> Mark {
  box = item.outline().extent()
  oval((box.left + box.right) / 2, box.bottom - 2, box.width() / 2 + 4, 6, shade(0.22))
}
