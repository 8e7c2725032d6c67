// Fills shelves at random, in the same way each time for a scene's number. Saved labels belong to
// these pictures, so a change here or to a silhouette would leave people's outlines out of place.
import random { Rng }
import ../rules/mask { Mask }
import ../rules/product { BuiltIn }
import ../rules/survey { likeness }
import ./example
import ./scene { Item, Scene, width }

// `per_row` is how many items stand side by side, and `tilt` is the most that one leans, in
// degrees.
pub table Clutter | label: Str | per_row: Int | scale: F64 | tilt: Int {
  tidy            | "Tidy"     | 2            | 2.2        | 0
  busy            | "Busy"     | 3            | 2.0        | 5
  jumbled         | "Jumbled"  | 4            | 1.2        | 24
}

const scenes_of_each = 12
pub const last_scene = 3 * scenes_of_each

pub type SceneNumber = Int where 1 <= it <= last_scene

pub fn clutter_of(number: SceneNumber) -> Clutter { Clutter.all[(number - 1) / scenes_of_each] }

pub fn Clutter.scenes(self) -> List<SceneNumber> {
  List<SceneNumber>.filled_by(scenes_of_each, at => Int(self) * scenes_of_each + at + 1)
}

const tall: List<BuiltIn> = [:box, :carton, :bag, :box]
const middling: List<BuiltIn> = [:bottle, :jar, :carton, :bag, :can]
const short: List<BuiltIn> = [:can, :apple, :banana, :jar]
const hues = [3, 14, 25, 36, 95, 142, 171, 194, 208, 222, 272, 343]

// An item that's been placed, with its pixels and those of them that can still be seen.
data Placed { item: Item, whole: Mask, visible: Mask }

type Stocker { rng: Rng, clutter: Clutter, placed: List<Placed> = [] }

pub fn stock(number: SceneNumber) -> Scene {
  if number == 1 { return example.first_scene() }
  clutter = clutter_of(number)
  shelves: List<Int> = if clutter == :jumbled { [282, 578] } else { [538] }
  var stocker = Stocker { rng: random.new(number), clutter }
  for edge in shelves { stocker.fill_shelf(F64(edge)) }
  Scene { hue: stocker.rng.between(150, 270), shelves, items: stocker.placed.map(it => it.item) }
}

fn Stocker.fill_shelf(edit self, edge: F64) {
  @fill_row(tall, edge - 38.0)

  // A baguette leans behind a bottle, so that there's something which is cut in two.
  middle = F64(@rng.between(330, 630))
  @try_place(Item {
    ..@pick([:baguette], middle, edge - 30.0),
    degrees: F64(@rng.between(-32, 32)),
  })

  @try_place(@pick([:bottle], middle, edge - 25.0))

  if @clutter != :tidy { @fill_row(middling, edge - 20.0) }
  @fill_row(short, edge - 8.0)
}

fn Stocker.fill_row(edit self, products: [BuiltIn], y: F64) {
  spacing = F64(width) / F64(@clutter.per_row)
  for slot in 0..@clutter.per_row {
    // A slot that's too crowded for several tries is left empty.
    for _ in 0..4 {
      x = (F64(slot) + 0.2 + 0.6 * @rng.float()) * spacing
      if @try_place(@pick(products, x, y)) { break }
    }
  }
}

fn Stocker.pick(edit self, products: [BuiltIn], x: F64, y: F64) -> Item {
  product = products[@rng.below(products.size)]
  scale = @clutter.scale * (0.9 + 0.12 * @rng.float())
  degrees = if @rng.chance(0.5) { F64(@rng.between(-@clutter.tilt, @clutter.tilt)) } else { 0.0 }
  Item { product, hue: hues[@rng.below(hues.size)], x, y, scale, degrees }
}

// A scene has to be fair. So an item is left out if it runs off the picture, if less than a quarter
// of another would show past it, or if the two could be taken for duplicates.
fn Stocker.try_place(edit self, wanted: Item) -> ignorable Bool {
  item = wanted.settled()
  if item.outline().extent().top == 0 { return false }
  whole = item.outline().fill()
  for other in @placed {
    covered = other.visible.shared_with(whole).area()
    if covered == 0 { continue }
    if (other.visible.area() - covered) * 4 < other.whole.area() { return false }
    if likeness(other.whole, whole) > 55.0 { return false }
  }

  for edit other in @placed { other.visible.remove(whole) }
  @placed.push(Placed { item, whole, visible: whole })
  true
}
