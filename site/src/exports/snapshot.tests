import test_tabs { becomes_true }
import ../rules/order { Id }
import ../rules/survey
import ../scenes/stocking
import ../steps { open_with }
import ./png_reader { read_png }

// A plain painter, which knows where blocks and ovals go. A word or a curve could be anywhere.
type Region =
  | box(left: F64, top: F64, right: F64, bottom: F64)
  | oval(x: F64, y: F64, across: F64, down: F64)
  | unknown

data Patch { region: Region, rgb: List<F64>, opacity: F64 }

fn patch_of(mark: Mark) -> Patch {
  (saturation, light) = (F64(mark.color.saturation) / 100.0, F64(mark.color.lightness) / 100.0)
  rgb = [0.0, 8.0, 4.0].map(start => {
    hour = (start + F64(mark.color.hue) / 30.0) % 12.0
    255.0 * (
      light - saturation * min(light, 1.0 - light) * min(hour - 3.0, 9.0 - hour).clamp(-1.0, 1.0)
    )
  })

  Patch { region: region_of(mark), rgb, opacity: mark.color.opacity }
}

fn region_of(mark: Mark) -> Region {
  :shape(path) = mark.figure else return :unknown
  var spaced = path
  for letter in ["M", "H", "V", "a", "Z"] { spaced = spaced.replace(letter, " ") }
  match spaced.words().list().map(word => word.to_float()) {
    [some(left), some(top), some(right), some(bottom), some(_)] => :box(left, top, right, bottom)
    [some(left), some(y), some(across), some(down), ..] if path.has('a') =>
      :oval(left + across, y, across, down)
    else => :unknown
  }
}

// This is none if it can't tell, as when a place is within `blur` of the edge.
fn Region.has(self, x: F64, y: F64, blur: F64) -> Bool? {
  depth = match self {
    :box(left, top, right, bottom) => min(min(x - left, right - x), min(y - top, bottom - y))
    :oval(middle_x, middle_y, across, down) =>
      (1.0 - ((x - middle_x) / across).hypot((y - middle_y) / down)) * min(across, down)
    :unknown => return none
  }

  if depth.abs() < blur { none } else { depth > 0.0 }
}

// The least and the most that one channel could be at a place.
fn limits_at(patches: [Patch], x: F64, y: F64, blur: F64, channel: Int) -> (F64, F64) {
  var least = 0.0, most = 255.0
  for patch in patches {
    is_covered = patch.region.has(x, y, blur)
    if is_covered == false { continue }
    low = least + patch.opacity * (patch.rgb[channel] - least)
    high = most + patch.opacity * (patch.rgb[channel] - most)
    (least, most) = if is_covered == true {
      (low, high)
    } else {
      (min(least, low), max(most, high))
    }
  }

  (least, most)
}

// Where a pixel's center is among an item's marks, and how large a pixel is there.
fn place_on(item: Item?, x: Int, y: Int) -> (F64, F64, F64) {
  on = item else return (F64(x) + 0.5, F64(y) + 0.5, 1.0)
  (dx, dy) = ((F64(x) + 0.5 - on.x) / on.scale, (F64(y) + 0.5 - on.y) / on.scale)
  (cos, sin) = (on.radians().cos(), on.radians().sin())
  (dx * cos + dy * sin, dy * cos - dx * sin, 1.0 / on.scale)
}

// For each pixel, the object that the true labels say is visible there, or else 0.
fn owners_in(scene: Scene) -> List<List<Id>> {
  var owners = List.filled(height, List<Id>.filled(width, 0))
  for shape in survey.shapes(scene.answer()) {
    for y, row in shape.visible.rows {
      for span in row.spans { owners[y][span.from..span.to].fill(shape.id) }
    }
  }

  owners
}

// An item has a dark line this far inside its outline, and a browser rounds each layer of paint.
const border = 3
const rounding = 3.0

test "each pixel of the PNG shows the object that the true labels say is visible there"
    with test_tabs {
  set_time_limit(120s)
  number = each(1, 18, 30)
  scene = stocking.stock(number)
  tab = open_with(scene.answer(), scene: number)
  for button in ["Export", "Picture (PNG)"] { tab.click(button) }
  expect becomes_true(10s, () => tab.downloads().size == 1)
  picture = read_png(tab.downloads()[0].body)

  // Object 1 is the nearest item.
  items = scene.items.reversed()
  patches = [scene.backdrop().map(patch_of)]
    + items.map(item => goods.marks(item.product, item.hue).map(patch_of))
  owners = owners_in(scene)
  var wrong = List<(Int, Int)>(), seen = Set<Id>()
  for y in border..height - border by 3 {
    for x in border..width - border by 3 {
      id = owners[y][x]
      if owners[y - border..y + border + 1].any(
        row => row[x - border..x + border + 1].any(it => it != id)
      ) {
        continue
      }

      _ = seen.add(id)
      (across, down, blur) = place_on(items.get(id - 1), x, y)
      is_right = [0, 1, 2].all(channel => {
        (least, most) = limits_at(patches[id], across, down, blur, channel)
        least - rounding <= F64(picture.channel(x, y, channel)) <= most + rounding
      })

      if not is_right or picture.channel(x, y, 3) != 255 { wrong.push((x, y)) }
    }
  }

  expect wrong == []
  expect seen.size == items.size + 1
}
