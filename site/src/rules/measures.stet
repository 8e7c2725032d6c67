// The figures for one object. The page shows these and the exports write them, so the two agree.
import ./borders
import ./geometry { Bounds, Point }
import ./labels { Labels, Object }
import ./mask { Mask, is_tight }
import ./order { Id }
import ./outline { Outline }
import ./pieces { are_pieces, split }
import ./product { Product }
import ./survey { Percent, Shape, is_rounded }

// `middle` is a pixel that's well inside the piece, where a tag can go. The rings can have
// thousands of corners, so copies share them.
pub data Piece { area: Int, box: Bounds, rings: Frozen<List<Outline>>, middle: Point }

pub data Measured {
  key id: Id,
  product: Product?,
  outline: Outline,
  whole_area: Int,
  whole_box: Bounds?,
  visible_area: Int,
  visible_box: Bounds?,
  hidden: Percent,
  pieces: List<Piece>,  // The largest comes first.
}

pub spec fn Measured.describes(self, shape: Shape) -> Bool {
  @id == shape.id
    and is_tight(@whole_box, shape.whole)
    and is_tight(@visible_box, shape.visible)
    and @whole_area == shape.whole.pixel_count()
    and @visible_area == shape.visible.pixel_count()
    and is_rounded(@hidden, @whole_area - @visible_area, @whole_area)
    and any masks: List<Mask> {
      are_pieces(masks, shape.visible) and match_up(@pieces, masks)
    }
}

spec fn match_up(pieces: [Piece], masks: [Mask]) -> Bool {
  pieces.size == masks.size
    and (every piece in pieces {
      any mask in masks { piece.describes(mask) }
    })
    and every mask in masks {
      any piece in pieces { piece.describes(mask) }
    }
}

// This leaves out the rings and the middle, which are only tested.
spec fn Piece.describes(self, pixels: Mask) -> Bool {
  @area == pixels.pixel_count() and is_tight(@box, pixels)
}

pub fn measure(labels: Labels, shape: Shape) -> Measured {
  claim result.describes(shape)
  claim labels.objects.get(shape.id) == Object { outline: result.outline, product: result.product }

  object = labels.objects[shape.id]
  Measured {
    id: shape.id,
    product: object.product,
    outline: object.outline,
    whole_area: shape.whole.area(),
    whole_box: shape.whole.bounds(),
    visible_area: shape.visible.area(),
    visible_box: shape.visible.bounds(),
    hidden: shape.hidden(),
    pieces: split(shape.visible).map(measure_piece).sorted_by(piece => -piece.area),
  }
}

fn measure_piece(pixels: Mask) -> Piece {
  claim result.describes(pixels)

  box = pixels.bounds() else panic("a piece has at least one pixel")
  rings = Frozen.of(borders.rings(pixels))
  Piece { area: pixels.area(), box, rings, middle: middle_of(pixels, box) }
}

// The center of a span that's both wide, and far from the top and the bottom.
fn middle_of(pixels: Mask, box: Bounds) -> Point {
  var best = Point { x: box.left, y: box.top }, most_room = 0
  for y in box.top..box.bottom {
    for span in pixels.rows[y].spans {
      room = (span.to - span.from) * min(y + 1 - box.top, box.bottom - y)
      if room > most_room {
        (best, most_room) = (Point { x: (span.from + span.to) / 2, y }, room)
      }
    }
  }

  best
}
