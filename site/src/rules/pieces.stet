// Splits a mask into the pieces that don't touch.
import ./geometry { height }
import ./mask { Mask }

// Gives the pieces in reading order. Pixels that meet only at a corner count as touching, so a thin
// slanting strip is one piece, and not dozens.
pub fn split(whole: Mask) -> List<Mask> {
  var piece_of = whole.rows.map(row => List<Int?>.filled(row.spans.size, none))
  var pieces = List<Mask>()
  for y, row in whole.rows {
    for at, span in row.spans {
      if piece_of[y][at] is none {
        flood(whole, (y, at), pieces.size, edit piece_of)
        pieces.push(Mask())
      }

      piece = piece_of[y][at] else panic("a flood reaches the span that it starts from")
      pieces[piece].rows[y].append(span)
    }
  }

  pieces
}

// Gives the number `piece` to every span that can be reached from `start`.
fn flood(whole: Mask, start: (Int, Int), piece: Int, edit piece_of: List<List<Int?>>) {
  var waiting: List<(Int, Int)> = [start]
  while waiting.pop() is some((y, at)) {
    if piece_of[y][at] is not none { continue }
    piece_of[y][at] = piece
    span = whole.rows[y].spans[at]
    for beside in [y - 1, y + 1] {
      if not 0 <= beside < height { continue }
      for other_at, other in whole.rows[beside].spans {
        if other.from <= span.to and span.from <= other.to { waiting.push((beside, other_at)) }
      }
    }
  }
}
