// Splits a mask into the pieces that don't touch.
import ./mask { Mask }

part proofs/pieces

// The number of the piece that each span of each row is in, once that's known.
type Numbers = List<List<Int?>>

// Gives the pieces in reading order. Pixels that meet only at a corner count as touching, so a thin
// slanting strip is one piece, and not dozens.
pub fn split(whole: Mask) -> List<Mask> {
  claim are_pieces(result, whole)

  (piece_of, count) = number_spans(whole)
  pieces = gather(whole, piece_of, count)
  proof numbers_give_pieces(whole, piece_of, pieces)
  pieces
}

pub spec fn are_pieces(pieces: [Mask], whole: Mask) -> Bool {
  add_up(pieces, whole)
    and are_apart(pieces)
    and every piece in pieces { is_one_piece(piece, whole) }
}

// No pixel is lost, and none is made up.
spec fn add_up(pieces: [Mask], whole: Mask) -> Bool {
  every x: Int, y: Int {
    whole.has(x, y) == any piece in pieces { piece.has(x, y) }
  }
}

// No two pieces share a pixel, or touch.
spec fn are_apart(pieces: [Mask]) -> Bool {
  every one in 0..pieces.size {
    every other in 0..pieces.size {
      every a: Pixel, b: Pixel {
        if pieces[one].has(a.x, a.y) and pieces[other].has(b.x, b.y) and are_near(a, b) {
          one == other
        }
      }
    }
  }
}

// It isn't empty, and pixels that nothing joins are never put together in it.
spec fn is_one_piece(piece: Mask, whole: Mask) -> Bool {
  (any x: Int, y: Int { piece.has(x, y) }) and every a: Pixel, b: Pixel {
    if piece.has(a.x, a.y) and piece.has(b.x, b.y) { are_joined(whole, a.x, a.y, b.x, b.y) }
  }
}

data Pixel { x: Int, y: Int }

spec fn are_near(a: Pixel, b: Pixel) -> Bool { (a.x - b.x).abs() <= 1 and (a.y - b.y).abs() <= 1 }

// Two pixels are joined if no border can be drawn between them without cutting through `whole`.
spec fn are_joined(whole: Mask, x: Int, y: Int, other_x: Int, other_y: Int) -> Bool {
  every region: Mask {
    if cuts_nothing(region, whole) { region.has(x, y) == region.has(other_x, other_y) }
  }
}

spec fn cuts_nothing(region: Mask, whole: Mask) -> Bool {
  opaque

  every a: Pixel, b: Pixel {
    if whole.has(a.x, a.y) and whole.has(b.x, b.y) and are_near(a, b) {
      region.has(a.x, a.y) == region.has(b.x, b.y)
    }
  }
}

fn number_spans(whole: Mask) -> (Numbers, Size) {
  claim is_numbering(whole, result.0, result.1)
  claim every y: Int, at: Int {
    if is_span(whole, y, at) { number(result.0, y, at) is not none }
  }

  var piece_of = whole.rows.map(row => List<Int?>.filled(row.spans.size, none)), count: Size = 0
  for y, row in whole.rows {
    invariant is_numbering(whole, piece_of, count)

    for at in 0..row.spans.size {
      invariant are_numbered_before(whole, piece_of, y, at)

      if piece_of[y][at] is none {
        spec before = piece_of
        flood(whole, (y, at), count, edit piece_of)
        proof flood_adds_a_piece(whole, (y, at), count, before, piece_of)
        count += 1
      }
    }
  }

  (piece_of, count)
}

// Gives the number `piece` to every span that can be reached from `start`.
fn flood(whole: Mask, start: (Int, Int), piece: Int, edit piece_of: Numbers) {
  proved require fits(whole, piece_of) and is_span(whole, start.0, start.1)
  claim fits(whole, piece_of) and number(piece_of, start.0, start.1) is not none
  claim stays_in_piece(whole, start, piece, old piece_of, piece_of)
  claim misses_only([], whole, old piece_of, piece_of)

  var waiting: List<(Int, Int)> = [start]
  while waiting.pop() is some((y, at)) {
    invariant fits(whole, piece_of)
    invariant number(piece_of, start.0, start.1) is not none or waiting.has(start)
    invariant every next in waiting { spans_are_joined(whole, start.0, start.1, next.0, next.1) }
    invariant stays_in_piece(whole, start, piece, old piece_of, piece_of)
    invariant misses_only(waiting, whole, old piece_of, piece_of)

    if piece_of[y][at] is not none { continue }
    piece_of[y][at] = piece
    add_neighbors(whole, y, at, y - 1, edit waiting)
    add_neighbors(whole, y, at, y + 1, edit waiting)
  }
}

// Adds the spans of the row `beside` that touch the span `at` of row `y`.
fn add_neighbors(whole: Mask, y: Int, at: Int, beside: Int, edit waiting: List<(Int, Int)>) {
  proved require is_span(whole, y, at) and (beside - y).abs() == 1
  claim every row: Int, other: Int {
    waiting.has((row, other))
      == ((old waiting).has((row, other))
        or (row == beside and spans_touch(whole, y, at, row, other)))
  }

  if not 0 <= beside < whole.rows.size { return }
  span = whole.rows[y].spans[at]
  for other_at, other in whole.rows[beside].spans {
    invariant every row: Int, done: Int {
      waiting.has((row, done))
        == ((old waiting).has((row, done))
          or (row == beside and done < other_at and spans_touch(whole, y, at, row, done)))
    }

    if other.from <= span.to and span.from <= other.to { waiting.push((beside, other_at)) }
  }
}

fn gather(whole: Mask, piece_of: Numbers, count: Size) -> List<Mask> {
  proved require fits(whole, piece_of)
  claim result.size == count and are_gathered_before(whole, piece_of, result, whole.rows.size, 0)

  var pieces = List.filled_by(count, _ => Mask(whole.rows.size))
  for y, row in whole.rows {
    for at, span in row.spans {
      invariant pieces.all(piece => piece.rows.size == whole.rows.size)
      invariant pieces.size == count and are_gathered_before(whole, piece_of, pieces, y, at)

      piece = piece_of[y][at] else panic("every span has been numbered")
      pieces[piece].rows[y].append(span)
    }
  }

  pieces
}
