// The code numbers spans, and its claim is about pixels. This gets from the one to the other. A
// span is named by its row `y`, and its place `at` in that row.
part of pieces

spec fn is_span(whole: Mask, y: Int, at: Int) -> Bool {
  0 <= y < whole.rows.size and 0 <= at < whole.rows[y].spans.size
}

spec fn span_has(whole: Mask, y: Int, at: Int, x: Int) -> Bool {
  is_span(whole, y, at) and whole.rows[y].spans[at].from <= x < whole.rows[y].spans[at].to
}

spec fn spans_touch(whole: Mask, y: Int, at: Int, row: Int, other: Int) -> Bool {
  is_span(whole, y, at)
    and is_span(whole, row, other)
    and (row == y - 1 or row == y + 1)
    and whole.rows[y].spans[at].from <= whole.rows[row].spans[other].to
    and whole.rows[row].spans[other].from <= whole.rows[y].spans[at].to
}

spec fn spans_are_joined(whole: Mask, y: Int, at: Int, row: Int, other: Int) -> Bool {
  is_span(whole, y, at)
    and is_span(whole, row, other)
    and are_joined(whole, whole.rows[y].spans[at].from, y, whole.rows[row].spans[other].from, row)
}

spec fn fits(whole: Mask, numbers: Numbers) -> Bool {
  numbers.size == whole.rows.size
    and every y in 0..whole.rows.size { numbers[y].size == whole.rows[y].spans.size }
}

spec fn number(numbers: Numbers, y: Int, at: Int) -> Int? {
  if 0 <= y < numbers.size and 0 <= at < numbers[y].size { numbers[y][at] } else { none }
}

// What holds between floods: each number below `count` is on one whole piece, and on nothing else.
spec fn is_numbering(whole: Mask, numbers: Numbers, count: Int) -> Bool {
  fits(whole, numbers)
    and (every y: Int, at: Int {
      if number(numbers, y, at) is some(piece) { 0 <= piece < count }
    })
    and (every piece in 0..count {
      any y: Int, at: Int { number(numbers, y, at) == piece }
    })
    and (every y: Int, at: Int, row: Int, other: Int {
      if spans_touch(whole, y, at, row, other) {
        number(numbers, y, at) == number(numbers, row, other)
      }
    })
    and every y: Int, at: Int, row: Int, other: Int {
      if number(numbers, y, at) is some(piece) and number(numbers, row, other) == piece {
        spans_are_joined(whole, y, at, row, other)
      }
    }
}

spec fn are_numbered_before(whole: Mask, numbers: Numbers, end_y: Int, end_at: Int) -> Bool {
  every y: Int, at: Int {
    if is_span(whole, y, at) and (y < end_y or (y == end_y and at < end_at)) {
      number(numbers, y, at) is not none
    }
  }
}

// A flood only numbers spans that had no number, and that are joined to where it started.
spec fn stays_in_piece(
  whole: Mask,
  start: (Int, Int),
  piece: Int,
  before: Numbers,
  now: Numbers,
) -> Bool {
  every y: Int, at: Int {
    number(now, y, at) == number(before, y, at)
      or (number(before, y, at) is none
        and number(now, y, at) == piece
        and spans_are_joined(whole, start.0, start.1, y, at))
  }
}

// Each neighbor of a span that a flood has numbered has a number too, or is waiting for one.
spec fn misses_only(waiting: [(Int, Int)], whole: Mask, before: Numbers, now: Numbers) -> Bool {
  every y: Int, at: Int, row: Int, other: Int {
    if spans_touch(whole, y, at, row, other) and number(now, y, at) != number(before, y, at) {
      number(now, row, other) is not none or waiting.has((row, other))
    }
  }
}

spec fn are_gathered_before(
  whole: Mask,
  numbers: Numbers,
  pieces: [Mask],
  end_y: Int,
  end_at: Int,
) -> Bool {
  every piece in 0..pieces.size {
    every x: Int, y: Int {
      pieces[piece].has(x, y)
        == (number(numbers, y, span_at(whole, x, y)) == piece
          and (y < end_y or (y == end_y and span_at(whole, x, y) < end_at)))
    }
  }
}

// The place of the span that has a pixel, or -1 if none does.
spec fn span_at(whole: Mask, x: Int, y: Int) -> Int {
  opaque

  claim if whole.has(x, y) { span_has(whole, y, result, x) } else { result == -1 }
  claim every at: Int {
    if span_has(whole, y, at, x) { result == at }
  }

  if not 0 <= y < whole.rows.size { return -1 }
  whole.rows[y].spans.find_where(span => span.from <= x < span.to) else -1
}

proof fn span_is_joined(whole: Mask, y: Int, at: Int, x: Int) {
  require span_has(whole, y, at, x)
  decreases x
  claim are_joined(whole, whole.rows[y].spans[at].from, y, x, y)

  if x > whole.rows[y].spans[at].from {
    span_is_joined(whole, y, at, x - 1)
    near_pixels_are_joined(whole, Pixel { x: x - 1, y }, Pixel { x, y })
  }
}

proof fn near_pixels_are_joined(whole: Mask, a: Pixel, b: Pixel) {
  require whole.has(a.x, a.y), whole.has(b.x, b.y), are_near(a, b)
  claim are_joined(whole, a.x, a.y, b.x, b.y)
}

proof fn touching_spans_are_joined(whole: Mask, y: Int, at: Int, row: Int, other: Int) {
  about spans_touch(whole, y, at, row, other)
  claim if spans_touch(whole, y, at, row, other) { spans_are_joined(whole, y, at, row, other) }

  if spans_touch(whole, y, at, row, other) {
    (one, two) = (whole.rows[y].spans[at], whole.rows[row].spans[other])
    meeting = max(one.from, two.from)
    (a, b) =
      (Pixel { x: min(meeting, one.to - 1), y }, Pixel { x: min(meeting, two.to - 1), y: row })
    span_is_joined(whole, y, at, a.x)
    span_is_joined(whole, row, other, b.x)
    near_pixels_are_joined(whole, a, b)
  }
}

proof fn flood_adds_a_piece(
  whole: Mask,
  start: (Int, Int),
  count: Size,
  before: Numbers,
  now: Numbers,
) {
  require is_numbering(whole, before, count), number(before, start.0, start.1) is none
  require fits(whole, now), number(now, start.0, start.1) is not none
  require stays_in_piece(whole, start, count, before, now), misses_only([], whole, before, now)
  claim is_numbering(whole, now, count + 1)
}

proof fn numbers_give_pieces(whole: Mask, numbers: Numbers, pieces: [Mask]) {
  require is_numbering(whole, numbers, pieces.size),
    are_numbered_before(whole, numbers, whole.rows.size, 0)
  require are_gathered_before(whole, numbers, pieces, whole.rows.size, 0)
  claim add_up(pieces, whole)
  claim are_apart(pieces)
  claim every piece in pieces { is_one_piece(piece, whole) }

  prove every x: Int, y: Int {
    if whole.has(x, y) {
      number(numbers, y, span_at(whole, x, y)) is some(piece) and pieces[piece].has(x, y)
    }
  }

  prove every y: Int, at: Int {
    if number(numbers, y, at) is some(piece) { pieces[piece].has(whole.rows[y].spans[at].from, y) }
  }

  prove every a: Pixel, b: Pixel {
    if whole.has(a.x, a.y) and whole.has(b.x, b.y) { are_numbered_rightly(whole, numbers, a, b) }
  } by {
    pixels_follow_spans(whole, numbers, pieces.size, a, b)
  }
}

spec fn are_numbered_rightly(whole: Mask, numbers: Numbers, a: Pixel, b: Pixel) -> Bool {
  if number(numbers, a.y, span_at(whole, a.x, a.y))
      == number(numbers, b.y, span_at(whole, b.x, b.y)) {
    are_joined(whole, a.x, a.y, b.x, b.y)
  } else {
    not are_near(a, b)
  }
}

proof fn pixels_follow_spans(whole: Mask, numbers: Numbers, count: Int, a: Pixel, b: Pixel) {
  require is_numbering(whole, numbers, count),
    are_numbered_before(whole, numbers, whole.rows.size, 0)
  require whole.has(a.x, a.y), whole.has(b.x, b.y)
  claim are_numbered_rightly(whole, numbers, a, b)

  (one, other) = (span_at(whole, a.x, a.y), span_at(whole, b.x, b.y))

  // The spans of a row have gaps between them, so neighbors in one row are in one span.
  prove if are_near(a, b) {
    (a.y == b.y and one == other) or spans_touch(whole, a.y, one, b.y, other)
  }

  // One pixel is joined to the start of its span,
  span_is_joined(whole, a.y, one, a.x)

  // and so is the other.
  span_is_joined(whole, b.y, other, b.x)
}
