// A set of pixels, such as the whole of an object or the part of it that can be seen.
import ./geometry { Bounds, Y, longest_side }
import ./row { Row }

// The rows begin at the top of the picture, and needn't go on below the last pixel.
pub data Mask { rows: List<Row> } where rows.size <= longest_side

pub fn Mask.new(rows: Y = 0) -> Mask { Mask { rows: List.filled(rows, Row()) } }

pub fn Mask.has(self, x: Int, y: Int) -> Bool { 0 <= y < @rows.size and @rows[y].has(x) }

pub spec fn Mask.pixel_count(self) -> Int {
  opaque

  range_list(0, @rows.size).sum(y => range_list(0, longest_side).count(x => @has(x, y)))
}

pub fn Mask.area(self) -> Int {
  claim result == @pixel_count()

  @rows.sum(row => row.area())
}

pub fn Mask.remove(edit self, other: Mask) {
  claim every x: Int, y: Int { @has(x, y) == ((old self).has(x, y) and not other.has(x, y)) }

  for y in 0..min(@rows.size, other.rows.size) { @rows[y].remove(other.rows[y]) }
}

pub spec fn Mask.shared_count(self, other: Mask) -> Int {
  opaque

  claim if result > 0 {
    any x: Int, y: Int { @has(x, y) and other.has(x, y) }
  }

  range_list(0, min(@rows.size, other.rows.size))
    .sum(y => range_list(0, longest_side).count(x => @has(x, y) and other.has(x, y)))
}

pub proof fn sharing_is_mutual(one: Mask, other: Mask) {
  claim one.shared_count(other) == other.shared_count(one)
}

pub fn Mask.shared_with(self, other: Mask) -> Mask {
  claim result.pixel_count() == @shared_count(other)
  claim every x: Int, y: Int { result.has(x, y) == (@has(x, y) and other.has(x, y)) }

  count = min(@rows.size, other.rows.size)
  Mask { rows: List.filled_by(count, y => @rows[y].shared_with(other.rows[y])) }
}

// This builds no mask, and so is much quicker than measuring `shared_with`.
pub fn Mask.shared_area(self, other: Mask) -> Int {
  claim result == @shared_count(other)

  var total = 0
  for y in 0..min(@rows.size, other.rows.size) {
    invariant total == range_list(0, y)
      .sum(above => range_list(0, longest_side).count(x => @has(x, above) and other.has(x, above)))

    if @rows[y].may_meet(other.rows[y]) { total += @rows[y].shared_with(other.rows[y]).area() }
  }

  total
}

// The tight box: it holds every pixel, and each of its four sides touches one.
pub fn Mask.bounds(self) -> Bounds? {
  claim is_tight(result, self)

  var found: Bounds? = none
  for y, row in @rows {
    // The box so far is tight round the rows above this one.
    invariant is_tight_above(y, found, self)
    invariant if found is some(box) { box.top < y }

    if row.is_empty() { continue }
    (left, right) = (row.spans[0].from, row.spans[row.spans.size - 1].to)
    prove @has(left, y) and @has(right - 1, y)

    found = match found {
      none => Bounds { left, top: y, right, bottom: y + 1 }
      some(box) => Bounds {
        left: min(box.left, left),
        top: box.top,
        right: max(box.right, right),
        bottom: y + 1,
      }
    }
  }

  found
}

pub spec fn is_tight(bounds: Bounds?, mask: Mask) -> Bool {
  is_tight_above(longest_side, bounds, mask)
}

spec fn is_tight_above(end: Int, bounds: Bounds?, mask: Mask) -> Bool {
  box = bounds else return every x: Int, y: Int { y >= end or not mask.has(x, y) }
  (every x: Int, y: Int {
    if y < end and mask.has(x, y) { box.has(x, y) }
  })
    and (any y in 0..longest_side { mask.has(box.left, y) })
    and (any y in 0..longest_side { mask.has(box.right - 1, y) })
    and (any x in 0..longest_side { mask.has(x, box.top) })
    and (any x in 0..longest_side { mask.has(x, box.bottom - 1) })
}
