// A set of pixels in one row of a picture. It's kept as runs, so that what's visible can be worked
// out again at every move of a drag.
import ./geometry { X, longest_side }

// The pixels from `from` up to but not including `to`.
pub data Span { from: X, to: X } where from < to

pub type Row { pub readonly spans: List<Span> }
  claim are_in_order(@spans)

spec fn are_in_order(spans: [Span]) -> Bool {
  every later in 0..spans.size {
    every earlier in 0..later { spans[earlier].to < spans[later].from }
  }
}

fn covers(spans: [Span], x: Int) -> Bool { spans.any(span => span.from <= x < span.to) }

pub fn Row.new() -> Row { Row { spans: [] } }

pub fn Row.has(self, x: Int) -> Bool { covers(@spans, x) }

pub fn Row.is_empty(self) -> Bool { @spans.is_empty() }

// Adds a span to the right of all the others, and joins it to the last if they touch.
pub fn Row.append(edit self, span: Span) {
  require @spans.is_empty() or @spans[@spans.size - 1].to <= span.from
  claim every x: Int { @has(x) == ((old self).has(x) or span.from <= x < span.to) }

  if @spans.last() is some(last) and last.to == span.from {
    @spans[@spans.size - 1] = Span { from: last.from, to: span.to }
  } else {
    @spans.push(span)
  }
}

pub fn Row.may_meet(self, other: Row) -> Bool {
  claim result or every x: Int { not (@has(x) and other.has(x)) }

  not @is_empty()
    and not other.is_empty()
    and @spans[0].from < other.spans[other.spans.size - 1].to
    and other.spans[0].from < @spans[@spans.size - 1].to
}

pub fn Row.remove(edit self, other: Row) {
  claim every x: Int { @has(x) == ((old self).has(x) and not other.has(x)) }

  if not @may_meet(other) { return }
  for hole in other.spans { @spans = cut(@spans, hole) }
}

pub fn Row.shared_with(self, other: Row) -> Row {
  claim every x: Int { result.has(x) == (@has(x) and other.has(x)) }

  if not @may_meet(other) { return Row() }
  var outside = copy self, inside = self
  outside.remove(other)
  inside.remove(outside)
  inside
}

fn cut(spans: [Span], hole: Span) -> List<Span> {
  proved require are_in_order(spans)
  claim are_in_order(result)
  claim every x: Int {
    covers(result, x) == (covers(spans, x) and not hole.from <= x < hole.to)
  }

  var left = List<Span>()
  for span in spans {
    if span.from < hole.from {
      left.push(Span { from: span.from, to: min(span.to, hole.from) })
    }

    if span.to > hole.to {
      left.push(Span { from: max(span.from, hole.to), to: span.to })
    }
  }

  left
}

pub fn Row.area(self) -> Int {
  claim result == range_list(0, longest_side).count(x => @has(x))

  proof counts_pixels(@spans, longest_side)
  @spans.sum(span => span.to - span.from)
}

// Spans that are in order share no pixel, so adding up their lengths counts each pixel once.
proof fn counts_pixels(spans: [Span], end: Int) {
  require are_in_order(spans), 0 <= end <= longest_side, spans.all(span => span.to <= end)
  claim spans.sum(span => span.to - span.from) == range_list(0, end).count(x => covers(spans, x))

  if spans.last() is some(last) {
    rest = spans[..spans.size - 1]
    counts_pixels(rest, last.from)
    count_same(range_list(0, last.from), x => covers(rest, x), x => covers(spans, x))
    range_list_join(0, last.to, end)
    prove range_list(last.from, last.to).count(x => covers(spans, x)) == last.to - last.from
  }
}
