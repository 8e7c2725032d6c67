// Helpers that let a test write its shapes by hand.
import ./mask { Mask }
import ./row { Span }

// A mask drawn in text, where "#" is a pixel and a space ends a row.
pub fn sketch(drawing: Str) -> Mask {
  var drawn = Mask()
  for y, line in drawing.words().list() {
    for x in 0..line.size {
      if line[x] == '#' { drawn.rows[y].append(Span { from: x, to: x + 1 }) }
    }
  }

  drawn
}
