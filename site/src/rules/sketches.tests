// Helpers that let a test write its shapes by hand.
import ./geometry { Point }
import ./mask { Mask }
import ./outline { Outline }
import ./row { Span }

// A mask drawn in text, where "#" is a pixel and a space ends a row.
pub fn sketch(drawing: Str) -> Mask {
  lines = drawing.words().list()
  var drawn = Mask(lines.size)
  for y, line in lines {
    for x in 0..line.size {
      if line[x] == '#' { drawn.rows[y].append(Span { from: x, to: x + 1 }) }
    }
  }

  drawn
}

pub fn polygon(corners: [(Int, Int)]) -> Outline {
  Outline { corners: corners.map(((x, y)) => Point { x, y }) }
}

pub fn rectangle(left: Int, top: Int, right: Int, bottom: Int) -> Outline {
  polygon([(left, top), (right, top), (right, bottom), (left, bottom)])
}

// Generated outlines stay in one small corner of the picture, so that they often meet.
pub const small = 12

pub type Small = Int where 0 <= it <= small
pub data Doodle { corners: List<(Small, Small)> } where 3 <= corners.size <= 8

pub fn Doodle.outline(self) -> Outline {
  Outline { corners: @corners.map(((x, y)) => Point { x, y }) }
}

// Any pattern of eight pixels by eight.
pub fn speckles(bits: u64) -> Mask {
  var drawn = Mask(8)
  for at in 0..64 {
    if (bits >> at) & 1 == 1 {
      drawn.rows[at / 8].append(Span { from: at % 8, to: at % 8 + 1 })
    }
  }

  drawn
}
