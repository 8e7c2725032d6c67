// Chooses which tags to draw, so that none covers another. Lengths are in the tags' own pixels,
// which don't change with the zoom.
import ./order { Id }

pub const tag_height = 22

// This leaves room for both tags' borders.
const gap = 2

// `x` and `y` are its middle.
pub data Tag { id: Id, text: Text, x: Int, y: Int, half_width: Size }

// What a piece would like to show, and what it would make do with.
pub data Wish { full: Tag, short: Tag }

// The earlier a wish is, the sooner it's met.
pub fn arrange(wishes: [Wish]) -> List<Tag> {
  claim every later in 0..result.size {
    every earlier in 0..later {
      every x: Int, y: Int { not (result[earlier].has(x, y) and result[later].has(x, y)) }
    }
  }

  claim result.first() == wishes.first()?.full
  claim every tag in result { wishes.any(wish => tag == wish.full or tag == wish.short) }

  // A tag only shrinks if it has to, and is only left out if even that won't do.
  claim every wish in wishes { is_treated_fairly(wish, result) }

  var placed = List<Tag>()
  for done, wish in wishes {
    // No tag is taken away, so what crowded one out goes on doing so.
    invariant every earlier in wishes[..done] { is_treated_fairly(earlier, placed) }

    if not is_blocked(wish.full, placed) {
      placed.push(wish.full)
    } else if not is_blocked(wish.short, placed) {
      placed.push(wish.short)
    }
  }

  placed
}

spec fn is_treated_fairly(wish: Wish, placed: [Tag]) -> Bool {
  placed.has(wish.full)
    or (is_crowded(wish.full, placed)
      and (placed.has(wish.short) or is_crowded(wish.short, placed)))
}

// It would come within a pixel of one that's there.
spec fn is_crowded(tag: Tag, placed: [Tag]) -> Bool {
  any other in placed {
    (tag.x - other.x).abs() - tag.half_width - other.half_width <= 1
      and (tag.y - other.y).abs() - tag_height <= 1
  }
}

spec fn Tag.has(self, x: Int, y: Int) -> Bool {
  @x - @half_width <= x <= @x + @half_width and @y - tag_height / 2 <= y <= @y + tag_height / 2
}

fn is_blocked(tag: Tag, placed: [Tag]) -> Bool {
  placed.any(other => {
    (tag.x - other.x).abs() < tag.half_width + other.half_width + gap
      and (tag.y - other.y).abs() < tag_height + gap
  })
}

// About how wide a tag's text is. It's drawn to exactly this width, whatever the font.
pub fn text_width(text: Str) -> Size {
  var total: Size = 0
  for letter in text.chars { total += letter_width(letter) }
  total
}

table letter_width(letter: Char) -> Size {
  ' ' or 'f' or 'i' or 'j' or 'l' or 't' or 'I' or ',' or '.' => 4
  'r' or '"' or '-' or '(' or ')'        => 5
  'm' or 'w' or 'M' or 'W' or '%' or '@' => 12
  'A'..='Z'                              => 9
  '\u{1100}'..='\u{10ffff}'              => 13
  else                                   => 8
}
