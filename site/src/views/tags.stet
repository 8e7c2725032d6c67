// The objects' names and numbers, on their visible pieces.
import ../rules/geometry { Point }
import ../rules/measures { Measured }
import ../rules/order { Id }
import ../rules/tags { Tag, Wish, arrange, tag_height, text_width }
import ../rules/viewport { frame_height, frame_width }
import ../state/camera
import ../state/editor
import ../state/shown
import ../state/spotlight
import ../state/work
import ./parts { hue_of }

// A tag would cover a piece that's smaller than this, in the frame's square units before any zoom.
const smallest_tagged = 400.0

const padding = 8

// The largest piece has the object's name, and the others have its number.
pub view Tags() {
  live ranked =
    shown.objects.sorted_by(object => (editor.selected != object.id, spotlight.fades(object.id)))
  live placed =
    arrange(@ranked.filter_map(it => name_wish(it)) + @ranked.flat_map(it => number_wishes(it)))

  <g transform="scale({camera.marker_scale})">
    for at, tag in @placed key at {
      <g
        class="tag"
        class.faded={spotlight.fades(tag.id)}
        transform="translate({tag.x} {tag.y})"
        style.--hue={hue_of(tag.id)}
      >
        <rect
          x={-tag.half_width}
          y={-tag_height / 2}
          width={2 * tag.half_width}
          height={tag_height}
          rx={tag_height / 2}
        />
        <text y="4.5" textLength={text_width(tag.text)} lengthAdjust="spacingAndGlyphs">
          {tag.text}
        </text>
      </g>
    }
  </g>
}

fn name_wish(object: Measured) -> Wish? {
  place = (try object.pieces.first()).middle
  Wish {
    full: tag_at(place, object.id, work.name_of(object.id)),
    short: tag_at(place, object.id, "{object.id}"),
  }
}

fn number_wishes(object: Measured) -> List<Wish> {
  var wishes = List<Wish>()
  for at, piece in object.pieces {
    if at == 0 or F64(piece.area) * camera.fit * camera.fit < smallest_tagged { continue }
    number = tag_at(piece.middle, object.id, "{object.id}")
    wishes.push(Wish { full: number, short: number })
  }

  wishes
}

fn tag_at(place: Point, id: Id, text: Str) -> Tag {
  half_width = (text_width(text) + 1) / 2 + padding
  x = kept_in_sight(place.x, half_width, work.size.width, frame_width)
  y = kept_in_sight(place.y, tag_height / 2, work.size.height, frame_height)
  Tag { id, text, x, y, half_width }
}

// Turns a place in the picture into the tags' pixels, far enough from each end of what the frame
// can show. That's the picture, and the margins of one that doesn't fill the frame.
fn kept_in_sight(place: Int, half: Int, picture: Int, frame: F64) -> Int {
  middle = F64(picture) / 2.0 / camera.marker_scale
  reach = max(0.0, max(middle, frame / 2.0 * camera.unit / camera.marker_scale) - F64(half))
  (F64(place) / camera.marker_scale).clamp(middle - reach, middle + reach).round().to_int()
    else panic("the scale is never 0")
}
