// The labels, drawn over the picture.
import ../rules/geometry { Point }
import ../rules/mask { Mask }
import ../rules/measures { Measured }
import ../state/camera
import ../state/checking
import ../state/editor
import ../state/reshaping
import ../state/shown
import ../state/work
import ./cutout { Covered }
import ./parts { hue_of }
import ./paths
import ./report { TrueOutlines }

// A tag would cover a piece that's smaller than this many pixels.
const smallest_tagged = 400

pub view Overlay() {
  for object in shown.objects.reversed() { <Traced object={object}/> }
  if editor.selected is some(id) {
    <g class="hidden-part" style.--hue={hue_of(id)}><Covered id={id}/></g>
  }
  if not reshaping.is_dragging { <Guesses/> }
  if checking.marks is some(marks) { <TrueOutlines marks={marks}/> }
  for object in shown.objects {
    if editor.lens == :masks and editor.selected == object.id { <TightBoxes object={object}/> }
    // A tag could cover the very edge that someone is tracing.
    if editor.tool != :outline { <Tags object={object}/> }
  }
}

// The whole outline is dashed, and the border of what's visible is drawn solid on top of it.
view Traced(object: Measured) {
  live whole = paths.of_outline(object.outline)
  live visible = paths.of_visible(object, camera.is_far)

  <g
    class="object"
    class.solid={editor.lens == :masks}
    class.selected={editor.selected == object.id}
    data-id={object.id}
    style.--hue={hue_of(object.id)}
  >
    <path class="casing dashed" d={@whole}/>
    <path class="whole" d={@whole}/>
    <path class="casing" d={@visible}/>
    <path class="visible" d={@visible}/>
  </g>
}

view Guesses() {
  for guess in shown.flagged.guesses key guess.link { <Guessed pixels={guess.pixels}/> }
}

// As a view, this is only traced again when its own pixels change.
view Guessed(pixels: Mask) {
  <path class="guess" d={paths.of_mask(pixels, camera.is_far)}/>
}

view TightBoxes(object: Measured) {
  if object.whole_box is some(box) { <path class="box whole-box" d={paths.of_box(box)}/> }
  if object.visible_box is some(box) { <path class="box visible-box" d={paths.of_box(box)}/> }
}

// The largest piece has the object's name, and the others have its number.
view Tags(object: Measured) {
  <g style.--hue={hue_of(object.id)}>
    for at, piece in object.pieces key at {
      if at == 0 {
        <Tag text={work.name_of(object.id)} place={piece.middle}/>
      } else if piece.area >= smallest_tagged {
        <Tag text="{object.id}" place={piece.middle}/>
      }
    }
  </g>
}

view Tag(text: Str, place: Point) {
  live half = text.size * 4 + 7
  live x = max(@half, min(Int(place.x), work.size.width - @half))
  live y = max(11, min(Int(place.y), work.size.height - 11))

  <g transform="translate({@x} {@y})">
    <g class="tag">
      <rect x={-@half} y="-11" width={2 * @half} height="22" rx="11"/>
      <text y="4.5">{text}</text>
    </g>
  </g>
}
