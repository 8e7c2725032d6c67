// The labels, drawn over the picture.
import ../rules/mask { Mask }
import ../rules/measures { Measured }
import ../rules/order { Link }
import ../rules/paths
import ../state/camera
import ../state/checking
import ../state/editor
import ../state/reshaping
import ../state/shown
import ../state/spotlight
import ./backdrop { BorrowedBackdrop }
import ./cutout { Covered }
import ./parts { hue_of }
import ./report { TrueOutlines }
import ./tags { Tags }

pub view Overlay() {
  if spotlight.is_on and editor.lens == :picture { <Spotlit/> }
  for object in shown.objects.reversed() { <Traced object={object}/> }
  if editor.selected is some(id) {
    <g class="hidden-part" class.faded={spotlight.fades(id)} style.--hue={hue_of(id)}>
      <Covered id={id}/>
    </g>
  }
  if not reshaping.is_dragging { <Guesses/> }
  if checking.marks is some(marks) { <TrueOutlines marks={marks}/> }
  for object in shown.objects {
    if editor.lens == :masks and editor.selected == object.id and not spotlight.fades(object.id) {
      <TightBoxes object={object}/>
    }
  }

  // A tag could cover the very edge that someone is tracing.
  if editor.tool != :outline { <Tags/> }
}

// The stage dims its picture, and this shows it again inside the outlines that stand out.
view Spotlit() {
  <clipPath id="spotlit">
    for object in shown.objects {
      if spotlight.fades(object.id) { continue }
      <path d={paths.of_outline(object.outline)} clip-rule="evenodd"/>
    }
  </clipPath>
  <g clip-path="url(#spotlit)"><BorrowedBackdrop/></g>
}

// The whole outline is dashed, and the border of what's visible is drawn solid on top of it.
view Traced(object: Measured) {
  live whole = paths.of_outline(object.outline)
  live visible = paths.of_visible(object, camera.is_far)

  <g
    class="object"
    class.solid={editor.lens == :masks}
    class.selected={editor.selected == object.id}
    class.faded={spotlight.fades(object.id)}
    data-id={object.id}
    style.--hue={hue_of(object.id)}
  >
    <path class="casing dashed" d={@whole}/>
    <path class="whole" d={@whole}/>
    <path class="casing" d={@visible}/>
    <path class="visible" d={@visible}/>
  </g>
}

view Guesses() {
  for guess in shown.flagged.guesses key guess.link {
    <Guessed link={guess.link} pixels={guess.pixels}/>
  }
}

// As a view, this is only traced again when its own pixels change.
view Guessed(link: Link, pixels: Mask) {
  live path = paths.of_mask(pixels, camera.is_far)

  if spotlight.shows_guess(link) { <path class="guess" d={@path}/> }
}

view TightBoxes(object: Measured) {
  if object.whole_box is some(box) { <path class="box whole-box" d={paths.of_box(box)}/> }
  if object.visible_box is some(box) { <path class="box visible-box" d={paths.of_box(box)}/> }
}
