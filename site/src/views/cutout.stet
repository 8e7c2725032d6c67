// An object lifted out of the picture: its visible pixels, with hatching where the rest would be.
import ../rules/measures { Measured }
import ../rules/order { Id }
import ../rules/paths
import ../state/camera
import ../state/shown
import ./backdrop { BorrowedBackdrop }
import ./parts { hue_of }

// Where a cutout is shown, which keeps the ids of two cutouts of one object apart.
pub type Place = inspector | stage

// This borrows the stage's picture, and has its coordinates.
pub view Cutout(object: Measured, place: Place) {
  <g style.--hue={hue_of(object.id)}>
    <clipPath id="visible-{Int(place)}-{object.id}">
      <path d={paths.of_visible(object)} clip-rule="evenodd"/>
    </clipPath>
    <g clip-path="url(#visible-{Int(place)}-{object.id})"><BorrowedBackdrop/></g>
    <Covered id={object.id}/>
    <path class="edge" d={paths.of_outline(object.outline)}/>
  </g>
}

// The hidden part of an object.
pub view Covered(id: Id) {
  live path = if shown.layer_of(id) is some(layer) {
    paths.of_mask(layer.shape.covered())
  } else {
    ""
  }

  <path class="covered" d={@path}/>
  <path d={@path} fill="url(#hatching)"/>
}

pub view Hatching() {
  <pattern
    id="hatching"
    width="9"
    height="9"
    patternUnits="userSpaceOnUse"
    patternTransform="rotate(45) scale({1.0 / camera.fit})"
  >
    <rect width="2.5" height="9" fill="#fff8"/>
  </pattern>
}
