// The open picture, which is drawn once on the stage, and borrowed wherever else a part of it
// shows.
import ../state/work
import ./drawn_scene { DrawnScene }
import ./photo { Original }

const id: HtmlName = "open-picture"

pub view Backdrop() {
  <g id={id}>
    if work.scene is some(scene) { <DrawnScene scene={scene}/> }
    if work.picture is :photo(photo) { <Original key={photo.id} photo={photo}/> }
  </g>
}

// Put this in a group with a `clip-path`, to say which part shows.
pub view BorrowedBackdrop() {
  <use href="#{id}"/>
}
