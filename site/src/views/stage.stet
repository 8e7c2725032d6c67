// The picture with its labels.
import ../rules/geometry { height, width }
import ../state/work
import ./overlay { Overlay }
import ./picture { Picture }

pub view Stage() {
  <div class="frame">
    <svg
      id="stage"
      viewBox="0 0 {width} {height}"
      role="img"
      aria-label="Scene {work.scene_number}, a shelf of goods"
    >
      <Picture scene={work.scene} number={0}/>
      <Overlay/>
    </svg>
  </div>
}
