// Small things that several views share.
import icons { Icon }
import ../rules/geometry { Bounds }
import ../rules/order { Id }
import ../state/work

// Steps of the golden angle keep any few objects' colors far apart.
pub fn hue_of(id: Id) -> Int { (id * 137 + 273) % 360 }

pub view Name(id: Id) {
  <span class="name" style.--hue={hue_of(id)}>{work.name_of(id)}</span>
}

pub fn box_text(bounds: Bounds?) -> Text {
  box = bounds else return "none"
  "{box.width()} × {box.height()} at {box.left}, {box.top}"
}

pub view DialogTitle(children: view(), on.close) {
  <div class="row">
    <h2>children()</h2>
    <button class="icon ghost end" aria-label="Close" on.click={on.close()}>
      <Icon name={icons.x}/>
    </button>
  </div>
}
