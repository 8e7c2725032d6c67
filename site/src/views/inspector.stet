// The selected object's figures, and the controls that describe it.
import icons { Icon }
import ../rules/measures { Measured }
import ../state/catalog
import ../state/editor
import ../state/shown
import ../state/work
import ./cutout { Cutout }
import ./neighbors { Neighbors }
import ./parts { Name }

pub view Inspector() {
  if shown.objects.first_where(object => editor.selected == object.id) is some(object) {
    <div class="inspector stack">
      <Heading object={object}/>
      <Figures object={object}/>
      <ClassButtons object={object}/>
      <Neighbors id={object.id}/>
    </div>
  } else {
    <Welcome/>
  }
}

view Welcome() {
  <div class="welcome stack">
    <h2>"Label everything on the shelf"</h2>
    <ol>
      <li>
        <b>"Outline the whole object."</b>
        " Where something hides it, draw where you think its edge goes."
      </li>
      <li><b>"Name its class,"</b>" such as bottle or jar."</li>
      <li>
        <b>"Say what it lies behind."</b>
        " The page works out what's left to see, even if that's in pieces."
      </li>
    </ol>
    <button class="primary" disabled={editor.tool == :outline} on.click={editor.use_tool(:outline)}>
      <Icon name={icons.pen_tool}/>"Outline an object"
    </button>
    <p class="muted">
      "Solid lines go round what can be seen, and dashed lines round what's hidden. Amber marks an overlap whose order is only a guess."
    </p>
  </div>
}

view Heading(object: Measured) {
  <div class="heading row">
    <h2><Name id={object.id}/></h2>
    <button class="small ghost end" on.click={editor.add_copy(object.id)}>
      <Icon name={icons.stamp}/>"Copy"
    </button>
    <button class="small ghost" on.click={editor.remove(object.id)}>
      <Icon name={icons.trash}/>"Delete"
    </button>
  </div>
}

view Figures(object: Measured) {
  live box = object.outline.extent()

  <div class="figures">
    <svg
      viewBox="{@box.left} {@box.top} {@box.width()} {@box.height()}"
      role="img"
      aria-label="{work.name_of(object.id)}, with its hidden part hatched"
    >
      <Cutout object={object} place={:inspector}/>
    </svg>
    <dl>
      <div><dt>"Hidden"</dt><dd class="large">"{object.hidden}%"</dd></div>
      <div><dt>"Pieces"</dt><dd>"{object.pieces.size}"</dd></div>
      <div><dt>"Visible"</dt><dd>"{object.visible_area.with_commas()} px"</dd></div>
      <div><dt>"Whole"</dt><dd>"{object.whole_area.with_commas()} px"</dd></div>
    </dl>
  </div>
}

view ClassButtons(object: Measured) {
  <h3>
    if object.product is none { "What is it?" } else { "Class" }
  </h3>
  <div class="classes" role="group" aria-label="Class">
    for product in catalog.current.all() key product.id() {
      label = catalog.current.label(product)
      <button
        class="small"
        class.long={label.char_count() > 10}
        aria-pressed={object.product == product}
        aria-keyshortcuts={if product is :own(_) { none } else { some("{product.id()}") }}
        on.click={editor.classify(object.id, product)}
      >
        {label}
      </button>
    }
  </div>
}
