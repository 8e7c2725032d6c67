// The selected object's order against each object that it overlaps.
import icons { Icon }
import ../rules/order { Id }
import ../state/editor
import ../state/ordering
import ../state/shown
import ../state/work
import ./parts { Name }

pub view Neighbors(id: Id) {
  live neighbors = shown.neighbors_of(id)

  <div class="row">
    <h3>"It lies…"</h3>
    <button
      class="small ghost end"
      aria-pressed={editor.tool == :behind}
      on.click={editor.use_tool(if editor.tool == :behind { :select } else { :behind })}
    >
      <Icon name={icons.crosshair}/>"Behind what I click"
    </button>
  </div>
  if @neighbors.is_empty() { <p class="muted">"No other outline overlaps this one."</p> }
  <ul class="neighbors">
    for other in @neighbors { <Neighbor id={id} other={other}/> }
  </ul>
}

view Neighbor(id: Id, other: Id) {
  live name = work.name_of(other)

  <li>
    <Statement back={id} front={other} aria-label="Behind {@name}">"behind"</Statement>
    <Statement back={other} front={id} aria-label="In front of {@name}">"in front of"</Statement>
    <div>
      <Name id={other}/>
      if unsaid_order(id, other) is some(note) { <small class="muted">{note}</small> }
    </div>
  </li>
}

// Pressing this again takes the statement back.
view Statement(back: Id, front: Id, children: view(), ...button) {
  live is_said = work.labels.order.says(back, front)

  <button
    class="small"
    aria-pressed={@is_said}
    on.click={if @is_said { ordering.forget(back, front) } else { ordering.settle(back, front) }}
    ...
  >
    children()
  </button>
}

// Where `id` is drawn, if nothing was said of this very pair.
fn unsaid_order(id: Id, other: Id) -> Text? {
  said = work.labels.order
  if said.says(id, other) or said.says(other, id) { return none }
  (side, back, front) = if said.is_before(id, other) {
    ("in front", other, id)
  } else {
    ("behind", id, other)
  }

  if said.chains_to(front).has(back) { "{side}, through others" } else { "{side}, as a guess" }
}
