// Saying what lies behind what, and explaining a refusal.
import widgets/toasts
import ../rules/order { Id, WouldLoop }
import ./camera { Spot }
import ./editor
import ./history
import ./shown
import ./work

// This replaces whatever was said of the pair.
pub fn settle(back: Id, front: Id) {
  history.change(labels => labels.reorder(back, front)) catch refusal { refuse(refusal) }
}

pub fn forget(one: Id, other: Id) { history.change(labels => labels.forget_order(one, other)) }

// Puts the selected object behind the one at `spot`. This only ever adds a statement, since
// someone who is pointing at the picture may not remember what they've said.
pub fn put_behind_object_at(spot: Spot) {
  back = editor.selected else return
  here = shown.objects_at(spot)
  if here.is_empty() { return toasts.show("Nothing is outlined there yet.") }
  front = here.first_where(id => id != back) else back
  editor.use_tool(:select)
  history.change(labels => labels.put_behind(back, front)) catch refusal { refuse(refusal) }
}

fn refuse(refusal: WouldLoop) {
  chain = refusal.chain
  explain_loop("That would put {work.name_of(chain[chain.size - 1])} behind itself.", chain)
}

pub fn explain_loop(opening: Str, chain: [Id]) {
  names = chain.map(id => work.name_of(id))
  var message: Text = opening
  if names.size > 1 {
    message += " {names[0]} is already behind {names[1..].join(", which is behind ")}."
  }

  toasts.show(message, kind: :error, duration: 12s)
}
