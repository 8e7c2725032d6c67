// Making a likely duplicate one object, and saying how that went.
import widgets/toasts
import ../rules/order { Id }
import ./editor
import ./history
import ./ordering
import ./work

pub fn merge(one: Id, other: Id) {
  // Afterwards one name is gone, and the other may have changed.
  names = (work.name_of(one), work.name_of(other))
  kept = history.change(labels => labels.merge(one, other)) catch refusal {
    return ordering.explain_loop("That merge would put an object behind itself.", refusal.chain)
  }

  (into, from) = if kept == one { names } else { (names.1, names.0) }
  editor.select(kept)
  toasts.show("Merged {from} into {into}.", kind: :success)
}
