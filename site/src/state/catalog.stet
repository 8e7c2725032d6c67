// The classes, which every picture shares.
import ../rules/classes { BadName, Classes }
import ./folder { NotStored, folder }

live store = folder("classes", Classes())

pub live current = @store.index
pub live is_loading = @store.is_loading
pub live is_unreadable = @store.is_unreadable

// A change shows only once it's on disk, so no object can be given an id that's then lost.
pub fn change(make_change: fn(edit Classes) fails BadName) {
  await @store.change(
    permit => await @store.put_index(permit, changed_by(make_change))
  ) catch NotStored(:not_begun) {
    // The change was never run. A bad name is still told its own fault, and not the storage's.
    _ = changed_by(make_change)
    fail NotStored.not_begun
  }
}

fn changed_by(make_change: fn(edit Classes) fails BadName) -> Classes {
  var changed = @current
  make_change(edit changed)
  changed
}
