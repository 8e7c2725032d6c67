// The classes, which every picture shares.
import ../rules/classes { BadName, Classes }
import ./folder { NotStored, folder }

live store = folder("classes", Classes(), no_files)

fn no_files(_classes: Classes) -> List<Text> { [] }

pub live current = @store.index
pub live is_loading = @store.is_loading
pub live is_unreadable = @store.is_unreadable

// A change shows only once it's on disk, so no object can be given an id that's then lost.
pub fn change(make_change: fn(edit Classes) fails BadName) {
  await @store.change(() => {
    await @store.put_index(changed_by(make_change) catch _ { fail NotStored {} })
  }) catch _ {
    // If the name was at fault, this fails with the reason.
    _ = changed_by(make_change)
    fail NotStored {}
  }
}

fn changed_by(make_change: fn(edit Classes) fails BadName) -> Classes {
  var changed = @current
  make_change(edit changed)
  changed
}
