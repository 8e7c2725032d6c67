// The classes, which every picture shares.
import ../rules/classes { Classes }
import ./folder { folder }

live store = folder("classes", Classes())

pub live current = @store.index
pub live is_loading = @store.is_loading
pub live is_unreadable = @store.is_unreadable
