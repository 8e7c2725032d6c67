// Files in the browser's storage, with an index that gives out ids. Stet's slots and records won't
// do for that. They let the later of two tabs win, and show a change before it's on disk, so one id
// could come to mean two things.
import browser
import json { Json }
import storage

pub data NotStored {}

const index_name = "index"

pub helper folder<T: Json + Copy + Owned>(name: Str, empty: T) {
  pub var index: T = empty
  pub var is_loading = true
  pub var is_unreadable = false
  var files = Map<Text, File>()
  var reads_begun = 0
  var newest_read = 0

  live other_tabs = storage.watch("{name}/", on.outside_change: read_again())

  task load { read_again() }

  action read_again() {
    overlap if running

    _ = await read()
  }

  // Returns false if it can't be read, and then keeps what was read before.
  pub fn read() -> Bool {
    @reads_begun += 1
    turn = @reads_begun
    found = await contents("{name}/", empty)
    if turn < @newest_read { return not @is_unreadable }
    (@newest_read, @is_loading, @is_unreadable) = (turn, false, found is none)
    (@index, @files) = found else return false
    true
  }

  pub fn get(key: Str) -> File? { @files.get("{name}/{key}") }

  // Runs `work` on what's on disk now, while no other tab can change it.
  pub fn change(work: fn() fails NotStored) {
    if not navigator.supports("locks") { fail NotStored {} }
    _ = await navigator.locks.request(name, _ => {
      if not await read() {
        fail BrowserError { name: "NotReadableError", message: name }
      }

      await work() catch _ {
        fail BrowserError { name: "QuotaExceededError", message: name }
      }
    }) catch _ {
      fail NotStored {}
    }

    if not await read() { fail NotStored {} }
  }

  // These two return once it's on disk. With no file, the key is removed.
  pub fn put(key: Str, file: File?) {
    if not await Storage.set_file("{name}/{key}", file) { fail NotStored {} }
  }

  pub fn put_index(changed: T) {
    await put(index_name, File([json.encode(changed)], index_name))
  }
}

fn contents<T: Json + Copy + Owned>(prefix: Str, empty: T) -> (T, Map<Text, File>)? {
  files = Map.of(try await Storage.files(prefix), entry => entry)
  file = files.get("{prefix}{index_name}") else return (empty, files)
  (try json.try_decode<T>(try await Files.read_text(file)), files)
}
