// Files in the browser's storage, with an index that gives out ids. Stet's slots and records won't
// do for that. They let the later of two tabs win, and show a change before it's on disk, so one id
// could come to mean two things.
import browser
import json { Json }
import storage
import ./locking { NoLock, Permit, browser_lock }

// A change isn't begun if the lock can't be had, or the index can't be read.
pub type NotStored = not_begun | not_finished

const index_name = "index"

// While another tab keeps making changes, this one catches up with them no more often than this.
const pause = 500ms

// If there are files beside the index, `keys_in` gives the keys of those that it speaks of. Once
// stored, a file is never replaced, so only those that are new have to be fetched.
pub helper folder<T: Json + Copy + Owned>(
  name: Str,
  empty: T,
  keys_in: (fn(T) -> List<Text>)? = none,
) {
  pub var index: T = empty
  pub var is_loading = true
  pub var is_unreadable = false
  var files = Map<Text, File>()

  // Checking an index is slow, so no text is checked twice running.
  var last_index: (Text, T)? = none
  var is_behind = false
  var is_busy = false

  live lock = browser_lock(name)
  live other_tabs = storage.watch("{name}/", on.outside_change: @is_behind = true)

  // Only a full read notices a file that has gone while the index still has it. That would hold up
  // the other tab's writes, so it waits until they've stopped.
  task follow_other_tabs {
    loop {
      _ = await read()
      await until @is_behind
      while @is_behind {
        @is_behind = false
        _ = await in_turn(() => await catch_up(copy @files))
        await sleep(pause)
      }
    }
  }

  // Reads everything afresh. Returns false if it can't be read, and then keeps what was read
  // before.
  pub fn read() -> Bool {
    await in_turn(() => {
      listed = await Storage.files("{name}/") else return give_up()
      await catch_up(Map.of(listed, ((key, file)) => (key[name.size + 1..], file)))
    })
  }

  // Reads the index, and those of its files that aren't `known`.
  fn catch_up(take known: Map<Text, File>) -> Bool {
    latest = await read_index() else return give_up()
    keys = if keys_in is some(list) { list(latest) } else { List<Text>() }
    for key in keys {
      if known.has(key) { continue }
      match await Storage.get_file("{name}/{key}") {
        :found(file) => known[key] = file
        :missing => {}
        :failed(_) => return give_up()
      }
    }

    (@index, @files, @is_loading, @is_unreadable) = (latest, known, false, false)
    true
  }

  fn read_index() -> T? {
    text = match await Storage.get_file("{name}/{index_name}") {
      :found(file) => try await Files.read_text(file)
      :missing => return empty
      :failed(_) => return none
    }

    if @last_index is some((same, value)) and same == text { return value }
    decoded = try json.try_decode<T>(text)
    @last_index = (text, decoded)
    decoded
  }

  fn give_up() -> Bool {
    (@is_loading, @is_unreadable) = (false, true)
    false
  }

  // This tab does one thing at a time here, so a slow read can't undo a later change.
  fn in_turn<R: Owned, E>(step: fn() -> R fails E) -> R fails E {
    while @is_busy { await until not @is_busy }
    @is_busy = true
    _freeing = on_exit(() => @is_busy = false)
    await step()
  }

  pub fn get(key: Str) -> File? { @files.get(key) }

  // Runs `work` on the index that's on disk now, while no other tab can change it. If `work` fails,
  // so does this, in the same way.
  pub fn change<E>(work: fn(Permit) fails E | NotStored) fails E | NotStored {
    await @lock.while_held(permit => await in_turn(() => {
      if not await catch_up(copy @files) { fail NotStored.not_begun }
      await work(permit)
      if not await catch_up(copy @files) { fail NotStored.not_finished }
    })) catch NoLock(_) {
      fail NotStored.not_begun
    }
  }

  // Finds out whether another tab has just removed a file.
  pub fn check(_permit: Permit, key: Str) {
    match await Storage.get_file("{name}/{key}") {
      :found(_) => {}
      :missing => _ = @files.swap_remove(key)
      :failed(_) => fail NotStored.not_finished
    }
  }

  // These two return once it's on disk. With no file, the key is removed.
  pub fn put(_permit: Permit, key: Str, file: File?) {
    if not await Storage.set_file("{name}/{key}", file) { fail NotStored.not_finished }
    _ = @files.swap_remove(key)  // The next catch-up fetches the copy that's on disk.
  }

  pub fn put_index(permit: Permit, changed: T) {
    text = json.encode(changed)
    await put(permit, index_name, File([text], index_name))
    @last_index = (text, changed)
  }
}
