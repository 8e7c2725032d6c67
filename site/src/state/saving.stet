// Every picture's labels, which are saved in the browser.
import storage
import ../pictures { Picture }
import ../rules/labels { Labels }
import ./starting
import ./unread

// Photos' labels are here too. The name is from before there were photos, and it has to stay, since
// it's where people's browsers have their work.
const folder_name = "scenes"

// This goes up each time that another tab saves.
pub var outside_changes = 0

// Each picture has a record under its id, since a slot can lose its last minute in a crash.
live store = storage.records<Labels>(folder_name, on.outside_change: @outside_changes += 1)

pub live is_loading = @store.is_loading

// The pictures that have a record, whether or not it can be read.
pub live ids = (@store.all.keys() + @store.unreadable).filter_map(key => key.to_int())

pub fn labels_of(picture: Picture) -> Labels {
  if picture is :scene(number) and not has_record(picture) { return starting.labels_of(number) }
  record_of(picture) else Labels(picture.size())
}

pub fn is_unreadable(picture: Picture) -> Bool {
  record_of(picture) is none
    and (has_record(picture)
      or @store.is_unavailable
      or (picture is :scene(_) and starting.is_unreadable))
}

pub fn save(picture: Picture, labels: Labels) {
  key = key_of(picture.id())
  if record_of(picture) is none { unread.keep(picture.id(), "{folder_name}/{key}") }
  @store.set(key, labels)
}

pub fn delete(id: Int) {
  @store.remove(key_of(id))
  unread.delete(id)
}

fn key_of(id: Int) -> Text { "{id}" }

fn has_record(picture: Picture) -> Bool {
  key = key_of(picture.id())
  @store.all.has(key) or @store.unreadable.has(key)
}

// A record of another size can't be of this picture.
fn record_of(picture: Picture) -> Labels? {
  found = try @store.all.get(key_of(picture.id()))
  if found.size == picture.size() { found } else { none }
}
