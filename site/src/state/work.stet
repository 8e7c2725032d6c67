// The picture that's open, and every picture's labels, which are saved in the browser.
import json { Json }
import storage
import extra/undo { History }
import ../pictures { Picture }
import ../rules/labels { Labels }
import ../rules/order { Id }
import ../scenes/example
import ../scenes/stocking { Clutter, SceneNumber }
import ./catalog
import ./library

data Saved { scenes: Map<SceneNumber, Labels> }
Saved is Json

var history = History<Labels>()

// Each picture has a record under its id, since a slot can lose its last minute in a crash. The
// history is dropped when another tab saves, or Undo would erase that tab's work.
live store = storage.records<Labels>("scenes", on.outside_change: @history.clear())

// What a scene has until it has a record. Earlier versions of the page saved here, and this one
// only reads it.
live starting = storage.slot("labels", first_visit())

live last_scene = storage.slot("scene", 1)
live last_photo = storage.slot<Int?>("photo", none)

// Each tab has its own picture, and a new one starts where the last left off.
pub var picture = latest_scene()

pub fn latest_scene() -> Picture { :scene(SceneNumber.of(@last_scene.value) else 1) }

var is_resuming = true

task resume {
  await until not library.is_loading
  if @last_photo.value is some(id) and library.stored.get(id) is some(photo) {
    @picture = :photo(photo)
  }

  @is_resuming = false
}

pub live scene = if @picture is :scene(number) { some(stocking.stock(number)) } else { none }
pub live labels = labels_of(@picture)
pub live size = @picture.size()

// The open picture, and all the others of its kind.
pub live series: List<Picture> = match @picture {
  :scene(_) => Clutter.all.flat_map(it => it.scenes()).map(number => Picture.scene(number))
  :photo(_) => library.stored.photos.map(photo => Picture.photo(photo))
}

// Nobody drew the sample, and it leaves objects out, so it mustn't pass for the team's work.
pub live is_sample_untouched = example.is_sample(labels_of(:scene(1)))

pub live labelled = @series.filter(
  it => labels_of(it).objects.size > 0 and not (it == :scene(1) and @is_sample_untouched)
)

pub live is_loading = @store.is_loading or catalog.is_loading or @is_resuming

pub live is_unreadable = record_of(@picture) is none
  and (has_record(@picture)
    or @store.is_unavailable
    or (@picture is :scene(_) and @starting.is_unreadable))

pub live can_undo = @history.can_undo()
pub live can_redo = @history.can_redo()

fn first_visit() -> Saved {
  var saved = Saved { scenes: Map() }
  saved.scenes[1] = example.first_labels()
  saved
}

pub fn open(next: Picture) {
  @picture = next
  @history.clear()
  @last_photo.set(if next is :photo(photo) { photo.id } else { none })
  if next is :scene(number) { @last_scene.set(number) }
}

pub fn labels_of(wanted: Picture) -> Labels {
  if wanted is :scene(number) and not has_record(wanted) {
    return @starting.value.scenes.get(number) else Labels()
  }

  record_of(wanted) else Labels(wanted.size())
}

pub fn name_of(id: Id) -> Text { @labels.name(id, catalog.current) }

fn has_record(wanted: Picture) -> Bool {
  @store.all.has("{wanted.id()}") or @store.unreadable.has("{wanted.id()}")
}

// A record of another size can't be of this picture.
fn record_of(wanted: Picture) -> Labels? {
  found = try @store.all.get("{wanted.id()}")
  if found.size == wanted.size() { found } else { none }
}

// Changes the open picture's labels, as one step that can be undone. A failure changes nothing.
pub fn change<R: Owned, E>(make_change: fn(edit Labels) -> R fails E) -> R fails E {
  var changed = copy @labels
  outcome = make_change(edit changed)
  if changed != @labels {
    @history.record(@labels)
    save(changed)
  }

  outcome
}

pub fn undo() {
  var earlier = copy @labels
  if @history.undo(edit earlier) { save(earlier) }
}

pub fn redo() {
  var later = copy @labels
  if @history.redo(edit later) { save(later) }
}

fn save(changed: Labels) {
  key = "{@picture.id()}"
  if record_of(@picture) is none { keep_unread(key) }
  @store.set(key, changed)
}

// Copies a record that's about to be replaced unread, so that someone could still mend it.
action keep_unread(key: Text) {
  overlap if running

  if await Storage.get_file("scenes/{key}") is :found(file) {
    _ = await Storage.set_file("unread/{key}", file)
  }
}

// Records whose photos have gone. A tab that hasn't heard of a removal yet can still save one.
live strays = (@store.all.keys() + @store.unreadable)
  .filter_map(key => key.to_int())
  .filter(id => library.stored.has_lost(id))

task delete_strays {
  restart on @strays

  // A photo that another tab has only just stored would look lost too, until it's read.
  suspects = copy @strays
  if suspects.is_empty() or not await library.read_again() { return }
  for id in suspects {
    if library.stored.has_lost(id) { delete_record("{id}") }
  }
}

action delete_record(key: Text) {
  overlap if running

  @store.remove(key)
  _ = await Storage.set_file("unread/{key}", none)
}
