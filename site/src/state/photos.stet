// Adding and removing photos, and saying why a file was refused.
import widgets/dialog
import widgets/toasts
import ../rules/album { Photo }
import ../rules/geometry { longest_side }
import ./editor
import ./library { Refusal }
import ./saving
import ./work

// These stay until they're dismissed, or more files are chosen.
pub var refusals = List<Text>()

table reason(refusal: Refusal) -> Text {
  :not_a_picture => "it isn't a readable PNG or JPEG"
  :too_large     => "it has a side over {longest_side} pixels"
  :name_taken    => "a different photo already has that name"
  :not_stored    => "this browser couldn't store it"
}

pub live is_adding = add_each.running

// These count the files that have been chosen since the page was last idle. One is done once it's
// on disk, or has been refused.
pub var done = 0
pub var total = 0

// The last count stays until another picture is opened. If it went sooner, the picture could move
// under someone who's outlining.
task clear_count {
  run while not @is_adding and @total > 0

  opened = copy work.picture
  await until work.picture != opened
  (@done, @total) = (0, 0)
}

pub fn add(files: List<File>) {
  // What's said of files that are still being added hasn't been read yet.
  if not @is_adding {
    dismiss_refusals()
    (@done, @total) = (0, 0)
  }

  @total += files.size
  add_each(files)
}

action add_each(files: List<File>) {
  queue if running

  var has_opened = false
  for file in files {
    _counting = on_exit(() => @done += 1)
    photo = await library.add(file) catch Refusal(refusal) {
      @refusals.push("{Files.name(file)} wasn't added: {reason(refusal)}.")
      continue
    }

    if not has_opened { editor.open(:photo(photo)) }
    has_opened = true
  }
}

pub fn dismiss_refusals() { @refusals.clear() }

pub action ask_to_remove(photo: Photo) {
  skip if running

  // Another tab may outline more while the question is up, and a yes isn't for those.
  loop {
    count = saving.labels_of(:photo(photo)).objects.size
    is_wanted = await dialog.confirm(
      "Remove {photo.name}?",
      detail: "{count.with_noun("object", "objects")} would go with it. This can't be undone.",
      accept: "Remove",
      is_destructive: true,
    )
    if not is_wanted { return }
    if saving.labels_of(:photo(photo)).objects.size <= count { break }
  }

  await library.remove(photo) catch _ {
    toasts.show("This browser couldn't remove {photo.name}.", kind: :error)
  }
}

task leave_removed_photo {
  run while library.stored.has_lost(work.picture.id())

  toasts.show("{work.picture.file_name()} has been removed.")
  editor.open(work.latest_scene())
}

// Labels whose photos have gone. A tab that hasn't heard of a removal yet can still save some.
live strays = saving.ids.filter(id => library.stored.has_lost(id))

task delete_strays {
  restart on @strays

  // A photo that another tab has only just stored would look lost too, until it's read.
  suspects = copy @strays
  if suspects.is_empty() or not await library.read_again() { return }
  for id in suspects {
    if library.stored.has_lost(id) { saving.delete(id) }
  }
}
