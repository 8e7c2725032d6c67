// The photos that are stored in this browser.
import browser
import ../rules/album { Album, Photo }
import ../rules/geometry { Dimensions, Length, longest_side }
import ../rules/header
import ./folder { folder }
import ./locking { Permit }

pub type Refusal = not_a_picture | too_large | name_taken | not_stored

const thumbnail_side = 320.0

live store = folder("photos", Album(), keys_in)

fn original_key(photo: Photo) -> Text { "{photo.id}" }
fn thumbnail_key(photo: Photo) -> Text { "{photo.id}.small" }

fn keys_in(album: Album) -> List<Text> {
  album.photos.flat_map(photo => [original_key(photo), thumbnail_key(photo)])
}

pub live is_loading = @store.is_loading
pub live is_unreadable = @store.is_unreadable

// A photo is there just while its original is. That's one file, so a crash can't leave half a
// photo, and removing one needs no room.
pub live stored = {
  var listed = @store.index
  for photo in @store.index.photos {
    if original(photo) is none { listed.remove(photo.id) }
  }

  listed
}

pub fn original(photo: Photo) -> File? { @store.get(original_key(photo)) }

pub fn thumbnail(photo: Photo) -> File? { @store.get(thumbnail_key(photo)) else original(photo) }

// Returns false if the photos couldn't be read.
pub fn read_again() -> Bool { await @store.read() }

// Gives the new photo, or the one that already has this name and these bytes.
pub fn add(chosen: File) -> Photo {
  start = await bytes_of(Files.slice(chosen, 0, header.signature_size))
  format = header.format_of(start) else fail Refusal.not_a_picture
  bytes = await bytes_of(chosen)
  (across, down) = header.stored_size(bytes) else fail Refusal.not_a_picture
  if max(across, down) > longest_side { fail Refusal.too_large }

  file = Files.from_bytes(Files.name(chosen), format.content_type, bytes)
  (size, small) = await look_at(file) else fail Refusal.not_a_picture
  await @store.change(permit => await keep_if_new(permit, file, size, small)) catch _ {
    fail Refusal.not_stored
  }

  photo = @stored.named(file.name) else fail Refusal.not_stored
  kept = await Files.read_bytes(original(photo) else fail Refusal.not_stored)
  if (kept else fail Refusal.not_stored) != bytes { fail Refusal.name_taken }
  photo
}

fn bytes_of(file: File) -> List<u8> { await Files.read_bytes(file) else fail Refusal.not_a_picture }

// The size of a picture as the browser shows it, which is upright, and a small copy of it.
fn look_at(file: File) -> (Dimensions, File)? {
  bitmap = await window.create_image_bitmap(file) catch _ { return none }
  _closing = on_exit(() => bitmap.close())
  size = Dimensions { width: try Length.of(bitmap.width), height: try Length.of(bitmap.height) }
  scale = min(1.0, thumbnail_side / F64(max(size.width, size.height)))
  (across, down) = ((F64(size.width) * scale).ceil(), (F64(size.height) * scale).ceil())
  canvas = OffscreenCanvas(across, down)
  pen = try canvas.get_context("2d")
  pen.image_smoothing_quality = :high
  pen.draw_image(bitmap, 0, 0, across, down)
  blob = await canvas.convert_to_blob(type: "image/png") catch _ { return none }
  (size, File([blob], "small.png", type: "image/png"))
}

fn keep_if_new(permit: Permit, file: File, size: Dimensions, small: File) {
  if @stored.named(file.name) is some(namesake) {
    await @store.check(permit, original_key(namesake))
  }

  if @stored.named(file.name) is not none { return }
  var changed = copy @stored
  photo = changed.add(file.name, size)
  await @store.put_index(permit, changed)
  await @store.put(permit, original_key(photo), file)

  // The original can stand in for this.
  await @store.put(permit, thumbnail_key(photo), small) catch _ {}
}

// Its labels follow, by `delete_strays` in photos.stet.
pub fn remove(photo: Photo) {
  await @store.change(permit => {
    await @store.put(permit, thumbnail_key(photo), none)
    await @store.put(permit, original_key(photo), none)

    // This only forgets its name. If there's no room for that, the next change does it.
    var rest = copy @stored
    rest.remove(photo.id)
    await @store.put_index(permit, rest) catch _ {}
  })
}
