// The picture that's open.
import storage
import ../pictures { Picture }
import ../rules/order { Id }
import ../scenes/stocking { Clutter, SceneNumber }
import ./catalog
import ./library
import ./saving

live last_scene = storage.slot("scene", 1)
live last_photo = storage.slot<Int?>("photo", none)

// Each tab has its own picture, and a new one starts where the last left off.
pub var picture = latest_scene()

pub fn latest_scene() -> Picture { :scene(SceneNumber.of(@last_scene.value) else 1) }

var is_resuming = true

task resume {
  await until not library.is_loading
  if @last_photo.value is some(id) and library.stored.get(id) is some(photo) {
    @picture = :photo(photo)
  }

  @is_resuming = false
}

pub live scene = if @picture is :scene(number) { some(stocking.stock(number)) } else { none }
pub live labels = saving.labels_of(@picture)
pub live size = @picture.size()

// The open picture, and all the others of its kind.
pub live series: List<Picture> = match @picture {
  :scene(_) => Clutter.all.flat_map(it => it.scenes()).map(number => Picture.scene(number))
  :photo(_) => library.stored.photos.map(photo => Picture.photo(photo))
}

pub live is_loading = saving.is_loading or catalog.is_loading or @is_resuming
pub live is_unreadable = saving.is_unreadable(@picture)

pub fn open(next: Picture) {
  @picture = next
  @last_photo.set(if next is :photo(photo) { photo.id } else { none })
  if next is :scene(number) { @last_scene.set(number) }
}

pub fn name_of(id: Id) -> Text { @labels.name(id, catalog.current) }
