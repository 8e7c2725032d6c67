// The photos that have been added to this browser.
import json { Json }
import ./geometry { Dimensions }

// A scene's image id is its number, and this leaves room for more scenes.
pub const first_photo_id = 1001

pub type PhotoId = Int where it >= first_photo_id

// `size` is as the photo stands upright.
pub data Photo { key id: PhotoId, name: Text, size: Dimensions }

// The photos are in the order that they were added.
pub type Album { pub readonly photos: List<Photo>, pub readonly next_id: PhotoId }
  claim every photo in @photos { photo.id < @next_id }
  // allow(slow-guard): Only loading tests this, and a tab doesn't load an album that it just wrote.
  claim every later in 0..@photos.size {
    every earlier in 0..later {
      @photos[earlier].id < @photos[later].id and @photos[earlier].name != @photos[later].name
    }
  }
  // No change alters a photo, or gives out an id that has been used, even by one that has gone.
  claim every method {
    @next_id >= old @next_id
      and every photo in @photos { (old @photos).has(photo) or photo.id >= old @next_id }
  }

pub Album is Json { is_saved = true }

pub fn Album.new() -> Album { Album { photos: [], next_id: first_photo_id } }

pub fn Album.get(self, id: Int) -> Photo? { @photos.first_where(photo => photo.id == id) }

pub fn Album.named(self, name: Str) -> Photo? { @photos.first_where(photo => photo.name == name) }

pub fn Album.add(edit self, name: Str, size: Dimensions) -> Photo {
  require @named(name) is none
  claim result.name == name and result.size == size and @photos == old @photos + [result]

  photo = Photo { id: @next_id, name, size }
  @photos.push(photo)
  @next_id += 1
  photo
}

pub fn Album.remove(edit self, id: Int) {
  claim @photos == (old @photos).filter(photo => photo.id != id)

  @photos.retain(photo => photo.id != id)
}

// Whether this is the id of a photo that has gone, and so can never come back.
pub fn Album.has_lost(self, id: Int) -> Bool {
  first_photo_id <= id < @next_id and @get(id) is none
}
