// The two kinds of picture that can be labelled.
import ./rules/album { Photo }
import ./rules/geometry { Dimensions, scene_size }
import ./scenes/stocking { SceneNumber }

pub type Picture = scene(SceneNumber) | photo(Photo)

// Labels are saved and exported under this.
pub fn Picture.id(self) -> Int {
  match self {
    :scene(number) => number
    :photo(photo) => photo.id
  }
}

// Whatever has been added or removed, a photo can't be taken for a scene.
pub proof fn kinds_share_no_id(number: SceneNumber, photo: Photo) {
  claim Picture.scene(number).id() != Picture.photo(photo).id()
}

pub fn Picture.size(self) -> Dimensions {
  if self is :photo(photo) { photo.size } else { scene_size }
}

pub fn Picture.file_name(self) -> Text {
  match self {
    :scene(number) => "scene-{number.zero_pad(2)}.png"
    :photo(photo) => photo.name
  }
}

// What its exports are called.
pub fn Picture.file_stem(self) -> Text {
  name = @file_name()
  stem = name.cut_last('.').0
  if stem.is_empty() { name } else { stem }
}

pub fn Picture.noun(self) -> Str {
  if self is :photo(_) { "photo" } else { "scene" }
}

test "exports are named after the picture, whatever its file is called" {
  names = ["aisle.2.png", "aisle", ".png"]
  expect names.map(name => Picture.photo(Photo { id: 1001, name, size: scene_size }).file_stem())
    == ["aisle.2", "aisle", ".png"]
  expect Picture.scene(7).file_stem() == "scene-07"
}
