// Copies of labels that were replaced without having been read, so that someone could still mend
// them. The page never reads these.

fn key_of(picture_id: Int) -> Text { "unread/{picture_id}" }

// Copies whatever is stored at `from`, if there's anything there.
pub action keep(picture_id: Int, from: Text) {
  overlap if running

  if await Storage.get_file(from) is :found(file) {
    _ = await Storage.set_file(key_of(picture_id), file)
  }
}

pub action delete(picture_id: Int) {
  overlap if running

  _ = await Storage.set_file(key_of(picture_id), none)
}
