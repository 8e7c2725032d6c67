// Adding photos, and saying why a file was refused.
import ../rules/geometry { longest_side }
import ./editor
import ./library { Refusal }

// These stay until they're dismissed, or more files are chosen.
pub var refusals = List<Text>()

table reason(refusal: Refusal) -> Text {
  :not_a_picture => "it isn't a readable PNG or JPEG"
  :too_large     => "it has a side over {longest_side} pixels"
  :name_taken    => "a different photo already has that name"
  :not_stored    => "this browser couldn't store it"
}

pub action add(files: List<File>) {
  queue if running

  dismiss_refusals()
  var has_opened = false
  for file in files {
    photo = await library.add(file) catch Refusal(refusal) {
      @refusals.push("{Files.name(file)} wasn't added: {reason(refusal)}.")
      continue
    }

    if not has_opened { editor.open(:photo(photo)) }
    has_opened = true
  }
}

pub fn dismiss_refusals() { @refusals.clear() }
