// A photo on the stage, and the controls that add more.
import browser
import icons { Icon }
import uploads
import ../rules/album { Photo }
import ../state/camera
import ../state/library
import ../state/photos

// Give this the photo's id as its key, so that one photo never lingers under another's labels.
pub view Original(photo: Photo) {
  var address: Url? = none

  task load {
    @address = await address_of(library.original(photo) else return)
  }

  if @address is some(href) {
    <image
      href={href}
      width={photo.size.width}
      height={photo.size.height}
      class.magnified={camera.unit < 0.5}
      aria-hidden="true"
    />
  }
}

// An SVG image can't be given a file, as an <img> can.
fn address_of(file: File) -> Url? {
  reader = FileReader()
  reader.read_as_data_url(file)
  _ = await reader.next_loadend()
  Url.picture(try reader.result?.as_text())
}

pub view AddPhotos() {
  <uploads.FileButton accept="image/png,image/jpeg" on.files={photos.add(value)}>
    <Icon name={icons.image_plus}/>"Add photos"
  </uploads.FileButton>
}

pub view PhotoNotices() {
  if library.is_unreadable {
    <p class="alert danger" role="alert">"Your saved photos couldn't be read."</p>
  }
  if not photos.refusals.is_empty() {
    <div class="refusals alert danger" role="alert">
      <ul>
        for at, message in photos.refusals key at { <li>{message}</li> }
      </ul>
      <button class="small" on.click={photos.dismiss_refusals()}>"Dismiss"</button>
    </div>
  }
}
