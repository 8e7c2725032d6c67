// Choosing a scene or a photo.
import icons { Icon }
import widgets/dialog
import widgets/tabs
import ../pictures { Picture }
import ../rules/album { Photo }
import ../scenes/scene { height, width }
import ../scenes/stocking { Clutter, SceneNumber, clutter_of }
import ../state/editor
import ../state/library
import ../state/photos
import ../state/saving
import ../state/work
import ./drawn_scene { DrawnScene }
import ./parts { DialogTitle }
import ./photo { AddPhotos }

pub view PicturePicker() {
  var is_browsing = false
  live place = work.series.find(work.picture)
  live previous = @place.map(at => work.series.get(at - 1)) else none
  live next = @place.map(at => work.series.get(at + 1)) else none

  <nav class="row" aria-label="Pictures">
    <button
      class="icon ghost"
      aria-label="Previous {work.picture.noun()}"
      disabled={@previous is none}
      on.click={if @previous is some(picture) { editor.open(picture) }}
    >
      <Icon name={icons.chevron_left}/>
    </button>
    <button id="pictures" aria-haspopup="dialog" on.click={@is_browsing = true}>
      <Icon name={icons.images}/>
      match work.picture {
        :scene(number) => "Scene {number} · {clutter_of(number).label}"
        :photo(photo) => <span class="file">{photo.name}</span>
      }
    </button>
    <button
      class="icon ghost"
      aria-label="Next {work.picture.noun()}"
      disabled={@next is none}
      on.click={if @next is some(picture) { editor.open(picture) }}
    >
      <Icon name={icons.chevron_right}/>
    </button>
  </nav>
  if @is_browsing { <Gallery on.close={@is_browsing = false}/> }
}

type Group = scenes(Clutter) | photos

const groups = Clutter.all.map(clutter => Group.scenes(clutter)) + [Group.photos]

view Gallery(on.close) {
  var group = if work.picture is :scene(number) {
    Group.scenes(clutter_of(number))
  } else {
    :photos
  }

  fn choose(chosen: Picture) {
    editor.open(chosen)
    on.close()
  }

  // This would hide the photo that opens, and what's said of the files that don't.
  task make_way {
    await until not photos.is_adding
    await until photos.is_adding
    on.close()
  }

  <dialog.Dialog class="roomy" aria-label="Choose a picture" on.close={on.close()}>
    <DialogTitle on.close={on.close()}>"Choose a picture"</DialogTitle>
    <tabs.Tabs
      id="groups"
      aria-label="Pictures"
      items={groups}
      selected={@group}
      on.select={@group = value}
    >
      view label(choice) {
        if choice is :scenes(clutter) { "{clutter.label}" } else { "Photos" }
      }
    </tabs.Tabs>
    <tabs.Panel id="groups" class="thumbnails">
      match @group {
        :scenes(clutter) => for number in clutter.scenes() {
          <SceneThumbnail number={number} on.choose={choose(:scene(number))}/>
        }
        :photos => {
          for photo in library.stored.photos {
            <PhotoThumbnail photo={photo} on.choose={choose(:photo(photo))}/>
          }
          <div class="more empty">
            <AddPhotos/>
            <small>"Or drop PNG and JPEG files anywhere. They stay in this browser."</small>
          </div>
        }
      }
    </tabs.Panel>
  </dialog.Dialog>
}

view SceneThumbnail(number: SceneNumber, on.choose) {
  live stocked = stocking.stock(number)
  live outlined = saving.labels_of(:scene(number)).objects.size

  <button
    class="plain thumbnail"
    aria-current={work.picture == :scene(number)}
    on.click={on.choose()}
  >
    <svg viewBox="0 0 {width} {height}" aria-hidden="true">
      <DrawnScene scene={@stocked} thumbnail={number}/>
    </svg>
    <span class="row">
      <b>"Scene {number}"</b>
      if @outlined > 0 { <small class="end muted">"{@outlined} outlined"</small> }
    </span>
  </button>
}

view PhotoThumbnail(photo: Photo, on.choose) {
  live outlined = saving.labels_of(:photo(photo)).objects.size

  <div class="photo" role="group" aria-label={photo.name}>
    <button
      class="plain thumbnail"
      aria-current={work.picture == :photo(photo)}
      on.click={on.choose()}
    >
      // If this could be dragged, dropping it would add it as a photo.
      if library.thumbnail(photo) is some(file) { <img file={file} alt="" draggable="false"/> }
      <b>{photo.name}</b>
    </button>
    <div class="row">
      <small class="muted">{@outlined.with_noun("object", "objects")}</small>
      <button class="small ghost end" on.click={photos.ask_to_remove(photo)}>
        <Icon name={icons.trash}/>"Remove"
      </button>
    </div>
  </div>
}
