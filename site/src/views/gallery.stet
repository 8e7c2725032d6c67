// Choosing a scene.
import icons { Icon }
import widgets/dialog
import widgets/tabs
import ../scenes/scene { height, width }
import ../scenes/stocking { Clutter, SceneNumber, clutter_of }
import ../state/editor
import ../state/work
import ./parts { DialogTitle }
import ./picture { Picture }

pub view ScenePicker() {
  var is_browsing = false
  live place = work.series.find(work.picture)
  live previous = @place.map(at => work.series.get(at - 1)) else none
  live next = @place.map(at => work.series.get(at + 1)) else none

  <nav class="row" aria-label="Scenes">
    <button
      class="icon ghost"
      aria-label="Previous {work.picture.noun()}"
      disabled={@previous is none}
      on.click={if @previous is some(picture) { editor.open(picture) }}
    >
      <Icon name={icons.chevron_left}/>
    </button>
    <button id="scenes" aria-haspopup="dialog" on.click={@is_browsing = true}>
      <Icon name={icons.images}/>
      match work.picture {
        :scene(number) => "Scene {number} · {clutter_of(number).label}"
        :photo(photo) => "{photo.name}"
      }
    </button>
    <button
      class="icon ghost"
      aria-label="Next {work.picture.noun()}"
      disabled={@next is none}
      on.click={if @next is some(picture) { editor.open(picture) }}
    >
      <Icon name={icons.chevron_right}/>
    </button>
  </nav>
  if @is_browsing { <Gallery on.close={@is_browsing = false}/> }
}

view Gallery(on.close) {
  var clutter = if work.picture is :scene(number) { clutter_of(number) } else { Clutter.tidy }

  <dialog.Dialog class="roomy" aria-label="Choose a scene" on.close={on.close()}>
    <DialogTitle on.close={on.close()}>"Choose a scene"</DialogTitle>
    <tabs.Tabs
      id="clutter"
      aria-label="Clutter"
      items={Clutter.all}
      selected={@clutter}
      on.select={@clutter = value}
    >
      view label(choice) { {choice.label} }
    </tabs.Tabs>
    <tabs.Panel id="clutter" class="thumbnails">
      for number in @clutter.scenes() {
        <Thumbnail
          number={number}
          on.choose={
            editor.open(:scene(number))
            on.close()
          }
        />
      }
    </tabs.Panel>
  </dialog.Dialog>
}

view Thumbnail(number: SceneNumber, on.choose) {
  live stocked = stocking.stock(number)
  live outlined = work.labels_of(:scene(number)).objects.size

  <button
    class="plain thumbnail"
    aria-current={work.picture == :scene(number)}
    on.click={on.choose()}
  >
    <svg viewBox="0 0 {width} {height}" aria-hidden="true">
      <Picture scene={@stocked} number={number}/>
    </svg>
    <span class="row">
      <b>"Scene {number}"</b>
      if @outlined > 0 { <small class="end muted">"{@outlined} outlined"</small> }
    </span>
  </button>
}
