// The page's title, and the controls that are about a whole picture.
import icons { Icon }
import ../state/checking
import ../state/photos
import ../state/work
import ./classes_dialog { ClassesDialog }
import ./export_dialog { ExportDialog, ExportProgress }
import ./gallery { PicturePicker }
import ./help { Help }
import ./photo { AddPhotos }

pub view TopBar() {
  var is_exporting = false
  var shows_classes = false
  var shows_help = false

  <header class="top row">
    <h1><Icon name={icons.bring_to_front}/>"Shelf Outliner"</h1>
    <PicturePicker/>
    <AddPhotos/>
    if photos.is_adding { <span class="muted" role="status">"Adding photos…"</span> }
    if photos.total > 0 {
      <span class="files-done muted">
        "{photos.done.with_commas()} of {photos.total.with_noun("file", "files")} done"
      </span>
    }
    <div class="actions row">
      <button
        class="icon ghost"
        aria-label="Keys and tips"
        data-tip="Keys and tips"
        on.click={@shows_help = true}
      >
        <Icon name={icons.keyboard}/>
      </button>
      <button on.click={@shows_classes = true}><Icon name={icons.tags}/>"Classes"</button>
      if work.picture is :scene(_) {
        <button on.click={checking.toggle()}>
          <Icon name={icons.list_checks}/>
          if checking.is_open { "Hide the answer" } else { "Check my work" }
        </button>
      }
      <button on.click={@is_exporting = true}><Icon name={icons.download}/>"Export"</button>
    </div>
  </header>
  if @is_exporting {
    <ExportDialog on.close={@is_exporting = false}/>
  } else {
    <ExportProgress/>
  }
  if @shows_classes { <ClassesDialog on.close={@shows_classes = false}/> }
  if @shows_help { <Help on.close={@shows_help = false}/> }
}
