// Downloading labels, and the pictures that they belong to.
import browser
import icons { Icon }
import extra/code_view
import widgets/dialog
import widgets/toasts
import ../exports/coco
import ../exports/sheet { Sheet }
import ../exports/summary
import ../pictures { Picture }
import ../scenes/stocking
import ../state/catalog
import ../state/editor
import ../state/library
import ../state/work
import ./parts { DialogTitle }
import ./snapshot

pub view ExportDialog(on.close) {
  var wants_all = false

  live noun: Text = work.picture.noun()
  live included: List<Picture> = if @wants_all { work.labelled } else { [work.picture] }
  live sheets = @included.map(picture => Sheet(picture, work.labels_of(picture)))
  live unsettled = @sheets.sum(it => it.review.size())
  live format: Text = if work.picture is :scene(_) { "PNG" } else { "original" }
  live stem = if @wants_all { "all-{@noun}s" } else { work.picture.file_stem() }

  <dialog.Dialog class="roomy" aria-label="Export" on.close={on.close()}>
    <DialogTitle on.close={on.close()}>
      "Export {@sheets.sum(it => it.entries.size).with_noun("object", "objects")}"
    </DialogTitle>
    if work.labelled.any(picture => picture != work.picture) {
      <label>
        <input type="checkbox" checked={edit @wants_all}/>"Include every labelled {@noun}"
      </label>
    }
    if @unsettled > 0 {
      <p class="alert warning">
        "{@unsettled.with_noun("thing needs", "things need")} a second look. The files mark the objects concerned."
      </p>
    }
    if work.series.any(
      it => editor.unfinished.has(it.id()) and (@wants_all or it == work.picture)
    ) {
      <p class="alert warning">
        "The outline that you're drawing is left out until you finish it."
      </p>
    }
    <div class="files">
      <div>
        <button
          class="primary"
          on.click={Files.download(File([coco.write(@sheets, catalog.current)], "{@stem}.json"))}
        >
          <Icon name={icons.download}/>"Labels (JSON)"
        </button>
        <p>
          "Whole outlines, visible pieces, masks, tight boxes and hidden percentages, in COCO's layout."
        </p>
      </div>
      <div>
        <button
          on.click={Files.download(File([summary.write(@sheets, catalog.current)], "{@stem}.csv"))}
        >
          <Icon name={icons.download}/>"Summary (CSV)"
        </button>
        <p>"A line for each object, with its boxes and how much is hidden. It's shown below."</p>
      </div>
      <div>
        <button on.click={download_pictures(@included)}>
          <Icon name={icons.download}/>
          "{if @included.size == 1 { "Picture" } else { "Pictures" }} ({@format})"
        </button>
        <p>
          match work.picture {
            :scene(_) => "What the camera would see, at 960 × 600, with nothing drawn over it."
            :photo(_) => "The very file that was added, unchanged."
          }
        </p>
      </div>
    </div>
    <div class="preview">
      <code_view.Code
        text={summary.write(@sheets, catalog.current)}
        title="{@stem}.csv"
        line_numbers={false}
      />
    </div>
  </dialog.Dialog>
}

action download_pictures(wanted: List<Picture>) {
  skip if running

  for picture in wanted {
    match await file_of(picture) {
      some(file) => Files.download(file)
      none => return toasts.show("This browser couldn't make the picture.", kind: :error)
    }
  }
}

fn file_of(picture: Picture) -> File? {
  match picture {
    :scene(number) => await snapshot.png(stocking.stock(number), picture.file_name())
    :photo(photo) => library.original(photo)
  }
}
