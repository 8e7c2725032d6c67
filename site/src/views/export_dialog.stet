// Downloading labels, and the pictures that they belong to.
import browser
import icons { Icon }
import extra/code_view
import widgets/dialog
import widgets/toasts
import ../exports/coco
import ../exports/sheet { Sheet, file_stem, picture_name }
import ../exports/summary
import ../scenes/stocking { SceneNumber }
import ../state/editor
import ../state/work
import ./parts { DialogTitle }
import ./snapshot

pub view ExportDialog(on.close) {
  var wants_all = false

  live numbers: List<SceneNumber> = if @wants_all {
    work.labelled_scenes
  } else {
    [work.scene_number]
  }

  live sheets = @numbers.map(number => Sheet(number, work.labels_of(number)))
  live unsettled = @sheets.sum(it => it.review.size())
  live stem = if @wants_all { "all-scenes" } else { file_stem(work.scene_number) }

  <dialog.Dialog class="roomy" aria-label="Export" on.close={on.close()}>
    <DialogTitle on.close={on.close()}>
      "Export {@sheets.sum(it => it.entries.size).with_noun("object", "objects")}"
    </DialogTitle>
    if work.labelled_scenes.any(number => number != work.scene_number) {
      <label>
        <input type="checkbox" checked={edit @wants_all}/>"Include every labelled scene"
      </label>
    }
    if @unsettled > 0 {
      <p class="alert warning">
        "{@unsettled.with_noun("thing needs", "things need")} a second look. The files mark the objects concerned."
      </p>
    }
    if editor.unfinished_scenes.any(number => @wants_all or number == work.scene_number) {
      <p class="alert warning">
        "The outline that you're drawing is left out until you finish it."
      </p>
    }
    <div class="files">
      <div>
        <button
          class="primary"
          on.click={Files.download(File([coco.write(@sheets)], "{@stem}.json"))}
        >
          <Icon name={icons.download}/>"Labels (JSON)"
        </button>
        <p>
          "Whole outlines, visible pieces, masks, tight boxes and hidden percentages, in COCO's layout."
        </p>
      </div>
      <div>
        <button on.click={Files.download(File([summary.write(@sheets)], "{@stem}.csv"))}>
          <Icon name={icons.download}/>"Summary (CSV)"
        </button>
        <p>"A line for each object, with its boxes and how much is hidden. It's shown below."</p>
      </div>
      <div>
        <button on.click={download_pictures(@numbers)}>
          <Icon name={icons.download}/>
          if @numbers.size == 1 { "Picture (PNG)" } else { "Pictures (PNG)" }
        </button>
        <p>"What the camera would see, at 960 × 600, with nothing drawn over it."</p>
      </div>
    </div>
    <div class="preview">
      <code_view.Code text={summary.write(@sheets)} title="{@stem}.csv" line_numbers={false}/>
    </div>
  </dialog.Dialog>
}

action download_pictures(numbers: List<SceneNumber>) {
  skip if running

  for number in numbers {
    match await snapshot.png(stocking.stock(number), picture_name(number)) {
      some(file) => Files.download(file)
      none => return toasts.show("This browser couldn't make the picture.", kind: :error)
    }
  }
}
