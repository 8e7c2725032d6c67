// Downloading labels, and the pictures that they belong to.
import icons { Icon }
import extra/code_view
import widgets/dialog
import ../exports/sheet { Source }
import ../exports/sheets
import ../exports/summary { Rows }
import ../pictures { Picture }
import ../state/catalog
import ../state/editor
import ../state/exporting
import ../state/saving
import ../state/work
import ./parts { DialogTitle }

// The preview takes in no more pictures once it has this many objects.
const preview_rows = 1000

// `preview` is the CSV of the first `previewed` pictures.
data Findings { unsettled: Int, preview: Text, previewed: Int }

pub view ExportDialog(on.close) {
  var wants_all = false
  var findings: Findings? = none
  var checked = 0

  live noun: Text = work.picture.noun()
  live included: List<Picture> = if @wants_all { work.labelled } else { [work.picture] }
  live sources = @included.map(picture => Source { picture, labels: saving.labels_of(picture) })
  live format: Text = if work.picture is :scene(_) { "PNG" } else { "original" }
  live stem = if @wants_all { "all-{@noun}s" } else { work.picture.file_stem() }

  task check {
    restart on @sources, catalog.current

    (@findings, @checked) = (none, 0)
    classes = copy catalog.current
    found = await sheets.map(
      copy @sources,
      (_, sheet) => (sheet.review.size(), Rows(sheet, classes)),
      it => {
        @checked += 1
        it
      },
    )
    shown = first_few(found.map(it => it.1))
    @findings = Findings {
      unsettled: found.sum(it => it.0),
      preview: summary.write(shown),
      previewed: shown.size,
    }
  }

  <dialog.Dialog class="roomy export" aria-label="Export" on.close={on.close()}>
    <DialogTitle on.close={on.close()}>
      "Export {@sources.sum(it => it.object_count()).with_noun("object", "objects")}"
    </DialogTitle>
    if work.labelled.any(picture => picture != work.picture) {
      <label>
        <input type="checkbox" checked={edit @wants_all}/>"Include every labelled {@noun}"
      </label>
    }
    if @wants_all and work.picture is :scene(_) and work.is_sample_untouched {
      <p class="alert">"Scene 1 is left out, since it has only the sample's labels."</p>
    }
    if work.series.any(
      it => editor.unfinished.has(it.id()) and (@wants_all or it == work.picture)
    ) {
      <p class="alert warning">
        "The outline that you're drawing is left out until you finish it."
      </p>
    }
    <div class="files">
      <div>
        <button class="primary" on.click={exporting.start(:json, @stem, @sources)}>
          <Icon name={icons.download}/>"Labels (JSON)"
        </button>
        <p>
          "Whole outlines, visible pieces, masks, tight boxes and hidden percentages, in COCO's layout."
        </p>
      </div>
      <div>
        <button on.click={exporting.start(:csv, @stem, @sources)}>
          <Icon name={icons.download}/>"Summary (CSV)"
        </button>
        <p>"A line for each object, with its boxes and how much is hidden. It's shown below."</p>
      </div>
      <div>
        <button on.click={exporting.start(:pictures, @stem, @sources)}>
          <Icon name={icons.download}/>
          "{if @included.size == 1 { "Picture" } else { "Pictures" }} ({@format})"
        </button>
        <p>
          match work.picture {
            :scene(_) => "What the camera would see, at 960 × 600, with nothing drawn over it."
            :photo(_) => "The very file that was added, unchanged."
          }
        </p>
      </div>
    </div>
    <Requests/>
    if @findings is some(Findings { unsettled, preview, previewed }) {
      if unsettled > 0 {
        <p class="alert warning">
          "{unsettled.with_noun("thing needs", "things need")} a second look. The files mark the objects concerned."
        </p>
      }
      <div class="preview">
        <code_view.Code text={preview} title="{@stem}.csv" line_numbers={false}/>
      </div>
      if previewed < @sources.size {
        <p class="cut-short muted">
          "This preview is cut short after {previewed.with_noun("picture", "pictures")}. The file has all {@sources.size.with_commas()}."
        </p>
      }
    } else {
      <Progress name="Checking the labels" done={@checked} total={@sources.size}/>
    }
  </dialog.Dialog>
}

fn first_few(parts: [Rows]) -> [Rows] {
  var rows = 0
  for at, it in parts {
    if rows >= preview_rows { return parts[..at] }
    rows += it.cells.size
  }

  parts
}

// This stands in for the dialog while that's closed.
pub view ExportProgress() {
  if not exporting.requests.is_empty() { <div class="exports card stack"><Requests/></div> }
}

view Requests() {
  for at, request in exporting.requests key at {
    <Progress
      name={request.name}
      done={if at == 0 { exporting.done } else { 0 }}
      total={request.sources.size}
    />
  }
}

view Progress(name: Str, done: Int, total: Int) {
  <label class="progress">
    "{name}: {done.with_commas()} of {total.with_noun("picture", "pictures")} done"
    <progress value={done} max={total}></progress>
  </label>
}
