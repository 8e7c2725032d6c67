// Downloading labels, and the pictures that they belong to.
import icons { Icon }
import extra/code_view
import widgets/dialog
import ../state/export_check { Findings, export_check }
import ../state/export_scope { export_scope }
import ../state/exporting { Format }
import ../state/work
import ./parts { DialogTitle }

pub view ExportDialog(on.close) {
  var wants_all = false

  live scope = export_scope(@wants_all)
  live check = export_check(@scope.sources)
  live objects = @scope.sources.sum(it => it.object_count())
  live pictures = @scope.sources.size

  <dialog.Dialog class="roomy export" aria-label="Export" on.close={on.close()}>
    <DialogTitle on.close={on.close()}>
      "Export {@objects.with_noun("object", "objects")}"
    </DialogTitle>
    if @scope.has_others {
      <label>
        <input type="checkbox" checked={edit @wants_all}/>
        "Include every labelled {work.picture.noun()}"
      </label>
    }
    if @scope.leaves_out_sample {
      <p class="alert">"Scene 1 is left out, since it has only the sample's labels."</p>
    }
    if @scope.leaves_out_unfinished {
      <p class="alert warning">
        "The outline that you're drawing is left out until you finish it."
      </p>
    }
    <FileButtons
      pictures={@pictures}
      on.choose={exporting.start(value, @scope.file_stem, @scope.sources)}
    />
    <Requests/>
    if @check.findings is some(findings) {
      <Preview findings={findings} file_stem={@scope.file_stem} pictures={@pictures}/>
    } else {
      <Progress name="Checking the labels" done={@check.done} total={@pictures}/>
    }
  </dialog.Dialog>
}

view FileButtons(pictures: Int, on.choose: Format) {
  live format: Text = if work.picture is :scene(_) { "PNG" } else { "original" }

  <div class="files">
    <div>
      <button class="primary" on.click={on.choose(:json)}>
        <Icon name={icons.download}/>"Labels (JSON)"
      </button>
      <p>
        "Whole outlines, visible pieces, masks, tight boxes and hidden percentages, in COCO's layout."
      </p>
    </div>
    <div>
      <button on.click={on.choose(:csv)}><Icon name={icons.download}/>"Summary (CSV)"</button>
      <p>"A line for each object, with its boxes and how much is hidden. It's shown below."</p>
    </div>
    <div>
      <button on.click={on.choose(:pictures)}>
        <Icon name={icons.download}/>
        "{if pictures == 1 { "Picture" } else { "Pictures" }} ({@format})"
      </button>
      <p>
        match work.picture {
          :scene(_) => "What the camera would see, at 960 × 600, with nothing drawn over it."
          :photo(_) => "The very file that was added, unchanged."
        }
      </p>
    </div>
  </div>
}

view Preview(findings: Findings, file_stem: Str, pictures: Int) {
  if findings.unsettled > 0 {
    <p class="alert warning">
      "{findings.unsettled.with_noun("thing needs", "things need")} a second look. The files mark the objects concerned."
    </p>
  }
  <div class="preview">
    <code_view.Code text={findings.preview} title="{file_stem}.csv" line_numbers={false}/>
  </div>
  if findings.previewed < pictures {
    <p class="cut-short muted">
      "This preview is cut short after {findings.previewed.with_noun("picture", "pictures")}. The file has all {pictures.with_commas()}."
    </p>
  }
}

// This stands in for the dialog while that's closed.
pub view ExportProgress() {
  if not exporting.requests.is_empty() { <div class="exports card stack"><Requests/></div> }
}

view Requests() {
  for at, request in exporting.requests key at {
    <Progress
      name={request.name}
      done={if at == 0 { exporting.done } else { 0 }}
      total={request.sources.size}
    />
  }
}

view Progress(name: Str, done: Int, total: Int) {
  <label class="progress">
    "{name}: {done.with_commas()} of {total.with_noun("picture", "pictures")} done"
    <progress value={done} max={total}></progress>
  </label>
}
