// Looks over an export's pictures in the background, before any file is asked for.
import ../exports/sheet { Sheet, Source }
import ../exports/sheets
import ../exports/summary { Rows }
import ../rules/classes { Classes }
import ./catalog

// The preview takes in no more pictures once it has this many objects.
const preview_rows = 1000

// `unsettled` counts what needs a second look. `preview` is the CSV of the first `previewed`
// pictures.
pub data Findings { unsettled: Int, preview: Text, previewed: Int }

// All that's kept of one picture.
data Checked { unsettled: Int, rows: Rows }

pub helper export_check(sources: List<Source>) {
  // This is none until every picture is done.
  pub var findings: Findings? = none
  pub var done = 0

  task check_all {
    restart on sources, catalog.current

    (@findings, @done) = (none, 0)
    classes = copy catalog.current
    checked = await sheets.map(
      copy sources,
      (_, sheet) => check(sheet, classes),
      it => {
        @done += 1
        it
      },
    )

    @findings = findings_of(checked)
  }
}

fn check(sheet: Sheet, classes: Classes) -> Checked {
  Checked { unsettled: sheet.review.size(), rows: Rows(sheet, classes) }
}

fn findings_of(checked: [Checked]) -> Findings {
  shown = first_few(checked).map(it => it.rows)
  Findings {
    unsettled: checked.sum(it => it.unsettled),
    preview: summary.write(shown),
    previewed: shown.size,
  }
}

fn first_few(checked: [Checked]) -> [Checked] {
  var rows = 0
  for at, it in checked {
    if rows >= preview_rows { return checked[..at] }
    rows += it.rows.cells.size
  }

  checked
}
