// Labels as CSV, with a line for each object and no outlines.
import csv
import ../rules/classes { Classes, no_class }
import ../rules/geometry { Bounds }
import ../rules/measures { Measured }
import ../rules/order { Id }
import ./sheet { Entry, Sheet }

const headings: List<Text> = [
  "picture", "object", "class", "hidden_percent", "pieces", "behind",
  "whole_area", "whole_x", "whole_y", "whole_width", "whole_height",
  "visible_area", "visible_x", "visible_y", "visible_width", "visible_height",
  "order_guessed_with", "likely_duplicate_of",
]

// One picture's rows, which are all that has to be kept of its sheet.
pub type Rows {
  pub readonly cells: List<List<Text>>,
  sheet: ProofOnly<Sheet>,
  classes: ProofOnly<Classes>,
}
  claim @cells.size == @sheet.entries.size
    and @cells.all(row => row.size == headings.size)
    and have_rows(@sheet, @classes, @cells)

pub fn Rows.new(sheet: Sheet, classes: Classes) -> Rows {
  claim identical(result.sheet, sheet) and identical(result.classes, classes)

  Rows {
    cells: sheet.entries.map(entry => cells(sheet, entry, classes)),
    sheet: proof_only(sheet),
    classes: proof_only(classes),
  }
}

pub fn write(parts: [Rows]) -> Text {
  claim any rows: List<List<Text>> {
    csv.is_written_table(result, rows, ',', false) and sum_up(rows, parts)
  }

  rows = rows_for(parts)
  var out = csv.Writer.for_programs(',', line_ending: :lf)
  for done, row in rows {
    // What's been written reads back as the rows so far.
    invariant csv.is_written_table(out.pending_text(), rows[..done], ',', false)

    spec before = out.pending_text()
    out.write_row(row)
    proof csv.written_table_grows(out.pending_text(), before, rows, done, out)
  }

  out.take_text()
}

// Below the headings are as many rows as objects, and each object's figures are in one of them.
spec fn sum_up(rows: [List<Text>], parts: [Rows]) -> Bool {
  rows.first() == headings
    and rows.size == 1 + parts.sum(it => it.sheet.entries.size)
    and rows.all(row => row.size == headings.size)
    and every it in parts { have_rows(it.sheet, it.classes, rows) }
}

spec fn have_rows(sheet: Sheet, classes: Classes, rows: [List<Text>]) -> Bool {
  every entry in sheet.entries {
    any row in rows { gives_figures(row, entry.figures, sheet, classes) }
  }
}

spec fn gives_figures(row: [Text], figures: Measured, sheet: Sheet, classes: Classes) -> Bool {
  opaque

  cell(row, "picture") == sheet.picture.file_name()
    and cell(row, "object") == "{figures.id}"
    and cell(row, "class")
      == (if figures.product is some(product) { classes.exported_name(product) } else { no_class })
    and cell(row, "hidden_percent") == "{figures.hidden}"
    and cell(row, "pieces") == "{figures.pieces.size}"
    and cell(row, "whole_area") == "{figures.whole_area}"
    and cell(row, "visible_area") == "{figures.visible_area}"
    and cell(row, "likely_duplicate_of")
      == sheet.review.duplicates_of(figures.id).map(id => "{id}").join(" ")
}

spec fn cell(row: [Text], heading: Text) -> Text? { row.get(try headings.find(heading)) }

fn rows_for(parts: [Rows]) -> List<List<Text>> {
  claim sum_up(result, parts)

  var rows: List<List<Text>> = [headings]
  for done, it in parts {
    invariant sum_up(rows, parts[..done])

    rows += it.cells
  }

  rows
}

fn cells(sheet: Sheet, entry: Entry, classes: Classes) -> List<Text> {
  claim result.size == headings.size and gives_figures(result, entry.figures, sheet, classes)

  figures = entry.figures
  var row: List<Text> = [
    sheet.picture.file_name(),
    "{figures.id}",
    figures.product.map(product => classes.exported_name(product)) else no_class,
    "{figures.hidden}",
    "{figures.pieces.size}",
    spaced(sheet.labels.order.said_in_front_of(figures.id)),
  ]
  row += area_and_box(figures.whole_area, figures.whole_box)
  row += area_and_box(figures.visible_area, figures.visible_box)
  row.push(spaced(sheet.review.guessed_with(figures.id)))
  row.push(spaced(sheet.review.duplicates_of(figures.id)))
  row
}

fn area_and_box(area: Int, bounds: Bounds?) -> List<Text> {
  box = bounds else return ["{area}", "", "", "", ""]
  ["{area}", "{box.left}", "{box.top}", "{box.width()}", "{box.height()}"]
}

fn spaced(ids: [Id]) -> Text { ids.map(id => "{id}").join(" ") }
