// Labels as CSV, with a line for each object and no outlines.
import csv
import ../rules/geometry { Bounds }
import ../rules/order { Id }
import ./sheet { Entry, Sheet, no_class, picture_name }

const headings: List<Text> = [
  "picture", "object", "class", "hidden_percent", "pieces", "behind",
  "whole_area", "whole_x", "whole_y", "whole_width", "whole_height",
  "visible_area", "visible_x", "visible_y", "visible_width", "visible_height",
  "order_guessed_with", "likely_duplicate_of",
]

pub fn write(sheets: [Sheet]) -> Text {
  var out = csv.Writer.for_programs(',', line_ending: :lf)
  out.write_row(headings)
  for sheet in sheets {
    for entry in sheet.entries { out.write_row(cells(sheet, entry)) }
  }

  out.take_text()
}

fn cells(sheet: Sheet, entry: Entry) -> List<Text> {
  figures = entry.figures
  var row: List<Text> = [
    picture_name(sheet.number),
    "{figures.id}",
    figures.product?.name else no_class,
    "{figures.hidden}",
    "{figures.pieces.size}",
    spaced(sheet.labels.order.said_in_front_of(figures.id)),
  ]
  row += area_and_box(figures.whole_area, figures.whole_box)
  row += area_and_box(figures.visible_area, figures.visible_box)
  row.push(spaced(sheet.review.guessed_with(figures.id)))
  row.push(spaced(sheet.review.duplicates_of(figures.id)))
  row
}

fn area_and_box(area: Int, bounds: Bounds?) -> List<Text> {
  box = bounds else return ["{area}", "", "", "", ""]
  ["{area}", "{box.left}", "{box.top}", "{box.width()}", "{box.height()}"]
}

fn spaced(ids: [Id]) -> Text { ids.map(id => "{id}").join(" ") }
