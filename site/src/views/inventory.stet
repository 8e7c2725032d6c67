// The table of objects, and the count of each class.
import fields
import extra/data_table
import ../rules/measures { Measured }
import ../rules/order { Id }
import ../rules/survey { Percent }
import ../state/catalog
import ../state/editor
import ../state/shown
import ../state/work
import ./parts { Name, box_text }

pub data Line {
  id: Id,
  name: Text,
  behind: Text,
  hidden: Percent,
  pieces: Int,
  whole_box: Text,
  visible_box: Text,
}

pub Line is fields.Fields

fn line_for(object: Measured) -> Line {
  Line {
    id: object.id,
    name: work.name_of(object.id),
    behind: work.labels.order.said_in_front_of(object.id).map(id => work.name_of(id)).join(", "),
    hidden: object.hidden,
    pieces: object.pieces.size,
    whole_box: box_text(object.whole_box),
    visible_box: box_text(object.visible_box),
  }
}

pub view Inventory() {
  // A large photo's boxes have numbers of four digits.
  live more_room = if max(work.size.width, work.size.height) > 999 { 22 } else { 0 }
  live columns = [
    data_table.column("name", "Object", width: 130),
    data_table.column("behind", "Lies behind", sortable: false),
    data_table.column("hidden", "Hidden", width: 90, numeric: true),
    data_table.column("pieces", "Pieces", width: 85, numeric: true),
    data_table.column("whole_box", "Whole box", sortable: false, width: 215 + @more_room),
    data_table.column("visible_box", "Visible box", sortable: false, width: 175 + @more_room),
  ]
  live lines = shown.objects.map(object => line_for(object)).sorted_by(line => line.id)
  live table = data_table.table(@lines, line => "{line.id}", @columns, is_paged: false)

  <section class="inventory stack" aria-label="Objects">
    <Counts/>
    <data_table.Table
      table={@table}
      label="Objects"
      empty="Nothing is outlined in this {work.picture.noun()} yet."
    >
      view cell(line, field) {
        match field {
          "name" => <button
            class="plain row-link"
            aria-current={if editor.selected == line.id { true } else { none }}
            on.click={editor.select(line.id)}
          >
            <Name id={line.id}/>
          </button>
          "hidden" => "{line.hidden}%"
          else => "{@table.cell_text(line, field)}"
        }
      }
    </data_table.Table>
  </section>
}

view Counts() {
  <div class="counts row">
    <h2>{shown.objects.size.with_noun("object", "objects")}</h2>
    for product in catalog.current.all() key product.id() {
      count = shown.objects.count(object => object.product == product)
      if count > 0 {
        <span class="badge">"{catalog.current.label(product)} × {count}"</span>
      }
    }
  </div>
}
