// The objects lifted out of the picture, and laid out from front to back.
import ../rules/geometry { Bounds }
import ../rules/measures { Measured }
import ../rules/tags { text_width }
import ../rules/viewport { frame_height, frame_width }
import ../state/camera
import ../state/editor
import ../state/shown
import ../state/spotlight
import ../state/work
import ./cutout { Cutout }

const caption_height = 46.0
const margin = 12.0

data Cell { left: F64, top: F64, width: F64, height: F64 }

fn cell_for(at: Int, count: Int) -> Cell {
  rows = (F64(count) / 1.8).sqrt().round().to_int_clamped(1, count)
  columns = count.ceil_div(rows)
  (across, down) = (frame_width / F64(columns), frame_height / F64(rows))
  Cell {
    left: F64(at % columns) * across,
    top: F64(at / columns) * down,
    width: across,
    height: down,
  }
}

// The move and the scale that center a box above the cell's caption. `largest` is the picture's
// own.
fn Cell.fit(self, box: Bounds, largest: F64) -> (F64, F64, F64) {
  (across, down) = (@width - 2.0 * margin, @height - caption_height - margin)
  scale = min(largest, min(across / F64(box.width()), down / F64(box.height())))
  x = @left + @width / 2.0 - scale * F64(box.left + box.right) / 2.0
  y = @top + margin + down / 2.0 - scale * F64(box.top + box.bottom) / 2.0
  (x, y, scale)
}

// A name that's wider than its cell loses the end of its class, and keeps its number.
fn caption(name: Str, room: F64) -> Text {
  (label, some(number)) = name.cut_last(' ') else return name
  if fits(name, room) { return name }
  var start = ""
  for letter in label.chars {
    if not fits("{start}{letter}… {number}", room) { break }
    start.push_char(letter)
  }

  "{start}… {number}"
}

// A caption's letters are a little larger than a tag's.
fn fits(text: Str, room: F64) -> Bool { 1.1 * F64(text_width(text)) <= room }

pub view PulledApart() {
  <svg
    class="apart"
    viewBox="0 0 {frame_width} {frame_height}"
    role="group"
    aria-label="The objects, pulled apart"
    style.--fit={camera.fit}
    style.--left="{(frame_width - camera.fit * F64(work.size.width)) / 2.0}px"
    style.--top="{(frame_height - camera.fit * F64(work.size.height)) / 2.0}px"
  >
    for at, object in shown.objects {
      <Exhibit object={object} cell={cell_for(at, shown.objects.size)}/>
    }
    if shown.objects.is_empty() {
      <text x={frame_width / 2.0} y={frame_height / 2.0}>
        "Outline something, and it will show here."
      </text>
    }
  </svg>
}

view Exhibit(object: Measured, cell: Cell) {
  <g
    class="exhibit"
    class.selected={editor.selected == object.id}
    class.faded={spotlight.fades(object.id)}
    role="button"
    tabindex="0"
    aria-label="{work.name_of(object.id)}, {object.hidden}% hidden"
    on.click={editor.select(object.id)}
    on.keydown.enter={editor.select(object.id)}
  >
    (x, y, scale) = cell.fit(object.outline.extent(), camera.fit)
    <rect
      x={cell.left + 3.0}
      y={cell.top + 3.0}
      width={cell.width - 6.0}
      height={cell.height - 6.0}
      rx="8"
    />
    <g class="moved" style.transform="translate({x}px, {y}px) scale({scale})">
      <Cutout object={object} place={:stage}/>
    </g>
    <g
      class="caption"
      transform="translate({cell.left + cell.width / 2.0} {cell.top + cell.height})"
    >
      <text y="-28" font-weight="650">{caption(work.name_of(object.id), cell.width)}</text>
      <text y="-11" opacity="0.7">"{object.hidden}% hidden"</text>
    </g>
  </g>
}
