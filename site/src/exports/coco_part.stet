// One picture's part of the JSON, which a worker can write without seeing the other pictures.
import json
import ./annotation { Annotation, annotate }
import ./sheet { Sheet, Source }

// Annotations are numbered from 1 through the whole file.
pub type Numbering { first_ids: List<Int>, pub readonly sources: ProofOnly<List<Source>> }
  claim @first_ids.size == @sources.size
  claim every at, id in @first_ids { id == first_id(@sources, at) }

pub spec fn first_id(sources: [Source], place: Int) -> Int {
  require 0 <= place <= sources.size

  1 + sources[..place].sum(it => it.object_count())
}

pub fn Numbering.new(sources: [Source]) -> Numbering {
  claim identical(result.sources, sources)

  var first_ids = List<Int>(), next_id = 1
  for done, source in sources {
    // An id follows all the objects of the pictures before.
    invariant next_id == first_id(sources, done)

    first_ids.push(next_id)
    next_id += source.object_count()
  }

  Numbering { first_ids, sources: proof_only(sources) }
}

// One picture's annotations, numbered for its place among a file's sources.
pub type Part {
  pub readonly text: Text,
  pub readonly sheet: ProofOnly<Sheet>,
  sources: ProofOnly<List<Source>>,
  place: Int,
}
  claim 0 <= @place < @sources.size and is_part(@text, @sheet, first_id(@sources, @place))

pub spec fn Part.is_for(self, sources: [Source], place: Int) -> Bool {
  identical(@sources, sources) and @place == place
}

pub fn Numbering.part(self, place: Int, sheet: Sheet) -> Part {
  claim result.is_for(@sources, place) and identical(result.sheet, sheet)

  Part {
    text: write_part(sheet, @first_ids[place]),
    sheet: proof_only(sheet),
    sources: @sources,
    place,
  }
}

fn write_part(sheet: Sheet, first_id: Int) -> Text {
  claim is_part(result, sheet, first_id)

  var text = "", written: ProofOnly<List<Written>> = proof_only([])
  for done, entry in sheet.entries {
    invariant text == listed(written) and written.size == done
    invariant are_written(written, sheet, first_id)

    annotation = annotate(first_id + done, sheet, entry)
    spelled = json.encode(annotation)
    if annotation.id > 1 { text.add(",") }
    text.add(spelled)
    written = proof_only(written + [Written { annotation, text: spelled }])
  }

  text
}

// An annotation and its JSON.
pub spec type Written { pub readonly annotation: Annotation, text: [u8] }
  claim json.spells(@text, @annotation)

// A comma comes before each annotation but the file's first.
pub spec fn listed(written: [Written]) -> [u8] {
  written.flat_map(it => if it.annotation.id > 1 { ",".bytes + it.text } else { it.text })
}

pub spec fn is_part(text: [u8], sheet: Sheet, first_id: Int) -> Bool {
  any written: [Written] {
    text == listed(written)
      and written.size == sheet.entries.size
      and are_written(written, sheet, first_id)
  }
}

pub spec fn are_written(written: [Written], sheet: Sheet, first_id: Int) -> Bool {
  written.size <= sheet.entries.size and every at, it in written {
    it.annotation.id == first_id + at and it.annotation.describes(sheet, sheet.entries[at])
  }
}
