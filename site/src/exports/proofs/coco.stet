// Why the parts of a file add up to the whole.
part of coco

proof fn parts_make_the_file(
  sources: [Source],
  classes: Classes,
  opening: Text,
  sheets: [Sheet],
  parts: [Text],
) {
  require opens(opening, sources, classes)
  require sheets.size == sources.size and parts.size == sources.size
  require every at, sheet in sheets {
    sheet.is_of(sources[at]) and is_part(parts[at], sheet, first_id(sources, at))
  }

  claim is_file_of(
    opening.bytes + parts.flat_map(it => it.bytes) + "]}".bytes,
    sources,
    classes,
    sheets,
  )

  prove every at in 0..=sheets.size {
    sources[..at].sum(it => it.object_count()) == sheets[..at].sum(it => it.entries.size)
  }

  parts_join(sheets, parts)
}

spec fn lists_annotations(text: [u8], sheets: [Sheet]) -> Bool {
  any all: Listing { all.is_of(text, sheets) }
}

spec fn Listing.is_of(self, text: [u8], sheets: [Sheet]) -> Bool {
  text == listed(@written) and are_annotations_of(@written.map(it => it.annotation), sheets)
}

proof fn parts_join(sheets: [Sheet], parts: [Text]) {
  require parts.size == sheets.size
  require every at, sheet in sheets {
    is_part(parts[at], sheet, 1 + sheets[..at].sum(it => it.entries.size))
  }

  claim lists_annotations(parts.flat_map(it => it.bytes), sheets)

  if sheets.is_empty() {
    prove Listing { written: [] }.is_of([], sheets)
  } else {
    last = sheets.size - 1
    parts_join(sheets[..last], parts[..last])
    part_follows(parts[..last].flat_map(it => it.bytes), parts[last], sheets)
  }
}

proof fn part_follows(before: [u8], text: [u8], sheets: [Sheet]) {
  require sheets.size > 0

  spec last = sheets.size - 1
  spec first_id = 1 + sheets[..last].sum(it => it.entries.size)

  require lists_annotations(before, sheets[..last]) and is_part(text, sheets[last], first_id)

  claim lists_annotations(before + text, sheets)

  prove every earlier: Listing, added: [Written] {
    if earlier.is_of(before, sheets[..last])
        and text == listed(added)
        and added.size == sheets[last].entries.size
        and are_written(added, sheets[last], first_id) {
      Listing { written: earlier.written + added }.is_of(before + text, sheets)
    }
  } by {
    annotations_follow(
      earlier.written.map(it => it.annotation),
      added.map(it => it.annotation),
      sheets,
    )
  }
}

proof fn annotations_follow(earlier: [Annotation], added: [Annotation], sheets: [Sheet]) {
  require sheets.size > 0

  spec last = sheets.size - 1
  spec sheet = sheets[last]

  require are_annotations_of(earlier, sheets[..last]) and added.size == sheet.entries.size
  require every at, it in added {
    it.id == 1 + sheets[..last].sum(one => one.entries.size) + at
      and it.describes(sheet, sheet.entries[at])
  }

  claim are_annotations_of(earlier + added, sheets)

  objects_are_counted(sheets[..last])
}

proof fn objects_are_counted(sheets: [Sheet]) {
  claim sheets.flat_map(sheet => objects_of(sheet.picture.id(), sheet.entries)).size
    == sheets.sum(it => it.entries.size)

  if sheets.size > 0 { objects_are_counted(sheets[..sheets.size - 1]) }
}
