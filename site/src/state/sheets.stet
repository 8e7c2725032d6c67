// Works out sheets without holding up the page.
import worker
import ../exports/sheet { Sheet, Source }

// A crowded photo's sheet takes tens of megabytes, so there are only ever a few.
const most_at_once = 4

// Gives a result for each source, in order. In a worker, `read` takes what's wanted from a sheet,
// and is told its place. Back on the page, `keep` gets that as soon as it's ready.
pub fn map<R: Owned + Copy, K: Owned>(
  sources: [Source],
  read: pure fn(Int, Sheet) -> R uses nothing,
  keep: concurrent fn(R) -> K,
) -> List<K> {
  var kept = List<K>()
  for places in List.filled_by(sources.size, at => at).chunks(most_at_once) {
    kept.append(
      await all_of(places, at => keep(await work_out(sources[at], sheet => read(at, sheet))))
    )
  }

  kept
}

fn work_out<R: Owned + Copy>(source: Source, read: pure fn(Sheet) -> R uses nothing) -> R {
  if await worker.run(() => read(Sheet(source.picture, source.labels))) is some(found) {
    return found
  }

  // The worker's script can't be loaded, perhaps for want of a network. The labels must still get
  // out, so the page does the work itself, and takes input between pictures.
  await sleep(50ms)
  read(Sheet(source.picture, source.labels))
}
