// Works out sheets without holding up the page.
import worker
import ./sheet { Sheet, Source }

// A crowded photo's sheet takes tens of megabytes, so there are only ever a few.
const most_at_once = 4

// Gives a result for each source, in order. In a worker, `read` takes what's wanted from a sheet,
// and is told its place. Back on the page, `keep` gets that before any more are begun. No proof can
// see into a worker, so this is only tested.
pub fn map<R: Owned + Copy, K: Owned>(
  sources: [Source],
  read: pure fn(Int, Sheet) -> R uses nothing,
  keep: fn(R) -> K,
) -> List<K> {
  var kept = List<K>()
  for places in List.filled_by(sources.size, at => at).chunks(most_at_once) {
    answers = await all_of(places, at => {
      Source { picture, labels } = sources[at]
      (at, await worker.run(() => read(at, Sheet(picture, labels))))
    })

    for (at, answer) in take answers {
      if answer is some(found) {
        kept.push(keep(found))
      } else {
        // The worker's script can't be loaded, perhaps for want of a network. The labels must still
        // get out, so the page does the work itself, and takes input between pictures.
        await sleep(50ms)
        kept.push(keep(read(at, Sheet(sources[at].picture, sources[at].labels))))
      }
    }
  }

  kept
}
