import ./sketches { Doodle }

type Few = Int where 1 <= it <= 4
type Change = add(Doodle) | reshape(Few, Doodle) | name(Few) | reorder(Few, Few) | remove(Few)

fn apply(edit labels: Labels, change: Change) {
  match change {
    :add(doodle) => _ = labels.add(Object { outline: doodle.outline() })
    :reshape(id, doodle) => if labels.objects.has(id) { labels.reshape(id, doodle.outline()) }
    :name(id) => if labels.objects.has(id) { labels.classify(id, :jar) }
    :reorder(back, front) => if labels.objects.has(back) and labels.objects.has(front) {
      labels.reorder(back, front)
    }
    :remove(id) => labels.remove(id)
  }
}

test "layers that are taken over are the same as those worked out afresh" (
  doodles: [Doodle; 3],
  changes: [Change; 6],
) {
  var labels = Labels(), earlier: Layers = []
  for change in doodles.map(doodle => Change.add(doodle)) + changes[..] {
    apply(edit labels, change) catch _ { continue }
    earlier = of(labels, earlier)
    afresh = survey.shapes(labels)
    expect earlier.map(layer => layer.shape) == afresh
    expect earlier.map(layer => layer.figures) == afresh.map(shape => measure(labels, shape))
  }
}
