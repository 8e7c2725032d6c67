test "an object that's outlined again exactly is the sample's, once as much is said of it" {
  var labels = first_labels()
  bottle = labels.add(traced(:bottle))
  expect not is_sample(labels)
  labels.remove(1)
  expect not is_sample(labels)
  labels.put_behind(2, bottle)
  expect is_sample(labels)

  // This follows from the other two statements, but it's ours.
  labels.put_behind(3, bottle)
  expect not is_sample(labels)
}
