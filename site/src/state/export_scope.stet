// Which pictures an export takes, and what it leaves out.
import ../exports/sheet { Source }
import ../pictures { Picture }
import ../scenes/example
import ./editor
import ./saving
import ./work

// Nobody drew the sample, and it leaves objects out, so it mustn't pass for the team's work.
type Contents = nothing | sample | our_labels

data Candidate { picture: Picture, contents: Contents }

fn contents_of(picture: Picture) -> Contents {
  labels = saving.labels_of(picture)
  if labels.objects.is_empty() { return :nothing }
  if picture == :scene(1) and example.is_sample(labels) { :sample } else { :our_labels }
}

// With `wants_all`, this is every picture of the open one's kind that we've labelled.
pub helper export_scope(wants_all: Bool) {
  live candidates =
    work.series.map(picture => Candidate { picture, contents: contents_of(picture) })

  live labelled = @candidates.filter(it => it.contents == :our_labels).map(it => it.picture)
  live pictures: List<Picture> = if wants_all { @labelled } else { [work.picture] }

  pub live sources = @pictures.map(picture => Source { picture, labels: saving.labels_of(picture) })

  pub live file_stem = if wants_all {
    "all-{work.picture.noun()}s"
  } else {
    work.picture.file_stem()
  }

  pub live has_others = @labelled.any(picture => picture != work.picture)
  pub live leaves_out_sample = wants_all and @candidates.any(it => it.contents == :sample)
  pub live leaves_out_unfinished =
    work.series.any(it => editor.unfinished.has(it.id()) and (wants_all or it == work.picture))
}
