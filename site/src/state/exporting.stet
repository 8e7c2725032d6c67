// Making the files of an export, which goes on after its dialog is closed.
import browser
import tasks
import widgets/toasts
import ../exports/coco
import ../exports/sheet { Source }
import ../exports/sheets
import ../exports/snapshot
import ../exports/summary { Rows }
import ../pictures { Picture }
import ../rules/classes { Classes }
import ../scenes/stocking
import ./catalog
import ./library

pub type Format = json | csv | pictures

// This has all that goes into the files, so no later change can reach them.
pub data Request { format: Format, name: Text, sources: List<Source>, classes: Classes }

// The first is under way, and the others wait their turn.
pub var requests = List<Frozen<Request>>()

// How many of the first's pictures are done.
pub var done = 0

pub fn start(format: Format, stem: Str, sources: List<Source>) {
  name = if format == :pictures { "Pictures" } else { "{stem}.{format.name}" }
  request = Frozen.of(Request { format, name, sources, classes: catalog.current })

  // A second press would only give the same again.
  if @requests.has(request) { return }
  @requests.push(request)
  carry_out(request)
}

action carry_out(request: Frozen<Request>) {
  queue if running

  unmade = await tasks.isolated(() => await download(request)) catch _ { [request.name] }
  if not unmade.is_empty() {
    toasts.show("This browser couldn't make {some_of(unmade)}.", kind: :error, duration: 0s)
  }

  _ = @requests.remove(0)
  @done = 0
}

fn some_of(names: [Text]) -> Text {
  if names.size == 1 { names[0] } else { "{names[0]} and {(names.size - 1).with_commas()} more" }
}

// Gives the names of the files that couldn't be made.
fn download(request: Request) -> List<Text> {
  file = match request.format {
    :json => await json_file(request)
    :csv => await csv_file(request)
    :pictures => return await download_pictures(request.sources.map(it => it.picture))
  }

  if await download_if_whole(file) { [] } else { [request.name] }
}

// Each stretch goes straight into a Blob, which the browser keeps outside the page's memory.
fn json_file(request: Request) -> File {
  stretches =
    await coco.write(request.sources, request.classes, text => Blob([text]), () => @done += 1)
  File(stretches.map(it => it.body), request.name)
}

fn csv_file(request: Request) -> File {
  classes = request.classes
  parts = await sheets.map(
    request.sources,
    (_, sheet) => Rows(sheet, classes),
    rows => {
      @done += 1
      rows
    },
  )
  File([summary.write(parts)], request.name)
}

fn download_pictures(wanted: [Picture]) -> List<Text> {
  var unmade = List<Text>()
  for at, picture in wanted {
    // This is the pace of Files.download, so the count doesn't run ahead of the files.
    if at > 0 and at % 10 == 0 { await sleep(1.2s) }
    if not await download_if_whole(await file_of(picture)) { unmade.push(picture.file_name()) }
    @done += 1
  }

  unmade
}

fn file_of(picture: Picture) -> File? {
  match picture {
    :scene(number) => await snapshot.png(stocking.stock(number), picture.file_name())
    :photo(photo) => library.original(photo)
  }
}

// A browser that had no room for some part of a file says nothing until the file is read.
fn download_if_whole(made: File?) -> Bool {
  file = made else return false
  _ = await file.slice(-1).array_buffer() catch _ { return false }
  Files.download(file)
  true
}
