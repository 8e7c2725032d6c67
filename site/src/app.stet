// A page for outlining the goods on a shelf, hidden parts and all.
import uploads
import widgets/dialog
import widgets/toasts
import widgets/tooltips
import ./exports/sheet { Sheet }
import ./exports/sheets
import ./state/catalog
import ./state/checking
import ./state/commands
import ./state/photos
import ./state/work
import ./views/inspector { Inspector }
import ./views/inventory { Inventory }
import ./views/photo { PhotoNotices }
import ./views/report { Report }
import ./views/second_look { SecondLook }
import ./views/stage { Stage }
import ./views/toolbar { Hint, Toolbar }
import ./views/top_bar { TopBar }

// Sheets are slow and large, so however many pictures there are, no view or handler makes its own.
claim never uses Sheet.new except [sheets.map]

view Page() {
  // A change that was made any sooner would replace labels that haven't been read yet.
  if work.is_loading { <p role="status">"Reading your labels…"</p> } else { <Workbench/> }
}

view Workbench() {
  <uploads.DropZone
    class="window"
    on.files={photos.add(value)}
    on.keydown={commands.press(event, commands.anywhere)}
  >
    <div class="app">
      <TopBar/>
      <PhotoNotices/>
      if work.is_unreadable {
        <p class="alert danger" role="alert">
          "Your saved labels couldn't be read, so this {work.picture.noun()} has started afresh."
        </p>
      }
      if catalog.is_unreadable {
        <p class="alert danger" role="alert">"The names of your own classes couldn't be read."</p>
      }
      <main>
        <section class="easel" aria-label="Picture">
          <Toolbar/>
          <Stage/>
          <Hint/>
        </section>
        <aside>
          if checking.marks is some(marks) { <Report marks={marks}/> }
          <section class="panel card" aria-label="Selected object"><Inspector/></section>
          <SecondLook/>
        </aside>
        <Inventory/>
      </main>
    </div>
    <dialog.ConfirmDialog/>
    <tooltips.Tooltips/>
    <toasts.ToastList/>
  </uploads.DropZone>
}
