// A page for outlining the goods on a shelf, hidden parts and all.
import icons { Icon }
import widgets/toasts
import ./state/checking
import ./views/export_dialog { ExportDialog }
import ./views/gallery { ScenePicker }
import ./views/inspector { Inspector }
import ./views/inventory { Inventory }
import ./views/report { Report }
import ./views/second_look { SecondLook }
import ./views/stage { Stage }
import ./views/toolbar { Hint, Toolbar }

view Page() {
  var is_exporting = false

  <div class="app">
    <header class="top row">
      <h1><Icon name={icons.bring_to_front}/>"Shelf Outliner"</h1>
      <ScenePicker/>
      <div class="actions row end">
        <button on.click={checking.toggle()}><Icon name={icons.list_checks}/>if checking.is_open { "Hide the answer" } else { "Check my work" }</button>
        <button class="primary" on.click={@is_exporting = true}><Icon name={icons.download}/>"Export"</button>
      </div>
    </header>
    <main>
      <section class="easel" aria-label="Picture">
        <Toolbar/>
        <Stage/>
        <Hint/>
      </section>
      <aside>
        if checking.marks is some(marks) { <Report marks={marks}/> }
        <section class="panel card" aria-label="Selected object"><Inspector/></section>
        <SecondLook/>
      </aside>
      <Inventory/>
    </main>
    if @is_exporting { <ExportDialog on.close={@is_exporting = false}/> }
    <toasts.ToastList/>
  </div>
}
