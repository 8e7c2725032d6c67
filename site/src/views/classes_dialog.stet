// Adding classes, and renaming those that were added.
import widgets/dialog
import ../rules/classes { BadName, longest_name }
import ../rules/product { OwnId, built_in }
import ../state/catalog
import ../state/folder { NotStored }
import ./parts { DialogTitle }

pub view ClassesDialog(on.close) {
  <dialog.Dialog aria-label="Classes" on.close={on.close()}>
    <DialogTitle on.close={on.close()}>"Classes"</DialogTitle>
    <p class="muted">
      "{built_in.map(it => it.built_in_label).join(", ")} come with the page. Yours are offered on every picture too, and can be renamed but not deleted."
    </p>
    for id in catalog.current.own_ids() { <NameForm id={id}/> }
    <NameForm id={none}/>
  </dialog.Dialog>
}

table explain(refusal: BadName) -> Text {
  :blank    => "A class needs a name."
  :too_long => "A name can have at most {longest_name} characters."
  :taken    => "That name is taken."
}

// With no id, this adds a class.
view NameForm(id: OwnId?) {
  var edited: Text? = none
  var problem: Text? = none

  live saved = if id is some(own) { catalog.current.label(:own(own)) } else { "" }

  fn save() {
    name = @edited else @saved
    @problem = none
    await catalog.change(it => if id is some(own) {
      it.rename(own, name)
    } else {
      it.add(name)
    }) catch refusal {
      @problem = match refusal {
        BadName(why) => explain(why)
        NotStored(_) => "This browser couldn't store it."
      }

      return
    }

    @edited = none
  }

  <form on.submit={await save()}>
    <label>
      if id is some(own) { "Class {own}" } else { "New class" }
      <input
        value={@edited else @saved}
        on.input={@edited = value}
        aria-invalid={@problem is not none}
        autocomplete="off"
        autofocus={id is none}
      />
    </label>
    if id is none {
      <button class="primary">"Add"</button>
    } else {
      <button aria-label="Rename {@saved}">"Rename"</button>
    }
    if @problem is some(message) { <p class="danger" role="alert">{message}</p> }
  </form>
}
