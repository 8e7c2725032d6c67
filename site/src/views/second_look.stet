// What the review has flagged, each with the buttons that settle it.
import icons { Icon }
import ../rules/order { Id, Link }
import ../rules/review { Duplicate }
import ../state/editor
import ../state/merging
import ../state/ordering
import ../state/shown
import ../state/spotlight { Item }
import ../state/work
import ./parts { Name }

pub view SecondLook() {
  live count = shown.flagged.size()

  <section class="second-look panel card stack" aria-label="Second look" tabindex="-1">
    <div class="row">
      <h2>"Second look"</h2>
      if @count > 0 { <span class="badge warning">"{@count} to settle"</span> }
    </div>
    if @count == 0 {
      <p class="muted">
        <Icon name={icons.check}/>" No likely duplicates, guessed orders or unnamed objects."
      </p>
    } else {
      <ul>
        for pair in shown.flagged.duplicates key (pair.older, pair.newer) {
          <LikelyDuplicate pair={pair}/>
        }
        for guess in shown.flagged.guesses key guess.link { <GuessedOrder link={guess.link}/> }
        for id in shown.flagged.unnamed { <Unnamed id={id}/> }
      </ul>
    }
  </section>
}

view Question(item: Item, children: view(), ...li) {
  // One that's been settled goes without hearing the pointer or the focus leave.
  task let_go {
    _leaving = on_exit(() => {
      spotlight.point_away(item)
      spotlight.blur(item)
    })

    await until false
  }

  <li
    on.pointerenter={spotlight.point_at(item)}
    on.pointerleave={spotlight.point_away(item)}
    on.focusin={spotlight.focus(item)}
    on.focusout={spotlight.blur(item)}
    ...
  >
    children()
  </li>
}

view LikelyDuplicate(pair: Duplicate) {
  <Question item={:duplicate(pair.older, pair.newer)} class="duplicate">
    <p>
      match pair.evidence {
        :alike(share) => {
          <Name id={pair.older}/>" and "<Name id={pair.newer}/>" are {share}% alike."
        }
        :inside(share, inner, outer) => {
          "{share}% of "<Name id={inner}/>" lies inside "<Name id={outer}/>"."
        }
      }
      " Is it one object, outlined twice?"
    </p>
    for id in [pair.older, pair.newer] {
      <button class="small" on.click={editor.remove(id)}>"Delete {work.name_of(id)}"</button>
    }
    <button class="small" on.click={editor.keep_both(pair.older, pair.newer)}>"Keep both"</button>
    <button class="small" on.click={merging.merge(pair.older, pair.newer)}>"Merge"</button>
  </Question>
}

view GuessedOrder(link: Link) {
  <Question item={:order(link)}>
    <p>"Does "<Name id={link.back}/>" lie behind "<Name id={link.front}/>"?"</p>
    <button class="small" on.click={ordering.settle(link.back, link.front)}>"Yes, behind"</button>
    <button class="small" on.click={ordering.settle(link.front, link.back)}>"No, in front"</button>
  </Question>
}

view Unnamed(id: Id) {
  <Question item={:unnamed(id)}>
    <p><Name id={id}/>" has no class yet."</p>
    if editor.selected != id {
      <button
        class="small"
        on.click={
          spotlight.blur(:unnamed(id))  // This button is about to go.
          editor.select(id)
        }
      >
        "Name it"
      </button>
    }
  </Question>
}
