// The marks for a scene, and the true outlines that they're measured against.
import ../rules/marking { Marks, Mistake }
import ../rules/paths
import ../state/catalog
import ../state/checking
import ./parts { Name }

pub view Report(marks: Marks) {
  <section class="report panel card stack" aria-label="Your marks">
    <div class="row">
      <h2 class="score" style.--score="{marks.score}%">
        <span>"{marks.score}"</span>" "<small>"of 100"</small>
      </h2>
      <div class="totals">
        <p><b>"{marks.matches.size} of {checking.answer.objects.size}"</b>" objects found"</p>
        if marks.average_fit() is some(fit) { <p><b>"{fit}%"</b>" average fit"</p> }
      </div>
    </div>
    <p class="muted">"The true outlines are dotted in white, and anything you missed is red."</p>
    if not marks.mistakes.is_empty() {
      <ul>
        for at, mistake in marks.mistakes key at { <li><Remark mistake={mistake}/></li> }
      </ul>
    } else if marks.missed.is_empty() {
      <p class="alert success">"Everything is found, named and in the right order."</p>
    }
  </section>
}

view Remark(mistake: Mistake) {
  match mistake {
    :wrong_class(id, product) => {
      <Name id={id}/>" should have the class {catalog.current.label(product)}."
    }
    :wrong_order(link) => {
      <Name id={link.back}/>" really lies behind "<Name id={link.front}/>"."
    }
    :poor_fit(id, fit) => { <Name id={id}/>" fits its whole shape only {fit}%." }
    :extra(id) => {
      <Name id={id}/>" is a repeat, or too far from any true shape."
    }
  }
}

pub view TrueOutlines(marks: Marks) {
  for id, object in checking.answer.objects {
    <path class="truth" class.missed={marks.missed.has(id)} d={paths.of_outline(object.outline)}/>
  }
}
