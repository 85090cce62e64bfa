// A menu for recording what a supplier said about one aspect of an offer.
import widgets/menus
import ../rules/terms { Aspect, Term }

pub view AnswerMenu(aspect: Aspect, about: Str, on.answer: Term) {
  <menus.Menu class="small" aria-label="Record the answer: {aspect.label} of {about}">
    view label() { "Record the answer" }
    for term in aspect.terms() {
      <menus.MenuItem on.click={on.answer(term)}>{term.label}</menus.MenuItem>
    }
  </menus.Menu>
}
