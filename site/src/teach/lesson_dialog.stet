// The dialog in which an agent says what a supplier means by a word or a phrase.
import icons { Icon }
import widgets/combobox
import widgets/dialog
import ../rules/desk { Desk }
import ../rules/effects { Effect }
import ../rules/glossary { Glossary }
import ../rules/reading/qualifiers
import ../rules/reading/reading
import ../rules/sample
import ../rules/selection { Selection }
import ../rules/terms { Term, Terms }
import ../rules/wording
import ../state
import ./teaching { Subject }

pub view LessonDialog(subject: Subject) {
  // An empty meaning promises nothing, which is a choice. None is no choice yet.
  var meaning: Terms? = none

  live phrase = subject.selection.phrase()
  live obstacle = obstacle_to(subject, state.desk)
  live taught = state.desk.taught(subject.supplier)

  fn submit() {
    if @meaning is some(chosen) and @obstacle is none {
      teaching.teach(copy subject, copy @phrase, chosen)
    }
  }

  <dialog.Dialog class="form-dialog" aria-label="Teach an abbreviation" on.close={teaching.end()}>
    <form on.submit={submit()}>
      <h2>"What does {subject.supplier} mean by " <code>{@phrase}</code> "?"</h2>
      <p class="today">{reading_today(@phrase, @taught)}</p>
      if sample.next_hint(state.desk) is some((hint, offer))
          and offer.supplier == subject.supplier
          and hint.phrase == @phrase {
        <p class="alert">"They write: “{hint.message}”"</p>
      }
      <WordToggles selection={subject.selection}/>
      if @obstacle is some(sentence) { <p class="alert warning" role="alert">{sentence}</p> }
      <MeaningField meaning={edit @meaning}/>
      if @meaning is some(chosen) and @obstacle is none {
        <Preview effects={effects_of(subject.supplier, @phrase, chosen)}/>
      }
      <p class="scope">
        <Icon name={icons.lock}/>"Only {subject.supplier}'s text will be read this way."
      </p>
      <footer>
        if @taught.has(@phrase) {
          <button type="button" class="ghost destroy" on.click={teaching.forget(subject, @phrase)}>
            "Forget it"
          </button>
        }
        <button type="button" on.click={teaching.end()}>"Cancel"</button>
        <button class="primary" disabled={@meaning is none or @obstacle is not none}>
          "Teach"
        </button>
      </footer>
    </form>
  </dialog.Dialog>
}

fn obstacle_to(subject: Subject, desk: Desk) -> Text? {
  if subject.is_stale(desk) {
    return "This supplier has been renamed or removed in another tab. Cancel, and open this again."
  }

  selection = subject.selection
  if qualifiers.cant_be_taught_alone(selection.phrase()) {
    return "{selection.phrase()} changes the words beside it. Select those too, and teach them together."
  }

  if selection.is_one_phrase() { return none }
  "The punctuation parts these words here, so the lesson wouldn't apply. Select more, or fewer."
}

fn reading_today(phrase: Str, taught: Glossary) -> Text {
  if taught.get(phrase) is some(meaning) { return "You taught it as: {wording.meaning(meaning)}." }
  forms = taught.keys().filter(known => glossary.words_in(known) == glossary.words_in(phrase))
  if not forms.is_empty() {
    return "You taught {wording.in_a_row(forms)}, but not this form."
  }

  if reading.read(phrase, Glossary()) is [usual] and usual.source == :standard {
    return "Its standard meaning is: {wording.meaning(usual.terms)}."
  }

  "It isn't in the standard glossary."
}

fn effects_of(supplier: Str, phrase: Str, meaning: Terms) -> List<Effect> {
  var after = copy state.desk
  after.teach(supplier, phrase, meaning)
  effects.effects(state.desk, after, supplier)
}

view WordToggles(selection: Selection) {
  if selection.words.size == 1 { return }
  <div class="words" role="group" aria-label="Words to teach">
    for at, word in selection.words key at {
      <button
        type="button"
        class="small"
        aria-pressed={selection.has(at)}
        on.click={teaching.toggle_word(at)}
      >
        {word}
      </button>
    }
    <small>"Select more words to teach a phrase."</small>
  </div>
}

fn option_for(term: Term) -> combobox.Option {
  combobox.Option { value: term.name, label: term.label }
}

// The terms that begin with the letters come before those that only contain them.
fn terms_like(letters: Str) -> List<Term> {
  Term.all
    .filter(term => "{term.label} {term.aspect.label}".lower_ascii().contains(letters))
    .sorted_by(term => not term.label.lower_ascii().starts_with(letters))
}

view MeaningField(edit meaning: Terms?) {
  var search = ""

  live matches = terms_like(@search.trim().lower_ascii())

  // A later choice takes the place of an earlier one for the same aspect.
  fn choose(options: [combobox.Option]) {
    var chosen: Terms = []
    for option in options {
      if Term.from_name(option.value) is some(term) { chosen = terms.with_term(chosen, term) }
    }

    @meaning = if chosen.is_empty() { none } else { chosen }
  }

  <div class="field">
    <label for="meaning">"It means"</label>
    <combobox.MultiSelect
      id="meaning"
      autofocus
      placeholder="Sea view, half board, twin beds…"
      no_options="No term has those letters."
      chosen={(@meaning else []).map(option_for)}
      options={@matches.map(option_for)}
      on.search={@search = value}
      on.change={choose(value)}
    />
  </div>
  <label>
    <input
      type="checkbox"
      checked={@meaning?.size == 0}
      on.change={@meaning = if checked { [] } else { none }}
    />
    "It promises nothing"
  </label>
}

view Preview(effects: [Effect]) {
  <section aria-label="What will change">
    <h3>"This rechecks {effects.size.with_noun("offer", "offers")}"</h3>
    <ul>
      for effect in effects key effect.after.offer.id {
        <li class.withdrawn={effect.withdraws_mapping()}>
          <code>{effect.after.offer.text}</code>
          <span>{effect.sentence()}</span>
        </li>
      }
    </ul>
  </section>
}
