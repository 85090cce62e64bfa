// A guide to the sample, which passes on what its suppliers have said, one message at a time.
import icons { Icon }
import storage
import ../rules/sample { Hint }
import ../state
import ./cursor

live is_hidden = storage.slot("tour-hidden", false)

pub view Tour() {
  if @is_hidden.value { return }

  (hint, offer) = sample.next_hint(state.desk) else return

  <div class="tour">
    <Icon name={icons.mail}/>
    <p><b>"Try the sample. "</b> "{offer.supplier} writes: “{hint.message}”"</p>
    <button class="small" on.click={follow(hint, offer.id)}>"Teach {hint.phrase}"</button>
    <button class="ghost icon small" aria-label="Hide these hints" on.click={@is_hidden.set(true)}>
      <Icon name={icons.x}/>
    </button>
  </div>
}

fn follow(hint: Hint, offer_id: Int) {
  cursor.open(offer_id)
  if cursor.current?.pieces.find_where(piece => piece.phrase == hint.phrase) is some(position) {
    cursor.teach(position)
  }
}
