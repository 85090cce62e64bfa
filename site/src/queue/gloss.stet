// A supplier's description, with what each piece means written under it.
import icons { Icon }
import ../rules/reading/pieces { Piece, Source }
import ../rules/review { Review }
import ../rules/wording
import ./cursor

pub view Gloss(review: Review) {
  offer = review.offer

  <header id="offer-top">
    <p class="source">
      <strong>{offer.supplier}</strong> " offers, at " <strong>{offer.hotel}</strong> " "
      <code>{offer.text}</code>
      if offer.code != "" { <span class="muted">" {offer.code}"</span> }
    </p>
    <button
      class="ghost icon small remove"
      aria-label="Remove this offer"
      data-tip="Remove this offer"
      on.click={if event.click_count < 2 { cursor.remove_offer() }}
    >
      <Icon name={icons.trash_2}/>
    </button>
    <ol class="gloss">
      for at, piece in review.pieces key at {
        <li><Word piece={piece} on.teach={cursor.teach(at)}/></li>
      }
    </ol>
  </header>
}

view Word(piece: Piece, on.teach) {
  meaning = meaning_of(piece)

  <button
    class="plain word"
    aria-label="{piece.phrase}: {meaning}"
    data-source={if piece.source.is_unread() { "unread" } else { piece.source.name }}
    data-aspect={if piece.role == :statement { piece.terms.first()?.aspect } else { none }}
    data-tip={tip(piece.source)}
    on.click={on.teach()}
  >
    <b>{piece.phrase}</b>
    <span>
      if piece.source != :standard { <Icon name={icons.graduation_cap}/> }
      {meaning}
    </span>
  </button>
}

fn meaning_of(piece: Piece) -> Text {
  if piece.source.is_unread() { return "Teach this" }
  if piece.role == :statement { wording.meaning(piece.terms) } else { "Left unanswered" }
}

table tip(source: Source) -> Literal {
  :standard                      => "From the standard glossary. Click if this supplier means something else."
  :taught                        => "Taught for this supplier. Click to change it."
  :unknown_word or :run_in_doubt => "The offer can't be mapped until this is understood."
}
