// A supplier's description, with what each piece means written under it.
import ../rules/reading { Piece }
import ../rules/review { Review }
import ../rules/wording

pub view Gloss(review: Review) {
  offer = review.offer

  <header>
    <p class="source">
      <strong>{offer.supplier}</strong> " offers, at " <strong>{offer.hotel}</strong> " "
      <code>{offer.text}</code>
      if offer.code != "" { <span class="muted">" {offer.code}"</span> }
    </p>
    <ol class="gloss">
      for at, piece in review.pieces key at { <li><Word piece={piece}/></li> }
    </ol>
  </header>
}

view Word(piece: Piece) {
  <div class="word" data-source={piece.source.name} data-aspect={piece.terms.first()?.aspect}>
    <b>{piece.phrase}</b>
    <span>
      if piece.source == :unread { "Not understood" } else { {wording.meaning(piece.terms)} }
    </span>
  </div>
}
