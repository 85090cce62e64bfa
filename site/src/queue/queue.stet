// The queue's screen: the list of offers, and the one that's being reviewed.
import icons { Icon }
import ../intake/offers_dialog
import ../parts/marks { StatusBadge }
import ../rules/review { Review }
import ../screens
import ./comparison { Comparison, RoomPicker }
import ./cursor
import ./gloss { Gloss }
import ./tour { Tour }
import ./verdicts { Standing, VerdictBar }

pub view Queue() {
  <div class="queue">
    <aside aria-label="Offers">
      <OfferList title="Waiting" reviews={cursor.waiting}/>
      <OfferList title="Decided" reviews={cursor.decided}/>
    </aside>
    if cursor.current is some(review) {
      <article aria-label="Offer under review">
        <Tour/>
        <Gloss review={review}/>
        <Standing review={review}/>
        if cursor.candidate is some(candidate) {
          <RoomPicker review={review} shown={candidate}/>
          // The key closes an open menu if another tab puts other words in this offer's place.
          <Comparison
            key="{review.offer.id} {review.offer.text}"
            review={review}
            candidate={candidate}
          />
          <VerdictBar review={review} candidate={candidate}/>
        } else {
          <div class="empty">
            <p>"The catalog has no rooms at {review.offer.hotel} to compare this with."</p>
            <button class="primary" on.click={cursor.add_room_like_offer()}>
              "Add a room like this offer"
            </button>
          </div>
        }
      </article>
    } else if cursor.decided.is_empty() {
      <NoOffers/>
    } else {
      <AllClear/>
    }
  </div>
}

view NoOffers() {
  <article class="all-clear">
    <Icon name={icons.inbox}/>
    <h2>"No offers yet"</h2>
    <p>"Paste a supplier's room descriptions, such as DBL DLX SV BB, to start the queue."</p>
    <button class="primary" on.click={offers_dialog.open()}>"Add the first offers"</button>
  </article>
}

view AllClear() {
  mapped = cursor.decided.count(review => review.sold_as() is not none)

  <article class="all-clear">
    <Icon name={icons.concierge_bell}/>
    <h2>"Nothing is waiting"</h2>
    <p>
      "{mapped} of {cursor.decided.size.with_noun("offer", "offers")} can be sold from the catalog."
    </p>
    <div class="row">
      <button class="primary" on.click={screens.open(:mappings)}>"See the mapping table"</button>
      <button on.click={screens.open(:questions)}>"See the questions"</button>
    </div>
  </article>
}

// A short list is drawn whole, so that a screen reader sees all of it.
view OfferList(title: Str, reviews: [Review]) {
  if reviews.is_empty() { return }
  <h2>"{title} " <span>{reviews.size}</span></h2>
  <ul aria-label={title}>
    if reviews.size <= 100 {
      for review in reviews key review.offer.id { <OfferRow review={review}/> }
    } else {
      for review in reviews key review.offer.id row_height 58 { <OfferRow review={review}/> }
    }
  </ul>
}

view OfferRow(review: Review) {
  offer = review.offer

  <li id="offer-{offer.id}">
    <button
      class="plain offer"
      aria-current={cursor.current?.offer.id == offer.id}
      on.click={cursor.open(offer.id)}
    >
      <code>{offer.text}</code>
      <small>"{offer.supplier} · {offer.hotel}"</small>
      if review.status != :open { <StatusBadge status={review.status}/> }
    </button>
  </li>
}
