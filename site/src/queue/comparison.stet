// An offer beside a catalog room, aspect by aspect.
import icons { Icon }
import ../parts/answer_menu { AnswerMenu }
import ../parts/marks { AspectIcon, VerdictIcon }
import ../parts/picture { Picture }
import ../rules/compare
import ../rules/facts { Facts }
import ../rules/review { Candidate, Review }
import ../rules/terms { Aspect }
import ../rules/wording
import ./cursor

pub view RoomPicker(review: Review, shown: Candidate) {
  <div class="rooms" role="group" aria-label="Catalog rooms, likeliest first">
    <small>"Likeliest first"</small>
    for candidate in review.candidates key candidate.room.id {
      room = candidate.room
      <button
        class="small"
        data-verdict={candidate.found.name}
        aria-label="{room.name}: {candidate.found.label}"
        aria-pressed={room.id == shown.room.id}
        on.click={cursor.pick_room(room.id)}
      >
        <VerdictIcon verdict={candidate.found}/>{room.name}
      </button>
    }
    <button
      class="small"
      aria-label="Add a room like this offer"
      data-tip="Add a room like this offer"
      on.click={cursor.add_room_like_offer()}
    >
      <Icon name={icons.plus}/>
    </button>
  </div>
}

pub view Comparison(review: Review, candidate: Candidate) {
  promises = candidate.room.promises
  asked =
    Aspect.all.filter(aspect => compare.promise_for(review.facts, promises, aspect) is not none)

  <section class="comparison" aria-label="Comparison">
    <div class="sides">
      <figure>
        <figcaption><small>"The offer from"</small> <b>{review.offer.supplier}</b></figcaption>
        <Picture facts={review.facts} asked={asked} label="The offer"/>
      </figure>
      <div class="seal" data-verdict={candidate.found.name}>
        <span><VerdictIcon verdict={candidate.found}/></span>
        "Looks {candidate.found.name}"
      </div>
      <figure>
        <figcaption><small>"Our catalog's"</small> <b>{candidate.room.name}</b></figcaption>
        <Picture facts={Facts { terms: promises }} label="The catalog room"/>
      </figure>
    </div>
    <ul>
      for aspect in Aspect.all {
        <AspectRow review={review} candidate={candidate} aspect={aspect}/>
      }
    </ul>
  </section>
}

view AspectRow(review: Review, candidate: Candidate, aspect: Aspect) {
  outcome = compare.outcome(review.facts, candidate.room.promises, aspect)
  promise = compare.promise_for(review.facts, candidate.room.promises, aspect)

  <li data-outcome={outcome.name} data-aspect={aspect.name}>
    <span class="aspect"><AspectIcon aspect={aspect}/>{aspect.label}</span>
    <div class="offer-side">
      <span
        class="offered"
        class.silent={compare.stated(review.facts, aspect) is :nothing | :in_doubt(_)}
      >
        {wording.offered(review.facts, aspect)}
      </span>
      if terms.term_for(review.offer.answers, aspect) is not none {
        <button
          class="small ghost"
          aria-label="Remove the answer: {aspect.label}"
          data-tip="Remove this answer"
          on.click={cursor.drop_answer(aspect)}
        >
          "Supplier's answer"<Icon name={icons.x}/>
        </button>
      } else if outcome.is_open() {
        <AnswerMenu aspect={aspect} about="this offer" on.answer={cursor.record_answer(value)}/>
      }
    </div>
    <span class="outcome">
      if outcome != :not_promised { {outcome.label} }
    </span>
    <span class="promised" class.silent={promise is none}>
      {wording.promised(review.facts, candidate.room.promises, aspect)}
    </span>
  </li>
}
