// What the page finds, and the buttons with which an agent gives a verdict.
import ../parts/marks { StatusBadge, VerdictIcon }
import ../rules/compare { Verdict }
import ../rules/desk
import ../rules/review { Candidate, Review }
import ../rules/wording
import ./cursor

pub view Standing(review: Review) {
  if review.status == :open { return }
  <p class="standing">
    <StatusBadge status={review.status}/>
    <span class="said">{wording.standing(review.status)}</span>
    <button class="link" on.click={cursor.unmark()}>"Clear the verdict"</button>
  </p>
}

pub view VerdictBar(review: Review, candidate: Candidate) {
  <footer data-verdict={candidate.found.name}>
    <p class="reason">
      <span>{wording.reason(review.facts, candidate)}</span>
      if not candidate.found.is_mapping and review.best_fit() is some(fit) {
        " "
        <button class="link" on.click={cursor.pick_room(fit.room.id)}>
          "It can be sold as {fit.room.name}"
        </button>
      }
    </p>
    <div class="verdicts">
      for verdict in Verdict.all {
        <VerdictButton verdict={verdict} found={candidate.found}/>
      }
      <input
        aria-label="Note"
        placeholder="A note. With Unclear, it's a question."
        value={cursor.note}
        on.input={cursor.set_note(value)}
      />
    </div>
  </footer>
}

// The second click of a double click would land on the next offer, unseen, so it's ignored.
view VerdictButton(verdict: Verdict, found: Verdict) {
  <button
    class.found={verdict == found}
    data-verdict={verdict.name}
    aria-label={verdict.label}
    disabled={not desk.may_mark(verdict, found)}
    on.click={if event.click_count < 2 { cursor.mark(verdict) }}
  >
    <VerdictIcon verdict={verdict}/>
    {verdict.label}
    <kbd class="wide-only">{verdict.label.first_bytes(1)}</kbd>
  </button>
}
