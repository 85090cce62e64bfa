// What a lesson does to a supplier's offers, so that an agent can see that before they teach it.
import ./desk { Desk }
import ./review { Review }

pub data Effect { before: Review, after: Review }

// The offers that the two desks read differently. The desks differ only in what `supplier` has been
// taught.
pub fn effects(before: Desk, after: Desk, supplier: Str) -> List<Effect> {
  before.offers
    .filter(
      offer => offer.supplier == supplier
        and before.read(supplier, offer.text) != after.read(supplier, offer.text)
    )
    .map(offer => Effect { before: Review(before, offer), after: Review(after, offer) })
}

pub fn Effect.reopens(self) -> Bool { not @before.is_waiting() and @after.is_waiting() }

pub fn Effect.restores(self) -> Bool { @before.is_waiting() and not @after.is_waiting() }

pub fn Effect.withdraws_mapping(self) -> Bool {
  @before.sold_as() is not none and @after.sold_as() is none
}

pub fn Effect.sentence(self) -> Text {
  if @before.sold_as() is some(room) and @withdraws_mapping() {
    return "Its mapping to {room.name} is withdrawn"
  }

  if @reopens() { return "Reopened. {@outlook()}" }
  if @restores() { return "Its earlier verdict holds again" }
  if @after.is_waiting() { @outlook() } else { "Its verdict stands" }
}

fn Effect.outlook(self) -> Text {
  likeliest = @after.shown() else return "Its hotel has no rooms yet"
  "Looks {likeliest.found.name} beside {likeliest.room.name}"
}

pub fn summary(effects: [Effect]) -> Text {
  var text = "Rechecked {effects.size.with_noun("offer", "offers")}"
  (reopened, restored) = (effects.count(it => it.reopens()), effects.count(it => it.restores()))
  if reopened > 0 {
    text += ", reopened {reopened.with_noun("verdict", "verdicts")}"
  }

  if restored > 0 {
    text += ", restored {restored.with_noun("verdict", "verdicts")}"
  }

  "{text}."
}
