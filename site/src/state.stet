// The desk, which is saved in the browser, and all that follows from it.
import storage
import extra/undo
import ./rules/desk { Desk }
import ./rules/review
import ./rules/sample

var history = undo.History<Desk>.new(max_steps: 100)

// Undo would erase another tab's work, so it starts over when there is any.
live store =
  storage.slot("desk", sample.sample_desk(), area: :unsent, on.outside_change: @history.clear())

pub live desk = @store.value
pub live reviews = review.reviews(@desk)
pub live is_unreadable = @store.is_unreadable
pub live can_undo = @history.can_undo()
pub live can_redo = @history.can_redo()

pub fn decided_ids() -> Set<Int> {
  Set.of(@reviews.filter(review => not review.is_waiting()).map(review => review.offer.id))
}

// Saves a change, as one step for Undo. If it fails, nothing is saved.
pub fn change<R: Owned, E>(make_change: pure fn(edit Desk) -> R fails E) -> R fails E {
  (before, result) = @store.change(desk => {
    unchanged = copy desk
    (unchanged, make_change(edit desk))
  })

  if before != @desk { @history.record(before) }
  result
}

pub fn undo() {
  var restored = copy @desk
  if @history.undo(edit restored) { @store.set(restored) }
}

pub fn redo() {
  var restored = copy @desk
  if @history.redo(edit restored) { @store.set(restored) }
}
