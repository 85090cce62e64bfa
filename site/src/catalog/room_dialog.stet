// The dialog for adding a room to the catalog, or changing what one promises.
import widgets/dialog
import ../parts/name_field { NameField }
import ../parts/picture { Picture }
import ../rules/desk { Room, RoomDraft, RoomProblem }
import ../rules/facts { Facts }
import ../rules/terms { Aspect, Term, Terms }
import ../state
import ./editing

table explain(problem: RoomProblem) -> Str {
  :no_hotel    => "Say which hotel the room is in."
  :no_name     => "Give the room a name."
  :name_taken  => "This hotel already has a room with that name."
  :no_promises => "Choose at least one promise, or any offer at all could be sold as this room."
  :gone        => "This room has been removed in another tab."
  :changed     => "This room has been changed in another tab. Cancel, and open it again."
}

pub view RoomDialog(start: RoomDraft) {
  var draft = start
  var problem: RoomProblem? = none

  fn submit() {
    editing.save(@draft) catch refusal { @problem = refusal }
  }

  fn remove(room: Room) {
    editing.remove(room) catch refusal { @problem = refusal }
  }

  title = if start.was is none { "Add a room" } else { "Change {start.name}" }

  <dialog.AlertDialog class="form-dialog" aria-label={title} on.close={editing.end()}>
    <form on.submit={submit()} on.input={@problem = none}>
      <h2>{title}</h2>
      <div class="pair">
        if start.was is none {
          <NameField label="Hotel" name={edit @draft.hotel} known={state.desk.hotels()}/>
        } else {
          <label>"Hotel" <input disabled value={start.hotel}/></label>
        }
        <label>"Room name" <input autofocus value={edit @draft.name}/></label>
      </div>
      <Picture facts={Facts { terms: @draft.promises }} label="What the room promises"/>
      <div class="pair">
        for aspect in Aspect.all {
          <PromiseField aspect={aspect} promises={edit @draft.promises}/>
        }
      </div>
      if @problem is some(refusal) {
        <p class="alert danger" role="alert">{explain(refusal)}</p>
      }
      <footer>
        if start.was is some(room) {
          <button type="button" class="ghost destroy" on.click={remove(room)}>
            "Remove the room"
          </button>
        }
        <button type="button" on.click={editing.end()}>"Cancel"</button>
        <button class="primary">"Save"</button>
      </footer>
    </form>
  </dialog.AlertDialog>
}

view PromiseField(aspect: Aspect, edit promises: Terms) {
  fn choose(name: Str) {
    @promises = match Term.from_name(name) {
      some(term) => terms.with_term(@promises, term)
      none => terms.without(@promises, aspect)
    }
  }

  <label>
    {aspect.label}
    <select value={Text(terms.term_for(@promises, aspect)?.name else "")} on.change={choose(value)}>
      <option value="">"No promise"</option>
      for term in aspect.terms() { <option value={term.name}>{term.label}</option> }
    </select>
  </label>
}
