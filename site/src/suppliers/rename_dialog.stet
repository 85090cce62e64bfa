// The dialog for giving one of the desk's suppliers a new name.
import widgets/dialog
import widgets/toasts
import ../rules/desk { RenameProblem }
import ../state

pub var is_open = false

pub fn open() { @is_open = true }

pub fn save(supplier: Str, typed: Str) {
  name = state.change(desk => desk.rename_supplier(supplier, typed))
  toasts.show("Renamed {supplier} to {name}.", kind: :success)
  @is_open = false
}

table explain(problem: RenameProblem) -> Str {
  :gone       => "This supplier has been renamed or removed in another tab. Cancel, and open this again."
  :no_name    => "A name is needed."
  :same_name  => "That's already this supplier's name."
  :name_taken => "Another supplier has that name, and two suppliers can't be merged."
}

pub view RenameDialog() {
  // The list stays as it was opened, so that another tab can't change which supplier is picked.
  var suppliers = state.desk.suppliers()
  var supplier: Text = @suppliers.first() else ""
  var typed = ""
  var problem: RenameProblem? = none

  fn submit() {
    save(copy @supplier, copy @typed) catch refusal { @problem = refusal }
  }

  <dialog.AlertDialog
    class="form-dialog"
    aria-label="Rename a supplier"
    on.close={@is_open = false}
  >
    <form on.submit={submit()} on.input={@problem = none}>
      <h2>"Rename a supplier"</h2>
      <p>"Its offers, lessons, answers, verdicts and notes all go with it."</p>
      <div class="pair">
        <label>
          "Supplier"
          <select autofocus value={edit @supplier}>
            for name in @suppliers { <option value={name}>{name}</option> }
          </select>
        </label>
        <label>"New name" <input autocomplete="off" value={edit @typed}/></label>
      </div>
      if @problem is some(refusal) {
        <p class="alert danger" role="alert">{explain(refusal)}</p>
      }
      <footer>
        <button type="button" on.click={@is_open = false}>"Cancel"</button>
        <button class="primary">"Rename"</button>
      </footer>
    </form>
  </dialog.AlertDialog>
}
