// The dialog for adding a supplier's offers to the queue.
import icons { Icon }
import uploads
import widgets/dialog
import widgets/toasts
import ../parts/name_field { NameField }
import ../queue/cursor
import ../rules/intake
import ../rules/sheet { Column, Sheet }
import ../rules/wording
import ../state

pub var is_open = false

pub fn open() { @is_open = true }

pub view OffersDialog() {
  var supplier = ""
  var hotel = ""
  var text = ""
  var problem: Text? = none

  action open_file(file: File) {
    restart if running

    if await Files.read_text(file) is some(contents) {
      // The field shows a lone CR as the end of a line, so it has to be read as one.
      (@text, @problem) = (contents.replace("\r\n", "\n").replace("\r", "\n"), none)
    } else {
      @problem = "That file isn't UTF-8 text. Save it as “CSV UTF-8”, or paste its cells."
    }
  }

  action submit() {
    skip if running

    {
      parsed = sheet.parse(@text, @supplier, @hotel)
      if parsed.odd_code is some(code) and not await agrees_to_codes(code) { return }
      if parsed.left_out.is_empty() or await agrees_to_leave_out(parsed.left_out) {
        add_offers(parsed)
      }
    } catch refusal {
      @problem = refusal.sentence()
    }
  }

  <dialog.AlertDialog class="form-dialog" aria-label="New offers" on.close={@is_open = false}>
    <form on.submit={submit()} on.input={@problem = none}>
      <h2>"New offers"</h2>
      <div class="pair">
        <NameField label="Supplier" name={edit @supplier} known={state.desk.suppliers()}/>
        <NameField label="Hotel" name={edit @hotel} known={state.desk.hotels()}/>
      </div>
      <uploads.DropZone class="field" on.files={if value.first() is some(file) { open_file(file) }}>
        <label for="descriptions">"Descriptions"</label>
        <textarea
          id="descriptions"
          placeholder="DBL DLX SV BB"
          spellcheck="false"
          value={edit @text}
        ></textarea>
        <small>
          "One to a line, with a code and a tab in front if it has one. Or drop a CSV file that has "
          "a Description column. It can have Code, Supplier and Hotel columns too."
        </small>
      </uploads.DropZone>
      if @problem is some(sentence) { <p class="alert danger" role="alert">{sentence}</p> }
      <footer>
        <uploads.FileButton
          class="ghost choose"
          accept=".csv,.tsv,.txt"
          multiple={false}
          on.files={if value.first() is some(file) { open_file(file) }}
        >
          <Icon name={icons.file_up}/>"Open a file"
        </uploads.FileButton>
        <button type="button" on.click={@is_open = false}>"Cancel"</button>
        <button class="primary">"Add to the queue"</button>
      </footer>
    </form>
  </dialog.AlertDialog>
}

const advice = "If there's anything there that the guest should know, move it into the description."

fn agrees_to_leave_out(columns: [Column]) -> Bool {
  claim if result {
    any dialog.confirm(detail: asked) returned true {
      every column in columns { asked.contains(column.label()) }
    }
  }

  named = wording.in_a_row(columns.map(column => column.label()))
  await dialog.confirm(
    "Leave out {columns.size.with_noun("column", "columns")}?",
    detail: "The page doesn't read {named}. {advice}",
    accept: "Add anyway",
    decline: "Go back",
    is_destructive: true,
  )
}

fn agrees_to_codes(example: Str) -> Bool {
  claim if result {
    any dialog.confirm(detail: asked) returned true { asked.contains(example) }
  }

  warning = "Codes aren't read, and a first cell such as “{example}” is taken for one."
  await dialog.confirm(
    "Take the first cells as codes?",
    detail: "{warning} {advice}",
    accept: "Add anyway",
    decline: "Go back",
    is_destructive: true,
  )
}

pub fn add_offers(parsed: Sheet) {
  receipt = state.change(desk => intake.receive(edit desk, parsed))
  toasts.show(receipt.sentence(), kind: :success)
  if receipt.first_id is some(id) { cursor.open(id) }
  @is_open = false
}
