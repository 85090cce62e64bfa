// The screen that lists the abbreviations: those to teach, those taught, and the standard ones.
import extra/data_table { DataTable }
import ../rules/vocabulary { Entry }
import ../state
import ../suppliers/filter { FollowRenames }
import ./teaching

pub view Abbreviations() {
  live entries = vocabulary.entries(state.desk, state.reviews)
  live columns = [
    data_table.column("phrase", "Abbreviation", cell_class: "wrap"),
    data_table.column("supplier", "Supplier", filter: true),
    data_table.column("meaning", "Meaning", cell_class: "wrap"),
    data_table.column("offers", "Offers"),
    data_table.actions_column("Actions", width: 110),
  ]
  live table =
    data_table.table(@entries, entry => "{entry.phrase}|{entry.supplier else ""}", @columns)

  <section class="screen">
    <header>
      <hgroup>
        <h2>"Abbreviations"</h2>
        <p>
          "What you teach for a supplier comes before the standard glossary, and applies to them alone."
        </p>
      </hgroup>
    </header>
    <FollowRenames table={@table}/>
    <div class="sheet">
      <DataTable table={@table} label="Abbreviations">
        view cell(entry, field) {
          match field {
            "phrase" => <b><code>{entry.phrase}</code></b>
            "supplier" if entry.supplier is none => <span class="muted">"Any supplier"</span>
            "meaning" if entry.meaning is none => <span class="badge warning">
              "Not understood"
            </span>
            "meaning" if entry.hides_guests => {
              "{@table.cell_text(entry, field)} "
              <span class="badge warning">"Hides guests"</span>
              <small class="muted">"Its words name a party. Forget it to have them read."</small>
            }
            "actions" => <TeachButton entry={entry}/>
            else => "{@table.cell_text(entry, field)}"
          }
        }
      </DataTable>
    </div>
  </section>
}

view TeachButton(entry: Entry) {
  supplier = entry.supplier else return
  verb = if entry.meaning is none { "Teach" } else { "Change" }

  <button
    class="small"
    aria-label="{verb} {entry.phrase} for {supplier}"
    on.click={teaching.begin_with_phrase(supplier, entry.phrase)}
  >
    {verb}
  </button>
}
