// The screen with the mapping table.
import browser
import icons { Icon }
import extra/data_table { DataTable }
import ../parts/marks { StatusBadge, VerdictIcon }
import ../queue/cursor
import ../rules/compare { Verdict }
import ../rules/mapping_table { Row }
import ../state
import ../suppliers/filter { FollowRenames }

// Excel only reads a file as UTF-8 if it begins with a byte-order mark.
fn download(rows: [Row]) {
  Files.download(File(["\u{feff}{mapping_table.to_csv(rows)}"], "room-mappings.csv"))
}

pub view Mappings() {
  live rows = mapping_table.rows(state.desk)
  live columns = [
    data_table.column("description", "Offer", cell_class: "wrap", also_shows: ["code"]),
    data_table.column("supplier", "Supplier", filter: true),
    data_table.column("hotel", "Hotel", filter: true),
    data_table.column("verdict", "Verdict", filter: true),
    data_table.column("sold_as", "Sell as", cell_class: "wrap", also_shows: ["upgrades", "note"]),
  ]
  live table = data_table.table(@rows, row => "{row.offer_id}", @columns, default_sort: "sold_as")

  <section class="screen">
    <header>
      <hgroup>
        <h2>"Mapping table"</h2>
        <p>"Each line runs one way: the offer may be sold as the room."</p>
      </hgroup>
      <button
        class="primary"
        disabled={@table.total == 0}
        on.click={download(@table.matching_rows())}
      >
        <Icon name={icons.download}/>"Download {(@table.total else 0).with_noun("row", "rows")}"
      </button>
    </header>
    <Tally/>
    <FollowRenames table={@table}/>
    <div class="sheet">
      <DataTable table={@table} label="Mappings" empty="There are no offers yet.">
        view cell(row, field) {
          match field {
            "description" => <OfferCell row={row}/>
            "verdict" => <VerdictCell offer_id={row.offer_id}/>
            "sold_as" => <RoomCell row={row}/>
            else => "{@table.cell_text(row, field)}"
          }
        }
      </DataTable>
    </div>
  </section>
}

view Tally() {
  <dl class="tally">
    for verdict in Verdict.all {
      <div data-verdict={verdict.name}>
        <dt><VerdictIcon verdict={verdict}/>{verdict.label}</dt>
        <dd>{state.reviews.count(review => review.verdict() == verdict)}</dd>
      </div>
    }
    <div><dt><Icon name={icons.inbox}/>"Waiting"</dt><dd>{cursor.waiting.size}</dd></div>
  </dl>
}

view OfferCell(row: Row) {
  <button class="link" on.click={cursor.open(row.offer_id)}><code>{row.description}</code></button>
  <small>{row.code}</small>
}

view VerdictCell(offer_id: Int) {
  if state.reviews.first_where(review => review.offer.id == offer_id) is some(review) {
    <StatusBadge status={review.status}/>
  }
}

view RoomCell(row: Row) {
  if row.sold_as is some(name) {
    <b class="sold-as">{name}</b>
    if row.upgrades != "" {
      <small class="upgrades">"The guest gets {row.upgrades}"</small>
    }
  } else {
    <span class="muted">"Not mapped"</span>
  }
  if row.note != "" { <small>"Note: {row.note}"</small> }
}
