// Keeps a table's Supplier filter on the same suppliers when one is renamed.
import fields
import extra/data_table
import ../state

// It goes by the desk's list of suppliers, so that it follows Undo and other tabs too.
pub view FollowRenames<T: fields.Fields + Owned + Copy>(table: data_table.table<T>) {
  live suppliers = state.desk.suppliers()
  var seen = @suppliers

  task follow {
    restart on @suppliers

    change = renamed(@seen, @suppliers)
    @seen = @suppliers
    (from, to) = change else return
    query = table.shown_query
    if query.filter_values("supplier").has(from) {
      table.show(query.with_filter("supplier", from, false).with_filter("supplier", to, true))
    }
  }
}

// A rename changes one name in the list, and moves none.
fn renamed(before: [Text], after: [Text]) -> (Text, Text)? {
  if before.size != after.size { return none }
  var changes = List<(Text, Text)>()
  for at, name in before {
    if name != after[at] { changes.push((name, after[at])) }
  }

  if changes is [only] { only } else { none }
}

expect renamed(["Ana", "Bo"], ["Ana", "BO"]) == ("Bo", "BO")
expect renamed(["Ana", "Bo"], ["Bo", "Ana"]) is none and renamed(["Ana", "Bo"], ["Bo"]) is none
