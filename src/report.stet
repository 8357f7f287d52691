// The text that the commands print.
import unicode
import ./definition { Definition }

// A table of each status's meaning, and of its combination with every other.
pub fn combinations(statuses: Definition) -> Text {
  count = statuses.order.count()
  var rows: List<List<Text>> = [["status", "means", "with:"]]
  rows[0].extend(statuses.names.all)
  for a in 0..count {
    var row: List<Text> = [statuses.name(a), statuses.meaning(a).name, ""]
    for b in 0..count { row.push(statuses.name(statuses.order.combine(a, b))) }
    rows.push(row)
  }

  "Every pair of statuses has one combination.\n\n" + unicode.format_table(rows, [])
}
