import ./morning { mornings }
import ./variations { Change, varied }

test "each thing has one row, and each row adds up the rows below it" (changes: List<Change>) {
  trek = varied(changes)
  for morning in mornings(trek) {
    rows = outline(trek, morning)
    for id, _ in trek.items { expect rows.count(row => row.subject == :item(id)) == 1 }
    for index, row in rows {
      var total = 0
      if row.subject is :item(id) {
        total += morning.grams_at(id, morning.loading_time(morning.day.carrier_of(id)))
      }

      for below in rows[index + 1..] {
        if below.depth <= row.depth { break }
        if below.depth == row.depth + 1 { total += below.grams }
      }

      expect row.grams == total
    }
  }
}
