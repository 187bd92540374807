// In quarters of a page, so that times are often equal, or at a page's edge.
type Quarters = Int where -4 <= it <= 16
type Step = add(List<Quarters>) | pop_before(Quarters)

test "it gives what a plain list would, wherever the items are kept" (steps: List<Step>) {
  var agenda = Agenda<Int>(each(0, 3, 256)), plain = List<(Duration, Int)>(), count = 0
  for step in steps {
    match step {
      :add(times) => for quarters in times {
        agenda.add(page_time / 4 * quarters, count)
        plain.push((page_time / 4 * quarters, count))
        count += 1
      }
      :pop_before(quarters) => {
        limit = page_time / 4 * quarters
        first = plain.filter(((time, _)) => time < limit).min()
        expect agenda.pop_before(limit).map(due => (due.time, due.item)) == first
        plain.retain(other => other != first)
      }
    }
  }

  for (_, item) in plain.sorted() { expect agenda.pop_before(1s)?.item == item }
  expect agenda.pop_before(1s) is none
}
