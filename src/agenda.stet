// Things that are due at given times. Of those that are due together, the first added comes first.
//
// One heap would do, but a long one is slow, and gets slower for each item as it grows. So most of
// a long agenda is kept in pages, each for a short stretch of time, and sorted when its turn comes.

const page_time = 1ms

pub data Due<T> { time: Duration, sequence: Size, item: T }

fn is_sooner<T>(a: Due<T>, b: Due<T>) -> Bool { (a.time, a.sequence) < (b.time, b.sequence) }

pub type Agenda<T> {
  pub readonly heap: Heap<Due<T>> = Heap(),
  pub readonly open_page: List<Due<T>> = [],  // The soonest is last.
  pub readonly later_pages: Map<Int, List<Due<T>>> = Map(),
  pub readonly added_count: Size = 0,
  // All that has ever been added, in order. This takes no memory.
  pub readonly added: ProofOnly<List<T>> = proof_only([]),
  page_numbers: Heap<Int> = Heap(),  // The keys of `later_pages`.
  open_page_end: Duration = 0s,
  short_size: Size,
}
  claim @added_count == @added.size
  claim every due in @heap.items() { is_among(due, @added) }
  claim every due in @open_page { is_among(due, @added) }
  claim every _, page in @later_pages {
    every due in page { is_among(due, @added) }
  }

spec fn is_among<T>(due: Due<T>, added: [T]) -> Bool {
  due.sequence < added.size and identical(added[due.sequence], due.item)
}

// An agenda of up to `short_size` items has no pages, which would cost more than they saved.
pub fn Agenda.new<T>(short_size: Size = 256) -> Agenda<T> {
  claim result.added.is_empty()

  Agenda { short_size }
}

pub fn Agenda.add(edit self, time: Duration, take item: T) {
  claim identical(@added[..], old @added + [old item])

  @added = proof_only(@added + [item])
  due = Due { time, sequence: @added_count, item }
  @added_count += 1
  if @heap.size < @short_size or time < @open_page_end {
    @heap.push(due, is_sooner)
  } else {
    number = time / page_time
    edit page = @later_pages.get_or_insert(number, [])
    if page.is_empty() { @page_numbers.push(number, (a, b) => a < b) }
    page.push(due)
  }
}

// Removes and returns whatever is due first, if that's before `limit`.
pub fn Agenda.pop_before(edit self, limit: Duration) -> Due<T>? {
  claim identical(@added, old @added)
  claim if result is some(due) { is_among(due, @added) }

  // If a page were opened early, all that was added until its time would have to go in the heap.
  if @open_page.is_empty() and @page_numbers.peek() is some(number) {
    if page_time * number <= min(limit, @heap.peek()?.time else limit) { @turn_page() }
  }

  if @open_page.last() is some(next) and not (@heap.peek() is some(top) and is_sooner(top, next)) {
    return if next.time < limit { @open_page.pop() } else { none }
  }

  if @heap.peek() is some(top) and top.time < limit { @heap.pop(is_sooner) } else { none }
}

// An item that's about this many turns away, if the agenda is long enough to know of one.
pub fn Agenda.upcoming(self, turns: Size) -> read T? {
  @open_page.get(@open_page.size - turns)?.item
}

fn Agenda.turn_page(edit self) {
  number = @page_numbers.pop((a, b) => a < b) else panic("there's a later page")
  var page = @later_pages.swap_remove(number) else panic("each number has a page")
  page.sort_by_int(due => due.time.micros())
  page.reverse()
  @open_page = page
  @open_page_end = page_time * (number + 1)
}
