import ./messages { Order }
import ./samples

fn order(piece: Size, rows: Str) -> Order { Order { piece, rows: Frozen.of(samples.of(rows)) } }

fn reminder(piece: Size) -> Order { Order { piece, rows: none } }

fn request(round: Size, input: Str, orders: List<Order>, settled: List<Size> = []) -> Request {
  Request { round, input: Frozen.of(samples.of(input)), orders, settled }
}

fn answer(round: Size, piece: Size, values: Str) -> Answer {
  Answer { round, piece, values: Frozen.of(samples.of(values)) }
}

test "it multiplies its pieces in order, once each" {
  var worker = Worker()
  first = request(0, "10\n1", [order(4, "1 2"), order(2, "3 4")])
  expect worker.receive(first) == [:holding([4, 2])]
  expect worker.receive(first) == [:holding([4, 2])]
  expect worker.finish_task() == answer(0, 4, "12")
  expect worker.finish_task() == answer(0, 2, "34")
  expect worker.task() is none
}

test "if it's asked again, it repeats its answer without redoing the work" {
  var worker = Worker()
  _ = worker.receive(request(0, "5", [order(0, "3")]))
  _ = worker.finish_task()
  expect worker.receive(request(0, "5", [reminder(0)]))
    == [:holding([0]), :answer(answer(0, 0, "15"))]
  expect worker.task() is none
}

test "a later round replaces this one, and a late request doesn't bring it back" {
  var worker = Worker()
  late = request(0, "5", [order(0, "3"), order(1, "4")])
  _ = worker.receive(late)
  _ = worker.finish_task()
  expect worker.receive(request(1, "7", [reminder(0)])) == [:holding([0, 1])]
  expect worker.receive(late) == [:holding([0, 1])]
  expect worker.finish_task() == answer(1, 0, "21")
  expect worker.task() is none
}

test "it doesn't start on a piece whose rows it lacks" {
  var worker = Worker()
  expect worker.receive(request(0, "5", [reminder(3)])) == [:holding([])]
  expect worker.task() is none
}

// Returns the pieces that it multiplies before it's idle.
fn Worker.finish_all(edit self) -> List<Size> {
  var pieces = List<Size>()
  while @task() is not none { pieces.push(@finish_task().piece) }
  pieces
}

test "it finishes a settled piece that it has begun, and drops one that it hasn't" {
  var worker = Worker()
  _ = worker.receive(request(0, "5", [order(0, "3"), order(1, "4"), order(2, "6")]))
  _ = worker.receive(request(0, "5", [reminder(2)], settled: [0, 1]))
  expect worker.finish_all() == [0, 2]
}

test "an overtaken request neither brings back a settled piece nor drops a newer one" {
  var worker = Worker()
  _ = worker.receive(request(0, "5", [order(1, "4"), order(2, "6")], settled: [0]))
  _ = worker.receive(request(0, "5", [order(0, "3")]))
  expect worker.finish_all() == [1, 2]
}

test "what was settled in one round isn't in the next, even if the news comes again" {
  var worker = Worker()
  late = request(0, "5", [], settled: [0, 1])
  _ = worker.receive(late)
  _ = worker.receive(request(1, "7", [order(0, "3"), order(1, "4")]))
  _ = worker.receive(late)
  expect worker.finish_all() == [0, 1]
}
