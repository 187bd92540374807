fn carry_many(faults: Faults) -> List<List<Duration>> {
  var network = Network(faults, random.new(1))
  List.filled_by(1000, _ => network.carry())
}

const sound = Faults { delay: 10ms, loss: 0, repeat: 0, late: 0 }

expect carry_many(sound).all(copies => copies is [time] and 5ms <= time <= 15ms)
expect carry_many(Faults { ..sound, loss: 100 }).all(copies => copies.is_empty())
expect carry_many(Faults { ..sound, repeat: 100 }).all(copies => copies.size == 2)
expect 250 < carry_many(Faults { ..sound, loss: 30 }).count(copies => copies.is_empty()) < 350
expect 250 < carry_many(Faults { ..sound, late: 30 }).count(copies => copies[0] > 15ms) < 350
