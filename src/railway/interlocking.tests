fn signals_with(sidings: List<Int>, trains: [(Int, Heading)]) -> Interlocking {
  var signals = Interlocking.new(sidings)
  for (metres, heading) in trains { signals.add_train(metres, heading) }
  signals
}

// Takes a train to its next waiting place, and returns that.
fn Interlocking.move(edit self, train: Int) -> Int {
  expect @release(train) is none
  @arrive(train)
  @trains[train].to
}

test "two trains meet at a siding" {
  var signals = signals_with([0, 100, 0], [(100, :up), (100, :down)])
  expect signals.release(0) is none and signals.release(1) is none
  signals.arrive(0)
  expect signals.release(0) == :single_track(1)
  signals.arrive(1)
  expect signals.move(0) == 2 and signals.move(1) == 0
}

test "a place with no siding doesn't split the single track" {
  var signals = signals_with([0, 0, 0], [(40, :up), (40, :up)])
  expect signals.release(0) is none
  signals.pass(0, 1)
  expect signals.release(1) == :single_track(0)
}

test "a long train runs through a short siding, past a train that waits there" {
  var signals = signals_with([0, 100, 0], [(120, :up), (100, :down)])
  expect signals.move(1) == 1
  expect signals.release(0) is none and signals.trains[0].to == 2
  expect signals.release(1) == :single_track(0)
  signals.pass(0, 1)
  expect signals.release(1) is none
}

test "no train enters a place whose tracks are both taken" {
  var signals = signals_with([0, 100, 0], [(40, :down), (40, :up), (40, :up), (600, :up)])
  expect signals.move(0) == 1 and signals.move(1) == 1
  expect signals.release(2) == :no_room(1) and signals.release(3) == :no_room(1)
}

test "a train is held back if it would leave four trains face to face" {
  var signals = signals_with([0, 100, 100, 0], [(40, :up), (40, :up), (40, :down), (40, :down)])
  expect signals.move(0) == 1 and signals.move(1) == 1 and signals.move(2) == 2
  expect signals.release(3) == :would_lock(2)
  expect signals.move(0) == 2 and signals.move(2) == 1 and signals.move(3) == 2
}
