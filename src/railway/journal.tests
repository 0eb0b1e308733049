// It leaves at 100, stops at the second place from 110 to 112, and arrives at 120.
fn journal() -> Journal {
  Journal.new([
    Call { place: 0, arrives: 100, departs: 100 },
    Call { place: 1, arrives: 110, departs: 112 },
    Call { place: 2, arrives: 120, departs: 120 },
  ])
}

test "a train that nothing holds keeps its booked times" {
  var run = journal()
  for _ in 0..2 { run.advance(0) }
  expect run.is_on_last_call() and run.actual == run.booked and run.delays.is_empty()
}

test "each delay has its minutes, its place and its cause" {
  var run = journal()
  for _ in 0..3 { run.hold(1, :single_track(7)) }
  run.hold(1, :single_track(8))
  run.advance(0)
  run.hold(2, :single_track(8))
  run.advance(20)
  expect run.delays == [
    Delay { from: 100, until: 103, place: 0, cause: :single_track(7) },
    Delay { from: 103, until: 104, place: 0, cause: :single_track(8) },
    Delay { from: 116, until: 118, place: 1, cause: :single_track(8) },
    Delay { from: 122, until: 142, place: 1, cause: :breakdown },
  ]

  expect run.actual[1] == Call { place: 1, arrives: 114, departs: 118 }
  expect run.current().arrives == 146 and run.minutes_late() == 26
}
