import ./line { the_hills }

fn leaving_at(times: [DepartureTime], stops: List<Stop> = []) -> Timetable {
  Timetable { departures: times.map(at => Departure { at, stops }) }
}

test "a train runs up and then back, and each stop adds its minutes" {
  paths = leaving_at([360, 480], [Stop { place: 2, minutes: 3 }]).paths(the_hills, :local)
  expect paths.map(path => (path.heading, path.departs(), path.arrives()))
    == [(Heading.up, 360, 405), (Heading.down, 480, 525)]
  expect paths[0].calls[2] == Call { place: 2, arrives: 370, departs: 373 }
  expect paths[1].calls[1] == Call { place: 7, arrives: 488, departs: 488 }
}

test "the time between two places is rounded up to a minute" {
  expect leaving_at([0]).paths(the_hills, :express)[0].calls[1].arrives == 4
  expect leaving_at([0]).paths(the_hills, :goods)[0].calls[1].arrives == 8
}

test "a train needs ten minutes to turn round" {
  expect leaving_at([0, 52]).check(the_hills, :local) succeeds
  expect leaving_at([0, 51]).check(the_hills, :local) fails e and e.client_code() == "too_soon"
  expect leaving_at([500, 0]).check(the_hills, :local) fails e and e.client_code() == "too_soon"
}

test "a stop can't be at a yard, or be given twice" {
  stops = each([Stop { place: 0, minutes: 1 }], [Stop { place: 8, minutes: 1 }])
  expect leaving_at([0], copy stops[..]).check(the_hills, :local) fails e and e.status == 400

  twice = [Stop { place: 1, minutes: 1 }, Stop { place: 1, minutes: 2 }]
  expect leaving_at([0], twice).check(the_hills, :local) fails e and e.status == 400
}

test parse_clock {
  "00:00"    => 0
  "23:59"    => 1_439
  "24:00"    => none
  "6:30"     => none
  "06:30:15" => none
}

test "a time reads back" (at: DepartureTime) { expect parse_clock(clock(at)) == at }

expect clock(1_455) == "24:15"
