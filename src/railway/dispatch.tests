import ./line { Metres, Place }
import ./stock { Kind, Wagons }
import ./timetable { Departure, DepartureTime, Stop }

// A line with a place every 10 km, which a local train takes 10 minutes over.
fn line_with(sidings: [Metres]) -> Line {
  all: List<Metres> = [[0], copy sidings, [0]].flat_map(part => part)
  List.filled_by(all.size, i => Place { name: "Place {i}", km: i * 10, siding: all[i] })
}

fn service(
  train: Int,
  heading: Heading,
  times: [DepartureTime],
  kind: Kind = :local,
  wagons: Wagons = 4,
  stops: List<Stop> = [],
) -> Service {
  departures = times.map(at => Departure { at, stops })
  Service { train, stock: Stock { kind, wagons }, timetable: Timetable { heading, departures } }
}

fn calm_day(places: Line, services: [Service]) -> List<Run> {
  run_day(places, services, Orders { breakdown_percent: 0, seed: 0 }, 1)
}

// Each delay of the day, as the train that lost the time, the place, the minutes and the cause.
fn delays_of(runs: [Run]) -> List<(Int, Int, Int, Cause)> {
  runs.flat_map(
    run => run.delays.map(delay => (run.train, delay.place, delay.minutes(), delay.cause))
  )
}

test "a train with the line to itself keeps its times" {
  runs = calm_day(line_with([0, 100]), [service(1, :up, [0, 40]), service(2, :up, [])])
  expect runs.size == 2 and runs.all(run => run.actual == run.booked and run.delays.is_empty())
}

test "with no siding, a train waits until the other has cleared the whole line" {
  runs = calm_day(line_with([0]), [service(1, :up, [60]), service(2, :down, [65])])
  expect delays_of(runs) == [(2, 2, 15, :single_track(1))]
}

test "with a siding, the first to reach it waits there for the other" {
  runs = calm_day(line_with([100]), [service(1, :up, [60]), service(2, :down, [65])])
  expect delays_of(runs) == [(1, 1, 5, :single_track(2))]
}

test "a stop that's booked for the meeting is no delay" {
  waits = service(1, :up, [60], stops: [Stop { place: 1, minutes: 5 }])
  expect delays_of(calm_day(line_with([100]), [waits, service(2, :down, [65])])).is_empty()
}

test "two trains that are too long for the siding can't meet there until it's lengthened" {
  trains = [service(1, :up, [60], wagons: 5), service(2, :down, [61], wagons: 5)]
  expect delays_of(calm_day(line_with([100]), trains)) == [(2, 2, 19, :single_track(1))]
  expect delays_of(calm_day(line_with([200]), trains)) == [(1, 1, 1, :single_track(2))]
}

test "a late train leaves late on its next run" {
  runs = calm_day(line_with([]), [service(1, :up, [60]), service(2, :down, [62, 85])])
  expect delays_of(runs) == [(2, 1, 8, :single_track(1)), (2, 0, 5, :previous_run)]
}

test "a run that has left goes on past midnight, and one that hasn't is canceled" {
  runs = calm_day(line_with([0, 0]), [service(1, :up, [1_420]), service(2, :down, [1_430])])
  expect runs.map(run => run.is_canceled()) == [false, true]
  expect runs[0].actual[3].arrives == 1_450
  expect delays_of(runs) == [(2, 3, 10, :single_track(1))]
}

test "a train that gets back too late has its other runs canceled" {
  slow = service(1, :up, [1_380], stops: [Stop { place: 1, minutes: 30 }])
  runs = calm_day(line_with([0]), [slow, service(2, :down, [1_381, 1_411])])
  expect runs.map(run => run.is_canceled()) == [false, false, true]
  expect delays_of(runs) == [(2, 2, 49, :single_track(1)), (2, 0, 29, :previous_run)]
}

test "when two trains want the same track, the host's priorities decide" {
  trains = [service(1, :up, [60], kind: :goods), service(2, :down, [60])]
  expect delays_of(calm_day(line_with([]), trains)) == [(1, 0, 10, :single_track(2))]

  goods_first = Orders { priorities: [:goods, :express, :local], breakdown_percent: 0, seed: 0 }
  expect delays_of(run_day(line_with([]), trains, goods_first, 1)) == [(2, 1, 15, :single_track(1))]
}

test "of two trains of the same kind, the one that has waited longer goes first" {
  trains = [service(1, :up, [60]), service(2, :up, [63]), service(3, :up, [62])]
  runs = run_day(line_with([]), trains, Orders { breakdown_percent: 0, seed: 0 }, each(1..9))
  expect runs.map(run => (run.train, run.actual[0].departs)) == [(1, 60), (3, 70), (2, 80)]
}

test "a broken-down train keeps its stretch, and holds up the train behind" (seed: Int) {
  trains = [service(1, :up, [60]), service(2, :up, [70])]
  runs = run_day(line_with([]), trains, Orders { breakdown_percent: 100, seed }, 1)
  (first, second) = (runs[0].minutes_late(), runs[1].delays[1].minutes())
  expect 10 <= first <= 45
  expect delays_of(runs)
    == [(1, 0, first, :breakdown), (2, 0, first, :single_track(1)), (2, 0, second, :breakdown)]
}

test "a goods train waits in a siding for an express to overtake it" {
  trains = [service(1, :up, [60], kind: :goods), service(2, :up, [75], kind: :express)]
  runs = calm_day(line_with([100]), trains)
  expect delays_of(runs) == [(1, 1, 7, :gave_way(2)), (1, 1, 7, :single_track(2))]
  expect runs[1].actual[2].arrives < runs[0].actual[2].arrives
}

test "a train doesn't give way if it will be clear in time" {
  trains = [service(1, :up, [60], kind: :goods), service(2, :down, [75], kind: :express)]
  expect delays_of(calm_day(line_with([]), trains)).is_empty()
}

test "a train only gives way to one that will come within half an hour" {
  goods = service(1, :up, [60], kind: :goods)
  places = line_with([0, 0, 0])
  expect delays_of(calm_day(places, [goods, service(2, :down, [90])]))
    == [(2, 4, 30, :single_track(1))]
  expect delays_of(calm_day(places, [goods, service(2, :down, [89])]))
    == [(1, 0, 29, :gave_way(2)), (1, 0, 40, :single_track(2))]
}

test "a train doesn't give way to one that has another stretch to run first" {
  // The express will want the goods train's stretch at 68, but at 60 it has yet to leave its yard.
  trains = [service(1, :up, [60], kind: :goods), service(2, :down, [61], kind: :express)]
  expect delays_of(calm_day(line_with([100]), trains)) == [(2, 1, 7, :single_track(1))]
}

test "the line is kept for a long train that's queuing for it" {
  trains = [service(1, :up, [50]), service(2, :up, [61], wagons: 9), service(3, :up, [62])]
  runs = calm_day(line_with([100]), trains)
  expect delays_of(runs)
    == [(2, 0, 9, :single_track(1)), (3, 0, 8, :gave_way(2)), (3, 0, 10, :single_track(2))]
}

test "a stream of expresses can't hold a goods train all day" {
  var trains: List<Service> = [service(1, :up, [60], kind: :goods)]
  for i in 0..20 {
    trains.push(service(2 + i, :up, [61 + 7 * i], kind: :express))
  }

  expect calm_day(line_with([]), trains)[0].minutes_late() == 36
}

test "four trains that would end up face to face all get through" {
  long_stop: List<Stop> = [Stop { place: 1, minutes: 30 }, Stop { place: 2, minutes: 30 }]
  runs = calm_day(line_with([100, 100]), [
    service(1, :up, [60], stops: long_stop),
    service(2, :up, [70], stops: long_stop),
    service(3, :down, [61], stops: long_stop),
    service(4, :down, [71], stops: long_stop),
    service(5, :up, [85]),
  ])

  expect runs.all(run => run.actual.size == 4)
  expect delays_of(runs).has((4, 3, 29, :would_lock(3)))
  expect delays_of(runs).has((5, 0, 15, :no_room(1)))
}

test "a track that's freed goes to the most important train that's waiting for it" {
  // Both tracks at place 2 are taken until 110, when train 1 leaves one of them.
  long_stop: List<Stop> = [Stop { place: 2, minutes: 30 }]
  runs = calm_day(line_with([100, 100]), [
    service(1, :up, [60], stops: long_stop),
    service(2, :up, [70], stops: long_stop),
    service(3, :up, [80], kind: :goods),
    service(4, :up, [100], kind: :express),
  ])

  expect runs[3].actual[1].departs == 110 and runs[2].actual[1].departs > 110
}

test "nobody is held for an express that can't turn round before midnight" {
  // The express is held up by train 1, and gets to the far yard at 23:58.
  trains = [
    service(1, :up, [1_410], kind: :express),
    service(2, :down, [1_415, 1_439], kind: :express),
    service(3, :down, [1_439], kind: :goods),
  ]

  runs = calm_day(line_with([0]), trains)
  expect runs.map(run => (run.train, run.is_canceled()))
    == [(1, false), (2, false), (2, true), (3, false)]
  expect runs[3].actual[0].departs == 1_439
}

test "nobody is held for a train that's shut in its yard until midnight" {
  // Train 1 has the far stretch from 23:30 until 00:20. Train 2 is too long to wait at the siding,
  // so it can't set out, but train 3 can.
  trains = [
    service(1, :up, [1_400], stops: [Stop { place: 2, minutes: 30 }]),
    service(2, :up, [each(1_415, 1_425)], wagons: 9),
    service(3, :up, [1_420], kind: :goods),
  ]

  runs = calm_day(line_with([100, 0]), trains)
  expect runs.filter(run => run.is_canceled()).map(run => run.train) == [2]
  expect runs.first_where(run => run.train == 3)?.actual[0].departs == 1_420
}

// When each of a train's delays began, how long it lasted and its cause, on a day with no
// breakdowns.
fn waits_of(train: Int, places: Line, services: [Service], day: Int) -> List<(Int, Int, Cause)> {
  run_day(places, services, Orders { breakdown_percent: 0, seed: 0 }, day)
    .filter(run => run.train == train)
    .flat_map(run => run.delays.map(delay => (delay.from, delay.minutes(), delay.cause)))
}

test "of the trains that have single track on a route, the nearest is blamed for each minute" {
  // The two locals pass at the siding at 08:20, and the goods train is too long for it.
  places: Line = line_with([200]).map(place => Place { ..place, km: place.km * 2 })
  (heading, first, second) = each((Heading.up, 1, 2), (Heading.down, 2, 1))
  trains = [
    service(1, :up, [480]),
    service(2, :down, [480]),
    service(3, heading, [485], kind: :goods, wagons: 14),
  ]

  expect waits_of(3, places, trains, each(1..9))
    == [(485, 15, :single_track(first)), (500, 20, :single_track(second))]
}

test "of the full places on a route, a train at the nearest is blamed" {
  (heading, near, far) = each((Heading.down, 2, 1), (Heading.up, 1, 2))
  var trains: List<Service> = [service(5, heading, [512], kind: :goods, wagons: 14)]
  for i, place in [far, far, near, near] {
    stops: List<Stop> = [Stop { place, minutes: 30 }]
    trains.push(service(1 + i, heading, [470 + 10 * i], wagons: 1, stops: stops))
  }

  day = each(1..9)
  drawn = if orders.lot(day, 3) < orders.lot(day, 4) { 3 } else { 4 }
  expect waits_of(5, line_with([200, 200]), trains, day) == [
    (512, 8, :no_room(drawn)),
    (520, 10, :single_track(1)),
    (530, 10, :single_track(3)),
    (540, 10, :single_track(4)),
  ]
}

// Train 1 is too long for the first siding, and is held in its yard from 08:00, while trains 3 and
// 4 fill the second. Train 2 is short enough to set out.
fn day_behind_a_full_siding(second: [DepartureTime], fourth: DepartureTime = 490) -> List<Run> {
  stops: List<Stop> = [Stop { place: 2, minutes: 30 }]
  runs = calm_day(line_with([100, 200]), [
    service(1, :up, [480], wagons: 5),
    service(2, :up, second, wagons: 1),
    service(3, :up, [475], wagons: 5, stops: stops),
    service(4, :down, [fourth], wagons: 1, stops: stops),
  ])

  runs.sorted_by(run => run.train)
}

test "a train gives way to one that has waited half an hour for room" {
  runs = day_behind_a_full_siding([520])
  expect runs[1].delays[0] == Delay { from: 520, until: 525, place: 0, cause: :gave_way(1) }
  expect runs[..2].map(run => run.actual[0].departs) == [525, 535]
  expect runs.map(run => run.minutes_late()) == [45, 25, 0, 15]
}

test "a train may overtake one that has been held for 29 minutes, but not for 30" {
  (sooner, later) = (day_behind_a_full_siding([509])[1], day_behind_a_full_siding([510])[1])
  expect sooner.actual[0].departs == 509 and sooner.minutes_late() == 36
  expect later.delays[0] == Delay { from: 510, until: 525, place: 0, cause: :gave_way(1) }
  expect later.actual[0].departs == 535 and later.minutes_late() == 35
}

test "an oncoming train isn't held for one that has waited half an hour for room" {
  runs = day_behind_a_full_siding([], fourth: 480)
  expect runs[2].actual[1].departs == 520 and runs[0].actual[0].departs == 530
}

test "of two trains that have waited equally long, the lot says whether one may overtake" {
  // Train 3 holds both from 08:00 until 08:35. Then trains 4 and 5 leave no room for train 1.
  (halt, near, far) =
    (Stop { place: 1, minutes: 30 }, Stop { place: 2, minutes: 20 }, Stop { place: 3, minutes: 30 })
  trains = [
    service(1, :up, [480], wagons: 5),
    service(2, :up, [480]),
    service(3, :up, [465], stops: [halt, near]),
    service(4, :up, [439], stops: [near, far]),
    service(5, :down, [479], stops: [far]),
  ]

  day = each(1..9)
  expect waits_of(2, line_with([0, 100, 200]), trains, day).has((515, 4, :gave_way(1)))
    == (orders.lot(day, 1) < orders.lot(day, 2))
}

test "a train that has waited half an hour is overtaken if it's shut in until midnight" {
  // Train 1 has the far stretch until 23:59, or until midnight. Train 2 has been held from 23:15.
  (first, third_leaves) = each((1_389, 1_440), (1_390, 1_430))
  trains = [
    service(1, :up, [first], stops: [Stop { place: 2, minutes: 20 }]),
    service(2, :up, [1_395], kind: :goods, wagons: 9),
    service(3, :up, [1_430]),
  ]

  expect calm_day(line_with([100, 0]), trains)[2].actual[0].departs == third_leaves
}

test "a train gives way to one whose siding is full until midnight, and both are canceled" {
  // Train 1 is held from 23:20, and only fits the second siding, which trains 3 and 4 fill.
  stops: List<Stop> = [Stop { place: 2, minutes: 30 }]
  runs = calm_day(line_with([100, 200]), [
    service(1, :up, [1_400], wagons: 5),
    service(2, :up, [1_435], wagons: 1),
    service(3, :up, [1_395], wagons: 5, stops: stops),
    service(4, :down, [1_410], wagons: 1, stops: stops),
  ])

  expect runs.filter(run => run.actual == run.booked).map(run => run.train) == [3, 4]
  expect runs.filter(run => run.is_canceled()).map(run => run.train) == [1, 2]
  expect delays_of(runs)
    == [(1, 0, 15, :single_track(3)), (1, 0, 25, :no_room(3)), (2, 0, 5, :gave_way(1))]
}
