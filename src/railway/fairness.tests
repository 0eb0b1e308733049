// What mustn't make any difference to an owner's day. Each test compares two days, and knows
// nothing of the rules of priority, so it doesn't share their mistakes as blame.tests would.
import random
import ./dispatch { Service }
import ./line { Line, Place }
import ./orders { Orders }
import ./random_days { Day }
import ./stock { Kind, Stock }
import ./timetable { midnight }

const longest_wagons = 29

// Train 1 is too long for every siding, and ranks first. It sets out before any other train is
// booked to, and doesn't get in before midnight. So train 2, which is as long, can never leave.
fn day_with_a_shut_in_train(seed: u64) -> Day {
  var rng = random.new(seed)
  count = rng.between(3, 9)
  places: Line = random_days.random_line(edit rng, count)
    .map(place => Place { ..place, siding: min(place.siding, 200) })

  var first = random_days.random_service(edit rng, places, 1, 0, 1)
  first.stock.wagons = longest_wagons
  path = first.timetable.paths(places, first.stock.kind)[0]
  start = midnight - (path.arrives() - path.departs()) + [0, rng.below(20)][rng.below(2)]
  first.timetable.departures[0].at = min(start, midnight - 1)

  var priorities: List<Kind> = [:express, :local, :goods]
  rng.shuffle(edit priorities)
  priorities.sort_by(kind => kind != first.stock.kind)

  var services: List<Service> = [first]
  for train in 2..10 {
    after = rng.between(min(start + 1, midnight), midnight)
    services.push(random_days.random_service(edit rng, places, train, after, 2))
  }

  services[1].stock.wagons = longest_wagons
  given = Orders { priorities, breakdown_percent: [0, 100][rng.below(2)], seed: rng.below(99) }
  Day { number: rng.between(1, 365), places, services, given }
}

test "a train that's shut in its yard until midnight changes nobody else's day" (seed: u64) {
  Day { number, places, services, given } = day_with_a_shut_in_train(seed)
  runs = dispatch.run_day(places, services, given, number)
  expect runs.all(run => run.train != 2 or run.is_canceled())
  expect runs.filter(run => run.train != 2)
    == dispatch.run_day(places, services.filter(it => it.train != 2), given, number)
}

// A game lists its trains by owner, in the order that they joined.
test "the order that the trains are listed in changes no time and no blame" (seed: u64) {
  Day { number, places, services, given } = random_days.small_day(seed)
  var rng = random.new(seed), shuffled = copy services
  rng.shuffle(edit shuffled)
  expect dispatch.run_day(places, shuffled, given, number)
    == dispatch.run_day(places, services, given, number)
}
