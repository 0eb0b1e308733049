// Generates lines, trains and whole days for other tests.
import random
import ./dispatch { Service }
import ./line { Line, Place }
import ./orders { Orders }
import ./stock { Kind, Stock }
import ./timetable { Departure, Stop, Timetable }

// All that the dispatcher is given.
pub data Day { number: Int, places: Line, services: List<Service>, given: Orders }

// How much there is in a generated day.
data Scale { places: Int, trains: Int, most_departures: Int }

// Many short sidings and bunched departures, so that trains get in each other's way.
pub fn random_line(edit rng: random.Rng, count: Int) -> Line {
  widest_gap = min([3, 20, 20][rng.below(3)], line.max_km / (count - 1))
  var places = List<Place>(), km = 0
  for i in 0..count {
    is_yard = i == 0 or i == count - 1
    siding = if is_yard { 0 } else { [0, 100, 100, 200, 200, 600][rng.below(6)] }
    places.push(Place { name: "Place {i}", km, siding, passengers: 60, tonnes: 30 })
    km += rng.between(1, widest_gap)
  }

  places
}

pub fn random_service(
  edit rng: random.Rng,
  places: Line,
  train: Int,
  start: Int,
  runs: Int,
) -> Service {
  stock = Stock { kind: Kind.all[rng.below(3)], wagons: [1, 4, 4, 5, 9, 29][rng.below(6)] }
  var plan = Timetable { heading: if rng.chance(0.5) { :up } else { :down } }
  var at = start + rng.below(60)
  (stop_chance, longest_stop) = [(0.3, 30), (0.3, 30), (0.1, 3), (0.9, 3)][rng.below(4)]
  for _ in 0..runs {
    if at >= 1_440 { break }
    var stops = List<Stop>()
    for place in 1..places.size - 1 {
      if rng.chance(stop_chance) {
        stops.push(Stop { place, minutes: rng.between(1, longest_stop) })
      }
    }

    plan.departures.push(Departure { at, stops })
    at = plan.paths(places, stock.kind)[plan.departures.size - 1].arrives() + rng.between(10, 40)
  }

  Service { train, stock, timetable: plan }
}

fn random_day(edit rng: random.Rng, scale: Scale) -> Day {
  places = random_line(edit rng, scale.places)
  start = [0, 600, 1_200][rng.below(3)]
  var services = List<Service>()
  for i in 0..scale.trains {
    runs = rng.between(0, scale.most_departures)
    services.push(random_service(edit rng, places, 10 + i, start, runs))
  }

  // A game lists its trains by owner, so their numbers are in no order.
  rng.shuffle(edit services)
  var priorities: List<Kind> = [:express, :local, :goods]
  rng.shuffle(edit priorities)
  given = Orders { priorities, breakdown_percent: [0, 20, 100][rng.below(3)], seed: rng.below(99) }
  Day { number: rng.between(1, 365), places, services, given }
}

pub fn small_day(seed: u64) -> Day {
  var rng = random.new(seed)
  scale = Scale { places: rng.between(2, 9), trains: rng.between(1, 12), most_departures: 5 }
  random_day(edit rng, scale)
}

pub fn day_of_any_size(seed: u64) -> Day {
  var rng = random.new(seed)
  scale = Scale { places: rng.between(2, 24), trains: rng.between(1, 32), most_departures: 12 }
  random_day(edit rng, scale)
}

pub fn largest_day(seed: u64) -> Day {
  var rng = random.new(seed)
  random_day(edit rng, Scale { places: 24, trains: 32, most_departures: 12 })
}
