import ./dispatch { Service }
import ./orders { Orders }
import ./random_days
import ./stock { Wagons }
import ./timetable { Departure, DepartureTime, Stop, Timetable }

const places: Line = [
  Place { name: "Foot", km: 0, passengers: 60, tonnes: 60 },
  Place { name: "Loop", km: 20, siding: 100, passengers: 30 },
  Place { name: "Top", km: 50 },
]

data Trip { at: DepartureTime, kind: Kind = :local, wagons: Wagons = 4, stops: Bool = false }

// Runs an up train for each trip.
fn earned(trips: [Trip]) -> List<Takings> {
  services = List.filled_by(trips.size, train => {
    trip = trips[train]
    stops: List<Stop> = if trip.stops { [Stop { place: 1, minutes: 2 }] } else { [] }
    timetable = Timetable { departures: [Departure { at: trip.at, stops }] }
    Service { train, stock: Stock { kind: trip.kind, wagons: trip.wagons }, timetable }
  })

  runs = dispatch.run_day(places, services, Orders { breakdown_percent: 0, seed: 0 }, 1)
  takings(places, runs, train => services[train].stock)
}

fn carried(trips: [Trip]) -> List<Int> { earned(trips).map(run => run.carried) }

test "fares go by distance, and a train only loads where it's booked to stop" {
  expect earned([Trip { at: 420 }]) == [Takings { carried: 60, fares: 60, costs: 25 + 17 }]
  expect earned([Trip { at: 420, stops: true }])
    == [Takings { carried: 60 + 41, fares: 60 + 24, costs: 25 + 18 }]
}

test "passengers come from six until ten, and give up after two hours" {
  expect carried([Trip { at: 360 }]) == [0]
  expect carried([Trip { at: 720 }]) == [120]
  expect carried([Trip { at: 1_380 }]) == [60]
}

test "a train takes what it has room for, and the next takes the rest" {
  expect carried([Trip { at: 480 }, Trip { at: 510 }]) == [120, 30]
  expect carried([Trip { at: 450, wagons: 1 }, Trip { at: 480 }]) == [50, 70]
}

test "goods wait all day, and don't go by passenger train" {
  expect carried([Trip { at: 480 }, Trip { at: 720, kind: :goods, wagons: 29 }]) == [120, 720]
}

test "a late train refunds part of its fares" {
  // The second waits 15 minutes for the first to reach the siding, and 10 more there.
  late = earned([Trip { at: 480, wagons: 1 }, Trip { at: 485 }])[1]
  expect late.fares == 90 and late.refunds == 90 * 25 / 120
}

test refund {
  :express, 600, 15  => 150
  :express, 600, 999 => 300
  :local, 600, 60    => 300
  :goods, 600, 120   => 150
}

test "a canceled run earns nothing and costs nothing" {
  expect earned([Trip { at: 1_430 }, Trip { at: 1_435 }])[1] == Takings {}
}

type Trips = List<Trip> where it.size <= 8

test "nobody is carried twice, or in a train that's full" (trips: Trips) {
  loads = carried(trips)
  expect loads.sum() <= (60 + 30) * 16 + 60 * 24
  for i, trip in trips.sorted_by(trip => trip.at) {
    expect 0 <= loads[i] <= trip.wagons * trip.kind.capacity
  }
}

test "a train that's overtaken at a stop loses its custom to the one that leaves first" {
  services = [(480, 30), (500, 1)].map(((at, minutes)) => Service {
    train: at,
    stock: Stock { kind: :local, wagons: 4 },
    timetable: Timetable { departures: [Departure { at, stops: [Stop { place: 1, minutes }] }] },
  })

  runs = dispatch.run_day(places, services, Orders { breakdown_percent: 0, seed: 0 }, 1)
  expect runs.map(run => (run.actual[1].arrives, run.actual[1].departs)) == [(500, 551), (520, 521)]

  // At Loop the second takes the 60 who are waiting, and the first gets the 15 who come after.
  expect takings(places, runs, _ => services[0].stock).map(run => run.carried)
    == [120 + 15, 20 + 60]
}

// The minute at which each passenger or tonne turns up at a place, for one direction.
fn turning_up(place: Place, is_goods: Bool) -> List<Int> {
  (hourly, opens, hours) = if is_goods {
    (place.tonnes, 0, 24)
  } else {
    (place.passengers, 360, 16)
  }

  List.filled_by(hourly * hours, i => opens + (60 * (i + 1)).ceil_div(hourly))
}

// Boards them one at a time, as README.md tells it. Returns how far each of a run's load goes.
fn journeys(line: Line, runs: [Run], stocks: [Stock]) -> List<List<Int>> {
  var loads = List.filled(runs.size, List<Int>()), boarded = Set<(Int, Int, Bool, Int)>()
  var leavings = List<(Int, Int, Int)>()
  for run, it in runs {
    for i, call in it.actual[..it.actual.size - 1] {
      if i == 0 or it.booked[i].departs != it.booked[i].arrives {
        leavings.push((call.departs, run, call.place))
      }
    }
  }

  for (minute, run, place) in leavings.sorted() {
    (stock, end) = (stocks[run], runs[run].booked[line.size - 1].place)
    is_goods = stock.kind is :goods
    for who, came in turning_up(line[place], is_goods) {
      is_there = came <= minute and (is_goods or minute < came + 120)
      has_room = loads[run].size < stock.wagons * stock.kind.capacity
      if is_there and has_room and boarded.add((place, end, is_goods, who)) {
        loads[run].push((line[end].km - line[place].km).abs())
      }
    }
  }

  loads
}

test "on a generated day, each run is paid for just those who boarded it" (seed: u64) {
  day = random_days.small_day(seed)
  runs = dispatch.run_day(day.places, day.services, day.given, day.number)
  fleet = Map.of(day.services, service => (service.train, service.stock))
  stocks = runs.map(run => fleet[run.train])
  paid = takings(day.places, runs, train => fleet[train])
  for run, load in journeys(day.places, runs, stocks) {
    rate = match stocks[run].kind {
      :express => 32
      :local => 20
      :goods => 14
    }

    expect (paid[run].carried, paid[run].fares) == (load.size, load.sum() * rate / 1_000)
  }
}
