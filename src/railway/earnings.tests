import ./dispatch { Service }
import ./orders { Orders }
import ./stock { Wagons }
import ./timetable { Departure, DepartureTime, Stop, Timetable }

const places: Line = [
  Place { name: "Foot", km: 0, passengers: 60, tonnes: 60 },
  Place { name: "Loop", km: 20, siding: 100, passengers: 30 },
  Place { name: "Top", km: 50 },
]

data Trip { at: DepartureTime, kind: Kind = :local, wagons: Wagons = 4, stops: Bool = false }

// Runs an up train for each trip.
fn earned(trips: [Trip]) -> List<Takings> {
  services = List.filled_by(trips.size, train => {
    trip = trips[train]
    stops: List<Stop> = if trip.stops { [Stop { place: 1, minutes: 2 }] } else { [] }
    timetable = Timetable { departures: [Departure { at: trip.at, stops }] }
    Service { train, stock: Stock { kind: trip.kind, wagons: trip.wagons }, timetable }
  })

  runs = dispatch.run_day(places, services, Orders { breakdown_percent: 0, seed: 0 }, 1)
  takings(places, runs, train => services[train].stock)
}

fn carried(trips: [Trip]) -> List<Int> { earned(trips).map(run => run.carried) }

test "fares go by distance, and a train only loads where it's booked to stop" {
  expect earned([Trip { at: 420 }]) == [Takings { carried: 60, fares: 60, costs: 25 + 17 }]
  expect earned([Trip { at: 420, stops: true }])
    == [Takings { carried: 60 + 41, fares: 60 + 24, costs: 25 + 18 }]
}

test "passengers come from six until ten, and give up after two hours" {
  expect carried([Trip { at: 360 }]) == [0]
  expect carried([Trip { at: 720 }]) == [120]
  expect carried([Trip { at: 1_380 }]) == [60]
}

test "a train takes what it has room for, and the next takes the rest" {
  expect carried([Trip { at: 480 }, Trip { at: 510 }]) == [120, 30]
  expect carried([Trip { at: 450, wagons: 1 }, Trip { at: 480 }]) == [50, 70]
}

test "goods wait all day, and don't go by passenger train" {
  expect carried([Trip { at: 480 }, Trip { at: 720, kind: :goods, wagons: 29 }]) == [120, 720]
}

test "a late train refunds part of its fares" {
  // The second waits 15 minutes for the first to reach the siding, and 10 more there.
  late = earned([Trip { at: 480, wagons: 1 }, Trip { at: 485 }])[1]
  expect late.fares == 90 and late.refunds == 90 * 25 / 120
}

test refund {
  :express, 600, 15  => 150
  :express, 600, 999 => 300
  :local, 600, 60    => 300
  :goods, 600, 120   => 150
}

test "a canceled run earns nothing and costs nothing" {
  expect earned([Trip { at: 1_430 }, Trip { at: 1_435 }])[1] == Takings {}
}

type Trips = List<Trip> where it.size <= 8

test "nobody is carried twice, or in a train that's full" (trips: Trips) {
  loads = carried(trips)
  expect loads.sum() <= (60 + 30) * 16 + 60 * 24
  for i, trip in trips.sorted_by(trip => trip.at) {
    expect 0 <= loads[i] <= trip.wagons * trip.kind.capacity
  }
}
