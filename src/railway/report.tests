import ./line { Heading, Place }
import ./timetable { Departure, DepartureTime }

fn train(
  number: Int,
  company: Str,
  heading: Heading,
  times: [DepartureTime],
) -> (Entry, Timetable) {
  stock = Stock { kind: :local, wagons: 4 }
  departures = times.map(at => Departure { at })
  (Entry { train: number, name: "Tank", company, stock }, Timetable { heading, departures })
}

// The line has no siding, and takes 30 minutes.
fn report_of(trains: [(Entry, Timetable)]) -> Report {
  places: Line = [Place { name: "Foot", km: 0, passengers: 60 }, Place { name: "Top", km: 30 }]
  Report.new(places, trains, Orders { breakdown_percent: 0, seed: 0 }, 1)
}

test "the account adds up what each train lost to each other train" {
  report = report_of([
    train(1, "Red", :up, [60, 200]),
    train(2, "Blue", :down, [80, 225]),
    train(3, "Blue", :up, [230]),
  ])

  expect report.hold_ups()
    == [HoldUp { train: 3, by: 2, minutes: 30 }, HoldUp { train: 2, by: 1, minutes: 10 + 5 }]
}

test "a company's profit is that of all of its trains" {
  report = report_of([
    train(1, "Red", :up, [480]),
    train(2, "Blue", :up, [540]),
    train(3, "Blue", :down, [600]),
  ])
  expect report.profit_of("Red") == 72 - 25
  expect report.profit_of("Blue") == (36 - 25) - 25
  expect report.profit_of("Green") == 0
}
