// What each run earns. Passengers and goods gather at each place, and go to the end of the line on
// the first train to leave with room for them. So a train that runs just ahead of a rival's takes
// its custom, and one that's held up may find the platform empty.
import ./dispatch { Run }
import ./line { Heading, Line, Place }
import ./stock { Cargo, Kind, Stock }
import ./timetable { midnight }

pub data Takings { carried: Int = 0, fares: Int = 0, refunds: Int = 0, costs: Int = 0 }

pub fn Takings.profit(self) -> Int { @fares - @refunds - @costs }

// The crowns for carrying one passenger or tonne 1,000 km.
table fare_rate(kind: Kind) -> Int {
  :express => 32
  :local   => 20
  :goods   => 14
}

// The refund grows with each late minute, until at this many it's half of the fares.
table half_refund_minutes(kind: Kind) -> Int {
  :express => 30
  :local   => 60
  :goods   => 240
}

const first_passenger_minute = 6 * 60
const last_passenger_minute = 22 * 60
const passenger_patience = 120

// Returns the takings of each run. `stock_of` is given a train's number.
pub fn takings(places: Line, runs: [Run], stock_of: fn(Int) -> Stock) -> List<Takings> {
  var carried = List.filled(runs.size, 0), carried_km = List.filled(runs.size, 0)
  var gone = Map<(Int, Heading, Cargo), Int>()  // How many have boarded or given up, at each place.
  for Pickup { minute, run, place } in pickups(runs) {
    (stock, heading) = (stock_of(runs[run].train), runs[run].heading)
    cargo = stock.kind.cargo
    edit gone_here = gone.get_or_insert((place, heading, cargo), 0)
    if cargo is :passengers {
      gone_here = max(gone_here, gathered(places[place], cargo, minute - passenger_patience))
    }

    boarding =
      min(gathered(places[place], cargo, minute) - gone_here, stock.capacity() - carried[run])
    gone_here += boarding
    carried[run] += boarding
    carried_km[run] += boarding
      * line.km_between(places, place, heading.opposite().origin(places.size))
  }

  List.filled_by(runs.size, i => {
    stock = stock_of(runs[i].train)
    fares = carried_km[i] * fare_rate(stock.kind) / 1_000
    refunds = refund(stock.kind, fares, runs[i].minutes_late())
    Takings { carried: carried[i], fares, refunds, costs: running_costs(places, stock, runs[i]) }
  })
}

data Pickup { minute: Int, run: Int, place: Int }

// A train loads at its yard and its booked stops, and not where it's merely held.
fn pickups(runs: [Run]) -> List<Pickup> {
  var all = List<Pickup>()
  for index, run in runs {
    if run.is_canceled() { continue }
    for i, call in run.actual {
      if i == 0 or run.booked[i].departs > run.booked[i].arrives {
        all.push(Pickup { minute: call.departs, run: index, place: call.place })
      }
    }
  }

  all.sorted_by(pickup => pickup.minute)
}

// How many have turned up at a place so far today, for one direction.
fn gathered(place: Place, cargo: Cargo, minute: Int) -> Int {
  match cargo {
    :tonnes => place.tonnes * min(minute, midnight) / 60
    :passengers => {
      open_minutes =
        minute.clamp(first_passenger_minute, last_passenger_minute) - first_passenger_minute
      place.passengers * open_minutes / 60
    }
  }
}

fn refund(kind: Kind, fares: Int, minutes_late: Int) -> Int {
  require fares >= 0, minutes_late >= 0
  claim 0 <= result <= fares / 2
  claim if minutes_late == 0 { result == 0 }

  limit = half_refund_minutes(kind)
  fares * min(minutes_late, limit) / (2 * limit)
}

// A crown for each vehicle for each 10 km, and a crown for each 3 minutes out on the line.
fn running_costs(places: Line, stock: Stock, run: Run) -> Int {
  if run.is_canceled() { return 0 }

  vehicle_km = (stock.wagons + 1) * line.km_between(places, 0, places.size - 1)
  minutes = run.actual[run.actual.size - 1].arrives - run.actual[0].departs
  vehicle_km.ceil_div(10) + minutes.ceil_div(3)
}
