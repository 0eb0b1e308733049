// What an owner asks of a train each day, and the times that follow from it. A time is a count of
// minutes since the day's start.
import error
import time
import ./line { Heading, Line }
import ./stock { Kind }

pub const midnight = 1_440
pub const turnaround_minutes = 10
pub const max_departures = 12

pub type DepartureTime = Int where 0 <= it < midnight
pub type StopMinutes = Int where 1 <= it <= 30

pub data Stop { place: Int, minutes: StopMinutes }
pub data Departure { at: DepartureTime, stops: List<Stop> = [] }

// A train runs from one end of the line to the other, and its next departure takes it back.
// `heading` is that of the first.
pub data Timetable { heading: Heading = :up, departures: List<Departure> = [] }

// A train's times at one place. They're the same where it doesn't stop.
pub data Call { place: Int, arrives: Int, departs: Int }

// The booked times of one run, at every place on the line.
pub data Path { heading: Heading, calls: List<Call> }

pub fn Path.departs(self) -> Int { @calls[0].departs }
pub fn Path.arrives(self) -> Int { @calls[@calls.size - 1].arrives }

// Whether it sets out during the day, and calls at every place from one yard to the other.
pub spec fn Path.is_whole(self, place_count: Int) -> Bool {
  @calls.size == place_count
    and place_count >= 2
    and 0 <= @calls[0].departs < midnight
    and @calls[0].arrives == @calls[0].departs
    and every i, call in @calls {
      call.place == if @heading is :up { i } else { place_count - 1 - i }
    }
}

// The times that the train would keep if it had the line to itself.
pub fn Timetable.paths(self, places: Line, kind: Kind) -> List<Path> {
  claim result.size == @departures.size
  claim every i, path in result {
    path.is_whole(places.size) and path.calls[0].departs == @departures[i].at
  }

  claim result.size == 0 or result[0].heading == @heading
  claim every i in 1..result.size { result[i].heading != result[i - 1].heading }

  var paths = List<Path>(), heading = @heading
  for departure in @departures {
    paths.push(departure.path(places, kind, heading))
    heading = heading.opposite()
  }

  paths
}

fn Departure.path(self, places: Line, kind: Kind, heading: Heading) -> Path {
  claim result.heading == heading and result.is_whole(places.size)
  claim result.calls[0].departs == @at

  var place = heading.origin(places.size), minute: Int = @at
  var calls: List<Call> = [Call { place, arrives: minute, departs: minute }]
  for _ in 1..places.size {
    km = line.km_between(places, place, place + heading.step())
    place += heading.step()
    arrives = minute + (km * 60).ceil_div(kind.km_per_hour)
    minute = arrives + (@stops.first_where(stop => stop.place == place)?.minutes else 0)
    calls.push(Call { place, arrives, departs: minute })
  }

  Path { heading, calls }
}

// Fails unless the train could keep this timetable on an empty line. Clashing with other trains is
// allowed, since that's the game.
pub fn Timetable.check(self, places: Line, kind: Kind) {
  for departure in @departures {
    for stop in departure.stops {
      if not (0 < stop.place < places.size - 1) {
        fail error.bad_request("A stop has to be between the two yards.", code: "bad_stop")
      }

      if departure.stops.count(other => other.place == stop.place) > 1 {
        fail error.bad_request("A run can stop at each place only once.", code: "bad_stop")
      }
    }
  }

  paths = @paths(places, kind)
  for i in 1..paths.size {
    too_soon_by = paths[i - 1].arrives() + turnaround_minutes - paths[i].departs()
    if too_soon_by > 0 {
      fail error.bad_request(
        "Departure {i + 1} is {too_soon_by} min too soon for the train to arrive and turn round.",
        code: "too_soon",
      )
    }
  }
}

// Reads a time such as "06:30".
pub fn parse_clock(text: Str) -> DepartureTime? {
  if text.size != "06:30".size { return none }
  read = try time.TimeOfDay.parse(text)
  read.hour * 60 + read.minute
}

// The hours go on counting after midnight, as in "24:15", so that times stay in order.
pub fn clock(minute: Int) -> Text { "{(minute / 60).zero_pad(2)}:{(minute % 60).zero_pad(2)}" }
