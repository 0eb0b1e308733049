// Checks who held up whom. For each minute of a day, it works out from the times alone where every
// train was, and from the rules of play which could go and what was in the way of the others. It
// shares nothing with the signals or the dispatcher.
import ./dispatch { Run, Service }
import ./journal { Cause }
import ./line { Heading, Line }
import ./orders
import ./random_days { Day }
import ./spans { Span, fits, is_yard, route_from }

// One train in one minute.
data Sighting {
  train: Int,
  heading: Heading,
  rank: Int,
  lot: u64,
  has: Span,  // It ends at the place where the train is waiting, or will next be able to.
  keeps: Span,  // What it will still have of that at 23:59, if nothing else goes wrong.
  wants: Span?,  // What it needs after that, unless its run ends there.
  due_out: Int,  // When it could leave that place, if nothing else went wrong.
  running_minutes: Int,  // How long it would then take over what it wants.
  is_ready: Bool,
  run: Int,  // These two are positions in the day's runs, and in that run's calls.
  call: Int,
}

// Returns none once a train's work is over. `own` has the positions of its runs. If it leaves a
// waiting place in this very minute, `has_gone` says whether that has happened yet.
fn sight(
  day: Day,
  service: Service,
  runs: [Run],
  own: [Int],
  minute: Int,
  has_gone: Bool,
) -> Sighting? {
  nth = try own.find_where(i => runs[i].actual[runs[i].actual.size - 1].departs > minute)
  Run { train, heading, booked, actual, delays: _ } = runs[own[nth]]
  (places, metres) = (day.places, 20 * (service.stock.wagons + 1))
  call = actual.find_where(
    at => fits(places, at.place, metres) and at.departs >= minute + Int(has_gone)
  ) else panic("the run isn't over")

  place = actual[call].place
  var has = Span { from: place, to: place }, keeps = has, due_out = booked[call].departs
  if call == 0 {
    if nth > 0 {
      previous = runs[own[nth - 1]].actual
      due_out = max(due_out, previous[previous.size - 1].departs + 10)
    }

    if due_out >= 1_440 { return none }
  } else {
    left = actual[..call].find_last_where(at => at.departs <= minute) else panic("it has left")
    late = actual[left + 1].arrives - booked[left + 1].arrives
    due_out += late
    if minute < actual[call].arrives {
      has.from = actual[..left + 1].last_where(at => fits(places, at.place, 1))?.place
        else panic("it began at a yard")
      if booked[call].arrives + late >= 1_440 {
        passed = booked[left + 1..call].last_where(
          at => fits(places, at.place, 1) and at.departs + late < 1_440
        )
        keeps.from = passed?.place else has.from
      }
    }
  }

  wants = if call < booked.size - 1 {
    some(route_from(places, place, heading, metres))
  } else {
    none
  }

  goal = booked.first_where(at => at.place == wants?.to) else booked[call]
  Sighting {
    train,
    heading,
    rank: day.given.priorities.find(service.stock.kind) else panic("every kind is ranked"),
    lot: orders.lot(day.number, train),
    has,
    keeps,
    wants,
    due_out,
    running_minutes: goal.arrives - booked[call].departs,
    is_ready: has.from == has.to and due_out <= minute,
    run: own[nth],
    call,
  }
}

// The host's ranking decides, and then the longest wait. After 30 minutes, only the wait does.
fn Sighting.turn(self, minute: Int) -> (Int, Int, u64) {
  (if minute - @due_out >= 30 { -1 } else { @rank }, @due_out, @lot)
}

fn Sighting.route(self) -> Span { @wants else panic("its run goes on") }

fn Sighting.is_shut_in(self, all: [Sighting]) -> Bool {
  @call == 0 and all.any(other => other.keeps.overlaps(@route()))
}

// The causes that it would be fair to record for a train that's ready. If there are none, it can
// go.
fn fair_causes(places: Line, this: Sighting, all: [Sighting], minute: Int) -> List<Cause> {
  route = this.route()
  for leg in route.legs() {
    if all.first_where(other => other.has.overlaps(leg)) is some(nearest) {
      return [Cause.single_track(nearest.train)]
    }
  }

  if filling_route(places, this, all) is some(other) { return [Cause.no_room(other.train)] }

  if is_facing_full_place(places, this, all) and not is_yard(places, route.to) {
    joined = all.filter(other => other.has.to == route.to and other.heading == this.heading)
    if not joined.is_empty() { return joined.map(other => Cause.would_lock(other.train)) }
  }

  rivals = all.filter(
    other => other.wants is some(wanted) and wanted.overlaps(route) and not other.is_shut_in(all)
  )

  queuing = rivals.filter(rival => {
    rival.is_ready
      and rival.turn(minute) < this.turn(minute)
      and all.any(other => other.has.overlaps(rival.route()))
  })

  if not queuing.is_empty() { return queuing.map(rival => Cause.gave_way(rival.train)) }

  too_late = min(minute + this.running_minutes, this.due_out + 30)
  superiors = rivals.filter(
    rival => not rival.is_ready and rival.rank < this.rank and rival.due_out < too_late
  )
  if not superiors.is_empty() { return superiors.map(rival => Cause.gave_way(rival.train)) }

  overtaken = rivals.filter(rival => {
    rival.is_ready
      and minute - rival.due_out >= 30
      and rival.heading == this.heading
      and route.legs().any(leg => leg.from == rival.has.to)
      and (rival.due_out, rival.lot) < (this.due_out, this.lot)
  })

  first = overtaken.min_by(rival => rival.turn(minute)) else return []
  [Cause.gave_way(first.train)]
}

// The train to blame at the nearest full place on a train's route.
fn filling_route(places: Line, this: Sighting, all: [Sighting]) -> Sighting? {
  for leg in this.route().legs() {
    there = all.filter(other => other.has.to == leg.to)
    if is_yard(places, leg.to) or there.size < 2 { continue }
    return there.min_by(other => (other.heading != this.heading, other.lot))
  }

  none
}

fn is_facing_full_place(places: Line, this: Sighting, all: [Sighting]) -> Bool {
  beyond = Span { from: this.route().to, to: if this.heading is :up { places.size - 1 } else { 0 } }
  oncoming = all.filter(other => {
    other.heading != this.heading
      and beyond.enters(other.has.to)
      and not is_yard(places, other.has.to)
  })

  oncoming.any(one => oncoming.count(other => other.has.to == one.has.to) == 2)
}

// In each minute, the first in turn of the trains that could go did go, and so on until none could.
// Each of the rest was held, and a train that was really in its way was blamed.
pub fn expect_right_trains_held(day: Day, runs: [Run]) {
  var owns = List.filled(day.services.size, List<Int>())
  for i, run in runs {
    owns[day.services.find_where(it => it.train == run.train) else panic("no such train")].push(i)
  }

  for minute in busy_minutes(runs) {
    var has_gone = List.filled(day.services.size, false)
    loop {
      seen = List.filled_by(
        owns.size,
        i => sight(day, day.services[i], runs, owns[i], minute, has_gone[i]),
      )

      all = seen.filter_map(it => it)
      ready = all.filter(it => it.is_ready).sorted_by(it => it.turn(minute))
      first = ready.first_where(it => fair_causes(day.places, it, all, minute).is_empty()) else {
        for held in ready {
          cause = runs[held.run].delays.first_where(it => it.from <= minute < it.until)?.cause
          expect runs[held.run].actual[held.call].departs > minute
          expect cause is some(given) and fair_causes(day.places, held, all, minute).has(given)
        }

        break
      }

      expect runs[first.run].actual[first.call].departs == minute
      has_gone[seen.find_where(it => it?.train == first.train) else panic("it was seen")] = true
    }
  }
}

// The minutes in which any train left a place, or was held for another.
fn busy_minutes(runs: [Run]) -> List<Int> {
  var minutes = Set<Int>()
  for run in runs {
    for call in run.actual { minutes.add(call.departs) }
    for delay in run.delays {
      if delay.cause is :breakdown | :previous_run { continue }
      for minute in delay.from..delay.until { minutes.add(minute) }
    }
  }

  minutes.keys().sorted()
}
