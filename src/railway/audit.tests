// Checks the spec's rules on generated days. It works from the times that owners are shown, and
// shares nothing with the signals or the journal, so it would notice if the dispatcher misused
// them.
import ./blame
import ./dispatch { Run }
import ./line { Line }
import ./long_waits
import ./orders { Breakdown }
import ./random_days { Day, day_of_any_size, largest_day, small_day }
import ./spans { Span, fits, route_from }
import ./timetable { Call }

test "a generated day keeps every rule" (seed: u64) { audit(small_day(seed)) }

test "a generated day of any size keeps every rule" (seed: u64) {
  set_time_limit(3m)
  audit(day_of_any_size(seed))
}

test "a day on which an express is ready just at midnight keeps every rule" {
  audit(day_of_any_size(6_320_509_667_033_855_699))
}

test "a day with 24 places and 32 trains keeps every rule" {
  set_time_limit(3m)
  audit(largest_day(u64(each(0..8))))
}

fn audit(day: Day) {
  Day { number, places, services, given } = day
  runs = dispatch.run_day(places, services, given, number)
  var uses = List<TrackUse>()
  for service in services {
    own = runs.filter(run => run.train == service.train)
    expect own.map(run => run.booked[0].departs) == service.timetable.departures.map(d => Int(d.at))

    metres = 20 * (service.stock.wagons + 1)
    for i, run in own {
      expect_finished(places, run)
      expect_waits_fit(places, run, metres)
      expect_one_cause_a_minute(run)
      expect_fair_blame(run, runs)
      expect_blamed_train_needed_the_route(places, run, metres, runs)
      expect_seeded_breakdown(run, given.breakdown(number, run.train, i, places.size - 1))
      if i > 0 { expect_turned_round(own[i - 1], run) }
      uses.append(track_uses(places, run, metres))
    }
  }

  long_waits.expect_nobody_overtaken(day, runs)
  blame.expect_right_trains_held(day, runs)
  for track, of_track in uses.group_by(use => use.track) {
    for this in of_track {
      sharing = of_track.count(other => other.from <= this.from < other.until)
      match track {
        :stretch(_) => expect sharing == 1
        :place(_) => expect sharing + Int(this.from == this.until) <= 2
      }
    }
  }
}

// A stretch is known by the place at its lower end.
type Track = stretch(Int) | place(Int)
data TrackUse { track: Track, from: Int, until: Int }

fn track_uses(places: Line, run: Run, metres: Int) -> List<TrackUse> {
  var uses = List<TrackUse>(), entry = run.actual[0]
  for call in run.actual[1..] {
    is_yard = call.place == 0 or call.place == places.size - 1
    if not is_yard and places[call.place].siding == 0 { continue }

    // A train that's too long for a place hangs out of both ends of it.
    is_clear = fits(places, call.place, metres)
    uses.push(TrackUse {
      track: :stretch(min(entry.place, call.place)),
      from: if fits(places, entry.place, metres) { entry.departs } else { entry.arrives },
      until: if is_clear { call.arrives } else { call.departs },
    })

    if not is_yard {
      uses.push(TrackUse { track: :place(call.place), from: call.arrives, until: call.departs })
    }

    entry = call
  }

  uses
}

fn expect_finished(places: Line, run: Run) {
  if run.actual.size == 1 {
    expect run.actual[0].departs == 1_440
  } else {
    expect run.actual[0].departs < 1_440 and run.actual.size == places.size
  }
}

fn expect_waits_fit(places: Line, run: Run, metres: Int) {
  for i, call in run.actual {
    is_held = call.departs - call.arrives != run.booked[i].departs - run.booked[i].arrives
    expect not is_held or fits(places, call.place, metres)
  }
}

fn expect_turned_round(previous: Run, run: Run) {
  ready = min(previous.actual[previous.actual.size - 1].departs + 10, 1_440)
  late = run.delays.filter(delay => delay.cause is :previous_run).sum(delay => delay.minutes())
  expect run.heading != previous.heading and run.actual[0].departs >= ready
  expect late == max(ready - run.booked[0].departs, 0)
}

// Finds the lost minutes from the times alone, and looks up the cause of each.
fn expect_one_cause_a_minute(run: Run) {
  var lost = 0
  for i, call in run.actual {
    due_out = call.arrives + run.booked[i].departs - run.booked[i].arrives
    expect call.departs >= due_out
    for minute in due_out..call.departs {
      causes = run.delays.filter(delay => delay.from <= minute < delay.until)
      expect causes.size == 1
        and causes[0].place == call.place
        and causes[0].cause is not :breakdown
      lost += 1
    }

    next = run.actual.get(i + 1) else continue
    extra = next.arrives - call.departs - (run.booked[i + 1].arrives - run.booked[i].departs)
    on_the_way = run.delays.filter(delay => call.departs <= delay.from < next.arrives)
    expect on_the_way.all(delay => delay.cause is :breakdown and delay.until <= next.arrives)
    expect on_the_way.sum(delay => delay.minutes()) == extra
    lost += extra
  }

  expect run.delays.sum(delay => delay.minutes()) == lost and run.minutes_late() == lost
}

// A train that's blamed for being in the way was out on the line at the time, and if it was
// coming the other way, it hadn't yet got past the train that it held up. One that was given way to
// still had somewhere to go.
fn expect_fair_blame(run: Run, runs: [Run]) {
  for delay in run.delays {
    blamed = delay.cause.blamed_train() else continue
    expect blamed != run.train
    if delay.cause is :gave_way(_) {
      expect runs.any(
        other => other.train == blamed and other.actual.any(call => call.departs > delay.from)
      )
      continue
    }

    for minute in [delay.from, delay.until - 1] {
      expect runs.any(
        other => other.train == blamed and is_in_the_way(other, minute, run, delay.place)
      )
    }
  }
}

fn is_in_the_way(other: Run, minute: Int, run: Run, place: Int) -> Bool {
  left = other.actual.last_where(call => call.departs <= minute) else return false
  if other.actual.size == 1 or left == other.actual[other.actual.size - 1] { return false }

  other.heading == run.heading or (left.place - place) * run.heading.step() > 0
}

// Whatever the rules of priority are, nobody is blamed who had nothing to do with it. The blamed
// train went on to use the track or the place that the held one wanted. If it was said to have the
// single track, it was first over it.
fn expect_blamed_train_needed_the_route(places: Line, run: Run, metres: Int, runs: [Run]) {
  for delay in run.delays {
    blamed = delay.cause.blamed_train() else continue
    route = route_from(places, delay.place, run.heading, metres)
    left = run.actual.first_where(call => call.place == delay.place)?.departs
    var uses = List<Call>()
    for other in runs.filter(it => it.train == blamed) {
      // A train that was given way to may then have been canceled.
      calls = if other.is_canceled() and delay.cause is :gave_way(_) {
        other.booked
      } else {
        other.actual
      }

      for i in 1..calls.size {
        is_wanted = match delay.cause {
          :no_room(_) => route.enters(calls[i].place)
          :would_lock(_) => calls[i].place == route.to and other.heading == run.heading
          else => route.overlaps(Span { from: calls[i - 1].place, to: calls[i].place })
        }

        if is_wanted and (other.is_canceled() or calls[i].departs >= delay.until) {
          uses.push(calls[i])
        }
      }
    }

    expect not uses.is_empty()
    if delay.cause is :single_track(_) and not run.is_canceled() {
      expect uses.any(call => left is some(minute) and call.arrives <= minute)
    }
  }
}

// A run that left had the breakdown that its luck gave it, and no other.
fn expect_seeded_breakdown(run: Run, luck: Breakdown?) {
  recorded = run.delays.filter(delay => delay.cause is :breakdown)
  if luck is some(due) and not run.is_canceled() {
    expect recorded.map(delay => (delay.place, delay.minutes()))
      == [(run.booked[due.leg].place, due.minutes)]
  } else {
    expect recorded.is_empty()
  }
}
