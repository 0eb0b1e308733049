// What the dispatcher keeps true from one move to the next, which is why `run_day`'s claims hold.
part of dispatch

// Whether a train's journal and its signals agree about where it is.
spec fn Working.is_in_step(self, sidings: [Int], authority: Authority, now: Int) -> Bool {
  if @journal.booked.size != sidings.size or authority.metres != @service.stock.metres() {
    return false
  }

  if not (every run in @runs { waits_fit(run.booked, run.actual, sidings, authority.metres) }) {
    return false
  }

  if @is_done() {
    return authority.is_standing() and is_yard(sidings, authority.to)
  }

  call = @journal.current()
  authority.heading == @paths[@runs.size].heading
    and waits_fit(@journal.booked, @journal.actual, sidings, authority.metres)
    and now <= call.departs
    and (every i in 0..@journal.actual.size - 1 { @journal.actual[i].departs <= now })
    and if authority.is_standing() {
      call.place == authority.to
        and not @journal.is_on_last_call()
        and (call.arrives <= now or not @journal.has_left())
    } else {
      @journal.has_left()
        and authority.enters(call.place)
        and (now <= call.arrives or call.place != authority.to)
    }
}

spec fn is_yard(sidings: [Int], place: Int) -> Bool { place == 0 or place == sidings.size - 1 }

spec fn waits_fit(booked: [Call], actual: [Call], sidings: [Int], metres: Int) -> Bool {
  every i, call in actual {
    if was_held(booked, actual, i) {
      is_yard(sidings, call.place) or (sidings.get(call.place) else 0) >= metres
    }
  }
}

// Whether these calls put a train within its authority in this minute. The last call is in a yard,
// which needs none.
spec fn is_within(calls: [Call], place_count: Int, minute: Int, authority: Authority) -> Bool {
  every i in 1..calls.size {
    (left, call) = (calls[i - 1], calls[i])
    (if left.departs <= minute < call.arrives { authority.covers(min(left.place, call.place)) })
      and if i < place_count - 1 and call.arrives <= minute < call.departs {
        authority.holds(call.place)
      }
  }
}

// Whether these calls were within the train's authority in each minute so far.
spec fn kept_to(calls: [Call], place_count: Int, past: [Interlocking], train: Int) -> Bool {
  every minute, signals in past {
    0 <= train < signals.trains.size
      and is_within(calls, place_count, minute, signals.trains[train])
  }
}

// Whether the train had nothing left to do on this run by `now`.
spec fn Run.is_over_by(self, now: Int) -> Bool {
  every i in 1..@actual.size { @actual[i - 1].departs <= now and @actual[i].arrives <= now }
}

spec fn Working.kept_to(self, past: [Interlocking], train: Int, now: Int) -> Bool {
  place_count = @journal.booked.size
  (@is_done() or kept_to(@journal.actual, place_count, past, train)) and every run in @runs {
    run.is_over_by(now) and kept_to(run.actual, place_count, past, train)
  }
}

// It's standing, and has to be released or held in this minute.
spec fn Dispatcher.is_waiting(self, train: Int) -> Bool {
  0 <= train < @workings.size
    and not @workings[train].is_done()
    and @signals.trains[train].is_standing()
    and @workings[train].journal.current().departs == @now
    and (@now < midnight or @workings[train].journal.has_left())
}

// Nothing more happens to it in this minute.
spec fn Dispatcher.is_settled(self, train: Int) -> Bool {
  require 0 <= train < @workings.size

  (authority, call) = (@signals.trains[train], @workings[train].journal.current())
  @workings[train].is_done()
    or (@now < call.departs
      and (authority.is_standing() or call.place != authority.to or @now < call.arrives))
}

// Whether these trains are waiting, and are all that are left to settle of those below `end`.
spec fn Dispatcher.has_only_waiting(self, trains: [Int], end: Int) -> Bool {
  0 <= end <= @workings.size
    and (every train in trains { train < end and @is_waiting(train) })
    and (every later in 0..trains.size {
      every earlier in 0..later { trains[earlier] != trains[later] }
    })
    and every train in 0..end { @is_settled(train) or trains.has(train) }
}

// Whether the signals bear out this reason for holding a train, or with none, let it go.
spec fn Dispatcher.is_true_cause(self, train: Int, cause: Cause?) -> Bool {
  if not (0 <= train < @workings.size) { return false }
  route = @signals.next_route(train)
  given = cause else return @signals.is_clear(route)
  any other, blamed in @workings {
    given.blamed_train() == blamed.service.train and match given {
      :single_track(_) => @signals.is_in_the_way(:single_track(other), route)
      :no_room(_) => @signals.is_in_the_way(:no_room(other), route)
      :would_lock(_) => @signals.is_in_the_way(:would_lock(other), route)
      :gave_way(_) => other != train
        and @signals.is_clear(route)
        and @signals.next_route(other).shares_track_with(route)
      :breakdown | :previous_run => false
    }
  }
}

// Whether a train has been held for half an hour where this route begins or runs through, is going
// the same way, and isn't sure to be canceled.
spec fn Dispatcher.is_long_wait_on(self, route: Authority, train: Int) -> Bool {
  @signals.trains.get(train) is some(held)
    and @workings[train].waited >= 30
    and held.heading == route.heading
    and (route.from <= held.to < route.to or route.to < held.to <= route.from)
    and not @is_blocked_until_midnight(train)
}

// Whether it's in its yard, and a train that has some of its route is due to be there at midnight.
spec fn Dispatcher.is_blocked_until_midnight(self, train: Int) -> Bool {
  if not (0 <= train < @workings.size) or @workings[train].journal.has_left() { return false }
  route = @signals.next_route(train)
  any other, authority in @signals.trains {
    times = @workings[other].journal
    late = times.current().departs - times.booked[times.actual.size - 1].departs
    authority.shares_track_with(route) and any call in times.booked {
      (call.place == route.from or route.enters(call.place)) and call.departs + late >= midnight
    }
  }
}

spec fn Dispatcher.passes_long_wait(self, train: Int, other: Int) -> Bool {
  0 <= train < @workings.size and @is_long_wait_on(@signals.next_route(train), other)
}

// Whether those that have been held for half an hour come first, in the order of their waits.
spec fn Dispatcher.has_long_waits_first(self, trains: [Int]) -> Bool {
  require every train in trains { 0 <= train < @workings.size }

  every later in 0..trains.size {
    waited = @workings[trains[later]].waited
    waited < 30 or every earlier in 0..later { @workings[trains[earlier]].waited >= waited }
  }
}

// Whether nothing has changed but where the trains are.
spec fn Dispatcher.has_same_work(self, other: Dispatcher) -> Bool {
  @signals.sidings == other.signals.sidings
    and @workings.size == other.workings.size
    and every train, working in @workings {
      working.service == other.workings[train].service
        and working.paths == other.workings[train].paths
    }
}

// Whether only this train has changed since `was`, and within the same minute.
spec fn Dispatcher.changes_only(self, was: Dispatcher, train: Int) -> Bool {
  @has_same_work(was) and @now == was.now and @follows(was) and every other in 0..@workings.size {
    other == train
      or (identical(@workings[other], was.workings[other])
        and @signals.trains[other] == was.signals.trains[other])
  }
}

// Whether it's dispatching just these services, on this line.
spec fn Dispatcher.is_for(self, places: Line, services: [Service]) -> Bool {
  @signals.sidings == places.map(place => Int(place.siding))
    and (every working in @workings { services.has(working.service) })
    and every service in services { is_worked(service, @workings) }
}

spec fn is_worked(service: Service, workings: [Working]) -> Bool {
  service.timetable.departures.is_empty() or any working in workings { working.service == service }
}

spec fn Dispatcher.has_run(self, run: Run) -> Bool {
  any working in @workings { working.runs.has(run) }
}

proof fn finished_run_is_sound(
  dispatcher: Dispatcher,
  places: Line,
  services: [Service],
  run: Run,
) {
  require dispatcher.is_for(places, services), dispatcher.has_run(run)
  claim run.is_seen_through(places.size) and run.is_accounted_for()
  claim run.waits_where_it_fits(places, services)
}

// The position of the train that made this run.
spec fn Dispatcher.maker_of(self, run: Run) -> Int {
  require @has_run(run)
  claim 0 <= result < @workings.size and @workings[result].runs.has(run)

  @workings.find_where(working => working.runs.has(run)) else 0
}

// Wherever a run's times put it, the signals of that minute had given it the track.
proof fn had_the_leg(
  dispatcher: Dispatcher,
  places: Line,
  services: [Service],
  run: Run,
  leg: Int,
  minute: Int,
) {
  require dispatcher.is_for(places, services), dispatcher.has_run(run)
  require run.is_on(leg, minute, places, services)
  claim 0 <= minute < dispatcher.now
    and dispatcher.past[minute].trains[dispatcher.maker_of(run)].covers(leg)

  train = dispatcher.maker_of(run)
  prove run.is_seen_through(places.size) and run.is_over_by(dispatcher.now)
  signals = dispatcher.past[minute]
  prove is_within(run.actual, places.size, minute, signals.trains[train])
}

proof fn had_the_place(dispatcher: Dispatcher, run: Run, place: Int, minute: Int) {
  require dispatcher.has_run(run), 0 < place < dispatcher.signals.sidings.size - 1
  require run.stands_at(place, minute)
  claim 0 <= minute < dispatcher.now
    and dispatcher.past[minute].trains[dispatcher.maker_of(run)].holds(place)
}

proof fn runs_keep_apart(
  dispatcher: Dispatcher,
  places: Line,
  services: [Service],
  a: Run,
  b: Run,
) {
  require dispatcher.is_for(places, services), dispatcher.has_run(a), dispatcher.has_run(b)
  claim never_share_a_stretch(a, b, places, services)

  prove every minute: Int {
    every leg: Int {
      every other: Int {
        if a.is_on(leg, minute, places, services)
            and b.is_on(other, minute, places, services)
            and is_one_stretch(places, leg, other) {
          a.train == b.train
        }
      }
    }
  } by {
    had_the_leg(dispatcher, places, services, a, leg, minute)
    had_the_leg(dispatcher, places, services, b, other, minute)
    interlocking.stretch_has_one_train(
      dispatcher.past[minute],
      dispatcher.maker_of(a),
      dispatcher.maker_of(b),
      leg,
      other,
    )
  }
}

proof fn runs_leave_room(dispatcher: Dispatcher, places: Line, a: Run, b: Run, c: Run) {
  require dispatcher.signals.sidings.size == places.size
  require dispatcher.has_run(a), dispatcher.has_run(b), dispatcher.has_run(c)
  claim never_crowd_a_place(a, b, c, places)

  prove every minute: Int {
    every place in 1..places.size - 1 {
      if a.stands_at(place, minute) and b.stands_at(place, minute) and c.stands_at(place, minute) {
        a.train == b.train or b.train == c.train or a.train == c.train
      }
    }
  } by {
    had_the_place(dispatcher, a, place, minute)
    had_the_place(dispatcher, b, place, minute)
    had_the_place(dispatcher, c, place, minute)
    interlocking.place_has_two_trains(
      dispatcher.past[minute],
      dispatcher.maker_of(a),
      dispatcher.maker_of(b),
      dispatcher.maker_of(c),
      place,
    )
  }
}

proof fn runs_are_sound(dispatcher: Dispatcher, places: Line, services: [Service], runs: [Run]) {
  require dispatcher.is_for(places, services), every run in runs { dispatcher.has_run(run) }
  claim every run in runs {
    run.is_seen_through(places.size)
      and run.is_accounted_for()
      and run.waits_where_it_fits(places, services)
  } by {
    finished_run_is_sound(dispatcher, places, services, run)
  }

  claim every a in runs {
    every b in runs { never_share_a_stretch(a, b, places, services) }
  } by {
    runs_keep_apart(dispatcher, places, services, a, b)
  }

  claim every a in runs {
    every b in runs {
      every c in runs { never_crowd_a_place(a, b, c, places) }
    }
  } by {
    runs_leave_room(dispatcher, places, a, b, c)
  }
}

proof fn every_departure_is_run(
  dispatcher: Dispatcher,
  places: Line,
  services: [Service],
  runs: [Run],
) {
  require dispatcher.is_for(places, services)
  require every working in dispatcher.workings {
    working.is_done() and every run in working.runs { runs.has(run) }
  }

  claim every service in services { service.has_its_runs(runs) }

  prove every working in dispatcher.workings {
    every i, departure in working.service.timetable.departures {
      runs.has(working.runs[i]) and working.runs[i].booked.first()?.departs == departure.at
    }
  }

  prove every working in dispatcher.workings { working.service.has_its_runs(runs) }
}
