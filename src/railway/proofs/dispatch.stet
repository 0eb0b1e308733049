// What the dispatcher keeps true from one move to the next, which is why `run_day`'s claims hold.
part of dispatch

// Whether a train's journal and its signals agree about where it is.
spec fn Working.is_in_step(self, sidings: [Int], authority: Authority, now: Int) -> Bool {
  if @journal.booked.size != sidings.size or authority.metres != @service.stock.metres() {
    return false
  }

  if not (every run in @runs { waits_fit(run.booked, run.actual, sidings, authority.metres) }) {
    return false
  }

  if @is_done() {
    return authority.is_standing() and is_yard(sidings, authority.to)
  }

  call = @journal.current()
  authority.heading == @paths[@runs.size].heading
    and waits_fit(@journal.booked, @journal.actual, sidings, authority.metres)
    and now <= call.departs
    and (every i in 0..@journal.actual.size - 1 { @journal.actual[i].departs <= now })
    and if authority.is_standing() {
      call.place == authority.to
        and not @journal.is_on_last_call()
        and (call.arrives <= now or not @journal.has_left())
    } else {
      @journal.has_left()
        and authority.enters(call.place)
        and (now <= call.arrives or call.place != authority.to)
    }
}

spec fn is_yard(sidings: [Int], place: Int) -> Bool { place == 0 or place == sidings.size - 1 }

spec fn waits_fit(booked: [Call], actual: [Call], sidings: [Int], metres: Int) -> Bool {
  every i, call in actual {
    if was_held(booked, actual, i) {
      is_yard(sidings, call.place) or (sidings.get(call.place) else 0) >= metres
    }
  }
}

// It's standing, and has to be released or held in this minute.
spec fn Dispatcher.is_waiting(self, train: Int) -> Bool {
  0 <= train < @workings.size
    and not @workings[train].is_done()
    and @signals.trains[train].is_standing()
    and @workings[train].journal.current().departs == @now
    and (@now < midnight or @workings[train].journal.has_left())
}

// Nothing more happens to it in this minute.
spec fn Dispatcher.is_settled(self, train: Int) -> Bool {
  require 0 <= train < @workings.size

  (authority, call) = (@signals.trains[train], @workings[train].journal.current())
  @workings[train].is_done()
    or (@now < call.departs
      and (authority.is_standing() or call.place != authority.to or @now < call.arrives))
}

// Whether these trains are waiting, and are all that are left to settle of those below `end`.
spec fn Dispatcher.has_only_waiting(self, trains: [Int], end: Int) -> Bool {
  0 <= end <= @workings.size
    and (every train in trains { train < end and @is_waiting(train) })
    and (every later in 0..trains.size {
      every earlier in 0..later { trains[earlier] != trains[later] }
    })
    and every train in 0..end { @is_settled(train) or trains.has(train) }
}

// Whether nothing has changed but where the trains are.
spec fn Dispatcher.has_same_work(self, other: Dispatcher) -> Bool {
  @signals.sidings == other.signals.sidings
    and @workings.size == other.workings.size
    and every train, working in @workings {
      working.service == other.workings[train].service
        and working.paths == other.workings[train].paths
    }
}

spec fn Dispatcher.changes_only(self, was: Dispatcher, train: Int) -> Bool {
  @has_same_work(was) and @now == was.now and every other in 0..@workings.size {
    other == train
      or (identical(@workings[other], was.workings[other])
        and @signals.trains[other] == was.signals.trains[other])
  }
}

spec fn Dispatcher.is_for(self, places: Line, services: [Service]) -> Bool {
  @signals.sidings == places.map(place => Int(place.siding))
    and every working in @workings { services.has(working.service) }
}

spec fn Dispatcher.has_run(self, run: Run) -> Bool {
  any working in @workings { working.runs.has(run) }
}

proof fn finished_run_is_sound(
  dispatcher: Dispatcher,
  places: Line,
  services: [Service],
  run: Run,
) {
  require dispatcher.is_for(places, services), dispatcher.has_run(run)
  claim run.is_seen_through(places.size) and run.is_accounted_for()
  claim run.waits_where_it_fits(places, services)
}
