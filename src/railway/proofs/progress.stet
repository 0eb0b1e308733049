// Why every day comes to an end. In each minute, either a train gets a step further, or some train
// gets a minute nearer to the time when it's due to.
part of dispatch

// A step is leaving a place, or filing a run.
spec fn Working.steps_left(self) -> Int {
  claim result >= 0

  if @is_done() { return 0 }
  (@paths.size - @runs.size) * (@journal.booked.size + 1) - @journal.actual.size
}

// How long after `minute` it will next be ready.
spec fn Working.idle_after(self, minute: Int) -> Int {
  claim result >= 0

  if @is_done() { 0 } else { max(@journal.current().departs - minute, 0) }
}

spec fn Dispatcher.steps_left(self) -> Int { @workings.sum(working => working.steps_left()) }

spec fn Dispatcher.idle_minutes(self) -> Int { @workings.sum(working => working.idle_after(@now)) }

// Whether each train has either got further since `was`, or at worst been held for that minute.
spec fn Dispatcher.follows(self, was: Dispatcher) -> Bool {
  @workings.size == was.workings.size and every train, working in @workings {
    earlier = was.workings[train]
    working.steps_left() < earlier.steps_left()
      or (working.steps_left() == earlier.steps_left()
        and working.idle_after(was.now + 1) == earlier.idle_after(was.now + 1))
  }
}

spec fn Dispatcher.has_moved(self, was: Dispatcher) -> Bool {
  @workings.size == was.workings.size
    and any train, working in @workings { working.steps_left() < was.workings[train].steps_left() }
}

// Whether there's work left, and every train that has any is ready now.
spec fn Dispatcher.is_all_due(self) -> Bool {
  (any working in @workings { not working.is_done() })
    and every working in @workings { working.idle_after(@now) == 0 }
}

// Whether there's work left, and every train that has any is one of these, and is standing.
spec fn Dispatcher.is_all_waiting(self, trains: [Int]) -> Bool {
  trains.size > 0
    and (every train in trains { @is_waiting(train) })
    and every train, working in @workings { working.is_done() or trains.has(train) }
}

// Whether the `i`th of these trains has a clear route, which overtakes none of those before it.
spec fn Dispatcher.is_free_to_go(self, waiting: [Int], i: Int) -> Bool {
  require 0 <= i < waiting.size, every train in waiting { 0 <= train < @workings.size }

  route = @signals.next_route(waiting[i])
  @signals.is_clear(route) and every j in 0..i { not route.overtakes(@signals.trains[waiting[j]]) }
}

// If every train is waiting, none is moving or still to come, and the signals leave some train a
// way off the line. Any train that it would overtake has one too, so the first such in turn can go.
proof fn some_train_can_go(dispatcher: Dispatcher, waiting: [Int]) {
  require dispatcher.is_all_waiting(waiting)
  claim any i in 0..waiting.size { dispatcher.is_free_to_go(waiting, i) }

  signals = dispatcher.signals
  prove every train in signals.trains { train.is_standing() }
  if signals.trains.find_where(train => not signals.is_yard(train.to)) is some(out) {
    interlocking.never_locks_up(signals, out)
    free = signals.trains.find_where(
      train => not signals.is_yard(train.to) and signals.has_way_out(train)
    ) else 0
    prove waiting.has(free)
  } else {
    prove signals.has_way_out(signals.trains[waiting[0]])
  }

  first = waiting.find_where(train => signals.has_way_out(signals.trains[train])) else 0
  prove signals.has_way_out(signals.trains[waiting[first]])
  route = signals.next_route(waiting[first])

  // It has a way to every place ahead, and its next route goes to one of them.
  prove signals.is_clear(route)
  prove every j in 0..first { not route.overtakes(signals.trains[waiting[j]]) } by {
    interlocking.overtaken_has_way_out(signals, waiting[first], waiting[j])
  }
}

proof fn day_nears_its_end(was: Dispatcher, now: Dispatcher) {
  require now.follows(was), now.now == was.now + 1
  require any working in was.workings { not working.is_done() }
  require now.has_moved(was) or not was.is_all_due()
  claim now.steps_left() >= 0 and now.idle_minutes() >= 0
  claim now.steps_left() < was.steps_left()
    or (now.steps_left() == was.steps_left() and now.idle_minutes() < was.idle_minutes())
}
