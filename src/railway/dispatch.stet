// Runs a whole day, a minute at a time. The dispatcher only chooses who goes first: the signals
// decide who may go, and each run's journal keeps its times.
import ./interlocking { Authority, Interlocking, Obstacle }
import ./journal { Cause, Delay, Journal }
import ./line { Heading, Line }
import ./orders { Orders }
import ./stock { Stock }
import ./timetable { Call, Path, Timetable, midnight, turnaround_minutes }

// A train that has been held this long goes ahead of all that haven't, whatever their kind.
const patience_minutes = 30

// A train that's to be dispatched. `train` is the number that delays will know it by.
pub data Service { train: Int, stock: Stock, timetable: Timetable }

// What became of one departure.
pub data Run {
  train: Int,
  heading: Heading,
  booked: List<Call>,
  actual: List<Call>,
  delays: List<Delay>,
}

// A run that hasn't left by midnight is canceled, and `actual` has only the yard where it waited.
pub fn Run.is_canceled(self) -> Bool { @actual.size == 1 }

pub fn Run.minutes_late(self) -> Int {
  @actual[@actual.size - 1].departs - @booked[@actual.size - 1].departs
}

// A train on its way through the day's work.
type Working {
  service: Service,
  rank: Int,
  lot: u64,
  paths: List<Path>,
  runs: List<Run> = [],  // Those that it has finished. It's on the path after them.
  journal: Journal,
  waited: Int = 0,  // How long it has been held at the place where it's standing.
}

fn Working.is_done(self) -> Bool { @runs.size == @paths.size }

fn Working.arrives_at(self, now: Int) -> Bool {
  not @is_done() and @journal.has_left() and @journal.current().arrives == now
}

fn Working.is_ready_at(self, now: Int) -> Bool {
  not @is_done() and @journal.current().departs == now
}

// Of the trains that are ready, the one with the lowest of these is asked first.
fn Working.turn(self) -> (Int, Int, u64) {
  (if @is_overdue() { -1 } else { @rank }, -@waited, @lot)
}

fn Working.is_overdue(self) -> Bool { @waited >= patience_minutes }

// When the train will reach and leave a place on this run, if it loses no more time.
fn Working.expected_at(self, place: Int) -> Call {
  booked = @journal.booked[(place - @journal.booked[0].place).abs()]
  late = @journal.minutes_late()
  Call { place, arrives: booked.arrives + late, departs: booked.departs + late }
}

fn Working.hold(edit self, cause: Cause) {
  @journal.hold(1, cause)
  @waited += 1
}

fn Working.advance(edit self, given: Orders, day: Int) {
  leg = @journal.actual.size - 1
  breakdown = given.breakdown(day, @service.train, @runs.size, @journal.booked.size - 1)
  @journal.advance(if breakdown is some(found) and found.leg == leg { found.minutes } else { 0 })
  @waited = 0
}

// Files the train's run, and begins its next, which it will be fit to leave on at `ready`.
fn Working.end_run(edit self, ready: Int) {
  @waited = 0
  loop {
    @runs.push(Run {
      train: @service.train,
      heading: @paths[@runs.size].heading,
      booked: @journal.booked,
      actual: @journal.actual,
      delays: @journal.delays,
    })

    path = @paths.get(@runs.size) else return
    @journal = Journal.new(path.calls)
    late = min(ready, midnight) - path.departs()
    if late > 0 { @journal.hold(late, :previous_run) }
    if ready < midnight { return }
  }
}

// A train has the same position in `workings` as it has in the signals.
type Dispatcher { day: Int, given: Orders, signals: Interlocking, workings: List<Working> = [] }

// Returns a run for every departure, in the order of their booked times.
pub fn run_day(places: Line, services: [Service], given: Orders, day: Int) -> List<Run> {
  signals = Interlocking.new(places.map(place => Int(place.siding)))
  var dispatcher = Dispatcher { day, given, signals }
  for service in services {
    paths = service.timetable.paths(places, service.stock.kind)
    first = paths.first() else continue
    dispatcher.signals.add_train(service.stock.metres(), first.heading)
    dispatcher.workings.push(Working {
      service,
      rank: given.rank(service.stock.kind),
      lot: orders.lot(day, service.train),
      journal: Journal.new(first.calls),
      paths,
    })
  }

  var now = 0
  while not dispatcher.workings.all(working => working.is_done()) {
    dispatcher.run_minute(now)
    now += 1
  }

  runs = dispatcher.workings.flat_map(working => working.runs)
  runs.sorted_by(run => (run.booked[0].departs, run.train))
}

// Trains give up track before any is handed out, so one can leave in the minute that another comes.
fn Dispatcher.run_minute(edit self, now: Int) {
  var ready = List<Int>()
  for train in 0..@workings.size {
    if @workings[train].arrives_at(now) { @arrive(train, now) }
    if not @workings[train].is_ready_at(now) { continue }

    journal = @workings[train].journal
    if not @signals.trains[train].is_standing() {
      @signals.pass(train, journal.current().place)
      @workings[train].advance(@given, @day)
    } else if now == midnight and not journal.has_left() {
      @workings[train].end_run(ready: midnight)
    } else {
      ready.push(train)
    }
  }

  ready.sort_by(train => @workings[train].turn())
  @release_in_turn(ready)
}

// A train that leaves a place makes room there, so after each release the first in turn is asked
// again. Those that are left are held for the minute.
fn Dispatcher.release_in_turn(edit self, take ready: List<Int>) {
  var waiting = ready, causes = @causes_to_hold(waiting)
  while causes.find_where(cause => cause is none) is some(first) {
    if @signals.release(waiting[first]) is not none { panic("the route was clear") }
    @workings[waiting[first]].advance(@given, @day)
    waiting.remove(first)
    causes = @causes_to_hold(waiting)
  }

  for i, train in waiting {
    @workings[train].hold(causes[i] else panic("it would have been released"))
  }
}

// Why each of these trains can't go now, or none if it can.
//
// Giving way can't lock up the line. It's only ever to a train that isn't ready yet, or to one
// that's waiting for a moving train, and both of those end by themselves.
fn Dispatcher.causes_to_hold(self, waiting: [Int]) -> List<Cause?> {
  // Single track is kept for the first train that's queuing for it. Otherwise a long train, which
  // needs several stretches at once, would never find them all free.
  var queue = List<(Int, Authority)>(), causes = List<Cause?>()
  for train in waiting {
    route = @signals.next_route(train)
    if @signals.obstacle(route) is some(obstacle) {
      if obstacle is :single_track(_) { queue.push((train, route)) }
      causes.push(@cause_of(obstacle))
    } else {
      queuing = queue.first_where(((_, wanted)) => wanted.shares_track_with(route))?.0
      first = queuing else @superior_approaching(train, route, waiting)
      causes.push(first.map(other => Cause.gave_way(@workings[other].service.train)))
    }
  }

  causes
}

// Finds a train of a higher priority that will want some of this route before `train` has cleared
// it. This is what lets an express overtake.
fn Dispatcher.superior_approaching(self, train: Int, route: Authority, waiting: [Int]) -> Int? {
  working = @workings[train]
  if working.is_overdue() { return none }

  // It's no use waiting for a train that won't come until this one is overdue, and goes anyway.
  overdue_at = working.journal.current().departs - working.waited + patience_minutes
  deadline = min(working.expected_at(route.to).arrives, overdue_at)
  for other, superior in @workings {
    if superior.is_done() or superior.rank >= working.rank or waiting.has(other) { continue }

    authority = @signals.trains[other]
    ends_run = @signals.is_yard(authority.to) and not authority.is_standing()
    if not ends_run
        and superior.expected_at(authority.to).departs < deadline
        and @signals.next_route(other).shares_track_with(route) {
      return other
    }
  }

  none
}

fn Dispatcher.arrive(edit self, train: Int, now: Int) {
  if @workings[train].journal.current().place != @signals.trains[train].to { return }
  @signals.arrive(train)
  if @workings[train].journal.is_on_last_call() {
    @workings[train].end_run(ready: now + turnaround_minutes)
  }
}

fn Dispatcher.cause_of(self, obstacle: Obstacle) -> Cause {
  match obstacle {
    :single_track(other) => :single_track(@workings[other].service.train)
    :no_room(other) => :no_room(@workings[other].service.train)
    :would_lock(other) => :would_lock(@workings[other].service.train)
  }
}
