// Runs a whole day, a minute at a time. The dispatcher only chooses who goes first: the signals
// decide who may go, and each run's journal keeps its times.
part promises, proofs/dispatch, proofs/progress

import ./interlocking { Authority, Interlocking, Obstacle }
import ./journal { Cause, Delay, Journal }
import ./line { Heading, Line }
import ./orders { Orders }
import ./stock { Stock }
import ./timetable { Call, Path, Timetable, midnight, turnaround_minutes }

// A train that has been held at one place for this long has a "long wait". It then takes its turn
// ahead of all that haven't, and no longer gives way to a more important kind. Nor is it overtaken
// by a train that has waited less, unless it's shut in until midnight.
const long_wait_minutes = 30

// The host ranks the kinds from 0, with the lowest first, so this comes ahead of them all.
const long_wait_rank = -1

// A train that's to be dispatched. `train` is the number that delays will know it by.
pub data Service { train: Int, stock: Stock, timetable: Timetable }

// What became of one departure.
pub data Run {
  train: Int,
  heading: Heading,
  booked: List<Call>,
  actual: List<Call>,
  delays: List<Delay>,
}

// A run that hasn't left by midnight is canceled, and `actual` has only the yard where it waited.
pub fn Run.is_canceled(self) -> Bool { @actual.size == 1 }

pub fn Run.minutes_late(self) -> Int {
  @actual[@actual.size - 1].departs - @booked[@actual.size - 1].departs
}

// A train on its way through the day's work.
type Working {
  service: Service,
  rank: Int,
  lot: u64,
  paths: List<Path>,
  runs: List<Run> = [],  // Those that it has finished. It's on the path after them.
  journal: Journal,
  waited: Int = 0,  // How long it has been held at the place where it's standing.
}
  claim @rank >= 0
  claim @runs.size <= @paths.size and @paths.size == @service.timetable.departures.size
  claim every i, path in @paths {
    path.calls.first()?.departs == @service.timetable.departures[i].at
  }
  claim every i, run in @runs { run.booked == @paths[i].calls }
  claim every path in @paths { path.is_whole(@journal.booked.size) }
  claim every i in 1..@paths.size { @paths[i].heading != @paths[i - 1].heading }
  claim @runs.size >= @paths.size or @journal.booked == @paths[@runs.size].calls

  // No run sets out after midnight.
  claim @journal.actual[0].departs <= midnight
  claim @journal.actual[0].departs < midnight or not @journal.has_left()

  claim every run in @runs {
    run.train == @service.train
      and run.is_seen_through(@journal.booked.size)
      and run.is_accounted_for()
  }

fn Working.is_done(self) -> Bool { @runs.size == @paths.size }

fn Working.arrives_at(self, now: Int) -> Bool {
  not @is_done() and @journal.has_left() and @journal.current().arrives == now
}

fn Working.is_ready_at(self, now: Int) -> Bool {
  not @is_done() and @journal.current().departs == now
}

// Of the trains that are ready, the one with the lowest of these is asked first. That goes by
// rank, then by the longest wait, and then by the day's lot.
fn Working.turn(self) -> (Int, Int, u64) {
  (if @has_long_wait() { long_wait_rank } else { @rank }, -@waited, @lot)
}

fn Working.has_long_wait(self) -> Bool { @waited >= long_wait_minutes }

// When the train will reach and leave a place on this run, if it loses no more time.
fn Working.expected_at(self, place: Int) -> Call {
  booked = @journal.booked[(place - @journal.booked[0].place).abs()]
  late = @journal.minutes_late()
  Call { place, arrives: booked.arrives + late, departs: booked.departs + late }
}

fn Working.hold(edit self, cause: Cause) {
  proved require not @is_done() and (@journal.has_left() or @journal.current().departs < midnight)

  @journal.hold(1, cause)
  @waited += 1
}

fn Working.advance(edit self, given: Orders, day: Int) {
  proved require not @is_done() and (@journal.has_left() or @journal.current().departs < midnight)

  leg = @journal.actual.size - 1
  breakdown = given.breakdown(day, @service.train, @runs.size, @journal.booked.size - 1)
  @journal.advance(if breakdown is some(found) and found.leg == leg { found.minutes } else { 0 })
  @waited = 0
}

// Files the train's run, and begins its next, which it will be fit to leave on at `ready`.
fn Working.end_run(edit self, ready: Int) {
  proved require not @is_done()
  proved require @journal.is_on_last_call()
    or (not @journal.has_left() and @journal.current().departs == midnight)
  spec was = old self
  claim @service == was.service
    and @paths == was.paths
    and @journal.booked.size == was.journal.booked.size
  claim @runs.size > was.runs.size and was.runs.is_prefix_of(@runs)
  claim @runs[was.runs.size].booked == was.journal.booked
    and @runs[was.runs.size].actual == was.journal.actual
  claim every i in was.runs.size + 1..@runs.size { @runs[i].actual.size == 1 }
  claim @is_done()
    or (ready < midnight
      and @runs.size == was.runs.size + 1
      and not @journal.has_left()
      and ready <= @journal.current().departs)

  @waited = 0
  loop {
    decreases @paths.size - @runs.size

    @runs.push(Run {
      train: @service.train,
      heading: @paths[@runs.size].heading,
      booked: @journal.booked,
      actual: @journal.actual,
      delays: @journal.delays,
    })

    path = @paths.get(@runs.size) else return
    @journal = Journal.new(path.calls)
    late = min(ready, midnight) - path.departs()
    if late > 0 { @journal.hold(late, :previous_run) }
    if ready < midnight { return }
  }
}

// A train has the same position in `workings` as it has in the signals.
type Dispatcher {
  day: Int,
  given: Orders,
  signals: Interlocking,
  workings: List<Working>,
  now: Int = 0,
  past: ProofOnly<List<Interlocking>> = proof_only([]),  // The signals at the end of each minute.
}
  claim @now >= 0 and @workings.size == @signals.trains.size
  claim every train, working in @workings {
    @signals.trains.get(train) is some(authority)
      and working.is_in_step(@signals.sidings, authority, @now)
  }

  // In each minute so far, every train's times put it where its signals let it be.
  claim @past.size == @now
  claim every signals in @past { @signals.has_same_trains(signals) }
  claim every train, working in @workings { working.kept_to(@past, train, @now) }

// Returns a run for every departure, in the order of their booked times.
pub fn run_day(places: Line, services: [Service], given: Orders, day: Int) -> List<Run> {
  // The day ends, so neither the signals nor giving way can lock up the line.
  claim terminates

  // Two trains are never on the same stretch of single track, and three never stand at one place.
  claim every a in result {
    every b in result { never_share_a_stretch(a, b, places, services) }
  }

  claim every a in result {
    every b in result {
      every c in result { never_crowd_a_place(a, b, c, places) }
    }
  }

  // Each departure has a run, and there are no others.
  claim every service in services { service.has_its_runs(result) }
  claim result.size == services.sum(service => service.timetable.departures.size)

  // Each run that sets out gets to the other end, and every minute that it loses has one cause.
  claim every run in result { run.is_seen_through(places.size) and run.is_accounted_for() }

  // A train is only ever held at a place that fits it.
  claim every run in result { run.waits_where_it_fits(places, services) }

  var dispatcher = Dispatcher.new(places, services, given, day)
  spec first = dispatcher
  while not dispatcher.workings.all(working => working.is_done()) {
    // The trains and their timetables are the same all day.
    invariant dispatcher.has_same_work(first)
    decreases (dispatcher.steps_left(), dispatcher.idle_minutes())

    spec was = dispatcher
    dispatcher.run_minute()
    proof day_nears_its_end(was, dispatcher)
  }

  runs = dispatcher.finished_runs()
  proof every_departure_is_run(dispatcher, places, services, runs)
  proof runs_are_sound(dispatcher, places, services, runs)
  runs
}

fn Dispatcher.finished_runs(self) -> List<Run> {
  claim result.size == @workings.sum(working => working.runs.size)
  claim every run in result { @has_run(run) }
  claim every working in @workings {
    every run in working.runs { result.has(run) }
  }

  runs = @workings.flat_map(working => working.runs)
  runs.sorted_by(run => (run.booked[0].departs, run.train))
}

fn Dispatcher.new(places: Line, services: [Service], given: Orders, day: Int) -> Dispatcher {
  claim result.is_for(places, services)
  claim result.workings.sum(working => working.paths.size)
    == services.sum(service => service.timetable.departures.size)

  var signals = Interlocking.new(places.map(place => Int(place.siding)))
  var workings = List<Working>()

  // Where two trains are equally to blame, the first is named, so their order is drawn by lot.
  drawn = services.sorted_by(service => orders.lot(day, service.train))
  prove every service in services { drawn.has(service) }
  prove every service in drawn { services.has(service) }
  for done, service in drawn {
    invariant every working in workings { services.has(working.service) }
    invariant every i in 0..done { is_worked(drawn[i], workings) }
    invariant signals.sidings == places.map(place => Int(place.siding))
    invariant workings.size == signals.trains.size

    invariant workings.sum(working => working.paths.size)
      == drawn[..done].sum(it => it.timetable.departures.size)

    paths = service.timetable.paths(places, service.stock.kind)
    first = paths.first() else continue
    signals.add_train(service.stock.metres(), first.heading)
    workings.push(Working {
      service,
      rank: given.rank(service.stock.kind),
      lot: orders.lot(day, service.train),
      journal: Journal.new(first.calls),
      paths,
    })
  }

  Dispatcher { day, given, signals, workings }
}

// Trains give up track before any is handed out, so one can leave in the minute that another comes.
fn Dispatcher.run_minute(edit self) {
  claim @has_same_work(old self) and @now == old @now + 1
  claim @follows(old self)
  claim if (old self).is_all_due() { @has_moved(old self) }

  var ready = List<Int>()
  for train in 0..@workings.size {
    invariant @has_same_work(old self) and @has_only_waiting(ready, train)

    invariant @now == old @now and @follows(old self)
    invariant @has_moved(old self) or identical(@workings, old @workings)

    if @move_on(train) { ready.push(train) }
  }

  ready.sort_by(train => @workings[train].turn())
  @release_in_turn(ready)
  @end_minute()
}

fn Dispatcher.end_minute(edit self) {
  proved require every train in 0..@workings.size { @is_settled(train) }
  claim @workings == old @workings and @signals == old @signals and @now == old @now + 1

  @past = proof_only(@past + [@signals])
  @now += 1
}

// Does whatever a train needs no release for. Returns true if it's then ready for one.
fn Dispatcher.move_on(edit self, train: Int) -> Bool {
  require 0 <= train < @workings.size
  claim @changes_only(old self, train)
  claim @has_moved(old self) or identical(@workings, old @workings)
  claim if result { @is_waiting(train) } else { @is_settled(train) }

  if @workings[train].arrives_at(@now) { @arrive(train) }
  if not @workings[train].is_ready_at(@now) { return false }

  if not @signals.trains[train].is_standing() {
    @signals.pass(train, @workings[train].journal.current().place)
    @workings[train].advance(@given, @day)
    false
  } else if @now == midnight and not @workings[train].journal.has_left() {
    @workings[train].end_run(ready: midnight)
    false
  } else {
    true
  }
}

fn Dispatcher.arrive(edit self, train: Int) {
  proved require 0 <= train < @workings.size and @workings[train].arrives_at(@now)
  claim @changes_only(old self, train)
  claim @has_moved(old self) or identical(@workings, old @workings)
  claim @signals.trains[train].is_standing()
    or @workings[train].journal.current().place != @signals.trains[train].to

  if @workings[train].journal.current().place != @signals.trains[train].to { return }
  @signals.arrive(train)
  if @workings[train].journal.is_on_last_call() {
    @workings[train].end_run(ready: @now + turnaround_minutes)
  }
}

// A train that leaves a place makes room there, so after each release the first in turn is asked
// again. Those that are left are held for the minute.
fn Dispatcher.release_in_turn(edit self, take ready: List<Int>) {
  proved require @has_only_waiting(ready, @workings.size) and @has_long_waits_first(ready)
  claim @has_same_work(old self) and @now == old @now
  claim every train in 0..@workings.size { @is_settled(train) }
  claim @follows(old self)
  claim if (old self).is_all_waiting(old ready) { @has_moved(old self) }

  var waiting = ready, causes = @causes_to_hold(waiting)
  proof if @is_all_waiting(waiting) { some_train_can_go(self, waiting) }
  while causes.find_where(cause => cause is none) is some(first) {
    invariant @has_same_work(old self) and @now == old @now
    invariant @has_only_waiting(waiting, @workings.size)
    invariant @has_long_waits_first(waiting)

    invariant @follows(old self)
    invariant @has_moved(old self) or not (old self).is_all_waiting(old ready) or causes.has(none)
    decreases waiting.size
    invariant causes == @causes_to_hold(waiting)

    @release(waiting[first])
    waiting.remove(first)
    causes = @causes_to_hold(waiting)
  }

  for i, train in waiting {
    invariant @has_same_work(old self) and @now == old @now
    invariant @has_only_waiting(waiting[i..], @workings.size)

    invariant @follows(old self)
    invariant @has_moved(old self) or not (old self).is_all_waiting(old ready)
    invariant every j in i..waiting.size { @is_true_cause(waiting[j], causes[j]) }

    prove waiting[i..] == [train] + waiting[i + 1..]
    @hold(train, causes[i] else panic("it would have been released"))
  }
}

fn Dispatcher.release(edit self, train: Int) {
  proved require @is_waiting(train) and @is_true_cause(train, none)

  // A train that has been held for half an hour is never overtaken by one that has waited less.
  proved require every other, held in @workings {
    if @is_waiting(other) and @passes_long_wait(train, other) {
      @workings[train].waited >= held.waited
    }
  }

  claim @changes_only(old self, train) and @is_settled(train) and @has_moved(old self)

  if @signals.release(train) is not none { panic("the route was clear") }
  @workings[train].advance(@given, @day)
}

fn Dispatcher.hold(edit self, train: Int, cause: Cause) {
  proved require @is_waiting(train) and @is_true_cause(train, cause)
  claim @signals == old @signals and @workings[train].journal.delays.last()?.cause == cause
  claim @changes_only(old self, train) and @is_settled(train)

  @workings[train].hold(cause)
}

// A train that's waiting for another to clear some single track on this route.
data QueuingTrain { train: Int, route: Authority }

// Why each of these trains can't go now, or none if it can. They're in the order of their turns. A
// train is held by the signals, or else because it gives way.
//
// Giving way can't lock up the line. If it's to a train that isn't ready yet, or to one that's
// waiting for a moving train, it ends by itself. Otherwise it's to one that's earlier in turn and
// no further back, which has a way off the line whenever this one does.
fn Dispatcher.causes_to_hold(self, waiting: [Int]) -> List<Cause?> {
  proved require @has_only_waiting(waiting, @workings.size)
  claim result.size == waiting.size
  claim every i, cause in result { @is_true_cause(waiting[i], cause) }
  claim every i, cause in result {
    if cause is none {
      every j in 0..i { not @passes_long_wait(waiting[i], waiting[j]) }
    }
  }

  claim if @is_all_waiting(waiting) {
    every i, cause in result { cause is none or not @is_free_to_go(waiting, i) }
  }

  var queue = List<QueuingTrain>(), causes = List<Cause?>()
  for i, train in waiting {
    invariant causes.size == i
    invariant if @is_all_waiting(waiting) {
      queue.is_empty()
        and every j, cause in causes { cause is none or not @is_free_to_go(waiting, j) }
    }

    invariant every j, cause in causes {
      if cause is none {
        every k in 0..j { not @passes_long_wait(waiting[j], waiting[k]) }
      }
    }

    // The signals bear out each cause so far, and each train in the queue is blocked.
    invariant every j, cause in causes { @is_true_cause(waiting[j], cause) }
    invariant every entry in queue {
      0 <= entry.train < @workings.size
        and entry.route == @signals.next_route(entry.train)
        and not @signals.is_clear(entry.route)
    }

    route = @signals.next_route(train)
    if @signals.obstacle(route) is some(obstacle) {
      if obstacle is :single_track(_) and not @is_shut_in(train) {
        queue.push(QueuingTrain { train, route })
      }

      causes.push(@cause_of(obstacle))
    } else {
      favored = @train_to_give_way_to(waiting, i, route, queue)
      causes.push(favored.map(other => Cause.gave_way(@workings[other].service.train)))
    }
  }

  causes
}

// There are three reasons for the `i`th waiting train to give way, though its route is clear. Any
// of them holds it, but only the first that applies names a train. So their order decides who's
// blamed, and who pays compensation.
fn Dispatcher.train_to_give_way_to(
  self,
  waiting: [Int],
  i: Int,
  route: Authority,
  queue: [QueuingTrain],
) -> Int? {
  first_queuing_for(route, queue)
    else @superior_approaching(waiting[i], route, waiting)
    else @first_long_wait_on(route, waiting[..i])
}

// Single track is kept for the first train that's queuing for it. Otherwise a long train, which
// needs several stretches at once, would never find them all free.
fn first_queuing_for(route: Authority, queue: [QueuingTrain]) -> Int? {
  queue.first_where(entry => entry.route.shares_track_with(route))?.train
}

// Finds a train of a higher priority that will want some of this route before `train` has cleared
// it. This is what lets an express overtake.
fn Dispatcher.superior_approaching(self, train: Int, route: Authority, waiting: [Int]) -> Int? {
  claim if result is some(other) {
    0 <= other < @workings.size
      and not @workings[other].is_done()
      and not waiting.has(other)
      and @workings[other].rank < @workings[train].rank
      and @signals.next_route(other).shares_track_with(route)
  }

  working = @workings[train]
  if working.has_long_wait() { return none }

  // It's no use waiting for a train that won't come until this one has a long wait, and goes
  // anyway.
  long_wait_from = working.journal.current().departs - working.waited + long_wait_minutes
  deadline = min(working.expected_at(route.to).arrives, long_wait_from)
  for other, superior in @workings {
    if superior.is_done() or superior.rank >= working.rank or waiting.has(other) { continue }

    authority = @signals.trains[other]
    ends_run = @signals.is_yard(authority.to) and not authority.is_standing()
    if not ends_run
        and superior.expected_at(authority.to).departs < deadline
        and @signals.next_route(other).shares_track_with(route)
        and not @is_shut_in(other) {
      return other
    }
  }

  none
}

// Finds the first of these waiting trains that has a long wait, and that this route would overtake.
// Each train that passed it could take the room that it's waiting for, and so hold it all day.
fn Dispatcher.first_long_wait_on(self, route: Authority, earlier: [Int]) -> Int? {
  claim if result is some(other) {
    earlier.has(other)
      and @signals.trains.get(other) is some(standing)
      and route.overtakes(standing)
  }

  claim if result is none {
    every other in earlier { not @is_long_wait_on(route, other) }
  }

  for other in earlier {
    if @workings[other].has_long_wait()
        and route.overtakes(@signals.trains[other])
        and not @is_shut_in(other) {
      return other
    }
  }

  none
}

// Whether a train is in its yard, and another has some of its route until midnight. Its run is then
// sure to be canceled, so no track is kept for it. Only single track counts, and not a full siding:
// README.md gives that limit.
fn Dispatcher.is_shut_in(self, train: Int) -> Bool {
  claim if result { @is_blocked_until_midnight(train) }

  if @workings[train].journal.has_left() { return false }

  route = @signals.next_route(train)
  for other, authority in @signals.trains {
    if not authority.shares_track_with(route) { continue }
    call = @workings[other].expected_at(authority.leaves_at(route))
    freed_at = if call.place == authority.to { call.arrives } else { call.departs }
    if freed_at >= midnight { return true }
  }

  false
}

fn Dispatcher.cause_of(self, obstacle: Obstacle) -> Cause {
  match obstacle {
    :single_track(other) => :single_track(@workings[other].service.train)
    :no_room(other) => :no_room(@workings[other].service.train)
    :would_lock(other) => :would_lock(@workings[other].service.train)
  }
}
