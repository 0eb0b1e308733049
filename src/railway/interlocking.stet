// The signals: which train may use which track. They know nothing of timetables or priorities, and
// no train moves unless they release it, so the line is safe whatever the dispatcher asks for.
//
// A train is released from one waiting place to the next that fits it, and is given all the single
// track between them at once. So it never has to wait for another train on the single track.
import ./line { Heading }

// What one train has been given: the single track from `from` to `to`, and a track to wait on at
// `to`. If the two are the same, it's standing there.
pub data Authority { metres: Int, heading: Heading, from: Int, to: Int }

fn Authority.low(self) -> Int { min(@from, @to) }
fn Authority.high(self) -> Int { max(@from, @to) }

pub fn Authority.is_standing(self) -> Bool { @from == @to }

fn Authority.has_ahead(self, place: Int) -> Bool {
  if @heading is :up { place > @to } else { place < @to }
}

// Where a train with this authority will give up the last of its part of a route: at the route's
// far end if it runs on past that, and otherwise at its own waiting place.
pub fn Authority.leaves_at(self, route: Authority) -> Int {
  if @heading is :up { min(@to, route.high()) } else { max(@to, route.low()) }
}

pub fn Authority.shares_track_with(self, other: Authority) -> Bool {
  claim result == any leg: Int { @covers(leg) and other.covers(leg) }

  first = max(@low(), other.low())
  prove if first < min(@high(), other.high()) { @covers(first) and other.covers(first) }
  first < min(@high(), other.high())
}

// Whether this route leaves from or runs through the place of a standing train that faces the same
// way.
pub fn Authority.overtakes(self, standing: Authority) -> Bool {
  @heading == standing.heading and @low() <= standing.to <= @high() and standing.to != @to
}

// Whether this has the track from the place `leg` to the one above it.
pub spec fn Authority.covers(self, leg: Int) -> Bool { @from <= leg < @to or @to <= leg < @from }

// Whether this has a track at a place, to wait on or to run through on.
pub spec fn Authority.holds(self, place: Int) -> Bool { place == @to or @low() < place < @high() }

// How many places along this route another train's single track begins.
fn Authority.distance_to(self, other: Authority) -> Int {
  if @heading is :up { other.low() - @from } else { @from - other.high() }
}

// Each case has the train that's in the way.
pub type Obstacle =
  | single_track(Int)  // It has some of the single track on the route.
  | no_room(Int)       // It has a track at a place on the route, and the other track is taken too.
  | would_lock(Int)    // It has one track at the waiting place, and oncoming trains need the other.

// `sidings` has each place's length of siding, and trains are known by their position in `trains`.
pub type Interlocking { pub readonly sidings: List<Int>, pub readonly trains: List<Authority> }
  claim @sidings.size >= 2

  // Nothing that a train does changes the line.
  claim every method { @sidings == old @sidings }

  // Each train's single track begins where trains can pass, and ends at a place that fits it.
  claim every train in @trains { is_well_placed(@sidings, train) }

  // No two trains have the same single track.
  claim every a, first in @trains {
    every b, second in @trains { a == b or not first.shares_track_with(second) }
  }

  // No place has more trains than tracks, counting those that are on their way to it.
  claim every place in 1..@sidings.size - 1 { bound_for(@trains, place) <= 2 }

  // A train that runs through a place has a free track there.
  claim every train in @trains {
    every place in train.low() + 1..train.high() { bound_for(@trains, place) <= 1 }
  }

  // Two full places never face each other.
  claim every lower in 1..@sidings.size - 1 {
    every upper in lower + 1..@sidings.size - 1 {
      heading_for(@trains, lower, :up) < 2 or heading_for(@trains, upper, :down) < 2
    }
  }

spec fn is_well_placed(sidings: [Int], train: Authority) -> Bool {
  last = sidings.size - 1
  is_facing_ahead = match train.heading {
    :up => 0 <= train.from <= train.to <= last and train.from < last
    :down => 0 <= train.to <= train.from <= last and train.from > 0
  }

  is_facing_ahead
    and train.metres > 0
    and (train.from == 0 or train.from == last or sidings[train.from] > 0)
    and (train.to == 0 or train.to == last or sidings[train.to] >= train.metres)
}

// How many trains with this heading are at a place, or have been released to wait there.
fn heading_for(trains: [Authority], place: Int, heading: Heading) -> Int {
  trains.count(train => train.to == place and train.heading == heading)
}

fn bound_for(trains: [Authority], place: Int) -> Int {
  heading_for(trains, place, :up) + heading_for(trains, place, :down)
}

pub spec fn Interlocking.has_same_trains(self, other: Interlocking) -> Bool {
  @sidings == other.sidings
    and @trains.size == other.trains.size
    and every i, train in @trains { train.metres == other.trains[i].metres }
}

pub fn Interlocking.new(take sidings: List<Int>) -> Interlocking {
  require sidings.size >= 2
  claim result.sidings == old sidings and result.trains.is_empty()

  Interlocking { sidings, trains: [] }
}

// Puts a train in the yard that it will leave with this heading.
pub fn Interlocking.add_train(edit self, metres: Int, heading: Heading) {
  require metres > 0
  spec start = if heading is :up { 0 } else { (old @sidings).size - 1 }
  claim @trains == old @trains + [Authority { metres, heading, from: start, to: start }]

  yard = heading.origin(@sidings.size)
  @trains.push(Authority { metres, heading, from: yard, to: yard })
}

pub fn Interlocking.is_yard(self, place: Int) -> Bool { place == 0 or place == @sidings.size - 1 }

// The route that a train will ask for next: from the end of its authority to the first place that
// fits it. A train that's bound for a yard will turn round there.
pub fn Interlocking.next_route(self, train: Int) -> Authority {
  require 0 <= train < @trains.size
  claim never panics
  claim terminates
  claim is_well_placed(@sidings, result) and not result.is_standing()
  claim result.from == @trains[train].to and result.metres == @trains[train].metres
  claim result.heading == @trains[train].heading_after(@sidings.size)
  claim every place in result.low() + 1..result.high() { @sidings[place] < result.metres }

  current = @trains[train]
  heading = current.heading_after(@sidings.size)
  var to = current.to + heading.step()
  while not @is_yard(to) and @sidings[to] < current.metres {
    decreases if heading is :up { @sidings.size - to } else { to }

    to += heading.step()
  }

  Authority { metres: current.metres, heading, from: current.to, to }
}

// The way that the train will face once it has reached the end of this authority.
fn Authority.heading_after(self, place_count: Int) -> Heading {
  if @to == 0 { :up } else if @to == place_count - 1 { :down } else { @heading }
}

// What stops a train from being given this route, if anything does.
pub fn Interlocking.obstacle(self, route: Authority) -> Obstacle? {
  proved require is_well_placed(@sidings, route) and not route.is_standing()
  claim (result is none) == @is_clear(route)
  claim if result is some(found) { @is_in_the_way(found, route) }

  if @nearest_on_track(route) is some(other) { return :single_track(other) }
  if @nearest_full_place(route) is some(place) { return :no_room(@occupant(place, route.heading)) }
  if @would_lock(route) { return :would_lock(@occupant(route.to, route.heading)) }
  none
}

pub spec fn Interlocking.is_clear(self, route: Authority) -> Bool {
  @has_track_for(route) and @has_room_for(route) and not @joins_toward_full_place(route)
}

// Whether the train that's named really is in the way, and for that reason. A later reason is only
// given if no earlier one applies, and nothing is nearer that would give the same reason.
pub spec fn Interlocking.is_in_the_way(self, obstacle: Obstacle, route: Authority) -> Bool {
  match obstacle {
    :single_track(other) => @trains.get(other) is some(train)
      and train.shares_track_with(route)
      and every rival in @trains { not route.meets_sooner(rival, train) }
    :no_room(other) => @has_track_for(route)
      and @trains.get(other) is some(train)
      and route.enters(train.to)
      and not @is_yard(train.to)
      and bound_for(@trains, train.to) == 2
      and @has_room_before(train.to, route)
      and (train.heading == route.heading or heading_for(@trains, train.to, route.heading) == 0)
    :would_lock(other) => @has_track_for(route)
      and @has_room_for(route)
      and @joins_toward_full_place(route)
      and @trains.get(other) is some(train)
      and train.to == route.to
      and train.heading == route.heading
  }
}

// Whether this route comes to some of one train's single track before any of another's.
spec fn Authority.meets_sooner(self, one: Authority, other: Authority) -> Bool {
  one.shares_track_with(self)
    and if @from < @to { one.low() < other.low() } else { one.high() > other.high() }
}

spec fn Interlocking.has_room_before(self, end: Int, route: Authority) -> Bool {
  every place in min(route.from, end) + 1..max(route.from, end) { bound_for(@trains, place) < 2 }
}

spec fn Interlocking.has_track_for(self, route: Authority) -> Bool {
  every other in @trains { not other.shares_track_with(route) }
}

spec fn Interlocking.has_room_for(self, route: Authority) -> Bool {
  every place in 1..@sidings.size - 1 {
    if route.enters(place) { bound_for(@trains, place) < 2 }
  }
}

spec fn Interlocking.joins_toward_full_place(self, route: Authority) -> Bool {
  0 < route.to < @sidings.size - 1
    and heading_for(@trains, route.to, route.heading) > 0
    and match route.heading {
      :up => any place in route.to + 1..@sidings.size - 1 {
        heading_for(@trains, place, :down) >= 2
      }
      :down => any place in 1..route.to { heading_for(@trains, place, :up) >= 2 }
    }
}

pub fn Authority.enters(self, place: Int) -> Bool { @low() <= place <= @high() and place != @from }

// Of the trains that have single track on a route, the one whose track it comes to first.
fn Interlocking.nearest_on_track(self, route: Authority) -> Int? {
  proved require is_well_placed(@sidings, route) and not route.is_standing()
  claim (result is none) == @has_track_for(route)
  claim if result is some(other) { @is_in_the_way(:single_track(other), route) }

  first = try @trains.find_where(other => other.shares_track_with(route))
  var nearest = first
  for i in first + 1..@trains.size {
    // It's on the route, and no train that has been looked at is nearer.
    invariant 0 <= nearest < @trains.size and @trains[nearest].shares_track_with(route)
    invariant every j in 0..i { not route.meets_sooner(@trains[j], @trains[nearest]) }

    if @trains[i].shares_track_with(route)
        and route.distance_to(@trains[i]) < route.distance_to(@trains[nearest]) {
      nearest = i
    }
  }

  nearest
}

fn Interlocking.nearest_full_place(self, route: Authority) -> Int? {
  proved require is_well_placed(@sidings, route) and not route.is_standing()
  claim (result is none) == @has_room_for(route)
  claim if result is some(place) {
    route.enters(place)
      and not @is_yard(place)
      and bound_for(@trains, place) >= 2
      and @has_room_before(place, route)
  }

  for distance in 1..route.high() - route.low() + 1 {
    place = if route.heading is :up { route.from + distance } else { route.from - distance }
    if not @is_yard(place) and bound_for(@trains, place) >= 2 { return place }
  }

  none
}

// Two trains that face the same way fill a place. If they face a place that's filled by two
// oncoming trains, then none of the four may be able to move again.
fn Interlocking.would_lock(self, route: Authority) -> Bool {
  if @is_yard(route.to) or heading_for(@trains, route.to, route.heading) == 0 { return false }
  for place in 1..@sidings.size - 1 {
    oncoming = route.heading.opposite()
    if route.has_ahead(place) and heading_for(@trains, place, oncoming) >= 2 { return true }
  }

  false
}

// The train to blame for a full place. One that's going the same way comes first, since that's the
// one that has to move on.
fn Interlocking.occupant(self, place: Int, heading: Heading) -> Int {
  @trains.find_where(other => other.to == place and other.heading == heading)
    else @trains.find_where(other => other.to == place)
    else panic("a place that's in the way has a train")
}

// Gives a standing train its next route, or else changes nothing and says what's in the way.
pub fn Interlocking.release(edit self, train: Int) -> Obstacle? {
  require 0 <= train < @trains.size, @trains[train].is_standing()
  claim (result is none) == (old self).is_clear((old self).next_route(train))
  claim if result is some(found) { @is_in_the_way(found, @next_route(train)) }
  claim @trains
    == if result is none {
      (old @trains).with_item_at(train, (old self).next_route(train))
    } else {
      old @trains
    }

  route = @next_route(train)
  if @obstacle(route) is some(obstacle) { return obstacle }
  @trains[train] = route
  none
}

// A train has run on past this place. If trains can pass there, it gives up the track behind it.
pub fn Interlocking.pass(edit self, train: Int, place: Int) {
  require 0 <= train < @trains.size, @trains[train].low() < place < @trains[train].high()
  spec was = (old @trains)[train]
  spec kept = if (old @sidings)[place] > 0 { Authority { ..was, from: place } } else { was }

  // It keeps its waiting place and all of the track ahead, and no other train is touched.
  claim @trains == (old @trains).with_item_at(train, kept)
  claim every leg: Int {
    is_behind = if was.heading is :up { leg < place } else { leg >= place }
    @trains[train].covers(leg) == (was.covers(leg) and not (is_behind and @sidings[place] > 0))
  }

  if @sidings[place] > 0 { @trains[train].from = place }
}

// A train has reached its waiting place, and gives up the track behind it.
pub fn Interlocking.arrive(edit self, train: Int) {
  require 0 <= train < @trains.size
  spec was = (old @trains)[train]
  spec turns = not was.is_standing() and (old self).is_yard(was.to)
  spec heading_now = if turns { was.heading.opposite() } else { was.heading }

  // It keeps only its track at that place, and turns round only in a yard. No other train is
  // touched.
  claim @trains
    == (old @trains).with_item_at(train, Authority { ..was, heading: heading_now, from: was.to })

  current = @trains[train]
  heading = current.heading_after(@sidings.size)
  @trains[train] = Authority { ..current, heading, from: current.to }
}

// A train that has any of a stretch of single track has all of it, so no other train has any.
pub proof fn stretch_has_one_train(signals: Interlocking, a: Int, b: Int, leg_a: Int, leg_b: Int) {
  require 0 <= a < signals.trains.size, 0 <= b < signals.trains.size
  require signals.trains[a].covers(leg_a), signals.trains[b].covers(leg_b)
  require every place in min(leg_a, leg_b) + 1..max(leg_a, leg_b) + 1 {
    signals.sidings.get(place) == 0
  }

  claim a == b

  // An authority only begins and ends where trains can pass.
  prove signals.trains[a].covers(leg_b)
}

// Three different trains never all have a track at one place.
pub proof fn place_has_two_trains(signals: Interlocking, a: Int, b: Int, c: Int, place: Int) {
  require 0 < place < signals.sidings.size - 1
  require 0 <= a < signals.trains.size and signals.trains[a].holds(place)
  require 0 <= b < signals.trains.size and signals.trains[b].holds(place)
  require 0 <= c < signals.trains.size and signals.trains[c].holds(place)
  claim a == b or b == c or a == c

  trains = signals.trains
  prove bound_for(trains, place) == trains.count(train => train.to == place)
  if a != b and b != c and a != c {
    // At most one of them runs through it, and taking the others away leaves a count of at least 0.
    without_a = trains.with_item_at(a, Authority { ..trains[a], to: 0 })
    without_b = without_a.with_item_at(b, Authority { ..trains[b], to: 0 })
    without_c = without_b.with_item_at(c, Authority { ..trains[c], to: 0 })
    prove without_c.count(train => train.to == place) >= 0
  }
}

// The line never locks up. Whenever all the trains are standing, and any of them is out on the
// line, one of those that are out on the line has a clear route to every place ahead of it.
pub proof fn never_locks_up(signals: Interlocking, out: Int) {
  require every train in signals.trains { train.is_standing() }
  require 0 <= out < signals.trains.size, not signals.is_yard(signals.trains[out].to)
  claim any train in signals.trains { not signals.is_yard(train.to) and signals.has_way_out(train) }

  free = signals.trains[train_with_way_out(signals, out)]
  prove signals.has_way_out(free)
}

pub spec fn Interlocking.has_way_out(self, train: Authority) -> Bool {
  every to in 0..@sidings.size {
    if train.has_ahead(to) { @is_clear(Authority { ..train, to }) }
  }
}

// A train's way off the line is also one for any train that it would overtake.
pub proof fn overtaken_has_way_out(signals: Interlocking, behind: Int, ahead: Int) {
  require every train in signals.trains { train.is_standing() }
  require 0 <= behind < signals.trains.size, 0 <= ahead < signals.trains.size
  require signals.has_way_out(signals.trains[behind])
  claim if signals.next_route(behind).overtakes(signals.trains[ahead]) {
    signals.has_way_out(signals.trains[ahead])
  }
}

// A train with no full place ahead of it. Since full places never face each other, either the
// highest has an up train or the lowest has a down train.
spec fn train_with_way_out(signals: Interlocking, out: Int) -> Int {
  require 0 <= out < signals.trains.size, not signals.is_yard(signals.trains[out].to)
  claim 0 <= result < signals.trains.size and not signals.is_yard(signals.trains[result].to)
  claim every place in 1..signals.sidings.size - 1 {
    if signals.trains[result].has_ahead(place) { bound_for(signals.trains, place) < 2 }
  }

  trains = signals.trains
  (lowest, highest) = full_places(signals, signals.sidings.size - 1) else return out
  if trains.find_where(train => train.to == highest and train.heading == :up) is some(up) {
    return up
  }

  prove heading_for(trains, highest, :up) == 0
  prove heading_for(trains, lowest, :down) > 0
  trains.find_where(train => train.to == lowest and train.heading == :down) else out
}

// The lowest and the highest full place below `end`, if there are any.
spec fn full_places(signals: Interlocking, end: Int) -> (Int, Int)? {
  require end < signals.sidings.size
  claim if result is some((lowest, highest)) {
    1 <= lowest <= highest < end
      and bound_for(signals.trains, lowest) >= 2
      and bound_for(signals.trains, highest) >= 2
  }

  claim every place in 1..end {
    if bound_for(signals.trains, place) >= 2 {
      result is some((lowest, highest)) and lowest <= place <= highest
    }
  }

  if end <= 1 { return none }
  below = full_places(signals, end - 1)
  if bound_for(signals.trains, end - 1) < 2 { return below }
  (below?.0 else end - 1, end - 1)
}
