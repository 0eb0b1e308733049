// The railway: a row of places on one track. Each end has a yard, which holds any number of trains
// of any length. A place that has a siding has two tracks, each as long as the siding. Anywhere
// else is single track, where a train may stop but can't be passed.
import json { Json }
import /src/names { Name }

pub const max_places = 24
pub const max_km = 200
pub const max_siding = 600

pub type Km = Int where 0 <= it <= max_km
pub type Metres = Int where 0 <= it <= max_siding
pub type Hourly = Int where 0 <= it <= 1_000

pub data Place is Json {
  name: Name,
  km: Km,
  siding: Metres = 0,      // 0 means that there's none.
  passengers: Hourly = 0,  // These two are how many turn up each hour, for each direction.
  tonnes: Hourly = 0,
}

// Places are known by their position in the list. Up is toward the last.
pub type Line = List<Place>
  where 2 <= it.size <= max_places, "must have 2 to 24 places",
    is_in_order(it), "must be in order of km, with no two places at the same km",
    has_distinct_names(it), "can't have two places with the same name",
    has_bare_ends(it), "has a yard at each end, which can't have a siding"

fn is_in_order(places: [Place]) -> Bool {
  for i in 1..places.size {
    if places[i - 1].km >= places[i].km { return false }
  }

  true
}

fn has_distinct_names(places: [Place]) -> Bool {
  Set.of(places.map(place => names.key(place.name))).size == places.size
}

fn has_bare_ends(places: [Place]) -> Bool {
  places.first()?.siding == 0 and places.last()?.siding == 0
}

pub type Heading = up | down

pub fn Heading.opposite(self) -> Heading {
  if self is :up { :down } else { :up }
}

// What to add to a place's position to get the next place.
pub fn Heading.step(self) -> Int {
  if self is :up { 1 } else { -1 }
}

// The yard that a train leaves from, on a line of this many places.
pub fn Heading.origin(self, place_count: Int) -> Int {
  if self is :up { 0 } else { place_count - 1 }
}

// Finds a line's places by their names, in any case.
pub type Directory { keys: List<Text> }

pub fn Directory.new(line: Line) -> Directory {
  Directory { keys: line.map(place => names.key(place.name)) }
}

pub fn Directory.find(self, name: Str) -> Int? { @keys.find(names.key(name)) }

pub fn km_between(line: Line, a: Int, b: Int) -> Int { (line[a].km - line[b].km).abs() }

// The line that a game gets if its host doesn't lay one. It starts with too few sidings, and those
// are too short for a heavy goods train.
pub const the_hills: Line = [
  Place { name: "Aberlyn", km: 0, passengers: 150, tonnes: 30 },
  Place { name: "Mill Halt", km: 5, passengers: 40 },
  Place { name: "Fernbridge", km: 10, siding: 200, passengers: 70, tonnes: 15 },
  Place { name: "Slate Quarry", km: 15, passengers: 15, tonnes: 70 },
  Place { name: "Raven Gap", km: 20 },
  Place { name: "Summit", km: 24, siding: 100, passengers: 50 },
  Place { name: "Tarn End", km: 29, passengers: 30, tonnes: 15 },
  Place { name: "Blackwood", km: 34, siding: 200, passengers: 55, tonnes: 45 },
  Place { name: "Highcross", km: 42, passengers: 130, tonnes: 25 },
]
