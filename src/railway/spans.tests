// The line as the checks of a day see it: where a train fits, and what track its next route takes.
// The signals work these out too, but a check that used theirs would share their mistakes.
import ./line { Heading, Line }

// The single track between two places, which is none at all if they're the same.
pub data Span { from: Int, to: Int }

pub fn Span.overlaps(self, other: Span) -> Bool {
  max(min(@from, @to), min(other.from, other.to)) < min(max(@from, @to), max(other.from, other.to))
}

pub fn Span.enters(self, place: Int) -> Bool { @from < place <= @to or @to <= place < @from }

// Its track from each place to the next, in the order that a train would run over it.
pub fn Span.legs(self) -> List<Span> {
  step = (@to - @from).sign()
  List.filled_by((@to - @from).abs(), i => Span {
    from: @from + i * step,
    to: @from + (i + 1) * step,
  })
}

pub fn is_yard(places: Line, place: Int) -> Bool { place == 0 or place == places.size - 1 }

pub fn fits(places: Line, place: Int, metres: Int) -> Bool {
  is_yard(places, place) or places[place].siding >= metres
}

// The track from a place to the next one where the train could wait.
pub fn route_from(places: Line, place: Int, heading: Heading, metres: Int) -> Span {
  step = if heading is :up { 1 } else { -1 }
  var to = place + step
  while not fits(places, to, metres) { to += step }
  Span { from: place, to }
}
