// One game, and the moves that its owners can make. Nothing here uses the store or the clock.
import ./names { Name }
import ./railway/line { Line }

// A player in one game. `member` is the id of their account, which other players never see.
pub data Owner { number: Int, member: Text, company: Name }

pub data Game {
  name: Name,
  places: Line,
  owners: List<Owner>,  // They're in the order that they joined, and the first is the host.
}

pub fn Game.new(name: Name, places: Line, member: Str, company: Name) -> Game {
  Game { name, places, owners: [Owner { number: 1, member, company }] }
}

pub fn Game.has_owner(self, member: Str) -> Bool { @owners.any(owner => owner.member == member) }

pub fn Game.is_host(self, member: Str) -> Bool {
  @owners.first() is some(host) and host.member == member
}

// If the host leaves, whoever has played longest takes over.
pub fn Game.leave(edit self, member: Str) { @owners.retain(owner => owner.member != member) }
