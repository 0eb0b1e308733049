// One game, and the moves that its owners can make. Nothing here uses the store or the clock. A
// move takes the id of the member who makes it, and fails with the reply that they should get.
part fleet, season, standings, works

import error
import time
import ./fair_play
import ./names { Name }
import ./railway/compensation { income, outlay }
import ./railway/line { Line, Metres, Place }
import ./railway/orders { Orders, Trial }
import ./railway/report { Entry, Report }
import ./railway/stock { Stock }
import ./railway/timetable { Timetable }

pub const max_owners = 8
const max_invitations = 50
pub const starting_cash = 10_000

// A player in one game. `member` is the id of their account, which other players never see.
pub data Owner {
  member: Text,
  company: Name,
  cash: Int = starting_cash,       // A day's loss can take this below zero, but spending can't.
  pledges: Map<Int, Int> = Map(),  // What they've set aside from their cash, for each place.
  trains: List<Train> = [],
  is_ready: Bool = false,  // Whether they're happy for the next day to be run before its night.
}

fn Owner.spend(edit self, crowns: Int) {
  claim if succeeds { @cash == old @cash - crowns and @cash >= 0 }

  if crowns > @cash {
    fail error.conflict(
      "That takes {crowns} crowns, and you have {@cash}.",
      code: "not_enough_cash",
    )
  }

  @cash -= crowns
}

pub data Game {
  name: Name,
  places: Line,
  season: Season,
  orders: Orders,
  owners: List<Owner>,  // They're in the order that they joined, and the first is the host.
  invited: List<Text> = [],
  trains_bought: Int = 0,
  leavers: Set<Text> = Set(),              // The members who have given up a company here.
  kept_standings: List<Standing>? = none,  // Read these by `final_standings`.
  retired_names: Set<Text> = Set(),        // The `names.key` of each company that has left.
}

pub fn Game.new(
  name: Name,
  places: Line,
  season: Season,
  seed: Int,
  member: Str,
  company: Name,
) -> Game {
  Game { name, places, season, orders: Orders { seed }, owners: [Owner { member, company }] }
}

pub fn Game.has_owner(self, member: Str) -> Bool { @owners.any(owner => owner.member == member) }

pub fn Game.has_played(self, member: Str) -> Bool { @has_owner(member) or @leavers.has(member) }

// Whether a company that's playing, or one that has left, has a name with this key.
pub fn Game.has_used_name(self, key: Str) -> Bool {
  @retired_names.has(key) or @owners.any(owner => names.key(owner.company) == key)
}

// A member's position among the owners.
fn Game.seat_of(self, member: Str) -> Int {
  error.found(@owners.find_where(owner => owner.member == member))
}

pub fn Game.owner(self, member: Str) -> read Owner { @owners[@seat_of(member)] }

pub fn Game.is_host(self, member: Str) -> Bool {
  @owners.first() is some(host) and host.member == member
}

pub fn Game.check_host(self, member: Str) {
  if not @is_host(member) {
    fail error.forbidden("Only the host can do that.", code: "not_host")
  }
}

pub fn Game.give_orders(edit self, member: Str, take given: Orders) {
  claim if fair_play.is_well_formed(old self) { fair_play.is_well_formed(self) }
  claim if succeeds { @is_nobody_ready() }

  @check_host(member)
  @orders = given
  @lapse_readiness()
}

// Nobody who has left is asked back, since they'd get fresh capital.
pub fn Game.invite(edit self, member: Str, guest: Str) {
  @check_host(member)
  if @has_owner(guest) {
    fail error.conflict("They're already playing.", code: "already_joined")
  }

  if @leavers.has(guest) {
    fail error.conflict("They've left this game, and can't come back.", code: "has_left")
  }

  if @invited.has(guest) { return }
  if @invited.size >= max_invitations {
    fail error.conflict("At most {max_invitations} invitations can be open.", code: "too_many")
  }

  @invited.push(guest)
}

pub fn Game.withdraw_invitations(edit self, member: Str) {
  @check_host(member)
  @invited.clear()
}

pub fn Game.join(edit self, member: Str, company: Name) {
  if @has_owner(member) {
    fail error.conflict("You're already playing.", code: "already_joined")
  }

  if not @invited.has(member) or @leavers.has(member) { fail error.not_found() }
  @check_playing()
  if @owners.size >= max_owners {
    fail error.conflict("A game has at most {max_owners} owners.", code: "game_full")
  }

  // The accounts go by name, so a newcomer would inherit those of a company that had left.
  if @has_used_name(names.key(company)) {
    fail error.conflict("Another company has that name.", code: "name_taken")
  }

  @invited.retain(guest => guest != member)
  @owners.push(Owner { member, company })
}

// If the host leaves, their invitations lapse, and whoever has played longest takes over.
pub fn Game.leave(edit self, member: Str) {
  claim if fair_play.is_well_formed(old self) {
    @owners.is_empty() or fair_play.is_well_formed(self)
  }

  claim @is_nobody_ready() and not @has_owner(member)
  claim identical(self, Game {
    ..old self,
    owners: @owners,
    invited: @invited,
    leavers: @leavers,
    retired_names: @retired_names,
  })

  // The leaver's name is retired, and everyone else keeps theirs.
  claim @retired_names.has_all(old @retired_names)
  claim every owner in @owners {
    any earlier in old @owners {
      earlier.member == owner.member and earlier.company == owner.company
    }
  }

  claim every earlier in old @owners {
    if earlier.member != member {
      any owner in @owners {
        owner.member == earlier.member and owner.company == earlier.company
      }
    } else if fair_play.is_well_formed(old self) {
      @retired_names.has(names.key(earlier.company))
    }
  }

  if @is_host(member) { @invited.clear() }
  if @owners.first_where(owner => owner.member == member) is some(leaver) {
    @retired_names.add(names.key(leaver.company))
  }

  @owners.retain(owner => owner.member != member)
  @leavers.add(member)
  @lapse_readiness()
}
