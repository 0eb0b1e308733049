// Pooling money for sidings. Each place has one next piece of work, which is done the moment that
// the pledges for it reach its price. Until then, an owner can take their pledge back.
part of game

const new_siding = Work { metres: 200, price: 6_000 }
const extension = Work { metres: 100, price: 2_500 }

// `metres` is how long the siding will be.
pub data Work { metres: Metres, price: Int }

// The price list as README.md gives it. The claims below and `State.rules` check the work against
// these two, so `next_work` mustn't call them.
pub fn length_after_work(siding: Metres) -> Int {
  if siding == 0 { 200 } else { min(siding + 100, 600) }
}

pub fn price_of_work(siding: Metres) -> Int {
  if siding == 0 { 6_000 } else { 2_500 }
}

// There's none at a yard, or where the siding already fits every train.
pub fn Game.next_work(self, place: Int) -> Work? {
  require 0 <= place < @places.size
  claim if result is some(work) { work.metres > @places[place].siding and work.price > 0 }
  claim (result is not none) == (0 < place < @places.size - 1 and @places[place].siding < 600)
  claim if result is some(work) {
    work.metres == length_after_work(@places[place].siding)
      and work.price == price_of_work(@places[place].siding)
  }

  siding = @places[place].siding
  if place == 0 or place == @places.size - 1 or siding == line.max_siding { return none }
  if siding == 0 { return new_siding }
  Work { metres: min(siding + extension.metres, line.max_siding), price: extension.price }
}

// Sets a member's pledge at a place. They name the length that they mean to pay for, so that a late
// or repeated request can't go toward the work after it.
pub fn Game.pledge(edit self, member: Str, place: Int, metres: Int, crowns: Int) {
  require 0 <= place < @places.size, crowns >= 0
  spec was = old self
  spec siding = was.places[place].siding
  spec pooled = was.owners.sum(owner => owner.pledge_at(place))
  claim if fails { identical(self, was) }
  claim if fair_play.is_well_formed(was) { fair_play.is_well_formed(self) }

  // Only that siding and the owners' money can change. If it grows, nobody is ready any more.
  claim identical(self, Game { ..was, places: @places, owners: @owners })
  claim @places
    == was.places.with_item_at(place, Place { ..was.places[place], siding: @places[place].siding })
  claim @owners.size == was.owners.size and every seat, owner in @owners {
    is_ready = was.owners[seat].is_ready and @places[place].siding == siding
    identical(owner, Owner {
      ..was.owners[seat],
      cash: owner.cash,
      pledges: owner.pledges,
      is_ready,
    }) and (owner.member == member or owner.cash == was.owners[seat].cash)
  }

  // The siding grows just when this pledge makes up its price, and then to the length that was
  // named. That's the next on the price list, and it takes the pledges and the cash that it needs.
  claim if succeeds {
    seat = was.seat_of(member)
    raise = crowns - was.owners[seat].pledge_at(place)
    @owners[seat].cash == was.owners[seat].cash - raise
      and if pooled + raise == price_of_work(siding) {
        @places[place].siding == metres
          and metres == length_after_work(siding)
          and every owner in @owners { owner.pledge_at(place) == 0 }
      } else {
        @places == was.places and every other, owner in @owners {
          owner.pledge_at(place)
            == if other == seat { crowns } else { was.owners[other].pledge_at(place) }
        }
      }
  }

  // While the season lasts, a pledge for the next work is accepted if it's a lower one, or if the
  // work needs it and its owner has the cash.
  claim if not was.season.is_over()
      and was.has_owner(member)
      and was.next_work(place)?.metres == metres {
    raise = crowns - was.owner(member).pledge_at(place)
    succeeds == (raise <= 0 or raise <= min(price_of_work(siding) - pooled, was.owner(member).cash))
  }

  @check_playing()
  seat = @seat_of(member)
  work = @next_work(place) else fail error.conflict("Nothing can be built there.", code: "no_work")
  if metres != work.metres {
    fail error.conflict("The next siding there is {work.metres} m long.", code: "other_work")
  }

  if pool(edit @owners, seat, place, crowns, work.price) {
    // allow(slow-guard): a line has at most 24 places, and a siding is seldom built.
    @places[place].siding = work.metres
    @lapse_readiness()
  }
}

pub fn Owner.pledge_at(self, place: Int) -> Int { @pledges.get(place) else 0 }

// Sets one owner's pledge. If the pledges then make up the price, it spends them and returns true.
fn pool(edit owners: List<Owner>, seat: Int, place: Int, crowns: Int, price: Int) -> Bool {
  require 0 <= seat < owners.size, crowns >= 0
  spec before = old owners
  claim owners.size == before.size
  claim if fails { identical(owners, before) }

  // A pledge can always be lowered, and nobody pledges money that they don't have.
  claim if crowns <= before[seat].pledge_at(place) { succeeds }
  claim owners[seat].cash >= min(before[seat].cash, 0)

  // Nobody else's cash is touched, and nor is a pledge for another place.
  claim every other in 0..owners.size { other == seat or owners[other].cash == before[other].cash }
  claim every other in 0..owners.size {
    every elsewhere: Int {
      elsewhere == place or owners[other].pledge_at(elsewhere) == before[other].pledge_at(elsewhere)
    }
  }

  // Either the work takes exactly its price, or everyone still has all that they had.
  claim if succeeds and result {
    owners.all(owner => owner.pledge_at(place) == 0)
      and before[seat].cash - owners[seat].cash + before.sum(owner => owner.pledge_at(place))
        == price
  }

  claim if succeeds and not result {
    owners[seat].pledge_at(place) == crowns and every other in 0..owners.size {
      owners[other].cash + owners[other].pledge_at(place)
        == before[other].cash + before[other].pledge_at(place)
    }
  }

  raise = crowns - owners[seat].pledge_at(place)
  needed = price - owners.sum(owner => owner.pledge_at(place))
  if raise <= 0 {
    owners[seat].cash -= raise
  } else if raise <= needed {
    owners[seat].spend(raise)
  } else {
    fail error.conflict("The work needs only {needed} crowns more.", code: "too_much")
  }

  owners[seat].pledges[place] = crowns
  if raise != needed { return false }

  for edit owner in owners { owner.pledges[place] = 0 }
  true
}
