// Who won. A season's result is kept apart from its owners, who may leave afterward.
part of game

pub data Standing { company: Name, worth: Int, position: Int }

// What an owner would have if they sold up. Whoever has most when the season ends has won.
pub fn Owner.worth(self) -> Int {
  @cash + @pledges.values().sum() + @trains.sum(train => train.stock.resale_price())
}

// There are none until the season is over. One that ended before standings were kept gets them from
// the owners that it has.
pub fn Game.final_standings(self) -> List<Standing>? {
  if not @season.is_over() { return none }
  @kept_standings else rank(@owners)
}

// The richest come first. Equals share a position, and stay in the order that they joined.
fn rank(owners: [Owner]) -> List<Standing> {
  claim result.size == owners.size
  claim every owner in owners {
    any standing in result {
      standing.company == owner.company and standing.worth == owner.worth()
    }
  }

  claim every standing in result {
    standing.position == 1 + owners.count(rival => rival.worth() > standing.worth)
  }

  claim every i in 1..result.size { result[i - 1].worth >= result[i].worth }

  standings = owners.map(owner => Standing {
    company: owner.company,
    worth: owner.worth(),
    position: 1 + owners.count(rival => rival.worth() > owner.worth()),
  })

  standings.sorted_by(standing => -standing.worth)
}
