// A game as its owners are shown it. Replies have their own types, so that a field that's added to
// a stored row isn't sent by accident.
import json { Json }
import /src/game { Game }
import /src/railway/line { Place }

data OwnerView { company: Text, is_host: Bool, is_you: Bool, cash: Int }

pub data GameView { id: Text, name: Text, places: List<Place>, owners: List<OwnerView> }
pub GameView is Json { writes_null = true }

pub fn of_game(id: Str, game: Game, member: Str) -> GameView {
  owners = game.owners.map(owner => OwnerView {
    company: owner.company,
    is_host: game.is_host(owner.member),
    is_you: owner.member == member,
    cash: owner.cash,
  })

  GameView { id, name: game.name, places: game.places, owners }
}
