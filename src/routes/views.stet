// A game as its owners are shown it. Replies have their own types, so that a field that's added to
// a stored row isn't sent by accident.
import json { Json }
import /src/game { Game }
import /src/railway/line { Place }
import /src/railway/orders { Orders }
import /src/railway/stock { Kind }

data OwnerView { company: Text, is_host: Bool, is_you: Bool, is_ready: Bool, cash: Int, worth: Int }

data StandingView { company: Text, worth: Int, position: Int }

data PledgeView { company: Text, crowns: Int }
data WorkView { metres: Int, price: Int, pledges: List<PledgeView> }

pub data PlaceView {
  name: Text,
  km: Int,
  siding: Int,
  passengers: Int,
  tonnes: Int,
  next_work: WorkView?,
}

pub PlaceView is Json { writes_null = true }

// The seed is never shown, since whoever had it could work out the breakdowns to come.
pub data OrdersView is Json {
  priorities: List<Kind>,
  breakdown_percent: Int,
  compensation_percent: Int,
}

pub data GameView {
  id: Text,
  name: Text,
  days: Int,
  days_run: Int,
  next_night: Moment?,
  orders: OrdersView,
  places: List<PlaceView>,
  owners: List<OwnerView>,
  final_standings: List<StandingView>?,
}

pub GameView is Json { writes_null = true }

pub fn of_game(id: Str, game: Game, member: Str) -> GameView {
  owners = game.owners.map(owner => OwnerView {
    company: owner.company,
    is_host: game.is_host(owner.member),
    is_you: owner.member == member,
    is_ready: owner.is_ready,
    cash: owner.cash,
    worth: owner.worth(),
  })

  final_standings = game.final_standings().map(standings => standings.map(standing => StandingView {
    company: standing.company,
    worth: standing.worth,
    position: standing.position,
  }))

  places = List.filled_by(game.places.size, place => of_place(game, place))
  GameView {
    id,
    name: game.name,
    days: game.season.days,
    days_run: game.season.days_run,
    next_night: game.season.due(),
    orders: of_orders(game.orders),
    places,
    owners,
    final_standings,
  }
}

pub fn of_place(game: Game, place: Int) -> PlaceView {
  pledges = game.owners
    .map(owner => PledgeView { company: owner.company, crowns: owner.pledge_at(place) })
    .filter(pledge => pledge.crowns > 0)
  next_work =
    game.next_work(place).map(work => WorkView { metres: work.metres, price: work.price, pledges })
  Place { name, km, siding, passengers, tonnes } = game.places[place]
  PlaceView { name, km, siding, passengers, tonnes, next_work }
}

pub fn of_orders(given: Orders) -> OrdersView {
  OrdersView {
    priorities: given.priorities,
    breakdown_percent: given.breakdown_percent,
    compensation_percent: given.compensation_percent,
  }
}
