// Starting a game, looking at it, and the host's orders for it.
import json { Json }
import time
import server/http { Created, Reply, Request, Response, SignedIn }
import server/verbs { Verbs }
import /src/game { Game, Season, SeasonDays }
import /src/names { Name }
import /src/railway/line { Line }
import /src/railway/orders { Orders }
import /src/state { database }
import ./views { GameView }

pub fn add_routes(edit router: http.Router<Text>) {
  router.write("POST /games", create)
  router.read("GET /games", list)
  router.read("GET /games/:id", show)
  router.write("PATCH /games/:id/orders", give_orders)
}

data NewGame is Json {
  name: Name,
  company: Name,
  places: Line = line.the_hills,
  days: SeasonDays = 30,
  night_hour: time.Hour = 0,
}

fn create(caller: SignedIn<Text>, request: Request, new: NewGame) -> Response {
  database.write(request, caller, (state, tx) => {
    id = tx.new_id()
    season = Season.new(new.days, new.night_hour, tx.now)
    game = Game.new(new.name, new.places, season, Random.below(1 << 53), tx.user_id, new.company)
    state.add_game(id, game)
    Created(views.of_game(id, game, tx.user_id)).respond()
  })
}

data Listed { id: Text, name: Text }
data GameList is Json { games: List<Listed> }

fn list(caller: SignedIn<Text>, request: Request) -> GameList {
  database.read(request, state => GameList {
    games: state.game_ids_of(caller.id)
      .map(id => Listed { id, name: state.game_for(caller.id, id).name }),
  })
}

fn show(caller: SignedIn<Text>, request: Request, id: Str) -> GameView {
  database.read(request, state => views.of_game(id, state.game_for(caller.id, id), caller.id))
}

fn give_orders(
  caller: SignedIn<Text>,
  request: Request,
  id: Str,
  patch: http.Patch<Orders>,
) -> Response {
  database.write(request, caller, (state, tx) => state.edit_game(tx, id, game => {
    // The move checks this too, for all of its callers, but only after the patch has been applied.
    // Checking first gives any other owner 403, and not 400, if their patch has a bad value.
    game.check_host(tx.user_id)
    given = patch.applied_to(game.orders)
    game.give_orders(tx.user_id, given)
    http.json_of(200, views.of_orders(game.orders))
  }))
}
