// Pledging money toward a siding.
import error
import json { Json }
import server/http { Request, Response, SignedIn }
import server/verbs { Verbs }
import /src/railway/line { Directory, Metres }
import /src/state { database }
import ./views

pub fn add_routes(edit router: http.Router<Text>) {
  router.write("POST /games/:id/pledges", pledge)
}

type Crowns = Int where it >= 0
data Pledge is Json { place: Text, metres: Metres, crowns: Crowns }

fn pledge(caller: SignedIn<Text>, request: Request, id: Str, wanted: Pledge) -> Response {
  database.write(request, caller, (state, tx) => state.edit_game(tx, id, game => {
    found = Directory(game.places).find(wanted.place)
    place = error.check_field("place", found, "isn't on the line")
    game.pledge(tx.user_id, place, wanted.metres, wanted.crowns)
    http.json_of(200, views.of_place(game, place))
  }))
}
