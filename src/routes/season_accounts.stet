// The season's accounts, which add up the totals of each day so far.
import server/http { Request, SignedIn }
import server/verbs { Verbs }
import /src/state { database }
import ./sheets { SeasonAccountsView }

pub fn add_routes(edit router: http.Router<Text>) { router.read("GET /games/:id/accounts", show) }

fn show(caller: SignedIn<Text>, request: Request, id: Str) -> SeasonAccountsView {
  database.read(request, state => {
    sheets.of_season_accounts(state.game_for(caller.id, id), state.season_totals_for(caller.id, id))
  })
}
