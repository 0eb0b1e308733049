// The nightly dispatch, and its reports.
import json { Json }
import server/http { Request, Response, SignedIn }
import server/jobs
import server/verbs { Verbs }
import /src/railway/orders { Trial }
import /src/state { State, database }
import ./sheets { Sheet }

pub fn add_routes(edit router: http.Router<Text>) {
  router.read("GET /games/:id/days/:day", show)
  router.read("GET /games/:id/forecast", forecast)
  router.write("POST /games/:id/ready", set_ready)
  router.background(() => jobs.when_due(database, state => state.nights(), State.run_night))
}

fn show(caller: SignedIn<Text>, request: Request, id: Str, day: Int) -> Sheet {
  database.read(request, state => sheets.of_report(state.report_for(caller.id, id, day)))
}

data ForecastQuery { trial: Trial? }
ForecastQuery is http.Query { null_is_none = false }  // So an empty `trial` is refused.

fn forecast(caller: SignedIn<Text>, request: Request, id: Str, query: ForecastQuery) -> Sheet {
  database.read(request, state => {
    game = state.game_for(caller.id, id)
    sheets.of_report(if query.trial is some(trial) { game.trial(trial) } else { game.forecast() })
  })
}

data Readiness is Json { day: Int, is_ready: Bool = true }
data ReadyReply is Json { was_dispatched: Bool }

fn set_ready(caller: SignedIn<Text>, request: Request, id: Str, wanted: Readiness) -> Response {
  database.write(request, caller, (state, tx) => {
    was_dispatched = state.set_ready(tx, id, wanted.day, wanted.is_ready)
    http.json_of(200, ReadyReply { was_dispatched })
  })
}
