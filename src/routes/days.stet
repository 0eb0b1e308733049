// The nightly dispatch, and its reports.
import server/http { Request, SignedIn }
import server/jobs
import server/verbs { Verbs }
import /src/state { State, database }
import ./sheets { Sheet }

pub fn add_routes(edit router: http.Router<Text>) {
  router.read("GET /games/:id/days/:day", show)
  router.background(() => jobs.when_due(database, state => state.nights(), State.run_night))
}

fn show(caller: SignedIn<Text>, request: Request, id: Str, day: Int) -> Sheet {
  database.read(request, state => sheets.of_report(state.report_for(caller.id, id, day)))
}
