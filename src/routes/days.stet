// The nightly dispatch.
import server/http
import server/jobs
import /src/state { State, database }

pub fn add_routes(edit router: http.Router<Text>) {
  router.background(() => jobs.when_due(database, state => state.nights(), State.run_night))
}
