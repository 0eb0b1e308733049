// Inviting people to a game, joining it and leaving it.
import error
import json { Json }
import server/http { Created, Reply, Request, Response, SignedIn }
import server/jobs
import server/verbs { Verbs }
import /src/names { Name }
import /src/state { State, database }
import ./views

pub fn add_routes(edit router: http.Router<Text>) {
  router.write("POST /games/:id/invitations", invite)
  router.write("DELETE /games/:id/invitations", withdraw_invitations)
  router.write("POST /games/:id/join", join)
  router.write("POST /games/:id/leave", leave)
  router.background(() => jobs.when_due(database, state => state.sweep_times(), State.sweep))
}

data Invitation is Json { name: Text }

fn invite(caller: SignedIn<Text>, request: Request, id: Str, wanted: Invitation) -> Response {
  database.write(request, caller, (state, tx) => {
    state.edit_game(tx, id, game => {
      // The move checks this too, for all of its callers, but only after the name has been looked
      // up. Checking first gives any other owner 403 whether or not that account exists.
      game.check_host(tx.user_id)
      guest = error.check_field("name", tx.members.by_name(wanted.name), "isn't anyone's account")
      game.invite(tx.user_id, guest.id)
    })

    http.empty(204)
  })
}

fn withdraw_invitations(caller: SignedIn<Text>, request: Request, id: Str) -> Response {
  database.write(request, caller, (state, tx) => {
    state.edit_game(tx, id, game => game.withdraw_invitations(tx.user_id))
    http.empty(204)
  })
}

data Joining is Json { company: Name }

fn join(caller: SignedIn<Text>, request: Request, id: Str, joining: Joining) -> Response {
  database.write(request, caller, (state, tx) => {
    game = state.join_game(tx, id, joining.company)
    Created(views.of_game(id, game, tx.user_id)).respond()
  })
}

fn leave(caller: SignedIn<Text>, request: Request, id: Str) -> Response {
  database.write(request, caller, (state, tx) => {
    state.edit_game(tx, id, game => game.leave(tx.user_id))

    // A request that repeats an `idempotency-key` gets its stored response, with no check that its
    // sender still plays. This stops those from showing the game to someone who has left it.
    tx.withhold_stored_responses(tx.user_id)
    http.empty(204)
  })
}
