import tasks
import server/scenarios { becomes_true, checkpoint, kill, start }
import /src/scenes { sign_up, start_game, with_server }

test "an invitation from the host lets someone join, once" with scenarios {
  with_server(() => {
    (ann, bo) = (sign_up("ann"), sign_up("bo"))
    game = start_game(ann)
    expect scenes.join(bo, game).status() == 404
    expect scenes.invite(ann, game, "nobody").status() == 400
    expect scenes.invite(ann, game, "bo").status() == 204
    expect bo.get(game).status() == 404
    expect bo.post("{game}/join", `{"company":"ANN RAIL"}`).text_at("error") == "name_taken"
    expect scenes.join(bo, game).int_at("owners.size") == 2
    expect scenes.join(bo, game).text_at("error") == "already_joined"
    expect scenes.invite(bo, game, "bo").status() == 403
    expect bo.get("/games").text_at("games.0.name") == "ann's hills"

    expect bo.post("{game}/leave", "").status() == 204
    expect bo.get(game).status() == 404 and scenes.join(bo, game).status() == 404
    expect bo.get("/games").int_at("games.size") == 0
  })
}

fn is_refused_as_left(reply: scenarios.Reply) -> Bool {
  reply.status() == 409 and reply.text_at("error") == "has_left"
}

test "nobody who has left a game can be invited back, even its old host" with scenarios {
  with_server(() => {
    (ann, bo, cy) = (sign_up("ann"), sign_up("bo"), sign_up("cy"))
    game = start_game(ann)
    scenes.add_owner(ann, game, bo)
    expect bo.post("{game}/leave", "").status() == 204
    expect is_refused_as_left(scenes.invite(ann, game, "bo"))
    kill()
    start([])
    expect is_refused_as_left(scenes.invite(ann, game, "bo"))
    expect scenes.join(bo, game).status() == 404
    scenes.add_owner(ann, start_game(ann), bo)

    scenes.add_owner(ann, game, cy)
    expect ann.post("{game}/leave", "").status() == 204
    for name in ["ann", "bo"] { expect is_refused_as_left(scenes.invite(cy, game, name)) }
  })
}

test "a company that has left keeps its name, in that game alone" with scenarios {
  with_server(() => {
    (ann, bo, cy) = (sign_up("ann"), sign_up("bo"), sign_up("cy"))
    (game, other_game) = (start_game(ann), start_game(ann))
    _ = scenes.invite(ann, game, "bo")
    expect bo.post("{game}/join", `{"company":"Bo Slate"}`).status() == 201
    gone = if each(true, false) { bo.post("{game}/leave", "") } else { bo.delete("/me") }
    expect gone.status() == 204

    _ = scenes.invite(ann, game, "cy")
    for _ in 0..2 {
      for body in [`{"company":"Bo Slate"}`, `{"company":"BO SLATE"}`] {
        refusal = cy.post("{game}/join", body)
        expect refusal.status() == 409 and refusal.text_at("error") == "name_taken"
      }

      kill()
      start([])
    }

    expect cy.post("{game}/join", `{"company":"Cy Rail"}`).status() == 201
    _ = scenes.invite(ann, other_game, "cy")
    expect cy.post("{other_game}/join", `{"company":"Bo Slate"}`).status() == 201
  })
}

test "a name isn't free for a moment while its owner is leaving" with scenarios {
  with_server(() => {
    (ann, bo, cy) = (sign_up("ann"), sign_up("bo"), sign_up("cy"))
    game = start_game(ann)
    scenes.add_owner(ann, game, bo)
    _ = scenes.invite(ann, game, "cy")
    statuses = simulate(only: [], () => tasks.map_index(2, i => {
      reply = if i == 0 {
        bo.delete("/me")
      } else {
        cy.post("{game}/join", `{"company":"bo rail"}`)
      }

      reply.status()
    }))

    expect statuses == [204, 409]
  })
}

test "an invitation ends when it's withdrawn, or its host leaves" with scenarios {
  with_server(() => {
    (ann, bo, cy) = (sign_up("ann"), sign_up("bo"), sign_up("cy"))
    game = start_game(ann)
    _ = scenes.invite(ann, game, "cy")
    expect ann.delete("{game}/invitations").status() == 204
    _ = scenes.invite(ann, game, "bo")
    expect scenes.join(cy, game).status() == 404 and scenes.join(bo, game).status() == 201

    _ = scenes.invite(ann, game, "cy")
    expect ann.delete("/me").status() == 204
    expect becomes_true(1m, () => bo.get(game).int_at("owners.size") == 1)
    expect bo.get(game).json_at("owners.0.is_host") == "true"
    expect scenes.join(cy, game).status() == 404
  })
}

test "when two people go for the last seat, only one gets it" with scenarios {
  with_server(() => {
    ann = sign_up("ann")
    game = start_game(ann)
    guests = List.filled_by(8, i => sign_up("guest{i}"))
    for guest in guests { _ = scenes.invite(ann, game, guest.name) }
    for guest in guests[2..] { expect scenes.join(guest, game).status() == 201 }

    statuses =
      simulate(only: [], () => tasks.map_index(2, i => scenes.join(guests[i], game).status()))
    expect statuses.sorted() == [201, 409]
  })
}

test "when its last owner leaves, a game is swept away" with scenarios {
  with_server(() => {
    ann = sign_up("ann")
    game = start_game(ann)
    _ = scenes.ready(ann, game, 1)
    since = checkpoint()
    expect ann.post("{game}/leave", "").status() == 204
    expect ann.get("{game}/days/1").status() == 404
    expect becomes_true(1m, () => since.was_logged("swept away"))
  })
}
