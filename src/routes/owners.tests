import tasks
import server/scenarios { becomes_true, checkpoint, kill, start }
import /src/scenes { is_refused, sign_up, start_game, with_server }

test "an invitation from the host lets someone join, once" with scenarios {
  with_server(() => {
    (ann, bo) = (sign_up("ann"), sign_up("bo"))
    game = start_game(ann)
    expect scenes.join(bo, game).status() == 404
    expect scenes.invite(ann, game, "nobody").status() == 400
    expect scenes.invite(ann, game, "bo").status() == 204
    expect bo.get(game).status() == 404
    expect bo.post("{game}/join", `{"company":"ANN RAIL"}`).text_at("error") == "name_taken"
    expect scenes.join(bo, game).int_at("owners.size") == 2
    expect scenes.join(bo, game).text_at("error") == "already_joined"
    expect scenes.invite(bo, game, "bo").status() == 403
    expect bo.get("/games").text_at("games.0.name") == "ann's hills"

    expect bo.post("{game}/leave", "").status() == 204
    expect bo.get(game).status() == 404 and scenes.join(bo, game).status() == 404
    expect bo.get("/games").int_at("games.size") == 0
  })
}

test "nobody who has left a game can be invited back, even its old host" with scenarios {
  with_server(() => {
    (ann, bo, cy) = (sign_up("ann"), sign_up("bo"), sign_up("cy"))
    game = start_game(ann)
    scenes.add_owner(ann, game, bo)
    expect bo.post("{game}/leave", "").status() == 204
    expect is_refused(scenes.invite(ann, game, "bo"), 409, "has_left")
    kill()
    start([])
    expect is_refused(scenes.invite(ann, game, "bo"), 409, "has_left")
    expect scenes.join(bo, game).status() == 404
    scenes.add_owner(ann, start_game(ann), bo)

    scenes.add_owner(ann, game, cy)
    expect ann.post("{game}/leave", "").status() == 204
    for name in ["ann", "bo"] {
      expect is_refused(scenes.invite(cy, game, name), 409, "has_left")
    }
  })
}

test "a company that has left keeps its name, in that game alone" with scenarios {
  with_server(() => {
    (ann, bo, cy) = (sign_up("ann"), sign_up("bo"), sign_up("cy"))
    (game, other_game) = (start_game(ann), start_game(ann))
    _ = scenes.invite(ann, game, "bo")
    expect bo.post("{game}/join", `{"company":"Bo Slate"}`).status() == 201
    gone = if each(true, false) { bo.post("{game}/leave", "") } else { bo.delete("/me") }
    expect gone.status() == 204

    _ = scenes.invite(ann, game, "cy")
    for _ in 0..2 {
      for body in [`{"company":"Bo Slate"}`, `{"company":"BO SLATE"}`] {
        refusal = cy.post("{game}/join", body)
        expect is_refused(refusal, 409, "name_taken")
      }

      kill()
      start([])
    }

    expect cy.post("{game}/join", `{"company":"Cy Rail"}`).status() == 201
    _ = scenes.invite(ann, other_game, "cy")
    expect cy.post("{other_game}/join", `{"company":"Bo Slate"}`).status() == 201
  })
}

test "a name isn't free for a moment while its owner is leaving" with scenarios {
  with_server(() => {
    (ann, bo, cy) = (sign_up("ann"), sign_up("bo"), sign_up("cy"))
    game = start_game(ann)
    scenes.add_owner(ann, game, bo)
    _ = scenes.invite(ann, game, "cy")
    statuses = simulate(only: [], () => tasks.map_index(2, i => {
      reply = if i == 0 {
        bo.delete("/me")
      } else {
        cy.post("{game}/join", `{"company":"bo rail"}`)
      }

      reply.status()
    }))

    expect statuses == [204, 409]
  })
}

test "an invitation ends when it's withdrawn, or its host leaves" with scenarios {
  with_server(() => {
    (ann, bo, cy) = (sign_up("ann"), sign_up("bo"), sign_up("cy"))
    game = start_game(ann)
    _ = scenes.invite(ann, game, "cy")
    expect ann.delete("{game}/invitations").status() == 204
    _ = scenes.invite(ann, game, "bo")
    expect scenes.join(cy, game).status() == 404 and scenes.join(bo, game).status() == 201

    _ = scenes.invite(ann, game, "cy")
    expect ann.delete("/me").status() == 204
    expect becomes_true(1m, () => bo.get(game).int_at("owners.size") == 1)
    expect bo.get(game).json_at("owners.0.is_host") == "true"
    expect scenes.join(cy, game).status() == 404
  })
}

test "when two people go for the last seat, only one gets it" with scenarios {
  with_server(() => {
    ann = sign_up("ann")
    game = start_game(ann)
    guests = List.filled_by(8, i => sign_up("guest{i}"))
    for guest in guests { _ = scenes.invite(ann, game, guest.name) }
    for guest in guests[2..] { expect scenes.join(guest, game).status() == 201 }

    statuses =
      simulate(only: [], () => tasks.map_index(2, i => scenes.join(guests[i], game).status()))
    expect statuses.sorted() == [201, 409]
  })
}

test "when its last owner leaves, a game is swept away" with scenarios {
  with_server(() => {
    ann = sign_up("ann")
    game = start_game(ann)
    _ = scenes.ready(ann, game, 1)
    since = checkpoint()
    expect ann.post("{game}/leave", "").status() == 204
    expect ann.get("{game}/days/1").status() == 404
    expect becomes_true(1m, () => since.was_logged("swept away"))
  })
}

test "an owner who isn't the host is told so, before their guest is looked up" with scenarios {
  with_server(() => {
    (ann, bo) = (sign_up("ann"), sign_up("bo"))
    game = start_game(ann)
    scenes.add_owner(ann, game, bo)
    expect is_refused(scenes.invite(bo, game, "nobody"), 403, "not_host")
    expect scenes.invite(ann, game, "nobody").status() == 400
  })
}

test "at most 50 invitations are open at once" with scenarios {
  with_server(() => {
    ann = sign_up("ann")
    game = start_game(ann)
    guests = List.filled_by(51, i => sign_up("guest{i}"))
    for guest in guests[..50] { expect scenes.invite(ann, game, guest.name).status() == 204 }

    (first, last) = (guests[0], guests[50])
    expect is_refused(scenes.invite(ann, game, last.name), 409, "too_many")
    expect scenes.invite(ann, game, first.name).status() == 204
    expect scenes.join(first, game).status() == 201
    expect scenes.invite(ann, game, last.name).status() == 204
  })
}

test "once the season is over, a guest is told so, and a stranger still isn't" with scenarios {
  with_server(() => {
    (ann, bo, cy) = (sign_up("ann"), sign_up("bo"), sign_up("cy"))
    game = start_game(ann, days: 1)
    expect scenes.invite(ann, game, "bo").status() == 204
    expect scenes.ready(ann, game, 1).json_at("was_dispatched") == "true"

    expect is_refused(scenes.join(bo, game), 409, "season_over")
    expect scenes.join(cy, game).status() == 404
    expect ann.get(game).json_at("final_standings")
      == `[{"company":"ann rail","worth":10000,"position":1}]`
  })
}

test "a repeated request gets its first reply, until its sender leaves the game" with scenarios {
  with_server(() => {
    (ann, bo) = (sign_up("ann"), sign_up("bo"))
    game = start_game(ann)
    scenes.add_owner(ann, game, bo)
    with_key = bo.with_header("idempotency-key", "buy-the-tub-just-once")
    tub = `{"name":"Tub","kind":"goods","wagons":1}`
    (first, second) = (with_key.post("{game}/trains", tub), with_key.post("{game}/trains", tub))
    expect first.status() == 201 and first.contains("Tub")
    expect second.status() == 201 and second.body == first.body
    expect scenes.cash(bo, game) == [10_000, 7_900]

    expect bo.post("{game}/leave", "").status() == 204
    third = with_key.post("{game}/trains", tub)
    expect is_refused(third, 409, "already_done") and not third.contains("Tub")
  })
}
