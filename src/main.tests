// Tests that find every route by themselves.
import json
import server/access_test { Customer }
import server/request_search
import server/scenarios { Reply, TestClient, anonymous, day, wait }
import server/two_worlds
import ./scenes { log_in, sign_up, start_game, with_server }

// A customer is the players of one game.
fn set_up_customer(name: Str) -> Customer {
  (host, rival, spare) = (sign_up(name), sign_up("{name}-rival"), log_in(name))
  game = start_game(host)
  scenes.add_owner(host, game, rival)
  scenes.run_local(host, game, "Foot", "08:00")
  scenes.run_local(rival, game, "Top", "08:05")
  _ = host.post("{game}/pledges", `{"place":"Loop","metres":200,"crowns":1500}`)
  _ = rival.post("{game}/pledges", `{"place":"Loop","metres":200,"crowns":1000}`)
  _ = rival.post("{game}/pledges", `{"place":"Halt","metres":200,"crowns":500}`)
  _ = host.patch(
    "{game}/orders",
    `{"priorities":["goods","local","express"],"breakdown_percent":50,"compensation_percent":50,"seed":1}`,
  )
  _ = host.patch("{game}/orders", `{"priorities":["local","express","goods"]}`)
  for owner in [host, rival] { _ = scenes.ready(owner, game, 1) }
  _ = host.get("{game}/days/1")
  _ = rival.post("{game}/ready", `{"day":2,"is_ready":true}`)
  Customer {
    people: [host, rival],
    refused: [(rival, "/games/:id/invitations"), (rival, "/games/:id/orders")],
    leavers: [(spare, spare.new_request("POST", "/logout", ""))],
  }
}

test "each route keeps games apart" with scenarios {
  set_time_limit(5m)

  // A host may invite anyone who has an account, including those who play another game.
  access_test.run(with_server, set_up_customer, [
    :shared_input("POST /games/:id/invitations", "name"),
  ])
}

test "no sequence of requests breaks a rule" (seed: request_search.Seed) with scenarios {
  set_time_limit(3m)
  request_search.run(with_server, seed, set_up_customer)
}

test "nobody else can tell that Ann has a game" with scenarios {
  set_time_limit(3m)
  two_worlds.run(with_server, worlds => {
    (ann, bo) = (set_up_customer("ann").people[0], set_up_customer("bo").people[0])
    _ = worlds.secretly(
      owner: ann,
      outsiders: [bo, anonymous()],
      () => ann.post("/games", `{"name":"Hills","company":"Ann & Co"}`),
    )
  })
}

// Ann chooses the seed and leaves, so that even the new host mustn't be able to tell what it is.
// Di is never ready, so no day is run.
test "before the night, no reply depends on the seed" with scenarios {
  set_time_limit(3m)
  two_worlds.run(with_server, worlds => {
    (ann, bo, cy, di) = (sign_up("ann"), sign_up("bo"), sign_up("cy"), sign_up("di"))
    game = start_game(ann)
    for owner in [bo, di] { scenes.add_owner(ann, game, owner) }
    scenes.run_local(bo, game, "Foot", "08:00")
    scenes.run_local(di, game, "Top", "08:05")
    _ = worlds.secretly_either(
      owner: ann,
      outsiders: [bo, cy],
      () => choose_seed_and_leave(ann, game, 1),
      () => choose_seed_and_leave(ann, game, 987_654_322),
    )

    // A patch is merged with the orders, and so is the likeliest way for the seed to get out.
    for patch in [`{}`, `{"seed":null}`, `{"seed":"x"}`, `{"breakdown_percent":101}`] {
      _ = bo.patch("{game}/orders", patch)
    }

    scenes.add_owner(bo, game, cy)
    expect cy.post("{game}/pledges", `{"place":"Loop","metres":200,"crowns":100}`).status() == 200
    expect scenes.ready(cy, game, 1).status() == 200
    expect cy.get("{game}/forecast").int_at("runs.size") == 2
    expect cy.get("{game}/forecast?trial=7").contains("Broke down")
  })
}

// The two worlds have to look different to somebody, so she names a game of her own after the seed.
fn choose_seed_and_leave(ann: TestClient, game: Str, seed: Int) -> Reply {
  given = json.object().put("breakdown_percent", 100).put("seed", seed)
  expect ann.patch("{game}/orders", given.finish()).status() == 200
  expect ann.post("{game}/leave", "").status() == 204
  ann.post("/games", json.object().put("name", "Seed {seed}").put("company", "Co").finish())
}

test "an old session needs the password to delete the account" with scenarios {
  with_server(() => {
    ann = sign_up("ann")
    wait(day)
    expect ann.delete("/me").status() == 403
    expect ann.call("DELETE", "/me", `{"password":"ann password"}`).status() == 204
  })
}
