import server/scenarios { TestClient, becomes_true, kill, start, wait }
import /src/scenes { is_refused, sign_up, start_game, with_server }

test "a game survives a crash, and a stranger can't see it" with scenarios {
  with_server(() => {
    (ann, bo) = (sign_up("ann"), sign_up("bo"))
    game = start_game(ann)
    kill()
    start([])
    expect ann.get(game).json_at("owners.0.is_host") == "true"
    expect bo.get(game).status() == 404
  })
}

test "a host can lay a line of their own" with scenarios {
  with_server(() => {
    ann = sign_up("ann")
    expect ann.post("/games", `{"name":"Hills","company":"Co"}`).text_at("places.0.name")
      == "Aberlyn"

    body = `{"name":"Spur","company":"Co","places":[{"name":"A","km":0},{"name":"B","km":9}]}`
    expect ann.post("/games", body).int_at("places.1.km") == 9
    refused = ann.post("/games", body.replace("9", "0"))
    expect refused.status() == 400 and refused.contains("in order of km")
  })
}

test "only the host sets the priorities and breakdowns, and the seed is never shown"
    with scenarios {
  with_server(() => {
    (ann, bo) = (sign_up("ann"), sign_up("bo"))
    game = start_game(ann)
    scenes.add_owner(ann, game, bo)
    path = "{game}/orders"
    expect bo.patch(path, `{"breakdown_percent":0}`).status() == 403
    expect ann.patch(path, `{"breakdown_percent":101}`).status() == 400
    expect ann.patch(path, `{"priorities":["goods"]}`).status() == 400
    expect ann.patch(path, `{"breakdown_percent":20,"seed":987654321}`).status() == 200
    expect ann.patch(path, `{"priorities":["goods","local","express"]}`).status() == 200
    expect bo.get(game).json_at("orders")
      == `{"priorities":["goods","local","express"],"breakdown_percent":20,"compensation_percent":0}`
  })
}

test "the percent of compensation is an order like any other" with scenarios {
  with_server(() => {
    (ann, bo) = (sign_up("ann"), sign_up("bo"))
    game = start_game(ann)
    scenes.add_owner(ann, game, bo)
    expect scenes.ready(bo, game, 1).status() == 200

    path = "{game}/orders"
    for bad in ["101", "-1", "2.5"] {
      expect ann.patch(path, "\{\"compensation_percent\":{bad}}").status() == 400
    }

    expect bo.patch(path, `{"compensation_percent":50}`).status() == 403
    expect bo.get(game).int_at("orders.compensation_percent") == 0
    expect bo.get(game).json_at("owners.1.is_ready") == "true"

    expect ann.patch(path, `{"compensation_percent":50}`).int_at("compensation_percent") == 50
    expect bo.get(game).json_at("owners.1.is_ready") == "false"
    expect ann.patch(path, `{"breakdown_percent":20}`).status() == 200
    expect bo.get(game).int_at("orders.compensation_percent") == 50
  })
}

// Bo and Cy join in that order. Ann buys a train for 2,500, which would sell for 1,875.
fn start_one_day_game(ann: TestClient, bo: TestClient, cy: TestClient) -> Text {
  created = ann.post("/games", `{"name":"Short","company":"ann rail","days":1}`)
  game = "/games/{created.text_at("id")}"
  for guest in [bo, cy] { scenes.add_owner(ann, game, guest) }
  expect ann.post("{game}/trains", `{"name":"Tank","kind":"local","wagons":1}`).status() == 201
  game
}

test "the final standings outlast those who leave, or delete their account" with scenarios {
  with_server(() => {
    (ann, bo, cy) = (sign_up("ann"), sign_up("bo"), sign_up("cy"))
    game = start_one_day_game(ann, bo, cy)
    expect ann.get(game).json_at("final_standings") == "null"
    is_run_early = each(true, false)
    if is_run_early {
      for owner in [ann, bo, cy] { _ = scenes.ready(owner, game, 1) }
    } else {
      wait(15h)
    }

    standings = `[{"company":"bo rail","worth":10000,"position":1},`
      + `{"company":"cy rail","worth":10000,"position":1},`
      + `{"company":"ann rail","worth":9375,"position":3}]`
    expect ann.get(game).json_at("final_standings") == standings

    expect bo.post("{game}/leave", "").status() == 204
    expect cy.call("DELETE", "/me", `{"password":"cy password"}`).status() == 204
    kill()
    start([])
    expect becomes_true(1m, () => ann.get(game).int_at("owners.size") == 1)
    expect ann.get(game).json_at("final_standings") == standings
  })
}

test "an owner who leaves before the last day isn't in the final standings" with scenarios {
  with_server(() => {
    (ann, bo, cy) = (sign_up("ann"), sign_up("bo"), sign_up("cy"))
    game = start_one_day_game(ann, bo, cy)
    expect bo.post("{game}/leave", "").status() == 204
    for owner in [ann, cy] { _ = scenes.ready(owner, game, 1) }
    expect ann.get(game).json_at("final_standings")
      == `[{"company":"cy rail","worth":10000,"position":1},{"company":"ann rail","worth":9375,"position":2}]`
  })
}

test "an owner who isn't the host is told so, before their orders are looked at" with scenarios {
  with_server(() => {
    (ann, bo) = (sign_up("ann"), sign_up("bo"))
    game = start_game(ann)
    scenes.add_owner(ann, game, bo)
    refusal = bo.patch("{game}/orders", `{"breakdown_percent":101}`)
    expect is_refused(refusal, 403, "not_host")
    expect ann.patch("{game}/orders", `{"breakdown_percent":101}`).status() == 400
  })
}

test "a member who plays 20 games has to leave one to start or join another" with scenarios {
  with_server(() => {
    (ann, cy) = (sign_up("ann"), sign_up("cy"))
    (hers, his) = (start_game(ann), List.filled_by(20, _ => start_game(cy)))
    expect scenes.invite(ann, hers, "cy").status() == 204
    for refusal in [cy.post("/games", `{"name":"More","company":"Co"}`), scenes.join(cy, hers)] {
      expect refusal.status() == 409
      expect refusal.text_at("message") == "You can play at most 20 games. Leave one first."
    }

    expect cy.post("{his[0]}/leave", "").status() == 204
    expect scenes.join(cy, hers).status() == 201
  })
}
