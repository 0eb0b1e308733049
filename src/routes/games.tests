import server/scenarios { kill, start }
import /src/scenes { sign_up, start_game, with_server }

test "a game survives a crash, and a stranger can't see it" with scenarios {
  with_server(() => {
    (ann, bo) = (sign_up("ann"), sign_up("bo"))
    game = start_game(ann)
    kill()
    start([])
    expect ann.get(game).json_at("owners.0.is_host") == "true"
    expect bo.get(game).status() == 404
  })
}

test "a host can lay a line of their own" with scenarios {
  with_server(() => {
    ann = sign_up("ann")
    expect ann.post("/games", `{"name":"Hills","company":"Co"}`).text_at("places.0.name")
      == "Aberlyn"

    body = `{"name":"Spur","company":"Co","places":[{"name":"A","km":0},{"name":"B","km":9}]}`
    expect ann.post("/games", body).int_at("places.1.km") == 9
    refused = ann.post("/games", body.replace("9", "0"))
    expect refused.status() == 400 and refused.contains("in order of km")
  })
}

test "only the host sets the priorities and breakdowns, and the seed is never shown"
    with scenarios {
  with_server(() => {
    (ann, bo) = (sign_up("ann"), sign_up("bo"))
    game = start_game(ann)
    scenes.add_owner(ann, game, bo)
    path = "{game}/orders"
    expect bo.patch(path, `{"breakdown_percent":0}`).status() == 403
    expect ann.patch(path, `{"breakdown_percent":101}`).status() == 400
    expect ann.patch(path, `{"priorities":["goods"]}`).status() == 400
    expect ann.patch(path, `{"breakdown_percent":20,"seed":987654321}`).status() == 200
    expect ann.patch(path, `{"priorities":["goods","local","express"]}`).status() == 200
    expect bo.get(game).json_at("orders")
      == `{"priorities":["goods","local","express"],"breakdown_percent":20}`
  })
}
