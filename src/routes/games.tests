import server/scenarios { kill, start }
import /src/scenes { sign_up, start_game, with_server }

test "a game survives a crash, and a stranger can't see it" with scenarios {
  with_server(() => {
    (ann, bo) = (sign_up("ann"), sign_up("bo"))
    game = start_game(ann)
    kill()
    start([])
    expect ann.get(game).json_at("owners.0.is_host") == "true"
    expect bo.get(game).status() == 404
  })
}

test "a host can lay a line of their own" with scenarios {
  with_server(() => {
    ann = sign_up("ann")
    expect ann.post("/games", `{"name":"Hills","company":"Co"}`).text_at("places.0.name")
      == "Aberlyn"

    body = `{"name":"Spur","company":"Co","places":[{"name":"A","km":0},{"name":"B","km":9}]}`
    expect ann.post("/games", body).int_at("places.1.km") == 9
    refused = ann.post("/games", body.replace("9", "0"))
    expect refused.status() == 400 and refused.contains("in order of km")
  })
}
