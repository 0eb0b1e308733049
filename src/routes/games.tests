import server/scenarios { kill, start }
import /src/scenes { sign_up, start_game, with_server }

test "a game survives a crash, and a stranger can't see it" with scenarios {
  with_server(() => {
    (ann, bo) = (sign_up("ann"), sign_up("bo"))
    game = start_game(ann)
    kill()
    start([])
    expect ann.get(game).json_at("owners.0.is_host") == "true"
    expect bo.get(game).status() == 404
  })
}
