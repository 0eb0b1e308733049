// What the tests of the whole server share. They run the real `main` on a simulated network, disk
// and clock.
import json
import server/scenarios { TestClient, anonymous, as_user }
import ./main

pub fn with_server(scene: fn()) { scenarios.run(main.main, scene) }

pub fn sign_up(name: Str) -> TestClient {
  as_user(name).with_login(anonymous().post("/join", "name={name}&password={name}+password", :form))
}

pub fn log_in(name: Str) -> TestClient {
  as_user(name)
    .with_login(anonymous().post("/login", "name={name}&password={name}+password", :form))
}

// Starts a game, and returns its path.
pub fn start_game(host: TestClient) -> Text {
  body = json.object().put("name", "{host.name}'s hills").put("company", "{host.name} rail")
  "/games/{host.post("/games", body.finish()).text_at("id")}"
}
