// These tests run the real server on a simulated network, disk and clock.
import server/scenarios { TestClient, anonymous, as_user, kill, start }

const chair_settings: List<Text> = ["CHAIR_NAME=chair", "CHAIR_PASSWORD=chair password"]

fn with_server(scenario: fn()) { scenarios.run(main, settings: chair_settings, scenario) }

fn sign_up(name: Str) -> TestClient {
  as_user(name).with_login(anonymous().post("/join", "name={name}&password={name}+password", :form))
}

fn log_in(name: Str) -> TestClient {
  as_user(name)
    .with_login(anonymous().post("/login", "name={name}&password={name}+password", :form))
}

test "only staff add a site, and it survives a crash" with scenarios {
  with_server(() => {
    (chair, site) = (log_in("chair"), `{"name":"Signal Hill"}`)
    expect anonymous().put("/sites/hill", site).status() == 401
    expect sign_up("amina").put("/sites/hill", site).status() == 403
    expect chair.put("/sites/Hill", site).status() == 404
    expect chair.put("/sites/hill", site).status() == 201

    kill()
    start([])
    expect chair.put("/sites/hill", site).status() == 200
  })
}
