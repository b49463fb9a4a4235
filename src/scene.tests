// Helpers for the tests that run the real server on a simulated network, disk and clock.
import server/scenarios { TestClient, anonymous, as_user }
import ./main

pub fn with_server(scene: fn()) {
  scenarios.run(
    main.main,
    settings: ["ADMIN_NAME=manager", "ADMIN_PASSWORD=manager of the loft"],
    scene,
  )
}

pub fn log_in(name: Str) -> TestClient {
  login = anonymous().post("/login", "name={name}&password={name}+of+the+loft", :form)
  as_user(name).with_login(login)
}
