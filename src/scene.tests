// Helpers for the tests that run the real server on a simulated network, disk and clock.
import json
import server/scenarios { Reply, TestClient, anonymous, as_user }
import ./main

pub fn with_server(scene: fn()) {
  scenarios.run(
    main.main,
    settings: ["ADMIN_NAME=manager", "ADMIN_PASSWORD=manager of the loft"],
    scene,
  )
}

pub fn logged_in(name: Str) -> TestClient {
  login = anonymous().post("/login", "name={name}&password={name}+of+the+loft", :form)
  as_user(name).with_login(login)
}

pub fn try_to_hire(officer: TestClient, name: Str, role: Str) -> Reply {
  form = json.object().put("name", name).put("password", "{name} of the loft").put("role", role)
  officer.post("/people", form.finish())
}

pub fn hire(officer: TestClient, name: Str, role: Str) -> TestClient {
  expect try_to_hire(officer, name, role).status() == 201
  logged_in(name)
}
