import server/scenarios { anonymous }
import ./scene { try_to_hire, hire, logged_in, with_server }

test "nobody adds a person above their own role, and a worker adds nobody" with scenarios {
  with_server(() => {
    officer = hire(logged_in("manager"), "nimal", "officer")
    worker = hire(officer, "kamala", "worker")
    expect try_to_hire(officer, "ravi", "manager").status() == 403
    expect try_to_hire(worker, "ravi", "worker").status() == 403
    expect officer.get("/people").int_at("people.size") == 3
    expect officer.get("/people").text_at("people.2.role") == "worker"
  })
}

test "a person who is removed is signed out" with scenarios {
  with_server(() => {
    manager = logged_in("manager")
    id = try_to_hire(manager, "nimal", "officer").text_at("id")
    officer = logged_in("nimal")
    expect officer.delete("/people/{officer.get("/people").text_at("people.0.id")}").status() == 403
    expect manager.delete("/people/{id}").status() == 204
    expect officer.get("/people").status() == 401
  })
}

test "a person replaces the password that they were given" with scenarios {
  with_server(() => {
    worker = hire(logged_in("manager"), "kamala", "worker")
    change = `{"password":"kamala of the loft","new_password":"two-leaves-and-a-bud"}`
    expect worker.post("/password", change).status() == 200
    for (password, status) in [("kamala+of+the+loft", 401), ("two-leaves-and-a-bud", 200)] {
      expect anonymous().post("/login", "name=kamala&password={password}", :form).status() == status
    }
  })
}
