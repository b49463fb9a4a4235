import server/scenarios { TestClient, kill, start, wait }
import ./scene { load, with_factory }

fn troughs_to_turn(worker: TestClient) -> List<Text> {
  json.decode<ReminderList>(worker.get("/reminders").body).reminders.map(each => each.trough)
}

test "a reminder comes every three hours, and stays until the leaf is turned" with scenarios {
  with_factory((_, worker) => {
    id = load(worker, "t1")
    for _ in 0..2 {
      wait(179m)
      expect troughs_to_turn(worker).is_empty()
      wait(1m)
      expect troughs_to_turn(worker) == ["t1"]

      kill()
      wait(1h)
      start([])
      expect troughs_to_turn(worker) == ["t1"]
      expect worker.post("/batches/{id}/turn", "").status() == 204
    }
  })
}

test "the most overdue trough comes first, and a rolled batch needs no turning" with scenarios {
  with_factory((officer, worker) => {
    (first, second) = (load(worker, "t1"), load(worker, "t2"))
    expect officer.patch("/batches/{second}", `{"turn_every_minutes":60}`)
      .is_time_near("next_turn_at", 1h)
    wait(3h)
    expect troughs_to_turn(worker) == ["t2", "t1"]
    expect worker.post("/batches/{first}/roll", `{"roller":"r1"}`).status() == 200
    expect troughs_to_turn(worker) == ["t2"]
  })
}
