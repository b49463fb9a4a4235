// Reminders to turn the leaf. A reminder follows from when a batch was last turned, so none is lost
// in a restart, and it stays until someone has done the work.
import json { Json }
import server/http { Request, Response, SignedIn }
import server/verbs { Verbs }
import ./state { database }

pub fn add_routes(edit router: http.Router<Text>) {
  router.read("GET /reminders", list_reminders)
  router.write("POST /batches/:id/turn", record_turn)
}

data Reminder { batch: Text, trough: Text, due_at: Moment }
data ReminderList is Json { reminders: List<Reminder> }

fn list_reminders(_: SignedIn<Text>, request: Request) -> ReminderList {
  now = Clock.now()
  database.read(request, state => {
    due = state.withering_batches().filter_map(((id, batch)) => {
      due_at = try batch.next_turn_at()
      if due_at <= now { some(Reminder { batch: id, trough: batch.trough, due_at }) } else { none }
    })

    ReminderList { reminders: due.sorted_by(reminder => reminder.due_at) }
  })
}

fn record_turn(caller: SignedIn<Text>, request: Request, id: Str) -> Response {
  database.write(request, caller, (state, tx) => {
    var batch = state.withering_batch(id)
    batch.turned_at = tx.now
    state.batches.put(id, batch)
    http.empty(204)
  })
}
