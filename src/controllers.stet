// The routes for trough controllers.
import error
import json { Json }
import server/account
import server/api_keys
import server/auth
import server/http { Request, Response, SignedIn }
import server/members
import server/verbs { HasRole, Verbs }
import ./access
import ./air { Air, gentlest }
import ./reported_time
import ./state { database }
import ./units { Humidity, Name, ScaleWeight, Temperature }
import ./wither { Reading }

pub fn add_routes(edit router: http.Router<Text>) {
  router.with(members.slow, group => group.write("POST /troughs/:trough/key", issue_key))
  router.with(http.Options { caller_kinds: ["team_key"] }, group => {
    group.write("POST /troughs/:trough/readings", report)
  })
}

// A trough has one key, so a new one replaces the old. A key outlasts its maker's session, so ten
// minutes after logging in, the officer has to send their password again.
fn issue_key(
  officer: HasRole<Text, access.officer_rank>,
  request: Request,
  trough: Name,
) -> Response {
  old_key = api_keys.list(database.members(), :team(trough))
    .first_where(key => not key.revoked)
    .map(key => auth.Replaces { id: key.id })
  password = account.password_if_sent(request)
  api_keys.create(
    request,
    officer.caller,
    password,
    "controller",
    database,
    password_grace: 10m,
    (state, _, _) => {
      _ = error.found(state.troughs.get(trough))
      http.json(201, json.object().put("trough", trough).finish())
    },
    rights: :team(trough),
    max_keys: 1,
    replaces: old_key,
  )
}

data ReadingForm is Json {
  weight_kg: ScaleWeight,
  air_celsius: Temperature,
  humidity_percent: Humidity,
  measured_at: Moment?,
}

fn report(
  controller: SignedIn<Text>,
  request: Request,
  trough: Name,
  form: ReadingForm,
) -> Response {
  database.write(request, controller, (state, tx) => {
    access.require_controller(tx, controller, trough)
    reading = Reading {
      at: reported_time.resolve(form.measured_at, tx.now),
      weight: form.weight_kg,
      air: Air { temperature: form.air_celsius, humidity: form.humidity_percent },
      setting: gentlest,
    }

    // A reading from before the loading is of an empty trough, or of the batch before.
    if state.batch_in(trough) is some((id, batch)) and reading.at >= batch.loaded_at {
      state.readings.insert((id, tx.new_id()), reading)
      state.reestimate(id)
    }

    http.empty(204)
  })
}
