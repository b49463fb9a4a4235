// The routes for trough controllers.
import error
import json { Json }
import server/account
import server/api_keys
import server/auth
import server/http { Request, Response, SignedIn }
import server/members
import server/rules
import server/verbs { HasRole, Verbs }
import ./access
import ./air { Air }
import ./command { Command }
import ./dispatch
import ./reading { Reading }
import ./reported_time
import ./state { database }
import ./units { Celsius, FanSpeed, Heat, Humidity, Name, ScaleWeight, Temperature }

pub fn add_routes(edit router: http.Router<Text>) {
  router.with(members.slow, group => group.write("POST /troughs/:trough/key", issue_key))
  router.with(http.Options { caller_kinds: ["team_key"] }, group => {
    group.write("POST /troughs/:trough/readings", report)
  })
}

// A trough has one key, so a new one replaces the old. A key outlasts its maker's session, so ten
// minutes after logging in, the officer has to send their password again.
fn issue_key(
  officer: HasRole<Text, access.officer_rank>,
  request: Request,
  trough: Name,
) -> Response {
  old_key = api_keys.list(database.members(), :team(trough))
    .first_where(key => not key.revoked)
    .map(key => auth.Replaces { id: key.id })
  password = account.password_if_sent(request)
  api_keys.create(
    request,
    officer.caller,
    password,
    "controller",
    database,
    password_grace: 10m,
    (state, _, _) => {
      _ = error.found(state.troughs.get(trough))
      http.json(201, json.object().put("trough", trough).finish())
    },
    rights: :team(trough),
    max_keys: 1,
    replaces: old_key,
  )
}

data ReadingForm is Json {
  weight_kg: ScaleWeight,
  air_celsius: Temperature,
  humidity_percent: Humidity,
  measured_at: Moment?,
}

data CommandView {
  fan_percent: FanSpeed,
  warm_air_kw: Heat,
  warm_to_celsius: Celsius?,
  valid_until: Moment,
}

CommandView is Json { writes_null = true }

fn command_view(command: Command) -> CommandView {
  claim result.fan_percent == command.setting.fan and result.warm_air_kw == command.heat
  claim result.warm_to_celsius == command.warmed_to and result.valid_until == command.valid_until

  CommandView {
    fan_percent: command.setting.fan,
    warm_air_kw: command.heat,
    warm_to_celsius: command.warmed_to,
    valid_until: command.valid_until,
  }
}

fn report(
  controller: SignedIn<Text>,
  request: Request,
  trough: Name,
  form: ReadingForm,
) -> Response {
  // A stored reply could repeat a command whose heat has since gone to another trough.
  database.write(request, rules.caller(controller).ignore_idempotency_key(), (state, tx) => {
    access.require_controller(tx, trough)
    at = reported_time.resolve(form.measured_at, tx.now)
    if state.batch_in(trough) is some((id, batch)) and batch.keeps_reading_from(at) {
      reading = Reading {
        at,
        weight: form.weight_kg,
        air: Air { temperature: form.air_celsius, humidity: form.humidity_percent },
        last_command: state.commands.get(trough),
        is_mistimed: state.is_mistimed(id, at, has_own_time: form.measured_at is not none),
      }

      state.record_reading(id, tx.new_id(), reading)
    }

    command = dispatch.command_for(state, trough, tx.now)
    state.assign(trough, command, tx.now)
    http.json_of(200, command_view(command))
  })
}
