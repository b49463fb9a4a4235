// The routes with which an officer describes the factory.
import json { Json }
import server/http { Request, Response, Staff }
import server/verbs { Verbs }
import ./state { database, Trough }
import ./units { Airflow, Name }

pub fn add_routes(edit router: http.Router<Text>) {
  router.write("PUT /troughs/:trough", put_trough)
}

data TroughForm is Json { airflow_m3_per_minute: Airflow }
data TroughView is Json { name: Text, airflow_m3_per_minute: Airflow }

fn trough_view(name: Str, trough: Trough) -> TroughView {
  TroughView { name, airflow_m3_per_minute: trough.airflow }
}

fn put_trough(officer: Staff<Text>, request: Request, trough: Name, form: TroughForm) -> Response {
  database.write(request, officer, (state, _) => {
    row = Trough { airflow: form.airflow_m3_per_minute }
    state.troughs.put(trough, row)
    http.json_of(200, trough_view(trough, row))
  })
}
