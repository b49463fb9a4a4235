// The routes for people's accounts. Nobody joins by themselves: an officer adds them.
import json { Json }
import server/account { Password }
import server/http { Anyone, NoLimit, Request, Response, SignedIn, Staff }
import server/members { Member }
import server/verbs { Verbs }
import ./access { Role }
import ./state { database }

pub fn add_routes(edit router: http.Router<Text>) {
  router.write("POST /logout", log_out)
  router.read("GET /people", list_people)
  router.write("DELETE /people/:id", remove_person)

  // These hash a password, so they get a longer time limit.
  router.with(members.slow, group => {
    group.write("POST /login", log_in)
    group.write("POST /password", change_password)
    group.write("POST /people", add_person)
  })
}

// server/members limits the rate of logins itself.
fn log_in(_: Anyone<NoLimit>, request: Request) -> Response {
  members.log_in_by_name(request, database)
}

fn log_out(caller: SignedIn<Text>, request: Request) -> Response {
  members.log_out(request, caller, database)
}

data PasswordForm is Json { password: Password, new_password: Password }

fn change_password(caller: SignedIn<Text>, request: Request, form: PasswordForm) -> Response {
  members.new_password(request, caller, form.password, form.new_password, database, (_, member) => {
    member.to_response()
  })
}

data PersonForm is Json { name: Text, password: Text, role: Role }
data PersonView is Json { id: Text, name: Text, role: Role }
data PeopleView is Json { people: List<PersonView> }

fn person_view(member: Member) -> PersonView {
  role = Role.all.first_where(each => each.rank == member.role) else panic("every rank is a role's")
  PersonView { id: member.id, name: member.name, role }
}

fn list_people(_: Staff<Text>) -> PeopleView {
  PeopleView { people: database.members().list().items.map(person_view) }
}

fn add_person(officer: Staff<Text>, request: Request, form: PersonForm) -> Response {
  password = members.hash_password(form.password, database)
  database.write(request, officer, (_, tx) => {
    member = members.add_account(edit tx, form.name, password, database)
    members.set_role(edit tx, member.id, form.role.rank, members.as_staff(officer), database)
    http.json_of(201, PersonView { id: member.id, name: member.name, role: form.role })
  })
}

fn remove_person(officer: Staff<Text>, request: Request, id: Str) -> Response {
  database.write(request, officer, (_, tx) => {
    members.remove_account(edit tx, id, members.as_staff(officer), database)
    http.empty(204)
  })
}
