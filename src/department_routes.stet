// The routes that are only for departments.
import error
import json { Json }
import unicode
import server/http { Created, Reply, Request, Response, SignedIn, Staff }
import server/verbs { Verbs }
import ./access
import ./departments
import ./paging { Paging }
import ./state { database, FieldValue, Role }
import ./views

pub fn add_routes(edit router: http.Router<Text>) {
  router.write("POST /_api/departments", create)
  router.read("GET /_api/departments/:id/staff", list_staff)
  router.write("PUT /_api/departments/:id/staff/:name", seat)
  router.write("DELETE /_api/departments/:id/staff/:name", unseat)
}

type DepartmentName = FieldValue where not unicode.trim(it).is_empty(), "can't be blank"

data NewDepartment is Json { name: DepartmentName }

fn create(admin: Staff<Text>, request: Request, new: NewDepartment) -> Response {
  database.write(request, admin, (state, tx) => {
    id = tx.new_id()
    departments.add(edit state, id, new.name)
    Created(views.record(state, id)).respond()
  })
}

data SeatView is Json { name: Text, role: Role }

fn list_staff(caller: SignedIn<Text>, request: Request, id: Str, wanted: Paging) -> Response {
  (by, people) = (access.reader(caller), database.members())
  paging.respond(database.read(request, state => {
    access.permit(state, by, id, :editor)
    departments.check_open(state, id)
    state.seats.all().under(id).page(wanted.from, wanted.limit, ((_, member), role) => {
      // A removed member's seats are deleted a moment after they are.
      some(SeatView { name: (try people.get(member)).name, role })
    })
  }))
}

data NewSeat is Json { role: Role }

fn seat(caller: SignedIn<Text>, request: Request, id: Str, name: Str, new: NewSeat) -> Response {
  database.write(request, caller, (state, tx) => {
    access.permit(state, access.actor(tx), id, :webmaster)
    departments.check_open(state, id)
    state.seats.put((id, error.found(tx.members.by_name(name)).id), new.role)
    http.empty(204)
  })
}

fn unseat(caller: SignedIn<Text>, request: Request, id: Str, name: Str) -> Response {
  database.write(request, caller, (state, tx) => {
    access.permit(state, access.actor(tx), id, :webmaster)
    member = error.found(tx.members.by_name(name))
    if not state.seats.has((id, member.id)) { fail error.not_found() }
    state.seats.remove((id, member.id))
    http.empty(204)
  })
}
