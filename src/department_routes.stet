// The routes that are only for departments.
import error
import json { Json }
import unicode
import server/http { Created, Reply, Request, Response, SignedIn, Staff }
import server/verbs { Verbs }
import ./access
import ./bulk_moves { MovePreview }
import ./departments { Merger }
import ./limits
import ./paging { Paging }
import ./refusals { invalid }
import ./state { database, FieldValue, Role, Values }
import ./views

pub fn add_routes(edit router: http.Router<Text>) {
  router.write("POST /_api/departments", create)
  router.read("GET /_api/departments/:id/staff", list_staff)
  router.write("PUT /_api/departments/:id/staff/:name", seat)
  router.write("DELETE /_api/departments/:id/staff/:name", unseat)
  router.with(limits.for_moving_addresses, group => {
    group.read("POST /_api/departments/:id/merge/preview", preview_merge)
    group.write("POST /_api/departments/:id/merge", merge)
  })
}

type DepartmentName = FieldValue where not unicode.trim(it).is_empty(), "can't be blank"

data NewDepartment is Json { name: DepartmentName, fields: Values = Map() }

// The name is stored as the first of the department's fields.
fn NewDepartment.values(self) -> Values {
  if @fields.has("name") {
    fail invalid("fields.name", "goes beside fields, and not inside")
  }

  var values: Values = Map.of_pairs([("name", @name)])
  for field, value in @fields { values[field] = value }
  values
}

fn create(admin: Staff<Text>, request: Request, new: NewDepartment) -> Response {
  database.write(request, admin, (state, tx) => {
    id = tx.new_id()
    departments.add(edit state, id, new.values())
    Created(views.record(state, id)).respond()
  })
}

data ProposedMerge is Json { into: Text, name: DepartmentName? = none }

fn preview_merge(_: Staff<Text>, request: Request, id: Str, new: ProposedMerge) -> MovePreview {
  merger = Merger { from: id, into: new.into, name: new.name }
  database.read(request, state => bulk_moves.preview(state, :merge(merger)))
}

data ConfirmedMerge is Json { into: Text, name: DepartmentName? = none, token: Text }

fn merge(admin: Staff<Text>, request: Request, id: Str, new: ConfirmedMerge) -> Response {
  merger = Merger { from: id, into: new.into, name: new.name }
  database.write(request, admin, (state, _) => {
    http.json_of(200, bulk_moves.confirm(edit state, :merge(merger), new.token))
  })
}

data SeatView is Json { name: Text, role: Role }

fn list_staff(caller: SignedIn<Text>, request: Request, id: Str, wanted: Paging) -> Response {
  (by, people) = (access.reader(caller), database.members())
  paging.respond(database.read(request, state => {
    access.permit(state, by, id, :editor)
    departments.check_unmerged(state, id)
    state.seats.all().under(id).page(wanted.from, wanted.limit, ((_, member), role) => {
      // A removed member's seats are deleted a moment after they are.
      some(SeatView { name: (try people.get(member)).name, role })
    })
  }))
}

data NewSeat is Json { role: Role }

fn seat(caller: SignedIn<Text>, request: Request, id: Str, name: Str, new: NewSeat) -> Response {
  database.write(request, caller, (state, tx) => {
    access.permit(state, access.actor(tx), id, :webmaster)
    departments.check_open(state, id)
    state.seats.put((id, error.found(tx.members.by_name(name)).id), new.role)
    http.empty(204)
  })
}

fn unseat(caller: SignedIn<Text>, request: Request, id: Str, name: Str) -> Response {
  database.write(request, caller, (state, tx) => {
    access.permit(state, access.actor(tx), id, :webmaster)
    member = error.found(tx.members.by_name(name))
    if not state.seats.has((id, member.id)) { fail error.not_found() }
    state.seats.remove((id, member.id))
    http.empty(204)
  })
}
