// The routes for records. Any member may read them, as visitors can, so that only changes need a
// role.
import error
import json { Json }
import server/http { Created, Later, Reply, Request, Response, SignedIn }
import server/verbs { Verbs }
import ./access
import ./addresses { Move }
import ./limits
import ./paging { PageSize, Paging }
import ./records
import ./state { database, FieldValue, Record }
import ./views { RecordView }

pub fn add_routes(edit router: http.Router<Text>) {
  router.read("GET /_api/records", list)
  router.read("GET /_api/records/:id", show)
  router.read("GET /_api/records/:id/addresses", list_addresses)
  router.write("POST /_api/records", create)
  router.write("DELETE /_api/records/:id", remove)
  router.write("POST /_api/records/:id/restore", restore)
  router.with(limits.for_moving_addresses, group => group.write("PATCH /_api/records/:id", update))
}

data Search {
  content_type: Text? = none,
  parent: Text? = none,
  department: Text? = none,
  from: Text = "",
  limit: PageSize = 50,
}

Search is http.Query { content_type as "type" }

fn Search.matches(self, record: Record) -> Bool {
  (@content_type is none or @content_type == record.content_type)
    and (@parent is none or @parent == record.parent)
    and (@department is none or @department == record.department)
}

fn list(_: SignedIn<Text>, request: Request, search: Search) -> Response {
  paging.respond(database.read(request, state => {
    rows = match (search.parent, search.department, search.content_type) {
      (some(parent), _, _) => state.records.all_with_key(it => it.parent, parent)
      (_, some(department), _) => state.records.all_with_key(it => it.department, department)
      (_, _, some(name)) => state.records.all_with_key(it => it.content_type, name)
      else => fail error.bad_request("give a type, a parent or a department")
    }

    rows.page(search.from, search.limit, (id, record) => {
      if search.matches(record) { some(views.record(state, id)) } else { none }
    })
  }))
}

fn show(_: SignedIn<Text>, id: Str) -> RecordView {
  state = database.state()
  if not state.records.has(id) { fail error.not_found() }
  views.record(state, id)
}

// Every address that leads to the record, including its current one.
fn list_addresses(_: SignedIn<Text>, request: Request, id: Str, wanted: Paging) -> Response {
  paging.respond(database.read(request, state => {
    if not state.records.has(id) { fail error.not_found() }
    rows = state.book.owners.all_with_key(it => it.owner, id)
    rows.page(wanted.from, wanted.limit, (address, _) => some(copy address))
  }))
}

data NewRecord { content_type: Text, parent: Text, fields: Map<Text, FieldValue> = Map() }
NewRecord is Json { content_type as "type" }

fn create(caller: SignedIn<Text>, request: Request, new: NewRecord) -> Response {
  database.write(request, caller, (state, tx) => {
    access.permit_adding_under(state, access.actor(tx), new.parent)
    id = tx.new_id()
    records.add(edit state, id, new.content_type, new.parent, new.fields)
    Created(views.record(state, id)).respond()
  })
}

data Changes is Json { fields: Map<Text, FieldValue?> = Map(), parent: Text? = none }
data Updated is Json { record: RecordView, moves: List<Move> }

fn update(caller: SignedIn<Text>, request: Request, id: Str, changes: Changes) -> Response {
  database.write(request, caller, (state, tx) => {
    access.permit_record_change(state, access.actor(tx), id)
    access.permit_department_address(state, access.actor(tx), id, changes.fields)
    if changes.parent is some(parent) {
      access.permit_adding_under(state, access.actor(tx), parent)
    }

    before = copy state.book
    records.update(edit state, id, changes.fields, changes.parent)
    http.json_of(200, Updated {
      record: views.record(state, id),
      moves: state.book.moves_since(before),
    })
  })
}

type Note = Text where it.size <= 1_000

// An empty note is still a note, since it clears an earlier one.
data RemovalQuery { note: Note? }
RemovalQuery is http.Query { null_is_none = false }

data RemovalBody { note: Note? }
RemovalBody is Json { null_is_none = false }

fn remove(
  caller: SignedIn<Text>,
  request: Request,
  id: Str,
  query: RemovalQuery,
  raw: http.Body,
  body: Later<RemovalBody>,
) -> Response {
  in_body = if raw.bytes.is_empty() { none } else { body.read().note }
  error.check(
    in_body is none or query.note is none,
    "give the note in the body or the query, not both",
  )
  database.write(request, caller, (state, tx) => {
    access.permit_removing_or_restoring(state, access.actor(tx), id)
    records.remove_or_correct_note(edit state, id, in_body else query.note, tx.now)
    http.empty(204)
  })
}

fn restore(caller: SignedIn<Text>, request: Request, id: Str) -> Response {
  database.write(request, caller, (state, tx) => {
    access.permit_removing_or_restoring(state, access.actor(tx), id)
    records.restore(edit state, id)
    http.json_of(200, views.record(state, id))
  })
}
