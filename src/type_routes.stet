// The routes for content types.
import error
import json { Json }
import server/http { Created, Reply, Request, Response, SignedIn }
import server/verbs { Verbs }
import ./access
import ./bulk_moves { NewPattern, MovePreview }
import ./content_types
import ./departments
import ./limits
import ./paging { Paging }
import ./state { ContentType, database, department_type, Field, Name, State }

pub fn add_routes(edit router: http.Router<Text>) {
  router.read("GET /_api/types", list)
  router.read("GET /_api/types/:id", show)
  router.write("POST /_api/types", create)
  router.write("PATCH /_api/types/:id", extend)
  router.with(limits.for_moving_addresses, group => {
    group.read("POST /_api/types/:id/pattern/preview", preview_pattern)
    group.write("POST /_api/types/:id/pattern", set_pattern)
  })
}

type PatternText = Text where it.size <= 300

data TypeView is Json {
  id: Text,
  name: Text,
  department: Text?,
  fields: List<Field>,
  parents: List<Text>,
  pattern: Text,
}

fn view(state: State, id: Str) -> TypeView {
  ContentType { name, department, fields, parents, pattern } = error.found(state.types.get(id))
  TypeView { id, name, department, fields, parents, pattern }
}

fn list(_: SignedIn<Text>, request: Request, wanted: Paging) -> Response {
  paging.respond(database.read(request, state => {
    state.types.all().page(wanted.from, wanted.limit, (id, _) => some(view(state, id)))
  }))
}

fn show(_: SignedIn<Text>, id: Str) -> TypeView { view(database.state(), id) }

// Stands in `parents` for the type itself, whose id may not be known yet.
const own_type = "self"

fn parent_ids(parents: [Text], id: Str) -> List<Text> {
  parents.map(parent => if parent == own_type { id } else { parent })
}

data NewType is Json {
  name: Name,
  department: Text? = none,
  fields: List<Field> = [],
  parents: List<Text> = [department_type],
  pattern: PatternText,
}

fn create(caller: SignedIn<Text>, request: Request, new: NewType) -> Response {
  NewType { name, department, fields, pattern, .. } = new
  error.check(name != own_type, "a type can't be called self")
  database.write(request, caller, (state, tx) => {
    access.permit(state, access.actor(tx), department, :webmaster)
    access.permit_pattern(access.actor(tx), pattern)
    if department is some(owner) { departments.check_open(state, owner) }
    id: Text = if department is none { name } else { tx.new_id() }
    parents = parent_ids(new.parents, id)
    content_types.add(edit state, id, ContentType { name, department, fields, parents, pattern })
    Created(view(state, id)).respond()
  })
}

data Additions is Json { add_fields: List<Name> = [], add_parents: List<Text> = [] }

fn extend(caller: SignedIn<Text>, request: Request, id: Str, more: Additions) -> Response {
  database.write(request, caller, (state, tx) => {
    access.permit_type_change(state, access.actor(tx), id)
    content_types.extend(edit state, id, more.add_fields, parent_ids(more.add_parents, id))
    http.json_of(200, view(state, id))
  })
}

data ProposedPattern is Json { pattern: PatternText }

fn preview_pattern(
  caller: SignedIn<Text>,
  request: Request,
  id: Str,
  new: ProposedPattern,
) -> MovePreview {
  by = access.reader(caller)
  database.read(request, state => {
    access.permit_type_change(state, by, id)
    access.permit_pattern(by, new.pattern)
    bulk_moves.preview(state, :set_pattern(NewPattern { type_id: id, pattern: new.pattern }))
  })
}

data ConfirmedPattern is Json { pattern: PatternText, token: Text }

fn set_pattern(
  caller: SignedIn<Text>,
  request: Request,
  id: Str,
  new: ConfirmedPattern,
) -> Response {
  database.write(request, caller, (state, tx) => {
    access.permit_type_change(state, access.actor(tx), id)
    access.permit_pattern(access.actor(tx), new.pattern)
    change: bulk_moves.Change = :set_pattern(NewPattern { type_id: id, pattern: new.pattern })
    http.json_of(200, bulk_moves.confirm(edit state, change, new.token))
  })
}
