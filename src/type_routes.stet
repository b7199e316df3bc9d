// The routes for content types.
import error
import json { Json }
import server/http { Created, Reply, Request, Response, SignedIn }
import server/verbs { Verbs }
import ./access
import ./content_types
import ./departments
import ./limits
import ./paging { Paging }
import ./previews { NewPattern, Preview }
import ./state { ContentType, database, department_type, Field, Name, State }

pub fn add_routes(edit router: http.Router<Text>) {
  router.read("GET /_api/types", list)
  router.read("GET /_api/types/:name", show)
  router.write("POST /_api/types", create)
  router.write("PATCH /_api/types/:name", extend)
  router.with(limits.for_moving_addresses, group => {
    group.read("POST /_api/types/:name/pattern/preview", preview_pattern)
    group.write("POST /_api/types/:name/pattern", set_pattern)
  })
}

type PatternText = Text where it.size <= 300

data TypeView is Json {
  name: Name,
  department: Text? = none,
  fields: List<Field> = [],
  parents: List<Name> = [department_type],
  pattern: PatternText,
}

fn view(state: State, name: Str) -> TypeView {
  ContentType { department, fields, parents, pattern } = error.found(state.types.get(name))
  TypeView { name, department, fields, parents, pattern }
}

fn list(_: SignedIn<Text>, request: Request, wanted: Paging) -> Response {
  paging.respond(database.read(request, state => {
    state.types.all().page(wanted.from, wanted.limit, (name, _) => some(view(state, name)))
  }))
}

fn show(_: SignedIn<Text>, name: Str) -> TypeView { view(database.state(), name) }

fn create(caller: SignedIn<Text>, request: Request, new: TypeView) -> Response {
  database.write(request, caller, (state, tx) => {
    access.permit(state, access.actor(tx), new.department, :webmaster)
    if new.department is some(id) { departments.check_open(state, id) }
    TypeView { name, department, fields, parents, pattern } = new
    content_types.add(edit state, name, ContentType { department, fields, parents, pattern })
    Created(view(state, name)).respond()
  })
}

data Additions is Json { add_fields: List<Name> = [], add_parents: List<Name> = [] }

fn extend(caller: SignedIn<Text>, request: Request, name: Str, more: Additions) -> Response {
  database.write(request, caller, (state, tx) => {
    access.permit_type_change(state, access.actor(tx), name)
    content_types.extend(edit state, name, more.add_fields, more.add_parents)
    http.json_of(200, view(state, name))
  })
}

data ProposedPattern is Json { pattern: PatternText }

fn preview_pattern(
  caller: SignedIn<Text>,
  request: Request,
  name: Str,
  new: ProposedPattern,
) -> Preview {
  by = access.reader(caller)
  database.read(request, state => {
    access.permit_type_change(state, by, name)
    previews.preview(state, :set_pattern(NewPattern { type_name: name, pattern: new.pattern }))
  })
}

data ConfirmedPattern is Json { pattern: PatternText, token: Text }

fn set_pattern(
  caller: SignedIn<Text>,
  request: Request,
  name: Str,
  new: ConfirmedPattern,
) -> Response {
  database.write(request, caller, (state, tx) => {
    access.permit_type_change(state, access.actor(tx), name)
    change: previews.Change = :set_pattern(NewPattern { type_name: name, pattern: new.pattern })
    http.json_of(200, previews.confirm(edit state, change, new.token))
  })
}
