// The routes for content types.
import json { Json }
import server/http { Request, Response, SignedIn }
import server/verbs { Verbs }
import ./paging { Paging }
import ./state { ContentType, database, Field }

pub fn add_routes(edit router: http.Router<Text>) { router.read("GET /_api/types", list) }

data TypeView is Json { name: Text, fields: List<Field>, pattern: Text }

fn view(name: Str, content_type: ContentType) -> TypeView {
  TypeView { name, fields: content_type.fields, pattern: content_type.pattern }
}

fn list(_: SignedIn<Text>, request: Request, wanted: Paging) -> Response {
  paging.respond(database.read(request, state => {
    state.types.all().page(wanted.from, wanted.limit, (name, row) => some(view(name, row)))
  }))
}
