// What a visitor gets for a path: a record, a redirect, a removal notice or 404.
import error
import json { Json }
import server/http { Anyone, Request, Response }
import server/verbs { Verbs }
import ./slug
import ./state { database }
import ./views

pub fn add_routes(edit router: http.Router<Text>) { router.read("GET /*", visit) }

// It has the `error` that other refusals have, and nothing of the record itself.
data Gone is Json { error: Text = "removed", removed_at: Moment, note: Text }

fn visit(_: Anyone, request: Request, rest: http.Rest) -> Response {
  state = database.state()
  path = "/{rest.text}"
  address = if state.book.owners.has(path) { copy path } else { slug.normal_path(path) }
  response = match state.book.resolve(address) {
    :here(id) if address == path => http.json_of(200, views.record(state, id))
    :here(_) => redirect(request, address)
    :moved(current) => redirect(request, current)
    :removed(notice) => {
      http.json(410, json.encode(Gone { removed_at: notice.removed_at, note: notice.note }))
    }
    :unknown => fail error.not_found()
  }

  // A browser that remembered a redirect would follow a chain after the record's next move, and a
  // loop if the record went back to its old address.
  response.header("cache-control", "no-cache")
}

const unescaped = ascii_set_where(c => c is 'a'..='z' | '0'..='9' | '-' | '/')

fn redirect(request: Request, address: Str) -> Response {
  to = Href.on_this_site(address.percent_encode(unescaped)) else panic("an address is a plain path")
  http.redirect_with_query(to, request, 301)
}
