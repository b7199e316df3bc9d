// What a visitor gets for a path: a record, a redirect, a removal notice or 404.
import error
import json { Json }
import server/http { Anyone, Request, Response }
import server/verbs { Verbs }
import ./addresses { Book, Resolution }
import ./slug
import ./state { database, State }
import ./views { RecordView }

pub fn add_routes(edit router: http.Router<Text>) { router.read("GET /*", visit) }

// It has the `error` that other refusals have, and nothing of the record itself.
data Gone is Json { error: Text = "removed", removed_at: Moment, note: Text }

fn visit(_: Anyone, request: Request, rest: http.Rest) -> Response {
  reply(database.state(), request, "/{rest.text}")
}

// Like `Book.resolve`, but the address may be in another spelling or have an index name added. Then
// even a current one is a redirect.
pub fn look_up(book: Book, path: Str) -> Resolution {
  address = if book.owners.has(path) {
    copy path
  } else {
    book.address_meant_by(slug.normal_path(path))
  }

  match book.resolve(address) {
    :here(_) if address != path => :moved(address)
    other => other
  }
}

// Whoever follows a redirect is shown a record, and not sent on again. If they came by one of a
// record's addresses, it's that record.
pub proof fn one_redirect_is_enough(book: Book, path: Str) {
  require book.is_sound()
  claim if look_up(book, path) is :moved(to) {
    look_up(book, to) is :here(id) and (book.owners.row(path) else id) == id
  }
}

fn reply(state: State, request: Request, path: Str) -> Response {
  // A path leads to the record that has had it, or else to where its usual spelling leads.
  spec book = state.book
  spec owner = book.owners.row(path) else book.reached_by(slug.normal_path(path))
  spec standing = if owner is some(id) { book.standings.row(id) } else { none }

  claim if book.is_sound() {
    match standing {
      none => fails error.Error { status: 404, .. }
      some(:live(holding)) => succeeds
        and result.status == if holding.address == path { 200 } else { 301 }
      else => succeeds and result.status == 410
    }
  }

  // A reply is made in one of these three ways, and each is given the right record's details.
  claim if succeeds {
    http.json_of<RecordView> called or http.redirect_with_query called or json.encode<Gone> called
  }

  claim before http.json_of<RecordView>(_, view) {
    if book.is_sound() { view.id == owner and view.address == path }
  }

  claim before http.redirect_with_query(to, _, _) {
    standing is some(:live(holding)) and to.bytes.percent_decoded(false) == holding.address.bytes
  }

  claim before json.encode<Gone>(gone) {
    standing is some(:removed(notice))
      and gone.removed_at == notice.removed_at
      and gone.note == notice.note
  }

  response = match look_up(state.book, path) {
    :here(id) => http.json_of(200, views.record(state, id))
    :moved(current) => redirect(request, current)
    :removed(notice) => {
      http.json(410, json.encode(Gone { removed_at: notice.removed_at, note: notice.note }))
    }
    :unknown => fail error.not_found()
  }

  // A browser that remembered a redirect would follow a chain after the record's next move, and a
  // loop if the record went back to its old address.
  response.header("cache-control", "no-cache")
}

const unescaped = ascii_set_where(c => c is 'a'..='z' | '0'..='9' | '-' | '/')

fn redirect(request: Request, address: Str) -> Response {
  to = Href.on_this_site(address.percent_encode(unescaped)) else panic("an address is a plain path")
  http.redirect_with_query(to, request, 301)
}
