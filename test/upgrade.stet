// Checks the built server on old_data/, which was saved by the last build that let a webmaster set
// a pattern that starts with /. It has Physics and Art, whose webmaster artweb has defined a type
// with `/physics/{title}` and added Admissions. Today's build can't make that data again.
import exec
import io
import json { Json }
import web
import ./built { Record, check_redirect, log_in, start }

const old_data = embed "old_data/"

const art = "066483539d5c38f051d04c0eb8347a05"
const type_id = "066483539d92e82ce9833999f8b22297"
const admissions = "066483539d92e979a2394108bb82b763"

data Field is Json { name: Text }
data ContentType is Json { fields: List<Field>, pattern: Text }

fn main() {
  io.make_private_folders("data")
  for (name, bytes) in old_data { io.save_private("data/{name}", bytes) }
  server = start()
  artweb = log_in("artweb")
  if artweb.get_json<Record>("/physics/admissions").id != admissions {
    panic("an old address leads to another record")
  }

  check_redirect(artweb, "/physics/admissions/index.html", "/physics/admissions")

  new = json.object().put("type", type_id).put("parent", art)
  tours = artweb.post_json<Record>(
    "/_api/records",
    new.object("fields", json.object().put("title", "Tours")).finish(),
  )
  if tours.address != "/physics/tours" { panic("the type's pattern wasn't used") }

  add_room = web.Request { method: "PATCH", body: :json(`{"add_fields":["room"]}`) }
  _ = artweb.request("/_api/types/{type_id}", add_room)
  extended = artweb.get_json<ContentType>("/_api/types/{type_id}")
  if extended.fields.size != 2 or extended.pattern != `/physics/{title}` {
    panic("the type wasn't extended as it was asked to be")
  }

  if exec.stop(server, :term, 10s) is not :exited(0) { panic("the server didn't stop cleanly") }
}
