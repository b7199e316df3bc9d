// Checks the built server, for what a simulation can't show: real sockets and files, the largest
// values and imports, and changes that move a whole large department.
import exec
import json { Json }
import tasks
import web
import ./built { Record, add_webmaster, check_redirect, log_in, path_of, start }

const page_count = 20_000

data Move is Json { from: Text, to: Text }
data Moved is Json { moves: List<Move>, token: Text = "" }

data Row is Json { from: Text, to: Text }
data Outcome is Json { status: Text, address: Text }
data Imported is Json { links: List<Outcome>, token: Text }

fn add_page(api: web.Client, parent: Str, title: Str) -> Record {
  page = json.object().put("type", "page").put("parent", parent)
  api.post_json<Record>(
    "/_api/records",
    page.object("fields", json.object().put("title", title)).finish(),
  )
}

// Brings in rows that should all be new, and lead to this address.
fn check_import(api: web.Client, rows: [Row], address: Str) {
  body = json.object().put("links", rows)
  listed = api.post_json<Imported>("/_api/links/preview", (copy body).finish())
  made = api.post_json<Imported>("/_api/links", body.put("token", listed.token).finish())
  if made != listed or made.links != List.filled(rows.size, Outcome { status: "new", address }) {
    panic("an import's results are wrong")
  }
}

fn main() {
  var server = start()
  api = log_in("root")
  physics = api.post_json<Record>("/_api/departments", `{"name":"Physics"}`).id
  art = api.post_json<Record>("/_api/departments", `{"name":"Art"}`).id
  page_type = `{"name":"page","fields":[{"name":"title"}],"parents":["department","self"],"pattern":"{parent}/{title}"}`
  _ = api.post("/_api/types", :json(page_type))

  // They all want one address, which is the slowest way to clash.
  _ = tasks.map_index(page_count, 32, _ => add_page(api, physics, "News"))

  // The longest values, nested until the address is nearly the longest, and none of it ASCII.
  var deepest = add_page(api, art, "Deep")
  for _ in 0..8 { deepest = add_page(api, deepest.id, "学".repeat(65_536 / 3)) }
  if api.get_json<Record>(path_of(deepest.address)) != deepest {
    panic("the longest address is lost")
  }

  // A webmaster fills a body with the longest chain, and another with the deepest paths.
  artweb = add_webmaster(api, art, "artweb")
  folder = "/art/{"x".repeat(45)}"
  var chain = List.filled_by(2_000, i => Row { from: "{folder}/{i}", to: "{folder}/{i + 1}" })
  chain[1_999].to = deepest.address
  check_import(artweb, chain, deepest.address)
  deep = "/art{"/a".repeat(996)}"
  check_import(artweb, List.filled_by(129, i => Row { from: "{deep}/{i}", to: "/art" }), "/art")

  merge = json.object().put("into", art)
  listed = api.post_json<Moved>("/_api/departments/{physics}/merge/preview", (copy merge).finish())
  merged = api.post_json<Moved>(
    "/_api/departments/{physics}/merge",
    merge.put("token", listed.token).finish(),
  )
  if merged != listed or listed.moves.size != page_count + 1 {
    panic("the merge's moves are wrong")
  }

  change = json.object().put("pattern", `/pages/{title}`)
  token = api.post_json<Moved>("/_api/types/page/pattern/preview", (copy change).finish()).token
  _ = api.post_json<Moved>("/_api/types/page/pattern", change.put("token", token).finish())

  // It's all really on the disk.
  _ = exec.stop(server, :kill, 0s)
  server = start()
  check_redirect(api, "/physics", "/art")
  check_redirect(api, "{deep}/128", "/art")
  check_redirect(api, "{deep}/128/index.html", "/art")
  moved_to = api.get_json<Record>("/_api/records/{deepest.id}").address
  check_redirect(api, "{deepest.address}/index.html", Str(path_of(moved_to)))
  check_redirect(api, "/physics/news-{page_count}", "/pages/news-{page_count}")
  if exec.stop(server, :term, 10s) is not :exited(0) { panic("the server didn't stop cleanly") }
}
