// Helpers for the scenes, which are tests that run the real server on a simulated network, disk and
// clock. Each other file in this folder has the scenes for one feature.
import json
import server/scenarios { Reply, TestClient, anonymous, as_user, kill, start }
import ../links { Outcome, ImportPreview, Row, Status }
import ../main

pub fn with_server(scene: fn()) {
  scenarios.run(main.main, settings: ["ADMIN_NAME=root", "ADMIN_PASSWORD=root password"], scene)
}

pub fn post_login(name: Str) -> Reply {
  anonymous().post("/_api/login", "name={name}&password={name}+password", :form)
}

pub fn log_in(name: Str) -> TestClient { as_user(name).with_login(post_login(name)) }

pub fn restart_with_admin(name: Str) {
  kill()
  start(["ADMIN_NAME={name}", "ADMIN_PASSWORD={name} password"])
}

pub fn post_department(by: TestClient, name: Str) -> Reply {
  by.post("/_api/departments", json.object().put("name", name).finish())
}

// Returns the new department's id.
pub fn add_department(admin: TestClient, name: Str) -> Text {
  post_department(admin, name).text_at("id")
}

// The id of the record whose current address this is.
pub fn id_at(address: Str) -> Text {
  reply = anonymous().get(address)
  expect reply.status() == 200
  reply.text_at("id")
}

pub fn expect_at(address: Str, id: Str) { expect id_at(address) == id }

pub fn expect_redirect(from: Str, to: Str) {
  reply = anonymous().get(from)
  expect reply.status() == 301 and reply.header("location") == to
}

pub fn link_to(address: Str) -> Text {
  address.split('/').map(part => part.percent_encode()).join("/")
}

pub fn add_person(admin: TestClient, name: Str) -> TestClient {
  login = json.object().put("name", name).put("password", "{name} password").finish()
  expect admin.post("/_api/people", login).status() == 201
  log_in(name)
}

pub fn add_staff(admin: TestClient, department: Str, name: Str, role: Str) -> TestClient {
  person = add_person(admin, name)
  seat = json.object().put("role", role).finish()
  expect admin.put("/_api/departments/{department}/staff/{name}", seat).status() == 204
  person
}

pub type Title = Text where it.size <= 1_000

pub fn post_record(by: TestClient, type_id: Str, parent: Str, title: Str) -> Reply {
  fields = json.object().put("title", title)
  by.post(
    "/_api/records",
    json.object().put("type", type_id).put("parent", parent).object("fields", fields).finish(),
  )
}

pub fn post_page(by: TestClient, parent: Str, title: Str) -> Reply {
  post_record(by, "page", parent, title)
}

pub fn add_page(by: TestClient, parent: Str, title: Str) -> Text {
  post_page(by, parent, title).text_at("id")
}

// Adds Physics, Art and the shared type "page", which can be under a department or a page. Returns
// the admin and the two departments' ids. A test that calls `simulate` starts from this and adds
// only what it needs, since a longer set-up leaves it fewer runs.
pub fn set_up_departments() -> (TestClient, Text, Text) {
  root = log_in("root")
  (physics, art) = (add_department(root, "Physics"), add_department(root, "Art"))
  page = `{"name":"page","fields":[{"name":"title","required":true}],`
    + `"parents":["department","self"],"pattern":"{parent}/{title}"}`
  expect root.post("/_api/types", page).status() == 201
  (root, physics, art)
}

// The departments with their usual staff.
pub data University {
  root: TestClient,     // the admin
  physweb: TestClient,  // Physics's webmaster
  physed: TestClient,   // Physics's editor
  artweb: TestClient,   // Art's webmaster
  physics: Text,
  art: Text,
}

pub fn set_up_with_staff() -> University {
  (root, physics, art) = set_up_departments()
  physweb = add_staff(root, physics, "physweb", "webmaster")
  physed = add_staff(root, physics, "physed", "editor")
  artweb = add_staff(root, art, "artweb", "webmaster")
  University { root, physweb, physed, artweb, physics, art }
}

// As well as their staff, Physics has the pages Optics and Staff, and Art has Gallery. `id_at`
// gives their ids.
pub fn set_up_with_pages() -> University {
  university = set_up_with_staff()
  University { root, physics, art, .. } = university
  for title in ["Optics", "Staff"] { _ = add_page(root, physics, title) }
  _ = add_page(root, art, "Gallery")
  university
}

// Defines a department's own type, which has the field "title".
pub fn post_type(by: TestClient, department: Str, pattern: Str) -> Reply {
  body = `{"name":"note","department":"ID","fields":[{"name":"title"}],"pattern":PATTERN}`
  by.post("/_api/types", body.replace("ID", department).replace("PATTERN", json.quote(pattern)))
}

pub fn set_field(by: TestClient, id: Str, field: Str, value: Str) -> Reply {
  by.patch(
    "/_api/records/{id}",
    json.object().object("fields", json.object().put(field, value)).finish(),
  )
}

pub fn move(by: TestClient, id: Str, parent: Str) -> Reply {
  by.patch("/_api/records/{id}", json.object().put("parent", parent).finish())
}

pub fn remove(by: TestClient, id: Str, query: Str = "", body: Str = "") -> Reply {
  by.call("DELETE", "/_api/records/{id}{query}", body)
}

pub fn restore(by: TestClient, id: Str) -> Reply { by.post("/_api/records/{id}/restore", "") }

pub fn expect_note(address: Str, note: Str) {
  reply = anonymous().get(address)
  expect reply.status() == 410 and reply.text_at("note") == note
}

// The refusal's message has to have each piece of `advice`.
pub fn expect_refusal(reply: Reply, status: Int, code: Str, advice: [Str] = []) {
  expect reply.status() == status and reply.text_at("error") == code
  for words in advice { expect reply.text_at("message").contains(words) }
}

pub fn preview_pattern(by: TestClient, type_id: Str, pattern: Str) -> Reply {
  by.post("/_api/types/{type_id}/pattern/preview", json.object().put("pattern", pattern).finish())
}

pub fn confirm_pattern(by: TestClient, type_id: Str, pattern: Str, token: Str) -> Reply {
  body = json.object().put("pattern", pattern).put("token", token).finish()
  by.post("/_api/types/{type_id}/pattern", body)
}

// Previews and confirms the pattern.
pub fn change_pattern(by: TestClient, type_id: Str, pattern: Str) {
  listed = preview_pattern(by, type_id, pattern)
  expect listed.status() == 200
  expect confirm_pattern(by, type_id, pattern, listed.text_at("token")).status() == 200
}

// Previews and confirms a pattern for pages. Both have to list just these moves, and each old
// address then has to be one redirect from its record.
pub fn expect_pattern_moves(by: TestClient, pattern: Str, moves: [(Str, Str)]) {
  listed = preview_pattern(by, "page", pattern)
  made = confirm_pattern(by, "page", pattern, listed.text_at("token"))
  expect listed.int_at("moves.size") == moves.size
  expect made.json_at("moves") == listed.json_at("moves")
  for at, (from, to) in moves {
    expect (listed.text_at("moves.{at}.from"), listed.text_at("moves.{at}.to")) == (from, to)
    expect_redirect(from, to)
    expect_at(to, listed.text_at("moves.{at}.record"))
  }
}

pub fn preview_merge(by: TestClient, from: Str, into: Str) -> Reply {
  by.post("/_api/departments/{from}/merge/preview", json.object().put("into", into).finish())
}

pub fn confirm_merge(by: TestClient, from: Str, into: Str, token: Str) -> Reply {
  by.post(
    "/_api/departments/{from}/merge",
    json.object().put("into", into).put("token", token).finish(),
  )
}

// Previews and confirms the merge.
pub fn merge(by: TestClient, from: Str, into: Str) {
  token = preview_merge(by, from, into).text_at("token")
  expect confirm_merge(by, from, into, token).status() == 200
}

pub fn link(from: Str, to: Str) -> Row { Row { from, to } }

pub fn to_optics(paths: [Str]) -> List<Row> { paths.map(from => link(from, "/physics/optics")) }

pub fn preview_links(by: TestClient, rows: [Row]) -> Reply {
  by.post("/_api/links/preview", json.object().put("links", rows).finish())
}

pub fn confirm_links(by: TestClient, rows: [Row], token: Str) -> Reply {
  by.post("/_api/links", json.object().put("links", rows).put("token", token).finish())
}

// Previews and confirms the rows. Both have to reply alike.
pub fn bring_in(by: TestClient, rows: [Row]) -> Reply {
  listed = preview_links(by, rows)
  made = confirm_links(by, rows, listed.text_at("token"))
  expect made.status() == 200 and made.body == listed.body
  made
}

pub fn outcomes_in(reply: Reply) -> List<Outcome> {
  expect reply.status() == 200
  json.decode<ImportPreview>(reply.body).links
}

pub fn statuses_in(reply: Reply) -> List<Status> {
  outcomes_in(reply).map(outcome => outcome.status)
}
