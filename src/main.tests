// The two tests that cover every route, which they find by themselves. Each feature's own tests of
// the server are in scenes/.
import server/access_test { Customer }
import server/request_search
import server/scenarios
import ./scenes/helpers {
  add_department, add_staff, bring_in, confirm_pattern, link, log_in, merge, preview_pattern,
  remove, restore, with_server,
}

// Sends the requests that both tests start from. What they call a customer is a department.
fn set_up_department(name: Str) -> Customer {
  root = log_in("root")
  department = add_department(root, name)
  webmaster = add_staff(root, department, "{name}-webmaster", "webmaster")
  editor = add_staff(root, department, "{name}-editor", "editor")
  leaver = add_staff(root, department, "{name}-leaver", "webmaster")

  // An admin gives it a pattern that starts with /, so that departments' addresses can clash.
  own = `{"name":"NAME","department":"ID","fields":[{"name":"title"},{"name":"room"}],`
    + `"pattern":"/{title}"}`
  type_id =
    root.post("/_api/types", own.replace("NAME", name).replace("ID", department)).text_at("id")
  record =
    `{"type":"TYPE","parent":"ID","fields":{"title":"NAME","room":"1"}}`.replace("TYPE", type_id)
  id = editor.post("/_api/records", record.replace("NAME", name).replace("ID", department))
    .text_at("id")
  edits = `{"fields":{"title":"NAME lab","room":"2"}}`
  _ = editor.patch("/_api/records/{id}", edits.replace("NAME", name))
  _ = remove(editor, id)
  _ = restore(editor, id)
  _ = editor.get("/_api/records?department={department}")
  token = preview_pattern(webmaster, type_id, `{parent}/{title}`).text_at("token")
  _ = confirm_pattern(webmaster, type_id, `{parent}/{title}`, token)
  _ = editor.get("/{name}")
  _ = bring_in(webmaster, [link("/{name}/old.html", "/{name}")])
  coded = `{"name":"NAME annex","fields":{"code":"NAME","campus":"North"}}`.replace("NAME", name)
  annex = root.post("/_api/departments", coded).text_at("id")
  merge(root, annex, department)

  // This only works once, so it comes last, for the others to try first.
  nested = own.replace(`/{title}`, `{department}/{title}`)
  spare =
    webmaster.post("/_api/types", nested.replace("NAME", "{name}_spare").replace("ID", department))
  more = `{"add_fields":["code"],"add_parents":["self","ID"]}`.replace("ID", spare.text_at("id"))
  expect webmaster.patch("/_api/types/{type_id}", more).int_at("parents.size") == 3

  Customer {
    people: [webmaster, editor],
    staff: [root],
    staff_only: ["POST /_api/departments", "/_api/departments/:id/merge/*", "/_api/people/*"],
    refused: [(editor, "POST PATCH /_api/types/*"), (editor, "/_api/links/*")],
    leavers: [(leaver, root.new_request("DELETE", "/_api/people/{name}-leaver", ""))],
  }
}

fn with_department_fields(scene: fn()) {
  with_server(() => {
    more = `{"add_fields":["code","campus"]}`
    expect log_in("root").patch("/_api/types/department", more).status() == 200
    scene()
  })
}

test "no route lets one department change another's data" with scenarios {
  set_time_limit(5m)
  access_test.run(with_department_fields, set_up_department, [
    // Records and types are published, so they may be read across departments.
    :shared("GET /* except /_api/departments/*"),
    // Departments share one set of addresses, so a clash's number depends on the others'.
    :shared_reply("POST PATCH /_api/records/*"),
    :shared_table("book.next_numbers"),
    // One person may work for several departments.
    :shared_input("PUT /_api/departments/:id/staff/:name", "name"),
    // A row may name any published address, and its result says which record that leads to.
    :shared_input("POST /_api/links/*", "to"),
  ])
}

// This sends thousands of generated requests, and fails if one breaks a rule about the stored data,
// causes a panic or gets a 500.
test "no sequence of requests breaks a rule" (seed: request_search.Seed) with scenarios {
  set_time_limit(5m)
  request_search.run(with_department_fields, seed, set_up_department)
}
