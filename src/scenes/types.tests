// Defining, extending and listing content types.
import json
import server/scenarios { anonymous, kill, start }
import ./helpers { University, log_in, set_up_with_pages, set_up_with_staff, with_server }

with scenarios

test "the department type is built in, and is only added once" {
  with_server(() => {
    expect anonymous().get("/_api/types").status() == 401
    kill()
    start([])
    types = log_in("root").get("/_api/types")
    expect types.int_at("items.size") == 1 and types.text_at("items.0.pattern") == `/{name}`
  })
}

test "a webmaster defines their own department's types, and an admin the shared ones" {
  with_server(() => {
    University { root, physweb, physed, physics, art, .. } = set_up_with_staff()
    lab =
      `{"name":"lab","department":"ID","fields":[{"name":"title"}],"pattern":"{parent}/{title}"}`
    shared = `{"name":"event","pattern":"{parent}/event"}`
    expect physed.post("/_api/types", lab.replace("ID", physics)).status() == 403
    expect physweb.post("/_api/types", lab.replace("ID", art)).status() == 403
    expect physweb.post("/_api/types", shared).status() == 403
    expect root.post("/_api/types", lab.replace("ID", "nowhere")).status() == 404
    expect root.post("/_api/types", shared).status() == 201
    expect root.post("/_api/types", shared).status() == 409
    arts_lab = root.post("/_api/types", lab.replace("ID", art)).text_at("id")
    id = physweb.post("/_api/types", lab.replace("ID", physics)).text_at("id")

    expect physweb.patch("/_api/types/page", `{"add_fields":["room"]}`).status() == 403
    expect physweb.patch("/_api/types/{id}", `{"add_fields":["room"]}`).status() == 200
    expect physweb.patch("/_api/types/{id}", `{"add_fields":["room"]}`).status() == 400
    expect physed.get("/_api/types/{id}").int_at("fields.size") == 2
    expect physweb.patch("/_api/types/{id}", `{"add_parents":["self"]}`).text_at("parents.1") == id
    foreign = `{"add_parents":["ID"]}`.replace("ID", arts_lab)
    expect physweb.patch("/_api/types/{id}", foreign).status() == 400

    // Each of two parents is checked, and a refusal adds neither.
    for two in [`["page","ID"]`, `["ID","page"]`, `["page","page"]`] {
      body = `{"add_parents":TWO}`.replace("TWO", two).replace("ID", arts_lab)
      expect physweb.patch("/_api/types/{id}", body).status() == 400
    }

    expect physweb.patch("/_api/types/{id}", `{"add_parents":["page"]}`).int_at("parents.size") == 3
  })
}

test "types are listed a page at a time" {
  with_server(() => {
    University { root, .. } = set_up_with_pages()
    first = root.get("/_api/types?limit=1")
    pages = [first, root.get("/_api/types?limit=1&from={first.text_at("next")}")]
    expect pages.all(page => page.int_at("items.size") == 1)
    expect pages.map(page => page.text_at("items.0.id")) == ["department", "page"]
  })
}

test "a list of types, or of a type's records, takes a limit of 1 to 200" {
  with_server(() => {
    University { root, .. } = set_up_with_pages()
    for (limit, status) in [(0, 400), (200, 200), (201, 400)] {
      expect root.get("/_api/types?limit={limit}").status() == status
      expect root.get("/_api/records?type=page&limit={limit}").status() == status
    }
  })
}

test "a type gains fields by their bare names, until it has 100" {
  with_server(() => {
    University { root, .. } = set_up_with_pages()
    page = "/_api/types/page"
    expect root.patch(page, `{"add_fields":[{"name":"room"}]}`).status() == 400

    names = List<Text>.filled_by(99, i => "f{i + 1}")
    expect root.patch(page, json.object().put("add_fields", names).finish()).status() == 200
    expect root.patch(page, `{"add_fields":["room"]}`).status() == 400
    expect root.get(page).int_at("fields.size") == 100
  })
}

test "a type can't be called self, or have a pattern of over 300 bytes" {
  with_server(() => {
    University { root, .. } = set_up_with_pages()
    for (name, letters, status) in [("self", 1, 400), ("long", 300, 400), ("long", 299, 201)] {
      body = json.object().put("name", name).put("pattern", "/{"a".repeat(letters)}").finish()
      expect root.post("/_api/types", body).status() == status
    }
  })
}
