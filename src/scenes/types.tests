// Defining, extending and listing content types.
import server/scenarios { anonymous, kill, start }
import ./helpers { University, log_in, set_up_without_pages, with_server }

with scenarios

test "the department type is built in, and is only added once" {
  with_server(() => {
    expect anonymous().get("/_api/types").status() == 401
    kill()
    start([])
    types = log_in("root").get("/_api/types")
    expect types.int_at("items.size") == 1 and types.text_at("items.0.pattern") == `/{name}`
  })
}

test "a webmaster defines their own department's types, and an admin the shared ones" {
  with_server(() => {
    University { root, physweb, physed, physics, art, .. } = set_up_without_pages()
    lab =
      `{"name":"lab","department":"ID","fields":[{"name":"title"}],"pattern":"{parent}/{title}"}`
    shared = `{"name":"event","pattern":"{parent}/event"}`
    expect physed.post("/_api/types", lab.replace("ID", physics)).status() == 403
    expect physweb.post("/_api/types", lab.replace("ID", art)).status() == 403
    expect physweb.post("/_api/types", shared).status() == 403
    expect root.post("/_api/types", lab.replace("ID", "nowhere")).status() == 404
    expect root.post("/_api/types", shared).status() == 201
    expect root.post("/_api/types", shared).status() == 409
    arts_lab = root.post("/_api/types", lab.replace("ID", art)).text_at("id")
    id = physweb.post("/_api/types", lab.replace("ID", physics)).text_at("id")

    expect physweb.patch("/_api/types/page", `{"add_fields":["room"]}`).status() == 403
    expect physweb.patch("/_api/types/{id}", `{"add_fields":["room"]}`).status() == 200
    expect physweb.patch("/_api/types/{id}", `{"add_fields":["room"]}`).status() == 400
    expect physed.get("/_api/types/{id}").int_at("fields.size") == 2
    expect physweb.patch("/_api/types/{id}", `{"add_parents":["self"]}`).text_at("parents.1") == id
    foreign = `{"add_parents":["ID"]}`.replace("ID", arts_lab)
    expect physweb.patch("/_api/types/{id}", foreign).status() == 400

    // Each of two parents is checked, and a refusal adds neither.
    for two in [`["page","ID"]`, `["ID","page"]`, `["page","page"]`] {
      body = `{"add_parents":TWO}`.replace("TWO", two).replace("ID", arts_lab)
      expect physweb.patch("/_api/types/{id}", body).status() == 400
    }

    expect physweb.patch("/_api/types/{id}", `{"add_parents":["page"]}`).int_at("parents.size") == 3
  })
}
