// Opening, renaming and closing departments.
import json
import tasks
import server/scenarios { anonymous }
import ./helpers {
  Title, University, add_department, add_page, add_staff, bring_in, change_pattern, expect_at,
  expect_redirect, expect_refusal, id_at, link, log_in, merge, post_department, post_page,
  post_type, remove, restore, set_field, set_up_with_pages, set_up_with_staff, statuses_in,
  with_server,
}

with scenarios

type FieldName = code | campus | unknown

test "a department gets an address from its name, and a second of that name a number" {
  with_server(() => {
    root = log_in("root")
    (first, second) = (add_department(root, "Physics"), add_department(root, "PHYSICS!"))
    expect_at("/physics", first)
    expect_at("/physics-2", second)
    expect root.post("/_api/departments", `{"name":" "}`).status() == 400
    expect anonymous().post("/_api/departments", `{"name":"Art"}`).status() == 401
    expect anonymous().get(each("/", "/art", "/physics/x", "/_api/x")).status() == 404
  })
}

test "a department starts at its code's address, which its webmaster can't change" {
  with_server(() => {
    University { root, artweb, physics, art, .. } = set_up_with_pages()
    expect root.patch("/_api/types/department", `{"add_fields":["code"]}`).status() == 200
    for (id, code) in [(physics, "phys"), (art, "art")] { _ = set_field(root, id, "code", code) }
    change_pattern(root, "department", `/{code}`)

    added = root.post("/_api/departments", `{"name":"Chemistry","fields":{"code":"chem"}}`)
    expect added.status() == 201
    expect root.get("/_api/records/{added.text_at("id")}/addresses").json_at("items") == `["/chem"]`
    for law in [
      `{"name":"Law","fields":{"colour":"red"}}`,
      `{"name":"Law","fields":{"name":"Law"}}`,
      `{"fields":{"name":"Law"}}`,
    ] {
      expect root.post("/_api/departments", law).status() == 400
    }

    expect anonymous().get("/untitled").status() == 404
    expect set_field(artweb, art, "name", "Design").int_at("moves.size") == 0
    expect_refusal(set_field(artweb, art, "code", "law"), 403, "not_allowed", ["ask an admin"])
    cleared = artweb.patch("/_api/records/{art}", `{"fields":{"code":null}}`)
    expect_refusal(cleared, 403, "not_allowed", ["ask an admin"])
    expect_at("/untitled", add_department(root, "Law"))
  })
}

test "a new department's fields are checked, kept and put in its address as any record's are" (
  drawn: List<(FieldName, Title)>,
) {
  fields = Map<Text, Text>.of(drawn, ((name, value)) => (name.name, value))
  with_server(() => {
    root = log_in("root")
    physics = add_department(root, "Physics")
    _ = root.patch("/_api/types/department", `{"add_fields":["code","campus"]}`)
    change_pattern(root, "department", `/{campus}/{name}-{code}`)
    twin_type = `{"name":"twin","pattern":"/twin/{campus}/{name}-{code}",`
      + `"fields":[{"name":"name"},{"name":"code"},{"name":"campus"}]}`
    expect root.post("/_api/types", twin_type).status() == 201

    var all_fields = copy fields
    all_fields["name"] = "Law"
    record = json.object().put("type", "twin").put("parent", physics).put("fields", all_fields)
    twin = root.post("/_api/records", record.finish())
    department = json.object().put("name", "Law").put("fields", fields)
    law = root.post("/_api/departments", department.finish())
    if fields.has("unknown") {
      expect law.status() == 400 and law.body == twin.body
      expect root.get("/_api/records?type=department").int_at("items.size") == 1
    } else {
      expect law.status() == 201
      expect json.decode<Map<Text, Text>>(law.json_at("fields")) == all_fields
      addresses = root.get("/_api/records/{law.text_at("id")}/addresses")
      expect addresses.int_at("items.size") == 1
      expect "/twin{addresses.text_at("items.0")}" == twin.text_at("address")
    }
  })
}

test "a webmaster renames their department once an admin has brought in its new address" {
  with_server(() => {
    University { root, artweb, art, .. } = set_up_with_staff()
    expect_refusal(set_field(artweb, art, "name", "Fine Art"), 403, "not_allowed")

    // The link makes /fine-art one of Art's own addresses, which its webmaster may move it to.
    _ = bring_in(root, [link("/fine-art", "/art")])
    expect set_field(artweb, art, "name", "Fine Art").status() == 200
    expect_redirect("/art", "/fine-art")
  })
}

test "a webmaster can't take a new address by renaming their department" {
  with_server(() => {
    University { root, artweb, art, .. } = set_up_with_pages()
    gallery = id_at("/art/gallery")
    _ = bring_in(root, [link("/dept/phys", "/physics")])
    for name in ["Chemistry", "Physics", "Dept"] {
      expect_refusal(set_field(artweb, art, "name", name), 403, "not_allowed", ["ask an admin"])
    }

    expect anonymous().get("/art").text_at("fields.name") == "Art"
    expect_at("/art/gallery", gallery)
    for path in ["/chemistry", "/physics-2", "/dept"] {
      expect anonymous().get(path).status() == 404
    }

    expect_at("/chemistry", add_department(root, "Chemistry"))

    respelled = set_field(artweb, art, "name", "ART!")
    expect respelled.status() == 200 and respelled.int_at("moves.size") == 0
  })
}

test "a webmaster moves their department to an address that's old, brought in or from a merge" {
  with_server(() => {
    University { root, artweb, physics, art, .. } = set_up_with_pages()
    gallery = id_at("/art/gallery")
    _ = set_field(root, art, "name", "Fine Art")
    expect set_field(artweb, art, "name", "Art").int_at("moves.size") == 2
    expect_redirect("/fine-art/gallery", "/art/gallery")

    expect statuses_in(bring_in(artweb, [link("/art/old", "/art")])) == [:new]
    _ = bring_in(root, [link("/design", "/art")])
    expect set_field(artweb, art, "name", "Design").status() == 200
    expect_at("/design/gallery", gallery)

    merge(root, physics, art)
    expect set_field(artweb, art, "name", "Physics").status() == 200
    expect_at("/physics/gallery", gallery)
  })
}

test "a webmaster's rename is refused before the records below are moved" {
  with_server(() => {
    University { root, artweb, art, .. } = set_up_with_pages()
    var parent = art
    for _ in 0..24 { parent = add_page(artweb, parent, "a".repeat(80)) }
    name = "b".repeat(80)
    expect set_field(root, art, "name", name).text_at("error") == "address_too_long"
    expect_refusal(set_field(artweb, art, "name", name), 403, "not_allowed", ["ask an admin"])
  })
}

test "a webmaster who races with an admin for a name never gets its address" {
  with_server(() => {
    root = log_in("root")
    art = add_department(root, "Art")
    artweb = add_staff(root, art, "artweb", "webmaster")
    replies = simulate(only: [], () => tasks.map_index(2, i => {
      if i == 0 { set_field(artweb, art, "name", "Law") } else { post_department(root, "Law") }
    }))

    expect_refusal(replies[0], 403, "not_allowed", ["ask an admin"])
    expect_at("/law", replies[1].text_at("id"))
  })
}

test "only an admin closes a department" {
  with_server(() => {
    University { root, artweb, art, .. } = set_up_with_staff()
    expect remove(artweb, art).status() == 403
    expect remove(root, art).status() == 204
    expect anonymous().get("/art").status() == 410
    expect post_page(artweb, art, "Clay").status() == 409
    expect restore(artweb, art).status() == 403
    expect restore(root, art).status() == 200
    expect_at("/art", art)
  })
}

test "closing a department changes nobody's right to read anything of it" {
  with_server(() => {
    University { root, physed, artweb, art, .. } = set_up_with_pages()
    gallery = id_at("/art/gallery")
    readers = [root, artweb, add_staff(root, art, "arted", "editor"), physed, anonymous()]
    type_id = post_type(artweb, art, `{parent}/{title}`).text_at("id")
    paths: List<Text> = [
      "departments/{art}/staff",
      "records/{art}",
      "records/{art}/addresses",
      "records/{gallery}",
      "records/{gallery}/addresses",
      "records?department={art}",
      "records?parent={art}",
      "types",
      "types/{type_id}",
    ]

    were = paths.map(path => readers.map(by => by.get("/_api/{path}").status()))
    for id in [gallery, art] { expect remove(root, id).status() == 204 }
    for at, path in paths {
      expect readers.map(by => by.get("/_api/{path}").status()) == were[at]
    }
  })
}
