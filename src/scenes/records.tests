// Adding, listing, editing and moving records.
import tasks
import server/scenarios { anonymous, kill, start }
import ./helpers {
  University, add_department, add_page, add_staff, expect_at, expect_redirect, id_at, move,
  post_page, set_field, set_up_departments, set_up_with_pages, set_up_with_staff, with_server,
}

with scenarios

test "an editor adds records to their own department, which anyone can then visit" {
  with_server(() => {
    University { physed, physics, art, .. } = set_up_with_staff()
    optics = add_page(physed, physics, "Optics")
    expect_at("/physics/optics/lenses", add_page(physed, optics, "Lenses"))
    expect_at("/physics/optics-2", add_page(physed, physics, "Optics"))
    expect anonymous().get("/physics/optics").text_at("fields.title") == "Optics"
    expect physed.get("/_api/records/{optics}").text_at("address") == "/physics/optics"
    expect post_page(physed, art, "Optics").status() == 403
    expect post_page(physed, "nowhere", "Optics").status() == 400
  })
}

test "records are listed by type, parent and department, a page at a time" {
  with_server(() => {
    University { root, physed, physics, art, .. } = set_up_with_staff()
    optics = add_page(physed, physics, "Optics")
    _ = [add_page(physed, optics, "Lenses"), add_page(root, art, "Clay")]
    expect physed.get("/_api/records?type=department").int_at("items.size") == 2
    expect physed.get("/_api/records?parent={physics}").text_at("items.0.id") == optics
    expect physed.get("/_api/records?department={physics}&type=page").int_at("items.size") == 2
    next = physed.get("/_api/records?type=page&limit=2").text_at("next")
    expect physed.get("/_api/records?type=page&from={next}").text_at("items.0.address")
      == "/art/clay"
    expect physed.get("/_api/records").status() == 400
  })
}

test "after several renames, each old address is one redirect from its record" {
  with_server(() => {
    University { root, physed, physics, .. } = set_up_with_staff()
    optics = add_page(physed, physics, "Optics")
    expect set_field(physed, optics, "title", "Light").text_at("moves.0.to") == "/physics/light"
    expect set_field(physed, physics, "name", "Science").status() == 403
    expect set_field(root, physics, "name", "Science").int_at("moves.size") == 2
    expect_redirect("/physics/optics", "/science/light")
    expect_redirect("/physics/light", "/science/light")
    expect_at("/science/light", optics)
    expect_at("/physics-2", add_department(root, "Physics"))
  })
}

test "a move between departments needs a seat in both, and a refused edit changes nothing" {
  with_server(() => {
    University { root, physed, physics, art, .. } = set_up_with_staff()
    (optics, clay) = (add_page(physed, physics, "Optics"), add_page(root, art, "Clay"))
    expect move(physed, optics, art).status() == 403 and move(physed, clay, physics).status() == 403
    expect set_field(physed, clay, "title", "Mud").status() == 403
    both = `{"fields":{"title":"Light"},"parent":"ID"}`.replace("ID", optics)
    expect physed.patch("/_api/records/{optics}", both).status() == 409
    expect anonymous().get("/physics/optics").text_at("fields.title") == "Optics"

    expect root.put("/_api/departments/{art}/staff/physed", `{"role":"editor"}`).status() == 204
    expect move(physed, optics, clay).text_at("record.department") == art
    expect_redirect("/physics/optics", "/art/clay/optics")
  })
}

// With `only: []` there are no faults, and just the order of the server's tasks changes.
test "an edit that renames and moves a record uses up no address in between" {
  with_server(() => {
    University { physed, .. } = set_up_with_pages()
    (optics, staff) = (id_at("/physics/optics"), id_at("/physics/staff"))
    both = `{"fields":{"title":"Light"},"parent":"ID"}`.replace("ID", staff)
    edited = physed.patch("/_api/records/{optics}", both)
    expect edited.int_at("moves.size") == 1
    expect edited.text_at("moves.0.from") == "/physics/optics"
    expect edited.text_at("moves.0.to") == "/physics/staff/light"
    for path in ["/physics/light", "/physics/staff/optics"] {
      expect anonymous().get(path).status() == 404
    }
  })
}

test "a record that's sent again with its idempotency key is added once, even after a restart" {
  with_server(() => {
    University { physed, physics, .. } = set_up_with_pages()
    keyed = physed.with_header("idempotency-key", "news")
    first = post_page(keyed, physics, "News")
    expect first.status() == 201 and first.text_at("address") == "/physics/news"

    kill()
    start([])
    again = post_page(keyed, physics, "News")
    expect again.status() == 201 and again.body == first.body
    expect anonymous().get("/physics/news-2").status() == 404
  })
}

test "editors who want one address at the same time each get their own" {
  with_server(() => {
    (root, physics, _) = set_up_departments()
    physed = add_staff(root, physics, "physed", "editor")
    replies =
      simulate(only: [], () => tasks.map_index(3, _ => post_page(physed, physics, "Optics")))
    addresses = replies.map(reply => reply.text_at("address"))
    expect addresses.sorted() == ["/physics/optics", "/physics/optics-2", "/physics/optics-3"]
    for reply in replies { expect_at(reply.text_at("address"), reply.text_at("id")) }
  })
}
