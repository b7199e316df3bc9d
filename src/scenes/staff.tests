// Choosing and listing a department's staff.
import server/scenarios
import ./helpers {
  University, add_person, expect_refusal, id_at, merge, remove, restore, set_up_with_pages,
  set_up_with_staff, with_server,
}

with scenarios

test "only an admin and its own webmasters choose a department's staff" {
  with_server(() => {
    University { root, physweb, physed, physics, art, .. } = set_up_with_staff()
    ann = add_person(root, "ann")
    (staff, editor) = ("/_api/departments/{physics}/staff", `{"role":"editor"}`)
    expect physed.put("{staff}/ann", editor).status() == 403
    expect physed.delete("{staff}/physweb").status() == 403
    expect ann.get(staff).status() == 403
    expect physweb.put("/_api/departments/{art}/staff/ann", editor).status() == 403
    expect physweb.put("{staff}/nobody", editor).status() == 404
    expect physweb.put("{staff}/ann", editor).status() == 204
    expect ann.get(staff).int_at("items.size") == 3
    expect physweb.delete("{staff}/ann").status() == 204
    expect ann.get(staff).status() == 403
  })
}

test "a department's staff are listed a page at a time" {
  with_server(() => {
    University { root, physics, .. } = set_up_with_pages()
    staff = "/_api/departments/{physics}/staff?limit=1"
    first = root.get(staff)
    pages = [first, root.get("{staff}&from={first.text_at("next")}")]
    expect pages.all(page => page.int_at("items.size") == 1)
    expect pages.map(page => page.text_at("items.0.name")).sorted() == ["physed", "physweb"]
  })
}

test "a closed department's staff can be listed and unseated, but not a merged one's" {
  with_server(() => {
    University { root, physed, artweb, physics, art, .. } = set_up_with_pages()
    gallery = id_at("/art/gallery")
    for id in [gallery, art] { expect remove(root, id).status() == 204 }
    staff = "/_api/departments/{art}/staff"
    for by in [root, artweb] {
      listed = by.get(staff)
      expect listed.status() == 200
      expect listed.json_at("items") == `[{"name":"artweb","role":"webmaster"}]`
    }

    expect physed.get(staff).status() == 403
    expect_refusal(root.put("{staff}/physed", `{"role":"editor"}`), 409, "not_live")
    expect root.delete("{staff}/artweb").status() == 204
    expect root.get(staff).int_at("items.size") == 0
    for id in [gallery, "nowhere"] {
      expect root.get("/_api/departments/{id}/staff").status() == 404
    }

    expect restore(root, art).status() == 200
    merge(root, art, physics)
    expect_refusal(root.get(staff), 409, "not_live")
  })
}
