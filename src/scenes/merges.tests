// Merging departments.
import tasks
import server/scenarios { anonymous, kill, start }
import ./helpers {
  University, add_department, add_page, add_staff, confirm_merge, expect_at, expect_redirect,
  post_page, preview_merge, set_field, set_up_departments, set_up_with_staff, with_server,
}

with scenarios

test "an admin merges departments by a preview, and their editors carry on" {
  with_server(() => {
    University { root, physed, artweb, physics, art, .. } = set_up_with_staff()
    optics = add_page(physed, physics, "Optics")
    listed = preview_merge(root, physics, art)
    token = listed.text_at("token")
    expect listed.int_at("moves.size") == 2
    expect_at("/physics", physics)
    expect preview_merge(artweb, physics, art).status() == 403
    expect confirm_merge(artweb, physics, art, token).status() == 403
    expect confirm_merge(root, art, physics, token).status() == 409

    expect confirm_merge(root, physics, art, token).body == listed.body
    expect_redirect("/physics", "/art")
    expect physed.get("/_api/records/{physics}").text_at("merged_into") == art
    expect set_field(physed, optics, "title", "Light").status() == 200
    expect_redirect("/physics/optics", "/art/light")
  })
}

test "a merge that races with a new record never moves an address that it didn't list" {
  with_server(() => {
    (root, physics, art) = set_up_departments()
    physed = add_staff(root, physics, "physed", "editor")
    token = preview_merge(root, physics, art).text_at("token")
    replies = simulate(only: [], () => tasks.map_index(2, i => {
      if i == 0 {
        confirm_merge(root, physics, art, token)
      } else {
        post_page(physed, physics, "Optics")
      }
    }))

    statuses = replies.map(reply => reply.status())
    expect statuses == [200, 409] or statuses == [409, 201]
    expect anonymous().get("/art/optics").status() == 404
  })
}

// This runs many times, each with a different fault inside `simulate`: a crash, a power loss, a
// full disk or a failed sync, at each write and sync in turn.
test "whatever fails, a merge is saved whole or not at all, and can be sent again" {
  with_server(() => {
    (root, physics, art) = set_up_departments()
    physed = add_staff(root, physics, "physed", "editor")
    optics = add_page(physed, physics, "Optics")
    token = preview_merge(root, physics, art).text_at("token")
    keyed = root.with_header("idempotency-key", "merge")
    reply = simulate(() => confirm_merge(keyed, physics, art, token))

    is_merged = anonymous().get("/physics").status() == 301
    if reply.end is :status(200) { expect is_merged }
    expect_at(if is_merged { "/art/optics" } else { "/physics/optics" }, optics)

    expect confirm_merge(keyed, physics, art, token).int_at("moves.size") == 2
    kill()
    start([])
    expect_redirect("/physics/optics", "/art/optics")
    expect_at("/physics-2", add_department(root, "Physics"))
  })
}
