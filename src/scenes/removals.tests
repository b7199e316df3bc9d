// Removing and restoring records, and a removal's note.
import json
import tasks
import server/scenarios { anonymous, kill, start, wait }
import ./helpers {
  University, add_page, add_staff, expect_at, expect_note, expect_redirect, expect_refusal, id_at,
  merge, post_page, remove, restore, set_field, set_up_departments, set_up_with_pages,
  set_up_with_staff, with_server,
}

with scenarios

// What a removal's query or its body holds.
type Sent = nothing | note(Text) | mistake

const longest_note = "é".repeat(500)

const removal_queries: List<(Text, Sent)> = [
  ("", :nothing),
  ("?utm=1", :nothing),
  ("?note=", :note("")),
  ("?note=In+query", :note("In query")),
  ("?note={longest_note.percent_encode()}", :note(longest_note)),
  ("?note={longest_note.percent_encode()}a", :mistake),
  ("?note=a&note=b", :mistake),
]

const removal_bodies: List<(Text, Sent)> = [
  ("", :nothing),
  (`{}`, :nothing),
  (`{"note":""}`, :note("")),
  (`{"note":"In body"}`, :note("In body")),
  (`{"note":"NOTE"}`.replace("NOTE", longest_note), :note(longest_note)),
  (`{"note":"NOTEa"}`.replace("NOTE", longest_note), :mistake),
  (`{"note":"a","note":"b"}`, :mistake),
  (`{"note":"a","why":"b"}`, :mistake),
  (`{"note":null}`, :mistake),
  (`{"note":1}`, :mistake),
  (`{"note":"a"`, :mistake),
  ("note=a", :mistake),
  ("null", :mistake),
  ("[]", :mistake),
]

test "each address of a removed record gives the notice, and none goes to its namesake" {
  with_server(() => {
    University { physed, physics, art, .. } = set_up_with_staff()
    optics = add_page(physed, physics, "Optics")
    _ = set_field(physed, optics, "title", "Light")
    expect remove(physed, optics, "?note=No+longer+taught").status() == 204
    expect_at("/physics/light-2", add_page(physed, physics, "Light"))
    for address in ["/physics/optics", "/physics/light"] {
      expect_note(address, "No longer taught")
      gone = anonymous().get(address)
      expect gone.is_time_near("removed_at", 0s) and not gone.contains("Light")
    }

    expect physed.get("/_api/records/{optics}").text_at("removed.note") == "No longer taught"
    expect restore(physed, optics).text_at("address") == "/physics/light"
    expect_redirect("/physics/optics", "/physics/light")
    expect physed.get("/_api/records/{optics}/addresses").json_at("items")
      == `["/physics/light","/physics/optics"]`
    expect remove(physed, art).status() == 403
  })
}

test "a removal's note may be in its body, and can be corrected" {
  with_server(() => {
    University { physed, artweb, .. } = set_up_with_pages()
    (optics, gallery) = (id_at("/physics/optics"), id_at("/art/gallery"))
    for (query, body) in [
      ("", `{"notes":"Ended"}`),
      ("", json.object().put("note", "a".repeat(1_001)).finish()),
      ("?note=Ended", `{"note":"Ended"}`),
    ] {
      expect remove(physed, optics, query, body).status() == 400
      expect_at("/physics/optics", optics)
    }

    expect remove(physed, optics, body: `{"note":"Endde"}`).status() == 204
    expect_note("/physics/optics", "Endde")
    removed_at = anonymous().get("/physics/optics").text_at("removed_at")
    expect remove(artweb, gallery, body: `{}`).status() == 204
    expect_note("/art/gallery", "")

    wait(1m)
    expect remove(physed, optics, "?note=Ended").status() == 204
    expect_refusal(remove(physed, optics), 409, "not_live")
    expect remove(artweb, optics, "?note=Mine").status() == 403
    kill()
    start([])
    expect_note("/physics/optics", "Ended")
    expect anonymous().get("/physics/optics").text_at("removed_at") == removed_at

    expect remove(physed, optics, body: `{"note":""}`).status() == 204
    expect_note("/physics/optics", "")
  })
}

test "however a removal is sent, visitors see its note, or it's refused and changes nothing" {
  (query, in_query) = each(removal_queries)
  was_removed = each(false, true)
  with_server(() => {
    University { root, physics, .. } = set_up_with_staff()
    for (body, in_body) in removal_bodies {
      page = post_page(root, physics, "Optics")
      (id, address) = (page.text_at("id"), page.text_at("address"))
      if was_removed { expect remove(root, id, "?note=First").status() == 204 }
      before = anonymous().get(address)
      wait(2s)

      status = remove(root, id, query, body).status()
      (expected, note) = match (in_query, in_body) {
        (:nothing, :nothing) => (if was_removed { 409 } else { 204 }, "")
        (:note(text), :nothing) | (:nothing, :note(text)) => (204, text[..])
        else => (400, "")
      }

      expect status == expected
      after = anonymous().get(address)
      if status == 204 { expect_note(address, note) } else { expect after.body == before.body }
      if was_removed {
        expect after.text_at("removed_at") == before.text_at("removed_at")
      }
    }
  })
}

test "only an admin corrects a closed department's note, and a merged one has none" {
  with_server(() => {
    University { root, artweb, physics, art, .. } = set_up_with_staff()
    expect remove(root, art, "?note=Clsoed").status() == 204
    expect remove(artweb, art, "?note=Mine").status() == 403
    expect remove(root, art, "?note=Closed").status() == 204
    expect_note("/art", "Closed")

    expect restore(root, art).status() == 200
    merge(root, art, physics)
    expect_refusal(remove(root, art, "?note=Gone"), 409, "not_live")
    expect_redirect("/art", "/physics")
  })
}

test "of three removals at the same time, visitors see a note that one gave" {
  with_server(() => {
    (root, physics, _) = set_up_departments()
    physed = add_staff(root, physics, "physed", "editor")
    optics = add_page(physed, physics, "Optics")
    queries = ["?note=a", "?note=b", ""]
    replies = simulate(only: [], () => tasks.map_index(3, i => remove(physed, optics, queries[i])))

    // The one with no note only succeeds if it's first.
    expect replies.map(reply => reply.status()) is [204, 204, 204 | 409]
    expect anonymous().get("/physics/optics").text_at("note") is "a" | "b"
  })
}
