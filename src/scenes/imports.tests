// Bringing in links from before the service.
import tasks
import server/scenarios { anonymous, kill, start }
import ../link_path
import ../links { Outcome, Status }
import ./helpers {
  University, add_page, add_person, add_staff, bring_in, confirm_links, expect_at, expect_note,
  expect_redirect, expect_refusal, id_at, link, merge, outcomes_in, post_page, preview_links,
  remove, restore, set_field, set_up_departments, set_up_with_pages, statuses_in, to_optics,
  with_server,
}

with scenarios

test "a preview of links has every field of each result, even if it's null" {
  with_server(() => {
    University { root, .. } = set_up_with_pages()
    (optics, staff) = (id_at("/physics/optics"), id_at("/physics/staff"))
    expect remove(root, staff).status() == 204
    listed = preview_links(root, [
      link("/a\u{0}", "/physics"),
      link("/B", "/nowhere"),
      link("/c", "/physics/staff"),
      link("/d", "/physics/optics"),
    ])

    for at, expected in [
      `{"status":"malformed","from":null,"record":null,"address":null}`,
      `{"status":"no_target","from":"/b","record":null,"address":null}`,
      `{"status":"new","from":"/c","record":"STAFF","address":null}`,
      `{"status":"new","from":"/d","record":"OPTICS","address":"/physics/optics"}`,
    ] {
      expect listed.json_at("links.{at}")
        == expected.replace("STAFF", staff).replace("OPTICS", optics)
    }
  })
}

test "a list has 1 to 2,000 links, and only an admin or a webmaster sends one" {
  with_server(() => {
    University { root, physweb, physed, .. } = set_up_with_pages()
    ann = add_person(root, "ann")
    for (count, status) in [(0, 400), (1, 200), (2_000, 200), (2_001, 400)] {
      rows = List.filled(count, link("/a", "/art"))
      for by in [root, physweb] {
        expect preview_links(by, rows).status() == status
        expect confirm_links(by, rows, "wrong").status() == if status == 200 { 409 } else { 400 }
      }

      for by in [physed, ann] {
        expect_refusal(preview_links(by, rows), 403, "not_allowed")
        expect_refusal(confirm_links(by, rows, "wrong"), 403, "not_allowed")
      }
    }
  })
}

test "a link that's brought in is an old address, and covers nothing below it" {
  with_server(() => {
    University { root, .. } = set_up_with_pages()
    optics = id_at("/physics/optics")
    rows = [
      link("/Dept/Phys/", "/physics"),
      link("/dept/phys/Optics%20Notes.HTML", "/Physics/Optics/"),
      link("/~smith", "/physics/staff"),
    ]

    listed = preview_links(root, rows)
    expect outcomes_in(listed).map(it => (it.status, it.from, it.address)) == [
      (:new, "/dept/phys", "/physics"),
      (:new, "/dept/phys/optics notes.html", "/physics/optics"),
      (:new, "/~smith", "/physics/staff"),
    ]

    expect anonymous().get("/~smith").status() == 404
    expect confirm_links(root, rows, listed.text_at("token")).body == listed.body
    kill()
    start([])
    expect_redirect("/dept/phys/Optics%20Notes.HTML?week=2", "/physics/optics?week=2")
    expect anonymous().get("/dept/phys/staff").status() == 404
    expect root.get("/_api/records/{optics}/addresses").json_at("items")
      == `["/dept/phys/optics notes.html","/physics/optics"]`
    expect statuses_in(bring_in(root, rows)) == [:known, :known, :known]
  })
}

test "a record's links are listed among its addresses, a page at a time" {
  with_server(() => {
    University { root, .. } = set_up_with_pages()
    _ = bring_in(root, to_optics(["/a", "/b"]))
    addresses = "/_api/records/{id_at("/physics/optics")}/addresses?limit=2"
    first = root.get(addresses)
    expect first.json_at("items") == `["/a","/b"]`
    second = root.get("{addresses}&from={first.text_at("next")}")
    expect second.json_at("items") == `["/physics/optics"]`
  })
}

test "an import follows chains of rows, and skips all but the new ones" {
  with_server(() => {
    made = bring_in(set_up_with_pages().root, [
      link("/a", "/b"),
      link("/b", "/physics/optics"),
      link("/c", "/d"),
      link("/d", "/c"),
      link("/e", "/nowhere"),
      link("/A", "/physics/staff"),
      link("/b/", "/physics/optics"),
      link("/physics/staff", "/physics/optics"),
      link("/f", "/physics/staff"),
    ])

    expect statuses_in(made)
      == [:new, :new, :no_target, :no_target, :no_target, :taken, :known, :taken, :new]
    for from in ["/a", "/b"] { expect_redirect(from, "/physics/optics") }
    expect_redirect("/f", "/physics/staff")
    expect anonymous().get("/physics/staff").status() == 200
    expect anonymous().get("/c").status() == 404
  })
}

test "the longest chain of rows becomes single redirects" {
  with_server(() => {
    rows = List.filled_by(1_999, i => link("/p{i + 1}", "/p{i + 2}")) + to_optics(["/p2000"])
    expect statuses_in(bring_in(set_up_with_pages().root, rows)) == List<Status>.filled(2_000, :new)
    expect_redirect("/p1", "/physics/optics")
  })
}

test "malformed rows don't hold back the rest of their list" {
  with_server(() => {
    (longest, too_long) = ("/{"a".repeat(1_999)}", "/{"a".repeat(2_000)}")
    malformed = to_optics([
      "old.html",
      "/",
      "/a//b",
      "/a/../b",
      "/page.php?id=3",
      "/a#top",
      "/_api/x",
      "/%5Fhealth",
      "/a%2Fb",
      "/100%",
      too_long,
    ])

    made = bring_in(set_up_with_pages().root, malformed + to_optics([longest, "/100%25"]))
    expect statuses_in(made) == List.filled(11, Status.malformed) + [:new, :new]
    expect made.text_at("links.12.from") == "/100%"
    expect_redirect("/100%25", "/physics/optics")
    expect_redirect(longest, "/physics/optics")
  })
}

test "a link's path is refused just if a visitor to it gets 400" {
  pieces = ["a", "/a", "/.", ".", "%2E", ";", "%3B", "\\", "%5C", "%2F", "%", "%1F", "%C3%A9"]
  with_server(() => {
    for first in pieces {
      for second in pieces {
        for end in ["", "/", ".", "/b"] {
          path = "/x{first}{second}{end}"
          expect anonymous().get(path).status()
            == if link_path.parse(path) is none { 400 } else { 404 }
        }
      }
    }
  })
}

test "a webmaster only brings in links below their department's addresses" {
  with_server(() => {
    University { root, physweb, .. } = set_up_with_pages()
    outside = to_optics(["/optics", "/physics-old/a", "/art/optics", "/dept/phys/a.html"])
      + [link("/physics/gallery", "/art")]
    expect statuses_in(bring_in(physweb, outside)) == List.filled(5, Status.not_allowed)
    expect statuses_in(bring_in(physweb, to_optics(["/physics/old.html"]))) == [:new]

    _ = bring_in(root, [link("/dept/phys", "/physics"), link("/dept/phys/studio", "/art")])
    below = to_optics(["/dept/phys/a.html", "/dept/phys/studio/a.html"])
    expect statuses_in(bring_in(physweb, below)) == [:new, :not_allowed]
    expect_redirect("/dept/phys/a.html", "/physics/optics")

    top = to_optics(["/optics"])
    admins_token = preview_links(root, top).text_at("token")
    expect_refusal(confirm_links(physweb, top, admins_token), 409, "stale_preview")
    expect anonymous().get("/optics").status() == 404
  })
}

test "a link is kept from other records, and follows its own through removal" {
  with_server(() => {
    University { root, physics, .. } = set_up_with_pages()
    optics = id_at("/physics/optics")
    _ = bring_in(root, to_optics(["/physics/lasers"]))
    expect_at("/physics/lasers-2", add_page(root, physics, "Lasers"))
    _ = set_field(root, optics, "title", "Lasers")
    expect_at("/physics/lasers", optics)

    expect remove(root, optics, "?note=Ended").status() == 204
    expect outcomes_in(bring_in(root, to_optics(["/old/optics"])))
      == [Outcome { status: :new, from: "/old/optics", record: optics, address: none }]
    expect_note("/old/optics", "Ended")

    expect restore(root, optics).status() == 200
    expect_redirect("/old/optics", "/physics/lasers")
  })
}

test "only an edit that changes a list's results spoils its token" {
  with_server(() => {
    University { root, physed, physics, .. } = set_up_with_pages()
    rows = [link("/physics/news", "/physics/optics"), link("/x", "/physics/staff")]
    early = preview_links(root, rows)
    expect statuses_in(early) == [:new, :new]
    news = add_page(physed, physics, "News")
    expect_refusal(confirm_links(root, rows, early.text_at("token")), 409, "stale_preview")
    expect anonymous().get("/x").status() == 404

    listed = preview_links(root, rows)
    expect statuses_in(listed) == [:taken, :new]
    _ = add_page(physed, physics, "Events")
    expect confirm_links(root, rows, listed.text_at("token")).status() == 200
    expect_redirect("/x", "/physics/staff")
    expect_at("/physics/news", news)
  })
}

test "a merge hands over a department's links, and the paths below them" {
  with_server(() => {
    University { root, physweb, physics, art, .. } = set_up_with_pages()
    _ = bring_in(root, [link("/dept/art", "/art")])
    merge(root, art, physics)
    expect_redirect("/dept/art", "/physics")
    below = to_optics(["/dept/art/a.html", "/art/a.html"])
    expect statuses_in(bring_in(physweb, below)) == [:new, :new]
  })
}

test "of two imports and a new record that want one path at the same time, one gets it" {
  with_server(() => {
    (root, physics, _) = set_up_departments()
    physweb = add_staff(root, physics, "physweb", "webmaster")
    physed = add_staff(root, physics, "physed", "editor")
    for title in ["Optics", "Staff"] { _ = add_page(root, physics, title) }
    (senders, targets) = ([root, physweb], ["/physics/optics", "/physics/staff"])
    lists = targets.map(to => [link("{to}.html", to), link("/physics/news", to)])
    tokens = [0, 1].map(i => preview_links(senders[i], lists[i]).text_at("token"))
    replies = simulate(only: [], () => tasks.map_index(3, i => {
      if i < 2 {
        confirm_links(senders[i], lists[i], tokens[i])
      } else {
        post_page(physed, physics, "News")
      }
    }))

    result = (replies[0].status(), replies[1].status(), replies[2].text_at("address"))
    expect result is (200, 409, "/physics/news-2")
      | (409, 200, "/physics/news-2")
      | (409, 409, "/physics/news")
    for i, rows in lists {
      if replies[i].status() == 200 {
        for row in rows { expect_redirect(row.from, row.to) }
      } else {
        expect anonymous().get(rows[0].from).status() == 404
      }
    }
  })
}

test "whatever fails, an import is saved whole or not at all, and can be sent again" {
  with_server(() => {
    (root, physics, _) = set_up_departments()
    _ = add_page(root, physics, "Optics")
    rows = to_optics(["/a", "/b", "/c"])
    listed = preview_links(root, rows)
    keyed = root.with_header("idempotency-key", "import")
    reply = simulate(() => confirm_links(keyed, rows, listed.text_at("token")))

    found = rows.map(row => anonymous().get(row.from).status())
    expect found == [301, 301, 301] or (found == [404, 404, 404] and reply.end is not :status(200))

    expect confirm_links(keyed, rows, listed.text_at("token")).body == listed.body
    kill()
    start([])
    for row in rows { expect_redirect(row.from, row.to) }
  })
}
