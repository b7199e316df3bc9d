// These tests run the real server on a simulated network, disk and clock.
import tasks
import server/access_test { Customer }
import server/request_search
import server/scenarios { anonymous, kill, start, stored_rows }
import ./link_path
import ./links { Outcome, Status }
import ./scenes/helpers {
  University, add_department, add_page, add_person, add_staff, bring_in, confirm_links,
  confirm_pattern, expect_at, expect_note, expect_redirect, expect_refusal, id_at, link, log_in,
  merge, outcomes_in, post_page, preview_links, preview_pattern, remove, restore, set_field,
  set_up_with_pages, set_up_without_pages, statuses_in, to_optics, with_server,
}

test "a link's path is refused just if a visitor to it gets 400" with scenarios {
  pieces = ["a", "/a", "/.", ".", "%2E", ";", "%3B", "\\", "%5C", "%2F", "%", "%1F", "%C3%A9"]
  with_server(() => {
    for first in pieces {
      for second in pieces {
        for end in ["", "/", ".", "/b"] {
          path = "/x{first}{second}{end}"
          expect anonymous().get(path).status()
            == if link_path.parse(path) is none { 400 } else { 404 }
        }
      }
    }
  })
}

test "a preview of links has every field of each result, even if it's null" with scenarios {
  with_server(() => {
    University { root, .. } = set_up_with_pages()
    (optics, staff) = (id_at("/physics/optics"), id_at("/physics/staff"))
    expect remove(root, staff).status() == 204
    listed = preview_links(root, [
      link("/a\u{0}", "/physics"),
      link("/B", "/nowhere"),
      link("/c", "/physics/staff"),
      link("/d", "/physics/optics"),
    ])

    for at, expected in [
      `{"status":"malformed","from":null,"record":null,"address":null}`,
      `{"status":"no_target","from":"/b","record":null,"address":null}`,
      `{"status":"new","from":"/c","record":"STAFF","address":null}`,
      `{"status":"new","from":"/d","record":"OPTICS","address":"/physics/optics"}`,
    ] {
      expect listed.json_at("links.{at}")
        == expected.replace("STAFF", staff).replace("OPTICS", optics)
    }
  })
}

test "a list has 1 to 2,000 links, and only an admin or a webmaster sends one" with scenarios {
  with_server(() => {
    University { root, physweb, physed, .. } = set_up_with_pages()
    ann = add_person(root, "ann")
    for (count, status) in [(0, 400), (1, 200), (2_000, 200), (2_001, 400)] {
      rows = List.filled(count, link("/a", "/art"))
      for by in [root, physweb] {
        expect preview_links(by, rows).status() == status
        expect confirm_links(by, rows, "wrong").status() == if status == 200 { 409 } else { 400 }
      }

      for by in [physed, ann] {
        expect_refusal(preview_links(by, rows), 403, "not_allowed")
        expect_refusal(confirm_links(by, rows, "wrong"), 403, "not_allowed")
      }
    }
  })
}

test "a link that's brought in is an old address, and covers nothing below it" with scenarios {
  with_server(() => {
    University { root, .. } = set_up_with_pages()
    optics = id_at("/physics/optics")
    rows = [
      link("/Dept/Phys/", "/physics"),
      link("/dept/phys/Optics%20Notes.HTML", "/Physics/Optics/"),
      link("/~smith", "/physics/staff"),
    ]

    listed = preview_links(root, rows)
    expect outcomes_in(listed).map(it => (it.status, it.from, it.address)) == [
      (:new, "/dept/phys", "/physics"),
      (:new, "/dept/phys/optics notes.html", "/physics/optics"),
      (:new, "/~smith", "/physics/staff"),
    ]

    expect anonymous().get("/~smith").status() == 404
    expect confirm_links(root, rows, listed.text_at("token")).body == listed.body
    kill()
    start([])
    expect_redirect("/dept/phys/Optics%20Notes.HTML?week=2", "/physics/optics?week=2")
    expect anonymous().get("/dept/phys/staff").status() == 404
    expect root.get("/_api/records/{optics}/addresses").json_at("items")
      == `["/dept/phys/optics notes.html","/physics/optics"]`
    expect statuses_in(bring_in(root, rows)) == [:known, :known, :known]
  })
}

test "an import follows chains of rows, and skips all but the new ones" with scenarios {
  with_server(() => {
    made = bring_in(set_up_with_pages().root, [
      link("/a", "/b"),
      link("/b", "/physics/optics"),
      link("/c", "/d"),
      link("/d", "/c"),
      link("/e", "/nowhere"),
      link("/A", "/physics/staff"),
      link("/b/", "/physics/optics"),
      link("/physics/staff", "/physics/optics"),
      link("/f", "/physics/staff"),
    ])

    expect statuses_in(made)
      == [:new, :new, :no_target, :no_target, :no_target, :taken, :known, :taken, :new]
    for from in ["/a", "/b"] { expect_redirect(from, "/physics/optics") }
    expect_redirect("/f", "/physics/staff")
    expect anonymous().get("/physics/staff").status() == 200
    expect anonymous().get("/c").status() == 404
  })
}

test "malformed rows don't hold back the rest of their list" with scenarios {
  with_server(() => {
    (longest, too_long) = ("/{"a".repeat(1_999)}", "/{"a".repeat(2_000)}")
    malformed = to_optics([
      "old.html",
      "/",
      "/a//b",
      "/a/../b",
      "/page.php?id=3",
      "/a#top",
      "/_api/x",
      "/%5Fhealth",
      "/a%2Fb",
      "/100%",
      too_long,
    ])

    made = bring_in(set_up_with_pages().root, malformed + to_optics([longest, "/100%25"]))
    expect statuses_in(made) == List.filled(11, Status.malformed) + [:new, :new]
    expect made.text_at("links.12.from") == "/100%"
    expect_redirect("/100%25", "/physics/optics")
    expect_redirect(longest, "/physics/optics")
  })
}

test "a webmaster only brings in links below their department's addresses" with scenarios {
  with_server(() => {
    University { root, physweb, .. } = set_up_with_pages()
    outside = to_optics(["/optics", "/physics-old/a", "/art/optics", "/dept/phys/a.html"])
      + [link("/physics/gallery", "/art")]
    expect statuses_in(bring_in(physweb, outside)) == List.filled(5, Status.not_allowed)
    expect statuses_in(bring_in(physweb, to_optics(["/physics/old.html"]))) == [:new]

    _ = bring_in(root, [link("/dept/phys", "/physics"), link("/dept/phys/studio", "/art")])
    below = to_optics(["/dept/phys/a.html", "/dept/phys/studio/a.html"])
    expect statuses_in(bring_in(physweb, below)) == [:new, :not_allowed]
    expect_redirect("/dept/phys/a.html", "/physics/optics")

    top = to_optics(["/optics"])
    admins_token = preview_links(root, top).text_at("token")
    expect_refusal(confirm_links(physweb, top, admins_token), 409, "stale_preview")
    expect anonymous().get("/optics").status() == 404
  })
}

test "a link is kept from other records, and follows its own through removal" with scenarios {
  with_server(() => {
    University { root, physics, .. } = set_up_with_pages()
    optics = id_at("/physics/optics")
    _ = bring_in(root, to_optics(["/physics/lasers"]))
    expect_at("/physics/lasers-2", add_page(root, physics, "Lasers"))
    _ = set_field(root, optics, "title", "Lasers")
    expect_at("/physics/lasers", optics)

    expect remove(root, optics, "?note=Ended").status() == 204
    expect outcomes_in(bring_in(root, to_optics(["/old/optics"])))
      == [Outcome { status: :new, from: "/old/optics", record: optics, address: none }]
    expect_note("/old/optics", "Ended")

    expect restore(root, optics).status() == 200
    expect_redirect("/old/optics", "/physics/lasers")
  })
}

test "only an edit that changes a list's results spoils its token" with scenarios {
  with_server(() => {
    University { root, physed, physics, .. } = set_up_with_pages()
    rows = [link("/physics/news", "/physics/optics"), link("/x", "/physics/staff")]
    early = preview_links(root, rows)
    expect statuses_in(early) == [:new, :new]
    news = add_page(physed, physics, "News")
    expect_refusal(confirm_links(root, rows, early.text_at("token")), 409, "stale_preview")
    expect anonymous().get("/x").status() == 404

    listed = preview_links(root, rows)
    expect statuses_in(listed) == [:taken, :new]
    _ = add_page(physed, physics, "Events")
    expect confirm_links(root, rows, listed.text_at("token")).status() == 200
    expect_redirect("/x", "/physics/staff")
    expect_at("/physics/news", news)
  })
}

test "a merge hands over a department's links, and the paths below them" with scenarios {
  with_server(() => {
    University { root, physweb, physics, art, .. } = set_up_with_pages()
    _ = bring_in(root, [link("/dept/art", "/art")])
    merge(root, art, physics)
    expect_redirect("/dept/art", "/physics")
    below = to_optics(["/dept/art/a.html", "/art/a.html"])
    expect statuses_in(bring_in(physweb, below)) == [:new, :new]
  })
}

test "the longest chain of rows becomes single redirects" with scenarios {
  with_server(() => {
    rows = List.filled_by(1_999, i => link("/p{i + 1}", "/p{i + 2}")) + to_optics(["/p2000"])
    expect statuses_in(bring_in(set_up_with_pages().root, rows)) == List<Status>.filled(2_000, :new)
    expect_redirect("/p1", "/physics/optics")
  })
}

test "an index name after an address redirects to it, and saves nothing" with scenarios {
  with_server(() => {
    University { root, .. } = set_up_with_pages()
    optics = id_at("/physics/optics")
    saved = stored_rows()
    for path in [
      "/physics/optics/index.html", "/physics/optics/index.htm", "/physics/optics/index.php",
      "/Physics/Optics/INDEX.HTML/", "/physics/optics/index%2Ehtml",
    ] {
      expect_redirect(path, "/physics/optics")
      expect anonymous().get(path).header("cache-control") == "no-cache"
    }

    expect_redirect("/physics/index.php?week=2", "/physics?week=2")
    expect stored_rows() == saved
    expect root.get("/_api/records/{optics}/addresses").json_at("items") == `["/physics/optics"]`
  })
}

test "an index name only counts as the whole last segment, straight after an address"
    with scenarios {
  with_server(() => {
    _ = set_up_with_pages()
    for path in [
      "/index.html", "/physics/nowhere/index.html", "/physics/index.html/index.html",
      "/physics/index.html/optics", "/physics/opticsindex.html", "/physics/optics.html",
      "/physics/index.asp", "/physics/index", "/physics/index.php/index.html",
      "/physics/index%252Ehtml", "/_health/index.html",
    ] {
      expect anonymous().get(path).status() == 404
    }

    doubled = anonymous().get("/physics//index.html")
    expect doubled.status() == 308 and doubled.header("location") == "/physics/index.html"
  })
}

test "an index name after an old address is one redirect from its record" with scenarios {
  with_server(() => {
    University { root, physics, .. } = set_up_without_pages()
    optics = add_page(root, physics, "Optics")
    _ = set_field(root, optics, "title", "Lasers")
    expect set_field(root, physics, "name", "Science").int_at("moves.size") == 2
    expect_redirect("/physics/optics/index.html", "/science/lasers")
    expect_redirect("/physics/lasers/index.html", "/science/lasers")
    expect_at("/science/lasers", optics)
  })
}

test "an index name gives a removed record's notice, until it's restored" with scenarios {
  with_server(() => {
    University { root, .. } = set_up_with_pages()
    optics = id_at("/physics/optics")
    expect remove(root, optics, "?note=Ended").status() == 204
    expect_note("/physics/optics/index.html", "Ended")
    expect anonymous().get("/physics/optics/index.html").header("cache-control") == "no-cache"

    expect restore(root, optics).status() == 200
    expect_redirect("/physics/optics/index.html", "/physics/optics")
  })
}

test "an index name works after a link, and follows it through a merge" with scenarios {
  with_server(() => {
    University { root, physics, art, .. } = set_up_with_pages()
    _ = bring_in(root, [link("/dept/art/", "/art")])
    expect_redirect("/dept/art/index.html", "/art")

    merge(root, art, physics)
    kill()
    start([])
    expect_redirect("/dept/art/index.html", "/physics")
  })
}

test "a page that's called Index is an ordinary page" with scenarios {
  with_server(() => {
    University { root, physics, .. } = set_up_with_pages()
    expect_at("/physics/index", add_page(root, physics, "Index"))
    expect_at("/physics/index-html", add_page(root, physics, "index.html"))
    expect_redirect("/physics/index.html", "/physics")
    expect_redirect("/physics/index/index.html", "/physics/index")
  })
}

test "an import drops no index name from either path" with scenarios {
  with_server(() => {
    made = bring_in(set_up_with_pages().root, [
      link("/x", "/physics/optics/index.html"),
      link("/old/index.html", "/physics/optics"),
      link("/physics/staff/index.html", "/physics/staff"),
    ])

    expect outcomes_in(made).map(it => (it.status, it.from))
      == [(:no_target, "/x"), (:new, "/old/index.html"), (:new, "/physics/staff/index.html")]
    for path in ["/old", "/old/index.php"] { expect anonymous().get(path).status() == 404 }
  })
}

test "a link that ends in an index name keeps its record, whoever gets the path before it"
    with scenarios {
  with_server(() => {
    University { root, physics, .. } = set_up_with_pages()
    optics = id_at("/physics/optics")
    _ = bring_in(root, to_optics(["/physics/news/index.html"]))
    expect_at("/physics/news", add_page(root, physics, "News"))
    for end in ["index.html", "INDEX.HTML/", "index.html/index.php"] {
      expect_redirect("/physics/news/{end}", "/physics/optics")
    }

    expect_redirect("/physics/news/index.htm", "/physics/news")
    expect remove(root, optics).status() == 204
    expect anonymous().get("/physics/news/index.html").status() == 410
  })
}

test "an import can't divert an index name, even one that began to work after its preview"
    with scenarios {
  with_server(() => {
    University { root, physics, .. } = set_up_with_pages()
    rows = to_optics(["/physics/news/index.html"])
    early = preview_links(root, rows)
    expect statuses_in(early) == [:new]
    _ = add_page(root, physics, "News")
    expect_refusal(confirm_links(root, rows, early.text_at("token")), 409, "stale_preview")
    expect statuses_in(bring_in(root, rows)) == [:taken]
    expect_redirect("/physics/news/index.html", "/physics/news")
  })
}

test "of two imports and a new record that want one path at the same time, one gets it"
    with scenarios {
  with_server(() => {
    University { root, physweb, physed, physics, .. } = set_up_with_pages()
    (senders, targets) = ([root, physweb], ["/physics/optics", "/physics/staff"])
    lists = targets.map(to => [link("{to}.html", to), link("/physics/news", to)])
    tokens = [0, 1].map(i => preview_links(senders[i], lists[i]).text_at("token"))
    replies = simulate(only: [], () => tasks.map_index(3, i => {
      if i < 2 {
        confirm_links(senders[i], lists[i], tokens[i])
      } else {
        post_page(physed, physics, "News")
      }
    }))

    result = (replies[0].status(), replies[1].status(), replies[2].text_at("address"))
    expect result is (200, 409, "/physics/news-2")
      | (409, 200, "/physics/news-2")
      | (409, 409, "/physics/news")
    for i, rows in lists {
      if replies[i].status() == 200 {
        for row in rows { expect_redirect(row.from, row.to) }
      } else {
        expect anonymous().get(rows[0].from).status() == 404
      }
    }
  })
}

test "a visitor who races with an import and a new record is never sent to two records"
    with scenarios {
  with_server(() => {
    University { physweb, physed, physics, .. } = set_up_with_pages()
    path = "/physics/news/index.html"
    rows = to_optics([path])
    token = preview_links(physweb, rows).text_at("token")
    replies = simulate(only: [], () => tasks.map_index(3, i => match i {
      0 => confirm_links(physweb, rows, token)
      1 => post_page(physed, physics, "News")
      else => anonymous().get(path)
    }))

    to = anonymous().get(path).header("location")
    expect (replies[0].status(), to) is (200, "/physics/optics") | (409, "/physics/news")
    expect replies[1].text_at("address") == "/physics/news"
    expect replies[2].status() == 404 or replies[2].header("location") == to
  })
}

test "whatever fails, an import is saved whole or not at all, and can be sent again"
    with scenarios {
  with_server(() => {
    University { root, .. } = set_up_with_pages()
    rows = to_optics(["/a", "/b", "/c"])
    listed = preview_links(root, rows)
    keyed = root.with_header("idempotency-key", "import")
    reply = simulate(() => confirm_links(keyed, rows, listed.text_at("token")))

    found = rows.map(row => anonymous().get(row.from).status())
    expect found == [301, 301, 301] or (found == [404, 404, 404] and reply.end is not :status(200))

    expect confirm_links(keyed, rows, listed.text_at("token")).body == listed.body
    kill()
    start([])
    for row in rows { expect_redirect(row.from, row.to) }
  })
}

// For the next two tests, which find each route by themselves. A customer is a department.
fn set_up_department(name: Str) -> Customer {
  root = log_in("root")
  department = add_department(root, name)
  webmaster = add_staff(root, department, "{name}-webmaster", "webmaster")
  editor = add_staff(root, department, "{name}-editor", "editor")
  leaver = add_staff(root, department, "{name}-leaver", "webmaster")

  // An admin gives it a pattern that starts with /, so that departments' addresses can clash.
  own = `{"name":"NAME","department":"ID","fields":[{"name":"title"},{"name":"room"}],`
    + `"pattern":"/{title}"}`
  type_id =
    root.post("/_api/types", own.replace("NAME", name).replace("ID", department)).text_at("id")
  record =
    `{"type":"TYPE","parent":"ID","fields":{"title":"NAME","room":"1"}}`.replace("TYPE", type_id)
  id = editor.post("/_api/records", record.replace("NAME", name).replace("ID", department))
    .text_at("id")
  edits = `{"fields":{"title":"NAME lab","room":"2"}}`
  _ = editor.patch("/_api/records/{id}", edits.replace("NAME", name))
  _ = remove(editor, id)
  _ = restore(editor, id)
  _ = editor.get("/_api/records?department={department}")
  token = preview_pattern(webmaster, type_id, `{parent}/{title}`).text_at("token")
  _ = confirm_pattern(webmaster, type_id, `{parent}/{title}`, token)
  _ = editor.get("/{name}")
  _ = bring_in(webmaster, [link("/{name}/old.html", "/{name}")])
  coded = `{"name":"NAME annex","fields":{"code":"NAME","campus":"North"}}`.replace("NAME", name)
  annex = root.post("/_api/departments", coded).text_at("id")
  merge(root, annex, department)

  // This only works once, so it comes last, for the others to try first.
  nested = own.replace(`/{title}`, `{department}/{title}`)
  spare =
    webmaster.post("/_api/types", nested.replace("NAME", "{name}_spare").replace("ID", department))
  more = `{"add_fields":["code"],"add_parents":["self","ID"]}`.replace("ID", spare.text_at("id"))
  expect webmaster.patch("/_api/types/{type_id}", more).int_at("parents.size") == 3

  Customer {
    people: [webmaster, editor],
    staff: [root],
    staff_only: ["POST /_api/departments", "/_api/departments/:id/merge/*", "/_api/people/*"],
    refused: [(editor, "POST PATCH /_api/types/*"), (editor, "/_api/links/*")],
    leavers: [(leaver, root.new_request("DELETE", "/_api/people/{name}-leaver", ""))],
  }
}

fn with_department_fields(scene: fn()) {
  with_server(() => {
    more = `{"add_fields":["code","campus"]}`
    expect log_in("root").patch("/_api/types/department", more).status() == 200
    scene()
  })
}

test "no route lets one department change another's data" with scenarios {
  set_time_limit(5m)
  access_test.run(with_department_fields, set_up_department, [
    // Records and types are published, so they may be read across departments.
    :shared("GET /* except /_api/departments/*"),
    // Departments share one set of addresses, so a clash's number depends on the others'.
    :shared_reply("POST PATCH /_api/records/*"),
    :shared_table("book.next_numbers"),
    // One person may work for several departments.
    :shared_input("PUT /_api/departments/:id/staff/:name", "name"),
    // A row may name any published address, and its result says which record that leads to.
    :shared_input("POST /_api/links/*", "to"),
  ])
}

// This sends thousands of generated requests, and fails if one breaks a rule about the stored data,
// causes a panic or gets a 500.
test "no sequence of requests breaks a rule" (seed: request_search.Seed) with scenarios {
  set_time_limit(5m)
  request_search.run(with_department_fields, seed, set_up_department)
}
