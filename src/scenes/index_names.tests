// Visits that add an index name to an address, and imports of paths that end in one.
import tasks
import server/scenarios { anonymous, kill, start, stored_rows }
import ./helpers {
  University, add_page, add_staff, bring_in, confirm_links, expect_at, expect_note, expect_redirect,
  expect_refusal, id_at, link, merge, outcomes_in, post_page, preview_links, remove, restore,
  set_field, set_up_departments, set_up_with_pages, set_up_with_staff, statuses_in, to_optics,
  with_server,
}

with scenarios

test "an index name after an address redirects to it, and saves nothing" {
  with_server(() => {
    University { root, .. } = set_up_with_pages()
    optics = id_at("/physics/optics")
    saved = stored_rows()
    for path in [
      "/physics/optics/index.html", "/physics/optics/index.htm", "/physics/optics/index.php",
      "/Physics/Optics/INDEX.HTML/", "/physics/optics/index%2Ehtml",
    ] {
      expect_redirect(path, "/physics/optics")
      expect anonymous().get(path).header("cache-control") == "no-cache"
    }

    expect_redirect("/physics/index.php?week=2", "/physics?week=2")
    expect stored_rows() == saved
    expect root.get("/_api/records/{optics}/addresses").json_at("items") == `["/physics/optics"]`
  })
}

test "an index name only counts as the whole last segment, straight after an address" {
  with_server(() => {
    _ = set_up_with_pages()
    for path in [
      "/index.html", "/physics/nowhere/index.html", "/physics/index.html/index.html",
      "/physics/index.html/optics", "/physics/opticsindex.html", "/physics/optics.html",
      "/physics/index.asp", "/physics/index", "/physics/index.php/index.html",
      "/physics/index%252Ehtml", "/_health/index.html",
    ] {
      expect anonymous().get(path).status() == 404
    }

    doubled = anonymous().get("/physics//index.html")
    expect doubled.status() == 308 and doubled.header("location") == "/physics/index.html"
  })
}

test "an index name after an old address is one redirect from its record" {
  with_server(() => {
    University { root, physics, .. } = set_up_with_staff()
    optics = add_page(root, physics, "Optics")
    _ = set_field(root, optics, "title", "Lasers")
    expect set_field(root, physics, "name", "Science").int_at("moves.size") == 2
    expect_redirect("/physics/optics/index.html", "/science/lasers")
    expect_redirect("/physics/lasers/index.html", "/science/lasers")
    expect_at("/science/lasers", optics)
  })
}

test "an index name gives a removed record's notice, until it's restored" {
  with_server(() => {
    University { root, .. } = set_up_with_pages()
    optics = id_at("/physics/optics")
    expect remove(root, optics, "?note=Ended").status() == 204
    expect_note("/physics/optics/index.html", "Ended")
    expect anonymous().get("/physics/optics/index.html").header("cache-control") == "no-cache"

    expect restore(root, optics).status() == 200
    expect_redirect("/physics/optics/index.html", "/physics/optics")
  })
}

test "an index name works after a link, and follows it through a merge" {
  with_server(() => {
    University { root, physics, art, .. } = set_up_with_pages()
    _ = bring_in(root, [link("/dept/art/", "/art")])
    expect_redirect("/dept/art/index.html", "/art")

    merge(root, art, physics)
    kill()
    start([])
    expect_redirect("/dept/art/index.html", "/physics")
  })
}

test "a page that's called Index is an ordinary page" {
  with_server(() => {
    University { root, physics, .. } = set_up_with_pages()
    expect_at("/physics/index", add_page(root, physics, "Index"))
    expect_at("/physics/index-html", add_page(root, physics, "index.html"))
    expect_redirect("/physics/index.html", "/physics")
    expect_redirect("/physics/index/index.html", "/physics/index")
  })
}

test "an import drops no index name from either path" {
  with_server(() => {
    made = bring_in(set_up_with_pages().root, [
      link("/x", "/physics/optics/index.html"),
      link("/old/index.html", "/physics/optics"),
      link("/physics/staff/index.html", "/physics/staff"),
    ])

    expect outcomes_in(made).map(it => (it.status, it.from))
      == [(:no_target, "/x"), (:new, "/old/index.html"), (:new, "/physics/staff/index.html")]
    for path in ["/old", "/old/index.php"] { expect anonymous().get(path).status() == 404 }
  })
}

test "a link that ends in an index name keeps its record, whoever gets the path before it" {
  with_server(() => {
    University { root, physics, .. } = set_up_with_pages()
    optics = id_at("/physics/optics")
    _ = bring_in(root, to_optics(["/physics/news/index.html"]))
    expect_at("/physics/news", add_page(root, physics, "News"))
    for end in ["index.html", "INDEX.HTML/", "index.html/index.php"] {
      expect_redirect("/physics/news/{end}", "/physics/optics")
    }

    expect_redirect("/physics/news/index.htm", "/physics/news")
    expect remove(root, optics).status() == 204
    expect anonymous().get("/physics/news/index.html").status() == 410
  })
}

test "an import can't divert an index name, even one that began to work after its preview" {
  with_server(() => {
    University { root, physics, .. } = set_up_with_pages()
    rows = to_optics(["/physics/news/index.html"])
    early = preview_links(root, rows)
    expect statuses_in(early) == [:new]
    _ = add_page(root, physics, "News")
    expect_refusal(confirm_links(root, rows, early.text_at("token")), 409, "stale_preview")
    expect statuses_in(bring_in(root, rows)) == [:taken]
    expect_redirect("/physics/news/index.html", "/physics/news")
  })
}

test "a visitor who races with an import and a new record is never sent to two records" {
  with_server(() => {
    (root, physics, _) = set_up_departments()
    physweb = add_staff(root, physics, "physweb", "webmaster")
    physed = add_staff(root, physics, "physed", "editor")
    _ = add_page(root, physics, "Optics")
    path = "/physics/news/index.html"
    rows = to_optics([path])
    token = preview_links(physweb, rows).text_at("token")
    replies = simulate(only: [], () => tasks.map_index(3, i => match i {
      0 => confirm_links(physweb, rows, token)
      1 => post_page(physed, physics, "News")
      else => anonymous().get(path)
    }))

    to = anonymous().get(path).header("location")
    expect (replies[0].status(), to) is (200, "/physics/optics") | (409, "/physics/news")
    expect replies[1].text_at("address") == "/physics/news"
    expect replies[2].status() == 404 or replies[2].header("location") == to
  })
}
