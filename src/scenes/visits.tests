// What a visitor gets for a path, however it is spelled.
import server/scenarios { anonymous }
import ./helpers {
  Title, University, add_department, add_page, expect_at, expect_redirect, link_to, log_in,
  post_record, post_type, remove, set_field, set_up_with_staff, with_server,
}

with scenarios

// The proofs in visits.stet start from the decoded path, so this covers the server's own steps.
fn expect_links_survive(first: Str, second: Str) {
  root = log_in("root")
  physics = add_department(root, "Physics")
  type_id = post_type(root, physics, `{parent}/{title}`).text_at("id")  // its title may be blank
  added = post_record(root, type_id, physics, first)
  (id, was) = (added.text_at("id"), link_to(added.text_at("address")))
  expect_at(was, id)

  now = link_to(set_field(root, id, "title", "new {second}").text_at("record.address"))
  expect_at(now, id)
  expect_redirect("{was}/?a=%20b", "{now}?a=%20b")
  expect_redirect("{was}/index.html", now)
  if was != now { expect_redirect(was, now) }

  expect remove(root, id).status() == 204
  for link in [was, now, "{was}/index.php"] {
    gone = anonymous().get(link)
    expect gone.status() == 410 and gone.header("cache-control").contains("no-cache")
  }
}

test "another spelling of an address redirects to it, with its query" {
  with_server(() => {
    root = log_in("root")
    _ = add_department(root, "Physics")
    expect_redirect("/Physics/?utm=1", "/physics?utm=1")
    expect anonymous().get("/physics/").header("cache-control").contains("no-cache")

    id = add_department(root, "Физика")
    expect_at("/{"физика".percent_encode()}", id)
    expect_redirect("/{"ФИЗИКА".percent_encode()}", "/{"физика".percent_encode()}")
  })
}

test "a link survives a rename, whatever the titles" (first: Title, second: Title) {
  with_server(() => expect_links_survive(first, second))
}

test "a link survives a rename, whatever the titles' script" {
  title = each("Straße", "İstanbul", "ΟΔΟΣ", "한국어", "हिन्दी", "𐐀𠀀", "a%2Fb\u{ff0f}..", "?", "")
  with_server(() => expect_links_survive(title, title))
}

test "a path that only looks like an address is never shown its record" {
  with_server(() => {
    University { physed, physics, .. } = set_up_with_staff()
    _ = add_page(physed, physics, "Optics")
    for path in ["/physics%2Foptics", "/art/../physics", "/physics%00", "/physics%FF"] {
      expect anonymous().get(path).status() == 400
    }

    for path in ["/physics%252Foptics", "/physics%20", "/physics/optic"] {
      reply = anonymous().get(path)
      expect reply.status() == 404 and reply.header("cache-control") == "no-store"
    }

    // The server library answers this one, before the address is looked up.
    doubled = anonymous().get("/physics//optics")
    expect doubled.status() == 308 and doubled.header("location") == "/physics/optics"
    expect doubled.header("cache-control") == "no-store"
  })
}
