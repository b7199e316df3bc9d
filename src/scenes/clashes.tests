// Which record gets an address that several come to want in one change.
import server/scenarios { TestClient }
import ./helpers {
  University, add_page, expect_at, expect_pattern_moves, move, post_record, set_up_with_staff,
  with_server,
}

with scenarios

// Adds a site that pages can be under, so that they have a record of another type above them.
fn add_laser_lab(admin: TestClient, department: Str) -> Text {
  site = `{"name":"site","fields":[{"name":"title"}],"pattern":"{parent}/{title}"}`
  expect admin.post("/_api/types", site).status() == 201
  expect admin.patch("/_api/types/page", `{"add_parents":["site"]}`).status() == 200
  post_record(admin, "site", department, "Laser Lab").text_at("id")
}

test "a pattern change gives the plain address to the higher page" {
  with_server(() => {
    University { root, physics, .. } = set_up_with_staff()
    lab = add_laser_lab(root, physics)
    for parent in [lab, physics] { _ = add_page(root, parent, "Contact") }
    expect_pattern_moves(root, `{department}/pages/{title}`, [
      ("/physics/contact", "/physics/pages/contact"),
      ("/physics/laser-lab/contact", "/physics/pages/contact-2"),
    ])
  })
}

test "a higher page goes first even if it has a number from an earlier clash" {
  with_server(() => {
    University { root, physics, .. } = set_up_with_staff()
    lab = add_laser_lab(root, physics)
    for parent in [lab, physics, physics] { _ = add_page(root, parent, "Contact") }
    expect_pattern_moves(root, `{department}/pages/{title}`, [
      ("/physics/contact", "/physics/pages/contact"),
      ("/physics/contact-2", "/physics/pages/contact-2"),
      ("/physics/laser-lab/contact", "/physics/pages/contact-3"),
    ])
  })
}

test "of two equally high pages the older goes first, whatever types are above them" {
  with_server(() => {
    University { root, physics, .. } = set_up_with_staff()
    lab = add_laser_lab(root, physics)
    people = add_page(root, physics, "People")
    for parent in [people, lab] { _ = add_page(root, parent, "Contact") }
    expect_pattern_moves(root, `{department}/pages/{title}`, [
      ("/physics/laser-lab/contact", "/physics/pages/contact-2"),
      ("/physics/people", "/physics/pages/people"),
      ("/physics/people/contact", "/physics/pages/contact"),
    ])
  })
}

test "a higher page goes first even if it's in another department" {
  with_server(() => {
    University { root, physics, art, .. } = set_up_with_staff()
    lab = add_laser_lab(root, physics)
    _ = add_page(root, lab, "Contact")
    _ = add_page(root, art, "Contact")
    expect_pattern_moves(root, `/pages/{title}`, [
      ("/art/contact", "/pages/contact"),
      ("/physics/laser-lab/contact", "/pages/contact-2"),
    ])
  })
}

test "a higher page doesn't get an address that a lower one used to have" {
  with_server(() => {
    University { root, physics, .. } = set_up_with_staff()
    lab = add_laser_lab(root, physics)
    expect move(root, add_page(root, physics, "Contact"), lab).status() == 200
    higher = add_page(root, physics, "Contact")
    expect_pattern_moves(root, `{department}/{title}`, [
      ("/physics/laser-lab/contact", "/physics/contact"),
    ])

    expect_at("/physics/contact-2", higher)
  })
}
