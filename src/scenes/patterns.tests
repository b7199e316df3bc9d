// Changing a type's pattern, and who may give it one that starts with a slash.
import server/scenarios { anonymous }
import ./helpers {
  University, add_page, change_pattern, confirm_pattern, expect_at, expect_redirect, expect_refusal,
  id_at, link_to, move, post_record, post_type, preview_pattern, remove, restore, set_field,
  set_up_with_pages, set_up_with_staff, with_server,
}

with scenarios

const pattern_advice: [Str] = [`{department}/`, `{parent}/`, "ask an admin"]

test "a pattern only changes by a preview that's still true" {
  with_server(() => {
    University { root, physed, physics, .. } = set_up_with_staff()
    optics = add_page(physed, physics, "Optics")
    expect root.patch("/_api/types/page", `{"add_fields":["code"]}`).status() == 200
    pattern = `/pages/{title}`
    expect preview_pattern(physed, "page", pattern).status() == 403
    expect preview_pattern(root, "page", `/{titel}`).status() == 400
    early = preview_pattern(root, "page", pattern)
    expect early.text_at("moves.0.from") == "/physics/optics"
      and early.text_at("moves.0.to") == "/pages/optics"
    expect anonymous().get("/pages/optics").status() == 404

    _ = add_page(physed, optics, "Lenses")
    stale = confirm_pattern(root, "page", pattern, early.text_at("token"))
    expect_refusal(stale, 409, "stale_preview")
    expect root.get("/_api/types/page").text_at("pattern") == `{parent}/{title}`
    expect_at("/physics/optics", optics)

    listed = preview_pattern(root, "page", pattern)
    expect listed.int_at("moves.size") == 2
    expect set_field(physed, optics, "code", "moves nothing").status() == 200
    expect confirm_pattern(physed, "page", pattern, listed.text_at("token")).status() == 403
    expect confirm_pattern(root, "page", pattern, listed.text_at("token")).body == listed.body
    expect_redirect("/physics/optics/lenses", "/pages/lenses")
  })
}

test "a pattern's words are shown as written, and spelled in an address as a title's are" {
  with_server(() => {
    University { root, .. } = set_up_with_pages()
    optics = id_at("/physics/optics")
    for (word, spelled) in [("études", "etudes"), ("straße", "strasse"), ("σπουδές", "σπουδέσ")] {
      pattern = `{department}/WORD/{title}`.replace("WORD", word)
      change_pattern(root, "page", pattern)
      expect root.get("/_api/types/page").text_at("pattern") == pattern
      expect_at(link_to("/physics/{spelled}/optics"), optics)
    }

    expect_redirect(link_to("/physics/σπουδές/optics"), link_to("/physics/σπουδέσ/optics"))
    for word in ["Études", "a b", "a.b", "l'art"] {
      pattern = `{department}/WORD/{title}`.replace("WORD", word)
      expect preview_pattern(root, "page", pattern).status() == 400
    }
  })
}

test "a webmaster can't define a type whose pattern starts with a slash" {
  with_server(() => {
    University { artweb, art, .. } = set_up_with_staff()
    types = artweb.get("/_api/types").body
    for pattern in [`/physics/{title}`, `/{title}`, `/art/{title}`] {
      expect_refusal(post_type(artweb, art, pattern), 403, "not_allowed", pattern_advice)
    }

    // Nor is there another way to spell one.
    for pattern in ["", ` /{title}`, `{title}`, `{department}/../{title}`, `{parent}//{title}`] {
      expect post_type(artweb, art, pattern).status() == 400
    }

    expect artweb.get("/_api/types").body == types
    defined = post_type(artweb, art, `{department}/notes/{title}`)
    expect defined.status() == 201
    added = post_record(artweb, defined.text_at("id"), art, "Admissions")
    expect_at("/art/notes/admissions", added.text_at("id"))
    expect anonymous().get("/physics/admissions").status() == 404
  })
}

test "a webmaster can't change to a pattern that starts with a slash, even with an admin's token" {
  with_server(() => {
    University { root, artweb, art, .. } = set_up_with_staff()
    id = post_type(artweb, art, `{department}/{title}`).text_at("id")
    open_day = post_record(artweb, id, art, "Open Day").text_at("id")
    pattern = `/events/{title}`
    expect_refusal(preview_pattern(artweb, id, pattern), 403, "not_allowed", pattern_advice)

    listed = preview_pattern(root, id, pattern)
    expect listed.int_at("moves.size") == 1
    expect listed.text_at("moves.0.from") == "/art/open-day"
    expect listed.text_at("moves.0.to") == "/events/open-day"
    token = listed.text_at("token")
    expect_refusal(confirm_pattern(artweb, id, pattern, token), 403, "not_allowed", pattern_advice)
    expect_at("/art/open-day", open_day)

    expect confirm_pattern(root, id, pattern, token).status() == 200
    expect_redirect("/art/open-day", "/events/open-day")
  })
}

test "a type keeps a pattern that starts with a slash, until its webmaster gives it up" {
  with_server(() => {
    University { root, artweb, art, .. } = set_up_with_staff()
    id = post_type(root, art, `/events/{title}`).text_at("id")
    event = post_record(artweb, id, art, "Open Day").text_at("id")
    expect_at("/events/open-day", event)
    expect set_field(artweb, event, "title", "Open Evening").status() == 200
    expect artweb.patch("/_api/types/{id}", `{"add_fields":["room"]}`).status() == 200
    expect artweb.patch("/_api/types/{id}", `{"add_parents":["self"]}`).status() == 200
    expect move(artweb, event, post_record(artweb, id, art, "Fair").text_at("id")).status() == 200
    expect remove(artweb, event).status() == 204
    expect restore(artweb, event).status() == 200
    expect_at("/events/open-evening", event)

    for pattern in [`/events/{room}/{title}`, `/events/{title}`] {
      expect_refusal(preview_pattern(artweb, id, pattern), 403, "not_allowed", pattern_advice)
    }

    change_pattern(artweb, id, `{department}/events/{title}`)
    expect_redirect("/events/open-day", "/art/events/open-evening")
    expect_redirect("/events/open-evening", "/art/events/open-evening")
    expect_at("/art/events/open-evening", event)
  })
}
