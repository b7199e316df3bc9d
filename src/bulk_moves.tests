import error
import ./campus { carry_out }
import ./records
import ./state { Role }

fn page_pattern(pattern: Str) -> Change { :set_pattern(NewPattern { type_id: "page", pattern }) }

fn paths_of(moves: [Move]) -> List<Text> { moves.map(move => "{move.from} {move.to}") }

test "a pattern change lists the records below its own, and the clashes that it causes" {
  var state = campus.new()
  campus.define(edit state, "note", `{parent}/{title}`)
  campus.add(edit state, "site", "art", "studio")
  campus.add(edit state, "page", "art", "people")
  campus.add(edit state, "page", "studio", "studio people", "People")
  campus.add(edit state, "page", "studio people", "ann")
  campus.add(edit state, "note", "ann", "cv")
  campus.add(edit state, "page", "studio", "gone")
  state.book.remove("gone", campus.notice)
  expect paths_of(carry_out(edit state, page_pattern(`{department}/{title}`))) == [
    "/art/studio/people /art/people-2",
    "/art/studio/people/ann /art/ann",
    "/art/studio/people/ann/cv /art/ann/cv",
  ]

  expect state.book.resolve("/art/gone") == :unknown
  expect carry_out(edit state, page_pattern(`{department}/{title}`)).is_empty()
  expect carry_out(edit state, page_pattern(`{parent}/{title}`)).size == 3
  expect state.book.resolve("/art/ann/cv") == :moved("/art/studio/people/ann/cv")
}

test "the departments' own pattern can change" {
  var state = campus.new()
  campus.add(edit state, "page", "art", "clay")
  change: Change = :set_pattern(NewPattern { type_id: "department", pattern: `/d/{name}` })
  expect paths_of(carry_out(edit state, change))
    == ["/art /d/art", "/art/clay /d/art/clay", "/physics /d/physics"]
  relative: Change =
    :set_pattern(NewPattern { type_id: "department", pattern: `{department}/{name}` })
  expect preview(state, relative) fails error.Error { status: 400, .. }
}

test "a token is for one change, even if another would move the same" {
  var state = campus.new()
  token = preview(state, page_pattern("/a")).token
  expect confirm(edit state, page_pattern("/b"), token) fails error.Error {
    code: "stale_preview",
    ..,
  }
}

test "a token stands for each part of each move" {
  (change, first) = (page_pattern("/a"), Move { record: "r", from: "/r", to: "/a" })
  last = Move { record: "s", from: "/s", to: "/a-2" }
  other =
    each(Move { ..last, record: "t" }, Move { ..last, from: "/t" }, Move { ..last, to: "/a-3" })
  token = preview_token.of([change], [first, last])
  expect token != preview_token.of([change], [first, other])
  expect token != preview_token.of([change], [first])
  expect preview_token.of([change], [last, first]) != preview_token.of([change], [other, first])
}

// A caller may preview on one build, and confirm on the next.
test "a change's token, and the refusal of another, are the same in every build" {
  var state = campus.new()
  campus.add(edit state, "page", "art", "clay")
  change = page_pattern(`/{title}`)
  token = preview(state, change).token
  expect token == "bc74d218f8fdb61a617e39a6728f94ea62a0682fcbe49eb5aac07bb27f18b26f"
  expect confirm(edit state, change, "another") fails e
    and e.public_message() == "that isn't this change's current preview"
}

fn merging(from: Str, into: Str, name: Str? = none) -> Change {
  :merge(Merger { from, into, name })
}

// Art's Light is older than Physics's.
fn with_light_in_both() -> State {
  var state = campus.new()
  campus.add(edit state, "page", "art", "a", "Light")
  campus.add(edit state, "page", "physics", "b", "Light")
  state
}

test "in a merge, the holder keeps its address and the newcomer gets a number" {
  var state = with_light_in_both()
  expect paths_of(carry_out(edit state, merging("art", "physics")))
    == ["/art /physics", "/art/light /physics/light-2"]
  expect state.book.resolve("/physics/light") == :here("b")
  expect state.record("a").department == "physics"
}

test "a merge can give a new name, and each address moves only once" {
  var state = with_light_in_both()
  expect paths_of(carry_out(edit state, merging("art", "physics", "Both")))
    == ["/art /both", "/art/light /both/light-2", "/physics /both", "/physics/light /both/light"]

  expect state.book.owners.size() == 7
}

test "in a merge, the remaining department's page chooses before a higher newcomer" {
  var state = campus.new()
  _ = carry_out(edit state, page_pattern(`{department}/{title}`))
  campus.add(edit state, "page", "art", "a", "Contact")
  campus.add(edit state, "site", "physics", "lab")
  campus.add(edit state, "page", "lab", "b", "Contact")
  _ = carry_out(edit state, merging("art", "physics", "Both"))
  expect state.book.address_of("b") == "/both/contact"
  expect state.book.address_of("a") == "/both/contact-2"
}

test "a merge can take the name and address of the department that ends" {
  var state = with_light_in_both()
  expect paths_of(carry_out(edit state, merging("art", "physics", "Art")))
    == ["/physics /art", "/physics/light /art/light-2"]
  expect state.book.resolve("/art") == :here("physics")
  expect state.book.resolve("/art/light") == :here("a")
}

test "after two merges and a rename, the first address is still one redirect away" {
  var state = with_light_in_both()
  campus.add_department(edit state, "law", "Law")
  _ = carry_out(edit state, merging("art", "physics"))
  _ = carry_out(edit state, merging("physics", "law"))
  campus.set_field(edit state, "law", "name", "All")
  expect state.book.resolve("/art") == :moved("/all")
  expect state.book.resolve("/art/light") == :moved("/all/light-2")
}

test "a merge brings types, staff and removed records along" {
  var state = campus.new()
  campus.define(edit state, "kiln", `{parent}/kiln`, "art")
  campus.add(edit state, "kiln", "art", "big")
  campus.remove(edit state, "big")
  for (member, in_art, in_physics) in [
    ("ann", Role.editor, Role.webmaster),
    ("bo", :webmaster, :editor),
  ] {
    state.seats.put(("art", member), in_art)
    state.seats.put(("physics", member), in_physics)
  }

  state.seats.put(("art", "cy"), :editor)
  expect paths_of(carry_out(edit state, merging("art", "physics"))) == ["/art /physics"]
  expect state.seats.all().values() == [:webmaster, :webmaster, :editor]
  expect state.seats.count_under("physics") == 3
  records.restore(edit state, "big")
  expect state.book.resolve("/art/kiln") == :moved("/physics/kiln")
}

test "only two open departments can merge" {
  var state = with_light_in_both()
  expect preview(state, merging("art", "art")) fails error.Error { code: "cycle", .. }
  expect preview(
    state,
    each(merging("a", "art"), merging("art", "b"), merging("art", "x")),
  ) fails error.Error { status: 404, .. }
  _ = carry_out(edit state, merging("art", "physics"))
  expect preview(
    state,
    each(merging("art", "physics"), merging("physics", "art")),
  ) fails error.Error { code: "not_live", .. }
  expect records.restore(edit state, "art") fails error.Error { code: "not_removed", .. }
}
