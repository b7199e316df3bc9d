import ./campus

fn page_pattern(pattern: Str) -> Change { :set_pattern(NewPattern { type_name: "page", pattern }) }

// Previews the change and confirms it. Returns each move as "from to".
fn carry_out(edit state: State, change: Change) -> List<Text> {
  listed = preview(state, change)
  expect confirm(edit state, change, listed.token) == listed
  listed.moves.map(move => "{move.from} {move.to}")
}

test "a pattern change lists the records below its own, and the clashes that it causes" {
  var state = campus.new()
  campus.define(edit state, "note", `{parent}/{title}`)
  campus.add(edit state, "site", "art", "studio")
  campus.add(edit state, "page", "art", "people")
  campus.add(edit state, "page", "studio", "studio people", "People")
  campus.add(edit state, "page", "studio people", "ann")
  campus.add(edit state, "note", "ann", "cv")
  campus.add(edit state, "page", "studio", "gone")
  state.book.remove("gone", campus.notice)
  expect carry_out(edit state, page_pattern(`{department}/{title}`)) == [
    "/art/studio/people /art/people-2",
    "/art/studio/people/ann /art/ann",
    "/art/studio/people/ann/cv /art/ann/cv",
  ]

  expect state.book.resolve("/art/gone") == :unknown
  expect carry_out(edit state, page_pattern(`{department}/{title}`)).is_empty()
  expect carry_out(edit state, page_pattern(`{parent}/{title}`)).size == 3
  expect state.book.resolve("/art/ann/cv") == :moved("/art/studio/people/ann/cv")
}

test "the departments' own pattern can change" {
  var state = campus.new()
  campus.add(edit state, "page", "art", "clay")
  change: Change = :set_pattern(NewPattern { type_name: "department", pattern: `/d/{name}` })
  expect carry_out(edit state, change)
    == ["/art /d/art", "/art/clay /d/art/clay", "/physics /d/physics"]
  relative: Change =
    :set_pattern(NewPattern { type_name: "department", pattern: `{department}/{name}` })
  expect preview(state, relative) fails error.Error { status: 400, .. }
}

test "a token is for one change, even if another would move the same" {
  var state = campus.new()
  token = preview(state, page_pattern("/a")).token
  expect confirm(edit state, page_pattern("/b"), token) fails error.Error {
    code: "stale_preview",
    ..,
  }
}
