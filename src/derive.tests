// Other writers wait for a change, so its work has to stay in proportion to the number of records.
import tasks
import ./campus
import ./previews { NewPattern }

// A test counts CPU time in calls and loop passes, so this doesn't depend on the machine.
fn expect_quick(state: State, change: concurrent fn(edit State)) {
  limits = tasks.Limits { cpu: :total(60us * state.records.size()) }
  tasks.isolated(limits, f: () => {
    var draft = copy state
    change(edit draft)
  })
}

// With these patterns an address doesn't grow with its record's depth, so nothing limits that.
fn flat_campus() -> State {
  var state = campus.new()
  change_pattern(edit state, "page", `{department}/{title}`)
  campus.define(edit state, "course", `{department}/courses/{title}`)
  state
}

fn change_pattern(edit state: State, type_id: Str, pattern: Str) {
  carry_out(edit state, :set_pattern(NewPattern { type_id, pattern }))
}

fn carry_out(edit state: State, change: previews.Change) {
  token = previews.preview(state, change).token
  _ = previews.confirm(edit state, change, token)
}

test "a pattern change is quick for many records at the end of a long chain" {
  var state = flat_campus(), end = "art"
  for n in 0..1_000 {
    campus.add(edit state, "page", end, "page {n}")
    end = "page {n}"
  }

  for n in 0..1_000 { campus.add(edit state, "course", end, "course {n}") }
  expect_quick(state, draft => {
    change_pattern(edit draft, "course", `/{title}`)
    expect draft.book.resolve("/art/courses/course-999") == :moved("/course-999")
  })
}
