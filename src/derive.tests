// Other writers wait for a change, so its work has to stay in proportion to the number of records.
import tasks
import ./bulk_moves { NewPattern }
import ./campus
import ./content_types
import ./departments { Merger }

// A test counts CPU time in calls and loop passes, so this doesn't depend on the machine. The
// costliest change is a merge with its preview, at about 40us a record.
fn expect_quick(state: State, change: concurrent fn(edit State)) {
  limits = tasks.Limits { cpu: :total(60us * state.records.size()) }
  tasks.isolated(limits, f: () => {
    var draft = copy state
    change(edit draft)
  })
}

// With these patterns an address doesn't grow with its record's depth, so nothing limits that.
fn flat_campus() -> State {
  var state = campus.new()
  change_pattern(edit state, "page", `{department}/{title}`)
  campus.define(edit state, "course", `{department}/courses/{title}`)
  state
}

fn change_pattern(edit state: State, type_id: Str, pattern: Str) {
  _ = campus.carry_out(edit state, :set_pattern(NewPattern { type_id, pattern }))
}

test "a pattern change is quick for many records at the end of a long chain" {
  var state = flat_campus(), end = "art"
  for n in 0..1_000 {
    campus.add(edit state, "page", end, "page {n}")
    end = "page {n}"
  }

  for n in 0..1_000 { campus.add(edit state, "course", end, "course {n}") }
  expect_quick(state, draft => {
    change_pattern(edit draft, "course", `/{title}`)
    expect draft.book.resolve("/art/courses/course-999") == :moved("/course-999")
  })
}

// Each record of a chain is under the one before, those of a fan are side by side, and a comb is a
// chain with a leaf at each link.
type Form = chain | fan | comb

const layer_size = 1_600

// Adds a layer of records for each type, in its form, starting where the last one ended.
// Returns their ids, each after its parent's.
fn grow(edit state: State, top: Str, layers: [(Str, Form)], title: Str?) -> List<Text> {
  var ids = List<Text>(), parent: Text = top
  for (type_id, form) in layers {
    for n in 0..layer_size {
      id = "record {ids.size}"
      campus.add(edit state, type_id, parent, id, title)
      if form is :chain or (form is :comb and n % 2 == 1) { parent = id }
      ids.push(id)
    }
  }

  ids
}

test "whatever the tree's shape, and even if all its records clash, each change is quick" {
  set_time_limit(5m)
  var state = flat_campus()
  content_types.extend(edit state, "course", [], ["course"])
  campus.add(edit state, "site", "art", "studio")
  layers = [("page", each(Form.all)), ("course", each(Form.all))]
  ids = grow(edit state, "studio", layers, each<Str?>(none, "News"))

  expect_quick(state, draft => campus.set_field(edit draft, "art", "name", "Design"))
  expect_quick(state, draft => campus.move(edit draft, "studio", "physics"))
  merger = Merger { from: "art", into: "physics", name: "Both" }
  expect_quick(state, draft => _ = campus.carry_out(edit draft, :merge(merger)))
  for type_id in ["page", "course"] {
    expect_quick(state, draft => {
      change_pattern(edit draft, type_id, `/{title}`)
      expect draft.book.owners.size() == state.book.owners.size() + layer_size
    })
  }

  // Removed records stay in their trees.
  for id in ids.reversed() { campus.remove(edit state, id) }
  expect_quick(state, draft => change_pattern(edit draft, "course", `/{title}`))
}
