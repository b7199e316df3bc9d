// A small university for the tests that need no server. Each record's id is its first title.
import ./addresses { Move, Notice }
import ./bulk_moves
import ./content_types
import ./departments
import ./records
import ./state { ContentType, Field, FieldValue, Name, State, Values }

// It has the departments "physics" and "art", and the shared types "site" and "page".
pub fn new() -> State {
  var state = State {}
  state.add_built_in_type()
  for name in ["physics", "art"] { add_department(edit state, name, name) }
  define(edit state, "site", `{department}/{title}`)
  define(edit state, "page", `{parent}/{title}`)
  state
}

pub fn add_department(edit state: State, id: Str, name: Str) {
  departments.add(edit state, id, Map.of_pairs([("name", name)]))
}

pub fn define(edit state: State, name: Name, pattern: Str, department: Text? = none) {
  fields = [Field { name: "title", required: true }, Field { name: "code" }]
  var parents: List<Text> = ["department"]
  if name != "site" { parents += ["site", "page"] }
  content_types.add(edit state, name, ContentType { name, department, fields, parents, pattern })
}

pub fn titled(title: Str) -> Values { Map.of_pairs([("title", title)]) }

pub fn add(edit state: State, type_id: Str, parent: Str, id: Str, title: Str? = none) {
  records.add(edit state, id, type_id, parent, titled(title else id))
}

pub fn set_field(edit state: State, id: Str, field: Str, value: Str?) {
  var changes = Map<Text, FieldValue?>()
  changes[field] = value
  records.update(edit state, id, changes, none)
}

pub fn move(edit state: State, id: Str, parent: Str) {
  records.update(edit state, id, Map(), parent)
}

pub const notice = Notice { removed_at: Moment.epoch(), note: "closed" }

pub fn remove(edit state: State, id: Str) {
  records.remove_or_correct_note(edit state, id, notice.note, notice.removed_at)
}

// Previews the change and confirms it. Both have to list the same moves, which it returns.
pub fn carry_out(edit state: State, change: bulk_moves.Change) -> List<Move> {
  listed = bulk_moves.preview(state, change)
  made = bulk_moves.confirm(edit state, change, listed.token)
  expect made == listed
  made.moves
}
