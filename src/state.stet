// The stored data, and the rules that it follows. Rows are kept in memory, and each change is
// synced to a log on disk before its response is sent.
import server/saved_state { Tx }
import server/store

// The name of a content type or of a field.
pub type Name = Text where is_name(it), "must be 1 to 64 of a-z, 0-9 and _, starting with a letter"

const name_bytes = ascii_set_where(c => c is 'a'..='z' | '0'..='9' | '_')

pub fn is_name(text: Str) -> Bool {
  1 <= text.size <= 64 and text[0] is 'a'..='z' and text.bytes.all(c => name_bytes.has(c))
}

pub data Field { name: Name, required: Bool = false }

pub data ContentType { fields: List<Field>, pattern: Text }

// A department is a record of this built-in type, so its address follows the same rules as any
// other record's.
pub const department_type = "department"

pub type State {
  pub types: store.Table<Text, ContentType> = store.Table(),  // by name
}

pub State is store.Tables

pub const database = saved_state.Database<State>.new()

pub fn State.add_built_in_type(edit self) {
  if @types.has(department_type) { return }
  fields = [Field { name: "name", required: true }]
  @types.insert(department_type, ContentType { fields, pattern: `/{name}` })
}

pub State is saved_state.Stored {
  keeps_members = true

  // This runs after every change, whichever route made it. If a rule is broken, nothing is saved.
  fn rules(before: State, after: State, edit tx: Tx) {
    // A new table won't compile until it's listed here. Give it a rule, or write `name: _`.
    State { types } = after

    types_stay = types.all_changes(before.types, (_, _, now) => now is not none)
    tx.guard_rule("a content type is never deleted", types_stay)
  }
}
