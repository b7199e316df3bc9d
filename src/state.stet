// The stored data, and the rules that it follows. Rows are kept in memory, and each change is
// synced to a log on disk before its response is sent.
import server/saved_state { Tx }
import server/store
import ./addresses { Book }

// The name of a content type or of a field.
pub type Name = Text where is_name(it), "must be 1 to 64 of a-z, 0-9 and _, starting with a letter"

const name_bytes = ascii_set_where(c => c is 'a'..='z' | '0'..='9' | '_')

pub fn is_name(text: Str) -> Bool {
  1 <= text.size <= 64 and text[0] is 'a'..='z' and text.bytes.all(c => name_bytes.has(c))
}

pub data Field { name: Name, required: Bool = false }

pub data ContentType { fields: List<Field>, pattern: Text }

// A department is a record of this built-in type, so its address follows the same rules as any
// other record's.
pub const department_type = "department"

// Records form trees, whose roots are the departments. A department has no parent, and is its own
// `department`.
pub data Record { content_type: Text, parent: Text?, department: Text }

pub data RecordIndexes {
  content_type: store.Index<Text>,
  parent: store.Index<Text>,
  department: store.Index<Text>,
}

pub RecordIndexes is store.Indexes<Text, Record> {
  fn add_keys(edit self, _id: Text, record: Record) {
    @content_type.add(record.content_type)
    if record.parent is some(parent) { @parent.add(parent) }
    @department.add(record.department)
  }
}

pub type Values = Map<Text, Text>

// A record has a row under its id in `records`, in `values` and in the book's `standings`, for
// good. Its values are kept apart so that moving it doesn't save them again.
pub type State {
  pub records: store.Table<Text, Record, store.InMemory, RecordIndexes> = store.Table(),
  pub values: store.Table<Text, Values> = store.Table(),
  pub book: Book = Book(),
  pub types: store.Table<Text, ContentType> = store.Table(),  // by name
}

pub State is store.Tables

pub const database = saved_state.Database<State>.new()

// These two are for an id or a name that came from a stored row, and not from a caller.
pub fn State.record(self, id: Str) -> Record { @records.get(id) else panic("no record is deleted") }

pub fn State.content_type(self, name: Str) -> ContentType {
  @types.get(name) else panic("no content type is deleted")
}

pub fn State.add_built_in_type(edit self) {
  if @types.has(department_type) { return }
  fields = [Field { name: "name", required: true }]
  @types.insert(department_type, ContentType { fields, pattern: `/{name}` })
}

pub State is saved_state.Stored {
  keeps_members = true

  // This runs after every change, whichever route made it. If a rule is broken, nothing is saved.
  fn rules(before: State, after: State, edit tx: Tx) {
    // A new table won't compile until it's listed here. Give it a rule, or write `name: _`.
    State { types, records, values: _, book } = after

    has_standing = records.all_changes(before.records, (id, _, now) => {
      now is not none and book.standings.has(id)
    })

    tx.guard_rule("a record is never deleted, and is in the address book", has_standing)

    types_stay = types.all_changes(before.types, (_, _, now) => now is not none)
    tx.guard_rule("a content type is never deleted", types_stay)
  }
}
