// The stored data, and the rules that it follows. Rows are kept in memory, and each change is
// synced to a log on disk before its response is sent.
import server/saved_state { Tx }
import server/store
import ./addresses { Book }
import ./state_rules
import ./tree
import ./wishes

// The name of a content type or of a field.
pub type Name = Text where is_name(it), "must be 1 to 64 of a-z, 0-9 and _, starting with a letter"

const name_bytes = ascii_set_where(c => c is 'a'..='z' | '0'..='9' | '_')

pub fn is_name(text: Str) -> Bool {
  1 <= text.size <= 64 and text[0] is 'a'..='z' and text.bytes.all(c => name_bytes.has(c))
}

pub data Field { name: Name, required: Bool = false }

// A shared type's id is its name. A department's type has a generated id, so that departments can't
// take names from each other, and keep their own when they merge.
pub data ContentType {
  name: Name,
  department: Text?,  // the one that may use it, or none if every department may
  fields: List<Field>,
  parents: List<Text>,  // the ids of the types that its records may be under
  pattern: Text,
}

pub fn ContentType.is_usable_in(self, department: Str) -> Bool {
  @department is none or @department == department
}

pub fn ContentType.has_field(self, name: Str) -> Bool { @fields.any(field => field.name == name) }

// A department is a record of this built-in type, so its address follows the same rules as any
// other record's.
pub const department_type = "department"

// Records form trees, whose roots are the departments. A department has no parent, and is its own
// `department`.
pub data Record { content_type: Text, parent: Text?, department: Text }

pub data RecordIndexes {
  content_type: store.Index<Text>,
  parent: store.Index<Text>,
  department: store.Index<Text>,
}

pub RecordIndexes is store.Indexes<Text, Record> {
  fn add_keys(edit self, _id: Text, record: Record) {
    @content_type.add(record.content_type)
    if record.parent is some(parent) { @parent.add(parent) }
    @department.add(record.department)
  }
}

pub type Role = editor | webmaster

pub data SeatIndexes { member: store.Index<Text> }

pub SeatIndexes is store.Indexes<(Text, Text), Role> {
  fn add_keys(edit self, seat: (Text, Text), _role: Role) { @member.add(seat.1) }
}

// The role that server/members gives the admin who is named in the settings.
pub const admin_role = 1

pub type FieldValue = Text where it.size <= 65_536
pub type Values = Map<Text, FieldValue>

// A record has a row under its id in `records`, in `values` and in the book's `standings`, for
// good. Its values are kept apart so that moving it doesn't save them again.
pub type State {
  pub records: store.Table<Text, Record, store.InMemory, RecordIndexes> = store.Table(),
  pub values: store.Table<Text, Values> = store.Table(),
  pub book: Book = Book(),
  pub types: store.Table<Text, ContentType> = store.Table(),

  // Each department's staff, by department and member.
  pub seats: store.Table<(Text, Text), Role, store.InMemory, SeatIndexes> = store.Table(),
}

pub State is store.Tables

// What every change is proved to keep true.
pub spec fn State.is_valid(self) -> Bool {
  @book.is_sound()
    and tree.is_forest(@records)
    and tree.has_live_parents(@records, @book)
    and wishes.all_follow_patterns(self)
}

pub proof fn a_new_state_is_valid() { claim State {}.is_valid() }

pub const database = saved_state.Database<State>.new()

// These two are for an id that came from a stored row, and not from a caller.
pub fn State.record(self, id: Str) -> Record { @records.get(id) else panic("no record is deleted") }

pub fn State.content_type(self, id: Str) -> ContentType {
  @types.get(id) else panic("no content type is deleted")
}

pub fn State.children(self, id: Str) -> List<Text> {
  claim every child: Text { result.has(child) == (tree.parent_of(@records, child) == id) }

  @records.all_with_key(it => it.parent, id).keys()
}

pub fn State.add_built_in_type(edit self) {
  claim if (old self).is_valid() { @is_valid() }

  if @types.has(department_type) { return }
  fields = [Field { name: "name", required: true }]
  @types.insert(department_type, ContentType {
    name: department_type,
    department: none,
    fields,
    parents: [],
    pattern: `/{name}`,
  })
}

// The library calls this as the member who has been removed.
pub fn State.remove_member(edit self, edit tx: Tx, _member_id: Str) {
  for seat in @seats.all_with_key(it => it.member, tx.user_id).keys() { @seats.remove(seat) }
}

pub State is saved_state.Stored {
  keeps_members = true

  // This runs after every change, whichever route made it. If a rule is broken, nothing is saved.
  fn rules(before: State, after: State, edit tx: Tx) {
    // A new table won't compile until it's listed here, so that it isn't left without a rule.
    State { records, values: _, book, types: _, seats: _ } = after

    state_rules.guard_data(before, after, edit tx)
    state_rules.guard_access(before, after, edit tx)

    // These are proved of every route, and so have to be written here.
    stays_owned = book.owners.all_changes(before.book.owners, (_, was, now) => match (was, now) {
      (_, none) => false
      (none, some(_)) => true
      (some(owner), some(heir)) => book.standings.get(owner) == :merged(heir)
    })

    kept_owners = tx.keeps_rule("an address only changes hands in a merge", stays_owned)
    proved require kept_owners

    kept_merges = tx.keeps_rule(
      "only an open department is merged, into another, and for good",
      state_rules.merges_only_departments(before, after),
    )

    proved require kept_merges

    // Otherwise a page could be made a department, and then be merged.
    keeps_kind = records.all_changes(before.records, (_, was, now) => match (was, now) {
      (_, none) => false
      (none, some(_)) => true
      (some(a), some(b)) =>
        a.content_type == b.content_type and (a.parent is none) == (b.parent is none)
    })

    kept_kinds =
      tx.keeps_rule("a record keeps its type, and is a department for good or never", keeps_kind)
    proved require kept_kinds

    kept_patterns = tx.keeps_rule(
      "only an admin gives a type a pattern that starts with /",
      tx.role >= admin_role or state_rules.gives_no_root_pattern(before, after),
    )

    proved require kept_patterns
    if not tx.skips_proof {
      proved require if before.book.is_sound() { book.is_sound() }

      // As a proof-only value, this may suppose that parsing and filling in a pattern return.
      stays_valid: ProofOnly<Bool> = proof_only(if before.is_valid() { after.is_valid() })
      proved require stays_valid
    }
  }
}
