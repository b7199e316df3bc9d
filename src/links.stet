// Brings in a table of links from before the service. Each becomes an old address of its record.
import json { Json }
import ./access { Actor }
import ./addresses { Book }
import ./link_path
import ./preview_token
import ./state { admin_role, State }
import ./tree { Id }
import ./wishes

const max_link_bytes = 2_000

// A row of the table, as its sender wrote it.
pub data Row is Json { from: Text, to: Text }

// A row has the first of these that applies. One that would be new is taken if it would divert
// another record's visitors.
pub type Status = malformed | no_target | known | taken | not_allowed | new

// What becomes of a row. `from` is as it would be kept, and `address` is the record's current one.
pub data Outcome { status: Status, from: Text? = none, record: Text? = none, address: Text? = none }

pub Outcome is Json { writes_null = true }

// `token` stands for these rows with exactly these outcomes.
pub data ImportPreview is Json { links: List<Outcome>, token: Text }

spec fn Outcome.adds(self, path: Id, id: Id) -> Bool {
  @status is :new and @from == path and @record == id
}

// A new link is for a path that's free and a record that can have it, and its caller may add it.
spec fn Outcome.is_safe(self, state: State, by: Actor) -> Bool {
  if @status is :new {
    @from is some(path)
      and @record is some(id)
      and state.book.owners.row(path) is none
      and (state.book.reached_by(path) else id) == id
      and (if state.book.is_sound() { state.book.can_own(id) })
      and (by.role >= admin_role or access.is_own_link(state, by.id, path, id))
  }
}

pub fn preview(state: State, by: Actor, rows: [Row]) -> ImportPreview {
  claim result.links.size == rows.size
  claim every outcome in result.links { outcome.is_safe(state, by) }

  parsed = rows.map(row => ParsedRow { from: parse_from(row.from), to: link_path.parse(row.to) })
  var chains = Chains(parsed), outcomes = List<Outcome>()
  var given = Map<Text, Text>()  // the record that each new link so far is for
  for row in parsed {
    invariant if state.book.is_sound() { chains.has_real_targets(state.book) }

    from = row.from else {
      outcomes.push(Outcome { status: :malformed })
      continue
    }

    record = chains.follow(state.book, row.to) else {
      outcomes.push(Outcome { status: :no_target, from })
      continue
    }

    status: Status = match state.book.owners.get(from) else given.get(from) {
      some(owner) => if owner == record { :known } else { :taken }
      none if not access.may_add_link(state, by, from, record) => :not_allowed
      none => if would_divert(state.book, from, record) { :taken } else { :new }
    }

    if status is :new { given[from] = record }
    outcomes.push(Outcome { status, from, record, address: state.book.address_of(record) })
  }

  ImportPreview { token: preview_token.of(rows, outcomes), links: outcomes }
}

// A path that's nobody's address may still lead visitors to another record, by an index name.
fn would_divert(book: Book, path: Str, id: Str) -> Bool {
  book.owners.get(book.address_meant_by(path)) is some(owner) and owner != id
}

// Adds the links that a preview made now calls new, or fails unless that preview has this token.
pub fn confirm(edit state: State, by: Actor, rows: [Row], token: Str) -> ImportPreview {
  // It goes ahead just when a preview made now would give this token, and lists the same.
  claim if preview(old state, by, rows) returns shown {
    succeeds == (shown.token == token) and (fails or result == shown)
  }

  // It adds just the links that it calls new, each for the record that it lists, or does nothing.
  claim if fails { identical(state, old state) }
  claim if succeeds { has_added_just(state.book, (old state).book, result.links) }

  // It moves no record, and each address that there was leads where it did.
  claim identical(state.book.standings, (old state).book.standings)
  claim state.book.keeps_owners_of((old state).book)

  // Nor does it divert a path that only works by an index name.
  claim every path: Id {
    if (old state).book.reached_by(path) is some(id) { state.book.reached_by(path) == id }
  }

  // Nobody but an admin brings in a link outside their own department's paths.
  claim every path: Id {
    if (old state).book.owners.row(path) is none and state.book.owners.row(path) is some(id) {
      by.role >= admin_role or access.is_own_link(old state, by.id, path, id)
    }
  }

  claim if (old state).book.is_sound() { state.book.is_sound() }
  claim if (old state).is_valid() { state.is_valid() }

  listed = preview(state, by, rows)
  preview_token.check(token, listed.token, "list")

  for outcome in listed.links {
    invariant state.book.keeps_owners_of((old state).book)

    if outcome is Outcome { status: :new, from: some(from), record: some(record), .. } {
      state.book.add_link(record, from)
    }
  }

  prove if (old state).is_valid() { wishes.all_follow_patterns(state) }

  listed
}

spec fn has_added_just(book: Book, before: Book, outcomes: [Outcome]) -> Bool {
  every path: Id {
    every id: Id {
      (before.owners.row(path) is none and book.owners.row(path) == id)
        == any outcome in outcomes { outcome.adds(path, id) }
    }
  }
}

// A row's paths as addresses would spell them. Each is none if it's malformed.
data ParsedRow { from: Text?, to: Text? }

fn parse_from(written: Str) -> Text? {
  path = try link_path.parse(written)
  if path.size <= max_link_bytes { path } else { none }
}

// Finds where rows lead by way of each other. It follows each row only once, however many lead to
// it.
type Chains {
  unfollowed: Map<Text, Text?> = Map(),  // the `to` of the first row with each `from`
  targets: Map<Text, Text> = Map(),      // the record, for each followed row that led to one
}

spec fn Chains.has_real_targets(self, book: Book) -> Bool {
  every _, id in @targets { book.can_own(id) }
}

fn Chains.new(rows: [ParsedRow]) -> Chains {
  var chains = Chains {}
  for row in rows {
    if row.from is some(from) and not chains.unfollowed.has(from) {
      chains.unfollowed[from] = row.to
    }
  }

  chains
}

// Returns the id of the record that `to` leads to.
fn Chains.follow(edit self, book: Book, to: Text?) -> Text? {
  claim if book.is_sound() and (old self).has_real_targets(book) {
    @has_real_targets(book) and (if result is some(id) { book.can_own(id) })
  }

  var path = try to, passed = List<Text>()
  loop {
    if (book.owners.get(path) else @targets.get(path)) is some(record) {
      for from in passed { @targets[from] = record }
      return record
    }

    // A row that was already followed, and has no target, led nowhere or is part of a loop.
    next = try @unfollowed.swap_remove(path)
    passed.push(path)
    path = try next
  }
}
