// The address book: which record each address belongs to, for good, and where each record is now.
// It knows nothing of patterns or departments.
//
// An address leads to a record and never to another address, so redirects can't form a chain.
import json { Json }
import server/store
import ./index_names

// `number` is 1 if the record has the address that it wanted, and else the number that was added.
pub data Holding { address: Text, number: Int }

// What a visitor is told about a record that has been removed.
pub data Notice is Json { removed_at: Moment, note: Text }

// `merged` has the id of the record that this one became part of.
pub type Standing = live(Holding) | removed(Notice) | merged(Text)

pub data OwnerIndexes { owner: store.Index<Text> }

pub OwnerIndexes is store.Indexes<Text, Text> {
  fn add_keys(edit self, _address: Text, id: Text) { @owner.add(id) }
}

pub type Book {
  // Every address that was ever used or brought in, with its record's id.
  pub readonly owners: store.Table<Text, Text, store.InMemory, OwnerIndexes> = store.Table(),
  pub readonly standings: store.Table<Text, Standing> = store.Table(),  // by record

  // For an address that records have clashed over, a number below which all are taken. It saves the
  // thousandth record that wants it from trying them all.
  next_numbers: store.Table<Text, Int> = store.Table(),
}

pub Book is store.Tables

// A live record owns its address, so no two records have the same one. No address is a dead end,
// and a clash skips no number that's free.
pub spec fn Book.is_sound(self) -> Bool {
  @skips_no_free_number()
    and (every id: Text {
      if @standings.row(id) is some(:live(holding)) { @owners.row(holding.address) == id }
    })
    and every address: Text {
      if @owners.row(address) is some(id) { @standings.row(id) is some(:live(_) | :removed(_)) }
    }
}

pub spec fn Book.has_live(self, id: Str) -> Bool { @standings.row(id) is some(:live(_)) }

pub spec fn Book.can_own(self, id: Str) -> Bool {
  @standings.row(id) is some(:live(_) | :removed(_))
}

// Every number below a remembered one is taken.
spec fn Book.skips_no_free_number(self) -> Bool {
  every wanted: Text {
    if @next_numbers.row(wanted) is some(next) {
      next >= 2 and every number in 2..next { @owner_of_choice(wanted, number) is not none }
    }
  }
}

// A record's choices are `wanted`, `wanted-2`, `wanted-3` and so on.
pub spec fn numbered(wanted: Str, number: Int) -> Str {
  if number == 1 { wanted } else { "{wanted}-{number}" }
}

spec fn Book.owner_of_choice(self, wanted: Str, number: Int) -> Text? {
  address = numbered(wanted, number)
  if address.size <= Size.max_items() { @owners.row(address) } else { none }
}

// The record is at one of its choices, and each one before that is another record's.
pub spec fn Book.has_first_choice(self, id: Str, wanted: Str) -> Bool {
  @standings.row(id) is some(:live(holding))
    and holding.number >= 1
    and holding.address == numbered(wanted, holding.number)
    and every number in 1..holding.number {
      @owner_of_choice(wanted, number) is some(owner) and owner != id
    }
}

// Every address that `before` had is still the same record's.
pub spec fn Book.keeps_owners_of(self, before: Book) -> Bool {
  every address: Text {
    if before.owners.row(address) is some(owner) { @owners.row(address) == owner }
  }
}

// The record may have moved since `before`, but hasn't been removed, merged or brought back.
pub spec fn Book.has_same_fate(self, before: Book, id: Str) -> Bool {
  if before.has_live(id) { @has_live(id) } else { @standings.row(id) == before.standings.row(id) }
}

// No record has lost an address, and none has been removed, merged or brought back.
pub spec fn Book.has_only_moved(self, before: Book) -> Bool {
  @standings.has_same_origin(before.standings)
    and @keeps_owners_of(before)
    and every id: Text { @has_same_fate(before, id) }
}

pub fn Book.new() -> Book {
  claim result.is_sound()

  Book {}
}

pub fn Book.holding(self, id: Str) -> Holding? {
  match try @standings.get(id) {
    :live(holding) => some(holding)
    :removed(_) | :merged(_) => none
  }
}

pub fn Book.is_live(self, id: Str) -> Bool { @holding(id) is not none }

pub fn Book.is_merged(self, id: Str) -> Bool { @standings.get(id) is some(:merged(_)) }

pub fn Book.address_of(self, id: Str) -> Text? { @holding(id)?.address }

// Every address that leads to this record, including its current one.
pub fn Book.all_addresses_of(self, id: Str) -> List<Text> {
  @owners.all_with_key(it => it.owner, id).keys()
}

// Makes a record live at the first of `wanted`, `wanted-2`, `wanted-3` and so on that isn't another
// record's. The address that it leaves stays its own.
pub fn Book.place(edit self, id: Str, wanted: Str) {
  claim @address_of(id) is some(address) and @resolve(address) == :here(id)

  // It gets what it wanted unless that's another record's.
  claim (@address_of(id) == wanted) == (((old self).owners.row(wanted) else id) == id)

  // Otherwise it gets the first number that isn't, and takes no address besides.
  claim if (old self).is_sound() { @has_first_choice(id, wanted) }
  claim @address_of(id) is some(address) and @owners.differs_only_at((old self).owners, address)

  // No other record loses an address, or is moved.
  claim @keeps_owners_of(old self) and @standings.differs_only_at((old self).standings, id)
  claim if (old self).is_sound() { @is_sound() }

  holding = if @is_open_to(id, wanted) {
    Holding { address: wanted, number: 1 }
  } else {
    @numbered_holding(id, wanted)
  }

  if not @owners.has(holding.address) { @owners.insert(holding.address, id) }
  if holding.number >= @next_number(wanted) { @next_numbers.put(wanted, holding.number + 1) }
  if @holding(id) != holding { @standings.put(id, :live(holding)) }
}

fn Book.is_open_to(self, id: Str, address: Str) -> Bool {
  owner = @owners.get(address) else return true
  owner == id
}

fn Book.next_number(self, wanted: Str) -> Int { @next_numbers.get(wanted) else 2 }

fn Book.numbered_holding(self, id: Str, wanted: Str) -> Holding {
  claim @is_open_to(id, result.address)
  claim if @skips_no_free_number() {
    result.number >= 2
      and result.address == numbered(wanted, result.number)
      and every number in 2..result.number {
        @owner_of_choice(wanted, number) is some(owner) and owner != id
      }
  }

  // A number below the next one is taken, but it may be this record that took it.
  var number = @next_number(wanted)
  stem = "{wanted}-"
  owned = @owners.all_with_key(it => it.owner, id).with_prefix(stem).keys()
  prove every address: Text {
    if @owners.row(address) == id and address.starts_with(stem) { owned.has(address) }
  }

  for done, own in owned {
    invariant number <= @next_number(wanted) and (number >= 2 or number == @next_number(wanted))
    invariant every i in 0..done {
      every lower in 2..number { owned[i] != numbered(wanted, lower) }
    }

    prove every n in 2..number {
      if own == numbered(wanted, n) { own.trim_prefix(stem).to_int() == n }
    } by {
      int_reads_back(n, 0)
    }

    if own.trim_prefix(stem).to_int() is some(n) and 2 <= n < number and own == "{stem}{n}" {
      number = n
    }
  }

  prove every lower in 2..number { @owner_of_choice(wanted, lower) != id } by {
    prove if @owner_of_choice(wanted, lower) == id { owned.has(numbered(wanted, lower)) }
  }

  loop {
    invariant if @skips_no_free_number() {
      number >= 2 and every lower in 2..number {
        @owner_of_choice(wanted, lower) is some(owner) and owner != id
      }
    }

    address = "{stem}{number}"
    if @is_open_to(id, address) { return Holding { address, number } }
    number += 1
  }
}

// Gives a record an address that's free, as if it had once been there.
pub fn Book.add_link(edit self, id: Str, address: Str) {
  claim @owners.row(address) == id and @owners.differs_only_at((old self).owners, address)
  claim @keeps_owners_of(old self)
  claim if (old self).is_sound() and @can_own(id) { @is_sound() }

  @owners.insert(address, id)
}

// The record keeps its addresses, which all lead to the notice until it's placed again.
pub fn Book.remove(edit self, id: Str, take notice: Notice) {
  claim @standings.row(id) == :removed(old notice)
  claim @keeps_owners_of(old self) and @standings.differs_only_at((old self).standings, id)
  claim if (old self).is_sound() { @is_sound() }

  @standings.put(id, :removed(notice))
}

// Gives all of one record's addresses to another. It's the only way that an address changes hands.
pub fn Book.merge(edit self, from: Str, into: Str) {
  require from != into and @is_live(into)
  claim @standings.row(from) == :merged(into)
    and @standings.differs_only_at((old self).standings, from)
  claim if (old self).is_sound() { @is_sound() }
  claim every address: Text {
    @owners.row(address)
      == if (old self).owners.row(address) == from { into } else { (old self).owners.row(address) }
  }

  addresses = @all_addresses_of(from)
  for done, address in addresses {
    invariant every other: Text {
      @owners.row(other)
        == if addresses[..done].has(other) { into } else { (old self).owners.row(other) }
    }

    @owners.put(address, into)
  }

  @standings.put(from, :merged(into))
}

// The record that a path in its usual spelling leads visitors to.
pub spec fn Book.reached_by(self, path: Str) -> Text? {
  @owners.row(path) else @owners.row(try index_names.strip(path))
}

// Drops an index name from a path in its usual spelling, unless the whole path is an address, as a
// link that was brought in may be.
pub fn Book.address_meant_by(self, path: Str) -> Text {
  if index_names.strip(path) is some(shorter) and not @owners.has(path) { shorter } else { path }
}

// `here` has the record's id, and `moved` its current address.
pub type Resolution = unknown | here(Text) | moved(Text) | removed(Notice)

pub fn Book.resolve(self, address: Str) -> Resolution {
  claim (result is :unknown) == (@owners.row(address) is none)
  claim if result is :here(id) { @address_of(id) == address }

  // A redirect leads to the address's own record, and not to another redirect.
  claim if result is :moved(to) {
    @owners.row(address) is some(id) and @address_of(id) == to and to != address
  }

  claim if result is :removed(notice) {
    @owners.row(address) is some(id) and @standings.row(id) == :removed(notice)
  }

  id = @owners.get(address) else return :unknown
  match @standings.get(id) else panic("an address's owner has a standing") {
    :live(holding) => if holding.address == address { :here(id) } else { :moved(holding.address) }
    :removed(notice) => :removed(notice)
    :merged(_) => panic("a merged record has no addresses")
  }
}

pub data Move is Json { record: Text, from: Text, to: Text }

// A visitor to `move.from` got the record from `before`, and now gets a redirect to `move.to`.
pub spec fn Book.has_made(self, before: Book, move: Move) -> Bool {
  before.standings.row(move.record) is some(:live(was))
    and was.address == move.from
    and @owners.row(move.from) is some(owner)
    and @standings.row(owner) is some(:live(now))
    and now.address == move.to
    and move.to != move.from
}

pub spec fn Book.has_made_just(self, before: Book, moves: [Move]) -> Bool {
  every move: Move { moves.has(move) == @has_made(before, move) }
}

// This book is `before` after some edits, and each address is still its record's, or went with it
// in a merge.
pub spec fn Book.descends_from(self, before: Book) -> Bool {
  @standings.has_same_origin(before.standings) and every address: Text {
    if before.owners.row(address) is some(owner) {
      @owners.row(address)
        == if @standings.row(owner) is some(:merged(heir)) { heir } else { owner }
    }
  }
}

// Lists each record whose address has become a redirect. `before` is a copy of this book from
// before the edits, and not one that was read separately.
pub fn Book.moves_since(self, before: Book) -> List<Move> {
  claim if before.is_sound() and @descends_from(before) { @has_made_just(before, result) }

  var moves = List<Move>()
  _ = @standings.all_changes(before.standings, (id, _, _) => {
    invariant if before.is_sound() and @descends_from(before) {
      every move in moves { @has_made(before, move) }
    }

    if @move_since(before, id) is some(move) { moves.push(move) }
    true
  })

  // A proof can't follow which rows that closure was given, so this checks that none was missed.
  listed = Set<Text>.of(moves.map(move => move.record))
  is_complete = @standings.all_changes(before.standings, (id, _, _) => {
    listed.has(id) or @move_since(before, id) is none
  })

  if not is_complete { panic("every move is listed") }
  moves.sort_by(move => move.from[..])
  moves
}

fn Book.move_since(self, before: Book, id: Str) -> Move? {
  claim if before.is_sound() and @descends_from(before) {
    every move: Move {
      (result == move) == (move.record == id and @has_made(before, move))
    }
  }

  // What's listed is what a visitor to the old address will get.
  claim if result is some(move) and @owners.row(move.from) == id and @is_live(id) {
    before.address_of(id) == move.from and @resolve(move.from) == :moved(move.to)
  }

  // A record that's left out is where it was, unless it wasn't live or no longer is.
  claim if result is none and before.is_live(id) and @is_live(id) {
    @address_of(id) == before.address_of(id)
  }

  from = try before.address_of(id)
  heir = if @standings.get(id) is some(:merged(into)) { into } else { id }
  to = try @address_of(heir)
  if from == to { none } else { Move { record: id, from, to } }
}
