// The address book: which record each address belongs to, for good, and where each record is now.
// It knows nothing of patterns or departments.
//
// An address leads to a record and never to another address, so redirects can't form a chain.
import json { Json }
import server/store

// `number` is 1 if the record has the address that it wanted, and else the number that was added.
pub data Holding { address: Text, number: Int }

// What a visitor is told about a record that has been removed.
pub data Notice is Json { removed_at: Moment, note: Text }

// `merged` has the id of the record that this one became part of.
pub type Standing = live(Holding) | removed(Notice) | merged(Text)

pub data OwnerIndexes { owner: store.Index<Text> }

pub OwnerIndexes is store.Indexes<Text, Text> {
  fn add_keys(edit self, _address: Text, id: Text) { @owner.add(id) }
}

pub type Book {
  // Every address that was ever used, with its record's id.
  pub readonly owners: store.Table<Text, Text, store.InMemory, OwnerIndexes> = store.Table(),
  pub readonly standings: store.Table<Text, Standing> = store.Table(),  // by record

  // For an address that records have clashed over, a number below which all are taken. It saves the
  // thousandth record that wants it from trying them all.
  next_numbers: store.Table<Text, Int> = store.Table(),
}

pub Book is store.Tables

pub fn Book.new() -> Book { Book {} }

pub fn Book.holding(self, id: Str) -> Holding? {
  match try @standings.get(id) {
    :live(holding) => some(holding)
    :removed(_) | :merged(_) => none
  }
}

pub fn Book.is_live(self, id: Str) -> Bool { @holding(id) is not none }

pub fn Book.address_of(self, id: Str) -> Text? { @holding(id)?.address }

// Every address that leads to this record, including its current one.
pub fn Book.all_addresses_of(self, id: Str) -> List<Text> {
  @owners.all_with_key(it => it.owner, id).keys()
}

// Makes a record live at the first of `wanted`, `wanted-2`, `wanted-3` and so on that isn't another
// record's. The address that it leaves stays its own.
pub fn Book.place(edit self, id: Str, wanted: Str) {
  holding = if @is_open_to(id, wanted) {
    Holding { address: wanted, number: 1 }
  } else {
    @numbered_holding(id, wanted)
  }

  if not @owners.has(holding.address) { @owners.insert(holding.address, id) }
  if holding.number >= @next_number(wanted) { @next_numbers.put(wanted, holding.number + 1) }
  if @holding(id) != holding { @standings.put(id, :live(holding)) }
}

fn Book.is_open_to(self, id: Str, address: Str) -> Bool {
  owner = @owners.get(address) else return true
  owner == id
}

fn Book.next_number(self, wanted: Str) -> Int { @next_numbers.get(wanted) else 2 }

fn Book.numbered_holding(self, id: Str, wanted: Str) -> Holding {
  // A number below the next one is taken, but it may be this record that took it.
  var number = @next_number(wanted)
  stem = "{wanted}-"
  for own in @owners.all_with_key(it => it.owner, id).with_prefix(stem).keys() {
    if own.trim_prefix(stem).to_int() is some(n) and 2 <= n < number and own == "{stem}{n}" {
      number = n
    }
  }

  loop {
    address = "{stem}{number}"
    if @is_open_to(id, address) { return Holding { address, number } }
    number += 1
  }
}

// The record keeps its addresses, which all lead to the notice until it's placed again.
pub fn Book.remove(edit self, id: Str, take notice: Notice) { @standings.put(id, :removed(notice)) }

// Gives all of one record's addresses to another. It's the only way that an address changes hands.
pub fn Book.merge(edit self, from: Str, into: Str) {
  for address in @all_addresses_of(from) { @owners.put(address, into) }
  @standings.put(from, :merged(into))
}

// `here` has the record's id, and `moved` its current address.
pub type Resolution = unknown | here(Text) | moved(Text) | removed(Notice)

pub fn Book.resolve(self, address: Str) -> Resolution {
  id = @owners.get(address) else return :unknown
  match @standings.get(id) else panic("an address's owner has a standing") {
    :live(holding) => if holding.address == address { :here(id) } else { :moved(holding.address) }
    :removed(notice) => :removed(notice)
    :merged(_) => panic("a merged record has no addresses")
  }
}

pub data Move is Json { record: Text, from: Text, to: Text }

// Lists each record whose address has become a redirect. `before` is a copy of this book from
// before the edits, and not one that was read separately.
pub fn Book.moves_since(self, before: Book) -> List<Move> {
  var moves = List<Move>()
  _ = @standings.all_changes(before.standings, (id, _, _) => {
    if before.address_of(id) is some(from) and @destination(id) is some(to) and from != to {
      moves.push(Move { record: id, from, to })
    }

    true
  })

  moves.sort_by(move => move.from[..])
  moves
}

fn Book.destination(self, id: Str) -> Text? {
  if @standings.get(id) is some(:merged(into)) { @address_of(into) } else { @address_of(id) }
}
