import server/saved_state
import ./campus
import ./state { admin_role }

fn book_of(steps: [(Str, Str)]) -> Book {
  var book = Book {}
  for (id, wanted) in steps { book.place(id, wanted) }
  book
}

test "each old address leads straight to the current one" {
  book = book_of([("r", "/a"), ("r", "/b"), ("r", "/c")])
  expect book.resolve("/a") == :moved("/c") and book.resolve("/b") == :moved("/c")
  expect book.resolve("/c") == :here("r") and book.resolve("/d") == :unknown
  expect book.all_addresses_of("r") == ["/a", "/b", "/c"]
}

test "the holder keeps an address, even one that it has left" {
  book = book_of([("r", "/a"), ("s", "/a"), ("r", "/b"), ("t", "/a"), ("s", "/a")])
  expect book.resolve("/a") == :moved("/b")
  expect book.address_of("s") == "/a-2" and book.address_of("t") == "/a-3"
}

test "a record can go back to its own address, numbered or not" {
  book = book_of([("r", "/a"), ("s", "/a"), ("r", "/b"), ("s", "/b"), ("s", "/a"), ("r", "/a")])
  expect book.address_of("r") == "/a" and book.address_of("s") == "/a-2"
}

test "an address that only looks numbered is skipped, and isn't mistaken for a number" {
  book = book_of([("r", "/a"), ("s", "/a-2"), ("t", "/a"), ("u", "/a-02"), ("u", "/a")])
  expect book.address_of("t") == "/a-3" and book.address_of("u") == "/a-4"
}

type Record = r | s | t | u
type Pick = Int where 0 <= it < 6
const wishes: List<Text> = ["/a", "/b", "/a-2", "/a-3", "/a-2-2", "/a-1"]

test "a record gets the first number that no other has had" (steps: List<(Record, Pick)>) {
  var book = Book {}, owners = Map<Text, Record>()
  for (record, pick) in steps {
    wanted = wishes[pick]
    var expected = copy wanted, number = 1
    while (owners.get(expected) else record) != record {
      number += 1
      expected = "{wanted}-{number}"
    }

    owners[expected] = record
    book.place(record.name, wanted)
    expect book.holding(record.name) == Holding { address: expected, number }
  }
}

// Returns whether the stored data's rules let an admin make this edit. These tests are here because
// only this module can edit the book's tables.
fn is_allowed(make_edit: fn(edit Book)) -> Bool {
  var before = campus.new()
  before.book.place("art", "/design")
  var after = copy before, tx = saved_state.fake_tx("root", Moment.epoch(), role: admin_role)
  make_edit(edit after.book)
  saved_state.run_rules(before, after, edit tx)
  tx.broken_rule is none
}

test "an old address can't be forgotten, or handed over without a merge" {
  expect not is_allowed(book => book.owners.remove("/art"))
  expect not is_allowed(book => book.owners.put("/art", "physics"))
  expect is_allowed(book => book.merge("art", "physics"))
}

test "a record can't sit at another's address, or leave its own leading nowhere" {
  expect not is_allowed(book => book.standings.put("physics", :live(Holding {
    address: "/art",
    number: 1,
  })))

  expect not is_allowed(book => book.standings.put("art", :merged("physics")))
  expect not is_allowed(book => book.standings.remove("art"))
}
