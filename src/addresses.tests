import ./rule_checks { is_allowed }

fn book_of(steps: [(Str, Str)]) -> Book {
  var book = Book {}
  for (id, wanted) in steps { book.place(id, wanted) }
  book
}

test "each old address leads straight to the current one" {
  book = book_of([("r", "/a"), ("r", "/b"), ("r", "/c")])
  expect book.resolve("/a") == :moved("/c") and book.resolve("/b") == :moved("/c")
  expect book.resolve("/c") == :here("r") and book.resolve("/d") == :unknown
  expect book.all_addresses_of("r") == ["/a", "/b", "/c"]
}

test "the holder keeps an address, even one that it has left" {
  book = book_of([("r", "/a"), ("s", "/a"), ("r", "/b"), ("t", "/a"), ("s", "/a")])
  expect book.resolve("/a") == :moved("/b")
  expect book.address_of("s") == "/a-2" and book.address_of("t") == "/a-3"
}

test "a record can go back to its own address, numbered or not" {
  book = book_of([("r", "/a"), ("s", "/a"), ("r", "/b"), ("s", "/b"), ("s", "/a"), ("r", "/a")])
  expect book.address_of("r") == "/a" and book.address_of("s") == "/a-2"
}

test "an address that only looks numbered is skipped, and isn't mistaken for a number" {
  book = book_of([("r", "/a"), ("s", "/a-2"), ("t", "/a"), ("u", "/a-02"), ("u", "/a")])
  expect book.address_of("t") == "/a-3" and book.address_of("u") == "/a-4"
}

type Record = r | s | t | u
type Pick = Int where 0 <= it < 6
const wishes: List<Text> = ["/a", "/b", "/a-2", "/a-3", "/a-2-2", "/a-1"]

test "a record gets the first number that no other has had" (steps: List<(Record, Pick)>) {
  var book = Book {}, owners = Map<Text, Record>()
  for (record, pick) in steps {
    wanted = wishes[pick]
    var expected = copy wanted, number = 1
    while (owners.get(expected) else record) != record {
      number += 1
      expected = "{wanted}-{number}"
    }

    owners[expected] = record
    book.place(record.name, wanted)
    expect book.holding(record.name) == Holding { address: expected, number }
  }
}

// The next two test `State.rules`. They're here because only this module can edit the book's
// tables.
test "an old address can't be forgotten, or handed over without a merge" {
  expect not is_allowed("root", state => state.book.owners.remove("/fine-art"))
  expect not is_allowed("root", state => state.book.owners.put("/fine-art", "physics"))
  expect is_allowed("root", state => state.book.merge("art", "physics"))
}

test "a record can't sit at another's address, or leave its own leading nowhere" {
  arts = Holding { address: "/fine-art", number: 1 }
  expect not is_allowed("root", state => state.book.standings.put("physics", :live(arts)))
  expect not is_allowed("root", state => state.book.standings.put("art", :merged("physics")))
  expect not is_allowed("root", state => state.book.standings.remove("art"))
}
