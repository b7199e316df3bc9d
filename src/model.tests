// Runs generated histories, and after each step compares the service with a plain model of the
// spec. The model calls none of the code. It works out every address for itself, and remembers
// whose each one was.
import random
import ./access { Actor }
import ./addresses { Move, Notice, Resolution }
import ./bulk_moves { NewPattern }
import ./campus
import ./departments { Merger }
import ./links { Outcome, Row, Status }
import ./records
import ./state { admin_role, ContentType, Field, FieldValue, State }
import ./visits

// There are few titles, so that records clash, and one looks like a clash's number.
table Title | words: Str | slug: Str {
  a         | "A"        | "a"
  b         | "B!"       | "b"
  a_2       | "a 2"      | "a-2"
}

table Shape     | pattern: Str {
  nested        | `{parent}/{name}`
  by_department | `{department}/{name}`
  flat          | `/{name}`
  by_names      | `/{department.name}/{parent.name}-{name}`
}

// The paths in a table of links. Records have or may come to want most of them.
table Spot      | written: Str              | kept: Str? {
  a             | "/A/"                     | "/a"
  b             | "/%62"                    | "/b"
  a_3           | "/a-3"                    | "/a-3"
  a_a           | "/a/a"                    | "/a/a"
  a_a_3         | "/a/a-3"                  | "/a/a-3"
  a_b           | "/a/b"                    | "/a/b"
  a_b_a         | "/a/b/a"                  | "/a/b/a"
  a_2_a         | "/a-2/a"                  | "/a-2/a"
  a_2_b         | "/a-2/b"                  | "/a-2/b"
  b_b           | "/b/b"                    | "/b/b"
  a_index       | "/a/Index.html"           | "/a/index.html"
  a_index_twice | "/a/index.html/index.htm" | "/a/index.html/index.htm"
  a_b_index     | "/a/b/index.php/"         | "/a/b/index.php"
  query         | "/a?b"                    | none
}

type Kind = site | page
type Pick = Int where 0 <= it < 12

type Step =
  | add_department(Title)
  | add(Kind, Pick, Title)
  | rename(Pick, Title)
  | rename_as_webmaster(Pick, Title)
  | move(Pick, Pick)
  | remove(Pick, Title?)  // with those words as its note
  | restore(Pick)
  | reshape(Kind, Shape)
  | merge(Pick, Pick, Title?)
  | bring_in(Pick?, List<(Spot, Spot)>)  // by a webmaster of that record's department, or an admin

type Fate = live | removed(Notice) | merged

// A department has no kind and no parent. An entry's position is its record's id.
data Entry {
  kind: Kind?,
  parent: Int?,
  title: Title,
  fate: Fate = :live,
  address: Text = "",
  number: Int = 1,  // from a clash, or 1 if it has the address that it wanted
}

type Model {
  entries: List<Entry> = [],
  shapes: [Shape; 2] = [:nested, :nested],  // by kind
  owners: Map<Text, Int> = Map(),
  outcomes: List<Outcome> = [],  // of the latest import
}

fn id_of(at: Int) -> Text { at.zero_pad(4) }

fn Model.is_live(self, at: Int) -> Bool { @entries[at].fate is :live }

fn Model.live(self) -> List<Int> {
  List.filled_by(@entries.size, at => at).filter(at => @is_live(at))
}

fn Model.is_department(self, at: Int) -> Bool { @entries[at].kind is none }

// The entry and those above it, ending with its department.
fn Model.lineage(self, at: Int) -> List<Int> {
  var line: List<Int> = [at]
  while @entries[line[line.size - 1]].parent is some(parent) { line.push(parent) }
  line
}

fn Model.department(self, at: Int) -> Int { @lineage(at).last() else at }

// Takes the step and returns true, or returns false if it should be refused.
fn Model.take_step(edit self, step: Step, now: Moment) -> Bool {
  var newcomers = List<Int>()
  match step {
    :add_department(title) => @entries.push(Entry { kind: none, parent: none, title })
    :add(kind, parent, title) => {
      if not @is_live(parent) { return false }
      @entries.push(Entry { kind, parent, title })
    }
    :rename(at, title) => {
      if not @is_live(at) { return false }
      @entries[at].title = title
    }
    :rename_as_webmaster(at, title) => {
      var renamed = copy self
      if not renamed.take_step(:rename(at, title), now) { return false }
      if @is_department(at) and @owners.get(renamed.entries[at].address) != at { return false }
      @entries[at].title = title
    }
    :move(at, parent) => {
      if @is_department(at) or not @is_live(at) or not @is_live(parent) { return false }
      if @lineage(parent).has(at) { return false }
      @entries[at].parent = parent
    }
    :remove(at, note) => {
      has_children = @entries.any(entry => entry.parent == at and entry.fate is :live)
      removed_at = match @entries[at].fate {
        :live if not has_children => now
        :removed(first) if note is not none => first.removed_at
        else => return false
      }

      @entries[at].fate = :removed(Notice { removed_at, note: note?.words else "" })
    }
    :restore(at) => {
      if @entries[at].fate is not :removed(_) { return false }
      if @entries[at].parent is some(parent) and not @is_live(parent) { return false }
      @entries[at].fate = :live
    }
    :reshape(kind, shape) => @shapes[Int(kind)] = shape
    :merge(from, into, title) => {
      if from == into or not [from, into].all(at => @is_department(at) and @is_live(at)) {
        return false
      }

      @entries[from].fate = :merged
      newcomers = @live().filter(at => @department(at) == from)
      if title is some(new_title) { @entries[into].title = new_title }
      for edit entry in @entries {
        if entry.parent == from { entry.parent = into }
      }

      for address in @owners.keys() {
        if @owners[address] == from { @owners[address] = into }
      }
    }
    :bring_in(by, rows) => @bring_in(by, rows)
  }

  @give_addresses(newcomers)
  true
}

fn Model.bring_in(edit self, by: Pick?, rows: [(Spot, Spot)]) {
  before = copy self
  @outcomes = []
  for (from, to) in rows {
    (some(path), some(at)) = (from.kept, before.target(rows, to)) else {
      status: Status = if from.kept is none { :malformed } else { :no_target }
      @outcomes.push(Outcome { status, from: from.kept })
      continue
    }

    status: Status = if @owners.get(path) == at {
      :known
    } else if @owners.has(path) {
      :taken
    } else if by is some(seat) and not before.may_add(@department(seat), path, at) {
      :not_allowed
    } else if (before.reached_by(path) else at) != at {
      :taken
    } else {
      :new
    }

    if status is :new { @owners[path] = at }
    address: Text? = if @is_live(at) { @entries[at].address } else { none }
    @outcomes.push(Outcome { status, from: path, record: id_of(at), address })
  }
}

fn Model.target(self, rows: [(Spot, Spot)], to: Spot) -> Int? {
  var spot = to
  for _ in 0..=rows.size {
    if @owners.get(try spot.kept) is some(at) { return at }
    spot = (try rows.first_where(row => row.0 == spot)).1
  }

  none
}

const index_names: List<Text> = ["index.html", "index.htm", "index.php"]

// The entry that a visitor to this path gets.
fn Model.reached_by(self, path: Str) -> Int? {
  if @owners.has(path) { return @owners[path] }
  (folder, name) = path.cut_last('/')
  if index_names.has(try name) { @owners.get(folder) } else { none }
}

fn Model.may_add(self, department: Int, path: Str, at: Int) -> Bool {
  over = @owners.keys().filter(it => @is_department(@owners[it]) and path.starts_with("{it}/"))
  longest = over.max_by(address => address.size) else return false
  @department(at) == department and @owners[longest] == department
}

// Every live record chooses again, whatever the step was, and takes the first address that no other
// has ever had. Those that a merge brought choose last. Otherwise the highest goes first, then the
// lowest number, and then the oldest.
fn Model.give_addresses(edit self, newcomers: [Int]) {
  order = @live().sorted_by(at => (newcomers.has(at), @lineage(at).size, @entries[at].number, at))
  for at in order {
    wanted = @wanted(at)
    var address = copy wanted, number = 1
    while (@owners.get(address) else at) != at {
      number += 1
      address = "{wanted}-{number}"
    }

    @owners[address] = at
    @entries[at].address = address
    @entries[at].number = number
  }
}

fn Model.wanted(self, at: Int) -> Text {
  Entry { kind, parent, title, .. } = @entries[at]
  (some(its_kind), some(above)) = (kind, parent) else return "/{title.slug}"
  department = @department(at)
  match @shapes[Int(its_kind)] {
    :nested => "{@entries[above].address}/{title.slug}"
    :by_department => "{@entries[department].address}/{title.slug}"
    :flat => "/{title.slug}"
    :by_names => "/{@entries[department].title.slug}/{@entries[above].title.slug}-{title.slug}"
  }
}

fn Model.compare(self, state: State) {
  for at in @live() {
    expect state.book.address_of(id_of(at)) == @entries[at].address
    expect state.record(id_of(at)).department == id_of(@department(at))
  }

  // No address is used up without having been current or brought in.
  expect state.book.owners.size() == @owners.size
  for address, _ in @owners {
    expect state.book.resolve(address) == @visit(address)
    for name in index_names {
      path = "{address}/{name}"
      expect visits.look_up(state.book, path) == @visit(path)
    }
  }
}

fn Model.visit(self, path: Str) -> Resolution {
  at = @reached_by(path) else return :unknown
  if @entries[at].fate is :removed(notice) { return :removed(notice) }
  if path == @entries[at].address { :here(id_of(at)) } else { :moved(@entries[at].address) }
}

// Makes the real change. Returns the moves that its preview listed, if it needs one. An import has
// to list these outcomes.
fn perform(edit state: State, step: Step, now: Moment, outcomes: [Outcome]) -> List<Move>? {
  new_id = id_of(state.records.size())
  match step {
    :add_department(title) => campus.add_department(edit state, new_id, title.words)
    :add(kind, parent, title) => {
      records.add(
        edit state,
        new_id,
        kind.name,
        id_of(parent),
        Map.of_pairs([("name", title.words)]),
      )
    }
    :rename(at, title) => campus.set_field(edit state, id_of(at), "name", title.words)
    :rename_as_webmaster(at, title) => {
      changes = Map<Text, FieldValue?>.of_pairs([("name", title.words)])
      access.permit_department_address(
        state,
        Actor { id: "webmaster", role: 0 },
        id_of(at),
        changes,
      )
      records.update(edit state, id_of(at), changes, none)
    }
    :move(at, parent) => campus.move(edit state, id_of(at), id_of(parent))
    :remove(at, note) => records.remove_or_correct_note(edit state, id_of(at), note?.words, now)
    :restore(at) => records.restore(edit state, id_of(at))
    :reshape(kind, shape) => {
      return campus.carry_out(edit state, :set_pattern(NewPattern {
        type_id: kind.name,
        pattern: shape.pattern,
      }))
    }
    :merge(from, into, title) => {
      return campus.carry_out(edit state, :merge(Merger {
        from: id_of(from),
        into: id_of(into),
        name: title?.words,
      }))
    }
    :bring_in(seat, spots) => {
      var by = Actor { id: "root", role: admin_role }
      if seat is some(at) {
        // It's someone new each time, since a merge may have moved an earlier one's seat.
        by = Actor { id: "webmaster {state.seats.size()}", role: 0 }
        state.seats.put((state.record(id_of(at)).department, by.id), :webmaster)
      }

      rows = spots.map(((from, to)) => Row { from: from.written, to: to.written })
      token = links.preview(state, by, rows).token
      expect links.confirm(edit state, by, rows, token).links == outcomes
      return some([])
    }
  }

  none
}

// The addresses that showed a record before, and now redirect.
fn moves_between(before: State, after: State) -> List<Move> {
  before.book.owners.all().keys().filter_map(from => {
    :here(record) = before.book.resolve(from) else return none
    :moved(to) = after.book.resolve(from) else return none
    some(Move { record, from, to })
  })
}

// Three departments and nine records, so that every Pick is one of them.
const opening: List<Step> = [
  :add_department(:a),
  :add_department(:b),
  :add_department(:a),
  :add(:site, 0, :a),
  :add(:site, 1, :a),
  :add(:page, 2, :b),
  :add(:page, 3, :a),
  :add(:page, 3, :a),
  :add(:site, 6, :b),
  :add(:page, 8, :a_2),
  :add(:page, 4, :b),
  :add(:page, 0, :a_2),
]

fn run(steps: [Step]) {
  var state = State {}, model = Model {}
  state.add_built_in_type()
  for kind in Kind.all {
    fields = [Field { name: "name" }]
    parents: List<Text> = ["department", "site", "page"]
    state.types.insert(kind.name, ContentType {
      name: kind.name,
      department: none,
      fields,
      parents,
      pattern: Shape.nested.pattern,
    })
  }

  for done, step in opening + steps {
    now = Moment.epoch() + 1s * done
    is_allowed = model.take_step(step, now)

    // As in the store, a change that fails is discarded.
    var after = copy state
    listed = perform(edit after, step, now, model.outcomes) catch _ {
      expect not is_allowed
      continue
    }

    expect is_allowed
    if listed is some(moves) { expect moves == moves_between(state, after) }
    state = after
    model.compare(state)
  }
}

test "the service agrees with the model" (steps: List<Step>) { run(steps) }

// Generated lists are short, and rarely merge two departments that are both still open.
test "the service agrees with the model over a long history with merges" (seed: u32) {
  var rng = random.new(seed), steps = List<Step>()
  for _ in 0..82 {
    (at, other) = (Pick(rng.below(12)), Pick(rng.below(12)))
    (kind, title) = (Kind.all[rng.below(2)], Title.all[rng.below(3)])
    steps.push(match rng.below(22) {
      0..=2 => :add(kind, at, title)
      3..=6 => :rename(at, title)
      7..=8 => :move(at, other)
      9..=10 => :remove(at, if rng.below(3) == 0 { none } else { title })
      11..=12 => :restore(at)
      13..=14 => :reshape(kind, Shape.all[rng.below(4)])
      15..=18 => {
        rows = List.filled_by(
          6,
          _ => (Spot.all[rng.below(Spot.all.size)], Spot.all[rng.below(Spot.all.size)]),
        )
        :bring_in(if rng.below(4) == 0 { none } else { at }, rows)
      }
      19..=20 => :rename_as_webmaster(at % 4, title)
      else => :merge(at % 3, other % 3, if rng.below(2) == 0 { none } else { title })
    })
  }

  run(steps)
}
