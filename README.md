# Addresses that survive renaming

University departments keep renaming themselves, their courses and their sites, which breaks years of
links. This HTTP service stores those records, gives each one an address, and keeps every address that
was ever used leading to the right record. A visitor needs no account, and gets one of these replies:

| If the path is | The visitor gets |
|-|-|
| A record's current address | 200, with the record as JSON |
| An old address of a record | 301, straight to the current one |
| Any address of a removed record | 410, with `removed_at` and the editor's `note` |
| Anything else | 404, or 400 if it's malformed |

It's proved that no address is ever forgotten or given to an unrelated record, and that an old address
is one redirect from the current one. It's only tested that each route makes the edit that it was asked
for, and that the data survives a crash. [What's proved and what's tested](#whats-proved-and-whats-tested)
has the whole list.

## Running it

Build the server and start it, with a name and a password for its first admin:

    stet build
    ADMIN_NAME=root ADMIN_PASSWORD='a long password' tmp/main

It listens on 127.0.0.1:8080, and keeps its data in the folder `data`. Then run this in another shell,
with Python 3 and curl 7.82 or later. It adds a course, moves it twice, and visits its first address.

```sh
api=127.0.0.1:8080/_api
get() { python3 -c "import json, sys; print(json.load(sys.stdin)['$1'])"; }
session=$(curl -s $api/login --json '{"name": "root", "password": "a long password"}' | get token)
call() { curl -s -H "Authorization: Bearer $session" -X "$1" "$api/$2" --json "$3"; echo; }

# Add a department, a content type and a course, which gets /physics/courses/optics.
physics=$(call POST departments '{"name": "Physics"}' | get id)
call POST types '{"name": "course", "fields": [{"name": "title", "required": true}],
                  "pattern": "{department}/courses/{title}"}'
call POST records '{"type": "course", "parent": "'$physics'", "fields": {"title": "Optics"}}'

# Rename the department, which moves the course too.
call PATCH records/$physics '{"fields": {"name": "Physics & Astronomy"}}'

# Preview a new pattern for courses, and confirm it with the token from the preview.
token=$(call POST types/course/pattern/preview '{"pattern": "{department}/{title}"}' | get token)
call POST types/course/pattern '{"pattern": "{department}/{title}", "token": "'$token'"}'

curl -i 127.0.0.1:8080/physics/courses/optics    # 301, to /physics-astronomy/optics
```

To listen elsewhere or use another folder, set `HOST`, `PORT` or `DATA`. Behind a public name, set `HOSTS`
to that name.

## Records and patterns

**Records.** Every record has a content type, some fields of text and a parent, up to a department. A
department is itself a record, of the built-in type `department`, so it's read, renamed and closed by the
routes for records. A site is a type that you define, with pages as another type under it.

**People.** A department's editors maintain its records. Its webmasters also define its types, choose its
staff and edit the department's own record. An admin may do everything. Only an admin adds people, defines
the types that all departments share, and opens, closes, restores or merges a department.

**Patterns.** Each type has a pattern, which gives its records their addresses. A pattern starts with
`{parent}/` or `{department}/`, which stand for that record's address. An admin may also start one with
`/`. After that it has lower-case words and fields: `{title}`, `{parent.title}`, `{parent.parent.title}`
and so on, or `{department.name}`. When an edit changes what a pattern gives, the record moves, and its
old address becomes a redirect.

**Clashes.** If the address that a record wants is or ever was another's, it gets the first of `-2`, `-3`
and so on that isn't. It can always go back to an address of its own. If one change has several records
want a free address, the one that's highest in the tree gets it.

**Previews.** Changing a pattern or merging two departments may move many addresses, so each needs a
preview, which lists them and has a token. You confirm the change by sending it again with that token.
A merge can't be undone. It gives one department's addresses, records, types and staff to the other.

## The API

Paths are under `/_api`, and all but `/login` need the token that it returns, as in the example. A
webmaster may do whatever their editors may.

| Route | Who | Body or query (`?` is optional) |
|-|-|-|
| `POST /login`, `POST /logout` | anyone | `name`, `password` to log in |
| `POST /password` | any member | `old_password`, `new_password` |
| `POST /people`, `DELETE /people/:name` | admin | `name`, `password` to add one. Nobody can remove themselves |
| `POST /departments` | admin | `name`, and its other `fields`? |
| `GET /departments/:id/staff` | its editors | |
| `PUT`, `DELETE /departments/:id/staff/:name` | its webmasters | `role`: `editor` or `webmaster` |
| `POST /departments/:id/merge/preview` | admin | `into`, and a new `name`? for both |
| `POST /departments/:id/merge` | admin | the same, and the preview's `token` |
| `GET /types`, `GET /types/:id` | any member | |
| `POST /types` | its webmasters | `name`, `pattern`, `department`?, `fields`?, `parents`? |
| `PATCH /types/:id` | its webmasters | `add_fields`?, `add_parents`? |
| `POST /types/:id/pattern/preview` | its webmasters | `pattern` |
| `POST /types/:id/pattern` | its webmasters | `pattern`, and the preview's `token` |
| `GET /records` | any member | one or more of `?type=`, `?parent=`, `?department=` |
| `GET /records/:id`, `GET /records/:id/addresses` | any member | |
| `POST /records` | its editors | `type`, `parent`, `fields`? |
| `PATCH /records/:id` | its editors | `fields`? (null clears one), `parent`? |
| `DELETE /records/:id` | its editors | a public `note`?, in the body or as `?note=` |
| `POST /records/:id/restore` | its editors | |
| `POST /links/preview` | any webmaster | `links`: a list of `from` and `to` |
| `POST /links` | any webmaster | the same, and the preview's `token` |

A new type's `fields` takes objects, as in `[{"name": "title", "required": true}, {"name": "code"}]`. But
`add_fields` takes bare names, as in `{"add_fields": ["room"]}`, since a field that's added later is always
optional.

A type with no `department` is shared by all of them, is an admin's to change, and has its name as
its id. `parents` lists the ids of the types that its records may be under, with `self` for its own,
and is `["department"]` by default.

A preview is `{"moves": [{"record", "from", "to"}], "token"}`. If the list is no longer exact when
its token is sent, the change gets 409 `stale_preview` and nothing moves. A record's `PATCH` needs no
preview, and replies with `{"record", "moves"}`.

A refusal is `{"error", "message"}`. A list is `{"items", "next"}`, and takes a `?limit=` of 1 to 200, and
`?from=` with the last `next`. `GET /_health` is a readiness check.

## What's proved and what's tested

`stet prove --thorough` checks the proofs, and `stet test --thorough --scripts` runs the tests. This list
also covers [imports](#bringing-in-links-from-before-the-service) of old links, and
[index names](#index-names) such as `index.html`, which are explained after it.

The proofs suppose that the library's store works as it says, which includes discarding a change that
fails. They don't rule out a request ending in an internal error, or at a time or memory limit.

**These rules are proved for every route:**
- No address is ever forgotten, and one only changes hands when its owner is merged into the new one.
- Only an open department is merged, only into another open one, and for good. No record changes its
  type, becomes a department or stops being one.
- Nobody but an admin gives a type a new pattern that starts with `/`. The one exception is the
  built-in `department`, which is added with `/{name}`.
- A live record owns its one current address, so no two share one.
- Every address belongs to a record that's live or removed.
- Every live record is at the address that its type's pattern gives for today's fields and parents,
  or else at the first of `-2`, `-3` and so on that isn't another record's. Reading the pattern,
  turning a value into words and joining those up are only tested.
- Records form trees with no cycles, each record is in its parent's department, and a live one's
  parent is live.

The last four hold of an empty store, and each change keeps them true. The server doesn't read through
its saved data to check them when it starts.

**These are proved of the code that the routes call,** for data that keeps those rules. It's only tested
that each route makes the right call, with the caller, role and token that it should.

*Visits*
- A record's current address gets 200 with that record. An old address, another spelling or an added
  index name gets 301 to the current one, which gets 200. For a removed record, these all get 410 with
  its notice. Every other path gets 404.
- An index name is only dropped if the whole path is no address.
- Decoding the path and sending the reply are only tested. So are which spellings count as the same,
  the fields that a 200 shows, keeping the query and the cache header.

*Edits*
- Giving a record its address takes none from another record.
- Adding, removing or restoring a record does that to it and to no other.
- A removal or a correction saves the note that it's given, which is the one that visitors get. A
  correction goes ahead just when the record is removed and there's a note. It keeps `removed_at`, and
  changes nothing else. Reading the note from the request is only tested.
- An edit, a move or a pattern change removes no record and restores none. A merge only ends the
  department that it names.
- Defining or extending a type changes no address.

*Pattern changes, merges and imports*
- Each goes ahead just when a preview made at that moment would give its token, and then it has that
  preview's list. That a different list gives a different token is only tested, and rests on SHA-256.
- Each move in a preview is an address that the change turns into a redirect, to where the move says.
- An import adds exactly the links that its preview calls `new`, each for the record listed. If it's
  refused, it changes nothing.
- An import moves no record. Every address keeps its record, as does every path that worked by an
  index name.
- Reading a row's paths, finding the record that its `to` leads to and choosing its status are only
  tested. So is the rule that no link is another spelling of an address.

*Who may do what*
- Just admins and a department's webmasters count as its webmasters. Just they and its editors count as
  its editors.
- Just admins and webmasters may import. A webmaster's link is for a record of their department, and
  lies below one of its addresses, and below no longer one of another department's.
- Just the patterns that start with `/` are read as starting from the root, and just those are kept to
  admins.
- Just someone who is still an admin may remove a person, and never themselves, so an admin remains.
  That only that person goes, that their sessions end and that no restart brings them back are only
  tested.

**These are checked at every change,** before it's saved:
- Only an admin or a department's own staff change its records or give them addresses. Only an admin
  or its webmasters change its name, types and staff, though a removed person's seats go with them.
  Only an admin opens, closes or merges one, or moves it to an address that wasn't already its own.
- Only an admin or a department's webmasters bring in links for its records, and a webmaster only
  within its own paths.
- No record gets a new address that led to another by an index name.
- No type is deleted, every record has its fields and is in the address book, and only a department
  has no parent.
- A list of moves leaves none out. The changed records are gone over a second time, and the request
  fails if one is missing. It's proved that this check is enough for a pattern change or a merge, but
  not for a record's `PATCH`.

The compiler checks that a visit or a preview saves nothing.

**The rest is only tested:**
- Records choose addresses in the order that NOTES.md gives. A route makes the edit that it was asked
  for, and accepts a valid request.
- Generated histories of edits and imports agree with a plain model, in each preview and at each
  address, with and without each index name.
- Crashes, races and access between departments are tested on a simulated server.
- A change's work stays in proportion to the records, on both deep and wide trees.
- The built server is tested on the largest imports, and on data that was saved when a webmaster could
  still start a pattern with `/`.

## Bringing in links from before the service

An import makes each path in an old redirect table an old address of its record, like any other. **A link
is for good,** so it's previewed first. This carries on from the first example:

```sh
links='"links": [{"from": "/dept/phys/", "to": "/physics"},
                 {"from": "/dept/phys/Optics%20Notes.HTML", "to": "/physics/courses/optics"}]'
call POST links/preview "{$links}"               # both are new
token=$(call POST links/preview "{$links}" | get token)
call POST links "{$links, \"token\": \"$token\"}"

curl -i 127.0.0.1:8080/dept/phys/Optics%20Notes.HTML    # 301, to /physics-astronomy/optics
```

A list has 1 to 2,000 rows, in at most 256 KiB. Both paths are read as a visitor's are: escapes are
decoded once, and capitals and a final slash make no difference. Spaces and letters beyond ASCII may
be written plainly. `to` is any address of a record, live or removed. If it isn't one, the first row
with that `from` is followed, and so on.

**Links that differ only in their query can't be told apart,** so `/page.php?id=3` and
`/page.php?id=4` are both malformed. You can bring in `/page.php`, which sends both to one record.

Both routes reply with `{"links": [{"status", "from", "record", "address"}], "token"}`, which has a
result for each row. `from` is as it's kept, and `address` is the record's current one, or null if it's
removed. The status is the first of these that applies, and only the `new` rows are added:

| Status | Means |
|-|-|
| `malformed` | `from` doesn't start with `/`, is `/` alone, has `?`, `#` or `//`, or would get a visitor 400. Or as it's kept, it starts with `/_` or is over 2,000 bytes. The other fields are null |
| `no_target` | `to` has one of those faults other than size, or leads nowhere or into a loop. `record` and `address` are null |
| `known` | `from` is already that record's, or an earlier `new` row gives it to that record |
| `taken` | It's another record's, or an earlier `new` row gives it to another |
| `not_allowed` | You may not add it |
| `new` | It will be added |

An admin may add any link. A webmaster may add one for a record of their department, if it lies below
one of the department's own addresses, whether that's current, old or brought in. Below several
departments' addresses, only the longest counts. So once an admin has given Physics `/dept/phys`, its
webmasters can do the rest.

If the results have changed when their token is sent, the import gets 409 `stale_preview` and adds
nothing. With 100,000 records, a full list took 0.02 s, and one of the deepest paths 0.1 s.

## Index names

A visitor may add a slash and one **index name**, which is `index.html`, `index.htm` or `index.php`,
to any address, whether it's current, old or brought in. So `/physics/index.html` gets 301 to Physics's
current address, or its 410 if it's removed. These paths aren't saved, or listed among a record's
addresses. If the whole path was brought in as a link, it leads to that link's record.

An import drops no index name from either path. A list that has `/dept/phys/` only needs a row for
`/dept/phys/index.html` if that's another record's. **Then bring it in first, or in the same list.** Once
it leads visitors to one record, a row that would give it to another is `taken` instead of `new`. A
department has its address before any import, so its own `/physics/index.html` can't go to a page.

## Handing over to a new admin

1. Restart with a new `ADMIN_NAME` and its `ADMIN_PASSWORD`, which is the only way to add an admin.
   It has to be a name that no member has, and that has never been `ADMIN_NAME` before.
2. The new admin logs in, and chooses a password of their own by `POST /_api/password`.
3. They send `DELETE /_api/people/NAME` for the one who has left.

That ends the old admin's sessions at once, and their seats go. What they made stays. No restart
brings them back, even if `ADMIN_NAME` still names them, and a person who's later added under that
name is an ordinary member. No admin can remove their own account, so there's always one left.

## Rarer cases

[NOTES.md](NOTES.md) has the finer rules, such as how a title is spelled in an address, the whole order in
which records choose addresses, and the limits on size.

### Patterns that start with `/`

Only an admin may give a type a pattern that starts with `/`, whether it's shared or a department's. A
webmaster who defines, previews or confirms one gets 403 `not_allowed`.

**The type's editors can then take any free address that the pattern gives, and nobody can undo that.**
With `/{title}`, a record called Chemistry takes `/chemistry`, and a later Chemistry department gets
`/chemistry-2`, even if the record has been removed. A type keeps such a pattern, whoever set it, so
look through `GET /_api/types` for any that webmasters set while they still could.

### A department's own address

Only an admin may move a department to an address that isn't already its own. A webmaster's edit that
would gets 403 `not_allowed`, and changes nothing. They may edit its fields if it stays where it is, or
goes to an address of its own, whether that's old, brought in or gained by a merge.

If the departments' pattern uses a field that you've added, as `/{code}` does, create each one with it:
`{"name": "Chemistry", "fields": {"code": "chem"}}`. Without it, the department starts at `/untitled`, and
keeps that address for good. A `name` inside `fields` gets 400.

Nothing keeps a department's records out of another's paths that lie below its own. If Art has
`/dept` and Physics `/dept/phys`, a page of Art's can get `/dept/phys/staff`. A department also keeps any
address that its webmasters took while they still could, and `GET /_api/records/:id/addresses` lists it.

### Removed records and closed departments

To correct a removed record's note, send its `DELETE` again with the new one, which may be empty. That
gets 204, and `removed_at` stays. With no note, or for a merged department, it gets 409 `not_live`.

An empty body or `{}` gives no note, but `?note=` gives an empty one. A note in both the body and the query
gets 400, as does a body that isn't JSON, has another field or has a `note` of null.

A closed department keeps its staff, who can still be listed and unseated. Seating someone there gets 409
`not_live`, as does listing a merged department's staff.

### Unusual characters

A pattern's words may have any lower-case letters, with or without accents, and are spelled in an address
as a title's are. So `{parent}/études/straße` gives `/physics/etudes/strasse`. The type shows its pattern
as it was written.

A link in Latin-1, such as `/caf%E9`, is malformed, and gets a visitor 400. So does a plain `;` before a
later slash, so the link `/a;v2` only takes an index name as `/a%3Bv2/index.html`.

### Repeated writes and large changes

A write that repeats an `Idempotency-Key` header within a day is only done once. The repeat gets the first
reply, or 409 `already_done` if that wasn't kept, as when it's over 1 MiB.

A change is saved whole or not at all, and other writers wait for it. On four cores, renaming a
department of 100,000 records took 2 s and merging it 5 s. With 400,000 they took 7 s and 20 s, and
1.4 GB. A change gets 503 and changes nothing if it takes over 120 s, or if it computes for over 10 s
while another writer is waiting. A login counts as a writer, and so can stop a very large change. Make
one of that size when nobody else is editing or logging in.
