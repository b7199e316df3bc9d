# Addresses that survive renaming

An HTTP service that derives an address for each of a university's records, and keeps every address
that was ever used leading to the right one. A visitor to any path gets one of these:

| The path is | Reply |
|-|-|
| A record's current address | 200, with the record as JSON |
| One that it used to have | 301, straight to the current one |
| Any address of a removed record | 410, with `removed_at` and the editor's `note` |
| Anything else | 404 |

## Running it

    stet build
    ADMIN_NAME=root ADMIN_PASSWORD='a long password' tmp/main

It listens on `HOST` and `PORT` (127.0.0.1:8080), and keeps its data in the folder `DATA` (data).
Behind a public name, set `HOSTS` to that name. Then, in another shell:

```sh
api=127.0.0.1:8080/_api
get() { python3 -c "import json, sys; print(json.load(sys.stdin)['$1'])"; }
session=$(curl -s $api/login --json '{"name": "root", "password": "a long password"}' | get token)
call() { curl -s -H "Authorization: Bearer $session" -X "$1" "$api/$2" --json "$3"; echo; }

physics=$(call POST departments '{"name": "Physics"}' | get id)
call POST types '{"name": "course", "fields": [{"name": "title", "required": true}],
                  "pattern": "{department}/courses/{title}"}'
call POST records '{"type": "course", "parent": "'$physics'", "fields": {"title": "Optics"}}'

# Rename the department, and then preview a new pattern and confirm it.
call PATCH records/$physics '{"fields": {"name": "Physics & Astronomy"}}'
token=$(call POST types/course/pattern/preview '{"pattern": "{department}/{title}"}' | get token)
call POST types/course/pattern '{"pattern": "{department}/{title}", "token": "'$token'"}'

curl -i 127.0.0.1:8080/physics/courses/optics    # 301, to /physics-astronomy/optics
```

## Records and patterns

Every record is under a parent, up to a department. A department is itself a record, of the built-in
type `department`, so it's read, renamed and closed by the routes for records. A site is a type that
you define, with pages as another type under it.

A pattern starts with `/`, `{parent}/` or `{department}/`. The last two stand for that record's
address. After that it has lower-case words and fields: `{title}`, `{parent.title}`,
`{parent.parent.title}` and so on, or `{department.name}`.

If the address that a record wants is or ever was another's, it gets the first of `-2`, `-3` and so on
that isn't. It can always go back to an address of its own. If one change has several records want a
free address, the one that's highest in the tree gets it. [NOTES.md](NOTES.md) has the whole order,
with its ties and merges, and the finer rules.

## The API

Paths are under `/_api`, and all but `/login` need its token. An admin may do everything, and a
webmaster whatever their editors may. A refusal is `{"error", "message"}`. A list is
`{"items", "next"}`, and takes `?limit=` and `?from=` with the last `next`. A write that repeats an
`Idempotency-Key` header is only done once. `GET /_health` is a readiness check.

| Route | Who | Body or query (`?` is optional) |
|-|-|-|
| `POST /login`, `POST /logout` | anyone | `name`, `password` to log in |
| `POST /password` | any member | `old_password`, `new_password` |
| `POST /people`, `DELETE /people/:name` | admin | `name`, `password` to add one |
| `POST /departments` | admin | `name` |
| `GET /departments/:id/staff` | its editors | |
| `PUT`, `DELETE /departments/:id/staff/:name` | its webmasters | `role`: `editor` or `webmaster` |
| `POST /departments/:id/merge/preview` | admin | `into`, and a new `name`? for both |
| `POST /departments/:id/merge` | admin | the same, and the preview's `token` |
| `GET /types`, `GET /types/:id` | any member | |
| `POST /types` | its webmasters | `name`, `pattern`, `department`?, `fields`?, `parents`? |
| `PATCH /types/:id` | its webmasters | `add_fields`?, `add_parents`? |
| `POST /types/:id/pattern/preview` | its webmasters | `pattern` |
| `POST /types/:id/pattern` | its webmasters | `pattern`, and the preview's `token` |
| `GET /records` | any member | one or more of `?type=`, `?parent=`, `?department=` |
| `GET /records/:id`, `GET /records/:id/addresses` | any member | |
| `POST /records` | its editors | `type`, `parent`, `fields`? |
| `PATCH /records/:id` | its editors | `fields`? (null clears one), `parent`? |
| `DELETE /records/:id`, `POST /records/:id/restore` | its editors | a public `?note=` to remove |

A type with no `department` is shared by all of them, is an admin's to change, and has its name as
its id. `parents` lists the ids of the types that its records may be under, with `self` for its own,
and is `["department"]` by default.

A preview is `{"moves": [{"record", "from", "to"}], "token"}`. If the list is no longer exact when
its token is sent, the change gets 409 `stale_preview` and nothing moves. A record's `PATCH` needs no
preview, and replies with `{"record", "moves"}`.

A change is saved whole or not at all, and other writers wait for it. On four cores, renaming a
department of 100,000 records took 2 s and merging it 5 s. With 400,000 they took 7 s and 20 s, and
1.4 GB. One that computes for over 30 s is refused, and changes nothing.

## How far it's checked

**Proved, for every route,** given that the library's store works as it says:
- No address is ever forgotten, and one only changes hands when its owner is merged into the new one.
- A live record owns its one current address, so no two share one.
- Every address belongs to a record that's live or removed.

**Proved, of the functions that decide:**
- Looking up any address of a live record gives that record, or one redirect that does. Turning a
  request's path into an address, and the answer into a reply, is only tested.
- A record gets the address that it wants unless that's another's, and placing it moves no other
  record and takes no address from one. Which address it wants, and which number it gets in a clash,
  are only tested.
- The test of a role passes for an admin and for someone with that role in the department, and for
  nobody else. That each route asks for the right role is only tested.

**Checked at every change,** before it's saved: only an admin or a department's own staff change its
records, and only an admin or its webmasters its name, types and staff. A pattern change or a merge
compares its own moves with the preview's token.

**Only tested:** that a preview lists every move, that every address follows its pattern after any
rename, move, merge or pattern change, and that records choose addresses in the stated order.
Generated histories compare all three with a plain model. Crashes, races and access between
departments are tested on a simulated server.
