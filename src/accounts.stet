// Accounts. Only an admin adds or removes one, so nobody signs up.
import error
import json { Json }
import server/account { Password }
import server/http { Anyone, NoLimit, Request, Response, SignedIn, Staff }
import server/members
import server/verbs { Verbs }
import ./state { database, State }
import ./access

pub fn add_routes(edit router: http.Router<Text>) {
  router.write("POST /_api/logout", log_out)
  router.write("DELETE /_api/people/:name", remove_person)

  // These hash a password, so they get a longer time limit.
  router.with(members.slow, group => {
    group.write("POST /_api/login", log_in)
    group.write("POST /_api/password", change_password)
    group.write("POST /_api/people", add_person)
  })

  members.on_removed(edit router, database, State.remove_member)
}

// server/members limits this itself.
fn log_in(_: Anyone<NoLimit>, request: Request) -> Response {
  members.log_in_by_name(request, database)
}

fn log_out(caller: SignedIn<Text>, request: Request) -> Response {
  members.log_out(request, caller, database)
}

data PasswordChange is Json { old_password: Password, new_password: Password }

fn change_password(caller: SignedIn<Text>, request: Request, change: PasswordChange) -> Response {
  members.new_password(
    request,
    caller,
    change.old_password,
    change.new_password,
    database,
    (_, member) => member.to_response(),
  )
}

fn add_person(admin: Staff<Text>, request: Request) -> Response {
  name = account.text_in(request, "name")

  // server/members would take it for an unconfirmed address, and then not find it by name.
  error.check(not name.has('@'), "a name can't have an @", code: "bad_name")
  password = members.hash_password(account.text_in(request, "password"), database)
  database.write(request, admin, (_, tx) => {
    members.add_account(edit tx, name, password, database).to_member().to_response(201)
  })
}

fn remove_person(admin: Staff<Text>, request: Request, name: Str) -> Response {
  database.write(request, admin, (_, tx) => {
    member = error.found(tx.members.by_name(name))
    permission = access.permit_removing_person(tx, member.id)
    members.remove_account(edit tx, member.id, permission, database)
    http.empty(204)
  })
}
