// A service that derives an address for each of a university's records, and keeps every address
// that was ever used leading to the right one.
//
// What must never happen, and what stops it. NOTES.md has these rules in a user's words.
// - A link stops working, takes several redirects or leads to an unrelated record. Only
//   addresses.stet can edit the address book, and `State.rules` has what every route is proved to
//   keep true of it, and of which records may merge. visits.stet proves what a visitor gets.
// - A record is left at an address that its pattern no longer gives, or outside its department's
//   tree. Every route is proved to keep `State.is_valid`, whose terms are in wishes.stet and
//   tree.stet.
// - A pattern change or a merge moves an address that its preview didn't list. bulk_moves.stet
//   makes both with one function, and compares their moves by a token from preview_token.stet.
//   package.stet lets no other module make them.
// - An import adds a link that its preview didn't call new, moves a record or takes an address.
//   links.confirm is proved not to, and package.stet lets no other module add a link.
// - A path that worked by an index name is given to another record. links.confirm is proved not to
//   do that, and state_rules.stet refuses the change whichever route makes it.
// - A removal's note is lost, or correcting one changes something else.
//   records.remove_or_correct_note is proved not to do that, and scenes/removals.tests tries each
//   way of sending a note.
// - A visit changes something. Its route is a `read`, which the compiler doesn't let save.
// - Someone who isn't an admin brings in a link outside their department's paths. links.confirm is
//   proved not to, and state_rules.stet refuses the change whichever route makes it.
// - A free address goes to a record that should have chosen later. derive.refresh sets the order,
//   and model.tests works out every address for itself and compares them.
// - A deep tree makes a change too slow to finish. derive.tests gives each a budget per record.
// - Someone changes another department's data. Routes ask access.stet, and state_rules.stet refuses
//   the change if one forgets.
// - Someone who isn't an admin gives a type a pattern that starts with /. Routes ask
//   access.permit_pattern, and each is proved to keep that rule in `State.rules`.
// - Someone who isn't an admin moves a department to an address that wasn't its own. The route asks
//   access.permit_department_address, and state_rules.stet refuses the change whichever route makes
//   it.
// - The last admin is removed. access.permit_removing_person only lets someone who is still an
//   admin remove someone else, and package.stet closes off the library's other ways.

import cores
import settings
import system
import server/auth
import server/config
import server/http
import server/members
import server/rules
import server/saved_state
import ./accounts
import ./department_routes
import ./limits
import ./link_routes
import ./record_routes
import ./state { admin_role, database }
import ./type_routes
import ./visits

// The service's own paths start with an underscore, which a record's address never has.
fn add_routes(edit router: http.Router<Text>) {
  accounts.add_routes(edit router)
  department_routes.add_routes(edit router)
  link_routes.add_routes(edit router)
  record_routes.add_routes(edit router)
  type_routes.add_routes(edit router)
  visits.add_routes(edit router)
  router.health("/_health", () => true)
}

fn sign_in(request: http.SignInRequest) -> auth.SignIn<Text> {
  members.identify_caller(request, database.members())
}

fn main() {
  system.private_file_modes()  // so that this machine's other users can't read what it saves
  host = settings.host("HOST") else "127.0.0.1"
  port = settings.port("PORT") else 8080
  http_config = http.Config {
    max_body: 262_144,
    max_path_bytes: 8_192,  // enough for the longest address, percent-encoded
    staff_role: admin_role,
  }

  // Check the settings first, since opening the data may upgrade it, and that can't be undone.
  http_config.validate(host)
  with saved_state.Store = database.open(limits.store_options) {
    members.add_admin_from_env("ADMIN_NAME", "ADMIN_PASSWORD", database)
    database.change(rules.no_caller(), (state, _) => state.add_built_in_type())
    cores.each(config.core_count(port), _ => {
      http.serve(
        host,
        port,
        http_config,
        sign_in,
        http.coded_errors,
        add_routes,
        store: database.upkeep(),
      )
    })
  }
}
