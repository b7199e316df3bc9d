// Logging in, adding and removing people, and handing over to a new admin.
import tasks
import server/scenarios { TestClient, becomes_true, kill, set_disk_fault, start, stored_rows }
import ./helpers {
  University, add_department, add_person, add_staff, expect_at, log_in, post_department, post_login,
  post_record, post_type, restart_with_admin, set_field, set_up_with_pages, set_up_with_staff,
  with_server,
}

with scenarios

// Sends both requests at the same time, and returns their statuses.
fn remove_each_other(root: TestClient, second: TestClient) -> List<Int> {
  replies = tasks.map_index(2, i => {
    if i == 0 { root.delete("/_api/people/second") } else { second.delete("/_api/people/root") }
  })

  replies.map(reply => reply.status())
}

test "logging out ends that session for good, and no other" {
  with_server(() => {
    _ = set_up_with_pages()
    (desk, phone) = (log_in("physed"), log_in("physed"))
    expect desk.post("/_api/logout", "").status() == 204
    expect desk.get("/_api/types").status() == 401 and phone.get("/_api/types").status() == 200

    kill()
    start([])
    expect desk.get("/_api/types").status() == 401 and phone.get("/_api/types").status() == 200
  })
}

test "only an admin adds and removes people, who can change their own password" {
  with_server(() => {
    root = log_in("root")
    physics = add_department(root, "Physics")
    physweb = add_staff(root, physics, "physweb", "webmaster")
    expect physweb.post("/_api/people", `{"name":"bo","password":"bo password"}`).status() == 403
    expect root.post("/_api/people", `{"name":"b@o.org","password":"bo password"}`).status() == 400
    change = `{"old_password":"physweb password","new_password":"a better one"}`
    renewed = physweb.with_login(physweb.post("/_api/password", change))
    expect physweb.get("/_api/types").status() == 401
    expect renewed.delete("/_api/people/root").status() == 403
    expect root.delete("/_api/people/root").text_at("error") == "outranked"
    expect root.delete("/_api/people/physweb").status() == 204
    expect renewed.get("/_api/types").status() == 401
    expect root.get("/_api/departments/{physics}/staff").int_at("items.size") == 0
  })
}

test "an admin removes another, whom no restart brings back" {
  with_server(() => {
    University { root, artweb, physics, .. } = set_up_with_staff()
    restart_with_admin("second")
    second = log_in("second")
    expect artweb.delete("/_api/people/root").status() == 403
    expect second.delete("/_api/people/root").status() == 204
    expect root.get("/_api/types").status() == 401 and post_login("root").status() == 401
    expect_at("/physics", physics)
    for name in ["second", "SECOND"] { expect second.delete("/_api/people/{name}").status() == 403 }
    expect post_department(second, "Law").status() == 201

    for name in ["ROOT", "root"] {
      restart_with_admin(name)
      expect post_login(name).status() == 401
    }

    namesake = add_person(second, "root")
    expect post_department(namesake, "Music").status() == 403
    expect root.get("/_api/types").status() == 401
    restart_with_admin("root")
    expect post_department(log_in("root"), "Music").status() == 403

    // Nor does removing the namesake make the name new again.
    expect second.delete("/_api/people/root").status() == 204
    restart_with_admin("root")
    expect post_login("root").status() == 401
  })
}

test "a removed admin loses their sessions and seats, and what they made stays" {
  name = each("second", "second@example.edu")
  with_server(() => {
    University { root, art, .. } = set_up_with_staff()
    restart_with_admin(name)
    (desk, phone) = (log_in(name), log_in(name))
    staff = "/_api/departments/{art}/staff"
    expect desk.put("{staff}/{name}", `{"role":"webmaster"}`).status() == 204
    id = post_type(desk, art, `/events/{title}`).text_at("id")
    event = post_record(desk, id, art, "Open Day").text_at("id")
    arted = add_staff(desk, art, "arted", "editor")

    expect desk.delete("/_api/people/{name}").status() == 403  // though another admin would remain
    expect root.delete("/_api/people/{name}").status() == 204
    for session in [desk, phone] { expect session.get("/_api/types").status() == 401 }
    expect root.get(staff).int_at("items.size") == 2
    expect becomes_true(10s, () => stored_rows("seats").size == 4)
    expect_at("/events/open-day", event)
    expect set_field(arted, event, "title", "Fair").text_at("record.address") == "/events/fair"
  })
}

test "of two admins who remove each other at the same time, one remains" {
  with_server(() => {
    restart_with_admin("second")
    (root, second) = (log_in("root"), log_in("second"))
    statuses = simulate(only: [], () => remove_each_other(root, second))
    expect statuses.sorted() is [204, 401 | 403]
    for i, admin in [root, second] {
      expect post_department(admin, "Law").status() == if statuses[i] == 204 { 201 } else { 401 }
    }
  })
}

test "one of two admins remains, even if both their removals are let in before either is saved" {
  with_server(() => {
    restart_with_admin("second")
    (root, second) = (log_in("root"), log_in("second"))
    set_disk_fault(:slow(1s))
    statuses = remove_each_other(root, second)
    set_disk_fault(:ok)
    expect statuses.sorted() == [204, 401]
    expect post_department(if statuses[0] == 204 { root } else { second }, "Law").status() == 201
  })
}

test "whatever fails, an admin is removed wholly or not at all, and stays so" {
  with_server(() => {
    root = log_in("root")
    restart_with_admin("second")
    second = log_in("second")
    reply = simulate(() => root.delete("/_api/people/second"))

    restart_with_admin("second")
    ways_in = [second.get("/_api/types").status(), post_login("second").status()]
    expect ways_in == [401, 401] or (ways_in == [200, 200] and reply.end is not :status(204))
    expect post_department(root, "Law").status() == 201
  })
}
