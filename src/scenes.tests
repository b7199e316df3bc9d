// Helpers for the tests that run the real server on a simulated network, disk and clock.
import json
import server/scenarios { TestClient, anonymous, as_user }

pub const admin_settings: List<Text> = ["ADMIN_NAME=root", "ADMIN_PASSWORD=root password"]

pub fn log_in(name: Str) -> TestClient {
  reply = anonymous().post("/_api/login", "name={name}&password={name}+password", :form)
  as_user(name).with_login(reply)
}

// Returns the new department's id.
pub fn add_department(admin: TestClient, name: Str) -> Text {
  admin.post("/_api/departments", json.object().put("name", name).finish()).text_at("id")
}

pub fn expect_at(address: Str, id: Str) {
  reply = anonymous().get(address)
  expect reply.status() == 200 and reply.text_at("id") == id
}

pub fn expect_redirect(from: Str, to: Str) {
  reply = anonymous().get(from)
  expect reply.status() == 301 and reply.header("location") == to
}

pub fn add_person(admin: TestClient, name: Str) -> TestClient {
  login = json.object().put("name", name).put("password", "{name} password").finish()
  expect admin.post("/_api/people", login).status() == 201
  log_in(name)
}

pub fn add_staff(admin: TestClient, department: Str, name: Str, role: Str) -> TestClient {
  person = add_person(admin, name)
  seat = json.object().put("role", role).finish()
  expect admin.put("/_api/departments/{department}/staff/{name}", seat).status() == 204
  person
}
