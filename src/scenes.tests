// Helpers for the tests that run the real server on a simulated network, disk and clock.
import server/scenarios { TestClient, anonymous, as_user }

pub const admin_settings: List<Text> = ["ADMIN_NAME=root", "ADMIN_PASSWORD=root password"]

pub fn log_in(name: Str) -> TestClient {
  reply = anonymous().post("/_api/login", "name={name}&password={name}+password", :form)
  as_user(name).with_login(reply)
}
