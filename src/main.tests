// These tests run the real server on a simulated network, disk and clock.
import server/scenarios { anonymous, kill, start }
import ./scenes { admin_settings, log_in }

fn with_server(scene: fn()) { scenarios.run(main, settings: admin_settings, scene) }

test "the department type is built in, and is only added once" with scenarios {
  with_server(() => {
    expect anonymous().get("/_api/types").status() == 401
    kill()
    start([])
    types = log_in("root").get("/_api/types")
    expect types.int_at("items.size") == 1 and types.text_at("items.0.pattern") == `/{name}`
  })
}
