// These tests run the real server on a simulated network, disk and clock.
import server/scenarios { anonymous, kill, start }
import ./scenes { add_department, admin_settings, expect_at, expect_redirect, log_in }

fn with_server(scene: fn()) { scenarios.run(main, settings: admin_settings, scene) }

test "the department type is built in, and is only added once" with scenarios {
  with_server(() => {
    expect anonymous().get("/_api/types").status() == 401
    kill()
    start([])
    types = log_in("root").get("/_api/types")
    expect types.int_at("items.size") == 1 and types.text_at("items.0.pattern") == `/{name}`
  })
}

test "a department gets an address from its name, and a second of that name a number"
    with scenarios {
  with_server(() => {
    root = log_in("root")
    (first, second) = (add_department(root, "Physics"), add_department(root, "PHYSICS!"))
    expect_at("/physics", first)
    expect_at("/physics-2", second)
    expect root.post("/_api/departments", `{"name":" "}`).status() == 400
    expect anonymous().post("/_api/departments", `{"name":"Art"}`).status() == 401
    expect anonymous().get(each("/", "/art", "/physics/x", "/_api/x")).status() == 404
  })
}

test "another spelling of an address redirects to it, with its query" with scenarios {
  with_server(() => {
    root = log_in("root")
    _ = add_department(root, "Physics")
    expect_redirect("/Physics/?utm=1", "/physics?utm=1")
    expect anonymous().get("/physics/").header("cache-control").contains("no-cache")

    id = add_department(root, "Физика")
    expect_at("/{"физика".percent_encode()}", id)
    expect_redirect("/{"ФИЗИКА".percent_encode()}", "/{"физика".percent_encode()}")
  })
}
