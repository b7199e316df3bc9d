// Helpers for the scripts that run the built server.
import exec
import json { Json }
import settings
import web

const password = "a long password"

data Token is Json { token: Text }
pub data Record is Json { id: Text, address: Text }

// Starts the server, and waits until it says that it's ready.
pub fn start() -> exec.Child {
  program = settings.program("PROGRAM") else panic("PROGRAM isn't set")
  admin = [
    exec.EnvVar { name: "ADMIN_NAME", value: "root" },
    exec.EnvVar { name: "ADMIN_PASSWORD", value: password },
  ]

  options = exec.Start {
    output: :pipe,
    error: :discard,
    settings: admin,
    overrides: exec.any_environment(),
  }

  :started(server) = exec.start(program, options) else panic("the server didn't start")
  if Exec.stream(server, :output)?.next() is none { panic("the server didn't start") }
  server
}

pub fn log_in(name: Str) -> web.Client {
  url = settings.url("URL") else panic("URL isn't set")
  var api = web.Client { site: web.site(url), timeout: 120s }
  body = json.object().put("name", name).put("password", password).finish()
  login = api.post_json<Token>("/_api/login", body)
  api.auth = web.bearer_from_secret(copy login.token, url)
  api
}

pub fn add_webmaster(admin: web.Client, department: Str, name: Str) -> web.Client {
  login = json.object().put("name", name).put("password", password).finish()
  _ = admin.post("/_api/people", :json(login))
  seat = web.Request { method: "PUT", body: :json(`{"role":"webmaster"}`) }
  _ = admin.request("/_api/departments/{department}/staff/{name}", seat)
  log_in(name)
}

pub fn path_of(address: Str) -> Url {
  Url.inside("/", address.split('/').map(part => part.percent_encode()).join("/"))
    else panic("an address is malformed")
}

pub fn check_redirect(api: web.Client, from: Str, to: Str) {
  :response(reply) = api.send(path_of(from), web.Request {}) else panic("there was no reply")
  if reply.status != 301 or reply.header("location") != to { panic("a redirect is wrong") }
}
