// How the scripts start the built server, and sign in to it.
import exec
import json
import settings
import web

data Login is json.Json { name: Text, password: Text }
data Session is json.Json { token: Text }

// Starts the server, and waits until it says that it's ready.
pub fn start() -> exec.Child {
  program = settings.program("PROGRAM") else panic("PROGRAM isn't set")
  options = exec.Start {
    output: :pipe,
    error: :inherit,
    env: [
      exec.Variable { name: "CHAIR_NAME", value: "chair" },
      exec.Variable { name: "CHAIR_PASSWORD", value: "chair password" },
    ],
    overrides: exec.any_environment(),
  }

  :started(server) = exec.start(program, options) else panic("the server didn't start")
  if Exec.stream(server, :output)?.next() is none { panic("the server didn't start") }
  server
}

pub fn signed_in(route: Url, name: Str) -> web.Client {
  url = settings.url("URL") else panic("URL isn't set")
  var api = web.Client { site: web.site(url) }
  token =
    api.post_json<Session>(route, json.encode(Login { name, password: "{name} password" })).token
  api.auth = web.bearer_from_secret(copy token, url)
  api
}
