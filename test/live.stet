// What the scripts share, which run the built server. Its path is in PROGRAM, and its address in
// URL.
import exec
import json { Json }
import settings
import web

data Login is Json { name: Text, password: Text }
data Joined is Json { token: Text }
pub data NewPicture is Json { reference: Text, caption: Text }
pub data Correction is Json { reference: Text }
pub data NewFlag is Json { reason: Text }
pub data Saved is Json { id: Text }
pub data Card is Json { picture: Text, reference: Text }
pub data Hand is Json { cards: List<Card> }
pub data Deals is Json { pending: Int, struck: Int, withdrawn: Int }
pub data Report is Json { deals: Deals }

const password = "a long password"

// Starts the server, and waits until it says that it's ready.
pub fn start() -> exec.Child {
  program = settings.program("PROGRAM") else panic("PROGRAM isn't set")
  options = exec.Start {
    output: :pipe,
    overrides: exec.any_environment(),
    settings: [
      exec.EnvVar { name: "ADMIN_NAME", value: "host" },
      exec.EnvVar { name: "ADMIN_PASSWORD", value: password },
    ],
  }

  :started(server) = exec.start(program, options) else panic("the server didn't start")
  if Exec.stream(server, :output)?.next() is none { panic("the server didn't start") }
  server
}

// `route` is "join" or "login".
pub fn enter(route: Str, name: Str) -> web.Client {
  url = settings.url("URL") else panic("URL isn't set")
  var api = web.Client { site: web.site(url) }
  login = Login { name, password }
  api.auth =
    web.bearer_from_secret(copy api.post_json<Joined>("/{route}", json.encode(login)).token, url)
  api
}
