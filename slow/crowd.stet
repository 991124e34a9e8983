// Corrects and removes the longest reference while 10,000 members hold it, on the built server.
// Signing them up can take minutes, so the gate doesn't run it. README.md says how to.
import exec
import json { Json }
import settings
import tasks
import web

data Login is Json { name: Text, password: Text }
data Joined is Json { token: Text }
data NewPicture is Json { reference: Text, caption: Text }
data Correction is Json { reference: Text }
data NewFlag is Json { reason: Text }
data Saved is Json { id: Text }
data Card is Json { picture: Text }
data Hand is Json { cards: List<Card> }
data Deals is Json { pending: Int, withdrawn: Int }
data Report is Json { deals: Deals }

const holders = 10_000

// Starts the server, and stops it once `work` is done.
fn with_server<E>(work: fn() fails E) {
  program = settings.program("PROGRAM") else panic("PROGRAM isn't set")
  options = exec.Start {
    output: :pipe,
    overrides: exec.any_environment(),
    settings: [
      exec.EnvVar { name: "ADMIN_NAME", value: "host" },
      exec.EnvVar { name: "ADMIN_PASSWORD", value: "a long password" },
    ],
  }

  :started(server) = exec.start(program, options) else panic("the server didn't start")
  if Exec.stream(server, :output)?.next() is none { panic("the server didn't start") }
  work()
  _ = exec.stop(server, :term, 10s)
}

fn enter(route: Str, name: Str) -> web.Client {
  url = settings.url("URL") else panic("URL isn't set")
  var api = web.Client { site: web.site(url) }
  login = Login { name, password: "a long password" }
  api.auth =
    web.bearer_from_secret(copy api.post_json<Joined>("/{route}", json.encode(login)).token, url)
  api
}

fn draw(member: web.Client) -> Int { member.post_json<Hand>("/hand", "\{}").cards.size }

fn post_picture() {
  picture = NewPicture { reference: "/a" + "|".repeat(1_990), caption: "At dawn" }
  _ = enter("join", "mal").post_json<Saved>("/pictures", json.encode(picture))
}

fn add_holders(first: Int, count: Int) {
  _ = tasks.map_index(4, lane => {
    for number in first + lane..first + count by 4 {
      if draw(enter("join", "holder-{number}")) != 1 { panic("a member wasn't dealt it") }
    }
  })
}

fn correct_and_remove() {
  (mal, holder, host) = (enter("login", "mal"), enter("login", "holder-0"), enter("login", "host"))
  id = copy holder.get_json<Hand>("/hand").cards[0].picture
  flag = holder.post_json<Saved>("/pictures/{id}/flag", json.encode(NewFlag { reason: "Bad" }))
  for start in ["/b", "/a"] {
    correction = Correction { reference: start + "|".repeat(1_990) }
    _ = mal.post_json<Saved>("/pictures/{id}/reference", json.encode(correction))
  }

  _ = host.post_json<Saved>("/flags/{flag.id}/uphold", "\{}")
  expected = Deals { pending: 0, withdrawn: holders }
  if host.get_json<Report>("/report").deals != expected { panic("a card wasn't withdrawn") }
  if draw(enter("join", "newcomer")) != 0 { panic("a removed picture was dealt") }
}

fn main() {
  with_server(post_picture)

  // A server lets one address sign up 600 members in an hour, so each batch has a new one.
  for first in 0..holders by 500 { with_server(() => add_holders(first, 500)) }
  with_server(correct_and_remove)
}
