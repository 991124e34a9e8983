// Runs a busy circle on the built server, with every text at its largest, and then kills it.
// The program's path is in PROGRAM, and its address in URL.
import exec
import json { Json }
import settings
import tasks
import unix
import web

data Login is Json { name: Text, password: Text }
data Joined is Json { token: Text }
data NewPicture is Json { reference: Text, caption: Text }
data NewCritique is Json { text: Text }
data Saved is Json { id: Text }
data Card is Json { picture: Text }
data Hand is Json { cards: List<Card> }
data Picture is Json { finished: Int }
data Pictures is Json { items: List<Picture> }

const members = 120
const pictures_each = 5
const rounds = 3

// Starts the server, and waits until it says that it's ready.
fn start() -> exec.Child {
  program = settings.program("PROGRAM") else panic("PROGRAM isn't set")
  options = exec.Start { output: :pipe, overrides: exec.any_environment() }
  :started(server) = exec.start(program, options) else panic("the server didn't start")
  if Exec.stream(server, :output)?.next() is none { panic("the server didn't start") }
  server
}

fn join(number: Int) -> web.Client {
  url = settings.url("URL") else panic("URL isn't set")
  var api = web.Client { site: web.site(url) }
  login = Login { name: "member-{number}", password: "a long password" }
  api.auth =
    web.bearer_from_secret(copy api.post_json<Joined>("/join", json.encode(login)).token, url)
  api
}

fn post_pictures(member: web.Client, number: Int) {
  for i in 0..pictures_each {
    picture = NewPicture {
      reference: "{number}-{i}-".pad_end(2_000, 'a'),
      caption: "📷".repeat(500),
    }

    _ = member.post_json<Saved>("/pictures", json.encode(picture))
  }
}

fn review(member: web.Client) {
  critique = json.encode(NewCritique { text: "𠀀".repeat(4_000) })  // a letter of four bytes
  for _ in 0..rounds {
    cards = member.post_json<Hand>("/hand", "\{}").cards
    if cards.size != 3 { panic("a hand isn't full") }
    for card in cards {
      _ = member.post_json<Saved>("/pictures/{card.picture}/critiques", critique)
    }
  }
}

fn main() {
  var server = start()
  circle = List.filled_by(members, number => join(number))
  _ = tasks.map_index(members, number => post_pictures(circle[number], number))
  _ = tasks.map_index(members, number => review(circle[number]))

  _ = exec.stop(server, :kill, 0s)
  server = start()
  counts =
    circle.flat_map(member => member.get_json<Pictures>("/pictures").items.map(it => it.finished))
  if counts.sum() != members * rounds * 3 { panic("a critique is lost") }

  // There were 1,080 critiques for 600 pictures.
  if not counts.all(count => 1 <= count <= 2) { panic("the critiques weren't spread evenly") }

  // On Windows, :term is a kill.
  stopped = exec.stop(server, :term, 10s)
  if stopped is not :exited(0) and Process.system() is not :windows {
    panic("the server didn't stop cleanly")
  }
}
