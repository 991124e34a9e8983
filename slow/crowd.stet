// Corrects and removes the longest reference while 10,000 members hold it, on the built server.
// Signing them up can take minutes, so the gate doesn't run it. README.md says how to.
import exec
import json
import tasks
import web
import /test/live { Correction, Deals, enter, Hand, NewFlag, NewPicture, Report, Saved }

const holders = 10_000

// Starts the server, and stops it once `work` is done.
fn with_server<E>(work: fn() fails E) {
  server = live.start()
  work()
  _ = exec.stop(server, :term, 10s)
}

fn draw(member: web.Client) -> Int { member.post_json<Hand>("/hand", "\{}").cards.size }

fn post_picture() {
  picture = NewPicture { reference: "/a" + "|".repeat(1_990), caption: "At dawn" }
  _ = enter("join", "mal").post_json<Saved>("/pictures", json.encode(picture))
}

fn add_holders(first: Int, count: Int) {
  _ = tasks.map_index(4, lane => {
    for number in first + lane..first + count by 4 {
      if draw(enter("join", "holder-{number}")) != 1 { panic("a member wasn't dealt it") }
    }
  })
}

fn correct_and_remove() {
  (mal, holder, host) = (enter("login", "mal"), enter("login", "holder-0"), enter("login", "host"))
  id = copy holder.get_json<Hand>("/hand").cards[0].picture
  flag = holder.post_json<Saved>("/pictures/{id}/flag", json.encode(NewFlag { reason: "Bad" }))
  for start in ["/b", "/a"] {
    correction = Correction { reference: start + "|".repeat(1_990) }
    _ = mal.post_json<Saved>("/pictures/{id}/reference", json.encode(correction))
  }

  _ = host.post_json<Saved>("/flags/{flag.id}/uphold", "\{}")
  expected = Deals { pending: 0, struck: 0, withdrawn: holders }
  if host.get_json<Report>("/report").deals != expected { panic("a card wasn't withdrawn") }
  if draw(enter("join", "newcomer")) != 0 { panic("a removed picture was dealt") }
}

fn main() {
  with_server(post_picture)

  // A server lets one address sign up 600 members in an hour, so each batch has a new one.
  for first in 0..holders by 500 { with_server(() => add_holders(first, 500)) }
  with_server(correct_and_remove)
}
