// Runs a busy circle on the built server, with every text at its largest, and then kills it.
import exec
import json { Json }
import tasks
import unix
import web
import ./live { Correction, Deals, enter, Hand, NewFlag, NewPicture, Report, Saved, start }

data NewCritique is Json { text: Text }
data Listing is Json { items: List<Saved> }
data Picture is Json { finished: Int }
data Pictures is Json { items: List<Picture> }

const members = 120
const pictures_each = 5
const rounds = 3

fn post_pictures(member: web.Client, number: Int) {
  for i in 0..pictures_each {
    picture = NewPicture {
      reference: "{number}-{i}-".pad_end(2_000, 'a'),
      caption: "📷".repeat(500),
    }

    _ = member.post_json<Saved>("/pictures", json.encode(picture))
  }
}

fn review(member: web.Client) {
  critique = json.encode(NewCritique { text: "𠀀".repeat(4_000) })  // a letter of four bytes
  for _ in 0..rounds {
    cards = member.post_json<Hand>("/hand", "\{}").cards
    if cards.size != 3 { panic("a hand isn't full") }
    for card in cards {
      _ = member.post_json<Saved>("/pictures/{card.picture}/critiques", critique)
    }
  }
}

fn flag(member: web.Client, kind: Str, id: Str) -> Saved {
  member.post_json<Saved>("/{kind}/{id}/flag", json.encode(NewFlag { reason: "📷".repeat(500) }))
}

// Closes the member's pictures, and flags every critique of them.
fn close_and_flag(member: web.Client) {
  for picture in member.get_json<Listing>("/pictures").items {
    _ = member.post_json<Saved>("/pictures/{picture.id}/close", "\{}")
    for critique in member.get_json<Listing>("/pictures/{picture.id}/critiques").items {
      _ = flag(member, "critiques", critique.id)
    }
  }
}

// Every member holds this picture.
fn correct(photographer: web.Client, picture: Str, circle: [web.Client]) {
  for i in 0..5 {
    reference = "{i}-".pad_end(2_000, 'b')
    correction = json.encode(Correction { reference })
    _ = photographer.post_json<Saved>("/pictures/{picture}/reference", correction)
    if circle[i].get_json<Hand>("/hand").cards[0].reference != reference {
      panic("a card didn't follow a correction")
    }
  }
}

// Every member flags the one picture that's left. It's corrected, and the host upholds every flag.
fn moderate(circle: [web.Client]) {
  _ = tasks.map_index(members, number => close_and_flag(circle[number]))
  (host, newcomer) = (enter("login", "host"), enter("join", "newcomer"))
  picture = newcomer.post_json<Saved>("/pictures", json.encode(NewPicture {
    reference: "dead-link",
    caption: "Gone",
  }))

  flags = tasks.map_index(members, number => {
    _ = circle[number].post_json<Hand>("/hand", "\{}")
    flag(circle[number], "pictures", picture.id)
  })

  correct(newcomer, picture.id, circle)
  _ = host.post_json<Saved>("/flags/{flags[0].id}/uphold", "\{}")
  loop {
    page = host.get_json<Listing>("/flags?limit=200").items
    if page.is_empty() { break }
    for open in page { _ = host.post_json<Saved>("/flags/{open.id}/uphold", "\{}") }
  }

  expected = Deals { pending: 0, struck: members * rounds * 3, withdrawn: members }
  if host.get_json<Report>("/report").deals != expected { panic("a flag wasn't acted on") }
}

fn main() {
  var server = start()
  circle = List.filled_by(members, number => enter("join", "member-{number}"))
  _ = tasks.map_index(members, number => post_pictures(circle[number], number))
  _ = tasks.map_index(members, number => review(circle[number]))

  _ = exec.stop(server, :kill, 0s)
  server = start()
  counts =
    circle.flat_map(member => member.get_json<Pictures>("/pictures").items.map(it => it.finished))
  if counts.sum() != members * rounds * 3 { panic("a critique is lost") }

  // There were 1,080 critiques for 600 pictures.
  if not counts.all(count => 1 <= count <= 2) { panic("the critiques weren't spread evenly") }

  moderate(circle)

  // On Windows, :term is a kill.
  stopped = exec.stop(server, :term, 10s)
  if stopped is not :exited(0) and Process.system() is not :windows {
    panic("the server didn't stop cleanly")
  }
}
