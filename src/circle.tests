// What the scenes share. They run the real server on a simulated network, disk and clock.
import json
import time
import server/scenarios {
  Reply, TestClient, anonymous, as_user, checkpoint, move_clock, start, wait,
}
import ./main

pub fn with_server(scene: fn()) {
  scenarios.run(main.main, settings: ["ADMIN_NAME=host", "ADMIN_PASSWORD=host password"], scene)
}

// Adds the hosts Hal and Ida, by starting the server with each name.
pub fn two_hosts() -> (TestClient, TestClient) {
  for name in ["hal", "ida"] {
    start(["ADMIN_NAME={name}", "ADMIN_PASSWORD={name} password"])
  }

  (log_in("hal"), log_in("ida"))
}

pub fn sign_up(name: Str) -> TestClient {
  as_user(name).with_login(anonymous().post("/join", "name={name}&password={name}+password", :form))
}

pub fn log_in(name: Str) -> TestClient {
  as_user(name)
    .with_login(anonymous().post("/login", "name={name}&password={name}+password", :form))
}

pub fn try_post(member: TestClient, reference: Str, caption: Str = "At dawn") -> Reply {
  member.post(
    "/pictures",
    json.object().put("reference", reference).put("caption", caption).finish(),
  )
}

// Posts a picture, and returns its id.
pub fn post(member: TestClient, reference: Str) -> Text {
  try_post(member, reference).text_at("id")
}

pub fn try_correct(member: TestClient, picture: Str, reference: Str) -> Reply {
  member.post("/pictures/{picture}/reference", json.object().put("reference", reference).finish())
}

pub fn correct(member: TestClient, picture: Str, reference: Str) {
  expect try_correct(member, picture, reference).status() == 200
}

pub fn is_refused(reply: Reply, code: Str) -> Bool {
  reply.status() == 409 and reply.text_at("error") == code
}

// Returns the ids of the pictures in a hand, oldest first.
pub fn cards_in(hand: Reply) -> List<Text> {
  List.filled_by(hand.int_at("cards.size"), i => hand.text_at("cards.{i}.picture"))
}

pub fn references_held_by(reviewer: TestClient) -> List<Text> {
  hand = reviewer.get("/hand")
  List.filled_by(hand.int_at("cards.size"), i => hand.text_at("cards.{i}.reference"))
}

pub fn deal_to(reviewer: TestClient) -> List<Text> { cards_in(reviewer.post("/hand", "")) }

pub fn try_critique(reviewer: TestClient, picture: Str, text: Str = "Crop it tighter.") -> Reply {
  reviewer.post("/pictures/{picture}/critiques", json.object().put("text", text).finish())
}

// Writes a critique, and returns its id.
pub fn critique(reviewer: TestClient, picture: Str) -> Text {
  try_critique(reviewer, picture).text_at("id")
}

// Posts a picture and gets it its free first critique, so that its next deals can be paid for.
pub fn post_heard(member: TestClient, reference: Str) -> Text {
  (id, reviewer) = (post(member, reference), sign_up("{reference}-reviewer"))
  _ = deal_to(reviewer)
  _ = critique(reviewer, id)
  id
}

// Moves the date on, and gives the server a few seconds to act on what has come due.
pub fn pass_time(duration: Duration) {
  move_clock(duration)
  wait(3s)
}

pub fn set_clock(to: Str) {
  move_clock((time.parse(to) else panic("that isn't a time")) - Moment.from_ms(checkpoint().at))
}

pub fn mark_useful(recipient: TestClient, id: Str) -> Reply {
  recipient.post("/critiques/{id}/useful", "")
}

pub fn spend(member: TestClient, picture: Str, amount: Int) -> Reply {
  member.post("/pictures/{picture}/credit", json.object().put("amount", amount).finish())
}

// The member's balance, and then what's waiting, held and spent.
pub fn credit_of(member: TestClient) -> List<Int> {
  reply = member.get("/credit")
  ["balance", "waiting", "held", "spent"].map(name => reply.int_at(name))
}

// Returns a new member with up to 3 credits. Call it before any picture is open.
pub fn sign_up_with_credit(name: Str, credits: Int = 3) -> TestClient {
  (member, admirer) = (sign_up(name), sign_up("{name}-admirer"))
  for i in 0..credits { _ = post(admirer, "{name}-admirer-{i}") }
  for picture in deal_to(member) {
    _ = mark_useful(admirer, critique(member, picture))
    _ = admirer.post("/pictures/{picture}/close", "")
  }

  member
}

// `kind` is "critiques" or "pictures".
pub fn try_flag(member: TestClient, kind: Str, id: Str, reason: Str = "Pasted") -> Reply {
  member.post("/{kind}/{id}/flag", json.object().put("reason", reason).finish())
}

// Raises a flag, and returns its id.
pub fn raise_flag(member: TestClient, kind: Str, id: Str) -> Text {
  try_flag(member, kind, id).text_at("id")
}

// The `reference` and `corrected_to` of each flag in a host's list, oldest first.
pub fn references_flagged(host: TestClient) -> List<(Text, Text?)> {
  listed = host.get("/flags?limit=200")
  List
    .filled_by(listed.int_at("items.size"), i => {
      corrected_to = json.decode<Text?>(listed.json_at("items.{i}.corrected_to"))
      (listed.text_at("items.{i}.reference"), corrected_to)
    })
    .reversed()
}

// `action` is "uphold" or "dismiss".
pub fn try_deciding(host: TestClient, id: Str, action: Str) -> Reply {
  host.post("/flags/{id}/{action}", "")
}
