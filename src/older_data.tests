// Opens and uses what earlier versions of the program saved.
import server/scenarios { TestClient, as_user, start, write_file }
import ./circle {
  cards_in, correct, post, credit_of, deal_to, is_refused, mark_useful, raise_flag,
  references_flagged, set_clock, sign_up, references_held_by, try_correct, try_deciding, try_post,
  two_hosts,
}
import ./main

with scenarios

// Each is a folder in older_data/.
table Version        | opened_at: Str {
  // Commit b20d711, before the weekly limit and the least length of a critique. Flo posted eight
  // pictures within two seconds, and Bo's critique of the first is "ok".
  before_limits      | "2027-01-06T15:00:00Z"

  // Commit bbfe338. Di's critique of Ann's picture was free, and Bo's was paid for. Cy holds the
  // picture on a paid deal.
  before_flags       | "2027-01-07T12:00:00Z"

  // Commit a69a61e. Bo has critiqued Ann's `heron.jpg`, and Cy holds it.
  before_corrections | "2027-01-07T12:00:00Z"

  // Commit b661fb6, with every picture closed but Cy's two.
  // - Ann's `/photos/124` was removed on Ed's flag.
  // - Ann has `heron(1).jpg`, and Di `heron%281%29.jpg`.
  // - Bo critiqued Cy's `egret(1).jpg` and `./stork%282%29.jpg`, and Cy then corrected each 6
  //   times.
  // - Gus holds Flo's `bad.jpg` and `owl-2.jpg`, and has flagged both. The second was `owl.jpg`
  //   then, and has also been `owl(3).jpg` and `owl%283%29.jpg`.
  // - Gus critiqued Flo's `wren.jpg`. She corrected it to `car.jpg`, and flagged his critique.
  before_spellings   | "2027-01-07T18:00:00Z"

  // Commit a0640fc. Bo critiqued Ann's `heron.jpg`, which she corrected to `moved.jpg`, and Cy
  // holds it. Cy flagged Mal's `bad.jpg`, which he corrected to `nice.jpg` before it was removed.
  before_tidying     | "2027-01-07T18:00:00Z"
}

// A scene can't check a real password's hash, so it uses the sessions that are in the data.
table token_of(version: Version, name: Str) -> Str {
  :before_limits      | "bo"  => "s_5374879180ebc983e4fdf1505b9bcc3c"
  :before_limits      | "flo" => "s_e74b512c12a45467a44b233edaad5ba3"
  :before_flags       | "ann" => "s_89cdfd89e042d8ddc3cf1b517b589de7"
  :before_flags       | "cy"  => "s_d5fe66a005548f70fbdbc29841c901ea"
  :before_corrections | "ann" => "s_b419b4f6fefca5018471fd396543833b"
  :before_corrections | "bo"  => "s_60dc9a6590215f5de3f6e7f553db9ba9"
  :before_corrections | "cy"  => "s_b40b940d69e1054dd75eaebfba328dbf"
  :before_spellings   | "ann" => "s_bc67b5cd161c9d4f156d0a9a8b2043ac"
  :before_spellings   | "bo"  => "s_129691f70f684118dd853075176ffe47"
  :before_spellings   | "cy"  => "s_b523e03e2e15ddfdf0831811218a312f"
  :before_spellings   | "di"  => "s_fe4fe8a987b68a76f8b58a962e443c58"
  :before_spellings   | "ed"  => "s_c281bb8037d88314852fcaddf56e64f1"
  :before_spellings   | "flo" => "s_3e10c8be7c85cfa1ccf75de3353294ea"
  :before_spellings   | "gus" => "s_896eba9dd159b0e31c8961be0b33a334"
  :before_tidying     | "ann" => "s_d1b397ced7684dbb49f7f6982baf514a"
  :before_tidying     | "bo"  => "s_9a594896816c43dcffd68d5a50e09d7a"
  :before_tidying     | "cy"  => "s_e76c936fe34701eb5867b9b1b850a8ab"
  :before_tidying     | "mal" => "s_a720b35e645190422f3037ec909d298e"
  _                   | _     => panic("that session isn't listed")
}

const saved = embed "older_data/"

// Starts the server on what that version saved.
fn with_data(version: Version, scene: fn()) {
  scenarios.run(main.main, autostart: false, () => {
    for (path, bytes) in saved {
      if path.strip_prefix("{version.name}/") is some(name) { write_file("data/{name}", bytes) }
    }

    set_clock(version.opened_at)
    start([])
    scene()
  })
}

fn in_session(version: Version, name: Str) -> TestClient {
  as_user(name).with_header("authorization", "Bearer {token_of(version, name)}")
}

test "older data opens with its short critique, and its eight pictures from one day" {
  with_data(:before_limits, () => {
    flo = in_session(:before_limits, "flo")
    bo = in_session(:before_limits, "bo")
    listed = flo.get("/pictures")
    ids = List.filled_by(8, i => listed.text_at("items.{7 - i}.id"))

    critiques = flo.get("/pictures/{ids[0]}/critiques")
    expect critiques.text_at("items.0.text") == "ok" and listed.int_at("items.7.finished") == 1
    expect mark_useful(flo, critiques.text_at("items.0.id")).status() == 200
    expect bo.get("/credit").int_at("balance") == 1

    dealt = ["cy", "di", "ed"].flat_map(name => deal_to(sign_up(name)))
    expect ids.all(id => dealt.has(id))

    // By the second of these times, her first three are a week old.
    expect listed.text_at("items.4.posted_at") == "2027-01-06T14:34:51.809Z"
    for now in ["2027-01-06T16:00:00Z", "2027-01-13T14:34:51.700Z"] {
      set_clock(now)
      refused = try_post(flo, "bird-9")
      expect is_refused(refused, "too_many_this_week")
      expect refused.text_at("message").contains("2027-01-13T14:34:51.809Z")
    }

    set_clock("2027-01-13T14:34:51.809Z")
    expect try_post(flo, "bird-9").status() == 201
  })
}

test "a critique and a deal that were paid for before there were flags are refunded" {
  with_data(:before_flags, () => {
    (hal, _) = two_hosts()
    ann = in_session(:before_flags, "ann")
    cy = in_session(:before_flags, "cy")
    heron = cards_in(cy.get("/hand"))[0]
    critiques = ann.get("/pictures/{heron}/critiques")
    expect critiques.json_at("items.0.flag") == "null"
    expect ann.get("/pictures/{heron}").json_at("is_removed") == "false"
    expect credit_of(ann) == [0, 0, 1, 1]

    on_critique = raise_flag(ann, "critiques", critiques.text_at("items.0.id"))
    for id in [on_critique, raise_flag(cy, "pictures", heron)] {
      expect try_deciding(hal, id, "uphold").status() == 200
    }

    expect credit_of(ann) == [2, 0, 0, 0] and cards_in(cy.get("/hand")) == []
  })
}

test "a picture that was dealt before there were corrections is corrected, and isn't dealt twice" {
  with_data(:before_corrections, () => {
    ann = in_session(:before_corrections, "ann")
    bo = in_session(:before_corrections, "bo")
    cy = in_session(:before_corrections, "cy")
    heron = cards_in(cy.get("/hand"))[0]
    correct(ann, heron, "moved.jpg")
    hand = cy.get("/hand")
    expect hand.text_at("cards.0.reference") == "moved.jpg"
    expect hand.text_at("cards.0.due_at") == "2027-01-09T08:41:52.531Z"

    again = post(sign_up("di"), "heron.jpg")
    expect deal_to(ann) == [] and deal_to(bo) == [] and deal_to(cy) == [heron]
    expect deal_to(sign_up("ed")) == [heron, again]
  })
}

test "an older flag shows what the data says it's about, and later corrections don't move that" {
  with_data(:before_spellings, () => {
    (hal, _) = two_hosts()
    flo = in_session(:before_spellings, "flo")
    gus = in_session(:before_spellings, "gus")
    on_wren: (Text, Text?) = ("wren.jpg", "car.jpg")
    expect references_flagged(hal) == [("bad.jpg", none), ("owl-2.jpg", none), on_wren]

    bad = cards_in(gus.get("/hand"))[0]
    for reference in ["better.jpg", "nice.jpg"] { correct(flo, bad, reference) }
    expect references_flagged(hal) == [("bad.jpg", some("nice.jpg")), ("owl-2.jpg", none), on_wren]
  })
}

test "older data opens with two spellings of a picture, and recalls the spellings that were freed" {
  with_data(:before_spellings, () => {
    ann = in_session(:before_spellings, "ann")
    bo = in_session(:before_spellings, "bo")
    cy = in_session(:before_spellings, "cy")
    di = in_session(:before_spellings, "di")
    expect ann.get("/pictures").text_at("items.0.reference") == "heron(1).jpg"
    expect di.get("/pictures").text_at("items.0.reference") == "heron%281%29.jpg"

    again = ["egret%281%29.jpg", "stork(2).jpg"].map(reference => post(di, reference))
    freed = post(di, "/photos/124")
    expect deal_to(bo) == [freed] and deal_to(cy) == [freed] and deal_to(ann).has(again[0])

    egret = cy.get("/pictures").text_at("items.1.id")
    for i in 0..5 { correct(cy, egret, "again-{i}.jpg") }
    expect is_refused(try_correct(cy, egret, "again-5.jpg"), "too_many_corrections")
  })
}

test "an older removal frees its reference, and an older flag bars its own" {
  with_data(:before_spellings, () => {
    (hal, _) = two_hosts()
    ann = in_session(:before_spellings, "ann")
    ed = in_session(:before_spellings, "ed")
    flo = in_session(:before_spellings, "flo")
    expect is_refused(try_post(ann, "/photos/124"), "already_posted")
    freed = post(sign_up("jo"), "/photos/124")
    expect not deal_to(ann).has(freed) and not deal_to(ed).has(freed) and deal_to(flo).has(freed)

    correct(flo, flo.get("/pictures").text_at("items.2.id"), "nice.jpg")
    expect try_deciding(hal, hal.get("/flags").text_at("items.2.id"), "uphold").status() == 200
    expect is_refused(try_post(flo, "bad.jpg"), "already_posted")
  })
}

test "a card follows a correction to an older spelling only if it's the card that showed that" {
  with_data(:before_spellings, () => {
    flo = in_session(:before_spellings, "flo")
    gus = in_session(:before_spellings, "gus")
    [bad, owl] = cards_in(gus.get("/hand")) else panic("he holds two")
    correct(flo, bad, "./owl(3%29.jpg")
    expect references_held_by(gus) == ["bad.jpg", "owl-2.jpg"]
    correct(flo, bad, "nice.jpg")
    correct(flo, owl, "./owl(3%29.jpg")
    expect references_held_by(gus) == ["nice.jpg", "./owl(3%29.jpg"]
  })
}

test "two older pictures that now share a reference are dealt as two pictures" {
  with_data(:before_spellings, () => {
    (ann, di) = (in_session(:before_spellings, "ann"), in_session(:before_spellings, "di"))
    twins = [ann, di].map(member => {
      id = member.get("/pictures").text_at("items.0.id")
      expect member.post("/pictures/{id}/reopen", "").status() == 200
      id
    })

    jo = sign_up("jo")
    hand = deal_to(jo)
    expect twins.all(id => hand.has(id)) and deal_to(ann).has(twins[1])
    expect is_refused(try_post(jo, "./heron(1).jpg"), "already_posted")
  })
}

test "what corrections and removals saved still keeps a reference from those who had it" {
  with_data(:before_tidying, () => {
    ann = in_session(:before_tidying, "ann")
    bo = in_session(:before_tidying, "bo")
    cy = in_session(:before_tidying, "cy")
    mal = in_session(:before_tidying, "mal")
    for reference in ["./bad.jpg", "./nice.jpg", "./moved.jpg"] {
      expect is_refused(try_post(mal, reference), "already_posted")
    }

    di = sign_up("di")
    (heron, bad, nice) = (post(di, "./heron.jpg"), post(di, "./bad.jpg"), post(di, "./nice.jpg"))
    moved = ann.get("/pictures").text_at("items.0.id")
    for member in [ann, bo] { expect deal_to(member) == [bad, nice] }
    for member in [cy, mal] { expect deal_to(member) == [moved, heron] }
  })
}
