import tasks
import server/scenarios { anonymous, kill, start }
import ./circle {
  correct, credit_of, critique, deal_to, is_refused, log_in, pass_time, post, raise_flag,
  references_held_by, sign_up, sign_up_with_credit, spend, try_correct, try_critique, try_deciding,
  try_post, with_server,
}
import ./samples { picture_by }

with scenarios

test "a photographer corrects a reference, and the rest of the picture stays" {
  with_server(() => {
    ann = sign_up("ann")
    posted = try_post(ann, "https://example.com/heron.jgp")
    heron = posted.text_at("id")
    pass_time(1h)
    corrected = try_correct(ann, heron, "https://example.com/heron.jpg")
    expect corrected.status() == 200 and corrected.body == posted.body.replace(".jgp", ".jpg")
    again = try_correct(ann, heron, "https://example.com/heron.jpg")
    expect again.status() == 200 and again.body == corrected.body

    kill()
    start([])
    expect ann.get("/pictures/{heron}").body == corrected.body
    listed = ann.get("/pictures")
    expect listed.int_at("items.size") == 1 and listed.json_at("items.0") == corrected.body
    expect sign_up("bo").post("/hand", "").text_at("cards.0.reference")
      == "https://example.com/heron.jpg"
  })
}

test "a correction frees the old reference, and takes the new one" {
  with_server(() => {
    (ann, bo, cy, di) = (sign_up("ann"), sign_up("bo"), sign_up("cy"), sign_up("di"))
    slip = post(ann, "/photos/124")
    expect is_refused(try_post(di, "/photos/124"), "already_posted")
    correct(ann, slip, "/photos/123")
    posted = try_post(di, "/photos/124")
    expect posted.status() == 201
    expect is_refused(try_post(cy, "/photos/123"), "already_posted")
    expect deal_to(bo) == [slip, posted.text_at("id")]
  })
}

test "a mended reference isn't dealt again to those who let the picture lapse" {
  with_server(() => {
    (ann, bo, cy, di) = (sign_up("ann"), sign_up("bo"), sign_up("cy"), sign_up("di"))
    heron = post(ann, "heron.jgp")
    for idler in [bo, cy] { expect deal_to(idler) == [heron] }
    pass_time(48h)
    correct(ann, heron, "heron.jpg")
    expect is_refused(try_post(ann, "heron.jpg"), "already_posted")
    for idler in [bo, cy] { expect deal_to(idler) == [] }
    expect deal_to(di) == [heron] and references_held_by(di) == ["heron.jpg"]
  })
}

test "a correction changes no count, credit or deadline" {
  with_server(() => {
    (ann, host) = (sign_up_with_credit("ann", 2), log_in("host"))
    (bo, cy) = (sign_up("bo"), sign_up("cy"))
    heron = post(ann, "heron.jpg")
    _ = deal_to(bo)
    written = critique(bo, heron)
    _ = spend(ann, heron, 2)
    hand = cy.post("/hand", "")
    pass_time(24h)
    report = host.get("/report")

    corrected = try_correct(ann, heron, "/new/heron.jpg")
    expect ["finished", "pending", "credit"].map(name => corrected.int_at(name)) == [1, 1, 1]
    expect ann.get("/pictures/{heron}/critiques").text_at("items.0.id") == written
    expect credit_of(ann) == [0, 1, 1, 0] and host.get("/report").body == report.body
    expect cy.get("/hand").body == hand.body.replace("heron.jpg", "/new/heron.jpg")
    expect try_critique(cy, heron).status() == 201 and credit_of(ann) == [0, 1, 0, 1]

    pass_time(6 * 24h)  // It's now 7 days since she added the credit.
    expect credit_of(ann) == [1, 0, 0, 1]
  })
}

test "only its photographer corrects a reference, which is read as it is in a post" {
  with_server(() => {
    (ann, bo, di, host) = (sign_up("ann"), sign_up("bo"), sign_up("di"), log_in("host"))
    heron = post(ann, "heron.jpg")
    _ = post(di, "https://example.com/egret.jpg")
    taken = "HTTPS://EXAMPLE.COM:443/egret.jpg"
    for other in [bo, host] {
      for reference in ["crane.jpg", "heron.jpg", taken] {
        expect try_correct(other, heron, reference).status() == 404
      }
    }

    for reference in ["javascript:alert(1)", "", "a".repeat(2_001), "é".repeat(334)] {
      for member in [ann, bo] { expect try_correct(member, heron, reference).status() == 400 }
    }

    expect try_correct(anonymous(), heron, "crane.jpg").status() == 401
    expect try_correct(ann, "missing", "crane.jpg").status() == 404
    expect is_refused(try_correct(ann, heron, taken), "already_posted")
    expect ann.get("/pictures/{heron}").text_at("reference") == "heron.jpg"

    expect try_correct(ann, heron, "%68eron.jpg").text_at("reference") == "%68eron.jpg"
    expect try_correct(ann, heron, "héron 2.jpg").text_at("reference") == "h%C3%A9ron%202.jpg"
  })
}

test "a correction isn't one of the week's 5, and keeps a picture's place, or keeps it closed" {
  with_server(() => {
    (ann, bo) = (sign_up("ann"), sign_up("bo"))
    ids = List.filled_by(4, i => post(ann, "bird-{i}"))
    _ = ann.post("/pictures/{ids[3]}/close", "")
    expect try_correct(ann, ids[0], "first").json_at("is_open") == "true"
    expect try_correct(ann, ids[3], "fourth").json_at("is_open") == "false"
    expect try_post(ann, "fifth").status() == 201
    expect is_refused(try_post(ann, "sixth"), "too_many_this_week")
    expect is_refused(try_correct(ann, ids[1], "fourth"), "already_posted")
    correct(ann, ids[1], "second")
    expect deal_to(bo) == ids[..3]
  })
}

test "a flag outlasts a correction, and a removed picture can't be corrected" {
  with_server(() => {
    (ann, bo, host) = (sign_up("ann"), sign_up("bo"), log_in("host"))
    heron = post(ann, "heron.jpg")
    _ = deal_to(bo)
    flag = raise_flag(bo, "pictures", heron)
    correct(ann, heron, "mended.jpg")
    listed = host.get("/flags")
    expect listed.text_at("items.0.id") == flag
    expect listed.text_at("items.0.reference") == "heron.jpg"
    expect listed.text_at("items.0.corrected_to") == "mended.jpg"
    expect try_deciding(host, flag, "uphold").status() == 200

    _ = post(bo, "taken.jpg")
    for reference in ["other.jpg", "mended.jpg", "taken.jpg"] {
      expect is_refused(try_correct(ann, heron, reference), "removed")
    }

    expect try_correct(ann, heron, "").status() == 400
    expect try_correct(bo, heron, "other.jpg").status() == 404
    expect ann.get("/pictures/{heron}").text_at("reference") == "mended.jpg"
  })
}

test "of two corrections to one reference at once, one is kept" {
  with_server(() => {
    members = [sign_up("ann"), sign_up("di")]
    posted = members.map(member => try_post(member, "{member.name}.jpg"))
    ids = posted.map(reply => reply.text_at("id"))
    replies = simulate(
      only: [],
      () => tasks.map_index(2, i => try_correct(members[i], ids[i], "stork.jpg")),
    )

    expect replies.count(reply => reply.status() == 200) == 1
    loser = replies.find_where(reply => is_refused(reply, "already_posted")) else panic("none lost")
    expect members[loser].get("/pictures/{ids[loser]}").body == posted[loser].body
  })
}

test "a picture is corrected 5 times in all, however requests race" {
  with_server(() => {
    (ann, bo, di) = (sign_up("ann"), sign_up("bo"), sign_up("di"))
    (own, other) = (post(ann, "a.jpg"), post(di, "d.jpg"))
    expect deal_to(bo) == [own, other]
    for reference in ["1.jpg", "2.jpg", "3.jpg", "./3.jpg", "./3.jpg"] {
      correct(ann, own, reference)
    }

    expect is_refused(try_correct(ann, own, "d.jpg"), "already_posted")
    rivals = ["x.jpg", "y.jpg"]
    replies = simulate(only: [], () => tasks.map_index(2, i => try_correct(ann, own, rivals[i])))
    expect replies.count(reply => is_refused(reply, "too_many_corrections")) == 1
    winner = replies.find_where(reply => reply.status() == 200) else panic("none won")

    kill()
    start([])
    expect is_refused(try_correct(ann, own, "z.jpg"), "too_many_corrections")
    expect is_refused(try_correct(ann, own, "./{rivals[winner]}"), "too_many_corrections")
    expect is_refused(try_correct(ann, own, "d.jpg"), "already_posted")
    expect try_correct(ann, own, "").status() == 400
    expect try_correct(di, own, "z.jpg").status() == 404
    expect try_correct(ann, own, rivals[winner]).body == replies[winner].body

    refused = post(di, "z.jpg")
    expect deal_to(bo) == [own, other, refused]
    correct(ann, post(ann, "b.jpg"), "c.jpg")

    expect try_deciding(log_in("host"), raise_flag(bo, "pictures", own), "uphold").status() == 200
    expect is_refused(try_correct(ann, own, "w.jpg"), "removed")
  })
}

test "older pictures that share a reference may each keep it" {
  var state = State {}
  for (id, reference) in [("ann", "heron"), ("bo", "%68eron")] {
    state.pictures.insert(id, picture_by(id, reference))
  }

  expect set_reference(edit state, "bo", "bo", "h%65ron").reference == "h%65ron"
  expect set_reference(edit state, "bo", "bo", "gull") succeeds
  expect set_reference(edit state, "bo", "bo", "heron") fails error.Error {
    code: "already_posted",
    ..,
  }
}
