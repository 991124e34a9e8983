import server/scenarios { kill, start }
import ./circle {
  cards_in, correct, references_held_by, try_correct, credit_of, critique, deal_to, is_refused,
  log_in, mark_useful, pass_time, post, raise_flag, sign_up, sign_up_with_credit, spend,
  try_critique, try_deciding, try_flag, try_post, two_hosts, with_server,
}
import ./samples { add_deal, noon, picture_by }
import ./state { Outcome, Wallet }

with scenarios

test "a removed picture leaves every hand, and its credit comes back once" {
  with_server(() => {
    (hal, _) = two_hosts()
    ann = sign_up_with_credit("ann", 2)
    (bo, cy, di) = (sign_up("bo"), sign_up("cy"), sign_up("di"))
    heron = post(ann, "heron")
    free = bo.post("/hand", "")
    _ = spend(ann, heron, 2)
    paid = cy.post("/hand", "")
    flags = [bo, cy].map(reviewer => raise_flag(reviewer, "pictures", heron))
    expect bo.get("/hand").body == free.body and cy.get("/hand").body == paid.body
    for other in [ann, di] { expect try_flag(other, "pictures", heron).status() == 404 }
    expect credit_of(ann) == [0, 1, 1, 0]
    expect ann.get("/pictures/{heron}").json_at("is_removed") == "false"

    expect try_deciding(hal, flags[0], "uphold").status() == 200
    expect cards_in(bo.get("/hand")) == [] and cards_in(cy.get("/hand")) == []
    expect hal.get("/flags").int_at("items.size") == 0
    expect is_refused(try_deciding(hal, flags[1], "dismiss"), "already_decided")
    expect is_refused(ann.post("/pictures/{heron}/reopen", ""), "removed")
    expect is_refused(try_post(ann, "heron"), "already_posted")
    expect is_refused(spend(ann, heron, 1), "removed")
    expect try_flag(cy, "pictures", heron).status() == 404 and deal_to(di) == []
    shown = ann.post("/pictures/{heron}/close", "")
    expect shown.json_at("is_removed") == "true" and shown.json_at("is_open") == "false"
    expect shown.int_at("pending") == 0 and shown.int_at("credit") == 0

    report = hal.get("/report")
    expect report.json_at("deals")
      == `{"finished":2,"pending":0,"ignored":0,"struck":0,"withdrawn":2}`
    for later in [0s, 48h, 7 * 24h] {
      pass_time(later)
      expect credit_of(ann) == [2, 0, 0, 0] and hal.get("/report").body == report.body
      expect is_refused(try_critique(cy, heron), "removed")
    }
  })
}

test "a closed picture is removed after its flagger's card has gone, and keeps its critiques" {
  with_server(() => {
    (hal, _) = two_hosts()
    (ann, bo, cy) = (sign_up("ann"), sign_up("bo"), sign_up("cy"))
    heron = post(ann, "heron")
    _ = deal_to(bo)
    id = raise_flag(bo, "pictures", heron)
    pass_time(48h)
    expect try_flag(bo, "pictures", heron).status() == 404
    expect deal_to(cy) == [heron]
    written = critique(cy, heron)
    _ = ann.post("/pictures/{heron}/close", "")

    expect hal.get("/flags").text_at("items.0.id") == id
    expect try_deciding(hal, id, "uphold").status() == 200
    shown = ann.get("/pictures/{heron}")
    expect shown.json_at("is_removed") == "true" and shown.int_at("finished") == 1
    expect hal.get("/report").json_at("deals")
      == `{"finished":1,"pending":0,"ignored":1,"struck":0,"withdrawn":0}`
    expect is_refused(try_critique(bo, heron), "too_late")
    expect mark_useful(ann, written).status() == 200 and cy.get("/credit").int_at("earned") == 1
  })
}

test "a removal leaves other flags alone, and the picture still counts toward the week's 5" {
  with_server(() => {
    (hal, _) = two_hosts()
    (ann, bo, cy) = (sign_up("ann"), sign_up("bo"), sign_up("cy"))
    (heron, gull) = (post(ann, "heron"), post(ann, "gull"))
    for reviewer in [bo, cy, hal] { _ = deal_to(reviewer) }
    on_heron = raise_flag(bo, "pictures", heron)
    on_gull = raise_flag(bo, "pictures", gull)
    _ = raise_flag(hal, "pictures", heron)  // This is upheld with Bo's.
    on_critique = raise_flag(ann, "critiques", critique(bo, heron))
    written = critique(cy, heron)
    expect try_deciding(hal, on_heron, "uphold").status() == 200

    listed = log_in("ida").get("/flags")
    expect listed.int_at("items.size") == 2
    expect listed.text_at("items.0.id") == on_critique and listed.text_at("items.1.id") == on_gull
    expect cards_in(hal.get("/hand")) == [gull]
    expect try_deciding(hal, raise_flag(ann, "critiques", written), "uphold").status() == 200
    expect ann.get("/pictures/{heron}").int_at("finished") == 1

    for name in ["tern", "wren", "owl"] { _ = post(ann, name) }
    expect is_refused(try_post(ann, "crow"), "too_many_this_week")
  })
}

test "a removed picture's reference is free for other members, and new to whoever hasn't had it" {
  with_server(() => {
    (ann, bo, cy, di) = (sign_up("ann"), sign_up("bo"), sign_up("cy"), sign_up("di"))
    slip = post(ann, "/photos/124")
    _ = deal_to(bo)
    expect try_deciding(log_in("host"), raise_flag(bo, "pictures", slip), "uphold").status() == 200
    expect ann.get("/pictures/{slip}").text_at("reference") == "/photos/124"
    expect is_refused(try_post(ann, "/photos/124"), "already_posted")

    posted = try_post(di, "/photos/124")
    expect posted.status() == 201 and is_refused(try_post(cy, "/photos/124"), "already_posted")
    expect deal_to(ann) == [] and deal_to(bo) == [] and deal_to(cy) == [posted.text_at("id")]
    expect is_refused(spend(ann, slip, 1), "removed")
  })
}

test "a correction before a removal doesn't let a photographer use the flagged reference again" {
  with_server(() => {
    (mal, bo, cy, di) = (sign_up("mal"), sign_up("bo"), sign_up("cy"), sign_up("di"))
    (bad, other) = (post(mal, "bad.jpg"), post(mal, "other.jpg"))
    expect deal_to(bo) == [bad, other]
    flag = raise_flag(bo, "pictures", bad)
    correct(mal, bad, "/photos/7")
    expect try_deciding(log_in("host"), flag, "uphold").status() == 200
    for reference in ["bad.jpg", "./bad.jpg", "/photos/7"] {
      expect is_refused(try_post(mal, reference), "already_posted")
      expect is_refused(try_correct(mal, other, reference), "already_posted")
    }

    own = post(di, "/photos/7")
    expect deal_to(bo) == [other] and deal_to(cy) == [other, own]
    expect try_post(di, "bad.jpg").status() == 201
  })
}

test "a removal bars the reference of each flag that it upheld, and of no other" {
  with_server(() => {
    (mal, host) = (sign_up("mal"), log_in("host"))
    picture = post(mal, "first")
    flags = ["dismissed", "upheld", "swept"].map(reference => {
      reviewer = sign_up(reference)
      correct(mal, picture, reference)
      _ = deal_to(reviewer)
      raise_flag(reviewer, "pictures", picture)
    })

    correct(mal, picture, "last")
    early = post(mal, "swept")
    expect try_deciding(host, flags[0], "dismiss").status() == 200
    expect try_deciding(host, flags[1], "uphold").status() == 200
    for reference in ["first", "dismissed"] { expect try_post(mal, reference).status() == 201 }
    expect is_refused(try_post(mal, "upheld"), "already_posted")

    // A picture that already had one keeps it, until it's corrected.
    correct(mal, early, "swept")
    expect is_refused(try_correct(mal, early, "./swept"), "already_posted")
    correct(mal, early, "moved")
    expect is_refused(try_correct(mal, early, "swept"), "already_posted")
  })
}

test "a card doesn't follow a correction to a removed picture that its holder has had" {
  with_server(() => {
    (ann, bo, cy, di) = (sign_up("ann"), sign_up("bo"), sign_up("cy"), sign_up("di"))
    slip = post(ann, "heron")
    _ = deal_to(bo)
    _ = try_deciding(log_in("host"), raise_flag(bo, "pictures", slip), "uphold")
    gull = post(di, "gull")
    for holder in [ann, bo, cy] { expect deal_to(holder) == [gull] }
    correct(di, gull, "./heron")
    expect [ann, bo, cy].flat_map(references_held_by) == ["gull", "gull", "./heron"]
  })
}

test "a reference that's removed twice is barred to both photographers, and new to neither" {
  with_server(() => {
    (ann, bo, cy, di) = (sign_up("ann"), sign_up("bo"), sign_up("cy"), sign_up("di"))
    for (photographer, reviewer) in [(ann, bo), (bo, cy)] {
      posted = try_post(photographer, "heron.jpg")
      expect posted.status() == 201 and deal_to(reviewer) == [posted.text_at("id")]
      flag = raise_flag(reviewer, "pictures", posted.text_at("id"))
      expect try_deciding(log_in("host"), flag, "uphold").status() == 200
    }

    kill()
    start([])
    for member in [ann, bo] {
      expect is_refused(try_post(member, "heron.jpg"), "already_posted")
    }

    third = try_post(di, "heron.jpg")
    expect third.status() == 201
    for member in [ann, bo, cy] { expect deal_to(member) == [] }
    expect deal_to(sign_up("ed")) == [third.text_at("id")]
  })
}

test "striking a critique doesn't bar the reference that it was about" {
  with_server(() => {
    (ann, bo, cy, host) = (sign_up("ann"), sign_up("bo"), sign_up("cy"), log_in("host"))
    first = post(ann, "heron.jpg")
    _ = deal_to(bo)
    written = critique(bo, first)
    correct(ann, first, "car.jpg")
    expect deal_to(cy) == [first]
    for flag in [raise_flag(ann, "critiques", written), raise_flag(cy, "pictures", first)] {
      expect try_deciding(host, flag, "uphold").status() == 200
    }

    expect is_refused(try_post(ann, "car.jpg"), "already_posted")
    second = try_post(ann, "heron.jpg")
    expect second.status() == 201 and deal_to(bo) == [] and deal_to(cy) == [second.text_at("id")]
  })
}

test "a card that's overdue when its picture is removed was ignored, and not withdrawn" {
  var state = State {}
  state.pictures.insert("heron", picture_by("ann", "heron"))
  state.wallets.put("ann", Wallet { earned: 2, held: 2 })
  for (reviewer, dealt_at) in [("bo", noon), ("cy", noon + 1ms)] {
    add_deal(edit state, reviewer, "heron", dealt_at)
    expect state.deals.update((reviewer, "heron"), it => { it.is_paid = true })
  }

  remove(edit state, "heron", noon + 48h)
  expect state.deals.all().values().map(deal => deal.outcome) == [Outcome.ignored, :withdrawn]
  expect state.wallet("ann").balance() == 2
}
