import server/scenarios
import ./circle {
  cards_in, credit_of, critique, deal_to, is_refused, log_in, mark_useful, pass_time, post,
  raise_flag, sign_up, sign_up_with_credit, spend, try_critique, try_deciding, try_flag, try_post,
  two_hosts, with_server,
}
import ./state { Deal, Outcome, Picture, Wallet }

with scenarios

test "a removed picture leaves every hand, and its credit comes back once" {
  with_server(() => {
    (hal, _) = two_hosts()
    ann = sign_up_with_credit("ann", 2)
    (bo, cy, di) = (sign_up("bo"), sign_up("cy"), sign_up("di"))
    heron = post(ann, "heron")
    free = bo.post("/hand", "")
    _ = spend(ann, heron, 2)
    paid = cy.post("/hand", "")
    flags = [bo, cy].map(reviewer => raise_flag(reviewer, "pictures", heron))
    expect bo.get("/hand").body == free.body and cy.get("/hand").body == paid.body
    for other in [ann, di] { expect try_flag(other, "pictures", heron).status() == 404 }
    expect credit_of(ann) == [0, 1, 1, 0]
    expect ann.get("/pictures/{heron}").json_at("is_removed") == "false"

    expect try_deciding(hal, flags[0], "uphold").status() == 200
    expect cards_in(bo.get("/hand")) == [] and cards_in(cy.get("/hand")) == []
    expect hal.get("/flags").int_at("items.size") == 0
    expect is_refused(try_deciding(hal, flags[1], "dismiss"), "already_decided")
    expect is_refused(ann.post("/pictures/{heron}/reopen", ""), "removed")
    expect is_refused(try_post(ann, "heron"), "already_posted")
    expect is_refused(spend(ann, heron, 1), "closed")
    expect try_flag(cy, "pictures", heron).status() == 404 and deal_to(di) == []
    shown = ann.post("/pictures/{heron}/close", "")
    expect shown.json_at("is_removed") == "true" and shown.json_at("is_open") == "false"
    expect shown.int_at("pending") == 0 and shown.int_at("credit") == 0

    report = hal.get("/report")
    expect report.json_at("deals")
      == `{"finished":2,"pending":0,"ignored":0,"struck":0,"withdrawn":2}`
    for later in [0s, 48h, 7 * 24h] {
      pass_time(later)
      expect credit_of(ann) == [2, 0, 0, 0] and hal.get("/report").body == report.body
      expect is_refused(try_critique(cy, heron), "removed")
    }
  })
}

test "a closed picture is removed after its flagger's card has gone, and keeps its critiques" {
  with_server(() => {
    (hal, _) = two_hosts()
    (ann, bo, cy) = (sign_up("ann"), sign_up("bo"), sign_up("cy"))
    heron = post(ann, "heron")
    _ = deal_to(bo)
    id = raise_flag(bo, "pictures", heron)
    pass_time(48h)
    expect try_flag(bo, "pictures", heron).status() == 404
    expect deal_to(cy) == [heron]
    written = critique(cy, heron)
    _ = ann.post("/pictures/{heron}/close", "")

    expect hal.get("/flags").text_at("items.0.id") == id
    expect try_deciding(hal, id, "uphold").status() == 200
    shown = ann.get("/pictures/{heron}")
    expect shown.json_at("is_removed") == "true" and shown.int_at("finished") == 1
    expect hal.get("/report").json_at("deals")
      == `{"finished":1,"pending":0,"ignored":1,"struck":0,"withdrawn":0}`
    expect is_refused(try_critique(bo, heron), "too_late")
    expect mark_useful(ann, written).status() == 200 and cy.get("/credit").int_at("earned") == 1
  })
}

test "a removal leaves other flags alone, and the picture still counts toward the week's 5" {
  with_server(() => {
    (hal, _) = two_hosts()
    (ann, bo, cy) = (sign_up("ann"), sign_up("bo"), sign_up("cy"))
    (heron, gull) = (post(ann, "heron"), post(ann, "gull"))
    for reviewer in [bo, cy, hal] { _ = deal_to(reviewer) }
    on_heron = raise_flag(bo, "pictures", heron)
    on_gull = raise_flag(bo, "pictures", gull)
    _ = raise_flag(hal, "pictures", heron)  // This is upheld with Bo's.
    on_critique = raise_flag(ann, "critiques", critique(bo, heron))
    written = critique(cy, heron)
    expect try_deciding(hal, on_heron, "uphold").status() == 200

    listed = log_in("ida").get("/flags")
    expect listed.int_at("items.size") == 2
    expect listed.text_at("items.0.id") == on_critique and listed.text_at("items.1.id") == on_gull
    expect cards_in(hal.get("/hand")) == [gull]
    expect try_deciding(hal, raise_flag(ann, "critiques", written), "uphold").status() == 200
    expect ann.get("/pictures/{heron}").int_at("finished") == 1

    for name in ["tern", "wren", "owl"] { _ = post(ann, name) }
    expect is_refused(try_post(ann, "crow"), "too_many_this_week")
  })
}

test "a card that's overdue when its picture is removed was ignored, and not withdrawn" {
  var state = State {}
  (posted_at, now) = (Moment.epoch(), Moment.epoch() + 49h)
  picture = Picture { photographer: "ann", reference: "heron", caption: "At dawn", posted_at }
  state.pictures.insert("heron", Picture { ..picture, pending: 2 })
  state.wallets.put("ann", Wallet { earned: 2, held: 2 })
  for (reviewer, due_at) in [("bo", now), ("cy", now + 1ms)] {
    state.deals.insert((reviewer, "heron"), Deal {
      reviewer,
      picture: "heron",
      photographer: "ann",
      dealt_at: due_at - 48h,
      due_at,
      is_paid: true,
    })
  }

  remove(edit state, "heron", now)
  expect state.deals.all().values().map(deal => deal.outcome) == [Outcome.ignored, :withdrawn]
  expect state.wallet("ann").balance() == 2
}
