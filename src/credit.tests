import tasks
import server/scenarios { day }
import ./circle {
  credit_of, critique, deal_to, is_refused, mark_useful, pass_time, post, post_heard, sign_up,
  sign_up_with_credit, spend, try_critique, with_server,
}

with scenarios

test "a critique earns one credit, once its recipient finds it useful" {
  with_server(() => {
    (ann, bo, cy) = (sign_up("ann"), sign_up("bo"), sign_up("cy"))
    heron = post(ann, "heron")
    _ = deal_to(bo)
    id = critique(bo, heron)
    expect mark_useful(bo, id).status() == 404 and mark_useful(cy, id).status() == 404
    expect bo.get("/credit").int_at("earned") == 0

    statuses = simulate(only: [], () => tasks.map_index(2, _ => mark_useful(ann, id).status()))
    expect statuses == [200, 200]
    expect bo.get("/credit").int_at("earned") == 1 and ann.get("/credit").int_at("earned") == 0
    expect bo.get("/critiques").json_at("items.0.is_useful") == "true"
  })
}

test "credit is spent on a critique that arrives, and returned for one that doesn't" {
  with_server(() => {
    (ann, bo, cy) = (sign_up_with_credit("ann"), sign_up("bo"), sign_up("cy"))
    heron = post_heard(ann, "heron")
    expect spend(ann, heron, 2).int_at("balance") == 1
    expect credit_of(ann) == [1, 2, 0, 0]
    expect deal_to(bo) == [heron] and deal_to(cy) == [heron]
    expect credit_of(ann) == [1, 0, 2, 0]
    _ = critique(bo, heron)
    expect credit_of(ann) == [1, 0, 1, 1]
    pass_time(48h)
    expect credit_of(ann) == [2, 0, 0, 1]
  })
}

test "a full stop isn't a critique, and costs nobody anything" {
  with_server(() => {
    (ann, bo, cy, di) = (sign_up_with_credit("ann"), sign_up("bo"), sign_up("cy"), sign_up("di"))
    heron = post_heard(ann, "heron")
    _ = spend(ann, heron, 1)
    hand = bo.post("/hand", "")
    for text in [".", "\u{200b}", "\u{3164}".repeat(10), "👍".repeat(10), "Great shot!", " ", ""] {
      refused = try_critique(bo, heron, text)
      expect refused.status() == 400 and refused.text_at("field") == "text"
      expect refused.text_at("message").contains("at least 10 letters or digits")
    }

    expect bo.get("/hand").body == hand.body and credit_of(ann) == [2, 0, 1, 0]
    expect try_critique(bo, heron, "Try f/8, ISO 50").status() == 201
    expect credit_of(ann) == [2, 0, 0, 1]
    _ = deal_to(cy)
    expect try_critique(cy, heron, "左边的树枝太抢眼了，裁掉吧").status() == 201

    _ = spend(ann, heron, 1)
    _ = deal_to(di)
    expect try_critique(di, heron, ".").status() == 400 and credit_of(ann) == [1, 0, 1, 1]
    pass_time(48h)
    expect credit_of(ann) == [2, 0, 0, 1]
  })
}

test "credit that finds no reviewer is returned a week after the last was added" {
  with_server(() => {
    ann = sign_up_with_credit("ann")
    heron = post(ann, "heron")
    _ = spend(ann, heron, 1)
    pass_time(day)
    _ = spend(ann, heron, 2)
    pass_time(day * 7 - 1m)
    expect credit_of(ann) == [0, 3, 0, 0]
    pass_time(1m)
    expect credit_of(ann) == [3, 0, 0, 0]
  })
}

test "closing a picture returns what's waiting, and what's held follows if it's ignored" {
  with_server(() => {
    (ann, bo) = (sign_up_with_credit("ann"), sign_up("bo"))
    heron = post_heard(ann, "heron")
    _ = spend(ann, heron, 3)
    _ = deal_to(bo)
    expect ann.post("/pictures/{heron}/close", "").int_at("credit") == 0
    expect credit_of(ann) == [2, 0, 1, 0]
    expect is_refused(spend(ann, heron, 1), "closed")
    pass_time(48h)
    expect credit_of(ann) == [3, 0, 0, 0]
  })
}

test "a critique that was dealt before the credit was added is free" {
  with_server(() => {
    (ann, bo) = (sign_up_with_credit("ann"), sign_up("bo"))
    heron = post_heard(ann, "heron")
    _ = deal_to(bo)
    _ = spend(ann, heron, 1)
    _ = critique(bo, heron)
    expect credit_of(ann) == [2, 1, 0, 0]
  })
}

test "a first hearing is free, and the credit waits for the second" {
  with_server(() => {
    (ann, bo, cy) = (sign_up_with_credit("ann"), sign_up("bo"), sign_up("cy"))
    heron = post(ann, "heron")
    _ = spend(ann, heron, 1)
    expect deal_to(bo) == [heron] and credit_of(ann) == [2, 1, 0, 0]
    expect deal_to(cy) == [heron] and credit_of(ann) == [2, 0, 1, 0]
  })
}

test "a member spends only what they have, on their own picture, and only once" {
  with_server(() => {
    (ann, bo) = (sign_up_with_credit("ann"), sign_up("bo"))
    (own, gull) = (["heron", "tern"].map(name => post(ann, name)), post(bo, "gull"))
    expect spend(ann, gull, 1).status() == 404
    expect is_refused(spend(bo, gull, 1), "not_enough_credit")
    for amount in [-1, 0, 4] { expect spend(ann, own[0], amount).status() == 400 }

    statuses = simulate(only: [], () => tasks.map_index(2, i => spend(ann, own[i], 2).status()))
    expect statuses.sorted() == [200, 409] and credit_of(ann) == [1, 2, 0, 0]
    expect is_refused(spend(ann, own[if statuses[0] == 200 { 0 } else { 1 }], 2), "too_much_credit")
  })
}

test "credit can't take a newcomer's first hearing, even if the picture was ignored before" {
  was_ignored = each(false, true)
  with_server(() => {
    (ann, bo) = (sign_up_with_credit("ann"), sign_up("bo"))
    wren = post(sign_up("newcomer"), "wren")
    if was_ignored {
      expect deal_to(sign_up("cy")) == [wren]
      pass_time(48h)
    }

    for name in ["heron", "gull", "tern"] { expect spend(ann, post(ann, name), 1).status() == 200 }
    expect deal_to(bo).has(wren)
  })
}
