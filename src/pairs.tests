import server/scenarios { TestClient, day }
import ./circle {
  critique, deal_to, log_in, pass_time, post, raise_flag, sign_up, try_deciding, with_server,
}

with scenarios

fn review_three(reviewer: TestClient, photographer: TestClient) {
  for i in 0..3 { _ = post(photographer, "{photographer.name}-{i}") }
  for id in deal_to(reviewer) { _ = critique(reviewer, id) }
}

test "a pair who keep reviewing each other rest for two weeks" {
  with_server(() => {
    (ann, bo) = (sign_up("ann"), sign_up("bo"))
    review_three(ann, bo)
    review_three(bo, ann)
    (heron, gull) = (post(ann, "heron"), post(bo, "gull"))
    expect deal_to(ann) == [] and deal_to(bo) == []
    expect deal_to(sign_up("cy")).has(heron)

    pass_time(day * 14 - 1m)
    expect deal_to(ann) == []
    pass_time(1m)
    expect deal_to(ann) == [gull] and deal_to(bo) == [heron]
  })
}

test "pending critiques count toward a rest, and ignored ones don't" {
  with_server(() => {
    (ann, bo) = (sign_up("ann"), sign_up("bo"))
    review_three(ann, bo)
    gull = post(bo, "gull")
    for name in ["a", "b", "c"] { _ = post(ann, name) }
    expect deal_to(bo).size == 3
    expect deal_to(ann) == []
    pass_time(48h)
    expect deal_to(ann) == [gull]
  })
}

test "a struck critique still counts toward a rest" {
  with_server(() => {
    (ann, bo) = (sign_up("ann"), sign_up("bo"))
    review_three(ann, bo)
    review_three(bo, ann)
    id = raise_flag(ann, "critiques", bo.get("/critiques").text_at("items.0.id"))
    expect try_deciding(log_in("host"), id, "uphold").status() == 200
    _ = (post(ann, "heron"), post(bo, "gull"))
    expect deal_to(ann) == [] and deal_to(bo) == []
  })
}

test "a withdrawn deal doesn't count toward a rest" {
  with_server(() => {
    (ann, bo) = (sign_up("ann"), sign_up("bo"))
    review_three(ann, bo)
    gull = post(bo, "gull")
    for name in ["a", "b", "c"] { _ = post(ann, name) }
    id = raise_flag(bo, "pictures", deal_to(bo)[0])
    expect deal_to(ann) == []
    expect try_deciding(log_in("host"), id, "uphold").status() == 200
    expect deal_to(ann) == [gull]
  })
}

test "of pictures that tie, a reviewer gets those of members they've met least" {
  with_server(() => {
    (ann, bo, cy) = (sign_up("ann"), sign_up("bo"), sign_up("cy"))
    flood = ["a", "b", "c", "d"].map(name => post(ann, name))
    heron = post(bo, "heron")
    expect deal_to(cy) == [flood[0], flood[1], heron]
  })
}
