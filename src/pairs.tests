import server/scenarios { TestClient, day }
import ./circle { critique, deal_to, pass_time, post, sign_up, with_server }

with scenarios

fn review_three(reviewer: TestClient, photographer: TestClient) {
  for i in 0..3 { _ = post(photographer, "{photographer.name}-{i}") }
  for id in deal_to(reviewer) { _ = critique(reviewer, id) }
}

test "a pair who keep reviewing each other rest for two weeks" {
  with_server(() => {
    (ann, bo) = (sign_up("ann"), sign_up("bo"))
    review_three(ann, bo)
    review_three(bo, ann)
    (heron, gull) = (post(ann, "heron"), post(bo, "gull"))
    expect deal_to(ann) == [] and deal_to(bo) == []
    expect deal_to(sign_up("cy")).has(heron)

    pass_time(day * 14 - 1m)
    expect deal_to(ann) == []
    pass_time(1m)
    expect deal_to(ann) == [gull] and deal_to(bo) == [heron]
  })
}

test "pending critiques count toward a rest, and ignored ones don't" {
  with_server(() => {
    (ann, bo) = (sign_up("ann"), sign_up("bo"))
    review_three(ann, bo)
    gull = post(bo, "gull")
    for name in ["a", "b", "c"] { _ = post(ann, name) }
    expect deal_to(bo).size == 3
    expect deal_to(ann) == []
    pass_time(48h)
    expect deal_to(ann) == [gull]
  })
}

test "of pictures that tie, a reviewer gets those of members they've met least" {
  with_server(() => {
    (ann, bo, cy) = (sign_up("ann"), sign_up("bo"), sign_up("cy"))
    flood = ["a", "b", "c", "d"].map(name => post(ann, name))
    heron = post(bo, "heron")
    expect deal_to(cy) == [flood[0], flood[1], heron]
  })
}
