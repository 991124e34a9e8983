// Each scene is played twice, with only its secret changed. The outsiders then try every route,
// including any that's added later, and have to be sent the same bytes both times.
import server/scenarios { Reply, TestClient, anonymous }
import server/two_worlds
import ./circle {
  deal_to, is_refused, log_in, mark_useful, pass_time, post, sign_up, spend, try_critique, try_post,
  with_server,
}

with scenarios

// two_worlds can't make up this request by itself.
fn try_spending(outsiders: [TestClient], picture: Str) {
  for outsider in outsiders { _ = spend(outsider, picture, 1) }
}

// The reviewer ignores one of the pictures, critiques one, and still holds the third at the end.
test "a reviewer and a host can't tell whose pictures they are" {
  set_time_limit(5m)
  two_worlds.run(with_server, worlds => {
    (ann, bo, cy, host) = (sign_up("ann"), sign_up("bo"), sign_up("cy"), log_in("host"))
    _ = worlds.secretly_either(
      owner: ann,
      outsiders: [cy, host, anonymous()],
      () => post_around_a_deadline(ann, cy),
      () => post_around_a_deadline(bo, cy),
    )

    hand = deal_to(cy)
    expect hand.size == 2
    id = try_critique(cy, hand[0]).text_at("id")
    expect is_refused(try_critique(cy, hand[0]), "already_critiqued")
    expect is_refused(try_post(cy, "heron"), "already_posted")
    for member in [ann, bo] { _ = mark_useful(member, id) }
    try_spending([cy, host], hand[1])
  })
}

fn post_around_a_deadline(photographer: TestClient, reviewer: TestClient) -> Reply {
  heron = post(photographer, "heron")
  expect deal_to(reviewer) == [heron]
  pass_time(48h)
  expect is_refused(try_critique(reviewer, heron), "too_late")
  _ = post(photographer, "gull")
  try_post(photographer, "tern")
}

// The reviewer critiques two of Ann's pictures, and still holds the third at the end.
test "a photographer and a host can't tell who reviews a picture" {
  set_time_limit(5m)
  two_worlds.run(with_server, worlds => {
    (ann, bo, cy, host) = (sign_up("ann"), sign_up("bo"), sign_up("cy"), log_in("host"))
    ids = ["heron", "gull", "tern"].map(name => post(ann, name))
    written = worlds.secretly_either(
      owner: bo,
      outsiders: [ann, host, anonymous()],
      () => review(bo, ids[..2]),
      () => review(cy, ids[..2]),
    )

    expect mark_useful(ann, written.text_at("id")).status() == 200
    try_spending([ann, host], ids[0])
  })
}

fn review(reviewer: TestClient, pictures: [Text]) -> Reply {
  _ = deal_to(reviewer)
  replies = pictures.map(picture => try_critique(reviewer, picture))
  replies[0]
}

test "another reviewer of the picture and a host can't tell what a critique says" {
  set_time_limit(5m)
  two_worlds.run(with_server, worlds => {
    (ann, bo, cy, host) = (sign_up("ann"), sign_up("bo"), sign_up("cy"), log_in("host"))
    heron = post(ann, "heron")
    expect deal_to(bo) == [heron] and deal_to(cy) == [heron]
    _ = worlds.secretly_either(
      owner: ann,
      outsiders: [cy, host, anonymous()],
      () => try_critique(bo, heron, "Lovely light."),
      () => try_critique(bo, heron, "The horizon leans to the left."),
    )

    expect try_critique(cy, heron).status() == 201
    try_spending([cy, host], heron)
  })
}

test "nobody else can tell how much credit a member has" {
  set_time_limit(5m)
  two_worlds.run(with_server, worlds => {
    (ann, bo, cy, host) = (sign_up("ann"), sign_up("bo"), sign_up("cy"), log_in("host"))
    heron = post(ann, "heron")
    _ = deal_to(bo)
    id = try_critique(bo, heron).text_at("id")
    _ = worlds.secretly(owner: bo, outsiders: [cy, host, anonymous()], () => mark_useful(ann, id))
  })
}
