// Each scene is played twice, with only its secret changed. The outsiders then try every route,
// including any that's added later, and have to be sent the same bytes both times.
import server/scenarios { Reply, TestClient, anonymous }
import server/two_worlds
import ./circle {
  correct, try_correct, critique, deal_to, is_refused, log_in, mark_useful, pass_time, post,
  raise_flag, sign_up, spend, try_critique, try_deciding, try_flag, try_post, two_hosts,
  with_server,
}

with scenarios

// two_worlds can't make up this request by itself.
fn try_spending(outsiders: [TestClient], picture: Str) {
  for outsider in outsiders { _ = spend(outsider, picture, 1) }
}

fn try_flagging(outsiders: [TestClient], kind: Str, id: Str) {
  for outsider in outsiders { _ = try_flag(outsider, kind, id) }
}

fn try_correcting(outsiders: [TestClient], picture: Str) {
  for outsider in outsiders { _ = try_correct(outsider, picture, "heron") }
}

// The reviewer ignores one of the pictures, critiques one, and still holds the third at the end.
test "a reviewer and a host can't tell whose pictures they are" {
  set_time_limit(5m)
  two_worlds.run(with_server, worlds => {
    (ann, bo, cy, host) = (sign_up("ann"), sign_up("bo"), sign_up("cy"), log_in("host"))
    _ = worlds.secretly_either(
      owner: ann,
      outsiders: [cy, host, anonymous()],
      () => post_around_a_deadline(ann, cy),
      () => post_around_a_deadline(bo, cy),
    )

    hand = deal_to(cy)
    expect hand.size == 2
    id = try_critique(cy, hand[0]).text_at("id")
    expect is_refused(try_critique(cy, hand[0]), "already_critiqued")
    expect is_refused(try_post(cy, "heron"), "already_posted")
    for member in [ann, bo] { _ = mark_useful(member, id) }
    try_spending([cy, host], hand[1])
    try_correcting([cy, host], hand[1])
    try_flagging([cy, host], "critiques", id)
    try_flagging([cy, host], "pictures", hand[1])
  })
}

fn post_around_a_deadline(photographer: TestClient, reviewer: TestClient) -> Reply {
  heron = post(photographer, "heron")
  expect deal_to(reviewer) == [heron]
  pass_time(48h)
  expect is_refused(try_critique(reviewer, heron), "too_late")
  _ = post(photographer, "gull")
  try_post(photographer, "tern")
}

// The reviewer critiques two of Ann's pictures, and still holds the third at the end.
test "a photographer and a host can't tell who reviews a picture" {
  set_time_limit(5m)
  two_worlds.run(with_server, worlds => {
    (ann, bo, cy, host) = (sign_up("ann"), sign_up("bo"), sign_up("cy"), log_in("host"))
    ids = ["heron", "gull", "tern"].map(name => post(ann, name))
    written = worlds.secretly_either(
      owner: bo,
      outsiders: [ann, host, anonymous()],
      () => review(bo, ids[..2]),
      () => review(cy, ids[..2]),
    )

    flag = raise_flag(ann, "critiques", written.text_at("id"))
    expect try_deciding(host, flag, "dismiss").status() == 200
    expect mark_useful(ann, written.text_at("id")).status() == 200
    try_spending([ann, host], ids[0])
    try_flagging([ann, host], "critiques", written.text_at("id"))
    other = ann.get("/pictures/{ids[1]}/critiques").text_at("items.0.id")
    expect try_deciding(host, raise_flag(ann, "critiques", other), "uphold").status() == 200
  })
}

fn review(reviewer: TestClient, pictures: [Text]) -> Reply {
  _ = deal_to(reviewer)
  replies = pictures.map(picture => try_critique(reviewer, picture))
  replies[0]
}

// Only Bo has had the reference that she corrects it to, so his card doesn't follow, but Cy's does.
test "a correction doesn't tell a photographer who holds their picture" {
  set_time_limit(5m)
  two_worlds.run(with_server, worlds => {
    (ann, bo, cy, host) = (sign_up("ann"), sign_up("bo"), sign_up("cy"), log_in("host"))
    slip = post(bo, "heron")
    correct(bo, slip, "moved")
    _ = bo.post("/pictures/{slip}/close", "")
    gull = post(ann, "gull")
    _ = worlds.secretly_either(
      owner: bo,
      outsiders: [ann, host, anonymous()],
      () => bo.post("/hand", ""),
      () => cy.post("/hand", ""),
    )

    try_correcting([ann, host], gull)
    try_spending([ann, host], gull)
    try_flagging([ann, host], "pictures", gull)
  })
}

test "another reviewer of the picture and a host can't tell what a critique says" {
  set_time_limit(5m)
  two_worlds.run(with_server, worlds => {
    (ann, bo, cy, host) = (sign_up("ann"), sign_up("bo"), sign_up("cy"), log_in("host"))
    heron = post(ann, "heron")
    expect deal_to(bo) == [heron] and deal_to(cy) == [heron]
    _ = worlds.secretly_either(
      owner: ann,
      outsiders: [cy, host, anonymous()],
      () => try_critique(bo, heron, "Lovely light."),
      () => try_critique(bo, heron, "The horizon leans to the left."),
    )

    expect try_critique(cy, heron).status() == 201
    try_spending([cy, host], heron)
  })
}

test "nobody else can tell how much credit a member has" {
  set_time_limit(5m)
  two_worlds.run(with_server, worlds => {
    (ann, bo, cy, host) = (sign_up("ann"), sign_up("bo"), sign_up("cy"), log_in("host"))
    heron = post(ann, "heron")
    _ = deal_to(bo)
    id = try_critique(bo, heron).text_at("id")
    _ = worlds.secretly(owner: bo, outsiders: [cy, host, anonymous()], () => mark_useful(ann, id))
  })
}

// A picture and its critique are both flagged. The reply is to the critique.
fn flag_both(photographer: TestClient, writer: TestClient, flagger: TestClient) -> Reply {
  heron = post(photographer, "heron")
  expect deal_to(writer) == [heron] and deal_to(flagger) == [heron]
  written = try_critique(writer, heron)
  _ = raise_flag(photographer, "critiques", written.text_at("id"))
  _ = raise_flag(flagger, "pictures", heron)
  written
}

test "a host can't tell who posted, wrote or flagged something" {
  set_time_limit(5m)
  two_worlds.run(with_server, worlds => {
    (ann, bo, cy, host) = (sign_up("ann"), sign_up("bo"), sign_up("cy"), log_in("host"))
    written = worlds.secretly_either(
      owner: ann,
      outsiders: [host, anonymous()],
      () => flag_both(ann, bo, cy),
      () => flag_both(bo, cy, ann),
    )

    first = host.get("/flags?limit=1")
    second = host.get("/flags?limit=1&from={first.text_at("next")}")
    for page in [first, second] {
      id = page.text_at("items.0.id")
      expect try_deciding(host, id, "uphold").status() == 200
      expect is_refused(try_deciding(host, id, "dismiss"), "already_decided")
    }

    try_spending([host], written.text_at("picture"))
    try_correcting([host], written.text_at("picture"))
    expect mark_useful(host, written.text_at("id")).status() == 404
  })
}

test "a host can't read a critique once its flag is decided, nor one beside a flagged one" {
  set_time_limit(5m)
  action = each("uphold", "dismiss")
  two_worlds.run(with_server, worlds => {
    (ann, bo, cy, host) = (sign_up("ann"), sign_up("bo"), sign_up("cy"), log_in("host"))
    heron = post(ann, "heron")
    expect deal_to(bo) == [heron] and deal_to(cy) == [heron]
    written = worlds.secretly_either(
      owner: ann,
      outsiders: [host, anonymous()],
      () => try_critique(bo, heron, "Lovely light."),
      () => try_critique(bo, heron, "The horizon leans to the left."),
    )

    id = raise_flag(ann, "critiques", written.text_at("id"))
    expect try_deciding(host, id, action).status() == 200
    _ = raise_flag(cy, "pictures", heron)
    _ = raise_flag(ann, "critiques", critique(cy, heron))
    try_spending([host], heron)
    expect mark_useful(host, written.text_at("id")).status() == 404
  })
}

test "only a host with no part in a flag can tell its reason" {
  set_time_limit(5m)
  two_worlds.run(with_server, worlds => {
    (ann, cy) = (sign_up("ann"), sign_up("cy"))
    (hal, ida) = two_hosts()
    heron = post(ann, "heron")
    _ = deal_to(hal)
    id = critique(hal, heron)
    _ = worlds.secretly_either(
      owner: ida,
      outsiders: [ann, cy, hal, anonymous()],
      () => try_flag(ann, "critiques", id, "Pasted"),
      () => try_flag(ann, "critiques", id, "Rude"),
    )

    try_spending([ann, cy, hal], heron)
    for outsider in [ann, cy, hal] { _ = mark_useful(outsider, id) }
  })
}

test "a photographer can't tell that their picture is flagged, even if they're a host" {
  set_time_limit(5m)
  two_worlds.run(with_server, worlds => {
    (ann, bo, cy) = (sign_up("ann"), sign_up("bo"), sign_up("cy"))
    (hal, ida) = two_hosts()
    (own, heron) = (post(hal, "own"), post(ann, "heron"))
    expect deal_to(bo) == [own, heron] and deal_to(cy) == [own, heron]
    raised = worlds.secretly(
      owner: ida,
      outsiders: [hal, cy, anonymous()],
      () => try_flag(bo, "pictures", own),
    )

    _ = raise_flag(bo, "pictures", heron)
    expect try_deciding(hal, raised.text_at("id"), "dismiss").status() == 404
    try_flagging([hal, cy], "pictures", own)
    try_spending([hal, cy], own)
    worlds.also_get(["/flags?limit=1"])
  })
}
