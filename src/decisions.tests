import tasks
import server/scenarios { Reply, anonymous, kill, start }
import ./circle {
  correct, credit_of, critique, deal_to, is_refused, log_in, mark_useful, post, raise_flag,
  references_flagged, sign_up, sign_up_with_credit, spend, try_critique, try_deciding, try_flag,
  two_hosts, with_server,
}

with scenarios

fn ids_in(list: Reply) -> List<Text> {
  List.filled_by(list.int_at("items.size"), i => list.text_at("items.{i}.id"))
}

test "a host reads a flagged critique, and dismisses the flag" {
  with_server(() => {
    (hal, _) = two_hosts()
    (ann, bo, cy) = (sign_up("ann"), sign_up("bo"), sign_up("cy"))
    heron = post(ann, "heron")
    expect deal_to(bo) == [heron] and deal_to(cy) == [heron]
    pasted = try_critique(bo, heron, "nice shot, love it").text_at("id")
    _ = mark_useful(ann, critique(cy, heron))
    id = raise_flag(ann, "critiques", pasted)

    expect anonymous().get("/flags").status() == 401
    for member in [ann, bo, cy] {
      expect member.get("/flags").status() == 403
      for action in ["uphold", "dismiss"] {
        expect try_deciding(member, id, action).status() == 403
      }
    }

    // This is the whole reply, so it has no name, no member's id and nothing of Cy's.
    listed = hal.get("/flags")
    expect listed.is_time_near("items.0.flagged_at", 0s)
    expect listed.body
      == `{"items":[{"id":"`
        + id
        + `","kind":"critique","reason":"Pasted","flagged_at":`
        + listed.json_at("items.0.flagged_at")
        + `,"reference":"heron","corrected_to":null,"caption":"At dawn",`
        + `"text":"nice shot, love it"}],"next":null}`

    expect try_deciding(hal, pasted, "dismiss").status() == 404
    dismissed = try_deciding(hal, id, "dismiss")
    expect dismissed.status() == 200
    expect dismissed.body == `{"id":"` + id + `","status":"dismissed"}`
    expect ids_in(hal.get("/flags")) == []
    for action in ["uphold", "dismiss"] {
      expect is_refused(try_deciding(hal, id, action), "already_decided")
    }

    expect ann.get("/pictures/{heron}/critiques").text_at("items.1.flag") == "dismissed"
    expect bo.get("/critiques").text_at("items.0.flag") == "dismissed"
    expect ann.get("/pictures/{heron}").int_at("finished") == 2

    expect mark_useful(ann, pasted).status() == 200 and bo.get("/credit").int_at("earned") == 1
    expect is_refused(try_flag(ann, "critiques", pasted), "already_flagged")
  })
}

test "flags are listed in pages, newest first, without those that the host has a part in" {
  with_server(() => {
    (hal, ida) = two_hosts()
    ann = sign_up("ann")
    heron = post(ann, "heron")
    ids = [hal, sign_up("bo"), ida, sign_up("cy"), sign_up("di")].map(reviewer => {
      _ = deal_to(reviewer)
      raise_flag(ann, "critiques", critique(reviewer, heron))
    })

    first = ida.get("/flags?limit=2")
    expect ids_in(first) == [ids[4], ids[3]]
    expect ids_in(ida.get("/flags?limit=2&from={first.text_at("next")}")) == [ids[1], ids[0]]

    // Hal's own is the oldest, and he isn't sent on to look for it.
    all = hal.get("/flags?limit=4")
    expect ids_in(all) == ids[1..].reversed() and all.json_at("next") == "null"
    expect hal.get("/flags?limit=201").status() == 400

    expect try_deciding(hal, ids[0], "dismiss").status() == 404
    expect try_deciding(ida, ids[0], "dismiss").status() == 200
    expect try_deciding(hal, ids[0], "dismiss").status() == 404
  })
}

test "a struck critique is still listed, and its picture is due a first hearing again" {
  with_server(() => {
    (hal, _) = two_hosts()
    (ann, bo, cy, di) = (sign_up("ann"), sign_up("bo"), sign_up("cy"), sign_up("di"))
    older = ["gull", "tern", "wren"].map(name => post(di, name))
    heron = post(ann, "heron")
    for picture in deal_to(bo) { _ = critique(bo, picture) }
    for picture in deal_to(bo) { _ = critique(bo, picture) }
    pasted = ann.get("/pictures/{heron}/critiques").text_at("items.0.id")
    id = raise_flag(ann, "critiques", pasted)
    expect try_deciding(hal, id, "uphold").body == `{"id":"` + id + `","status":"upheld"}`

    expect ann.get("/pictures/{heron}").int_at("finished") == 0
    expect ann.get("/pictures/{heron}/critiques").text_at("items.0.flag") == "upheld"
    written = bo.get("/critiques")
    expect written.text_at("items.1.id") == pasted and written.text_at("items.1.flag") == "upheld"
    expect is_refused(mark_useful(ann, pasted), "flagged")
    expect is_refused(try_critique(bo, heron), "already_critiqued")

    report = hal.get("/report")
    expect report.int_at("deals.finished") == 3 and report.int_at("deals.struck") == 1
    expect report.int_at("pictures.without_any") == 1
    expect deal_to(bo) == [] and deal_to(cy) == [older[0], older[1], heron]
  })
}

test "a struck critique's credit comes back once, however many hosts uphold its flag" {
  set_time_limit(120s)
  with_server(() => {
    (hal, ida) = two_hosts()
    (ann, bo, cy) = (sign_up_with_credit("ann", 2), sign_up("bo"), sign_up("cy"))
    heron = post(ann, "heron")
    _ = deal_to(bo)
    free = raise_flag(ann, "critiques", critique(bo, heron))
    _ = spend(ann, heron, 2)
    _ = deal_to(cy)
    paid = raise_flag(ann, "critiques", critique(cy, heron))
    expect credit_of(ann) == [0, 1, 0, 1]

    hosts = [hal, ida]
    replies =
      simulate(only: [], () => tasks.map_index(2, i => try_deciding(hosts[i], paid, "uphold")))
    expect replies.count(reply => reply.status() == 200) == 1
    expect replies.count(reply => is_refused(reply, "already_decided")) == 1
    expect credit_of(ann) == [1, 1, 0, 0]
    expect try_deciding(hal, free, "uphold").status() == 200 and credit_of(ann) == [1, 1, 0, 0]

    // This is a first hearing again, so it's free.
    expect deal_to(sign_up("di")) == [heron] and credit_of(ann) == [1, 1, 0, 0]
    kill()
    start([])
    expect credit_of(ann) == [1, 1, 0, 0] and hal.get("/report").int_at("deals.struck") == 2
    expect is_refused(try_deciding(ida, paid, "uphold"), "already_decided")
  })
}

test "a paid deal stays paid when the free critique before it is struck" {
  with_server(() => {
    (hal, _) = two_hosts()
    (ann, bo, cy) = (sign_up_with_credit("ann", 1), sign_up("bo"), sign_up("cy"))
    heron = post(ann, "heron")
    _ = deal_to(bo)
    id = raise_flag(ann, "critiques", critique(bo, heron))
    _ = spend(ann, heron, 1)
    _ = deal_to(cy)
    expect try_deciding(hal, id, "uphold").status() == 200 and credit_of(ann) == [0, 0, 1, 0]
    _ = critique(cy, heron)
    expect credit_of(ann) == [0, 0, 0, 1]
  })
}

test "a host neither sees nor decides a flag that they have a part in" {
  action = each("uphold", "dismiss")
  with_server(() => {
    (hal, ida) = two_hosts()
    (ann, bo, cy) = (sign_up("ann"), sign_up("bo"), sign_up("cy"))
    (own, gull, heron) = (post(hal, "own"), post(cy, "gull"), post(ann, "heron"))
    expect deal_to(bo).has(own) and deal_to(hal) == [gull, heron]
    ids = [
      raise_flag(bo, "pictures", own),
      raise_flag(hal, "pictures", gull),
      raise_flag(ann, "critiques", critique(hal, heron)),
    ]

    expect ids_in(hal.get("/flags")) == [] and ids_in(ida.get("/flags")) == ids.reversed()
    for id in ids {
      expect try_deciding(hal, id, action).status() == 404
      expect try_deciding(ida, id, action).status() == 200
    }
  })
}

test "a host sees the reference that a picture was flagged with, and what it has become" {
  with_server(() => {
    (ann, bo, cy, host) = (sign_up("ann"), sign_up("bo"), sign_up("cy"), log_in("host"))
    picture = post(ann, "bad.jpg")
    _ = deal_to(bo)
    _ = raise_flag(bo, "pictures", picture)
    expect references_flagged(host) == [("bad.jpg", none)]
    correct(ann, picture, "nice.jpg")
    _ = deal_to(cy)
    _ = raise_flag(cy, "pictures", picture)

    kill()
    start([])
    expect references_flagged(host) == [("bad.jpg", some("nice.jpg")), ("nice.jpg", none)]
    correct(ann, picture, "bad.jpg")
    expect references_flagged(host) == [("bad.jpg", none), ("nice.jpg", some("bad.jpg"))]

    // It's the text that's compared.
    correct(ann, picture, "%62ad.jpg")
    expect references_flagged(host)[0] == ("bad.jpg", some("%62ad.jpg"))
  })
}

test "a host sees the reference that a critique was written about" {
  with_server(() => {
    (ann, bo, cy, host) = (sign_up("ann"), sign_up("bo"), sign_up("cy"), log_in("host"))
    picture = post(ann, "heron.jpg")
    expect deal_to(bo) == [picture] and deal_to(cy) == [picture]
    first = try_critique(bo, picture, "The heron is too dark.").text_at("id")
    correct(ann, picture, "car.jpg")
    second = try_critique(cy, picture, "The car is too bright.").text_at("id")
    correct(ann, picture, "van.jpg")
    for id in [first, second] { _ = raise_flag(ann, "critiques", id) }

    listed = host.get("/flags")
    expect listed.text_at("items.1.reference") == "heron.jpg"
    expect listed.text_at("items.1.text") == "The heron is too dark."
    expect listed.text_at("items.0.text") == "The car is too bright."
    expect references_flagged(host)
      == [("heron.jpg", some("van.jpg")), ("car.jpg", some("van.jpg"))]
    expect ["ann", "bo", "cy"].all(name => not listed.body.contains("\"{name}\""))
  })
}
