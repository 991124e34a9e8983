import server/scenarios { Reply, anonymous, stored_rows }
import ./circle {
  critique, deal_to, try_deciding, raise_flag, is_refused, mark_useful, post, sign_up, try_critique,
  try_flag, two_hosts, with_server,
}

with scenarios

fn ids_in(list: Reply) -> List<Text> {
  List.filled_by(list.int_at("items.size"), i => list.text_at("items.{i}.id"))
}

test "a host reads a flagged critique, and dismisses the flag" {
  with_server(() => {
    (hal, _) = two_hosts()
    (ann, bo, cy) = (sign_up("ann"), sign_up("bo"), sign_up("cy"))
    heron = post(ann, "heron")
    expect deal_to(bo) == [heron] and deal_to(cy) == [heron]
    pasted = try_critique(bo, heron, "nice shot, love it").text_at("id")
    _ = mark_useful(ann, critique(cy, heron))
    id = raise_flag(ann, "critiques", pasted)

    expect anonymous().get("/flags").status() == 401
    for member in [ann, bo, cy] {
      expect member.get("/flags").status() == 403
      expect try_deciding(member, id, "dismiss").status() == 403
    }

    // This is the whole reply, so it has no name, no member's id and nothing of Cy's.
    listed = hal.get("/flags")
    expect listed.is_time_near("items.0.flagged_at", 0s)
    expect listed.body
      == `{"items":[{"id":"`
        + id
        + `","kind":"critique","reason":"Pasted","flagged_at":`
        + listed.json_at("items.0.flagged_at")
        + `,"reference":"heron","caption":"At dawn","text":"nice shot, love it"}],"next":null}`

    expect try_deciding(hal, pasted, "dismiss").status() == 404
    dismissed = try_deciding(hal, id, "dismiss")
    expect dismissed.status() == 200
    expect dismissed.body == `{"id":"` + id + `","status":"dismissed"}`
    expect ids_in(hal.get("/flags")) == []
    expect is_refused(try_deciding(hal, id, "dismiss"), "already_decided")
    expect ann.get("/pictures/{heron}/critiques").text_at("items.1.flag") == "dismissed"
    expect bo.get("/critiques").text_at("items.0.flag") == "dismissed"
    expect ann.get("/pictures/{heron}").int_at("finished") == 2

    expect mark_useful(ann, pasted).status() == 200 and bo.get("/credit").int_at("earned") == 1
    expect is_refused(try_flag(ann, "critiques", pasted), "already_flagged")
  })
}

test "flags are listed in pages, newest first, without those that the host has a part in" {
  with_server(() => {
    (hal, ida) = two_hosts()
    ann = sign_up("ann")
    heron = post(ann, "heron")
    ids = [hal, sign_up("bo"), ida, sign_up("cy"), sign_up("di")].map(reviewer => {
      _ = deal_to(reviewer)
      raise_flag(ann, "critiques", critique(reviewer, heron))
    })

    first = ida.get("/flags?limit=2")
    expect ids_in(first) == [ids[4], ids[3]]
    expect ids_in(ida.get("/flags?limit=2&from={first.text_at("next")}")) == [ids[1], ids[0]]

    // Hal's own is the oldest, and he isn't sent on to look for it.
    all = hal.get("/flags?limit=4")
    expect ids_in(all) == ids[1..].reversed() and all.json_at("next") == "null"
    expect hal.get("/flags?limit=201").status() == 400

    expect try_deciding(hal, ids[0], "dismiss").status() == 404
    expect try_deciding(ida, ids[0], "dismiss").status() == 200
    expect try_deciding(hal, ids[0], "dismiss").status() == 404
  })
}
