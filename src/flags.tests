import tasks
import server/scenarios
import ./circle {
  critique, deal_to, is_refused, log_in, mark_useful, post, sign_up, try_critique, try_deciding,
  try_flag, with_server,
}
import ./samples { add_deal, noon, picture_by }

with scenarios

test "only its recipient flags a critique, once, and not after finding it useful" {
  with_server(() => {
    (ann, bo, cy) = (sign_up("ann"), sign_up("bo"), sign_up("cy"))
    heron = post(ann, "heron")
    expect deal_to(bo) == [heron] and deal_to(cy) == [heron]
    (pasted, useful) = (critique(bo, heron), critique(cy, heron))
    expect mark_useful(ann, useful).json_at("flag") == "null"
    expect is_refused(try_flag(ann, "critiques", useful), "found_useful")
    for other in [bo, cy, log_in("host")] {
      expect try_flag(other, "critiques", pasted).status() == 404
    }

    for reason in [" ", "", "é".repeat(501)] {
      refused = try_flag(ann, "critiques", pasted, reason)
      expect refused.status() == 400 and refused.text_at("field") == "reason"
    }

    raised = try_flag(ann, "critiques", pasted, "é".repeat(500))
    expect raised.status() == 201 and raised.body == "\{\"id\":\"{raised.text_at("id")}\"}"
    expect is_refused(try_flag(ann, "critiques", pasted), "already_flagged")

    expect ann.get("/pictures/{heron}").int_at("finished") == 2
    expect ann.get("/pictures/{heron}/critiques").text_at("items.1.flag") == "open"
    expect bo.get("/critiques").text_at("items.0.flag") == "open"
    expect is_refused(mark_useful(ann, pasted), "flagged")
    expect bo.get("/credit").int_at("earned") == 0
  })
}

test "a critique that's flagged and found useful at once ends up as one or the other" {
  with_server(() => {
    (ann, bo) = (sign_up("ann"), sign_up("bo"))
    heron = post(ann, "heron")
    _ = deal_to(bo)
    id = critique(bo, heron)
    (flagged, marked) = simulate(
      only: [],
      () => tasks.all(() => try_flag(ann, "critiques", id), () => mark_useful(ann, id)),
    )

    if bo.get("/credit").int_at("earned") == 1 {
      expect marked.status() == 200 and is_refused(flagged, "found_useful")
    } else {
      expect flagged.status() == 201 and is_refused(marked, "flagged")
    }
  })
}

test "only a reviewer who holds a picture flags it, once, and they keep the card" {
  with_server(() => {
    (ann, bo, cy, di) = (sign_up("ann"), sign_up("bo"), sign_up("cy"), sign_up("di"))
    heron = post(ann, "heron")
    hand = bo.post("/hand", "")
    _ = deal_to(cy)
    _ = critique(cy, heron)
    for other in [ann, cy, di, log_in("host")] {
      expect try_flag(other, "pictures", heron).status() == 404
    }

    shown = ann.get("/pictures/{heron}")
    expect try_flag(bo, "pictures", heron, " ").text_at("field") == "reason"
    replies = simulate(only: [], () => tasks.map_index(2, _ => try_flag(bo, "pictures", heron)))
    expect replies.count(reply => reply.status() == 201) == 1
    expect replies.count(reply => is_refused(reply, "already_flagged")) == 1
    expect bo.get("/hand").body == hand.body and ann.get("/pictures/{heron}").body == shown.body

    host = log_in("host")
    listed = host.get("/flags")
    expect listed.text_at("items.0.kind") == "picture" and listed.json_at("items.0.text") == "null"
    expect try_deciding(host, listed.text_at("items.0.id"), "dismiss").status() == 200
    expect bo.get("/hand").body == hand.body and ann.get("/pictures/{heron}").body == shown.body
    expect is_refused(try_flag(bo, "pictures", heron), "already_flagged")
    expect try_critique(bo, heron).status() == 201
  })
}

test "a card can't be flagged from its deadline on, even before it's taken back" {
  var state = State {}
  state.pictures.insert("heron", picture_by("ann", "heron"))
  add_deal(edit state, "bo")
  due_at = noon + 48h
  expect raise_on_picture(
    edit state,
    "bo",
    "heron",
    "flag",
    "Dead link",
    due_at,
  ) fails error.Error { status: 404, .. }
  expect raise_on_picture(edit state, "bo", "heron", "flag", "Dead link", due_at - 1ms).id == "flag"
}
