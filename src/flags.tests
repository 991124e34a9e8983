import tasks
import server/scenarios
import ./circle {
  critique, deal_to, is_refused, log_in, mark_useful, post, sign_up, try_flag, with_server,
}

with scenarios

test "only its recipient flags a critique, once, and not after finding it useful" {
  with_server(() => {
    (ann, bo, cy) = (sign_up("ann"), sign_up("bo"), sign_up("cy"))
    heron = post(ann, "heron")
    expect deal_to(bo) == [heron] and deal_to(cy) == [heron]
    (pasted, useful) = (critique(bo, heron), critique(cy, heron))
    expect mark_useful(ann, useful).json_at("flag") == "null"
    expect is_refused(try_flag(ann, "critiques", useful), "found_useful")
    for other in [bo, cy, log_in("host")] {
      expect try_flag(other, "critiques", pasted).status() == 404
    }

    for reason in [" ", "", "é".repeat(501)] {
      refused = try_flag(ann, "critiques", pasted, reason)
      expect refused.status() == 400 and refused.text_at("field") == "reason"
    }

    raised = try_flag(ann, "critiques", pasted, "é".repeat(500))
    expect raised.status() == 201 and raised.body == "\{\"id\":\"{raised.text_at("id")}\"}"
    expect is_refused(try_flag(ann, "critiques", pasted), "already_flagged")

    expect ann.get("/pictures/{heron}").int_at("finished") == 2
    expect ann.get("/pictures/{heron}/critiques").text_at("items.1.flag") == "open"
    expect bo.get("/critiques").text_at("items.0.flag") == "open"
    expect is_refused(mark_useful(ann, pasted), "flagged")
    expect bo.get("/credit").int_at("earned") == 0
  })
}

test "a critique that's flagged and found useful at once ends up as one or the other" {
  with_server(() => {
    (ann, bo) = (sign_up("ann"), sign_up("bo"))
    heron = post(ann, "heron")
    _ = deal_to(bo)
    id = critique(bo, heron)
    (flagged, marked) = simulate(
      only: [],
      () => tasks.all(() => try_flag(ann, "critiques", id), () => mark_useful(ann, id)),
    )

    if bo.get("/credit").int_at("earned") == 1 {
      expect marked.status() == 200 and is_refused(flagged, "found_useful")
    } else {
      expect flagged.status() == 201 and is_refused(marked, "flagged")
    }
  })
}
