import tasks
import server/scenarios { kill, move_clock, start }
import ./circle {
  cards_in, deal_to, is_refused, pass_time, post, sign_up, try_critique, with_server,
}

with scenarios

test "a hand has three pictures, and none of the reviewer's own" {
  with_server(() => {
    (ann, bo) = (sign_up("ann"), sign_up("bo"))
    own = post(bo, "own")
    ids = ["heron", "gull", "tern", "wren"].map(name => post(ann, name))
    expect cards_in(bo.get("/hand")) == []
    expect deal_to(bo) == ids[..3]
    expect deal_to(ann) == [own]

    kill()
    start([])
    expect deal_to(bo) == ids[..3]  // Asking again doesn't swap them for others.
    shown = bo.get("/hand")
    expect cards_in(shown) == ids[..3]
    expect shown.text_at("cards.0.reference") == "heron"
      and shown.text_at("cards.0.caption") == "At dawn"
  })
}

test "pictures with fewer pending critiques go first" {
  with_server(() => {
    ann = sign_up("ann")
    ids = ["heron", "gull", "tern", "wren"].map(name => post(ann, name))
    expect deal_to(sign_up("bo")) == [ids[0], ids[1], ids[2]]
    expect deal_to(sign_up("cy")) == [ids[0], ids[1], ids[3]]
    expect deal_to(sign_up("di")) == [ids[0], ids[2], ids[3]]
    expect ids.map(id => ann.get("/pictures/{id}").int_at("pending")) == [3, 2, 2, 2]
  })
}

test "a closed picture isn't dealt until it's reopened" {
  with_server(() => {
    (ann, bo) = (sign_up("ann"), sign_up("bo"))
    id = post(ann, "heron")
    _ = ann.post("/pictures/{id}/close", "")
    expect deal_to(bo) == []
    _ = ann.post("/pictures/{id}/reopen", "")
    expect deal_to(bo) == [id]
  })
}

test "reviewers who draw at the same time get different pictures" {
  with_server(() => {
    reviewers = [sign_up("bo"), sign_up("cy")]
    ids = ["a", "b", "c", "d", "e", "f"].map(name => post(sign_up(name), name))
    hands = simulate(only: [], () => tasks.map_index(4, i => deal_to(reviewers[i % 2])))
    expect hands[0] == hands[2] and hands[1] == hands[3]
    expect (hands[0] + hands[1]).sorted() == ids
  })
}

test "an ignored picture is dealt again, but not to whoever ignored it" {
  with_server(() => {
    (ann, bo, cy, di) = (sign_up("ann"), sign_up("bo"), sign_up("cy"), sign_up("di"))
    heron = post(ann, "heron")
    expect bo.post("/hand", "").is_time_near("cards.0.due_at", 48h)
    newer = ["gull", "tern", "wren"].map(name => post(ann, name))

    pass_time(47h + 59m)
    expect cards_in(bo.get("/hand")) == [heron]
    expect deal_to(cy) == newer

    pass_time(1m)
    expect cards_in(bo.get("/hand")) == []
    expect ann.get("/pictures/{heron}").int_at("pending") == 0
    expect is_refused(try_critique(bo, heron), "too_late")
    expect deal_to(bo) == newer
    expect deal_to(di).has(heron)
  })
}

test "a deal's time runs out while the server is down" {
  with_server(() => {
    (ann, bo) = (sign_up("ann"), sign_up("bo"))
    heron = post(ann, "heron")
    _ = deal_to(bo)
    kill()
    move_clock(49h)
    start([])
    expect is_refused(try_critique(bo, heron), "too_late")
    pass_time(0s)
    expect ann.get("/pictures/{heron}").int_at("pending") == 0
  })
}
