import tasks
import server/scenarios
import ./circle {
  cards_in, critique, deal_to, is_refused, post, sign_up, try_critique, with_server,
}

with scenarios

test "a critique reaches its recipient, and nobody else" {
  with_server(() => {
    (ann, bo, cy) = (sign_up("ann"), sign_up("bo"), sign_up("cy"))
    heron = post(ann, "heron")
    expect deal_to(bo) == [heron] and deal_to(cy) == [heron]
    expect try_critique(bo, heron, "Crop the left edge.").status() == 201

    expect ann.get("/pictures/{heron}/critiques").text_at("items.0.text") == "Crop the left edge."
    expect bo.get("/critiques").text_at("items.0.picture") == heron
    expect cy.get("/pictures/{heron}/critiques").status() == 404
    expect cy.get("/critiques").int_at("items.size") == 0

    counts = ann.get("/pictures/{heron}")
    expect counts.int_at("finished") == 1 and counts.int_at("pending") == 1
  })
}

test "a reviewer critiques only what they're dealt, and only once" {
  with_server(() => {
    (ann, bo) = (sign_up("ann"), sign_up("bo"))
    heron = post(ann, "heron")
    expect try_critique(bo, heron).status() == 404 and try_critique(ann, heron).status() == 404

    _ = deal_to(bo)
    expect try_critique(bo, heron, " ").status() == 400
    expect try_critique(bo, heron, "é".repeat(4_001)).status() == 400
    expect try_critique(bo, heron, "é".repeat(4_000)).status() == 201
    expect is_refused(try_critique(bo, heron), "already_critiqued")
    expect cards_in(bo.get("/hand")) == [] and deal_to(bo) == []
  })
}

test "a favorite waits for pictures with fewer critiques" {
  with_server(() => {
    (ann, bo, cy) = (sign_up("ann"), sign_up("bo"), sign_up("cy"))
    favorite = post(ann, "favorite")
    _ = deal_to(bo)
    _ = critique(bo, favorite)

    newer = ["gull", "tern", "wren"].map(name => post(bo, name))
    expect deal_to(cy) == newer
    _ = critique(cy, newer[0])
    expect deal_to(cy) == [favorite, newer[1], newer[2]]
  })
}

test "a reviewer can finish a picture that was closed after it was dealt" {
  with_server(() => {
    (ann, bo) = (sign_up("ann"), sign_up("bo"))
    heron = post(ann, "heron")
    _ = deal_to(bo)
    _ = ann.post("/pictures/{heron}/close", "")
    expect try_critique(bo, heron).status() == 201
  })
}

test "of two critiques sent at once for one deal, one is kept" {
  with_server(() => {
    (ann, bo) = (sign_up("ann"), sign_up("bo"))
    heron = post(ann, "heron")
    _ = deal_to(bo)
    statuses = simulate(only: [], () => tasks.map_index(2, _ => try_critique(bo, heron).status()))
    expect statuses.sorted() == [201, 409]
    expect ann.get("/pictures/{heron}/critiques").int_at("items.size") == 1
  })
}
