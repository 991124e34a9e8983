import tasks
import server/scenarios
import ./circle { critique, deal_to, mark_useful, post, sign_up, with_server }

with scenarios

test "a critique earns one credit, once its recipient finds it useful" {
  with_server(() => {
    (ann, bo, cy) = (sign_up("ann"), sign_up("bo"), sign_up("cy"))
    heron = post(ann, "heron")
    _ = deal_to(bo)
    id = critique(bo, heron)
    expect mark_useful(bo, id).status() == 404 and mark_useful(cy, id).status() == 404
    expect bo.get("/credit").int_at("earned") == 0

    statuses = simulate(only: [], () => tasks.map_index(2, _ => mark_useful(ann, id).status()))
    expect statuses == [200, 200]
    expect bo.get("/credit").int_at("earned") == 1 and ann.get("/credit").int_at("earned") == 0
    expect bo.get("/critiques").json_at("items.0.is_useful") == "true"
  })
}
