import server/scenarios { anonymous, day }
import ./circle { critique, deal_to, log_in, pass_time, post, sign_up, with_server }

with scenarios

test "only a host gets the report" {
  with_server(() => {
    expect anonymous().get("/report").status() == 401
    expect sign_up("ann").get("/report").status() == 403
    empty = log_in("host").get("/report")
    expect empty.int_at("pictures.count") == 0 and empty.json_at("pictures.gini") == "null"
  })
}

test "the report shows how critiques were spread" {
  with_server(() => {
    (ann, bo, cy, host) = (sign_up("ann"), sign_up("bo"), sign_up("cy"), log_in("host"))
    early = ["heron", "gull", "tern"].map(name => post(ann, name))
    _ = deal_to(bo)
    _ = deal_to(cy)
    for (reviewer, at) in [(bo, 0), (bo, 1), (cy, 0)] { _ = critique(reviewer, early[at]) }

    pass_time(day * 3)
    (wren, _) = (post(ann, "wren"), post(bo, "owl"))
    _ = deal_to(cy)
    _ = critique(cy, wren)

    all = host.get("/report")
    expect all.json_at("deals") == `{"finished":4,"pending":1,"ignored":3,"struck":0,"withdrawn":0}`
    expect all.json_at("pictures")
      == `{"count":5,"critiques":4,"without_any":2,"fewest":0,"median":1,"most":2,"gini":0.5}`
    expect all.int_at("newcomers_pictures.count") == 4
      and all.int_at("newcomers_pictures.critiques") == 3
    expect all.int_at("regulars_pictures.count") == 1
    expect all.int_at("photographers.most") == 4 and all.int_at("photographers.without_any") == 1

    // Ann's earlier pictures are left out, but she still isn't a newcomer.
    recent = host.get("/report?days=2")
    expect recent.json_at("deals")
      == `{"finished":1,"pending":1,"ignored":0,"struck":0,"withdrawn":0}`
    expect recent.int_at("regulars_pictures.count") == 1
      and recent.int_at("photographers.most") == 1
    expect host.get("/report?days=0").status() == 400
    expect host.get("/report?days=36500").body == all.body
  })
}
