// Each of these runs many times, with a crash, a power loss or a disk fault at each point in turn.
import tasks
import server/scenarios { Reply, TestClient, wait }
import ./circle {
  cards_in, deal_to, mark_useful, pass_time, post_heard, sign_up, sign_up_with_credit, spend,
  try_critique, with_server,
}

with scenarios

fn spend_once(member: TestClient, picture: Str) -> Reply {
  spend(member.with_header("idempotency-key", "spend"), picture, 1)
}

test "whatever fails, a retry doesn't spend twice, and credit for no critique comes back" {
  set_time_limit(120s)
  with_server(() => {
    (ann, bo) = (sign_up_with_credit("ann"), sign_up("bo"))
    heron = post_heard(ann, "heron")
    simulate(() => {
      _ = spend_once(ann, heron)
      _ = bo.post("/hand", "")
    })

    expect spend_once(ann, heron).status() == 200
    expect ann.get("/credit").int_at("balance") == 2
    expect deal_to(bo) == [heron]
    pass_time(7 * 24h)
    expect ann.get("/credit").int_at("balance") == 3
  })
}

test "whatever fails, an acknowledged critique is kept, and paid for and rewarded once" {
  set_time_limit(120s)
  with_server(() => {
    (ann, bo) = (sign_up_with_credit("ann"), sign_up("bo"))
    heron = post_heard(ann, "heron")
    _ = spend(ann, heron, 1)
    _ = deal_to(bo)
    sent = simulate(() => {
      reply = try_critique(bo, heron)
      if reply.end is :status(201) { _ = mark_useful(ann, reply.text_at("id")) }
      reply
    })

    is_kept = bo.get("/critiques").int_at("items.size") == 1
    if sent.end is :status(201) { expect is_kept }
    expect try_critique(bo, heron).status() == if is_kept { 409 } else { 201 }
    expect mark_useful(ann, bo.get("/critiques").text_at("items.0.id")).status() == 200
    expect ann.get("/credit").body == `{"balance":2,"waiting":0,"held":0,"spent":1,"earned":3}`
    expect bo.get("/credit").int_at("balance") == 1
  })
}

test "a critique that races its deadline is either paid for or refunded" {
  set_time_limit(120s)
  delay = each(0ms, 2ms, 50ms)
  with_server(() => {
    (ann, bo) = (sign_up_with_credit("ann"), sign_up("bo"))
    heron = post_heard(ann, "heron")
    _ = spend(ann, heron, 1)
    _ = deal_to(bo)
    (sent, _) = simulate(
      () => tasks.all(
        () => try_critique(bo, heron),
        () => {
          wait(delay)
          pass_time(48h)
        },
      )
    )

    pass_time(1m)  // A refund that failed is tried again within a minute.
    pass_time(1m)
    arrived = ann.get("/pictures/{heron}/critiques").int_at("items.size") - 1  // less the free one
    if sent.end is :status(201) { expect arrived == 1 }
    expect ann.get("/credit").int_at("balance") == 3 - arrived
    expect cards_in(bo.get("/hand")) == []
  })
}
