// Each of these runs many times, with a crash, a power loss or a disk fault at each point in turn.
import tasks
import server/scenarios { Reply, TestClient, wait }
import ./circle {
  cards_in, credit_of, critique, deal_to, is_refused, log_in, mark_useful, pass_time, post_heard,
  raise_flag, sign_up, sign_up_with_credit, spend, try_correct, try_critique, try_deciding,
  try_post, references_held_by, with_server,
}

with scenarios

fn spend_once(member: TestClient, picture: Str) -> Reply {
  spend(member.with_header("idempotency-key", "spend"), picture, 1)
}

test "whatever fails, a retry doesn't spend twice, and credit for no critique comes back" {
  set_time_limit(120s)
  with_server(() => {
    (ann, bo) = (sign_up_with_credit("ann"), sign_up("bo"))
    heron = post_heard(ann, "heron")
    simulate(() => {
      _ = spend_once(ann, heron)
      _ = bo.post("/hand", "")
    })

    expect spend_once(ann, heron).status() == 200
    expect ann.get("/credit").int_at("balance") == 2
    expect deal_to(bo) == [heron]
    pass_time(7 * 24h)
    expect ann.get("/credit").int_at("balance") == 3
  })
}

test "whatever fails, an acknowledged critique is kept, and paid for and rewarded once" {
  set_time_limit(120s)
  with_server(() => {
    (ann, bo) = (sign_up_with_credit("ann"), sign_up("bo"))
    heron = post_heard(ann, "heron")
    _ = spend(ann, heron, 1)
    _ = deal_to(bo)
    sent = simulate(() => {
      reply = try_critique(bo, heron)
      if reply.end is :status(201) { _ = mark_useful(ann, reply.text_at("id")) }
      reply
    })

    is_kept = bo.get("/critiques").int_at("items.size") == 1
    if sent.end is :status(201) { expect is_kept }
    expect try_critique(bo, heron).status() == if is_kept { 409 } else { 201 }
    expect mark_useful(ann, bo.get("/critiques").text_at("items.0.id")).status() == 200
    expect ann.get("/credit").body == `{"balance":2,"waiting":0,"held":0,"spent":1,"earned":3}`
    expect bo.get("/credit").int_at("balance") == 1
  })
}

test "a critique that races its deadline is either paid for or refunded" {
  set_time_limit(120s)
  delay = each(0ms, 2ms, 50ms)
  with_server(() => {
    (ann, bo) = (sign_up_with_credit("ann"), sign_up("bo"))
    heron = post_heard(ann, "heron")
    _ = spend(ann, heron, 1)
    _ = deal_to(bo)
    (sent, _) = simulate(
      () => tasks.all(
        () => try_critique(bo, heron),
        () => {
          wait(delay)
          pass_time(48h)
        },
      )
    )

    pass_time(1m)  // A refund that failed is tried again within a minute.
    pass_time(1m)
    arrived = ann.get("/pictures/{heron}/critiques").int_at("items.size") - 1  // less the free one
    if sent.end is :status(201) { expect arrived == 1 }
    expect ann.get("/credit").int_at("balance") == 3 - arrived
    expect cards_in(bo.get("/hand")) == []
  })
}

test "whatever fails, a strike and a removal are whole, and their credit comes back once" {
  set_time_limit(120s)
  with_server(() => {
    (ann, host) = (sign_up_with_credit("ann"), log_in("host"))
    (bo, cy) = (sign_up("bo"), sign_up("cy"))
    heron = post_heard(ann, "heron")
    _ = spend(ann, heron, 3)
    expect deal_to(bo) == [heron] and deal_to(cy) == [heron]
    flags = [raise_flag(ann, "critiques", critique(bo, heron)), raise_flag(cy, "pictures", heron)]
    sent = simulate(() => flags.map(id => try_deciding(host, id, "uphold")))

    is_struck = bo.get("/critiques").text_at("items.0.flag") == "upheld"
    is_removed = ann.get("/pictures/{heron}").json_at("is_removed") == "true"
    expect ann.get("/credit").int_at("balance") == Int(is_struck) + 2 * Int(is_removed)
    expect cards_in(cy.get("/hand")).is_empty() == is_removed
    for at, is_done in [is_struck, is_removed] {
      if sent[at].end is :status(200) { expect is_done }
      expect try_deciding(host, flags[at], "uphold").status() == if is_done { 409 } else { 200 }
    }

    expect credit_of(ann) == [3, 0, 0, 0]
  })
}

test "a critique and a draw that race a removal leave no card, and no credit astray" {
  set_time_limit(120s)
  with_server(() => {
    (ann, host) = (sign_up_with_credit("ann"), log_in("host"))
    (bo, cy) = (sign_up("bo"), sign_up("cy"))
    heron = post_heard(ann, "heron")
    _ = spend(ann, heron, 3)
    _ = deal_to(bo)
    id = raise_flag(bo, "pictures", heron)
    (sent, upheld, _) = simulate(
      only: [],
      () => tasks.all(
        () => try_critique(bo, heron),
        () => try_deciding(host, id, "uphold"),
        () => deal_to(cy),
      ),
    )

    arrived = ann.get("/pictures/{heron}/critiques").int_at("items.size") - 1  // less the free one
    expect if arrived == 1 { sent.status() == 201 } else { is_refused(sent, "removed") }
    expect upheld.status() == 200 and credit_of(ann) == [3 - arrived, 0, 0, arrived]
    expect cards_in(bo.get("/hand")) == [] and cards_in(cy.get("/hand")) == []
  })
}

test "whatever fails, a correction is whole, and its old reference isn't dealt twice" {
  set_time_limit(120s)
  with_server(() => {
    (ann, bo, di) = (sign_up("ann"), sign_up("bo"), sign_up("di"))
    heron = post_heard(ann, "heron")
    _ = deal_to(bo)
    sent = simulate(() => try_correct(ann, heron, "moved"))

    reference = ann.get("/pictures/{heron}").text_at("reference")
    if sent.end is :status(200) { expect reference == "moved" }
    expect try_post(di, "heron").status() == if reference == "moved" { 201 } else { 409 }
    expect deal_to(bo) == [heron] and references_held_by(bo) == [reference]
    expect deal_to(log_in("heron-reviewer")) == [] and deal_to(ann) == []
  })
}
