import server/scenarios { TestClient }
import ./circle {
  cards_in, critique, deal_to, is_refused, log_in, post, raise_flag, set_clock, sign_up,
  try_critique, try_deciding, try_post, two_hosts,
}
import ./main
import ./state { Critique, FlagStatus }

with scenarios

// Returns the moment that a refused draw gives.
fn end_of_pause(member: TestClient) -> Text {
  refused = member.post("/hand", "")
  expect is_refused(refused, "paused")
  refused.text_at("message").trim_suffix(".").last_bytes(24)
}

// Sets the clock, and logs the member in afresh, since a pause outlasts a session.
fn log_in_at(name: Str, now: Str) -> TestClient {
  set_clock(now)
  log_in(name)
}

// The request takes a few milliseconds to arrive, so the pause ends that much after noon.
fn uphold_at(id: Str, now: Str) {
  hal = log_in_at("hal", now)
  expect try_deciding(hal, id, "uphold").status() == 200
}

test "three strikes pause a reviewer's draws, until fewer count" {
  scenarios.run(main.main, autostart: false, () => {
    set_clock("2027-01-04T09:00:00Z")
    _ = two_hosts()
    (ann, bo) = (sign_up("ann"), sign_up("bo"))
    flags = ["heron", "gull", "tern", "wren"].map(name => {
      picture = post(ann, name)
      expect deal_to(bo) == [picture]
      raise_flag(ann, "critiques", critique(bo, picture))
    })

    uphold_at(flags[0], "2027-01-04T12:00:00Z")
    uphold_at(flags[1], "2027-01-05T12:00:00Z")
    set_clock("2027-01-05T13:00:00Z")
    owl = post(ann, "owl")
    expect deal_to(bo) == [owl]

    uphold_at(flags[2], "2027-01-06T12:00:00Z")
    expect end_of_pause(bo).starts_with("2027-02-03T12:00:00.0")
    expect cards_in(bo.get("/hand")) == [owl]
    expect try_critique(bo, owl).status() == 201 and try_post(bo, "crow").status() == 201
    expect ann.post("/hand", "").status() == 200

    uphold_at(flags[3], "2027-01-07T12:00:00Z")
    noon = end_of_pause(bo)
    expect noon.starts_with("2027-02-04T12:00:00.0")
    expect end_of_pause(log_in_at("bo", "2027-02-04T11:59:59Z")) == noon
    expect log_in_at("bo", noon).post("/hand", "").status() == 200
  })
}

fn refusal_at(state: State, now: Moment) -> Text? {
  check_not_paused(state, "bo", now) catch e {
    expect e.status == 409 and e.code == "paused"
    return "{e.reason}"
  }

  none
}

// Strikes may tie, and if the clock has been set back, they may be out of order or in the future.
test "a refusal gives the first moment when a draw is accepted" (days: [u8; 6]) {
  now = Moment.from_ms(1_800_000_000_000)
  dates = days.map(day => now + 24h * (Int(day) % 64 - 56))
  var state = State {}
  for at, date in dates {
    for (reviewer, flag) in [
      ("bo", FlagStatus.upheld(date)),
      ("bob", :upheld(now)),
      ("bo", :open),
    ] {
      state.critiques.insert("{state.critiques.size()}", Critique {
        reviewer,
        picture: "bird-{at}",
        photographer: "ann",
        text: "nice shot, love it",
        written_at: now - 24h * 100,
        flag,
      })
    }
  }

  var next = now
  while dates.count(date => next - date < 30 * 24h) >= 3 { next += 24h }
  if next > now {
    for early in [now, next - 1ms] {
      expect refusal_at(state, early) is some(message) and message.contains("{next}")
    }
  }

  expect refusal_at(state, next) is none
}
