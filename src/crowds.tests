// A change that touches each of a picture's 10,000 holders has about a second, with its rules. So
// it mustn't work out the picture's fingerprint once for each. slow/crowd.stet times the built
// program.
import tasks
import server/saved_state
import ./corrections
import ./decisions
import ./references { Reference }
import ./samples { deal_of, noon, picture_by }
import ./state { Flag, Picture, State }

// Each of 10,000 members holds Mal's picture, and has flagged it.
fn crowded(reference: Reference) -> State {
  var state = State {}
  state.pictures.insert("picture", Picture { ..picture_by("mal", reference), pending: 10_000 })
  for i in 0..10_000 {
    reviewer = "holder-{i}"
    state.deals.insert((reviewer, "picture"), deal_of("picture", "mal", reviewer))
    state.flags.insert("flag-{i}", Flag {
      raised_by: reviewer,
      subject: :picture("picture"),
      reason: "Bad",
      flagged_at: noon,
      shown: reference,
    })
  }

  state
}

// Whether the change is made, and passes the rules, in time. A test counts steps in place of time.
fn is_quick<E: Copy>(
  before: State,
  member: Str,
  role: Int,
  cpu: Duration,
  change: fn(edit State) fails E,
) -> Bool {
  tasks.isolated(limits: tasks.Limits { cpu: :total(cpu) }, () => {
    var after = copy before, tx = saved_state.fake_tx(member, noon, role)
    change(edit after)
    saved_state.run_rules(before, after, edit tx)
    tx.broken_rule is none
  }) catch tasks.StopReport(_) {
    false
  }
}

fn longest(start: Str, filler: Str) -> Reference {
  text = "{start}{filler.repeat((2_000 - start.size) / filler.size)}"
  Reference.of(text) else panic("that isn't valid")
}

const fillers: List<Text> = ["b", "|", "%D0%96", "/x/..", "?%"]

test "a widely held picture is removed in time, whatever its reference" {
  set_time_limit(120s)

  // In steps, the store takes over 1 s to write this many cards, even if the reference is `a`.
  expect is_quick(crowded(longest("a", each(fillers))), "hal", 1, 2s, state => {
    _ = decisions.decide(edit state, "hal", 1, "flag-0", :upheld(noon))
    expect state.deals.count_by(it => it.withdrawn, "picture") == 10_000
  })
}

test "a widely held picture is corrected in time, whatever its references" {
  set_time_limit(120s)
  filler = each(fillers)
  expect is_quick(crowded(longest("a", filler)), "mal", 0, 1s, state => {
    _ = corrections.set_reference(edit state, "mal", "picture", longest("b", filler))
  })
}
