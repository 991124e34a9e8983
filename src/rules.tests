// These tests break each rule on purpose. The routes never do, so nothing else would notice if a
// rule were weakened.
import ./samples { add_deal, noon, picture_by }

const next_week = noon + 7 * 24h

// Each critique has its writer's name for an id.
fn critique_by(reviewer: Str) -> Critique {
  Critique {
    reviewer,
    picture: "heron",
    photographer: "ann",
    text: "Crop it tighter.",
    written_at: noon,
  }
}

fn add_critique(edit state: State, reviewer: Str) {
  is_paid = state.deals.get((reviewer, "heron"))?.is_paid == true
  if is_paid { state.wallets.put("ann", Wallet { earned: 3, spent: 1 }) }
  state.critiques.put(reviewer, Critique { ..critique_by(reviewer), is_paid })
  expect state.deals.update((reviewer, "heron"), it => { it.outcome = :critiqued(reviewer) })
  edit_heron(edit state, it => {
    it.pending -= 1
    it.finished += 1
  })
}

// Ann has posted the picture "heron". She has paid for Di's critique, and Ed has written one.
fn sample() -> State {
  var state = State {}
  state.pictures.insert("heron", picture_by("ann", "heron.jpg"))
  add_deal(edit state, "di")
  add_deal(edit state, "ed")
  add_critique(edit state, "ed")
  state.wallets.put("ann", Wallet { earned: 3, held: 1 })
  edit_deal(edit state, it => { it.is_paid = true })
  state
}

// Returns the name of the rule that refuses this edit of the sample, or "" if none does.
fn broken_rule(member: Str, make_edit: fn(edit State), later: Duration = 0s) -> Text {
  broken_from(sample(), member, make_edit, later)
}

fn broken_from(
  before: State,
  member: Str,
  make_edit: fn(edit State),
  later: Duration = 0s,
  role: Int = 0,
) -> Text {
  var after = copy before, tx = saved_state.fake_tx(member, noon + later, role)
  make_edit(edit after)
  saved_state.run_rules(before, after, edit tx)
  if tx.broken_rule is some(broken) { "{broken.text()}" } else { "" }
}

test "a picture stays with the member who posted it" {
  rule = "a picture stays with the member who posted it"
  expect broken_rule("bo", s => s.pictures.put("gull", picture_by("bo", "gull.jpg"))) == ""
  expect broken_rule("bo", s => s.pictures.put("gull", picture_by("ann", "gull.jpg"))) == rule
  expect broken_rule("bo", s => s.pictures.put("heron", picture_by("bo", "heron.jpg"))) == rule
  expect broken_rule("ann", s => s.pictures.remove("heron")) == rule
}

fn edit_heron(edit state: State, make_edit: fn(edit Picture)) {
  expect state.pictures.update("heron", make_edit)
}

test "only its photographer edits a picture" {
  rule = "only its photographer edits a picture"
  expect broken_rule("ann", s => edit_heron(edit s, it => { it.is_open = false })) == ""
  expect broken_rule("bo", s => edit_heron(edit s, it => { it.is_open = false })) == rule
  expect broken_rule("bo", s => edit_heron(edit s, it => { it.caption = "Mine" })) == rule
  expect broken_rule("ann", s => correct_heron(edit s)) == ""
  expect broken_rule(each("di", ""), s => correct_heron(edit s)) == rule
  expect broken_by_host(sample(), s => correct_heron(edit s)) == rule
}

fn correct_heron(edit state: State, reference: Reference = "gull.jpg") {
  for member in ["ann", "di", "ed"] {
    state.sighted.put((member, fingerprint_of("heron.jpg")), "heron")
  }

  state.kept_references.put(("ed", "heron"), "heron.jpg")
  state.replaced.put("heron", ["heron.jpg"])
  edit_heron(edit state, it => { it.reference = reference })
}

test "a correction changes only the reference, and never a removed picture's" {
  rule = "a correction changes only the reference, and never a removed picture's"
  expect broken_rule("ann", s => s.pictures.put("heron", picture_by("ann", "gull.jpg"))) == rule

  var removed = heron_flagged()
  remove_heron(edit removed)
  expect broken_from(removed, "ann", s => correct_heron(edit s)) == rule
}

test "a picture's reference changes at most 5 times, and each is recorded" {
  rule = "a picture's reference changes at most 5 times, and each is recorded"
  (count, is_recorded) = (each(1, 4, 5), each(true, false))
  var before = sample()
  earlier = List<Reference>.filled(count, "tern.jpg")
  before.replaced.put("heron", earlier)
  expect broken_from(before, "ann", s => {
    correct_heron(edit s)
    if is_recorded {
      s.replaced.put("heron", earlier.last_items(4) + ["heron.jpg"])
    }
  }) == if is_recorded and count < 5 { "" } else { rule }

  expect broken_from(before, "ann", s => s.replaced.remove("heron")) == rule
  expect broken_rule("ann", s => s.replaced.put("heron", ["heron.jpg"])) == rule
}

test "no two pictures share a reference, unless one is removed" {
  rule = "no two pictures share a reference, unless one is removed"
  member = each("ann", "bo")
  again = picture_by(member, each("heron.jpg", "%68eron.jpg"))
  expect broken_rule(member, s => s.pictures.put("gull", again)) == rule

  var two = sample()
  two.pictures.insert("gull", picture_by(member, "gull.jpg"))
  expect broken_from(two, "ann", s => correct_heron(edit s, "%67ull.jpg")) == rule
  expect broken_from(two, "ann", s => correct_heron(edit s, "%68eron.jpg")) == ""
}

fn add_birds(
  edit state: State,
  photographer: Str,
  count: Int,
  is_open: Bool = true,
  ago: Duration = 0s,
) {
  for _ in 0..count {
    id = "bird-{state.pictures.size()}"
    bird = Picture { ..picture_by(photographer, id), is_open, posted_at: noon - ago }
    state.pictures.insert(id, bird)
  }
}

test "a member has at most 20 open pictures, and 10,000 in all" {
  set_time_limit(120s)
  rule = "a member has at most 20 open pictures, and 10,000 in all"
  var busy = sample()
  add_birds(edit busy, "bo", 19, ago: 7 * 24h)
  expect broken_from(busy, "bo", s => add_birds(edit s, "bo", 1)) == ""
  expect broken_from(busy, "bo", s => add_birds(edit s, "bo", 2)) == rule

  var full = sample()
  add_birds(edit full, "ann", 20)
  edit_heron(edit full, it => { it.is_open = false })
  expect broken_from(full, "ann", s => edit_heron(edit s, it => { it.is_open = true })) == rule

  var prolific = sample()
  add_birds(edit prolific, "bo", 9_999, is_open: false, ago: 7 * 24h)
  expect broken_from(prolific, "bo", s => add_birds(edit s, "bo", 1)) == ""
  expect broken_from(prolific, "bo", s => add_birds(edit s, "bo", 2)) == rule
}

test "a picture is dated when it's posted" {
  rule = "a picture is dated when it's posted"
  ago = each(1ms, -1ms, 7 * 24h)
  expect broken_rule("bo", s => add_birds(edit s, "bo", 1, ago: ago)) == rule
  expect broken_rule("ann", s => edit_heron(edit s, it => { it.posted_at -= ago })) == rule
}

// Bo has posted this many pictures, and Ann one.
fn posted(count: Int, ago: Duration, is_open: Bool = true) -> State {
  var state = sample()
  add_birds(edit state, "bo", count, is_open, ago)
  state
}

test "a member posts at most 5 pictures in any 7 days" {
  rule = "a member posts at most 5 pictures in any 7 days"
  expect broken_rule("bo", s => add_birds(edit s, "bo", 5)) == ""
  expect broken_rule("bo", s => add_birds(edit s, "bo", 6)) == rule

  // A picture is dated in the future if the clock has been set back.
  (ago, is_open) = (each(0s, 7 * 24h - 1ms, -24h * 365), each(true, false))
  expect broken_from(posted(4, ago, is_open), "bo", s => add_birds(edit s, "bo", 1)) == ""
  expect broken_from(posted(5, ago, is_open), "bo", s => add_birds(edit s, "bo", 1)) == rule
  expect broken_from(posted(5, 7 * 24h), "bo", s => add_birds(edit s, "bo", 5)) == ""
  expect broken_from(posted(8, ago, is_open), "bo", s => {
    expect s.pictures.update("bird-1", it => { it.is_open = not is_open })
  }) == ""
}

test "a member is dealt only other members' pictures" {
  rule = "a member is dealt only other members' pictures"
  expect broken_rule("bo", s => add_deal(edit s, "bo")) == ""
  expect broken_rule("ann", s => add_deal(edit s, "ann")) == rule
  expect broken_rule("ann", s => add_deal(edit s, "bo")) == rule
}

fn edit_deal(edit state: State, make_edit: fn(edit Deal)) {
  expect state.deals.update(("di", "heron"), make_edit)
}

test "nobody is dealt the same picture twice" {
  rule = "nobody is dealt the same picture twice"
  expect broken_rule("di", s => s.deals.remove(("di", "heron"))) == rule
  expect broken_rule("di", s => edit_deal(edit s, it => { it.dealt_at += 1h })) == rule
  expect broken_rule("ed", s => add_deal(edit s, "ed")) == rule
}

test "only an open picture is dealt" {
  var closed = sample()
  edit_heron(edit closed, it => { it.is_open = false })
  expect broken_from(closed, "bo", s => add_deal(edit s, "bo")) == "only an open picture is dealt"
}

fn deal_birds(edit state: State, reviewer: Str, numbers: [Int]) {
  for number in numbers { add_deal(edit state, reviewer, "bird-{number}") }
}

test "a hand has at most three pictures" {
  rule = "a hand has at most three pictures"
  var before = sample()
  add_birds(edit before, "cy", 4)
  expect broken_from(before, "bo", s => deal_birds(edit s, "bo", [1, 2, 3])) == ""
  expect broken_from(before, "bo", s => deal_birds(edit s, "bo", [1, 2, 3, 4])) == rule
  expect broken_from(before, "di", s => deal_birds(edit s, "di", [1, 2, 3])) == rule
}

// Bo has critiqued `given` of Cy's birds 1 to 6, and Cy `received` of Bo's birds 7 to 9.
fn pair(given: Int, received: Int, ago: Duration = 1h) -> State {
  var state = sample()
  add_birds(edit state, "cy", 6)
  add_birds(edit state, "bo", 3)
  for (reviewer, first, count) in [("bo", 1, given), ("cy", 7, received)] {
    for number in first..first + count {
      deal_birds(edit state, reviewer, [number])
      expect state.deals.update((reviewer, "bird-{number}"), it => {
        it = Deal { ..it, dealt_at: noon - ago, outcome: :critiqued("earlier") }
      })
    }
  }

  state
}

test "a resting pair aren't dealt to each other" {
  rule = "a resting pair aren't dealt to each other"
  expect broken_from(pair(3, 3), "bo", s => deal_birds(edit s, "bo", [6])) == rule
  expect broken_from(pair(3, 2), "bo", s => deal_birds(edit s, "bo", [6])) == ""
  expect broken_from(pair(2, 3), "bo", s => deal_birds(edit s, "bo", [6])) == ""
  expect broken_from(pair(2, 3), "bo", s => deal_birds(edit s, "bo", [5, 6])) == rule

  expect broken_from(pair(3, 3, 14 * 24h - 1ms), "bo", s => deal_birds(edit s, "bo", [6])) == rule
  expect broken_from(pair(3, 3, 14 * 24h), "bo", s => deal_birds(edit s, "bo", [6])) == ""
}

// This many of Bo's critiques have been struck.
fn struck(count: Int, ago: Duration) -> State {
  var state = sample()
  for i in 0..count {
    state.critiques.put("old-{i}", Critique {
      ..critique_by("bo"),
      flag: some(:upheld(noon - ago)),
    })
  }

  state
}

test "a member with 3 strikes in 30 days is dealt nothing" {
  rule = "a member with 3 strikes in 30 days is dealt nothing"
  ago = each(0s, 30 * 24h - 1ms, -24h * 365)
  expect broken_from(struck(2, ago), "bo", s => add_deal(edit s, "bo")) == ""
  expect broken_from(struck(3, ago), "bo", s => add_deal(edit s, "bo")) == rule
  expect broken_from(struck(3, ago), "cy", s => add_deal(edit s, "cy")) == ""
  expect broken_from(struck(3, 30 * 24h), "bo", s => add_deal(edit s, "bo")) == ""
}

test "a deal is due 48 hours after it's made" {
  rule = "a deal is due 48 hours after it's made"
  (made, due) = each((0h, 48h + 1ms), (0h, 48h - 1ms), (0h, 24h * 36_500), (-1h, 48h), (1h, 49h))
  expect broken_rule("bo", s => {
    add_deal(edit s, "bo")
    expect s.deals.update(("bo", "heron"), it => {
      it = Deal { ..it, dealt_at: noon + made, due_at: noon + due }
    })
  }) == rule
}

test "a picture counts the hands that it's in" {
  rule = "a picture counts the hands that it's in"
  expect broken_rule("ann", s => edit_heron(edit s, it => { it.pending = 0 })) == rule
}

fn edit_critique(edit state: State, make_edit: fn(edit Critique)) {
  expect state.critiques.update("ed", make_edit)
}

test "a critique is never lost or rewritten" {
  rule = "a critique is never lost or rewritten"
  expect broken_rule("ann", s => s.critiques.remove("ed")) == rule
  expect broken_rule("ed", s => edit_critique(edit s, it => { it.text = "Lovely." })) == rule
}

test "a critique answers one of its writer's deals" {
  rule = "a critique answers one of its writer's deals"
  expect broken_rule("di", s => add_critique(edit s, "di")) == ""
  expect broken_rule("bo", s => add_critique(edit s, "di")) == rule
  expect broken_rule("di", s => add_critique(edit s, "di"), later: 48h) == rule
  for name in ["bo", "di", "ed"] {
    expect broken_rule(name, s => s.critiques.put("extra", critique_by(name))) == rule
  }
}

test "a new critique has at least 10 letters or digits" {
  rule = "a new critique has at least 10 letters or digits"
  (text, broken) = each(("Great shot!", rule), ("Great shots", ""))
  expect broken_rule("di", s => {
    add_critique(edit s, "di")
    expect s.critiques.update("di", it => { it.text = text })
  }) == broken

  var older = sample()
  edit_critique(edit older, it => { it.text = "ok" })
  expect broken_from(older, "ann", s => reward_ed(edit s, 1)) == ""
}

test "a picture counts its critiques" {
  rule = "a picture counts its critiques"
  expect broken_rule("ann", s => edit_heron(edit s, it => { it.finished = 0 })) == rule
}

fn ignore(edit state: State) {
  state.edit_wallet("ann", it => { it.held -= 1 })
  edit_deal(edit state, it => { it.outcome = :ignored })
  edit_heron(edit state, it => { it.pending -= 1 })
}

test "a deal ends with a critique, at its deadline or when its picture is removed" {
  rule = "a deal ends with a critique, at its deadline or when its picture is removed"
  expect broken_rule("", ignore, later: 48h) == ""
  expect broken_rule("", ignore, later: 48h - 1ms) == rule
  expect broken_by_host(heron_flagged(), withdraw) == rule
  expect broken_from(heron_flagged(), "hal", remove_heron, later: 48h, role: 1) == rule
  for id in ["missing", "ed"] {
    expect broken_rule("di", s => edit_deal(edit s, it => { it.outcome = :critiqued(id) })) == rule
  }
}

fn reward_ed(edit state: State, credits: Size) {
  edit_critique(edit state, it => { it.is_useful = true })
  state.wallets.put("ed", Wallet { earned: credits })
}

test "only its recipient finds a critique useful" {
  rule = "only its recipient finds a critique useful"
  expect broken_rule("ann", s => reward_ed(edit s, 1)) == ""
  expect broken_rule("ed", s => reward_ed(edit s, 1)) == rule
}

test "a member earns one credit for each useful critique" {
  rule = "a member earns one credit for each useful critique"
  expect broken_rule("ann", s => reward_ed(edit s, each(0, 2))) == rule
  expect broken_rule("bo", s => s.wallets.put("bo", Wallet { earned: 1 })) == rule
}

test "credit is out of a balance only while a critique may come, or has" {
  rule = "credit is out of a balance only while a critique may come, or has"
  kept = each(
    Wallet { earned: 3, waiting: 1 },
    Wallet { earned: 3, held: 1 },
    Wallet { earned: 3, spent: 1 },
  )
  expect broken_rule("", later: 48h, make_edit: s => {
    ignore(edit s)
    s.wallets.put("ann", kept)
  }) == rule
}

fn stake(edit state: State, ends_at: Moment?, is_open: Bool = true) {
  state.edit_wallet("ann", it => { it.waiting += 1 })
  edit_heron(edit state, it => {
    it = Picture { ..it, credit: 1, credit_ends_at: ends_at, is_open }
  })
}

test "only its owner lowers a balance" {
  expect broken_rule("ann", s => stake(edit s, next_week)) == ""
  expect broken_rule("bo", s => stake(edit s, next_week)) == "only its owner lowers a balance"
}

test "credit waits on an open picture, and for a limited time" {
  rule = "credit waits on an open picture, and for a limited time"
  expect broken_rule("ann", s => stake(edit s, none)) == rule
  expect broken_rule("ann", s => stake(edit s, next_week, is_open: false)) == rule
}

test "credit waits for 7 days from when its owner last added some" {
  rule = "credit waits for 7 days from when its owner last added some"
  for end in [next_week - 1ms, next_week + 1ms, noon + 24h * 36_500] {
    expect broken_rule("ann", s => stake(edit s, end)) == rule
  }

  var staked = sample()
  stake(edit staked, next_week)
  for member in ["", "ann"] {
    expect broken_from(staked, member, later: 24h, make_edit: s => {
      edit_heron(edit s, it => { it.credit_ends_at = next_week + 24h })
    }) == rule
  }

  // Moving it to another picture would renew it too, and leave Ann's balance as it was.
  staked.pictures.insert("gull", picture_by("ann", "gull.jpg"))
  expect broken_from(staked, "bo", later: 24h, make_edit: s => {
    edit_heron(edit s, it => { it.credit = 0 })
    expect s.pictures.update("gull", it => {
      it = Picture { ..it, credit: 1, credit_ends_at: next_week + 24h }
    })
  }) == rule
}

fn add_paid_deal(edit state: State) {
  add_deal(edit state, "bo")
  expect state.deals.update(("bo", "heron"), it => { it.is_paid = true })
  edit_heron(edit state, it => { it.credit = 0 })
  state.wallets.put("ann", Wallet { earned: 3, held: 2 })
}

test "a first hearing is free, and any other deal takes a credit if there is one" {
  rule = "a first hearing is free, and any other deal takes a credit if there is one"
  var staked = sample()
  stake(edit staked, next_week)
  expect broken_from(staked, "bo", s => add_deal(edit s, "bo")) == rule
  expect broken_from(staked, "bo", add_paid_deal) == ""

  edit_heron(edit staked, it => { it = Picture { ..it, finished: 0, pending: 0 } })
  expect broken_from(staked, "bo", s => add_deal(edit s, "bo")) == ""
  expect broken_from(staked, "bo", add_paid_deal) == rule
}

fn flag_by(member: Str, subject: Subject) -> Flag {
  shown: Reference? = if subject is :picture(_) { "heron.jpg" } else { none }
  Flag { raised_by: member, subject, reason: "Pasted", flagged_at: noon, shown }
}

// Flags Ed's critique.
fn add_flag(edit state: State, member: Str = "ann", id: Str = "flag") {
  state.flags.put(id, flag_by(member, :critique("ed")))
  edit_critique(edit state, it => { it.flag = some(:open) })
}

fn edit_flag(edit state: State, make_edit: fn(edit Flag)) {
  expect state.flags.update("flag", make_edit)
}

// The sample, once Ann's flag on Ed's critique has this status.
fn flagged(status: FlagStatus = :open) -> State {
  var state = sample()
  add_flag(edit state)
  set_status(edit state, status)
  state
}

fn flag_heron(edit state: State, member: Str, id: Str = "flag") {
  state.flags.put(id, flag_by(member, :picture("heron")))
}

fn heron_flagged() -> State {
  var state = sample()
  flag_heron(edit state, "di")
  state
}

fn set_status(edit state: State, status: FlagStatus) {
  edit_flag(edit state, it => { it.status = status })
  edit_critique(edit state, it => { it.flag = status })
}

test "a flag is never lost or rewritten, and is decided once" {
  rule = "a flag is never lost or rewritten, and is decided once"
  expect broken_rule("ann", s => add_flag(edit s), later: 1ms) == rule
  expect broken_rule("ann", s => {
    add_flag(edit s)
    set_status(edit s, :dismissed)
  }) == rule

  expect broken_from(flagged(), "ann", s => s.flags.remove("flag")) == rule
  expect broken_from(flagged(), "ann", s => edit_flag(edit s, it => { it.reason = "Rude" })) == rule
  expect broken_from(flagged(:dismissed), "ann", s => set_status(edit s, :open)) == rule
}

test "a member flags only what was sent to them, and only once" {
  rule = "a member flags only what was sent to them, and only once"
  expect broken_rule("ann", s => add_flag(edit s)) == ""
  expect broken_rule("ed", s => add_flag(edit s)) == rule
  expect broken_rule("ed", s => add_flag(edit s, "ed")) == rule
  expect broken_from(flagged(:dismissed), "ann", s => add_flag(edit s, id: "again")) == rule

  expect broken_rule("di", s => flag_heron(edit s, "di")) == ""
  for member in ["ann", "bo", "ed"] {
    expect broken_rule(member, s => flag_heron(edit s, member)) == rule
  }

  late = Flag { ..flag_by("di", :picture("heron")), flagged_at: noon + 48h }
  expect broken_rule("di", s => s.flags.put("flag", late), later: 48h) == rule
  expect broken_from(heron_flagged(), "di", s => flag_heron(edit s, "di", "again")) == rule
}

test "a flag on a picture records what its card shows" {
  rule = "a flag on a picture records what its card shows"
  (is_kept, shown) = (each(true, false), each(none, some("heron.jpg"), some("tern.jpg")))
  var before = sample()
  if is_kept { before.kept_references.put(("di", "heron"), "tern.jpg") }
  is_right = shown == some(if is_kept { "tern.jpg" } else { "heron.jpg" })
  expect broken_from(before, "di", s => {
    flag_heron(edit s, "di")
    edit_flag(edit s, it => {
      it.shown = none
      if shown is some(reference) { it.shown = reference }
    })
  }) == if is_right { "" } else { rule }
}

fn broken_by_host(before: State, make_edit: fn(edit State), host: Str = "hal") -> Text {
  broken_from(before, host, make_edit, role: 1)
}

test "only a host with no part in a flag decides it" {
  rule = "only a host with no part in a flag decides it"
  expect broken_by_host(flagged(), s => set_status(edit s, :dismissed)) == ""
  expect broken_from(flagged(), each("bo", ""), s => set_status(edit s, :dismissed)) == rule
  expect broken_by_host(flagged(), s => set_status(edit s, :dismissed), each("ann", "ed")) == rule
  for (host, broken) in [("ed", ""), ("ann", rule), ("di", rule)] {
    expect broken_by_host(
      heron_flagged(),
      s => edit_flag(edit s, it => { it.status = :dismissed }),
      host,
    ) == broken
  }
}

test "a critique follows its flag" {
  rule = "a critique follows its flag"
  expect broken_rule("ann", s => s.flags.put("flag", flag_by("ann", :critique("ed")))) == rule
  expect broken_rule("ann", s => edit_critique(edit s, it => { it.flag = some(:open) })) == rule
  expect broken_from(flagged(), "ann", s => edit_critique(edit s, it => { it.flag = none })) == rule
  expect broken_by_host(flagged(), s => edit_flag(edit s, it => { it.status = :dismissed })) == rule
}

fn strike(edit state: State) {
  set_status(edit state, :upheld(noon))
  edit_heron(edit state, it => { it.finished -= 1 })
}

test "a critique stops counting, and is refunded, just when it's struck" {
  expect broken_by_host(flagged(), strike) == ""
  expect broken_by_host(flagged(), s => set_status(edit s, :upheld(noon)))
    == "a picture counts its critiques"
  expect broken_from(flagged(), "hal", strike, later: 1ms, role: 1)
    == "a flag is never lost or rewritten, and is decided once"

  var paid = flagged()
  edit_critique(edit paid, it => { it.is_paid = true })
  paid.wallets.put("ann", Wallet { earned: 3, held: 1, spent: 2 })
  (is_upheld, refund) = (each(true, false), each(0, 1, 2))
  rule = "credit is out of a balance only while a critique may come, or has"
  expect broken_by_host(paid, s => {
    if is_upheld { strike(edit s) } else { set_status(edit s, :dismissed) }
    s.edit_wallet("ann", it => { it.spent -= refund })
  }) == if refund == Int(is_upheld) { "" } else { rule }
}

fn withdraw(edit state: State) {
  ignore(edit state)
  edit_deal(edit state, it => { it.outcome = :withdrawn })
}

fn mark_removed(edit state: State) {
  edit_heron(edit state, it => { it = Picture { ..it, is_open: false, is_removed: true } })
}

fn uphold(edit state: State, id: Str = "flag") {
  expect state.flags.update(id, it => { it.status = :upheld(noon) })
}

fn remove_heron(edit state: State) {
  uphold(edit state)
  mark_removed(edit state)
  withdraw(edit state)
  state.bars.put(("ann", "heron.jpg"), "flag")
}

test "a picture is removed for good, just when a host with no part in its flag upholds that" {
  rule = "a picture is removed for good, just when a host with no part in its flag upholds that"
  expect broken_by_host(heron_flagged(), remove_heron) == ""
  expect broken_by_host(heron_flagged(), remove_heron, each("ann", "di")) == rule
  expect broken_by_host(heron_flagged(), s => uphold(edit s)) == rule
  expect broken_by_host(heron_flagged(), s => {
    remove_heron(edit s)
    edit_flag(edit s, it => { it.status = :dismissed })
  }) == rule

  var removed = heron_flagged()
  remove_heron(edit removed)
  expect broken_from(removed, "ann", s => edit_heron(edit s, it => { it.is_removed = false }))
    == rule
}

test "a removed picture is in no hand, and has no open flag" {
  rule = "a removed picture is in no hand, and has no open flag"
  expect broken_by_host(heron_flagged(), s => {
    uphold(edit s)
    mark_removed(edit s)
  }) == rule

  var twice = heron_flagged()
  flag_heron(edit twice, "hal", "own")
  expect broken_by_host(twice, remove_heron) == rule
  expect broken_by_host(twice, s => {
    remove_heron(edit s)
    uphold(edit s, "own")
  }) == ""
}

// Di flagged the heron, Ann corrected it to `gull.jpg`, and a host removed it.
fn corrected_and_removed() -> State {
  var state = heron_flagged()
  correct_heron(edit state)
  remove_heron(edit state)
  state
}

test "a removal bars its photographer, for good, from just the references of its flags" {
  rule = "a removal bars its photographer, for good, from just the references of its flags"
  key = ("ann", "heron.jpg")
  expect broken_by_host(heron_flagged(), s => {
    remove_heron(edit s)
    s.bars.remove(key)
  }) == rule

  expect broken_by_host(heron_flagged(), s => s.bars.put(key, "flag")) == rule
  expect broken_by_host(corrected_and_removed(), s => s.bars.remove(key)) == rule
  for untrue in [("di", "heron.jpg"), ("ann", "tern.jpg")] {
    expect broken_by_host(corrected_and_removed(), s => s.bars.put(untrue, "flag")) == rule
  }
}

test "nobody takes a reference that they're barred from" {
  rule = "nobody takes a reference that they're barred from"
  (member, broken) = each(("ann", rule), ("di", ""))
  again = picture_by(member, each("./heron.jpg", "./gull.jpg"))
  var before = corrected_and_removed()
  expect broken_from(before, member, s => s.pictures.put("tern", again)) == broken

  before.pictures.insert("tern", picture_by(member, "tern.jpg"))
  expect broken_from(before, member, s => {
    s.pictures.put("tern", again)
    s.replaced.put("tern", ["tern.jpg"])
    s.sighted.put((member, fingerprint_of("tern.jpg")), "tern")
  }) == broken
}

// Ann has corrected her picture, and Cy has posted its old reference.
fn reposted() -> State {
  var state = sample()
  correct_heron(edit state)
  state.pictures.insert("again", picture_by("cy", "%68eron.jpg"))
  state
}

// An earlier version recorded that Bo has had the heron's reference.
fn seen_by_bo() -> State {
  var state = sample()
  state.older_sightings.put(("bo", fingerprint_of("heron.jpg"), ""), "gull")
  state
}

test "a freed reference is remembered for good, for just those who had it" {
  rule = "a freed reference is remembered for good, for just those who had it"
  key = (each("ann", "di", "ed"), fingerprint_of("heron.jpg"))
  expect broken_rule("ann", s => {
    correct_heron(edit s)
    s.sighted.remove(key)
  }) == rule

  expect broken_from(reposted(), "ann", s => s.sighted.remove(key)) == rule
  expect broken_from(reposted(), "ann", s => s.sighted.put(key, "again")) == rule
  for (member, reference) in [("bo", "gull.jpg"), ("ed", "gull.jpg"), ("di", "tern.jpg")] {
    untrue = (member, fingerprint_of(reference))
    expect broken_from(reposted(), "ann", s => s.sighted.put(untrue, "heron")) == rule
  }

  older = ("bo", fingerprint_of("heron.jpg"), "")
  expect broken_rule("ann", s => s.older_sightings.put(older, "gull")) == rule
  expect broken_from(seen_by_bo(), "ann", s => s.older_sightings.remove(older)) == rule
}

test "nobody is dealt a reference that they had before it was freed" {
  rule = "nobody is dealt a reference that they had before it was freed"
  for (member, broken) in [("ann", rule), ("di", rule), ("ed", rule), ("bo", "")] {
    expect broken_from(reposted(), member, s => add_deal(edit s, member, "again")) == broken
  }

  expect broken_from(seen_by_bo(), "bo", s => add_deal(edit s, "bo")) == rule

  // Ed's card had gone before the picture was given this reference.
  var freed = corrected_and_removed()
  freed.pictures.insert("again", picture_by("cy", "./gull.jpg"))
  for (member, broken) in [("ann", rule), ("di", rule), ("ed", ""), ("bo", "")] {
    expect broken_from(freed, member, s => add_deal(edit s, member, "again")) == broken
  }
}

test "a card in a hand follows a correction, unless it would repeat another picture" {
  rule = "a card in a hand follows a correction, unless it would repeat another picture"
  held = ("di", "heron")
  answered = ("ed", "heron")
  expect broken_rule("ann", s => s.kept_references.put(held, "heron.jpg")) == rule
  expect broken_from(reposted(), "ann", s => s.kept_references.remove(answered)) == rule
  expect broken_rule("ann", s => {
    correct_heron(edit s)
    s.kept_references.remove(answered)
  }) == rule

  (is_repeat, kept) = (each(true, false), each(none, some("heron.jpg"), some("tern.jpg")))
  var before = sample()
  before.sighted.put(
    ("di", fingerprint_of("gull.jpg")),
    if is_repeat { "another" } else { "heron" },
  )
  is_right = kept == if is_repeat { some("heron.jpg") } else { none }
  expect broken_from(before, "ann", s => {
    correct_heron(edit s)
    if kept is some(reference) { s.kept_references.put(held, reference) }
  }) == if is_right { "" } else { rule }
}
