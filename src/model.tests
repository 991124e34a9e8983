// Plays long random games on the server and on a slow, plain model of README.md's rules. The model
// shares no code with the server, and keeps only balances: every count is worked out afresh.
import random
import server/scenarios { TestClient, kill, start }
import ./circle {
  cards_in, critique, deal_to, is_refused, log_in, mark_useful, pass_time, sign_up_with_credit,
  references_flagged, references_held_by, spend, try_correct, try_deciding, try_flag, try_post,
  with_server,
}

with scenarios

const names = ["ann", "bo", "cy", "di"]

data Photo {
  id: Text,
  owner: Int,
  hour: Int,
  references: List<Text>,  // Each that it has had. The last is the one that it has now.
  is_open: Bool = true,
  is_removed: Bool = false,
  credit: Int = 0,
  funded_hour: Int = 0,
  barred: List<Text> = [],  // what its removal keeps its owner from using
}

type Status = pending | ignored | written(Text) | useful | struck(hour: Int) | withdrawn

data Turn {
  reviewer: Int,
  photo: Int,
  hour: Int,
  cost: Int,
  shown: List<Text>,  // each reference that the card has had
  status: Status = :pending,
}

// A flag is on a turn's critique, or else on its picture. It's about what the card showed then.
data Flag { id: Text, turn: Int, is_on_critique: Bool, reference: Text, is_open: Bool = true }

type Model {
  hour: Int = 0,
  photos: List<Photo> = [],
  turns: List<Turn> = [],
  flags: List<Flag> = [],
  balances: List<Int>,
}

fn Model.attention(self, photo: Int) -> Int {
  @turns.count(turn => turn.photo == photo and turn.status is :pending | :written(_) | :useful)
}

fn Model.reviews(self, reviewer: Int, owner: Int) -> Int {
  @turns.count(
    turn => turn.reviewer == reviewer
      and @photos[turn.photo].owner == owner
      and turn.status is not :ignored | :withdrawn
      and @hour - turn.hour < 14 * 24
  )
}

fn Model.meetings(self, reviewer: Int, photo: Int) -> Int {
  owner = @photos[photo].owner
  @reviews(reviewer, owner) + @reviews(owner, reviewer)
}

fn Model.hand(self, reviewer: Int) -> List<Text> {
  held = @turns.filter(turn => turn.reviewer == reviewer and turn.status is :pending)
  held.map(turn => copy @photos[turn.photo].id).sorted()
}

fn latest(references: [Text]) -> Text { references[references.size - 1] }

fn Model.references_held_by(self, reviewer: Int) -> List<Text> {
  held = @turns.filter(turn => turn.reviewer == reviewer and turn.status is :pending)
  held.sorted_by(turn => turn.photo).map(turn => latest(turn.shown))
}

fn Model.references_flagged(self) -> List<(Text, Text?)> {
  @flags.filter(flag => flag.is_open).map(flag => {
    present = latest(@photos[@turns[flag.turn].photo].references)
    (copy flag.reference, if present == flag.reference { none } else { some(present) })
  })
}

fn Model.has_had(self, member: Int, reference: Text) -> Bool {
  @photos.any(photo => photo.owner == member and photo.references.has(reference))
    or @turns.any(turn => turn.reviewer == member and turn.shown.has(reference))
}

fn Model.used_references(self) -> List<Text> { @photos.flat_map(photo => photo.references) }

fn Model.is_in_use(self, reference: Text) -> Bool {
  @photos.any(photo => not photo.is_removed and latest(photo.references) == reference)
}

fn Model.freed_references(self) -> List<Text> {
  @used_references().filter(it => not @is_in_use(it))
}

fn Model.may_use(self, member: Int, reference: Text) -> Bool {
  not @is_in_use(reference)
    and not @photos.any(photo => photo.owner == member and photo.barred.has(reference))
}

fn Model.next(self, reviewer: Int) -> Int? {
  eligible = List.filled_by(@photos.size, at => at).filter(at => {
    Photo { owner, is_open, .. } = @photos[at]
    is_open
      and owner != reviewer
      and not @turns.any(turn => turn.reviewer == reviewer and turn.photo == at)
      and not @has_had(reviewer, latest(@photos[at].references))
      and (@reviews(reviewer, owner) < 3 or @reviews(owner, reviewer) < 3)
  })

  unheard = eligible.filter(at => @attention(at) == 0)
  if not unheard.is_empty() { return unheard.min_by(at => (@meetings(reviewer, at), at)) }
  eligible.min_by(at => {
    credit = @photos[at].credit
    (@attention(at) - credit, -credit, @meetings(reviewer, at), at)
  })
}

fn Model.is_paused(self, member: Int) -> Bool {
  strikes = @turns.count(
    turn => turn.reviewer == member and turn.status is :struck(hour) and @hour - hour < 30 * 24
  )
  strikes >= 3
}

fn Model.draw(edit self, reviewer: Int) {
  while @hand(reviewer).size < 3 {
    photo = @next(reviewer) else return
    cost = if @attention(photo) == 0 { 0 } else { min(@photos[photo].credit, 1) }
    @photos[photo].credit -= cost
    shown: List<Text> = [latest(@photos[photo].references)]
    @turns.push(Turn { reviewer, photo, hour: @hour, cost, shown })
  }
}

fn Model.pass(edit self, hours: Int) {
  @hour += hours
  for edit turn in @turns {
    if turn.status is :pending and @hour - turn.hour >= 48 {
      turn.status = :ignored
      @balances[@photos[turn.photo].owner] += turn.cost
    }
  }

  for edit photo in @photos {
    if @hour - photo.funded_hour >= 7 * 24 {
      @balances[photo.owner] += replace(edit photo.credit, 0)
    }
  }
}

fn Model.uphold(edit self, flag: Flag) {
  Turn { photo, cost, .. } = @turns[flag.turn]
  owner = @photos[photo].owner
  if flag.is_on_critique {
    @turns[flag.turn].status = :struck(@hour)
    @balances[owner] += cost
    return
  }

  @balances[owner] += @photos[photo].credit
  @photos[photo] = Photo { ..@photos[photo], is_open: false, is_removed: true, credit: 0 }
  @photos[photo].barred = [latest(@photos[photo].references), flag.reference]
  for edit turn in @turns {
    if turn.photo == photo and turn.status is :pending {
      turn.status = :withdrawn
      @balances[owner] += turn.cost
    }
  }

  for edit other in @flags {
    if other.is_open and not other.is_on_critique and @turns[other.turn].photo == photo {
      other.is_open = false
      @photos[photo].barred.push(other.reference)
    }
  }
}

// Flags a turn's critique if it has one, and otherwise its picture.
fn flag_turn(edit model: Model, clients: [TestClient], at: Int) {
  turn = model.turns[at]
  photo = model.photos[turn.photo]
  (reply, is_on_critique) = match turn.status {
    :written(id) => (try_flag(clients[photo.owner], "critiques", id), true)
    else => (try_flag(clients[turn.reviewer], "pictures", photo.id), false)
  }

  if not is_on_critique and turn.status is not :pending {
    expect reply.status() == 404
  } else if model.flags.any(flag => flag.turn == at and flag.is_on_critique == is_on_critique) {
    expect is_refused(reply, "already_flagged")
  } else {
    reference = latest(turn.shown)
    model.flags.push(Flag { id: reply.text_at("id"), turn: at, is_on_critique, reference })
  }
}

fn decide_flag(edit model: Model, host: TestClient, at: Int, is_upheld: Bool) {
  flag = model.flags[at]
  reply = try_deciding(host, flag.id, if is_upheld { "uphold" } else { "dismiss" })
  if not flag.is_open {
    expect is_refused(reply, "already_decided")
    return
  }

  expect reply.status() == 200
  model.flags[at].is_open = false
  if is_upheld { model.uphold(flag) }
}

// Corrects some picture to a reference that's new, freed, its own or another's.
fn correct_photo(edit model: Model, clients: [TestClient], edit rng: random.Rng) {
  if model.photos.is_empty() { return }
  at = rng.below(model.photos.size)
  Photo { id, owner, is_removed, references, .. } = model.photos[at]
  used = model.used_references()
  reference = if rng.below(3) == 0 { "moved-{used.size}" } else { used[rng.below(used.size)] }

  reply = try_correct(clients[owner], id, reference)
  if is_removed {
    expect is_refused(reply, "removed")
  } else if reference == latest(references) {
    expect reply.text_at("reference") == reference
  } else if not model.may_use(owner, reference) {
    expect is_refused(reply, "already_posted")
  } else if references.size == 1 + 5 {
    expect is_refused(reply, "too_many_corrections")
  } else {
    expect reply.text_at("reference") == reference
    model.correct(at, reference)
  }
}

fn Model.correct(edit self, photo: Int, reference: Text) {
  @photos[photo].references.push(reference)
  for at in 0..@turns.size {
    turn = @turns[at]
    is_repeat = @has_had(turn.reviewer, reference) and not turn.shown.has(reference)
    if turn.photo == photo and turn.status is :pending and not is_repeat {
      @turns[at].shown.push(reference)
    }
  }
}

fn Model.photos_of(self, member: Int) -> List<Int> {
  List.filled_by(@photos.size, at => at).filter(at => @photos[at].owner == member)
}

// Posts a freed reference if there is one, and otherwise a new one.
fn post_photo(edit model: Model, clients: [TestClient], member: Int, edit rng: random.Rng) {
  own = model.photos_of(member)
  if own.size >= 20 { return }

  // Half of the time, this tries one that a removal has barred somebody from.
  freed = model.freed_references()
  barred = freed.filter(it => model.photos.any(photo => photo.barred.has(it)))
  choices = if not barred.is_empty() and rng.chance(0.5) { barred } else { freed }
  reference: Text = rng.choice(choices) else "bird-{model.photos.size}"
  reply = try_post(clients[member], reference)
  if not model.may_use(member, reference) {
    expect is_refused(reply, "already_posted")
  } else if own.count(at => model.hour - model.photos[at].hour < 7 * 24) >= 5 {
    expect is_refused(reply, "too_many_this_week")
  } else {
    id = reply.text_at("id")
    model.photos.push(Photo { id, owner: member, hour: model.hour, references: [reference] })
  }
}

fn draw_hand(edit model: Model, clients: [TestClient], member: Int) {
  if model.is_paused(member) {
    expect is_refused(clients[member].post("/hand", ""), "paused")
    return
  }

  model.draw(member)
  expect deal_to(clients[member]) == model.hand(member)
}

// Moves most of the member's turns on: a card is critiqued, and a critique is found useful.
fn review_turns(edit model: Model, clients: [TestClient], member: Int, edit rng: random.Rng) {
  for at, edit turn in model.turns {
    if turn.reviewer != member or rng.below(3) == 0 { continue }
    photo = model.photos[turn.photo]
    if turn.status is :written(id) {
      reply = mark_useful(clients[photo.owner], id)
      if model.flags.any(flag => flag.turn == at and flag.is_on_critique and flag.is_open) {
        expect is_refused(reply, "flagged")
        continue
      }

      expect reply.status() == 200
      turn.status = :useful
      model.balances[member] += 1
    } else if turn.status is :pending {
      turn.status = :written(critique(clients[member], photo.id))
    }
  }
}

fn spend_credit(edit model: Model, clients: [TestClient], member: Int, edit rng: random.Rng) {
  at = rng.choice(model.photos_of(member)) else return
  edit photo = model.photos[at]
  amount = 1 + rng.below(3)
  is_allowed = photo.is_open and photo.credit + amount <= 3 and amount <= model.balances[member]
  reply = spend(clients[member], photo.id, amount)
  expect reply.status() == if is_allowed { 200 } else { 409 }
  expect is_refused(reply, "removed") == photo.is_removed
  if not is_allowed { return }
  photo.credit += amount
  photo.funded_hour = model.hour
  model.balances[member] -= amount
}

fn close_or_reopen(edit model: Model, clients: [TestClient], member: Int, edit rng: random.Rng) {
  at = rng.choice(model.photos_of(member)) else return
  edit photo = model.photos[at]
  action = if photo.is_open { "close" } else { "reopen" }
  reply = clients[member].post("/pictures/{photo.id}/{action}", "")
  if photo.is_removed {
    expect is_refused(reply, "removed")
    return
  }

  expect reply.status() == 200
  photo.is_open = not photo.is_open
  model.balances[member] += replace(edit photo.credit, 0)
}

// Lets a day or five pass, sometimes after a crash.
fn wait_days(edit model: Model, edit clients: List<TestClient>, edit rng: random.Rng) {
  // No number of these comes within an hour of a deadline, so the seconds in between can't matter.
  hours = if rng.below(3) == 0 { 125 } else { 25 }
  if rng.below(4) == 0 {
    kill()
    start([])
  }

  pass_time(1h * hours)
  model.pass(hours)
  clients = names.map(name => log_in(name))  // A game can outlast a session.
}

fn flag_recent_turns(edit model: Model, clients: [TestClient], edit rng: random.Rng) {
  for at in max(model.turns.size - 8, 0)..model.turns.size {
    // Paid deals are the fewest, so all of those are flagged.
    odds = if model.turns[at].status is :written(_) { 3 } else { 12 }
    if model.turns[at].cost > 0 or rng.below(odds) == 0 { flag_turn(edit model, clients, at) }
  }
}

fn decide_recent_flags(edit model: Model, edit rng: random.Rng) {
  host = log_in("host")
  for at in max(model.flags.size - 8, 0)..model.flags.size {
    if rng.below(4) > 0 {
      decide_flag(edit model, host, at, is_upheld: rng.below(3) > 0)
    }
  }
}

// With flags, less is found useful, so members begin with credit to spend. Where half of the steps
// are corrections, a round has twice as many.
table Game         | start_credit: Int | steps_per_round: Int {
  plain            | 0                 | 10
  with_flags       | 3                 | 10
  with_corrections | 3                 | 20
}

// Each action's odds in each game, as a share of the column's total.
table Action      | plain: Int | with_flags: Int | with_corrections: Int {
  post            | 3          | 3               | 3
  draw            | 5          | 5               | 5
  review          | 5          | 5               | 5
  spend           | 4          | 4               | 4
  close_or_reopen | 1          | 1               | 1
  wait            | 2          | 2               | 2
  flag            | 0          | 3               | 3
  decide          | 0          | 2               | 2
  correct         | 0          | 0               | 25
}

fn Game.odds_of(self, action: Action) -> Int {
  match self {
    :plain => action.plain
    :with_flags => action.with_flags
    :with_corrections => action.with_corrections
  }
}

// Takes one random step on both.
fn step(game: Game, edit model: Model, edit clients: List<TestClient>, edit rng: random.Rng) {
  member = rng.below(names.size)
  lots = Action.all.flat_map(action => List.filled(game.odds_of(action), action))
  match lots[rng.below(lots.size)] {
    :post => post_photo(edit model, clients, member, edit rng)
    :draw => draw_hand(edit model, clients, member)
    :review => review_turns(edit model, clients, member, edit rng)
    :spend => spend_credit(edit model, clients, member, edit rng)
    :close_or_reopen => close_or_reopen(edit model, clients, member, edit rng)
    :wait => wait_days(edit model, edit clients, edit rng)
    :flag => flag_recent_turns(edit model, clients, edit rng)
    :decide => decide_recent_flags(edit model, edit rng)
    :correct => correct_photo(edit model, clients, edit rng)
  }
}

fn play(game: Game, seed: u64) {
  start_credit = game.start_credit
  var model = Model { balances: List.filled(names.size, start_credit) }, rng = random.new(seed)
  var clients = names.map(name => sign_up_with_credit(name, start_credit))
  for _ in 0..20 {
    for _ in 0..game.steps_per_round { step(game, edit model, edit clients, edit rng) }

    for member, client in clients {
      expect client.get("/credit").int_at("balance") == model.balances[member]
      expect cards_in(client.get("/hand")) == model.hand(member)
      expect references_held_by(client) == model.references_held_by(member)
    }

    expect references_flagged(log_in("host")) == model.references_flagged()
  }

  host = log_in("host")
  expect host.get("/flags?limit=200").int_at("items.size")
    == model.flags.count(flag => flag.is_open)
  report = host.get("/report")
  counts = ["finished", "pending", "ignored", "struck", "withdrawn"].map(
    name => report.int_at("deals.{name}")
  )
  expect counts == [
    model.turns.count(turn => turn.status is :written(_) | :useful) + names.size * start_credit,
    model.turns.count(turn => turn.status is :pending),
    model.turns.count(turn => turn.status is :ignored),
    model.turns.count(turn => turn.status is :struck(_)),
    model.turns.count(turn => turn.status is :withdrawn),
  ]

  // In the end, members have paid only for the critiques that came and weren't struck.
  pass_time(1h * 175)
  for member, client in clients {
    earned = model.turns.count(turn => turn.reviewer == member and turn.status is :useful)
    paid = model.turns.sum(turn => {
      has_come = turn.status is :written(_) | :useful
      if has_come and model.photos[turn.photo].owner == member { turn.cost } else { 0 }
    })

    expect client.get("/credit").int_at("balance") == start_credit + earned - paid
  }
}

test "the server agrees with a plain model" {
  set_time_limit(120s)
  seed = each(0..12)
  with_server(() => play(:plain, u64(seed)))
}

test "the server agrees with a plain model when members raise flags" {
  set_time_limit(120s)
  seed = each(0..24)
  with_server(() => play(:with_flags, u64(seed)))
}

test "the server agrees with a plain model when members correct references" {
  set_time_limit(120s)
  seed = each(0..12)
  with_server(() => play(:with_corrections, u64(seed)))
}
