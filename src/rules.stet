// The rules that every change has to follow. Each is proved for every route and job, including any
// that's added later, and all but the last group are also tested on every write. The helpers are
// `inline`, which lets a proof follow them through a loop. They spell out their numbers, so that a
// slip in one of the routes' constants can't change a rule too.
part of state

pub State is saved_state.Stored {
  keeps_members = true

  fn rules(before: State, after: State, edit tx: Tx) {
    // A new table won't compile until it's listed here. Give it rules too.
    State {
      pictures: _,
      deals: _,
      critiques: _,
      wallets: _,
      flags: _,
      replaced: _,
      sighted: _,
      kept_references: _,
      bars: _,
      older_sightings: _,
    } = after

    stays = tx.keeps_rule(
      "a picture stays with the member who posted it",
      pictures_stay(before, after, tx.user_id),
    )
    proved require stays
    own_edit = tx.keeps_rule(
      "only its photographer edits a picture",
      edits_are_own(before, after, tx.user_id),
    )
    proved require own_edit
    plain = tx.keeps_rule(
      "a correction changes only the reference, and never a removed picture's",
      corrections_are_plain(before, after),
    )
    proved require plain
    few = tx.keeps_rule(
      "a picture's reference changes at most 5 times, and each is recorded",
      corrections_are_few(before, after),
    )
    proved require few
    distinct = tx.keeps_rule(
      "no two pictures share a reference, unless one is removed",
      references_differ(before, after),
    )
    proved require distinct
    in_quota = tx.keeps_rule(
      "a member has at most 20 open pictures, and 10,000 in all",
      quotas_hold(before, after),
    )
    proved require in_quota
    dated =
      tx.keeps_rule("a picture is dated when it's posted", dates_are_true(before, after, tx.now))
    proved require dated
    paced = tx.keeps_rule(
      "a member posts at most 5 pictures in any 7 days",
      posts_are_paced(before, after, tx.now),
    )
    proved require paced

    not_own = tx.keeps_rule(
      "a member is dealt only other members' pictures",
      deals_are_of_others(before, after, tx.user_id),
    )
    proved require not_own
    once = tx.keeps_rule("nobody is dealt the same picture twice", deals_stay(before, after))
    proved require once
    open = tx.keeps_rule("only an open picture is dealt", deals_are_of_open(before, after))
    proved require open
    small = tx.keeps_rule("a hand has at most three pictures", hands_are_small(before, after))
    proved require small
    rested = tx.keeps_rule(
      "a resting pair aren't dealt to each other",
      pairs_rest(before, after, tx.user_id, tx.now),
    )
    proved require rested
    unpaused = tx.keeps_rule(
      "a member with 3 strikes in 30 days is dealt nothing",
      pauses_hold(before, after, tx.user_id, tx.now),
    )
    proved require unpaused
    due = tx.keeps_rule(
      "a deal is due 48 hours after it's made",
      deals_fall_due(before, after, tx.now),
    )
    proved require due
    ends = tx.keeps_rule(
      "a deal ends with a critique, at its deadline or when its picture is removed",
      deals_end_truly(before, after, tx.now),
    )
    proved require ends
    pending =
      tx.keeps_rule("a picture counts the hands that it's in", pending_adds_up(before, after))
    proved require pending

    unchanged =
      tx.keeps_rule("a critique is never lost or rewritten", critiques_stay(before, after))
    proved require unchanged
    answers = tx.keeps_rule(
      "a critique answers one of its writer's deals",
      critiques_answer_deals(before, after, tx.user_id, tx.now),
    )
    proved require answers
    worded = tx.keeps_rule(
      "a new critique has at least 10 letters or digits",
      critiques_have_words(before, after),
    )
    proved require worded
    finished = tx.keeps_rule("a picture counts its critiques", finished_adds_up(before, after))
    proved require finished

    judged = tx.keeps_rule(
      "only its recipient finds a critique useful",
      recipients_judge(before, after, tx.user_id),
    )
    proved require judged
    earned = tx.keeps_rule(
      "a member earns one credit for each useful critique",
      earned_adds_up(before, after),
    )
    proved require earned
    tracked = tx.keeps_rule(
      "credit is out of a balance only while a critique may come, or has",
      credit_adds_up(before, after),
    )
    proved require tracked
    own_spending =
      tx.keeps_rule("only its owner lowers a balance", spending_is_own(before, after, tx.user_id))
    proved require own_spending
    timed = tx.keeps_rule(
      "credit waits on an open picture, and for a limited time",
      waits_end(before, after),
    )
    proved require timed
    renewed = tx.keeps_rule(
      "credit waits for 7 days from when its owner last added some",
      waits_last_a_week(before, after, tx.user_id, tx.now),
    )
    proved require renewed
    paid = tx.keeps_rule(
      "a first hearing is free, and any other deal takes a credit if there is one",
      deals_take_credit(before, after),
    )
    proved require paid

    final = tx.keeps_rule(
      "a flag is never lost or rewritten, and is decided once",
      flags_stay(before, after, tx.now),
    )
    proved require final
    entitled = tx.keeps_rule(
      "a member flags only what was sent to them, and only once",
      flags_are_own(before, after, tx.user_id, tx.now),
    )
    proved require entitled
    faithful = tx.keeps_rule(
      "a flag on a picture records what its card shows",
      flags_record_cards(before, after),
    )
    proved require faithful
    impartial = tx.keeps_rule(
      "only a host with no part in a flag decides it",
      hosts_decide(before, after, tx.user_id, tx.role),
    )
    proved require impartial
    shown = tx.keeps_rule("a critique follows its flag", critiques_follow_flags(before, after))
    proved require shown

    removed = tx.keeps_rule(
      "a picture is removed for good, just when a host with no part in its flag upholds that",
      removals_follow_flags(before, after, tx.user_id),
    )
    proved require removed
    cleared = tx.keeps_rule(
      "a removed picture is in no hand, and has no open flag",
      removals_are_whole(before, after),
    )
    proved require cleared
    barred = tx.keeps_rule(
      "a removal bars its photographer, for good, from just the references of its flags",
      bars_follow_flags(before, after),
    )
    proved require barred
    heeded =
      tx.keeps_rule("nobody takes a reference that they're barred from", bars_hold(before, after))
    proved require heeded

    sighted = tx.keeps_rule(
      "a freed reference is remembered for good, for just those who had it",
      sightings_are_true(before, after),
    )
    proved require sighted
    unseen = tx.keeps_rule(
      "nobody is dealt a reference that they had before it was freed",
      deals_are_unseen(before, after),
    )
    proved require unseen
    followed = tx.keeps_rule(
      "a card in a hand follows a correction, unless it would repeat another picture",
      cards_follow_corrections(before, after),
    )
    proved require followed

    // These are only proved. To test them, each write would have to read rows that it doesn't
    // touch.
    if not tx.skips_proof {
      proved require turns.are_kept(before, after, tx.now)
      proved require moves_no_flag(before, after)
      proved require if before.has_limited_waits() { after.has_limited_waits() }
      proved require if before.has_true_deals() { after.has_true_deals() }
      proved require if before.has_distinct_references() { after.has_distinct_references() }
      proved require if before.has_unrepeated_cards() { after.has_unrepeated_cards() }
      proved require if before.has_unrepeated_cards() { forgets_no_card(before, after) }
    }
  }
}

// ## Pictures

inline fn pictures_stay(before: State, after: State, member: Str) -> Bool {
  after.pictures.all_changes(before.pictures, (_, from, to) => match (from, to) {
    (_, none) => false
    (none, some(new)) => new.photographer == member
    (some(was), some(new)) => was.photographer == new.photographer
  })
}

// A removed picture is closed too, and `removals_follow_flags` says who may do that.
inline fn edits_are_own(before: State, after: State, member: Str) -> Bool {
  after.pictures.all_changes(before.pictures, (_, from, to) => match (from, to) {
    (some(was), some(new)) => was.photographer == member
      or (was.reference == new.reference
        and was.caption == new.caption
        and (was.is_open == new.is_open or new.is_removed))
    else => true
  })
}

inline fn corrections_are_plain(before: State, after: State) -> Bool {
  after.pictures.all_changes(before.pictures, (_, from, to) => match (from, to) {
    (some(was), some(new)) => was.reference == new.reference
      or (not was.is_removed and new == Picture { ..was, reference: new.reference })
    else => true
  })
}

inline fn corrections_are_few(before: State, after: State) -> Bool {
  recorded = after.pictures.all_changes(before.pictures, (id, from, to) => {
    (some(was), some(new)) = (from, to) else return true
    was.reference == new.reference
      or (before.replaced_in(id).size < 5
        and after.replaced_in(id) == before.replaced_in(id) + [was.reference])
  })

  caused = after.replaced.all_changes(before.replaced, (id, _, _) => {
    before.pictures.get(id) is some(was)
      and after.pictures.get(id)?.reference != some(was.reference)
  })

  recorded and caused
}

// A second copy, in any spelling, would let a reviewer be dealt a picture twice, or their own.
inline fn references_differ(before: State, after: State) -> Bool {
  after.pictures.all_changes(before.pictures, (_, from, to) => {
    new = to else return true
    if from?.reference == some(new.reference) { return true }
    fingerprint = fingerprint_of(new.reference)
    (from is some(was) and fingerprint_of(was.reference) == fingerprint)
      or after.pictures.count_by(it => it.in_use, fingerprint) <= 1
  })
}

inline fn quotas_hold(before: State, after: State) -> Bool {
  after.pictures.all_changes(before.pictures, (_, from, to) => {
    new = to else return true
    is_opened = new.is_open and from?.is_open != true
    (not is_opened or after.pictures.count_by(it => it.open_by, new.photographer) <= 20)
      and (from is not none
        or after.pictures.count_by(it => it.photographer, new.photographer) <= 10_000)
  })
}

// A picture that was backdated would leave its photographer's week early.
inline fn dates_are_true(before: State, after: State, now: Moment) -> Bool {
  after.pictures.all_changes(before.pictures, (_, from, to) => {
    new = to else return true
    new.posted_at == (from?.posted_at else now)
  })
}

// This is only about adding a picture, since older data may have more than 5 in a week.
inline fn posts_are_paced(before: State, after: State, now: Moment) -> Bool {
  after.pictures.all_changes(before.pictures, (_, from, to) => match (from, to) {
    (none, some(new)) =>
      periods.ids_after(after.pictures, it => it.posted, new.photographer, now - 7 * 24h).size <= 5
    else => true
  })
}

// ## Deals

inline fn deals_are_of_others(before: State, after: State, member: Str) -> Bool {
  after.deals.all_changes(before.deals, ((reviewer, id), from, to) => match (from, to) {
    (none, some(new)) => new.reviewer == reviewer
      and new.picture == id
      and reviewer == member
      and after.pictures.get(id) is some(picture)
      and picture.photographer == new.photographer
      and picture.photographer != reviewer
    else => true
  })
}

// A reviewer and a picture have one key between them. Its row is never removed or replaced, and
// once it has left the hand, it never returns.
inline fn deals_stay(before: State, after: State) -> Bool {
  after.deals.all_changes(before.deals, (_, from, to) => match (from, to) {
    (_, none) => false
    (none, some(new)) => new.outcome is :pending
    (some(was), some(new)) => was.outcome is :pending
      and new == Deal { ..was, outcome: new.outcome }
  })
}

inline fn deals_are_of_open(before: State, after: State) -> Bool {
  after.deals.all_changes(before.deals, ((_, id), from, _) => {
    from is not none or (before.pictures.get(id) is some(picture) and picture.is_open)
  })
}

inline fn hands_are_small(before: State, after: State) -> Bool {
  after.deals.all_changes(before.deals, ((reviewer, _), from, _) => {
    from is not none or after.deals.count_by(it => it.in_hand, reviewer) <= 3
  })
}

// The history includes the new deal, which may be the third that starts a rest, but not a fourth.
inline fn pairs_rest(before: State, after: State, member: Str, now: Moment) -> Bool {
  deals_nothing = after.deals.all_changes(before.deals, (_, from, _) => from is not none)
  if deals_nothing { return true }

  history = pairs.history_of(after, member, now)
  after.deals.all_changes(before.deals, (_, from, to) => match (from, to) {
    (none, some(new)) => (history.given.get(new.photographer) else 0) <= 3
      or (history.received.get(new.photographer) else 0) < 3
    else => true
  })
}

inline fn pauses_hold(before: State, after: State, member: Str, now: Moment) -> Bool {
  deals_nothing = after.deals.all_changes(before.deals, (_, from, _) => from is not none)
  deals_nothing
    or periods.ids_after(before.critiques, it => it.strikes, member, now - 30 * 24h).size < 3
}

// `deals_stay` keeps both times from changing afterward.
inline fn deals_fall_due(before: State, after: State, now: Moment) -> Bool {
  after.deals.all_changes(before.deals, (_, from, to) => match (from, to) {
    (none, some(new)) => new.dealt_at == now and new.due_at == now + 48h
    else => true
  })
}

inline fn deals_end_truly(before: State, after: State, now: Moment) -> Bool {
  after.deals.all_changes(before.deals, (_, _, to) => match to {
    some(deal) => match deal.outcome {
      :pending => true
      :ignored => deal.due_at <= now
      :withdrawn => now < deal.due_at and is_removed(after, deal.picture)
      :critiqued(id) => after.critiques.has(id) and not before.critiques.has(id)
    }
    none => true
  })
}

inline fn pending_adds_up(before: State, after: State) -> Bool {
  after.deals.totals_match(
    before.deals,
    key: deal => deal.picture,
    amount: deal => if deal.outcome is :pending { 1 } else { 0 },
    totals: after.pictures,
    totals_before: before.pictures,
    total: picture => picture.pending,
  )
}

// ## Critiques

inline fn critiques_stay(before: State, after: State) -> Bool {
  after.critiques.all_changes(before.critiques, (_, from, to) => match (from, to) {
    (some(was), some(new)) => new == Critique { ..was, is_useful: new.is_useful, flag: new.flag }
    (some(_), none) => false
    (none, _) => true
  })
}

inline fn critiques_answer_deals(before: State, after: State, member: Str, now: Moment) -> Bool {
  after.critiques.all_changes(before.critiques, (id, from, to) => match (from, to) {
    (none, some(new)) => new.reviewer == member
      and before.deals.get((new.reviewer, new.picture)) is some(deal)
      and deal.outcome is :pending
      and now < deal.due_at
      and deal.photographer == new.photographer
      and deal.is_paid == new.is_paid
      and after.deals.get((new.reviewer, new.picture))?.outcome == some(Outcome.critiqued(id))
    else => true
  })
}

// Older critiques may be shorter, and can still be found useful.
inline fn critiques_have_words(before: State, after: State) -> Bool {
  after.critiques.all_changes(before.critiques, (_, from, to) => match (from, to) {
    (none, some(new)) => letter_count(new.text) >= 10
    else => true
  })
}

inline fn finished_adds_up(before: State, after: State) -> Bool {
  after.critiques.totals_match(
    before.critiques,
    key: critique => critique.picture,
    amount: critique => if critique.flag is some(:upheld(_)) { 0 } else { 1 },
    totals: after.pictures,
    totals_before: before.pictures,
    total: picture => picture.finished,
  )
}

// ## Credit

inline fn recipients_judge(before: State, after: State, member: Str) -> Bool {
  after.critiques.all_changes(before.critiques, (_, from, to) => match (from, to) {
    (none, some(new)) => not new.is_useful
    (some(was), some(new)) =>
      new.is_useful == was.is_useful or (new.is_useful and was.photographer == member)
    (_, none) => true
  })
}

inline fn earned_adds_up(before: State, after: State) -> Bool {
  after.critiques.totals_match(
    before.critiques,
    key: critique => critique.reviewer,
    amount: critique => if critique.is_useful { 1 } else { 0 },
    totals: after.wallets,
    totals_before: before.wallets,
    total: wallet => wallet.earned,
  )
}

// An ignored or withdrawn deal and a struck critique are in none of these totals, so their credit
// can't stay out of the balance.
inline fn credit_adds_up(before: State, after: State) -> Bool {
  waiting = after.pictures.totals_match(
    before.pictures,
    key: picture => picture.photographer,
    amount: picture => picture.credit,
    totals: after.wallets,
    totals_before: before.wallets,
    total: wallet => wallet.waiting,
  )
  held = after.deals.totals_match(
    before.deals,
    key: deal => deal.photographer,
    amount: deal => if deal.is_paid and deal.outcome is :pending { 1 } else { 0 },
    totals: after.wallets,
    totals_before: before.wallets,
    total: wallet => wallet.held,
  )
  spent = after.critiques.totals_match(
    before.critiques,
    key: critique => critique.photographer,
    amount: critique => if critique.is_paid and critique.flag is not some(:upheld(_)) {
      1
    } else {
      0
    },
    totals: after.wallets,
    totals_before: before.wallets,
    total: wallet => wallet.spent,
  )
  waiting and held and spent
}

inline fn spending_is_own(before: State, after: State, member: Str) -> Bool {
  after.wallets.all_changes(before.wallets, (owner, from, to) => {
    owner == member or (to else Wallet {}).balance() >= (from else Wallet {}).balance()
  })
}

inline fn waits_end(before: State, after: State) -> Bool {
  after.pictures.all_changes(before.pictures, (_, from, to) => {
    is_wait_limited(to) or not is_wait_limited(from)
  })
}

fn is_wait_limited(row: Picture?) -> Bool {
  picture = row else return true
  picture.credit == 0 or (picture.is_open and picture.credit_ends_at is not none)
}

// Nothing else moves the deadline, so no route can keep credit waiting by renewing it.
inline fn waits_last_a_week(before: State, after: State, member: Str, now: Moment) -> Bool {
  after.pictures.all_changes(before.pictures, (_, from, to) => {
    new = to else return true
    if new.credit > (from?.credit else 0) {
      new.photographer == member and new.credit_ends_at == some(now + 7 * 24h)
    } else {
      new.credit == 0 or (from is some(was) and new.credit_ends_at == was.credit_ends_at)
    }
  })
}

// Credit does nothing for a first hearing, so it mustn't pay for one. If other deals didn't take
// it, one credit could give a picture its head start again and again.
inline fn deals_take_credit(before: State, after: State) -> Bool {
  after.deals.all_changes(before.deals, (_, from, to) => match (from, to) {
    (none, some(new)) => before.pictures.get(new.picture) is some(was)
      and after.pictures.get(new.picture) is some(picture)
      and new.is_paid == (was.credit > 0 and was.finished + was.pending > 0)
      and picture.credit == was.credit - Int(new.is_paid)
    else => true
  })
}

// ## Flags

inline fn flags_stay(before: State, after: State, now: Moment) -> Bool {
  after.flags.all_changes(before.flags, (_, from, to) => match (from, to) {
    (_, none) => false
    (none, some(new)) => new.status is :open and new.flagged_at == now
    (some(was), some(new)) => was.status is :open
      and (new == Flag { ..was, status: :upheld(now) } or new == Flag { ..was, status: :dismissed })
  })
}

inline fn flags_are_own(before: State, after: State, member: Str, now: Moment) -> Bool {
  after.flags.all_changes(before.flags, (_, from, to) => match (from, to) {
    (none, some(new)) => new.raised_by == member and match new.subject {
      :critique(id) => before.critiques.get(id) is some(critique)
        and critique.photographer == member
        and critique.flag is none
      :picture(id) => before.deals.get((member, id)) is some(deal)
        and deal.outcome is :pending
        and now < deal.due_at
        and after.flags.count_by(it => it.card, (member, id)) == 1
    }
    else => true
  })
}

// A critique's flag needn't, since a card that has left its hand never changes.
inline fn flags_record_cards(before: State, after: State) -> Bool {
  after.flags.all_changes(before.flags, (_, from, to) => {
    (none, some(new)) = (from, to) else return true
    :picture(id) = new.subject else return true
    present = before.pictures.get(id)?.reference
    new.shown == (before.kept_references.get((new.raised_by, id)) else present)
  })
}

// A picture's other flags are upheld when it's removed, whoever raised them.
inline fn hosts_decide(before: State, after: State, member: Str, role: Int) -> Bool {
  after.flags.all_changes(before.flags, (_, from, to) => {
    was = from else return true
    is_swept =
      was.subject is :picture(id) and is_removed(after, id) and to?.status is some(:upheld(_))
    role >= 1 and (is_impartial(before, member, was) or is_swept)
  })
}

pub inline fn is_impartial(state: State, member: Str, flag: Flag) -> Bool {
  flag.raised_by != member and match flag.subject {
    :critique(id) => state.critiques.get(id) is some(critique)
      and critique.reviewer != member
      and critique.photographer != member
    :picture(id) => state.pictures.get(id) is some(picture) and picture.photographer != member
  }
}

// Whether this change has raised or edited a flag, from and to rows that pass the test.
inline fn any_flag_changed(before: State, after: State, test: fn(Flag?, Flag) -> Bool) -> Bool {
  not after.flags.all_changes(before.flags, (_, from, to) => {
    not (to is some(new) and test(from, new))
  })
}

// A critique has a copy of its flag's status, and neither changes without the other.
inline fn critiques_follow_flags(before: State, after: State) -> Bool {
  copied = after.flags.all_changes(before.flags, (_, _, to) => {
    some(Flag { subject: :critique(id), status, .. }) = to else return true
    after.critiques.get(id) is some(critique) and critique.flag == some(status)
  })

  caused = after.critiques.all_changes(before.critiques, (id, from, to) => {
    (was, new) = (from?.flag, to?.flag)
    was == new or any_flag_changed(before, after, (earlier, flag) => {
      flag.subject == :critique(id) and earlier?.status == was
    })
  })

  copied and caused
}

pub inline fn is_removed(state: State, id: Str) -> Bool {
  state.pictures.get(id)?.is_removed == true
}

inline fn removals_follow_flags(before: State, after: State, member: Str) -> Bool {
  done = after.flags.all_changes(before.flags, (_, _, to) => {
    some(Flag { subject: :picture(id), status: :upheld(_), .. }) = to else return true
    is_removed(after, id)
  })

  caused = after.pictures.all_changes(before.pictures, (id, _, _) => {
    if is_removed(before, id) { return is_removed(after, id) }
    not is_removed(after, id) or is_fairly_upheld(before, after, member, id)
  })

  done and caused
}

// Whether one of the picture's open flags has been upheld, and the member had no part in that one.
pub fn is_fairly_upheld(before: State, after: State, member: Str, picture: Str) -> Bool {
  claim every id: Text {
    if before.flags.row(id) is some(flag)
        and flag.subject == :picture(picture)
        and flag.status is :open
        and is_impartial(before, member, flag)
        and after.flags.row(id)?.status is some(:upheld(_)) {
      result
    }
  }

  before.flags.all_with_key(it => it.open_on, picture).keys().any(id => {
    before.flags.get(id) is some(flag)
      and is_impartial(before, member, flag)
      and after.flags.get(id)?.status is some(:upheld(_))
  })
}

// It's closed, so it's never dealt again, and then nobody can flag it.
inline fn removals_are_whole(before: State, after: State) -> Bool {
  after.pictures.all_changes(before.pictures, (id, _, _) => {
    is_removed(before, id)
      or not is_removed(after, id)
      or (after.deals.count_by(it => it.pending_on, id) == 0
        and after.flags.count_by(it => it.open_on, id) == 0)
  })
}

inline fn bars_follow_flags(before: State, after: State) -> Bool {
  done = after.flags.all_changes(before.flags, (_, _, to) => {
    flag = to else return true
    Flag { subject: :picture(id), status: :upheld(_), .. } = flag else return true
    before.pictures.get(id) is some(picture)
      and after.bars.has((picture.photographer, before.flagged_reference(flag)))
  })

  caused = after.bars.all_changes(before.bars, ((member, reference), from, to) => {
    (none, some(id)) = (from, to) else return false
    after.flags.get(id) is some(flag)
      and flag.status is :upheld(_)
      and flag.subject is :picture(picture)
      and before.pictures.get(picture)?.photographer == some(member)
      and before.flagged_reference(flag) == reference
  })

  done and caused
}

inline fn bars_hold(before: State, after: State) -> Bool {
  after.pictures.all_changes(before.pictures, (_, from, to) => {
    new = to else return true
    from?.reference == some(new.reference)
      or not bars.is_barred(before, new.photographer, new.reference)
  })
}

// ## Freed references

inline fn sightings_are_true(before: State, after: State) -> Bool {
  caused = after.sighted.all_changes(before.sighted, ((member, fingerprint), from, to) => {
    (none, some(id)) = (from, to) else return false

    // The index has the fingerprint, which is too slow to work out for each member.
    before.pictures.get(id) is some(was)
      and before.pictures.all_with_key(it => it.in_use, fingerprint).keys().has(id)
      and (was.photographer == member
        or (before.deals.has((member, id)) and not before.kept_references.has((member, id))))
  })

  whole = after.pictures.all_changes(before.pictures, (id, from, to) => {
    (some(was), some(new)) = (from, to) else return true
    if was.reference == new.reference { return true }
    fingerprint = fingerprint_of(was.reference)
    after.sighted.has((was.photographer, fingerprint)) and before.deals_of(id).all(key => {
      before.kept_references.has(key) or after.sighted.has((key.0, fingerprint))
    })
  })

  caused and whole and after.older_sightings.all_changes(before.older_sightings, (_, _, _) => false)
}

inline fn deals_are_unseen(before: State, after: State) -> Bool {
  after.deals.all_changes(before.deals, ((reviewer, id), from, _) => {
    from is not none
      or (after.pictures.get(id) is some(picture)
        and sightings.is_new_to(after, reviewer, picture.reference))
  })
}

// Any other card keeps the reference that it last showed.
inline fn cards_follow_corrections(before: State, after: State) -> Bool {
  done = after.pictures.all_changes(before.pictures, (id, from, to) => {
    (some(was), some(new)) = (from, to) else return true
    if was.reference == new.reference { return true }
    fingerprint = fingerprint_of(new.reference)
    after.deals_of(id).all(key => {
      follows = after.deals.get(key)?.outcome is some(:pending)
        and not sightings.would_repeat(before, key, fingerprint)
      shown = before.kept_references.get(key) else was.reference
      after.kept_references.get(key) == if follows { none } else { some(shown) }
    })
  })

  caused = after.kept_references.all_changes(before.kept_references, (key, _, _) => {
    before.deals.has(key)
      and before.pictures.get(key.1)?.reference != after.pictures.get(key.1)?.reference
  })

  done and caused
}
