// What's true of the stored data as a whole, and what that means for a member. Each fact is true of
// a new store, and `State.rules` proves that every change keeps it so. Each proof requires just the
// facts that it needs, since older data may lack the others. None of this runs.
part of state

pub proof fn a_new_store_has_every_fact() {
  claim State {}.has_limited_waits() and State {}.has_true_deals()
  claim State {}.has_distinct_references() and State {}.has_unrepeated_cards()
}

// ## Credit
// The two jobs that return credit work from indexes, and these show that neither can overlook any.

spec fn State.has_limited_waits(self) -> Bool {
  every id: Text {
    if @pictures.row(id) is some(picture) and picture.credit > 0 {
      picture.credit_ends_at is not none
    }
  }
}

pub proof fn waiting_credit_is_scheduled(state: State, id: Text) {
  require state.has_limited_waits()
  claim if state.pictures.row(id) is some(picture) and picture.credit > 0 {
    picture.credit_ends_at is some(end)
      and state.pictures.all_with_key(it => it.credit_ends.index, end).keys().has(id)
  }
}

pub proof fn a_pending_deal_is_scheduled(state: State, key: DealKey) {
  claim if state.deals.row(key) is some(deal) and deal.outcome is :pending {
    state.deals.all_with_key(it => it.due.index, deal.due_at).keys().has(key)
  }
}

// ## Nobody is dealt their own picture
// These are about references, which are what a reviewer sees, and not about ids.

spec fn State.has_true_deals(self) -> Bool {
  every key: DealKey {
    if @deals.row(key) is some(deal) {
      key == (deal.reviewer, deal.picture)
        and @pictures.row(deal.picture)?.photographer == some(deal.photographer)
        and deal.photographer != deal.reviewer
    }
  }
}

// Older data lacks this if it has two spellings of one reference.
spec fn State.has_distinct_references(self) -> Bool {
  every a: Text, b: Text {
    if @pictures.row(a) is some(one) and @pictures.row(b) is some(other) {
      a == b
        or one.is_removed
        or other.is_removed
        or (one.reference != other.reference and differ(one.reference, other.reference))
    }
  }
}

// A proof can't show that `fingerprint_of` has the memory to return, so it has to say `returns`.
spec fn differ(one: Reference, other: Reference) -> Bool {
  if fingerprint_of(one) returns first {
    if fingerprint_of(other) returns second { first != second }
  }
}

// This covers a member's pictures that aren't removed.
pub proof fn no_reference_is_dealt_to_who_posted_it(state: State, key: DealKey, id: Text) {
  require state.has_true_deals(), state.has_distinct_references()
  claim if state.deals.row(key) is some(deal)
      and state.pictures.row(id) is some(own)
      and own.photographer == deal.reviewer
      and not own.is_removed
      and not is_removed(state, deal.picture) {
    state.pictures.row(deal.picture) is some(dealt)
      and dealt.reference != own.reference
      and differ(dealt.reference, own.reference)
  }
}

// This adds their removed ones, whose references anyone else may post. `deals_are_unseen` keeps
// what a member has had from being dealt to them.
pub proof fn a_photographer_has_had_what_was_removed(state: State, id: Text) {
  claim if state.pictures.row(id) is some(own) and own.is_removed {
    sightings.has_had(state, own.photographer, own.reference)
  }
}

// ## Nobody is dealt the same picture twice

// No two of a member's cards have the same reference, whether their pictures have been corrected or
// removed. With `forgets_no_card`, this covers every reference that those cards have ever shown.
pub proof fn no_card_repeats_another(state: State, member: Text, one: Text, other: Text) {
  require state.has_unrepeated_cards(), one != other
  claim if state.reference_on((member, one)) is some(shown) {
    state.sighted.row((member, fingerprint_of(shown))) != some(other)
      or (is_removed(state, one) and state.pictures.row(other)?.photographer == some(member))
  }

  claim if state.reference_on((member, one)) is some(first)
      and state.reference_on((member, other)) is some(second) {
    fingerprint_of(first) != fingerprint_of(second)
  }
}

// A change keeps the last two only given the others. Older data lacks this if it has corrections.
spec fn State.has_unrepeated_cards(self) -> Bool {
  @has_true_deals()
    and @has_distinct_references()
    and @has_no_older_sightings()
    and @has_true_cards()
    and @has_distinct_cards()
}

spec fn State.has_no_older_sightings(self) -> Bool {
  every key: older_sightings.Key { @older_sightings.row(key) is none }
}

// No card shows a reference that its reviewer first had by another picture.
spec fn State.has_true_cards(self) -> Bool {
  every key: DealKey {
    if @kept_references.row(key) is some(kept) {
      @deals.row(key) is not none and @is_sighted_on(key, kept)
    } else if @deals.row(key) is not none and @pictures.row(key.1) is some(picture) {
      @is_unseen_elsewhere(key, picture.reference)
        or (picture.is_removed and @is_sighted_on_own(key.0, picture.reference))
    }
  }
}

spec fn State.is_sighted_on(self, card: DealKey, reference: Reference) -> Bool {
  if fingerprint_of(reference) returns fingerprint {
    @sighted.row((card.0, fingerprint)) == some(card.1)
  }
}

spec fn State.is_unseen_elsewhere(self, card: DealKey, reference: Reference) -> Bool {
  if fingerprint_of(reference) returns fingerprint {
    (@sighted.row((card.0, fingerprint)) else card.1) == card.1
  }
}

// A member may post the reference of a removed picture that they were dealt, and then correct it.
spec fn State.is_sighted_on_own(self, member: Str, reference: Reference) -> Bool {
  if fingerprint_of(reference) returns fingerprint {
    @sighted.row((member, fingerprint)) is some(id)
      and @pictures.row(id)?.photographer == some(member)
  }
}

// A removed picture may share its reference with another, but not on one member's cards.
spec fn State.has_distinct_cards(self) -> Bool {
  every member: Text, a: Text, b: Text {
    if @followed_by((member, a)) is some(one) and @followed_by((member, b)) is some(other) {
      a == b or differ(one.reference, other.reference)
    }
  }
}

// A card's picture, if the card has its present reference.
spec fn State.followed_by(self, card: DealKey) -> Picture? {
  if @deals.row(card) is none or @kept_references.row(card) is not none { return none }
  @pictures.row(card.1)
}

// What a card shows, or last showed.
spec fn State.reference_on(self, card: DealKey) -> Reference? {
  if @deals.row(card) is none { return none }
  @kept_references.row(card) else @pictures.row(card.1)?.reference
}

// Whatever a card has shown, it still shows, or that's among the sightings.
spec fn forgets_no_card(before: State, after: State) -> Bool {
  kept = every key: (Text, Text) {
    before.sighted.row(key) is none or after.sighted.row(key) == before.sighted.row(key)
  }

  kept and every card: DealKey {
    if before.reference_on(card) is some(shown) {
      after.reference_on(card) == some(shown) or after.is_sighted_on(card, shown)
    }
  }
}

// ## Flags

// What a flag is about.
pub spec fn State.reference_for(self, flag: Flag) -> Text? {
  match flag.subject {
    :picture(id) => flag.shown else @replaced.row(id)?.first() else @pictures.row(id)?.reference
    :critique(id) => {
      critique = try @critiques.row(id)
      @kept_references.row((critique.reviewer, critique.picture))
        else @pictures.row(critique.picture)?.reference
    }
  }
}

// No change alters what a flag is about, nor what a card showed when its critique was sent.
spec fn moves_no_flag(before: State, after: State) -> Bool {
  pictures = every flag: Flag {
    if flag.subject is :picture(_) and before.reference_for(flag) is some(reference) {
      after.reference_for(flag) == some(reference)
    }
  }

  pictures and every card: DealKey {
    if after.deals.row(card)?.outcome is some(:critiqued(_))
        and before.reference_on(card) is some(shown) {
      after.reference_on(card) == some(shown)
    }
  }
}
