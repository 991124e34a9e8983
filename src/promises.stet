// What's true of the stored data as a whole, and what that means for a member. A new store is
// sound, and `State.rules` proves that every change keeps it so. None of this runs.
part of state

spec fn State.is_sound(self) -> Bool {
  @has_distinct_references() and @has_true_deals() and @has_limited_waits()
}

spec fn State.has_distinct_references(self) -> Bool {
  every a: Text, b: Text {
    if @pictures.row(a) is some(one) and @pictures.row(b) is some(other) {
      a == b or one.reference != other.reference
    }
  }
}

spec fn State.has_true_deals(self) -> Bool {
  every key: DealKey {
    if @deals.row(key) is some(deal) {
      key == (deal.reviewer, deal.picture)
        and @pictures.row(deal.picture)?.photographer == some(deal.photographer)
        and deal.photographer != deal.reviewer
    }
  }
}

spec fn State.has_limited_waits(self) -> Bool {
  every id: Text {
    if @pictures.row(id) is some(picture) and picture.credit > 0 {
      picture.credit_ends_at is not none
    }
  }
}

pub proof fn a_new_store_is_sound() { claim State {}.is_sound() }

// These two are about references, which are what a reviewer sees, and not about ids.
pub proof fn no_reference_is_dealt_twice(state: State, one: DealKey, other: DealKey) {
  require state.is_sound()
  claim if state.deals.row(one) is some(first)
      and state.deals.row(other) is some(second)
      and one != other
      and first.reviewer == second.reviewer {
    state.pictures.row(first.picture)?.reference != state.pictures.row(second.picture)?.reference
  }
}

pub proof fn no_reference_is_dealt_to_who_posted_it(state: State, key: DealKey, id: Text) {
  require state.is_sound()
  claim if state.deals.row(key) is some(deal)
      and state.pictures.row(id) is some(own)
      and own.photographer == deal.reviewer {
    state.pictures.row(deal.picture)?.reference != some(own.reference)
  }
}

// The two jobs that return credit work from these indexes, so neither can overlook any.
pub proof fn waiting_credit_is_scheduled(state: State, id: Text) {
  require state.is_sound()
  claim if state.pictures.row(id) is some(picture) and picture.credit > 0 {
    picture.credit_ends_at is some(end)
      and state.pictures.all_with_key(it => it.credit_ends.index, end).keys().has(id)
  }
}

pub proof fn a_pending_deal_is_scheduled(state: State, key: DealKey) {
  claim if state.deals.row(key) is some(deal) and deal.outcome is :pending {
    state.deals.all_with_key(it => it.due.index, deal.due_at).keys().has(key)
  }
}
