// What taking a picture out of every hand does, for the proofs that pass through `withdraw`'s loop.
part of hands

// The deal has ended if it was a card for this picture, and is otherwise as it was.
spec fn is_withdrawn(before: State, after: State, key: DealKey, picture: Str, now: Moment) -> Bool {
  was = before.deals.row(key) else return after.deals.row(key) is none
  if was.picture != picture or was.outcome is not :pending {
    return after.deals.row(key) == some(was)
  }

  after.deals.row(key)
    == some(Deal { ..was, outcome: if now < was.due_at { :withdrawn } else { :ignored } })
}

// Outside the deals, only a picture's count of hands and a member's held credit change.
spec fn only_ends_deals(before: State, after: State) -> Bool {
  pictures = every id: Text {
    match (before.pictures.row(id), after.pictures.row(id)) {
      (some(was), some(new)) => new == Picture { ..was, pending: new.pending }
      (was, new) => was == new
    }
  }

  wallets = every member: Text {
    (was, new) =
      (before.wallets.row(member) else Wallet {}, after.wallets.row(member) else Wallet {})
    new.earned == was.earned
      and new.waiting == was.waiting
      and new.spent == was.spent
      and new.held <= was.held
  }

  pictures and wallets
}
