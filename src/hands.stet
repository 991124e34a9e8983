// The few pictures that each reviewer has been asked to critique.
part proofs/drawing, proofs/withdrawing

import json { Json }
import server/http { Request, Response, SignedIn }
import server/jobs
import server/verbs { Verbs }
import ./dealing
import ./pairs
import ./sightings
import ./strikes
import ./tally
import ./turns
import ./state {
  database, Deal, DealKey, hand_size, Outcome, Picture, State, time_to_critique, Wallet,
}

pub fn add_routes(edit router: http.Router<Text>) {
  router.read("GET /hand", show)
  router.write("POST /hand", draw)
  router.background(
    () => jobs.when_due(
      database,
      state => state.deals.times(it => it.due),
      (state, tx, key) => take_back(edit state, key, tx.now),
    )
  )
}

// A reviewer isn't told whose picture it is, so that a name can't sway them.
data Card is Json { picture: Text, reference: Text, caption: Text, due_at: Moment }
data Hand is Json { cards: List<Card> }

fn hand_of(state: State, reviewer: Str) -> Hand {
  // It has a card for each pending deal, and nothing else. This gives every field, so a card has
  // nothing of whose picture it is, or who paid.
  claim result == Hand { cards: result.cards }
    and result.cards.size == held_by(state, reviewer).size
  claim every at, deal in held_by(state, reviewer) {
    state.pictures.row(deal.picture) is some(picture)
      and result.cards.get(at) == some(Card {
        picture: deal.picture,
        reference: state.kept_references.row((reviewer, deal.picture)) else picture.reference,
        caption: picture.caption,
        due_at: deal.due_at,
      })
  }

  Hand { cards: held_by(state, reviewer).map(deal => card_of(state, deal)) }
}

fn held_by(state: State, reviewer: Str) -> List<Deal> {
  claim every deal in result { deal.reviewer == reviewer and deal.outcome is :pending }

  state.deals.all_with_key(it => it.in_hand, reviewer).values()
}

fn card_of(state: State, deal: Deal) -> Card {
  Card {
    picture: deal.picture,
    reference: state.shown_on((deal.reviewer, deal.picture)),
    caption: state.picture(deal.picture).caption,
    due_at: deal.due_at,
  }
}

fn show(caller: SignedIn<Text>, request: Request) -> Hand {
  database.read(request, state => hand_of(state, caller.id))
}

fn draw(caller: SignedIn<Text>, request: Request) -> Response {
  database.write(request, caller, (state, tx) => {
    strikes.check_not_paused(state, tx.user_id, tx.now)
    fill_hand(edit state, tx.user_id, tx.now)
    http.json_of(200, hand_of(state, tx.user_id))
  })
}

fn fill_hand(edit state: State, reviewer: Str, now: Moment) {
  // A hand is short only if there's nothing more that its reviewer could be dealt.
  claim every id: Text {
    if turns.is_on_offer(state, reviewer, id, now) {
      state.deals.rows_with(it => it.in_hand, reviewer).size() >= 3
    }
  }

  while state.deals.count_by(it => it.in_hand, reviewer) < hand_size {
    invariant only_adds_deals(old state, state, reviewer)
    invariant remembers_the_same(old state, state, reviewer)
    invariant new_deals_are_allowed(old state, state, reviewer, now)
    invariant new_deals_are_unseen(old state, state, reviewer)
    invariant reviews_only_grow(old state, state, now)
    invariant turns.are_kept(old state, state, now)

    id = dealing.next_picture(state, reviewer, pairs.history_of(state, reviewer, now)) else return
    deal_picture(edit state, reviewer, id, now)
  }
}

fn deal_picture(edit state: State, reviewer: Str, id: Str, now: Moment) {
  // It adds at most one review, and only to this pair.
  claim every a: Text, b: Text {
    added = pairs.reviews(state, a, b, now) - pairs.reviews(old state, a, b, now)
    0 <= added <= Int(a == reviewer and (old state).pictures.row(id)?.photographer == some(b))
  } by {
    pairs.a_deal_is_one_review(old state, state, (reviewer, id), a, b, now)
  }

  claim if (old state).pictures.row(id)?.is_open == true {
    remembers_the_same(old state, state, reviewer)
  }

  var picture = state.picture(id)
  is_paid = picture.head_start() > 0
  state.deals.insert((reviewer, id), Deal {
    reviewer,
    picture: id,
    photographer: picture.photographer,
    dealt_at: now,
    due_at: now + time_to_critique,
    is_paid,
  })

  if is_paid {
    picture.credit -= 1
    if picture.credit == 0 { picture.credit_ends_at = none }
    state.edit_wallet(picture.photographer, wallet => {
      wallet.waiting -= 1
      wallet.held += 1
    })
  }

  picture.pending += 1
  state.pictures.put(id, picture)
}

// Takes an ignored picture out of its reviewer's hand. It then has one pending critique fewer,
// which moves it up the line for everyone else.
fn take_back(edit state: State, key: DealKey, now: Moment) {
  claim if (old state).deals.row(key) is some(was)
      and was.outcome is :pending
      and was.due_at <= now {
    state.deals.row(key)?.outcome == some(Outcome.ignored)
      and state.balance_of(was.photographer)
        == (old state).balance_of(was.photographer) + if was.is_paid { 1 } else { 0 }
  }

  deal = state.deal(key) else panic("a deal is never removed")
  if deal.outcome is not :pending or now < deal.due_at { return }
  end_unanswered(edit state, key, deal, :ignored)
  lower_pending(edit state, deal.picture, 1)
}

// Takes a removed picture out of every hand. A card that's past its deadline was ignored, even if
// the job hasn't come to it yet.
pub fn withdraw(edit state: State, picture: Str, now: Moment) {
  claim every key: DealKey { is_withdrawn(old state, state, key, picture, now) }
  claim only_ends_deals(old state, state)
  claim state.deals.rows_with(it => it.pending_on, picture).size() == 0 by {
    tally.no_keys_no_size(state.deals.rows_with(it => it.pending_on, picture))
  }

  keys = state.deals.all_with_key(it => it.pending_on, picture).keys()
  for done, key in keys {
    invariant every other: DealKey {
      if keys[..done].has(other) {
        is_withdrawn(old state, state, other, picture, now)
      } else {
        state.deals.row(other) == (old state).deals.row(other)
      }
    }

    invariant only_ends_deals(old state, state)

    deal = state.deal(key) else panic("a deal is never removed")
    if deal.outcome is not :pending { panic("the index has only pending deals") }
    end_unanswered(edit state, key, deal, if now < deal.due_at { :withdrawn } else { :ignored })
  }

  // Saving a picture works out its fingerprint again, which is too slow to do for each hand.
  lower_pending(edit state, picture, keys.size)
}

fn end_unanswered(edit state: State, key: DealKey, deal: Deal, outcome: Outcome) {
  state.deals.put(key, Deal { ..deal, outcome })
  if deal.is_paid {
    state.edit_wallet(deal.photographer, wallet => { wallet.held -= 1 })
  }
}

fn lower_pending(edit state: State, id: Str, count: Size) {
  var picture = state.picture(id)
  picture.pending -= count
  state.pictures.put(id, picture)
}
