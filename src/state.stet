// The stored data, and the rules that every change to it has to follow.
import unicode
import url
import server/saved_state { Tx }
import server/store

pub const hand_size = 3
pub const time_to_critique = 48h

pub type Caption = Text
  where not unicode.trim(it).is_empty() and it.char_count() <= 500, "must be 1 to 500 characters"

pub type CritiqueText = Text
  where not unicode.trim(it).is_empty() and it.char_count() <= 4_000,
    "must be 1 to 4,000 characters"

pub type Reference = Text
  where is_reference(it), "must be an http or https URL, a path or an id, of up to 2,000 bytes"

// A reviewer's browser will follow a reference, so schemes such as javascript: are refused.
fn is_reference(text: Str) -> Bool {
  if text.is_empty() or text.size > 2_000 { return false }
  parts = url.parse(text) else return false
  scheme = parts.normalized_scheme() else return true
  scheme == "http" or scheme == "https"
}

pub data Picture {
  photographer: Text,
  reference: Reference,
  caption: Caption,
  posted_at: Moment,
  is_open: Bool = true,  // Only an open picture is dealt.
  finished: Size = 0,    // how many critiques it has had
  pending: Size = 0,     // how many hands it's in
}

pub data PictureIndexes {
  photographer: store.Index<Text>,
  is_open: store.Index<Bool>,
  open_by: store.Index<Text>,
  reference: store.Index<Text>,
}

pub PictureIndexes is store.Indexes<Text, Picture> {
  fn add_keys(edit self, _id: Text, picture: Picture) {
    @photographer.add(picture.photographer)
    @is_open.add(picture.is_open)
    if picture.is_open { @open_by.add(picture.photographer) }

    // A second copy would let a reviewer be dealt the same picture twice, or their own.
    @reference.add_unique(picture.reference)
  }
}

pub type Outcome = pending | ignored | critiqued(Text)  // with the critique's id

// One picture, dealt to one reviewer. It's kept for good, which is what stops a second deal.
pub data Deal {
  reviewer: Text,
  picture: Text,
  photographer: Text,
  dealt_at: Moment,
  due_at: Moment,
  outcome: Outcome = :pending,
}

pub type DealKey = (Text, Text)  // the reviewer and the picture

pub data DealIndexes {
  in_hand: store.Index<Text>,
  due: store.Due,
  given: store.Index<(Text, Moment)>,
  received: store.Index<(Text, Moment)>,
}

pub DealIndexes is store.Indexes<DealKey, Deal> {
  fn add_keys(edit self, _key: DealKey, deal: Deal) {
    if deal.outcome is :pending {
      @in_hand.add(deal.reviewer)
      @due.add(deal.due_at)
    }

    if deal.outcome is not :ignored {
      @given.add((deal.reviewer, deal.dealt_at))
      @received.add((deal.photographer, deal.dealt_at))
    }
  }
}

pub data Critique {
  reviewer: Text,
  picture: Text,
  photographer: Text,
  text: CritiqueText,
  written_at: Moment,
  is_useful: Bool = false,
}

pub data CritiqueIndexes { reviewer: store.Index<Text>, picture: store.Index<Text> }

pub CritiqueIndexes is store.Indexes<Text, Critique> {
  fn add_keys(edit self, _id: Text, critique: Critique) {
    @reviewer.add(critique.reviewer)
    @picture.add(critique.picture)
  }
}

pub data Wallet { earned: Size = 0 }

pub type State {
  pub pictures: store.Table<Text, Picture, store.InMemory, PictureIndexes> = store.Table(),
  pub deals: store.Table<DealKey, Deal, store.InMemory, DealIndexes> = store.Table(),
  pub critiques: store.Table<Text, Critique, store.InMemory, CritiqueIndexes> = store.Table(),
  pub wallets: store.Table<Text, Wallet> = store.Table(),  // by member
}

pub State is store.Tables

pub const database = saved_state.Database<State>.new()

// For an id that came from another row.
pub fn State.picture(self, id: Str) -> Picture {
  @pictures.get(id) else panic("a picture is never removed")
}

pub fn State.deal(self, key: DealKey) -> Deal? {
  deal = try @deals.get(key)
  if (deal.reviewer, deal.picture) != key { panic("a deal is kept under its own key") }
  deal
}

// A member has no row until they first earn credit.
pub fn State.wallet(self, member: Str) -> Wallet { @wallets.get(member) else Wallet {} }

pub State is saved_state.Stored {
  keeps_members = true

  // These are proved for every route and job, including any that's added later.
  fn rules(before: State, after: State, edit tx: Tx) {
    // A new table won't compile until it's listed here.
    State { pictures, deals, critiques, wallets } = after

    pictures_stay = pictures.all_changes(before.pictures, (_, was, now) => match (was, now) {
      (_, none) => false
      (none, some(new)) => new.photographer == tx.user_id
      (some(a), some(b)) => a.photographer == b.photographer and a.reference == b.reference
    })

    kept_pictures_stay =
      tx.keeps_rule("a picture stays with the member who posted it", pictures_stay)
    proved require kept_pictures_stay

    own_choice = pictures.all_changes(before.pictures, (_, was, now) => match (was, now) {
      (some(a), some(b)) =>
        a.photographer == tx.user_id or (a.is_open == b.is_open and a.caption == b.caption)
      else => true
    })

    kept_own_choice = tx.keeps_rule("only its photographer edits a picture", own_choice)
    proved require kept_own_choice

    not_own = deals.all_changes(before.deals, ((reviewer, id), was, now) => match (was, now) {
      (none, some(new)) => new.reviewer == reviewer
        and new.picture == id
        and reviewer == tx.user_id
        and pictures.get(id) is some(picture)
        and picture.photographer == new.photographer
        and picture.photographer != reviewer
      else => true
    })

    kept_not_own = tx.keeps_rule("a member is dealt only other members' pictures", not_own)
    proved require kept_not_own

    dealt_once = deals.all_changes(before.deals, (_, was, now) => match (was, now) {
      (_, none) => false
      (none, some(new)) => new.outcome is :pending
      (some(a), some(b)) => a.outcome is :pending and b == Deal { ..a, outcome: b.outcome }
    })

    kept_dealt_once = tx.keeps_rule("nobody is dealt the same picture twice", dealt_once)
    proved require kept_dealt_once

    ends_truly = deals.all_changes(before.deals, (_, _, now) => match now {
      some(deal) => match deal.outcome {
        :pending => true
        :ignored => deal.due_at <= tx.now
        :critiqued(id) => critiques.has(id) and not before.critiques.has(id)
      }
      none => true
    })

    kept_ends_truly = tx.keeps_rule("a deal ends with a critique or at its deadline", ends_truly)
    proved require kept_ends_truly

    pending_adds_up = deals.totals_match(
      before.deals,
      key: deal => deal.picture,
      amount: deal => if deal.outcome is :pending { 1 } else { 0 },
      totals: pictures,
      totals_before: before.pictures,
      total: picture => picture.pending,
    )
    kept_pending = tx.keeps_rule("a picture counts the hands that it's in", pending_adds_up)
    proved require kept_pending

    critiques_stay = critiques.all_changes(before.critiques, (_, was, now) => match (was, now) {
      (some(a), some(b)) => b == Critique { ..a, is_useful: b.is_useful }
      (some(_), none) => false
      (none, _) => true
    })

    kept_critiques_stay = tx.keeps_rule("a critique is never lost or rewritten", critiques_stay)
    proved require kept_critiques_stay

    was_asked_for = critiques.all_changes(before.critiques, (id, was, now) => match (was, now) {
      (none, some(new)) => new.reviewer == tx.user_id
        and before.deals.get((new.reviewer, new.picture)) is some(deal)
        and deal.outcome is :pending
        and tx.now < deal.due_at
        and deal.photographer == new.photographer
        and deals.get((new.reviewer, new.picture))?.outcome == some(Outcome.critiqued(id))
      else => true
    })

    kept_was_asked_for =
      tx.keeps_rule("a critique answers one of its writer's deals", was_asked_for)
    proved require kept_was_asked_for

    finished_adds_up = critiques.totals_match(
      before.critiques,
      key: critique => critique.picture,
      amount: _ => 1,
      totals: pictures,
      totals_before: before.pictures,
      total: picture => picture.finished,
    )
    kept_finished = tx.keeps_rule("a picture counts its critiques", finished_adds_up)
    proved require kept_finished

    recipient_judges = critiques.all_changes(before.critiques, (_, was, now) => match (was, now) {
      (none, some(new)) => not new.is_useful
      (some(a), some(b)) => b.is_useful and a.photographer == tx.user_id
      (_, none) => true
    })

    kept_recipient_judges =
      tx.keeps_rule("only its recipient finds a critique useful", recipient_judges)
    proved require kept_recipient_judges

    earned_adds_up = critiques.totals_match(
      before.critiques,
      key: critique => critique.reviewer,
      amount: critique => if critique.is_useful { 1 } else { 0 },
      totals: wallets,
      totals_before: before.wallets,
      total: wallet => wallet.earned,
    )
    kept_earned =
      tx.keeps_rule("a member earns one credit for each useful critique", earned_adds_up)
    proved require kept_earned
  }
}
