// The stored data. rules.stet says how it may change.
part rules, promises

import server/saved_state { Tx }
import server/store
import ./bars
import ./older_sightings
import ./pairs
import ./periods
import ./references { Fingerprint, fingerprint_of, Reference, spec_fingerprint }
import ./sightings
import ./texts { Caption, CritiqueText, letter_count, Reason }
import ./turns

pub const host_role = 1

pub const hand_size = 3
pub const time_to_critique = 48h
pub const time_to_wait = 7 * 24h  // how long credit waits on a picture for a reviewer

pub const max_credit = 3
pub type Credit = Int where 0 <= it <= max_credit

pub data Picture {
  photographer: Text,
  reference: Reference,
  caption: Caption,
  posted_at: Moment,
  is_open: Bool = true,            // Only an open picture is dealt.
  is_removed: Bool = false,        // by a host, for good
  finished: Size = 0,              // how many critiques it has had, less those struck
  pending: Size = 0,               // how many hands it's in
  credit: Credit = 0,              // what's waiting to go with its next deals
  credit_ends_at: Moment? = none,  // when that's returned
} where not (is_removed and is_open)

// A first hearing isn't for sale, so credit counts for nothing until the picture has a critique.
pub fn Picture.head_start(self) -> Credit {
  if @finished + @pending > 0 { @credit } else { 0 }
}

pub const max_corrections = 5

// What each of a picture's corrections replaced, oldest first.
pub type Replaced = List<Reference> where it.size <= max_corrections

pub data PictureIndexes {
  photographer: store.Index<Text>,
  is_open: store.Index<Bool>,
  open_by: store.Index<Text>,
  posted: store.Index<(Text, Moment)>,
  in_use: store.Index<Fingerprint>,  // the pictures that aren't removed, open or closed
  removed: store.Index<Fingerprint>,
  credit_ends: store.Due,
}

pub PictureIndexes is store.Indexes<Text, Picture> {
  fn add_keys(edit self, _id: Text, picture: Picture) {
    @photographer.add(picture.photographer)
    @credit_ends.add(picture.credit_ends_at)
    @is_open.add(picture.is_open)
    if picture.is_open { @open_by.add(picture.photographer) }
    @posted.add((picture.photographer, picture.posted_at))

    // A rule keeps a new picture's fingerprint to itself. The index isn't unique, since older rows
    // may share one, and the server then wouldn't start.
    fingerprint = fingerprint_of(picture.reference)
    if picture.is_removed { @removed.add(fingerprint) } else { @in_use.add(fingerprint) }
  }
}

// A critiqued deal has its critique's id. A deal is withdrawn when its picture is removed.
pub type Outcome = pending | ignored | critiqued(Text) | withdrawn

// One picture, dealt to one reviewer. It's kept for good, which is what stops a second deal.
pub data Deal {
  reviewer: Text,
  picture: Text,
  photographer: Text,
  dealt_at: Moment,
  due_at: Moment,
  is_paid: Bool = false,  // whether one of the picture's credits went with it
  outcome: Outcome = :pending,
}

pub type DealKey = (Text, Text)  // the reviewer and the picture

pub data DealIndexes {
  in_hand: store.Index<Text>,
  due: store.Due,
  given: store.Index<(Text, Moment)>,
  received: store.Index<(Text, Moment)>,
  ignored: store.Index<Text>,
  withdrawn: store.Index<Text>,
  pending_on: store.Index<Text>,
  picture: store.Index<Text>,
}

pub DealIndexes is store.Indexes<DealKey, Deal> {
  fn add_keys(edit self, key: DealKey, deal: Deal) {
    @picture.add(key.1)
    if deal.outcome is :pending {
      @in_hand.add(deal.reviewer)
      @pending_on.add(deal.picture)
      @due.add(deal.due_at)
    }

    if deal.outcome is :ignored {
      @ignored.add(deal.picture)
    } else if deal.outcome is :withdrawn {
      @withdrawn.add(deal.picture)
    } else {
      @given.add((deal.reviewer, deal.dealt_at))
      @received.add((deal.photographer, deal.dealt_at))
    }
  }
}

pub data Critique {
  reviewer: Text,
  picture: Text,
  photographer: Text,
  text: CritiqueText,
  written_at: Moment,
  is_paid: Bool = false,  // as its deal was, even if the credit has since been returned
  is_useful: Bool = false,
  flag: FlagStatus? = none,  // Only its recipient may flag it, so it has at most one.
}
  // So striking a critique never takes away a credit that its writer has earned.
  where not is_useful or flag is none | some(:dismissed)

pub fn Critique.is_flagged(self) -> Bool { @flag is some(:open | :upheld(_)) }

// A struck critique is kept and listed, but it doesn't count as finished and isn't paid for.
pub fn Critique.is_struck(self) -> Bool { @flag is some(:upheld(_)) }

pub data CritiqueIndexes {
  reviewer: store.Index<Text>,
  picture: store.Index<Text>,
  struck_on: store.Index<Text>,
  strikes: store.Index<(Text, Moment)>,
}

pub CritiqueIndexes is store.Indexes<Text, Critique> {
  fn add_keys(edit self, _id: Text, critique: Critique) {
    @reviewer.add(critique.reviewer)
    @picture.add(critique.picture)
    if critique.flag is some(:upheld(at)) {
      @struck_on.add(critique.picture)
      @strikes.add((critique.reviewer, at))
    }
  }
}

pub type FlagStatus = open | upheld(Moment) | dismissed

pub table FlagStatus.word(self) -> Str {
  :open      => "open"
  :upheld(_) => "upheld"
  :dismissed => "dismissed"
}

pub type Subject = critique(Text) | picture(Text)  // with its id

// A member's request that a host look at something. It's kept for good.
pub data Flag {
  raised_by: Text,
  subject: Subject,
  reason: Reason,
  flagged_at: Moment,
  shown: Reference? = none,  // on the card, if it's a picture's flag. Older ones don't have this.
  status: FlagStatus = :open,
}

pub data FlagIndexes {
  is_open: store.Index<Bool>,
  card: store.Index<DealKey>,
  open_on: store.Index<Text>,
}

pub FlagIndexes is store.Indexes<Text, Flag> {
  fn add_keys(edit self, _id: Text, flag: Flag) {
    @is_open.add(flag.status is :open)
    if flag.subject is :picture(picture) {
      @card.add((flag.raised_by, picture))
      if flag.status is :open { @open_on.add(picture) }
    }
  }
}

// Where each credit that a member has earned is now (credit.stet).
pub data Wallet { earned: Size = 0, waiting: Size = 0, held: Size = 0, spent: Size = 0 }
  where waiting + held + spent <= earned

pub fn Wallet.balance(self) -> Int {
  claim result >= 0 and result + @waiting + @held + @spent == @earned

  @earned - @waiting - @held - @spent
}

pub data BarIndexes { fingerprint: store.Index<(Text, Fingerprint)> }

pub BarIndexes is store.Indexes<(Text, Text), Text> {
  fn add_keys(edit self, key: (Text, Text), _flag: Text) {
    @fingerprint.add((key.0, fingerprint_of(key.1)))
  }
}

pub type State {
  pub pictures: store.Table<Text, Picture, store.InMemory, PictureIndexes> = store.Table(),
  pub deals: store.Table<DealKey, Deal, store.InMemory, DealIndexes> = store.Table(),
  pub critiques: store.Table<Text, Critique, store.InMemory, CritiqueIndexes> = store.Table(),
  pub wallets: store.Table<Text, Wallet> = store.Table(),  // by member
  pub flags: store.Table<Text, Flag, store.InMemory, FlagIndexes> = store.Table(),

  // By picture. Corrections that were made before they were limited aren't in it.
  pub replaced: store.Table<Text, Replaced> = store.Table(),

  // Only corrections write these two (sightings.stet). The first is by member and fingerprint, and
  // has the picture by which they first had that reference. The second has what a card last showed,
  // if it didn't follow a correction.
  pub sighted: store.Table<(Text, Fingerprint), Text> = store.Table(),
  pub kept_references: store.Table<DealKey, Reference> = store.Table(),

  // By photographer and reference, an upheld flag that was about it. Only removals write these.
  pub bars: store.Table<(Text, Text), Text, store.InMemory, BarIndexes> = store.Table(),

  // The sightings that earlier versions saved. Nothing writes these.
  pub older_sightings: store.Table<older_sightings.Key, Text> = store.Table(),
}

pub State is store.Tables {
  older_sightings as store.named("sightings").key_version(2, by: older_sightings.upgrade_key)
}

pub const database = saved_state.Database<State>.new()

// For an id that came from another row.
pub fn State.picture(self, id: Str) -> Picture {
  @pictures.get(id) else panic("a picture is never removed")
}

pub fn State.replaced_in(self, picture: Str) -> Replaced { @replaced.get(picture) else [] }

pub fn State.critique(self, id: Str) -> Critique {
  @critiques.get(id) else panic("a critique is never removed")
}

pub fn State.deal(self, key: DealKey) -> Deal? {
  deal = try @deals.get(key)
  if (deal.reviewer, deal.picture) != key { panic("a deal is kept under its own key") }
  deal
}

// What a card shows. Once it has left the hand, that never changes.
pub fn State.shown_on(self, card: DealKey) -> Reference {
  @kept_references.get(card) else @picture(card.1).reference
}

// The reference that a flag is about. If an older one doesn't say, it's the one that the picture
// had when `replaced` began.
pub fn State.flagged_reference(self, flag: Flag) -> Reference {
  claim @reference_for(flag) == some(result)

  match flag.subject {
    :picture(id) => flag.shown else @replaced_in(id).first() else @picture(id).reference
    :critique(id) => {
      critique = @critique(id)
      @shown_on((critique.reviewer, critique.picture))
    }
  }
}

pub fn State.removed_with(self, fingerprint: Str) -> List<Text> {
  claim every id: Text {
    result.has(id)
      == (@pictures.row(id) is some(picture)
        and picture.is_removed
        and spec_fingerprint(picture.reference) == fingerprint)
  }

  @pictures.all_with_key(it => it.removed, fingerprint).keys()
}

pub fn State.deals_of(self, picture: Str) -> List<DealKey> {
  claim result.all_distinct(key => key)
  claim every key in result { key.1 == picture and @deals.row(key) is not none }
  claim every key: DealKey {
    if key.1 == picture and @deals.row(key) is not none { result.has(key) }
  }

  @deals.all_with_key(it => it.picture, picture).keys()
}

// A member has no row until they first earn credit.
pub fn State.wallet(self, member: Str) -> Wallet { @wallets.get(member) else Wallet {} }

pub inline fn State.edit_wallet(edit self, member: Str, change: fn(edit Wallet)) {
  var wallet = @wallet(member)
  change(edit wallet)
  @wallets.put(member, wallet)
}

pub spec fn State.balance_of(self, member: Str) -> Int {
  wallet = @wallets.row(member) else return 0
  wallet.earned - wallet.waiting - wallet.held - wallet.spent
}

// Whether every count, hand and credit is as it was, and nobody has a new strike.
pub spec fn State.has_same_standing(self, before: State) -> Bool {
  identical(@pictures, before.pictures)
    and identical(@deals, before.deals)
    and identical(@wallets, before.wallets)
    and every id: Text {
      @critiques.row(id)?.is_struck() == before.critiques.row(id)?.is_struck()
    }
}
