// Proves that replies and refusals don't depend on who the other members are. Nothing calls this.
// Lists can't be compared in this way, so `hands.hand_of` and the lists in critiques.stet and
// decisions.stet have claims of their own.
import error
import ./allowance
import ./bars
import ./corrections
import ./credit { Amount, Statement }
import ./critiques { CritiqueView }
import ./decisions { Verdict }
import ./flags
import ./pictures { NewPicture, PictureView }
import ./references { Reference }
import ./state { Critique, Deal, FlagStatus, is_impartial, Picture, State }
import ./texts { NewCritiqueText, Reason }

type Answer<T> = reply(T) | refusal(error.Error)

fn answer<T>(route: fn() -> T fails error.Error) -> Answer<T> {
  :reply(route() catch refusal { return :refusal(refusal) })
}

// There's one of these for each route that's about one picture or one critique, so add one for each
// new route. `fails nothing` makes sure that refusals are compared too.
pub fn posting_tells_nothing(
  edit a: State,
  edit b: State,
  member: Str,
  id: Str,
  new: NewPicture,
  now: Moment,
) -> ProofOnly<Bool> fails nothing {
  claim result

  spec alike = look_alike(a, b, member)
  prove if alike {
    allowance.fifth_newest(a, member, now) == allowance.fifth_newest(b, member, now)
  }

  first = answer(() => pictures.add_picture(edit a, member, id, new, now))
  second = answer(() => pictures.add_picture(edit b, member, id, new, now))
  proof_only(not alike or identical(first, second))
}

pub fn looking_up_tells_nothing(a: State, b: State, member: Str, id: Str) -> ProofOnly<Bool>
    fails nothing {
  claim result

  spec alike = look_alike(a, b, member)
  first = answer(() => pictures.look_up(a, member, id))
  second = answer(() => pictures.look_up(b, member, id))
  proof_only(not alike or identical(first, second))
}

pub fn closing_tells_nothing(edit a: State, edit b: State, member: Str, id: Str) -> ProofOnly<Bool>
    fails nothing {
  claim result

  spec alike = look_alike(a, b, member)
  first = answer(() => pictures.stop_dealing(edit a, member, id))
  second = answer(() => pictures.stop_dealing(edit b, member, id))
  proof_only(not alike or identical(first, second))
}

pub fn reopening_tells_nothing(
  edit a: State,
  edit b: State,
  member: Str,
  id: Str,
) -> ProofOnly<Bool> fails nothing {
  claim result

  spec alike = look_alike(a, b, member)
  first = answer(() => pictures.resume_dealing(edit a, member, id))
  second = answer(() => pictures.resume_dealing(edit b, member, id))
  proof_only(not alike or identical(first, second))
}

pub fn correcting_tells_nothing(
  edit a: State,
  edit b: State,
  member: Str,
  id: Str,
  reference: Reference,
) -> ProofOnly<Bool> fails nothing {
  claim result

  spec alike = look_alike(a, b, member)
  first = answer(() => corrections.set_reference(edit a, member, id, reference))
  second = answer(() => corrections.set_reference(edit b, member, id, reference))
  proof_only(not alike or identical(first, second))
}

pub fn spending_tells_nothing(
  edit a: State,
  edit b: State,
  member: Str,
  id: Str,
  amount: Amount,
  now: Moment,
) -> ProofOnly<Bool> fails nothing {
  claim result

  spec alike = look_alike(a, b, member)
  first = answer(() => credit.put_on_picture(edit a, member, id, amount, now))
  second = answer(() => credit.put_on_picture(edit b, member, id, amount, now))
  proof_only(not alike or identical(first, second))
}

pub fn critiquing_tells_nothing(
  edit a: State,
  edit b: State,
  member: Str,
  id: Str,
  new_id: Str,
  text: NewCritiqueText,
  now: Moment,
) -> ProofOnly<Bool> fails nothing {
  claim result

  spec alike = look_alike(a, b, member)
  first = answer(() => critiques.write(edit a, member, id, new_id, text, now))
  second = answer(() => critiques.write(edit b, member, id, new_id, text, now))
  proof_only(not alike or identical(first, second))
}

pub fn finding_useful_tells_nothing(
  edit a: State,
  edit b: State,
  member: Str,
  id: Str,
) -> ProofOnly<Bool> fails nothing {
  claim result

  spec alike = look_alike(a, b, member)
  first = answer(() => critiques.find_useful(edit a, member, id))
  second = answer(() => critiques.find_useful(edit b, member, id))
  proof_only(not alike or identical(first, second))
}

pub fn flagging_a_critique_tells_nothing(
  edit a: State,
  edit b: State,
  member: Str,
  id: Str,
  new_id: Str,
  reason: Reason,
  now: Moment,
) -> ProofOnly<Bool> fails nothing {
  claim result

  spec alike = look_alike(a, b, member)
  first = answer(() => flags.raise_on_critique(edit a, member, id, new_id, reason, now))
  second = answer(() => flags.raise_on_critique(edit b, member, id, new_id, reason, now))
  proof_only(not alike or identical(first, second))
}

pub fn flagging_a_picture_tells_nothing(
  edit a: State,
  edit b: State,
  member: Str,
  id: Str,
  new_id: Str,
  reason: Reason,
  now: Moment,
) -> ProofOnly<Bool> fails nothing {
  claim result

  // A member knows whether they've flagged it themselves.
  spec alike = look_alike(a, b, member)
    and a.flags.rows_with(it => it.card, (member, id)).is_empty()
      == b.flags.rows_with(it => it.card, (member, id)).is_empty()
  first = answer(() => flags.raise_on_picture(edit a, member, id, new_id, reason, now))
  second = answer(() => flags.raise_on_picture(edit b, member, id, new_id, reason, now))
  proof_only(not alike or identical(first, second))
}

// A host learns only the status of a flag that they have no part in, and anyone else not even that.
pub fn deciding_tells_nothing(
  edit a: State,
  edit b: State,
  member: Str,
  role: Int,
  id: Str,
  verdict: Verdict,
) -> ProofOnly<Bool> fails nothing {
  claim result

  spec alike = role < 1 or status_for_host(a, member, id) == status_for_host(b, member, id)
  first = answer(() => decisions.decide(edit a, member, role, id, verdict))
  second = answer(() => decisions.decide(edit b, member, role, id, verdict))
  proof_only(not alike or identical(first, second))
}

spec fn status_for_host(state: State, host: Str, id: Str) -> FlagStatus? {
  flag = try state.flags.row(id)
  if is_impartial(state, host, flag) { flag.status } else { none }
}

// Whether two stores agree on what a member may know. They may differ in everything else: who
// posted or critiqued what, other members' critiques, and other members' credit.
spec fn look_alike(one: State, other: State, member: Str) -> Bool {
  rows = every id: Text {
    own_picture(one, member, id) == own_picture(other, member, id)
      and own_corrections(one, member, id) == own_corrections(other, member, id)
      and unsigned_deal(one, member, id) == unsigned_deal(other, member, id)
      and unsigned_critique(one, member, id) == unsigned_critique(other, member, id)
  }

  // Anyone can learn that a reference has been posted, by trying to post it.
  references = every fingerprint: Text {
    one.pictures.rows_with(it => it.in_use, fingerprint).is_empty()
      == other.pictures.rows_with(it => it.in_use, fingerprint).is_empty()
  }

  // A photographer learns which of their references a host has upheld a flag on, in the same way.
  barred = every fingerprint: Text {
    bars.spec_is_barred(one, member, fingerprint) == bars.spec_is_barred(other, member, fingerprint)
  }

  quotas = one.pictures.rows_with(it => it.photographer, member).size()
      == other.pictures.rows_with(it => it.photographer, member).size()
    and one.pictures.rows_with(it => it.open_by, member).size()
      == other.pictures.rows_with(it => it.open_by, member).size()

  // This follows from `rows`, as `quotas` does.
  dates = every since: Moment {
    allowance.posts_after(one, member, since).size()
      == allowance.posts_after(other, member, since).size()
  }

  rows
    and references
    and barred
    and quotas
    and dates
    and one.wallets.row(member) == other.wallets.row(member)
}

spec fn own_picture(state: State, member: Str, id: Str) -> Picture? {
  picture = try state.pictures.row(id)
  if picture.photographer == member { picture } else { none }
}

spec fn own_corrections(state: State, member: Str, id: Str) -> Int {
  if own_picture(state, member, id) is none { 0 } else { state.replaced.row(id)?.size else 0 }
}

// Nor does a reviewer learn whether the photographer paid.
spec fn unsigned_deal(state: State, member: Str, id: Str) -> Deal? {
  Deal { ..try state.deals.row((member, id)), photographer: "", is_paid: false }
}

spec fn unsigned_critique(state: State, member: Str, id: Str) -> Critique? {
  critique = try state.critiques.row(id)
  if critique.photographer == member { Critique { ..critique, reviewer: "" } } else { none }
}
