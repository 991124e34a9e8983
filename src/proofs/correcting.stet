// What the proofs of the store's rules need to know about a correction.
part of corrections

spec fn is_ready_for_rules(before: State, after: State, id: Text, reference: Reference) -> Bool {
  was = before.pictures.row(id) else return false
  if reference == was.reference { return true }

  is_alone = pictures.is_respelling(reference, was.reference)
    or (pictures.is_unused(before, reference)
      and after.pictures.rows_with(it => it.in_use, spec_fingerprint(reference)).size() <= 1)

  is_counted = after.replaced.differs_only_at(before.replaced, id)
    and after.replaced.row(id) is some(replaced)
    and replaced == (before.replaced.row(id) else []) + [was.reference]

  has_fingerprints(was.reference, reference)
    and is_alone
    and is_counted
    and sightings.is_recorded(before, after, id, was, reference)
}

// The facts in promises.stet say nothing of a reference unless its fingerprint has been worked out.
spec fn has_fingerprints(one: Reference, other: Reference) -> Bool {
  fingerprint_of(one) returns _ and fingerprint_of(other) returns _
}
