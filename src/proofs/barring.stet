// What a removal bars its photographer from, for the proofs that pass through `bar_flagged`'s loop.
part of bars

// The reference that a flag is about, if it's an open one on this picture.
spec fn open_flag_about(state: State, id: Str, picture: Str) -> Text? {
  flag = try state.flags.row(id)
  is_due = flag.subject is :picture(flagged) and flagged == picture and flag.status is :open
  if is_due { state.reference_for(flag) } else { none }
}

spec fn is_barred_for(before: State, after: State, id: Str, picture: Str, member: Str) -> Bool {
  reference = open_flag_about(before, id, picture) else return true
  after.bars.row((member, reference)) is not none
}

spec fn only_adds_bars(before: State, after: State, picture: Str, member: Str) -> Bool {
  every key: (Text, Text) {
    after.bars.row(key) == before.bars.row(key)
      or (before.bars.row(key) is none
        and key.0 == member
        and after.bars.row(key) is some(id)
        and open_flag_about(before, id, picture) is some(reference)
        and reference == key.1)
  }
}
