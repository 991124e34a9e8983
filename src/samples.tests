// Rows for the tests that build a State by hand.
import ./references { Reference }
import ./state { Deal, Picture, State }

pub const noon = Moment.from_ms(1_800_000_000_000)

pub fn picture_by(photographer: Str, reference: Reference) -> Picture {
  Picture { photographer, reference, caption: "At dawn", posted_at: noon }
}

// Returns a pending deal. It's for the caller to save it, and to count it on its picture.
pub fn deal_of(picture: Str, photographer: Str, reviewer: Str, dealt_at: Moment = noon) -> Deal {
  Deal { reviewer, picture, photographer, dealt_at, due_at: dealt_at + 48h }
}

// Puts a picture in the reviewer's hand.
pub fn add_deal(edit state: State, reviewer: Str, id: Str = "heron", dealt_at: Moment = noon) {
  state.deals.put((reviewer, id), deal_of(id, state.picture(id).photographer, reviewer, dealt_at))
  expect state.pictures.update(id, it => { it.pending += 1 })
}
