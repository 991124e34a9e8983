import time
import ./pictures { NewPicture, add_picture }
import ./samples { picture_by }

fn moment(text: Str) -> Moment { time.parse(text) else panic("that isn't a time") }

// Has Flo post a picture, and returns the refusal's message if there is one.
fn refusal_at(edit state: State, now: Moment) -> Text? {
  id = "bird-{state.pictures.size()}"
  new = NewPicture { reference: id, caption: "At dawn" }
  _ = add_picture(edit state, "flo", id, new, now) catch e {
    expect e.status == 409 and e.code == "too_many_this_week"
    return "{e.reason}"
  }

  none
}

fn is_told(refusal: Text?, next: Str) -> Bool { refusal is some(text) and text.contains(next) }

test "a picture counts until it's exactly 7 days old" {
  var state = State {}
  expect refusal_at(edit state, moment("2027-01-04T12:00:00Z")) is none
  for _ in 0..4 {
    expect refusal_at(edit state, moment("2027-01-06T12:00:00Z")) is none
  }

  noon = moment("2027-01-11T12:00:00Z")
  for early in [1s, 1ms] {
    expect is_told(refusal_at(edit state, noon - early), "2027-01-11T12:00:00.000Z")
  }

  expect refusal_at(edit state, noon) is none
  expect is_told(refusal_at(edit state, noon), "2027-01-13T12:00:00.000Z")
}

// Older data may have any number in a week. They may tie, and if the clock has been set back, they
// may be out of order or in the future.
test "a refusal gives the first moment when a picture is accepted" (days: [u8; 12]) {
  now = moment("2027-01-11T12:00:00Z")
  dates = days.map(day => now + 24h * (Int(day) % 16 - 12))
  var state = State {}
  for at, posted_at in dates {
    id = "old-{at}"
    state.pictures.insert(id, Picture { ..picture_by("flo", id), posted_at, is_open: at % 2 == 0 })
  }

  var next = now
  while dates.count(date => next - date < 7 * 24h) >= 5 { next += 24h }
  if next > now {
    for early in [now, next - 1ms] { expect is_told(refusal_at(edit state, early), "{next}") }
  }

  expect refusal_at(edit state, next) is none
}
