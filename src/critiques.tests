import random
import tasks
import server/scenarios
import ./circle {
  cards_in, critique, deal_to, is_refused, post, sign_up, try_critique, with_server,
}

with scenarios

test "a critique reaches its recipient, and nobody else" {
  with_server(() => {
    (ann, bo, cy) = (sign_up("ann"), sign_up("bo"), sign_up("cy"))
    heron = post(ann, "heron")
    expect deal_to(bo) == [heron] and deal_to(cy) == [heron]
    expect try_critique(bo, heron, "Crop the left edge.").status() == 201

    expect ann.get("/pictures/{heron}/critiques").text_at("items.0.text") == "Crop the left edge."
    expect bo.get("/critiques").text_at("items.0.picture") == heron
    expect cy.get("/pictures/{heron}/critiques").status() == 404
    expect cy.get("/critiques").int_at("items.size") == 0

    counts = ann.get("/pictures/{heron}")
    expect counts.int_at("finished") == 1 and counts.int_at("pending") == 1
  })
}

test "a reviewer critiques only what they're dealt, and only once" {
  with_server(() => {
    (ann, bo) = (sign_up("ann"), sign_up("bo"))
    heron = post(ann, "heron")
    expect try_critique(bo, heron).status() == 404 and try_critique(ann, heron).status() == 404

    _ = deal_to(bo)
    expect try_critique(bo, heron, " ").status() == 400
    expect try_critique(bo, heron, "é".repeat(4_001)).status() == 400
    expect try_critique(bo, heron, "é".repeat(4_000)).status() == 201
    expect is_refused(try_critique(bo, heron), "already_critiqued")
    expect cards_in(bo.get("/hand")) == [] and deal_to(bo) == []
  })
}

// Letters and digits in several scripts. The last letters are a length mark and a hieroglyph.
const letters = "aZéßЖλשبकก左あ한ー𓀀7٣९７"

// Spaces, punctuation, symbols, combining marks, invisible characters, and then those of each kind
// that Unicode calls letters.
const padding = " \n\u{a0}\u{3000}.!_，…+€©👍\u{2800}\u{301}\u{93e}\u{345}\u{20dd}\u{fe0f}"
  + "\u{1}\u{ad}\u{200b}\u{200d}\u{202e}\u{feff}\u{e0041}"
  + "\u{115f}\u{1160}\u{3164}\u{ffa0}\u{13441}\u{13442}\u{ff9e}\u{ff9f}\u{2139}"

// That many letters, mixed with every kind of padding.
fn padded(count: Int, edit rng: random.Rng) -> Text {
  var chars = padding.char_list()
  for _ in 0..count {
    chars.push(rng.choice(letters.char_list()) else panic("there are some"))
  }

  rng.shuffle(edit chars)
  chars.map(c => "{c}").join("")
}

test "a critique is accepted just if it has 10 letters or digits, whatever else it has" {
  seed = each(0..12)
  with_server(() => {
    (ann, bo) = (sign_up("ann"), sign_up("bo"))
    heron = post(ann, "heron")
    _ = deal_to(bo)
    var rng = random.new(u64(seed))
    for count in 0..10 {
      expect try_critique(bo, heron, padded(count, edit rng)).status() == 400
    }

    text = padded(10, edit rng)
    expect try_critique(bo, heron, text).text_at("text") == text
  })
}

test "a favorite waits for pictures with fewer critiques" {
  with_server(() => {
    (ann, bo, cy) = (sign_up("ann"), sign_up("bo"), sign_up("cy"))
    favorite = post(ann, "favorite")
    _ = deal_to(bo)
    _ = critique(bo, favorite)

    newer = ["gull", "tern", "wren"].map(name => post(bo, name))
    expect deal_to(cy) == newer
    _ = critique(cy, newer[0])
    expect deal_to(cy) == [favorite, newer[1], newer[2]]
  })
}

test "a reviewer can finish a picture that was closed after it was dealt" {
  with_server(() => {
    (ann, bo) = (sign_up("ann"), sign_up("bo"))
    heron = post(ann, "heron")
    _ = deal_to(bo)
    _ = ann.post("/pictures/{heron}/close", "")
    expect try_critique(bo, heron).status() == 201
  })
}

test "of two critiques sent at once for one deal, one is kept" {
  with_server(() => {
    (ann, bo) = (sign_up("ann"), sign_up("bo"))
    heron = post(ann, "heron")
    _ = deal_to(bo)
    statuses = simulate(only: [], () => tasks.map_index(2, _ => try_critique(bo, heron).status()))
    expect statuses.sorted() == [201, 409]
    expect ann.get("/pictures/{heron}/critiques").int_at("items.size") == 1
  })
}
