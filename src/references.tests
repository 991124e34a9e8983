// Builds references from their parts, and spells each in a way that README.md says makes no
// difference.
import error
import random
import server/scenarios
import ./circle { is_refused, post, sign_up, try_correct, try_post, with_server }
import ./pictures { NewPicture, add_picture }
import ./state { State }

type Start = site | root | folder(levels_up: Int)

data Link {
  start: Start = :site,
  is_secure: Bool,
  host: Text,
  port: Int,
  path: List<Text>,
  query: Text,
  fragment: Text,
}

// What the link leads to. Only one that starts with a site has a scheme, a host and a port.
fn target(link: Link) -> Link {
  if link.start is :site { link } else { Link { ..link, is_secure: true, host: "", port: 0 } }
}

// Some of these look alike, but no two mean the same.
const words: List<Text> = [
  "a", "A", "é", "a/a", "a b", "%41", "~1.jpg", "(1)", "%281)", "a@[2]!$'*,;|", "100%", "100%25",
  "...",
]

fn pick<T: Copy>(edit rng: random.Rng, items: [T]) -> T { items[rng.below(items.size)] }

// Draws one part of the link afresh.
fn vary(edit link: Link, edit rng: random.Rng) {
  match rng.below(7) {
    0 => link.is_secure = rng.chance(0.5)
    1 => link.host = pick(edit rng, ["example.com", "www.example.com"])
    2 => link.port = pick(edit rng, [80, 443, 8080])
    3 => link.path = List.filled_by(rng.below(3), _ => pick(edit rng, words))
    4 => link.query = pick(edit rng, words)
    5 => link.start = pick<Start>(edit rng, [:site, :root, :folder(0), :folder(1), :folder(2)])
    else => link.fragment = pick(edit rng, words)  // A gallery may name its pictures by these.
  }
}

fn in_any_case(text: Str, edit rng: random.Rng) -> Text {
  text.bytes.map(byte => "{Char(if rng.chance(0.5) { byte.upper_ascii() } else { byte })}").join("")
}

// This goes backward, since a `%` may be left bare only if what follows doesn't make it an escape.
fn with_any_escapes(word: Str, edit rng: random.Rng) -> Text {
  var spelled = ""
  for byte in reverse word.bytes {
    looks_escaped = spelled.size >= 2 and spelled.bytes[..2].all(it => it.to_digit(16) is not none)
    may_be_plain = byte < 128 and byte != '/' and not (byte == '%' and looks_escaped)
    escape = in_any_case("%{Int(byte).hex(2)}", edit rng)
    spelled.insert(0, if may_be_plain and rng.chance(0.6) { "{Char(byte)}" } else { escape })
  }

  spelled
}

fn spell_site(link: Link, edit rng: random.Rng) -> Text {
  (scheme, default_port) = if link.is_secure { ("https", 443) } else { ("http", 80) }
  var text = in_any_case("{scheme}://{link.host}", edit rng)
  if link.port != default_port or rng.chance(0.5) { text.add(":{link.port}") }
  text
}

// Returns segments that lead nowhere.
fn detour(edit rng: random.Rng) -> Text {
  pick<Text>(edit rng, ["", "", "./", "x/../", "%2E/", "x/y/.%2e/../"])
}

fn spell(link: Link, edit rng: random.Rng) -> Text {
  var text = match link.start {
    :site => spell_site(link, edit rng) + pick<Text>(edit rng, ["/", "/", "/../"])
    :root => pick<Text>(edit rng, ["/", "/", "/../"])
    :folder(levels_up) => List.filled_by(levels_up, _ => "{detour(edit rng)}../").join("")
  }

  text.add(link.path.map(word => detour(edit rng) + with_any_escapes(word, edit rng)).join("/"))
  if link.path.is_empty() {
    text.add(pick<Text>(edit rng, if text == "" { [".", "./", "x/.."] } else { ["", ".", "x/.."] }))
    if link.start is :site and rng.chance(0.3) { text = spell_site(link, edit rng) }
  }

  if link.query != "" { text.add("?{with_any_escapes(link.query, edit rng)}") }
  if link.fragment != "" { text.add("#{with_any_escapes(link.fragment, edit rng)}") }
  text
}

fn is_posted(edit state: State, member: Str, text: Str) -> Bool {
  reference = read(text) else panic("{text} is refused")
  new = NewPicture { reference, caption: "At dawn" }
  _ = add_picture(edit state, member, member, new, Moment.epoch()) catch error.Error {
    code: "already_posted",
    ..,
  } {
    return false
  }

  true
}

test "a reference is refused just if it's been posted, however either was spelled" (seed: u64) {
  var rng = random.new(seed), state = State {}
  var first = Link {
    is_secure: true,
    host: "example.com",
    port: 443,
    path: [],
    query: "",
    fragment: "",
  }

  for _ in 0..10 { vary(edit first, edit rng) }
  var second = copy first
  vary(edit second, edit rng)

  expect is_posted(edit state, "ann", spell(first, edit rng))
  expect is_posted(edit state, "bo", spell(second, edit rng)) == (target(second) != target(first))
}

test "an escape is the same as its character, in every part, unless that's a delimiter" {
  (before, code) = (each("a/b", "https://example.com/b", "a?b", "a#b"), each(32..127))
  (written, escaped) = ("{before}{Char(u8(code))}z", "{before}%{code.hex(2)}z")
  if written.contains("/b\\") { return }  // A backslash in a path isn't valid.
  is_delimiter = "/?#&=+".has(u8(code)) and written != "a#b#z"

  var state = State {}
  expect is_posted(edit state, "ann", written)
  expect is_posted(edit state, "bo", escaped) == is_delimiter
}

test "paths and ids that may differ are kept apart" {
  references = [
    "a", "A", "/a", "../a", "//a", "/.//a", ".//a", "a/", "a?", "a#", "a?%", "a?%4", "a?%é",
  ]
  expect Set.of(references.map(reference => fingerprint_of(reference))).size == references.size
}

test "any text has a fingerprint" (text: Text) { _ = fingerprint_of(text) }

test "another spelling of a picture is refused, in a post or a correction" with scenarios {
  (first, second) = each(
    ("https://example.com/heron_(1).jpg", "https://example.com/heron_%281%29.jpg"),
    ("heron@2x.jpg", "heron%402x.jpg"),
    ("heron%5b1%5d.jpg", "heron[1].jpg"),
    ("h?n=ann's", "h?n=ann%27s"),
    ("https://example.com/h.jpg?w=100%", "https://example.com/h.jpg?w=100%25"),
    ("photos/heron.jpg", "./photos/heron.jpg"),
    ("photos/heron.jpg", "photos/x/../heron.jpg"),
    ("../h.jpg", "x/../../h.jpg"),
  )

  with_server(() => {
    (ann, di) = (sign_up("ann"), sign_up("di"))
    expect try_post(ann, first).text_at("reference") == first
    expect is_refused(try_post(di, second), "already_posted")
    expect is_refused(try_correct(di, post(di, "other.jpg"), second), "already_posted")
  })
}

test "references that only look alike are two pictures" with scenarios {
  (first, second) = each(
    ("a/b.jpg", "a%2Fb.jpg"),
    ("h?1", "h%3F1"),
    ("h?a=1&b=2", "h?a=1%26b=2"),
    ("h?a=x+y", "h?a=x%2By"),
    ("h%281.jpg", "h%25281.jpg"),
    ("h.jpg", "../h.jpg"),
    ("h.jpg", "/h.jpg"),
  )

  with_server(() => {
    expect try_post(sign_up("ann"), first).status() == 201
    expect try_post(sign_up("di"), second).status() == 201
  })
}

test "a pasted space is trimmed, but a no-break space or a dot after the host isn't"
    with scenarios {
  with_server(() => {
    (ann, di) = (sign_up("ann"), sign_up("di"))
    _ = post(ann, "https://example.com/h.jpg")
    expect is_refused(try_post(di, "https://example.com/h.jpg "), "already_posted")
    posted = try_post(di, "https://example.com/h.jpg\u{a0}")
    expect posted.status() == 201
    expect posted.text_at("reference") == "https://example.com/h.jpg%C2%A0"
    expect try_post(di, "https://example.com./h.jpg").status() == 201
  })
}

test "a file name with a colon needs a folder in front" with scenarios {
  with_server(() => {
    di = sign_up("di")
    expect try_post(di, "2027-01-07T12:30.jpg").status() == 400
    expect try_post(di, "photos/2027-01-07T12:30.jpg").status() == 201
  })
}
