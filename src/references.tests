// Builds URLs from their parts, and spells each in a way that RFC 3986 says makes no difference.
import error
import random
import server/scenarios
import ./circle { is_refused, post, sign_up, try_correct, try_post, with_server }
import ./pictures { NewPicture, add_picture }
import ./state { Reference, State }

data Link { is_secure: Bool, host: Text, port: Int, path: List<Text>, query: Text, fragment: Text }

// Some of these look alike, but no two mean the same.
const words: List<Text> = ["a", "A", "é", "a/a", "a b", "%41", "~1.jpg"]

fn pick<T: Copy>(edit rng: random.Rng, items: [T]) -> T { items[rng.below(items.size)] }

// Draws one part of the link afresh.
fn vary(edit link: Link, edit rng: random.Rng) {
  match rng.below(6) {
    0 => link.is_secure = rng.chance(0.5)
    1 => link.host = pick(edit rng, ["example.com", "www.example.com"])
    2 => link.port = pick(edit rng, [80, 443, 8080])
    3 => link.path = List.filled_by(rng.below(3), _ => pick(edit rng, words))
    4 => link.query = pick(edit rng, words)
    else => link.fragment = pick(edit rng, words)  // A gallery may name its pictures by these.
  }
}

fn in_any_case(text: Str, edit rng: random.Rng) -> Text {
  text.bytes.map(byte => "{Char(if rng.chance(0.5) { byte.upper_ascii() } else { byte })}").join("")
}

fn with_any_escapes(word: Str, edit rng: random.Rng) -> Text {
  spelled = word.bytes.map(byte => {
    is_plain = byte is 'a'..='z' | 'A'..='Z' | '0'..='9' | '.' | '~' and rng.chance(0.7)
    if is_plain { "{Char(byte)}" } else { in_any_case("%{Int(byte).hex(2)}", edit rng) }
  })

  spelled.join("")
}

fn spell(link: Link, edit rng: random.Rng) -> Text {
  (scheme, default_port) = if link.is_secure { ("https", 443) } else { ("http", 80) }
  var text = in_any_case("{scheme}://{link.host}", edit rng)
  if link.port != default_port or rng.chance(0.5) { text.add(":{link.port}") }
  if link.path.is_empty() and rng.chance(0.5) { text.add("/") }
  for word in link.path {
    text.add(pick(edit rng, ["/", "/", "/./", "/x/../", "/%2E/"]))
    text.add(with_any_escapes(word, edit rng))
  }

  if link.query != "" { text.add("?{with_any_escapes(link.query, edit rng)}") }
  if link.fragment != "" { text.add("#{with_any_escapes(link.fragment, edit rng)}") }
  text
}

fn is_posted(edit state: State, member: Str, text: Str) -> Bool {
  reference = Reference.of(text) else panic("{text} is refused")
  new = NewPicture { reference, caption: "At dawn" }
  _ = add_picture(edit state, member, member, new, Moment.epoch()) catch error.Error {
    code: "already_posted",
    ..,
  } {
    return false
  }

  true
}

test "a URL is refused just if it's been posted, however either was spelled" (seed: u64) {
  var rng = random.new(seed), state = State {}
  var first = Link {
    is_secure: true,
    host: "example.com",
    port: 443,
    path: [],
    query: "",
    fragment: "",
  }

  for _ in 0..6 { vary(edit first, edit rng) }
  var second = copy first
  vary(edit second, edit rng)

  expect is_posted(edit state, "ann", spell(first, edit rng))
  expect is_posted(edit state, "bo", spell(second, edit rng)) == (second != first)
}

test "paths and ids that may differ are kept apart" {
  references = ["a", "A", "/a", "../a", "//a", "/.//a", "a/", "a?", "a#", "a?%", "a?%4", "a?%é"]
  expect Set.of(references.map(reference => address_of(reference))).size == references.size
}

test "any text has an address" (text: Text) { _ = address_of(text) }

test "another spelling of a picture is refused, in a post or a correction" with scenarios {
  (first, second) = each(
    ("https://example.com/heron_(1).jpg", "https://example.com/heron_%281%29.jpg"),
    ("heron@2x.jpg", "heron%402x.jpg"),
    ("heron%5b1%5d.jpg", "heron[1].jpg"),
    ("h?n=ann's", "h?n=ann%27s"),
    ("https://example.com/h.jpg?w=100%", "https://example.com/h.jpg?w=100%25"),
    ("photos/heron.jpg", "./photos/heron.jpg"),
    ("photos/heron.jpg", "photos/x/../heron.jpg"),
    ("../h.jpg", "x/../../h.jpg"),
  )

  with_server(() => {
    (ann, di) = (sign_up("ann"), sign_up("di"))
    expect try_post(ann, first).text_at("reference") == first
    expect is_refused(try_post(di, second), "already_posted")
    expect is_refused(try_correct(di, post(di, "other.jpg"), second), "already_posted")
  })
}

test "references that only look alike are two pictures" with scenarios {
  (first, second) = each(
    ("a/b.jpg", "a%2Fb.jpg"),
    ("h?1", "h%3F1"),
    ("h?a=1&b=2", "h?a=1%26b=2"),
    ("h?a=x+y", "h?a=x%2By"),
    ("h%281.jpg", "h%25281.jpg"),
    ("h.jpg", "../h.jpg"),
    ("h.jpg", "/h.jpg"),
  )

  with_server(() => {
    expect try_post(sign_up("ann"), first).status() == 201
    expect try_post(sign_up("di"), second).status() == 201
  })
}
