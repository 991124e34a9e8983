// Which references are valid, how one is read, and when two of them name the same picture.
import codec
import sha256
import url

pub type Reference = Text
  where is_reference(it), "must be an http or https URL, a path or an id, of up to 2,000 bytes"

// A reviewer's browser will follow a reference, so schemes such as javascript: are refused.
fn is_reference(text: Str) -> Bool {
  if text.is_empty() or text.size > 2_000 { return false }
  parts = url.parse(text) else return false
  scheme = parts.normalized_scheme() else return true
  scheme == "http" or scheme == "https"
}

// A reference that isn't valid as it's written, such as `héron 2.jpg`, is escaped as a browser
// would.
pub fn read(text: Str) -> Reference? { Reference.of(text) else Reference.of(try url.repair(text)) }

// A digest that's the same for every spelling of a reference, by the rule in README.md. A
// correction saves one for each member who has had the picture, which is why it's short. Those
// can't be worked out again, so a change to the rule has to keep a way to match them.
pub type Fingerprint = Text

pub fn fingerprint_of(reference: Str) -> Fingerprint {
  claim result == spec_fingerprint(reference)

  standardize(reference) else reference
}

// The same for claims. It's opaque, to keep the reading of URLs out of their proofs.
pub spec fn spec_fingerprint(reference: Str) -> Fingerprint {
  opaque
  standardize(reference) else reference
}

// For the store's rules, whose proofs can't show that `fingerprint_of` has the memory to return.
pub spec fn has_fingerprint(reference: Str, fingerprint: Str) -> Bool {
  if fingerprint_of(reference) returns own { own == fingerprint }
}

// A proof takes an optional to be none if its call doesn't return. It also can't look inside a
// function that calls itself, which keeps the proofs about the store's indexes short.
fn standardize(reference: Str) -> Text? {
  // allow(may-not-terminate): what `url.repair` returns always parses.
  parts = url.parse(reference) else return standardize(try url.repair(reference))
  digest(try standard_text(parts))
}

pub fn digest(text: Str) -> Text { codec.hex(sha256.sha256(text)) }

// No part can have a space, so one keeps a path such as `/.//a` from being read as a host.
fn standard_text(parts: url.Parts) -> Text? {
  var text = "{try standard_site(parts)} {standard_path(parts)}"
  if parts.query is some(query) { text.add("?{with_standard_escapes(query)}") }

  // The fragment counts, since a gallery may tell its pictures apart by it.
  if parts.fragment is some(fragment) { text.add("#{with_standard_escapes(fragment)}") }
  text
}

// `text` puts the scheme and the host in lowercase.
fn standard_site(parts: url.Parts) -> Text? {
  port = match (parts.normalized_scheme() else "", parts.port) {
    ("http", some(80)) | ("https", some(443)) => none
    else => parts.port
  }

  userinfo = parts.userinfo.map(it => with_standard_escapes(it, apart: delimiters_in_userinfo))
  url.Parts { ..parts, userinfo, port, path: "", query: none, fragment: none }.text()
}

fn standard_path(parts: url.Parts) -> Text {
  path = with_standard_escapes(parts.path)
  if path.is_empty() {
    return if parts.raw_host is none { "" } else { "/" }
  }

  if path.starts_with("/") { url.remove_dot_segments(path) } else { resolve_relative(path) }
}

// `url.remove_dot_segments` would drop a `..` that climbs above the start.
fn resolve_relative(path: Str) -> Text {
  segments = path.split('/').list()
  var kept = List<Str>()
  for segment in segments {
    if segment == ".." and kept.last() is some(last) and last != ".." {
      _ = kept.pop()
    } else if segment != "." {
      kept.push(segment)
    }
  }

  if segments.last() is some("." | "..") { kept.push("") }  // It names a folder.
  "./{kept.join("/")}"
}

// These differ from their escapes. A `#` isn't listed, since `url.parse` has taken the first, and
// `read` may escape any other.
const delimiters = ascii_set("/?&=+")
const delimiters_in_userinfo = ascii_set("!$&'()*+,;=:")

const unreserved = ascii_set_where(c => c.is_letter() or c.is_digit() or "-._~".has(c))
const hex_digits = "0123456789ABCDEF"

// Reads each escape once, and then escapes everything but `unreserved` and the bare delimiters.
fn with_standard_escapes(part: Str, apart: AsciiSet = delimiters) -> Text {
  var standard = "", at = 0
  while at < part.size {
    escaped = escape_at(part, at)
    byte = escaped else part[at]
    if unreserved.has(byte) or (escaped is none and apart.has(byte)) {
      standard.push(byte)
    } else {
      for c in ['%', hex_digits[byte >> 4], hex_digits[byte & 15]] { standard.push(c) }
    }

    at += if escaped is none { 1 } else { 3 }
  }

  standard
}

fn escape_at(text: Str, at: Int) -> u8? {
  if text[at] != '%' { return none }
  u8.of(try (try text.bytes.slice(at + 1, at + 3)).parse_digits(16))
}
