// How a reference is read, and when two of them name the same picture.
import url
import ./state { Reference }

// A reference that isn't valid as it's written, such as `héron 2.jpg`, is escaped as a browser
// would.
pub fn read(text: Str) -> Reference? { Reference.of(text) else Reference.of(try url.repair(text)) }

// Gives every spelling of a URL the same text, by RFC 3986 section 6.2. The fragment counts, since
// a gallery may tell its pictures apart by it.
pub fn address_of(reference: Str) -> Text {
  claim result == spec_address(reference)

  standardize(reference) else reference
}

// The same for claims. It's opaque, to keep the reading of URLs out of their proofs.
pub spec fn spec_address(reference: Str) -> Text {
  opaque
  standardize(reference) else reference
}

// This is never none. A proof takes an optional to be none if its call doesn't return.
fn standardize(reference: Str) -> Text? {
  escaped = with_standard_escapes(url.repair(reference) else reference)
  some(with_standard_parts(escaped) else escaped)
}

// Escapes are in capitals, and there's none for a letter, a digit or any of `- . _ ~`.
fn with_standard_escapes(text: Str) -> Text {
  var standard = ""
  for at, piece in text.split('%').list() {
    if at == 0 {
      standard.add(piece)
    } else if "%{piece.first_bytes(2)}".bytes.percent_decode() is some(byte) {
      standard.add(byte.percent_encode() + piece[2..])
    } else {
      standard.add("%{piece}")
    }
  }

  standard
}

// Returns none if that would change what it means, as it would for `/.//a`.
fn with_standard_parts(text: Str) -> Text? {
  parts = try url.parse(text)
  port = match (parts.normalized_scheme() else "", parts.port) {
    ("http", some(80)) | ("https", some(443)) => none
    else => parts.port
  }

  var path = copy parts.path
  if path.is_empty() and parts.raw_host is not none { path = "/" }
  if path.starts_with("/") { path = url.remove_dot_segments(path) }
  url.Parts { ..parts, port, path }.text()  // This puts the scheme and the host in lowercase.
}
