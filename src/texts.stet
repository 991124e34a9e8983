// What a member may write: a caption, a critique or the reason for a flag.
import unicode

pub type Caption = Text
  where not unicode.trim(it).is_empty() and it.char_count() <= 500, "must be 1 to 500 characters"

pub type Reason = Caption  // why something was flagged

// What's saved may be shorter than a new critique has to be.
pub type CritiqueText = Text
  where not unicode.trim(it).is_empty() and it.char_count() <= 4_000,
    "must be 1 to 4,000 characters"

// A text with 10 letters isn't blank, but the compiler can't see that. Saying so lets this be saved
// as a `CritiqueText` without a second check.
pub type NewCritiqueText = Text
  where letter_count(it) >= 10 and not unicode.trim(it).is_empty(),
    "must have at least 10 letters or digits",
    it.char_count() <= 4_000, "must be at most 4,000 characters"

// Counts the letters and digits, in any script.
pub fn letter_count(text: Str) -> Int {
  text.char_list()
    .count(c => (unicode.is_letter(c) or unicode.is_digit(c)) and not is_false_letter(c))
}

// Unicode calls some of these letters, but a reader wouldn't.
fn is_false_letter(c: Char) -> Bool {
  match c {
    '\u{13441}' | '\u{13442}' => true  // blank hieroglyphs
    '\u{ff9e}' | '\u{ff9f}' => true  // half-width marks, which combine with the kana before them
    '\u{2139}' => true  // the emoji for information
    else => unicode.is_default_ignorable(c)  // invisible, as the Hangul fillers are
  }
}
