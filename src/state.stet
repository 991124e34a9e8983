// The stored data, and the rules that every change to it has to follow.
import unicode
import url
import server/saved_state { Tx }
import server/store

pub type Caption = Text
  where not unicode.trim(it).is_empty() and it.char_count() <= 500, "must be 1 to 500 characters"

pub type Reference = Text
  where is_reference(it), "must be an http or https URL, a path or an id, of up to 2,000 bytes"

// A reviewer's browser will follow a reference, so schemes such as javascript: are refused.
fn is_reference(text: Str) -> Bool {
  if text.is_empty() or text.size > 2_000 { return false }
  parts = url.parse(text) else return false
  scheme = parts.normalized_scheme() else return true
  scheme == "http" or scheme == "https"
}

pub data Picture {
  photographer: Text,
  reference: Reference,
  caption: Caption,
  posted_at: Moment,
  is_open: Bool = true,  // Only an open picture is dealt.
}

pub data PictureIndexes {
  photographer: store.Index<Text>,
  open_by: store.Index<Text>,
  reference: store.Index<Text>,
}

pub PictureIndexes is store.Indexes<Text, Picture> {
  fn add_keys(edit self, _id: Text, picture: Picture) {
    @photographer.add(picture.photographer)
    if picture.is_open { @open_by.add(picture.photographer) }

    // A second copy would let a reviewer be dealt the same picture twice, or their own.
    @reference.add_unique(picture.reference)
  }
}

pub type State {
  pub pictures: store.Table<Text, Picture, store.InMemory, PictureIndexes> = store.Table(),
}

pub State is store.Tables

pub const database = saved_state.Database<State>.new()

pub State is saved_state.Stored {
  keeps_members = true

  // These are proved for every route and job, including any that's added later.
  fn rules(before: State, after: State, edit tx: Tx) {
    State { pictures } = after  // A new table won't compile until it's listed here.

    pictures_stay = pictures.all_changes(before.pictures, (_, was, now) => match (was, now) {
      (_, none) => false
      (none, some(new)) => new.photographer == tx.user_id
      (some(a), some(b)) => a.photographer == b.photographer and a.reference == b.reference
    })

    kept_pictures_stay =
      tx.keeps_rule("a picture stays with the member who posted it", pictures_stay)
    proved require kept_pictures_stay

    own_choice = pictures.all_changes(before.pictures, (_, was, now) => match (was, now) {
      (some(a), some(b)) =>
        a.photographer == tx.user_id or (a.is_open == b.is_open and a.caption == b.caption)
      else => true
    })

    kept_own_choice = tx.keeps_rule("only its photographer edits a picture", own_choice)
    proved require kept_own_choice
  }
}
