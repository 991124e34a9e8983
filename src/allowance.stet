// The pictures that a member has posted lately, whether they're open or closed.
import ./state { Picture, State }
import ./tally { list_has_size_of, once_each }

pub spec fn posts_after(state: State, member: Str, since: Moment) -> SpecMap<Text, Picture> {
  state.pictures.contents().filter((_, picture) => is_post_after(picture, member, since))
}

spec fn is_post_after(picture: Picture, member: Str, since: Moment) -> Bool {
  picture.photographer == member and picture.posted_at > since
}

pub fn ids_after(state: State, member: Str, since: Moment) -> List<Text> {
  claim result.all_distinct(id => id) and result.size == posts_after(state, member, since).size()
  claim every id: Text { result.has(id) == posts_after(state, member, since).has(id) }

  ids = once_each(indexed_after(state, member, since))
  proof list_has_size_of(posts_after(state, member, since), ids)
  ids
}

fn indexed_after(state: State, member: Str, since: Moment) -> List<Text> {
  claim every id: Text {
    result.has(id)
      == (state.pictures.row(id) is some(picture) and is_post_after(picture, member, since))
  }

  ids = state.pictures.all_by(it => it.posted).under(member).after((member, since)).keys()
  prove every id in ids {
    state.pictures.row(id) is some(picture) and is_post_after(picture, member, since)
  }

  prove every id: Text {
    if state.pictures.row(id) is some(picture) and is_post_after(picture, member, since) {
      ids.has(id)
    }
  } by {
    if state.pictures.row(id) is some(picture) {
      prove state.pictures
        .rows_with(it => it.posted, (picture.photographer, picture.posted_at))
        .has(id)
    }
  }

  ids
}
