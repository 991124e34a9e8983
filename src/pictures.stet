// A member's own pictures.
import error
import json { Json }
import server/http { Created, Reply, Request, Response, SignedIn }
import server/verbs { Verbs }
import ./state { Caption, database, Picture, Reference }

pub fn add_routes(edit router: http.Router<Text>) { router.write("POST /pictures", create) }

// What a picture's photographer sees of it.
data PictureView is Json { id: Text, reference: Text, caption: Text, posted_at: Moment }

fn view(id: Str, picture: Picture) -> PictureView {
  PictureView {
    id,
    reference: picture.reference,
    caption: picture.caption,
    posted_at: picture.posted_at,
  }
}

const max_pictures = 10_000  // for each member

data NewPicture is Json { reference: Reference, caption: Caption }

fn create(caller: SignedIn<Text>, request: Request, new: NewPicture) -> Response {
  database.write(request, caller, (state, tx) => {
    if state.pictures.find(it => it.reference, new.reference) is not none {
      fail error.conflict("That picture has already been posted.", code: "already_posted")
    }

    if state.pictures.count_by(it => it.photographer, tx.user_id) >= max_pictures {
      fail error.conflict("A member can post {max_pictures} pictures.", code: "too_many_pictures")
    }

    id = tx.new_id()
    picture = Picture {
      photographer: tx.user_id,
      reference: new.reference,
      caption: new.caption,
      posted_at: tx.now,
    }

    state.pictures.insert(id, picture)
    Created(view(id, picture)).respond()
  })
}
