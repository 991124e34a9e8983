// The few pictures that each reviewer has been asked to critique.
import json { Json }
import server/http { Request, Response, SignedIn }
import server/verbs { Verbs }
import ./dealing
import ./state { database, Deal, hand_size, State }

pub fn add_routes(edit router: http.Router<Text>) {
  router.read("GET /hand", show)
  router.write("POST /hand", draw)
}

// A reviewer isn't told whose picture it is, so that a name can't sway them.
data Card is Json { picture: Text, reference: Text, caption: Text }
data Hand is Json { cards: List<Card> }

fn hand_of(state: State, reviewer: Str) -> Hand {
  cards = state.deals.all_with_key(it => it.in_hand, reviewer).values().map(deal => {
    picture = state.picture(deal.picture)
    Card { picture: deal.picture, reference: picture.reference, caption: picture.caption }
  })

  Hand { cards }
}

fn show(caller: SignedIn<Text>, request: Request) -> Hand {
  database.read(request, state => hand_of(state, caller.id))
}

fn draw(caller: SignedIn<Text>, request: Request) -> Response {
  database.write(request, caller, (state, tx) => {
    fill_hand(edit state, tx.user_id, tx.now)
    http.json_of(200, hand_of(state, tx.user_id))
  })
}

pub fn fill_hand(edit state: State, reviewer: Str, now: Moment) {
  while state.deals.count_by(it => it.in_hand, reviewer) < hand_size {
    id = dealing.next_picture(state, reviewer) else return
    var picture = state.picture(id)
    state.deals.insert((reviewer, id), Deal {
      reviewer,
      picture: id,
      photographer: picture.photographer,
      dealt_at: now,
    })

    picture.pending += 1
    state.pictures.put(id, picture)
  }
}
