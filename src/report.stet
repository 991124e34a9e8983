// The hosts' report of how evenly attention was spread.
import json { Json }
import server/http { Request, Staff }
import server/verbs { Verbs }
import ./spread { Spread }
import ./state { database, State }

pub fn add_routes(edit router: http.Router<Text>) { router.read("GET /report", show) }

const newcomer_pictures = 3  // A member is a newcomer for this many pictures.

data Deals {
  finished: Int = 0,
  pending: Int = 0,
  ignored: Int = 0,
  struck: Int = 0,
  withdrawn: Int = 0,
}

// Each Spread is of finished critiques.
data Report is Json {
  deals: Deals,
  pictures: Spread,
  newcomers_pictures: Spread,
  regulars_pictures: Spread,
  photographers: Spread,
}

type Days = Int where 1 <= it <= 36_500
data Period is http.Query { days: Days? }

fn show(_: Staff<Text>, request: Request, period: Period) -> Report {
  since = period.days.map(days => Clock.now() - 24h * days)
  database.read(request, state => report(state, since))
}

// Covers the pictures that were posted from `since` on, or else all of them.
fn report(state: State, since: Moment?) -> Report {
  var deals = Deals {}, newcomers = List<Int>(), regulars = List<Int>()
  var posted_by = Map<Text, Int>(), received_by = Map<Text, Int>()
  for row in state.pictures.all() {  // oldest first
    picture = row.value()
    edit posted = posted_by.get_or_insert(picture.photographer, 0)
    posted += 1
    if since is some(start) and picture.posted_at < start { continue }

    edit group = if posted <= newcomer_pictures { newcomers } else { regulars }
    group.push(picture.finished)
    received_by.get_or_insert(picture.photographer, 0) += picture.finished
    deals.finished += picture.finished
    deals.pending += picture.pending
    deals.ignored += state.deals.count_by(it => it.ignored, row.key())
    deals.struck += state.critiques.count_by(it => it.struck_on, row.key())
    deals.withdrawn += state.deals.count_by(it => it.withdrawn, row.key())
  }

  Report {
    deals,
    pictures: spread.of(newcomers + regulars),
    newcomers_pictures: spread.of(newcomers),
    regulars_pictures: spread.of(regulars),
    photographers: spread.of(received_by.values()),
  }
}
