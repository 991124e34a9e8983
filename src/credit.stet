// Earning credit.
import json { Json }
import server/http { Request, SignedIn }
import server/verbs { Verbs }
import ./state { database, State }

pub fn add_routes(edit router: http.Router<Text>) { router.read("GET /credit", show) }

data Statement is Json { earned: Int }

fn show(caller: SignedIn<Text>, request: Request) -> Statement {
  database.read(request, state => Statement { earned: state.wallet(caller.id).earned })
}

pub fn earn(edit state: State, member: Str) {
  var wallet = state.wallet(member)
  wallet.earned += 1
  state.wallets.put(member, wallet)
}
