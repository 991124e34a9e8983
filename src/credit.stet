// Earning and spending credit.
//
// A credit starts in its owner's balance. They put it on one of their pictures, where
// it's *waiting*. A first hearing is free, but the credit goes with the picture's next deal after
// that, and is *held*. It's *spent* if the critique arrives, unless a host then strikes that. By
// every other road, it goes back to the balance.
import error
import json { Json }
import server/http { Request, Response, SignedIn }
import server/jobs
import server/verbs { Verbs }
import ./access
import ./state { Credit, database, max_credit, State, time_to_wait, Wallet }

pub fn add_routes(edit router: http.Router<Text>) {
  router.read("GET /credit", show)
  router.write("POST /pictures/:id/credit", add)
  router.background(
    () => jobs.when_due(
      database,
      state => state.pictures.times(it => it.credit_ends),
      (state, _, id) => return_waiting(edit state, id),
    )
  )
}

pub data Statement is Json { balance: Int, waiting: Int, held: Int, spent: Int, earned: Int }

fn statement(wallet: Wallet) -> Statement {
  Wallet { earned, waiting, held, spent } = wallet
  Statement { balance: wallet.balance(), waiting, held, spent, earned }
}

fn show(caller: SignedIn<Text>, request: Request) -> Statement {
  database.read(request, state => statement(state.wallet(caller.id)))
}

pub type Amount = Int where 1 <= it <= max_credit
data Spending is Json { amount: Amount }

fn add(caller: SignedIn<Text>, request: Request, id: Str, body: Spending) -> Response {
  database.write(request, caller, (state, tx) => {
    http.json_of(200, put_on_picture(edit state, tx.user_id, id, body.amount, tx.now))
  })
}

pub fn put_on_picture(
  edit state: State,
  member: Str,
  id: Str,
  amount: Amount,
  now: Moment,
) -> Statement {
  // A member can always spend what they have, and is charged just what the picture gains.
  claim succeeds
    == ((old state).pictures.row(id) is some(own)
      and own.photographer == member
      and own.is_open
      and own.credit + amount <= 3
      and amount <= (old state).balance_of(member))
  claim if succeeds and (old state).pictures.row(id) is some(was) {
    state.pictures.row(id) is some(funded)
      and funded.credit == was.credit + amount
      and state.balance_of(member) == (old state).balance_of(member) - amount
  }

  var picture = access.own_picture(state, member, id), wallet = state.wallet(member)
  access.check_not_removed(picture)
  if not picture.is_open {
    fail error.conflict("Reopen the picture first.", code: "closed")
  }

  picture.credit = Credit.of(picture.credit + amount) else fail error.conflict(
    "A picture holds at most {max_credit} credits.",
    code: "too_much_credit",
  )
  if amount > wallet.balance() {
    fail error.conflict("You don't have that much credit.", code: "not_enough_credit")
  }

  picture.credit_ends_at = now + time_to_wait
  wallet.waiting += amount
  state.pictures.put(id, picture)
  state.wallets.put(member, wallet)
  statement(wallet)
}

// Gives back all of the credit that's waiting on a picture.
pub fn return_waiting(edit state: State, id: Str) {
  claim if (old state).pictures.row(id) is some(was) {
    state.pictures.row(id)?.credit == some(0)
      and state.balance_of(was.photographer)
        == (old state).balance_of(was.photographer) + was.credit
  }

  var picture = state.picture(id)
  if picture.credit == 0 { return }
  state.edit_wallet(picture.photographer, wallet => { wallet.waiting -= picture.credit })
  picture.credit = 0
  picture.credit_ends_at = none
  state.pictures.put(id, picture)
}
