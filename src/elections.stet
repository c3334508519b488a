// A holder's election is their latest choice. They can replace it until the deadline.
import error
import json { Json }
import sql { Row }
import server/db { Tx }
import server/db_group
import server/http
import server/rate
import server/row_ids { Id }
import server/verbs { Verbs }
import ./access { Holder, Holdings }
import ./issues { Issue }
import ./rights { Bid, Choice, Count, Outcome }

pub fn add_routes(edit router: http.Router<Text>) {
  router.change("PUT /issues/:id/choice", save_choice)
}

// Each idempotency key is stored for a day. A choice without one only replaces the last, so it has
// no limit, and nobody is ever kept from choosing.
const keyed_choices = rate.Rate { name: "keyed_choices", n: 100, per: 1h, burst: 100 }

// A holder who is within that limit.
check Chooser { holder: Holder }

Chooser is verbs.Caller<Text> {
  checks = []

  fn enter(by: Holder, request: http.Request) {
    if request.header("idempotency-key") is not none { rate.enforce(keyed_choices, by.id) }
  }

  fn admit(take by: Holder, _given: (), edit _tx: Tx) -> Chooser { Chooser { holder: by } }
}

data Holding is Row { rights: Count }
data Election is Row { choice: Choice, chosen_at: Moment }

// The rows that are locked while one choice is saved.
data Stake { holding: Holding = Holding { rights: 0 }, election: Election? = none }

fn Stake.tables(edit self, edit tables: db_group.Tables) {
  tables.required_row("holding (member_id, issue_id)", edit @holding)
  tables.row("election (member_id, issue_id)", edit @election)
}

fn Stake.is_valid(self) -> Bool {
  election = @election else return true
  election.choice.fits(@holding.rights)
}

fn Stake.choose(edit self, choice: Choice, issue: Issue, now: Moment) -> Outcome {
  spec bought = choice.exercise / issue.rights_per_new_share
  claim succeeds
    == (now < issue.deadline
      and not issue.is_allotted
      and choice.exercise + choice.sell <= @holding.rights
      and (issue.extra_limit_percent is not some(percent)
        or choice.extra_shares * 100 <= bought * percent)
      and (choice.bid is not some(bid)
        or (issue.min_right_price is some(minimum)
          and choice.sell == 0
          and bid.value.price >= minimum)))

  // Under a limit, nobody can ask for the pool without buying a share.
  claim if succeeds and issue.extra_limit_percent is not none and choice.extra_shares > 0 {
    choice.exercise >= issue.rights_per_new_share
  }

  claim if fails { identical(self, old self) }
  claim @holding == old @holding
  claim if succeeds {
    @election == some(Election { choice, chosen_at: now })
      and result == choice.outcome(@holding.rights, issue.rights_per_new_share)
  }

  issue.check_open(now)
  if not choice.fits(@holding.rights) {
    fail error.conflict("That's more rights than you have.", code: "too_few_rights")
  }

  if issue.most_extra_shares(choice.exercise) is some(most) and choice.extra_shares > most {
    fail error.conflict(
      "The most extra shares that you may apply for with that exercise is {most}.",
      code: "extra_over_limit",
    )
  }

  check_bid(choice, issue)
  @election = Election { choice, chosen_at: now }
  choice.outcome(@holding.rights, issue.rights_per_new_share)
}

fn check_bid(choice: Choice, issue: Issue) {
  bid = choice.bid else return
  minimum =
    issue.min_right_price else fail error.conflict("This issue has no auction.", code: "no_auction")
  if choice.sell > 0 {
    fail error.conflict("You can't both sell rights and bid for them.", code: "sells_and_bids")
  }

  if bid.value.price < minimum {
    fail error.conflict("That's under this issue's minimum price for a right.", code: "bid_too_low")
  }
}

// No count has a default, or applying for extra shares alone would undo an earlier exercise.
data NewChoice is Json { exercise: Count, sell: Count, extra_shares: Count, bid: json.AsText<Bid>? }

// The holding isn't shown. It's here so that a repeat gets no receipt once that's been struck out.
data Receipt { holding: Id<Holdings>?, choice: Choice, chosen_at: Moment, outcome: Outcome }
Receipt is Json { skip holding }
Receipt is row_ids.Searchable  // Without this line, the search would skip the holding too.

data IssueNow is Row { issue: Issue, now: Moment }

// A choice's locks don't hold up an extension, so the deadline is read along with the time.
fn read_issue(holder: Holder, edit tx: Tx, id: Int) -> IssueNow {
  error.found(tx.one<IssueNow>("""
    select *, clock_timestamp() as now from {access.own_issues(holder)} where id = {id}
    """))
}

fn save_choice(chooser: Chooser, edit tx: Tx, id: Int, new: NewChoice) -> Receipt {
  holder = chooser.holder

  // A late request is refused before it takes a lock, so that it can't hold up the allotment.
  on_arrival = read_issue(holder, edit tx, id)
  on_arrival.issue.check_open(on_arrival.now)

  // Holders share this lock, and the allotment waits for it, so it sees every accepted choice.
  _ = error.found(
    tx.one<Int>("select id from {access.own_issues_to_lock(holder)} where id = {id} for key share")
  )

  // A holder's choices take turns before they read the time, so the latest receipt is what stands.
  holding = error.found(tx.one<Id<Holdings>>("""
    select id from {access.own_holdings_to_lock(holder)} where issue_id = {id} for no key update
    """))

  IssueNow { issue, now } = read_issue(holder, edit tx, id)
  choice = Choice {
    exercise: new.exercise,
    sell: new.sell,
    extra_shares: new.extra_shares,
    bid: new.bid,
  }

  key = access.own_stake(holder, id)
  (outcome, _) = db_group.update(edit tx, key, Stake {}, Stake.tables, Stake.is_valid, stake => {
    stake.choose(choice, issue, now)
  })

  Receipt { holding, choice, chosen_at: now, outcome }
}
