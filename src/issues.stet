// A rights issue and its terms, which the registrar sets once. Only its deadline may then move.
import error
import json { Json }
import sql { Row }
import server/db { Page, Tx }
import server/http { Created, MaybeStaff }
import server/owned
import server/row
import server/row_ids { Id }
import server/verbs { Verbs }
import ./access { Issues, Registrar }
import ./money { Amount, Money, Price }
import ./rights { Count, PositiveCount, Ratio, max_count }

pub fn add_routes(edit router: http.Router<Text>) {
  router.change("POST /issues", add_issue)
  router.read("GET /issues", list_issues)
  router.read("GET /issues/:id", show_issue)
}

// Names go into mail, so a line break or another control character isn't allowed.
pub type Name = Text where is_name(it), "must be 1 to 200 printable characters"

fn is_name(text: Str) -> Bool {
  not text.is_blank()
    and text.char_count() <= 200
    and not text.char_list().any(char => char < ' ' or char.is_unsafe_to_print())
}

type Currency = Text
  where it.size == 3 and it.bytes.all(letter => letter is 'A'..='Z'),
    "must be three capital letters, such as GBP"

// A percentage of the shares that a choice's own exercise buys.
type ExtraLimit = Int where 0 <= it <= 10_000

data NewIssue is Json, Row {
  company: Name,
  shares_offered: PositiveCount,
  rights_per_held_share: PositiveCount = 1,
  rights_per_new_share: Ratio,
  price: Price,
  currency: Currency,
  extra_limit_percent: ExtraLimit?,
  min_right_price: Price?,
  deadline: Moment,
}

pub data Issue is Json, Row {
  id: Id<Issues>,
  company: Text,
  shares_offered: PositiveCount,
  rights_per_held_share: PositiveCount,
  rights_per_new_share: Ratio,
  price: Money,
  currency: Text,
  extra_limit_percent: ExtraLimit?,
  min_right_price: Price?,
  deadline: Moment,
  original_deadline: Moment?,  // It's none until the issue is extended.
  is_allotted: Bool,
}

// Returns none if that's more rights than can be counted.
pub fn Issue.rights_for(self, shares_held: Count) -> Count? {
  spec rights = shares_held * @rights_per_held_share
  claim (result is not none) == (rights <= max_count)
  claim if result is some(counted) { counted == rights }

  Count.of(try shares_held.checked_mul(@rights_per_held_share))
}

// The most extra shares that may be applied for along with this exercise, if there's a limit.
pub fn Issue.most_extra_shares(self, exercise: Count) -> Int? {
  spec bought = exercise / @rights_per_new_share
  claim never panics
  claim (result is none) == (@extra_limit_percent is none)
  claim if result is some(most) and @extra_limit_percent is some(percent) {
    most * 100 <= bought * percent < (most + 1) * 100
  }

  exercise / @rights_per_new_share * (try @extra_limit_percent) / 100
}

pub fn Issue.has_auction(self) -> Bool { @min_right_price is not none }

pub fn Issue.price_text(self, price: Money) -> Text {
  "{price.text().without_trailing_zeros()} {@currency}"
}

pub fn Issue.right_price_text(self, right_price: Price?) -> Text {
  @price_text(right_price else return "none, since no rights were sold")
}

pub fn Issue.amount_text(self, amount: Amount) -> Text { "{amount} {@currency}" }

// The deadline itself is already too late. An issue that is allotted stays closed, even if the
// clock is then set back.
pub fn Issue.is_open(self, now: Moment) -> Bool { now < @deadline and not @is_allotted }

pub fn Issue.check_open(self, now: Moment) {
  if not @is_open(now) { fail closed() }
}

// The database's rules about the deadline have the same message.
fn closed() -> error.Error { error.conflict("The deadline has passed.", code: "closed") }

// A request that misses the deadline as it's being saved is refused by one of those rules, after
// its handler has returned. A rule can't have a code, so it gets one here.
pub fn error_reply(request: http.Request, failure: error.Error) -> http.Response {
  is_too_late = failure.status == 409 and failure.reason == closed().reason
  if is_too_late { http.json_errors(request, closed()) } else { http.json_errors(request, failure) }
}

pub type Paging = owned.Wanted<1000>

// Deadlines go by the database's clock, so that every copy of the server agrees. It's the time at
// this call, and not when the transaction began, which may have been before a wait for a lock.
pub fn time_now(edit tx: Tx) -> Moment { row.required(tx.one<Moment>("select clock_timestamp()")) }

pub fn check_new_deadline(deadline: Moment, now: Moment) {
  if deadline <= now {
    fail error.bad_request("The deadline must be in the future.")
  }
}

fn add_issue(registrar: Registrar, edit tx: Tx, new: NewIssue) -> Created<Issue> {
  check_new_deadline(new.deadline, time_now(edit tx))
  Created(row.required(tx.execute_one<Issue>("""
    insert into {access.all_issues(registrar)}
      (company, shares_offered, rights_per_held_share, rights_per_new_share, price, currency,
        extra_limit_percent, min_right_price, deadline, allot_at)
    values ({new.company}, {new.shares_offered}, {new.rights_per_held_share},
      {new.rights_per_new_share}, {new.price}, {new.currency}, {new.extra_limit_percent},
      {new.min_right_price}, {new.deadline}, {new.deadline})
    returning *
    """)))
}

fn list_issues(user: MaybeStaff<Text>, paging: Paging) -> Page<Issue> {
  db.page<Issue>(access.visible_issues(user), "id", paging.page())
}

fn show_issue(user: MaybeStaff<Text>, id: Int) -> Issue {
  error.found(db.find<Issue>(access.visible_issues(user), id))
}
