// A rights issue and its terms, which the registrar sets once. Only its deadline may then move.
import error
import json { Json }
import sql { Row }
import server/db { Page, Tx }
import server/http { Created, MaybeStaff }
import server/row
import server/row_ids { Id }
import server/verbs { Verbs }
import ./access { Issues, Registrar }
import ./deadlines
import ./money { Money, Price }
import ./names { Name }
import ./paging { Paging }
import ./rights { Count, PositiveCount, Ratio, max_count }

pub fn add_routes(edit router: http.Router<Text>) {
  router.change("POST /issues", add_issue)
  router.read("GET /issues", list_issues)
  router.read("GET /issues/:id", show_issue)
}

type Currency = Text
  where it.size == 3 and it.bytes.all(letter => letter is 'A'..='Z'),
    "must be three capital letters, such as GBP"

// A percentage of the shares that a choice's own exercise buys.
type ExtraLimit = Int where 0 <= it <= 10_000

data NewIssue is Json, Row {
  company: Name,
  shares_offered: PositiveCount,
  rights_per_held_share: PositiveCount = 1,
  rights_per_new_share: Ratio,
  price: Price,
  currency: Currency,
  extra_limit_percent: ExtraLimit?,
  min_right_price: Price?,
  deadline: Moment,
}

pub data Issue is Json, Row {
  id: Id<Issues>,
  company: Text,
  shares_offered: PositiveCount,
  rights_per_held_share: PositiveCount,
  rights_per_new_share: Ratio,
  price: Money,
  currency: Text,
  extra_limit_percent: ExtraLimit?,
  min_right_price: Price?,
  deadline: Moment,
  original_deadline: Moment?,  // It's none until the issue is extended.
  is_allotted: Bool,
}

// Returns none if that's more rights than can be counted.
pub fn Issue.rights_for(self, shares_held: Count) -> Count? {
  spec rights = shares_held * @rights_per_held_share
  claim (result is not none) == (rights <= max_count)
  claim if result is some(counted) { counted == rights }

  Count.of(try shares_held.checked_mul(@rights_per_held_share))
}

// The most extra shares that may be applied for along with this exercise, if there's a limit.
pub fn Issue.most_extra_shares(self, exercise: Count) -> Int? {
  spec bought = exercise / @rights_per_new_share
  claim never panics
  claim (result is none) == (@extra_limit_percent is none)
  claim if result is some(most) and @extra_limit_percent is some(percent) {
    most * 100 <= bought * percent < (most + 1) * 100
  }

  exercise / @rights_per_new_share * (try @extra_limit_percent) / 100
}

pub fn Issue.has_auction(self) -> Bool { @min_right_price is not none }

// The deadline itself is already too late. An issue that is allotted stays closed, even if the
// clock is then set back.
pub fn Issue.is_open(self, now: Moment) -> Bool { now < @deadline and not @is_allotted }

pub fn Issue.check_open(self, now: Moment) {
  if not @is_open(now) { fail deadlines.closed() }
}

fn add_issue(registrar: Registrar, edit tx: Tx, new: NewIssue) -> Created<Issue> {
  deadlines.check_in_future(new.deadline, deadlines.time_now(edit tx))
  Created(row.required(tx.execute_one<Issue>("""
    insert into {access.all_issues(registrar)}
      (company, shares_offered, rights_per_held_share, rights_per_new_share, price, currency,
        extra_limit_percent, min_right_price, deadline, allot_at)
    values ({new.company}, {new.shares_offered}, {new.rights_per_held_share},
      {new.rights_per_new_share}, {new.price}, {new.currency}, {new.extra_limit_percent},
      {new.min_right_price}, {new.deadline}, {new.deadline})
    returning *
    """)))
}

fn list_issues(user: MaybeStaff<Text>, paging: Paging) -> Page<Issue> {
  db.page<Issue>(access.visible_issues(user), "id", paging.page())
}

fn show_issue(user: MaybeStaff<Text>, id: Int) -> Issue {
  error.found(db.find<Issue>(access.visible_issues(user), id))
}
