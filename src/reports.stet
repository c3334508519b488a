// Mails the registrar the final allocation, with a row for each holder in a CSV file.
import csv
import json { Json }
import smtp
import server/db { Tx }
import server/jobs
import server/jobs_sql
import server/row
import ./access
import ./allotment { Totals }
import ./appointment
import ./holdings { FinalPosition }
import ./issues { Issue }
import ./mailer
import ./money { Amount }
import ./wording

// A long register is sent in several mails, so that none is too large for a relay.
const holders_per_part = 5000

data Part { issue_id: Int, number: Int, out_of: Int }
Part is Json { is_saved = true }

type Reports {}

Reports is jobs_sql.Queue<Text> {
  name = "reports"
  Value = Part
}

// An issue with no holders is still reported.
fn parts_needed(holder_count: Size) -> Int { max(holder_count.ceil_div(holders_per_part), 1) }

// The part's places on the register, which count from 0 in the order that holders were entered.
data Span { offset: Int, limit: Int }

fn Part.span(self) -> Span {
  Span { offset: (@number - 1) * holders_per_part, limit: holders_per_part }
}

spec fn covers(span: Span, place: Int) -> Bool { span.offset <= place < span.offset + span.limit }

fn parts(issue_id: Int, holder_count: Size) -> List<Part> {
  claim every at, part in result {
    part == Part { issue_id, number: at + 1, out_of: result.size }
  }

  // There's always a first part, and no later one is empty.
  claim result.size >= 1
  claim every at in 1..result.size { result[at].span().offset < holder_count }

  // Each holder is in exactly one part.
  claim every place in 0..holder_count { covers(result[place / holders_per_part].span(), place) }
  claim every place in 0..holder_count, first in 0..result.size, second in 0..first {
    not (covers(result[first].span(), place) and covers(result[second].span(), place))
  }

  out_of = parts_needed(holder_count)
  List.filled_by(out_of, at => Part { issue_id, number: at + 1, out_of })
}

pub fn queue(edit tx: Tx, issue_id: Int, holder_count: Size) {
  for part in parts(issue_id, holder_count) { Reports {}.add(edit tx, "{issue_id}", part) }
}

// Runs until the server stops.
pub fn run(sender: smtp.Address) {
  Reports {}.run_calls(
    :one_peer,
    (_: Text, job: jobs.Job<Part>) => send(sender, job),
    mailer.retries,
  )
}

fn send(sender: smtp.Address, job: jobs.Job<Part>) {
  Part { issue_id, number, out_of } = job.value
  (issue, totals, positions) = db.snapshot(tx => read_part(edit tx, job.value))
  file = smtp.Attachment {
    name: "allocation-{issue_id}-part-{number}.csv",
    media_type: "text/csv",
    bytes: spreadsheet(issue, positions).into_bytes(),
  }

  subject = "Final allocation of the {issue.company} rights issue, part {number} of {out_of}"

  // Each try asks again, and as late as it can.
  registrar = appointment.present_address()
  mailer.send(job.idempotency_key, sender, registrar, subject, summary(issue, totals), [file])
}

fn read_part(edit tx: Tx, part: Part) -> (Issue, Totals, List<FinalPosition>) {
  tables = access.for_job()
  issue = row.required(tx.find<Issue>(tables.issues, part.issue_id))
  totals = row.required(tx.one<Totals>(holdings.totals_of(tables.allocations.read_only(), issue)))
  span = part.span()
  positions = tx.all<FinalPosition>("""
    select * from {holdings.final_positions(tables.register, issue)} listed
    order by id offset {span.offset} limit {span.limit}
    """)

  (issue, totals, positions)
}

fn summary(issue: Issue, totals: Totals) -> Text {
  var for_sale = "Rights marked for sale: {totals.rights_for_sale}"
  if not issue.has_auction() {
    kept = totals.rights_for_sale / issue.rights_per_new_share
    for_sale.add("\nShares kept for their buyers: {kept}")
  }

  """
    The {issue.company} rights issue closed at {issue.deadline}. These totals are for the whole issue.

    Shares offered: {issue.shares_offered}, at {wording.price(issue, issue.price)} each
    Shares allotted: {totals.shares_from_rights + totals.shares_bought + totals.extra_shares_allotted}
    Shares from exercised rights: {totals.shares_from_rights}
    Shares bought: {totals.shares_bought}

    Extra shares available: {totals.extra_shares_available}
    Extra shares applied for: {totals.extra_shares_applied_for}
    Extra shares allotted: {totals.extra_shares_allotted}

    {for_sale}
    Rights sold: {totals.rights_sold}
    Price of a right: {wording.right_price(issue, totals.right_price)}
    Sale proceeds: {wording.amount(issue, totals.sale_proceeds)}

    Amount due: {wording.amount(issue, totals.amount_due)}
    """
}

data Line is csv.Csv {
  holder_id: Int,
  name: Text,
  email: Text,
  rights: Int,
  rights_exercised: Int,
  rights_left_over: Int,
  rights_for_sale: Int,
  rights_lapsed: Int,
  shares_from_rights: Int,
  extra_shares_applied_for: Int,
  extra_shares_allotted: Int,
  shares_allotted: Int,
  shares_bought: Int,
  rights_sold: Int,
  rights_cost: Amount,
  sale_proceeds: Amount,
  amount_due: Amount,
}

fn line_for(issue: Issue, final: FinalPosition) -> Line {
  // The registrar is given the figures that were saved, and no others.
  claim result.shares_from_rights == final.allotment.shares_from_rights
  claim result.extra_shares_allotted == final.allotment.extra_shares_allotted
  claim result.shares_bought == final.allotment.shares_bought
  claim result.rights_sold == final.allotment.rights_sold
  claim result.rights_cost == final.allotment.rights_cost
  claim result.sale_proceeds == final.allotment.sale_proceeds
  claim result.amount_due == final.allotment.amount_due
  claim result.shares_allotted
    == result.shares_from_rights + result.shares_bought + result.extra_shares_allotted

  // The row is this holder's, and has the choice that they made.
  claim result.holder_id == final.position.id and result.rights == final.position.rights
  claim result.rights_exercised == final.position.choice.exercise
  claim result.rights_for_sale == final.position.choice.sell
  claim result.extra_shares_applied_for == final.position.choice.extra_shares

  // Each of the holder's rights is accounted for.
  claim final.position.rights
    == result.rights_exercised + result.rights_for_sale + result.rights_lapsed
  claim result.rights_left_over == final.position.choice.exercise % issue.rights_per_new_share

  position = final.position
  allotted = final.allotment
  outcome = position.outcome(issue)
  Line {
    holder_id: position.id,
    name: position.name,
    email: position.email,
    rights: position.rights,
    rights_exercised: position.choice.exercise,
    rights_left_over: outcome.rights_left_over,
    rights_for_sale: position.choice.sell,
    rights_lapsed: outcome.rights_lapsed,
    shares_from_rights: allotted.shares_from_rights,
    extra_shares_applied_for: position.choice.extra_shares,
    extra_shares_allotted: allotted.extra_shares_allotted,
    shares_allotted: allotted.shares(),
    shares_bought: allotted.shares_bought,
    rights_sold: allotted.rights_sold,
    rights_cost: allotted.rights_cost,
    sale_proceeds: allotted.sale_proceeds,
    amount_due: allotted.amount_due,
  }
}

fn spreadsheet(issue: Issue, positions: [FinalPosition]) -> Text {
  // Only the name and the address are words. Unlisted, an amount would be too, and get a ' in
  // front.
  columns: List<csv.ColumnFormat> = [:general, :words, :words]
  var writer = csv.Writer.for_people(',', columns + List.filled(14, csv.ColumnFormat.general))
  writer.write_header<Line>()
  for final in positions {
    writer.write_record(line_for(issue, final)) catch _ {
      panic("a line has only numbers and text, under its own header")
    }
  }

  writer.take_text()
}
