import tasks
import time
import server/scenarios { Reply, TestClient, checkpoint, move_clock, set_peer, wait }
import server/test_db
import ./scenes {
  Terms, bid_for, choose, is_conflict, log_in, new_holder, new_issue, too_late, try_sql,
  with_server,
}

with scenarios

test "a holder exercises, sells and lapses, and can change their mind" {
  with_server(() => {
    registrar = log_in("registrar")
    issue = new_issue(registrar)
    (ann, bo) = (new_holder(registrar, issue, "ann", 40), new_holder(registrar, issue, "bo", 9))
    expect choose(ann, issue, exercise: 40).int_at("outcome.shares_from_rights") == 8

    outcome = `{"shares_from_rights":4,"rights_left_over":3,"rights_lapsed":10}`
    expect choose(ann, issue, exercise: 23, sell: 7, extra_shares: 2).json_at("outcome") == outcome
    expect ann.get("{issue}/holding").json_at("outcome") == outcome
    expect registrar.get("{issue}/holders").json_at("items.0.choice")
      == `{"exercise":23,"sell":7,"extra_shares":2}`

    expect bo.get("{issue}/holding").int_at("outcome.rights_lapsed") == 9
    expect bo.get("{issue}/holding").json_at("chosen_at") == "null"
  })
}

test "a choice that's refused leaves the last one standing" {
  with_server(() => {
    registrar = log_in("registrar")
    issue = new_issue(registrar)
    ann = new_holder(registrar, issue, "ann", 40)
    expect choose(ann, issue, exercise: 30, sell: 10).status() == 200
    expect choose(ann, issue, exercise: 30, sell: 11).status() == 409
    expect choose(ann, issue, exercise: 41, sell: -1).status() == 400
    expect ann.put("{issue}/choice", `{"extra_shares":1}`).status() == 400
    expect choose(ann, new_issue(registrar)).status() == 404
    expect choose(registrar, issue).status() == 404
    expect try_sql("update election set sell = 11") == "choice_fits_rights"
    expect ann.get("{issue}/holding").json_at("choice")
      == `{"exercise":30,"sell":10,"extra_shares":0}`
  })
}

test "no choice changes after the deadline, even by a statement that skips the routes" {
  with_server(() => {
    registrar = log_in("registrar")
    issue = new_issue(registrar)
    (ann, bo) = (new_holder(registrar, issue, "ann", 40), new_holder(registrar, issue, "bo", 9))
    expect choose(ann, issue, exercise: 5).status() == 200
    expect try_sql("update election set exercise = 10") == "saved"

    move_clock(3h)
    expect choose(ann, issue, exercise: 40).status() == 409
    expect choose(bo, issue, exercise: 5).status() == 409
    expect try_sql("update election set exercise = 15") == too_late
    expect try_sql("delete from election") == "election_is_kept_or_struck"
    expect try_sql("""
      insert into election select member_id, issue_id, 5, 0, 0, now() from holding where name = 'bo'
      """)
      == too_late

    expect ann.get("{issue}/holding").int_at("choice.exercise") == 10
  })
}

test "when a holder sends several choices at once, one of them stands whole" {
  with_server(() => {
    registrar = log_in("registrar")
    issue = new_issue(registrar)
    ann = new_holder(registrar, issue, "ann", 40)
    replies = tasks.map_index(4, i => choose(ann, issue, exercise: 10 * i, sell: 40 - 10 * i))
    expect replies.all(reply => reply.status() == 200)
    saved = ann.get("{issue}/holding").json_at("choice")
    expect replies.any(reply => reply.json_at("choice") == saved)
  })
}

// Sends a choice over a slow link to the database. After some round trips the link recovers, and a
// second choice is sent, which overtakes the one that's under way. Returns both receipts.
fn overtake(holder: TestClient, issue: Str, round_trips: Int) -> (Reply, Reply) {
  set_peer("sql", :slow(1s))
  tasks.all(
    () => choose(holder, issue, exercise: 10),
    () => {
      wait(1s * round_trips + 300ms)
      set_peer("sql", :ok)
      choose(holder, issue, exercise: 20)
    },
  )
}

fn chosen_at(receipt: Reply) -> Moment {
  time.parse(receipt.text_at("chosen_at")) else panic("it's a time")
}

test "of two choices that overlap, the one with the later receipt stands" {
  set_time_limit(2m)
  round_trips = each(0..=20)
  with_server(() => {
    registrar = log_in("registrar")
    issue = new_issue(registrar)
    ann = new_holder(registrar, issue, "ann", 40)
    (first, second) = overtake(ann, issue, round_trips)
    latest = if chosen_at(first) > chosen_at(second) { first } else { second }
    expect ann.get("{issue}/holding").json_at("choice") == latest.json_at("choice")

    // The last try is past the end of the first choice, so it was overtaken at each of its steps.
    if round_trips == 20 { expect chosen_at(first) + 2s < chosen_at(second) }
  })
}

fn choose_with_key(holder: TestClient, issue: Str, key: Int) -> Reply {
  choose(holder.with_header("idempotency-key", "key {key}"), issue, exercise: 5)
}

test "a holder can't fill the database with idempotency keys" {
  with_server(() => {
    registrar = log_in("registrar")
    issue = new_issue(registrar)
    (ann, bo) = (new_holder(registrar, issue, "ann", 40), new_holder(registrar, issue, "bo", 9))
    for key in 0..150 {
      expect choose_with_key(ann, issue, key).status() == if key < 100 { 200 } else { 429 }
    }

    expect test_db.rows("select count(*)::text from acted_once") == [[some("100")]]
    expect choose(ann, issue, exercise: 40).status() == 200
    expect choose_with_key(bo, issue, 0).status() == 200
    wait(40s)
    expect choose_with_key(ann, issue, 150).status() == 200
  })
}

test "a choice that's resent under its key gets its receipt, and doesn't undo a later one" {
  with_server(() => {
    registrar = log_in("registrar")
    issue = new_issue(registrar)
    ann = new_holder(registrar, issue, "ann", 40)
    receipt = choose_with_key(ann, issue, 1)
    expect receipt.status() == 200 and choose(ann, issue, exercise: 40).status() == 200
    expect choose_with_key(ann, issue, 1).body == receipt.body
    expect ann.get("{issue}/holding").int_at("choice.exercise") == 40
  })
}

test "an application is limited by what the same choice's exercise buys" {
  with_server(() => {
    registrar = log_in("registrar")
    issue = new_issue(registrar, Terms { shares_offered: 200, extra_limit_percent: 50 })
    ann = new_holder(registrar, issue, "ann", 500)
    _ = new_holder(registrar, issue, "bo", 495)
    cy = new_holder(registrar, issue, "cy", 5)

    one_over = choose(ann, issue, exercise: 500, extra_shares: 51)
    expect is_conflict(one_over, "extra_over_limit", saying: "is 50.")
    expect choose(ann, issue, exercise: 500, extra_shares: 50).status() == 200
    exercising_less = choose(ann, issue, exercise: 499, extra_shares: 50)
    expect is_conflict(exercising_less, "extra_over_limit", saying: "is 49.")
    expect ann.get("{issue}/holding").json_at("choice")
      == `{"exercise":500,"sell":0,"extra_shares":50}`

    with_one_share = choose(cy, issue, exercise: 5, extra_shares: 1)
    expect is_conflict(with_one_share, "extra_over_limit", saying: "is 0.")
    with_no_share = choose(cy, issue, sell: 5, extra_shares: trillion)
    expect is_conflict(with_no_share, "extra_over_limit", saying: "is 0.")
    expect is_conflict(choose(cy, issue, exercise: 6, extra_shares: 1), "too_few_rights")
    expect choose(cy, issue, sell: 5).status() == 200

    since = checkpoint()
    scenes.pass_deadline(registrar, issue)
    expect is_conflict(choose(cy, issue, sell: 5, extra_shares: 1), "closed")
    expect registrar.get("{issue}/allocation").int_at("extra_shares_available") == 99
    expect ann.get("{issue}/holding").int_at("extra_shares_allotted") == 50
    expect scenes.mail_to("ann", since).contains("allotted 150 new shares")
  })
}

const trillion = 1_000_000_000_000

test "a limit may be nothing, a hundredfold, or absent" {
  with_server(() => {
    registrar = log_in("registrar")
    (strict, unlimited) =
      (new_issue(registrar, Terms { extra_limit_percent: 0 }), new_issue(registrar))
    ann = new_holder(registrar, strict, "ann", 200)
    refusal = choose(ann, strict, exercise: 200, extra_shares: 1)
    expect is_conflict(refusal, "extra_over_limit", saying: "is 0.")
    cy = new_holder(registrar, unlimited, "cy", 5)
    expect choose(cy, unlimited, sell: 5, extra_shares: trillion).status() == 200

    largest = Terms {
      shares_offered: trillion,
      rights_per_new_share: 1,
      extra_limit_percent: 10_000,
    }

    loose = new_issue(registrar, largest)
    bo = new_holder(registrar, loose, "bo", trillion)
    expect choose(bo, loose, exercise: trillion, extra_shares: trillion).status() == 200
  })
}

test "the database refuses just the choices that the route does, for being over the limit" {
  with_server(() => {
    registrar = log_in("registrar")
    issue = new_issue(registrar, Terms { extra_limit_percent: 150 })
    ann = new_holder(registrar, issue, "ann", 40)
    expect try_sql("insert into election select member_id, issue_id, 9, 0, 2, now() from holding")
      == "chosen_within_limit"
    for (exercise, most) in [(0, 0), (4, 0), (5, 1), (9, 1), (10, 3), (39, 10), (40, 12)] {
      expect choose(ann, issue, exercise, extra_shares: most).status() == 200
      refusal = choose(ann, issue, exercise, extra_shares: most + 1)
      expect is_conflict(refusal, "extra_over_limit", saying: "is {most}.")
      expect try_sql("update election set extra_shares = extra_shares + 1")
        == "changed_within_limit"
    }
  })
}

// The most that's allowed would give away the exercise.
test "a refusal for being over the limit is told only to the holder" {
  with_server(() => {
    registrar = log_in("registrar")
    issue = new_issue(registrar, Terms { shares_offered: trillion, extra_limit_percent: 100 })
    ann = new_holder(registrar, issue, "ann", 987_654_321 * 5)
    since = checkpoint()
    refusal = choose(ann, issue, exercise: 987_654_321 * 5, extra_shares: trillion)
    expect is_conflict(refusal, "extra_over_limit", saying: "is 987654321.")
    wait(2m)
    expect since.places_reached("987654321").is_empty()
  })
}

const lowest_bid: Str = `{"shares":3,"price":0.200000}`

test "a bid is shown with its choice, and a choice without one withdraws it" {
  with_server(() => {
    registrar = log_in("registrar")
    issue = new_issue(registrar, Terms { min_right_price: 0.2 })
    ann = new_holder(registrar, issue, "ann", 100)
    expect choose(ann, issue, bid: bid_for(3, at: "0.2")).json_at("choice.bid") == lowest_bid
    expect ann.get("{issue}/holding").json_at("choice.bid") == lowest_bid
    expect registrar.get("{issue}/holders").json_at("items.0.choice.bid") == lowest_bid

    without_bid = `{"exercise":0,"sell":1,"extra_shares":0}`
    expect choose(ann, issue, sell: 1).json_at("choice") == without_bid
    expect ann.get("{issue}/holding").json_at("choice") == without_bid
  })
}

test "a bid that's refused leaves the last one standing" {
  with_server(() => {
    registrar = log_in("registrar")
    issue = new_issue(registrar, Terms { extra_limit_percent: 50, min_right_price: 0.2 })
    ann = new_holder(registrar, issue, "ann", 100)
    expect choose(ann, issue, bid: lowest_bid).status() == 200
    for (sell, extra_shares, code) in [
      (0, 0, "bid_too_low"),
      (1, 0, "sells_and_bids"),
      (1, 1, "extra_over_limit"),
      (101, 1, "too_few_rights"),
    ] {
      refusal = choose(ann, issue, 0, sell, extra_shares, bid_for(trillion, at: "0.199999"))
      expect is_conflict(refusal, code)
      expect ann.get("{issue}/holding").json_at("choice.bid") == lowest_bid
    }

    for bid in [
      bid_for(0, at: "0.2"),
      bid_for(trillion + 1, at: "0.2"),
      bid_for(1, at: "0"),
      bid_for(1, at: "0.2000001"),
      `{"shares":1}`,
      `{"price":0.2}`,
    ] {
      expect choose(ann, issue, bid: bid).status() == 400
    }

    move_clock(3h)
    expect is_conflict(choose(ann, issue, sell: 1, bid: bid_for(1, at: "0.1")), "closed")
    expect ann.get("{issue}/holding").json_at("choice.bid") == lowest_bid
  })
}

test "an issue with no minimum price takes no bid" {
  with_server(() => {
    registrar = log_in("registrar")
    issue = new_issue(registrar, Terms { extra_limit_percent: 0 })
    ann = new_holder(registrar, issue, "ann", 100)
    refusal = choose(ann, issue, sell: 1, bid: lowest_bid)
    expect is_conflict(refusal, "no_auction")
    expect is_conflict(choose(ann, issue, extra_shares: 1, bid: lowest_bid), "extra_over_limit")
    expect try_sql("""
      insert into election select member_id, issue_id, 0, 0, 0, now(), {lowest_bid}::jsonb from holding
      """)
      == "bid_meets_minimum"
  })
}

fn try_bid(bid: Str) -> Text { try_sql("update election set bid = {bid}::jsonb") }

test "the database refuses a bid that the route would" {
  with_server(() => {
    registrar = log_in("registrar")
    issue = new_issue(registrar, Terms { min_right_price: 0.2 })
    _ = choose(new_holder(registrar, issue, "ann", 100), issue, bid: lowest_bid)
    expect try_bid(bid_for(3, at: "0.199999")) == "changed_bid_meets_minimum"
    expect try_bid(`{"shares":3}`) == "changed_bid_meets_minimum"
    expect try_sql("update election set sell = 1").contains("bidder_sells_nothing")
    expect try_bid(`{"price":0.2}`).contains("bid_has_shares")
  })
}
