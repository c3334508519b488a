import tasks
import server/scenarios { Reply, anonymous, checkpoint, consistently, move_clock }
import ./scenes {
  choose, day_later, extend, first_deadline, log_in, new_holder, new_issue, offering, pass_deadline,
  with_server,
}

with scenarios

const two_days_later: Str = "2027-03-03T12:00:00.000Z"

fn is_conflict(reply: Reply, code: Str) -> Bool {
  reply.status() == 409 and reply.text_at("code") == code
}

test "an extension shows both deadlines, changes nothing else, and mails nobody" {
  with_server(() => {
    registrar = log_in("registrar")
    issue = new_issue(registrar, scenes.auctioned(scenes.limited(100, offering(30))))
    (ann, bo) = (new_holder(registrar, issue, "ann", 103), new_holder(registrar, issue, "bo", 47))
    receipt = choose(ann, issue, exercise: 103, extra_shares: 15)
    expect choose(bo, issue, bid: scenes.bid_for(1, at: "0.2")).status() == 200
    (terms, holdings) = (registrar.get(issue), registrar.get("{issue}/holders"))
    expect not terms.contains("original_deadline")

    since = checkpoint()
    reply = extend(registrar, issue, day_later)
    both = "{day_later}\",\"original_deadline\":\"{first_deadline}"
    expect reply.status() == 200 and reply.body == terms.body.replace(first_deadline, both)
    for caller in [ann, registrar] {
      expect caller.get(issue).body == reply.body
      expect caller.get("/issues").json_at("items.0") == reply.body.trim()
    }

    expect registrar.get("{issue}/holders").body == holdings.body
    expect ann.get("{issue}/holding").text_at("chosen_at") == receipt.text_at("chosen_at")
    expect consistently(10s, () => since.outgoing_calls("MAIL").is_empty())
  })
}

test "an issue can be extended again, but only to a later deadline" {
  with_server(() => {
    registrar = log_in("registrar")
    issue = new_issue(registrar)
    expect is_conflict(extend(registrar, issue, "2027-03-01T14:00:00+02:00"), "not_later")
    expect not registrar.get(issue).contains("original_deadline")
    expect extend(registrar, issue, day_later).status() == 200
    twice = extend(registrar, issue, two_days_later)
    expect twice.text_at("deadline") == two_days_later
    expect twice.text_at("original_deadline") == first_deadline

    for deadline in [two_days_later, day_later] {
      expect is_conflict(extend(registrar, issue, deadline), "not_later")
      expect registrar.get(issue).body == twice.body
    }

    for body in [
      `{"deadline":"2027-02-28T12:00:00Z"}`,
      `{}`,
      `{"deadline":null}`,
      `{"deadline":"2027-03-09"}`,
      `{"deadline":"2027-03-09T12:00:00Z","price":2}`,
    ] {
      expect registrar.post("{issue}/extend", body).status() == 400
      expect registrar.get(issue).body == twice.body
    }
  })
}

test "a deadline can move by a microsecond, or to the year 9999" {
  with_server(() => {
    registrar = log_in("registrar")
    issue = new_issue(registrar)
    for deadline in ["2027-03-01T12:00:00.000001Z", "9999-12-31T23:59:59.000Z"] {
      expect extend(registrar, issue, deadline).text_at("deadline") == deadline
      expect is_conflict(extend(registrar, issue, deadline), "not_later")
    }
  })
}

test "only the registrar can extend an issue, and only one that exists" {
  with_server(() => {
    registrar = log_in("registrar")
    issue = new_issue(registrar)
    expect extend(new_holder(registrar, issue, "ann", 103), issue, day_later).status() == 403
    expect extend(anonymous(), issue, day_later).status() == 401
    expect extend(registrar, "/issues/2", day_later).status() == 404
    expect registrar.get(issue).text_at("deadline") == first_deadline
  })
}

test "an issue that has closed isn't reopened, even if the clock is set back" {
  with_server(() => {
    registrar = log_in("registrar")
    issue = new_issue(registrar)
    pass_deadline(registrar, issue)
    expect extend(registrar, issue, first_deadline).status() == 400
    expect is_conflict(extend(registrar, issue, day_later), "closed")

    move_clock(-1h)
    expect is_conflict(extend(registrar, issue, first_deadline), "not_later")
    expect is_conflict(extend(registrar, issue, day_later), "closed")
    expect registrar.get(issue).text_at("deadline") == first_deadline
  })
}

test "of several extensions at once, the latest deadline stands" {
  with_server(() => {
    registrar = log_in("registrar")
    issue = new_issue(registrar)
    days = [3, 5, 2, 5, 4]
    replies = tasks.map_index(5, i => extend(registrar, issue, "2027-03-0{days[i]}T12:00:00Z"))
    expect replies.all(reply => reply.status() == 200 or is_conflict(reply, "not_later"))
    expect [replies[1].status(), replies[3].status()].sorted() == [200, 409]
    expect registrar.get(issue).text_at("deadline") == "2027-03-05T12:00:00.000Z"
    expect registrar.get(issue).text_at("original_deadline") == first_deadline
  })
}
