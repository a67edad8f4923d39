import keys
import sql
import tasks
import server/scenarios { TestClient }
import ./scene {
  add_election, created, database_refuses, database_refuses_together, during_long_change, enact,
  enter_donor, entries, file_through, give, marry, open_refunds, paths_in, pay, propose_merge,
  propose_separation, reattribute, refusal, set_limit, test_keys, treasurer, with_campaign,
  with_three_donors,
}

with scenarios
with Keys, keys.KeyChecks = test_keys()

test "a gift that's entered late pushes the excess onto the gifts dated after it" {
  with_campaign(volunteer => {
    ann = enter_donor(volunteer, "Ann")
    january = give(volunteer, ann, 700, "2027-01-10")
    february = give(volunteer, ann, 300, "2027-02-10")
    expect open_refunds() == []

    _ = give(volunteer, ann, 450, "2026-12-10")
    expect open_refunds() == [(january, 150), (february, 300)]
  })
}

test "each person has a limit of their own in each election" {
  with_campaign(volunteer => {
    (ann, bo) = (enter_donor(volunteer, "Ann"), enter_donor(volunteer, "Bo"))
    for donor in [ann, bo] { _ = give(volunteer, donor, 1000, "2027-01-10") }
    over = give(volunteer, ann, 501, "2027-01-01", add_election("General", 500))
    expect open_refunds() == [(over, 1)]
  })
}

test "a new limit opens and cancels tasks, and leaves alone those that are still right" {
  with_campaign(volunteer => {
    ann = enter_donor(volunteer, "Ann")
    first = give(volunteer, ann, 900, "2027-01-10")
    second = give(volunteer, ann, 100, "2027-01-11")
    expect volunteer.put("/elections/1/limit", `{"limit_cents":1}`).status() == 403

    set_limit(800)
    expect open_refunds() == [(first, 100), (second, 100)]

    set_limit(700)
    expect open_refunds() == [(first, 200), (second, 100)]
    expect volunteer.get("/refunds?status=canceled").int_at("items.size") == 1

    set_limit(1000)
    expect open_refunds() == []
  })
}

test "the list of tasks ignores a filter that it doesn't have" {
  with_three_donors(volunteer => {
    _ = (give(volunteer, 1, 150_000, "2026-05-01"), give(volunteer, 3, 120_000, "2026-05-01"))
    listed = volunteer.get("/refunds?donor_id=1")
    expect paths_in(listed, "items").map(at => listed.int_at("{at}.person_id")) == [1, 3]
  })
}

test "gifts that are entered at the same time are counted together" {
  with_campaign(volunteer => {
    ann = enter_donor(volunteer, "Ann")
    given = tasks.map_index(4, i => give(volunteer, ann, 400, "2027-01-1{i}"))
    expect open_refunds() == [(given[2], 200), (given[3], 400)].sorted()
  })
}

test "money that has been refunded no longer counts toward the limit" {
  with_campaign(volunteer => {
    gift = give(volunteer, enter_donor(volunteer, "Ann"), 1300, "2027-01-10")
    expect volunteer.post("/refunds/1/pay", `{"paid_on":"2027-01-20"}`).status() == 403
    expect refusal(pay(1, "2027-01-09")) == "400 before_gift"
    expect refusal(pay(1, "2028-01-20")) == "400 future_date"
    expect pay(1, "2027-01-20").text_at("status") == "paid"

    set_limit(900)
    expect open_refunds() == [(gift, 100)]

    set_limit(2000)
    expect refusal(pay(2, "2027-01-20")) == "409 not_open"
    expect volunteer.get("/gifts/{gift}").int_at("parts.0.refunded_cents") == 300
  })
}

test "a refund is paid once, even if it's sent three times at once" {
  with_campaign(volunteer => {
    gift = give(volunteer, enter_donor(volunteer, "Ann"), 1300, "2027-01-10")
    expect tasks.map_index(3, _ => pay(1, "2027-01-20").status()).sorted() == [200, 409, 409]
    expect volunteer.get("/gifts/{gift}").int_at("parts.0.refunded_cents") == 300
  })
}

// Returns Ann, whose two gifts open task 1, for 600 of gift 2.
fn two_gifts(volunteer: TestClient) -> Int {
  ann = enter_donor(volunteer, "Ann Lee")
  for day in ["2026-03-01", "2026-05-01"] { _ = give(volunteer, ann, 800, day) }
  ann
}

test "a check that was sent before its task was replaced is recorded, and just the rest is owed" {
  with_campaign(volunteer => {
    ann = two_gifts(volunteer)
    _ = give(volunteer, ann, 100, "2026-04-01")
    _ = created(file_through("2026-06-30"))
    expect pay(1, "2026-05-10").status() == 200

    listed = volunteer.get("/refunds")
    expect paths_in(listed, "items")
        .map(at => "{listed.text_at("{at}.status")} {listed.int_at("{at}.cents")}")
      == ["paid 600", "canceled 700", "open 100"]
    expect open_refunds() == [(2, 100)]

    view = volunteer.get("/donors/{ann}")
    expect view.int_at("allowances.0.held_cents") == 1100
    expect view.int_at("allowances.0.excess_cents") == 100
    expect entries(1) == ["paid_refund: add Ann Lee -600"]
    expect volunteer.get("/reports/1/amendments").int_at("items.0.line.refund_id") == 1
    for task in [1, 2] { expect refusal(pay(task, "2026-05-10")) == "409 not_open" }
  })
}

test "a canceled task can't be paid while less is owed, and can once it's all owed again" {
  limit = each(1001, 1200)
  with_campaign(volunteer => {
    _ = two_gifts(volunteer)
    set_limit(limit)
    expect open_refunds() == [(2, 1600 - limit)]
    expect refusal(pay(1, "2026-05-10")) == "409 not_open"

    set_limit(1000)
    expect refusal(pay(1, "2026-04-30")) == "400 before_gift"
    expect refusal(pay(1, "2028-01-20")) == "400 future_date"
    expect pay(1, "2026-05-10").status() == 200
    expect open_refunds() == []
    expect refusal(pay(3, "2026-05-10")) == "409 not_open"
  })
}

test "a canceled task can't be paid out of what's owed on another gift" {
  with_campaign(volunteer => {
    latest = give(volunteer, two_gifts(volunteer), 900, "2026-06-01")
    set_limit(1600)
    expect refusal(pay(1, "2026-06-10")) == "409 not_open"
    expect database_refuses_together("payment_was_owed_in_order", [
      "update refund set status = 'paid', paid_on = '2026-06-10' where id = 1",
      "update part set refunded_cents = 600 where gift_id = 2",
      "update refund set status = 'canceled' where status = 'open'",
      "insert into refund (part_id, cents) values (3, 300)",
    ])
    expect open_refunds() == [(latest, 900)]
  })
}

test "a canceled task can't be paid out of the same person's other part of its gift" {
  with_campaign(volunteer => {
    (ann, bo) = (enter_donor(volunteer, "Ann"), enter_donor(volunteer, "Bo"))
    marriage = created(marry(volunteer, ann, bo))
    gift = give(volunteer, ann, 1600, "2027-01-10")
    reattribute(volunteer, gift, ann, bo, 600)
    _ = treasurer().delete("/marriages/{marriage}")
    enact(propose_merge(volunteer, ann, [bo]))

    expect open_refunds() == [(gift, 600)]
    expect refusal(pay(1, "2027-01-20")) == "409 not_open"
    expect pay(2, "2027-01-20").status() == 200
  })
}

test "of a task and its replacement that are paid at once, just one is recorded" {
  with_campaign(volunteer => {
    _ = give(volunteer, two_gifts(volunteer), 100, "2026-04-01")
    order = each([1, 2], [2, 1])
    expect during_long_change(2, i => pay(order[i], "2026-05-10").status()) == [200, 409]
    expect open_refunds().sum(((_, cents)) => cents) == if order[0] == 1 { 100 } else { 0 }
  })
}

test "the database lets a canceled task change only by being paid whole" {
  with_campaign(volunteer => {
    _ = two_gifts(volunteer)
    set_limit(1200)
    expect database_refuses_together("refund_only_advances", [
      "update refund set status = 'paid', paid_on = '2026-05-10', cents = 400 where id = 1",
      "update part set refunded_cents = 400 where gift_id = 2",
      "update refund set status = 'canceled' where id = 2",
    ])

    set_limit(1600)
    expect database_refuses_together("refund_only_advances", [
      "update refund set status = 'open' where id = 1",
      "update election set limit_cents = 1000",
    ])
  })
}

test "the database refuses to reopen a refund, or to refund more than was given" {
  with_campaign(volunteer => {
    _ = give(volunteer, enter_donor(volunteer, "Ann"), 1300, "2027-01-10")
    expect database_refuses("one_open_refund", "insert into refund (part_id, cents) values (1, 1)")

    _ = pay(1, "2027-01-20")
    expect database_refuses_together("refund_only_advances", [
      "update refund set status = 'open', paid_on = null, paid_to = null",
      "update part set refunded_cents = 0",
    ])
    expect database_refuses(
      "refunds_fit_part",
      "insert into refund (part_id, cents) values (1, 1001)",
    )
    expect database_refuses("refunds_fit_part", "delete from refund")
  })
}

test "the database won't let a paid refund be erased, repeated or put on another donor" {
  with_campaign(volunteer => {
    _ = give(volunteer, enter_donor(volunteer, "Ann"), 1300, "2027-01-10")
    _ = enter_donor(volunteer, "Bo")
    expect pay(1, "2027-01-20").status() == 200

    expect database_refuses_together("refund_is_kept", [
      "delete from refund",
      "update part set refunded_cents = 0",
    ])
    expect database_refuses_together("refund_begins_open", [
      "insert into refund (part_id, cents, status, paid_on) values (1, 300, 'paid', '2027-01-21')",
      "update part set refunded_cents = 600",
    ])
    expect database_refuses_together("payment_was_owed_in_order", [
      "insert into refund (part_id, cents) values (1, 1)",
      "update refund set status = 'paid', paid_on = '2027-01-21' where status = 'open'",
      "update part set refunded_cents = 301",
    ])
    expect database_refuses("part_stays_put", "update part set donor_id = 2")
    expect database_refuses("void_gift_has_no_refund", "update gift set voided_by = 1")
  })
}

test "a refund shows who was paid, whatever becomes of their records" {
  with_campaign(volunteer => {
    ann = enter_donor(volunteer, "Ann Lee", "1 Elm St")
    anne = enter_donor(volunteer, "Anne Li", "2 Oak St")
    _ = (give(volunteer, ann, 800, "2026-03-01"), give(volunteer, anne, 800, "2026-05-01"))
    enact(propose_merge(volunteer, ann, [anne]))
    expect open_refunds() == [(2, 600)] and not volunteer.get("/refunds").contains("paid_to")

    payee = `{"name":"Ann Lee","address":"1 Elm St"}`
    retrying = treasurer().with_header("idempotency-key", "k")
    for _ in 0..2 {
      expect retrying.post("/refunds/1/pay", `{"paid_on":"2026-05-10"}`).json_at("paid_to") == payee
    }

    expect volunteer.patch("/donors/{ann}", `{"address":"9 Pine St"}`).status() == 200
    enact(propose_separation(volunteer, anne, ann))
    for (path, at) in [("/refunds", "items.0"), ("/donors/2", "refunds.0")] {
      shown = volunteer.get(path)
      expect shown.int_at("{at}.person_id") == anne and shown.json_at("{at}.paid_to") == payee
    }
  })
}

test "the database keeps who was paid, and lets no unpaid task name anyone" {
  with_campaign(volunteer => {
    _ = two_gifts(volunteer)
    to_bo: sql.Statement = "update refund set paid_to = jsonb_build_object('name', 'Bo')"
    expect database_refuses("only_paid_refund_has_payee", to_bo)

    expect pay(1, "2026-05-10").json_at("paid_to") == `{"name":"Ann Lee"}`
    expect database_refuses("refund_only_advances", to_bo)
    expect database_refuses("refund_only_advances", "update refund set paid_to = null")
  })
}
