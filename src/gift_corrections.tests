import keys
import sql
import tasks
import server/scenarios
import ./scene {
  agree, approve, correct_gift, created, database_refuses_together, enact, enter_donor, entries,
  file_through, give, marry, open_refunds, parts_shown, pay, promise, propose_merge, propose_move,
  propose_separation, reattribute, refusal, send_gift, set_limit, test_keys, treasurer,
  with_three_donors,
}

with scenarios
with Keys, keys.KeyChecks = test_keys()

const may_day: Str = "2026-05-01"
const june_day: Str = "2026-06-01"

fn may_give(donor: Int) -> Int {
  treasurer().get("/donors/{donor}").int_at("allowances.0.remaining_cents")
}

test "a corrected gift counts against its new donor alone, and its task stays behind, canceled" {
  with_three_donors(volunteer => {
    _ = (give(volunteer, 1, 80_000, may_day), give(volunteer, 1, 50_000, june_day))
    expect open_refunds() == [(2, 30_000)]
    as_entered = volunteer.get("/gifts/2").body

    reply = correct_gift(2, 2)
    expect reply.status() == 200 and reply.body == volunteer.get("/gifts/2").body
    expect reply.body == as_entered.replace(`"donor_id":1`, `"donor_id":2`)
    expect parts_shown(2) == [(2, 50_000)]
    expect (may_give(1), may_give(2)) == (20_000, 50_000)

    task = volunteer.get("/refunds")
    expect task.text_at("items.0.status") == "canceled" and task.int_at("items.0.person_id") == 1
    expect refusal(pay(1, june_day)) == "409 not_open"
  })
}

test "a corrected gift keeps its place among that day's gifts, and can be corrected back" {
  with_three_donors(volunteer => {
    _ = (give(volunteer, 1, 60_000, may_day), give(volunteer, 2, 70_000, may_day))
    expect correct_gift(1, 2).status() == 200 and open_refunds() == [(2, 30_000)]
    expect correct_gift(1, 1).status() == 200 and open_refunds() == []
  })
}

test "a correction amends a filed report, and the same one again changes nothing" {
  with_three_donors(volunteer => {
    _ = (give(volunteer, 1, 120_000, may_day), created(file_through("2026-06-30")))
    for _ in 0..2 {
      expect correct_gift(1, 3).status() == 200
      expect volunteer.get("/reports/1/lines").text_at("items.0.line.name") == "Ann Lee"
      expect entries(1)
        == ["corrected_donor: remove Ann Lee 120000", "corrected_donor: add Cy Fox 120000"]

      listed = volunteer.get("/refunds")
      expect listed.int_at("items.size") == 2 and listed.text_at("items.0.status") == "canceled"
      expect listed.int_at("items.1.id") == 2 and listed.int_at("items.1.person_id") == 3
      expect open_refunds() == [(1, 20_000)]
    }
  })
}

test "a gift that's corrected within one person amends nothing, and leaves with its new record" {
  with_three_donors(volunteer => {
    _ = (give(volunteer, 1, 80_000, may_day), give(volunteer, 1, 50_000, june_day))
    enact(propose_merge(volunteer, 1, [2]))
    _ = created(file_through("2026-06-30"))
    expect correct_gift(2, 2).status() == 200
    expect open_refunds() == [(2, 30_000)] and entries(1) == []

    enact(propose_separation(volunteer, 2, 1))
    for id in 1..=2 {
      view = volunteer.get("/donors/{id}")
      expect view.int_at("gifts.size") == 1 and view.int_at("gifts.0.gift_id") == id
    }

    expect open_refunds() == []
  })
}

test "a corrected gift still names its pledge, and pays it only under the same person" {
  with_three_donors(volunteer => {
    pledge = promise(volunteer, 1, 50_000)
    gift = created(send_gift(volunteer, 1, 20_000, may_day, pledge: pledge))
    for (donor, outstanding) in [(3, 50_000), (1, 30_000)] {
      expect correct_gift(gift, donor).int_at("pledge_id") == pledge
      expect volunteer.get("/pledges/{pledge}").int_at("outstanding_cents") == outstanding
    }
  })
}

test "only a treasurer corrects a gift, and not one that's unknown, void or refunded" {
  with_three_donors(volunteer => {
    _ = (give(volunteer, 1, 10_000, may_day), give(volunteer, 1, 120_000, june_day))
    expect volunteer.put("/gifts/1/donor", `{"donor_id":2}`).status() == 403
    expect correct_gift(9, 2).status() == 404 and correct_gift(1, 9).status() == 404

    expect pay(1, june_day).int_at("cents") == 30_000
    for donor in 1..=2 { expect refusal(correct_gift(2, donor)) == "409 refunded" }

    expect treasurer().post("/gifts/1/void", "").status() == 200
    for donor in 1..=2 { expect refusal(correct_gift(1, donor)) == "409 void" }

    for gift in 1..=2 {
      expect volunteer.get("/gifts/{gift}").int_at("donor_id") == 1
    }

    expect parts_shown(1) == [(1, 10_000)] and parts_shown(2) == [(1, 120_000)]
  })
}

test "a reattributed gift can't be corrected even once moved back, but other refusals go first" {
  is_voided = each(false, true)
  with_three_donors(volunteer => {
    _ = (give(volunteer, 1, 120_000, may_day), created(marry(volunteer, 1, 3)))
    for (from, to) in [(1, 3), (3, 1)] {
      reattribute(volunteer, 1, from, to, 20_000)
      for donor in 1..=3 { expect refusal(correct_gift(1, donor)) == "409 reattributed" }
    }

    _ = if is_voided { treasurer().post("/gifts/1/void", "") } else { pay(1, june_day) }
    expect refusal(correct_gift(1, 3)) == if is_voided { "409 void" } else { "409 refunded" }
    expect correct_gift(1, 9).status() == 404
  })
}

test "a correction can't move a gift to a spouse, under any of either's records" {
  (from, to) = each((1, 3), (3, 1), (2, 3), (3, 2))
  with_three_donors(volunteer => {
    _ = (give(volunteer, from, 120_000, may_day), created(marry(volunteer, 2, 3)))
    enact(propose_merge(volunteer, 1, [2]))
    expect refusal(correct_gift(1, to)) == "409 needs_agreement"
    expect parts_shown(1) == [(from, 120_000)] and open_refunds() == [(1, 20_000)]

    set_limit(120_000)  // An open task on the emptied part would break another rule first.
    expect database_refuses_together("gift_never_reaches_spouse", direct_correction(to))
  })
}

test "a gift can't reach a spouse by way of a third person, but can go back" {
  with_three_donors(volunteer => {
    _ = (created(marry(volunteer, 1, 2)), give(volunteer, 1, 150_000, may_day))
    expect correct_gift(1, 3).status() == 200

    refused = correct_gift(1, 2)
    expect refused.status() == 409 and refused.text_at("code") == "needs_agreement"
    expect open_refunds() == [(1, 50_000)]
    expect volunteer.get("/refunds?status=open").int_at("items.0.person_id") == 3
    expect correct_gift(1, 1).status() == 200
  })
}

test "every record that has had a gift counts, under the marriages that are recorded now" {
  with_three_donors(volunteer => {
    _ = (created(marry(volunteer, 1, 2)), give(volunteer, 3, 10_000, may_day))
    for donor in [1, 3] { expect correct_gift(1, donor).status() == 200 }
    expect refusal(correct_gift(1, 2)) == "409 needs_agreement"

    expect treasurer().delete("/marriages/1").status() == 204
    expect correct_gift(1, 2).status() == 200

    _ = created(marry(volunteer, 1, 2))
    before = volunteer.get("/gifts/1").body
    expect correct_gift(1, 2).body == before
    expect refusal(correct_gift(1, 1)) == "409 needs_agreement"
    expect volunteer.get("/gifts/1").body == before

    // This doesn't move it to another person.
    enact(propose_merge(volunteer, 2, [3]))
    expect correct_gift(1, 3).status() == 200
  })
}

test "no series of corrections puts one gift in the names of both spouses" {
  giver = each(1..=4)
  with_three_donors(volunteer => {
    _ = (enter_donor(volunteer, "Annie Lee"), created(marry(volunteer, 4, 2)))
    enact(propose_merge(volunteer, 1, [4]))

    // Each series' digits in base 4 are the records that it tries, after the one that gave.
    for series in 0..64 {
      var holders: List<Int> = [giver]
      gift = give(volunteer, holders[0], 1, may_day)
      for donor in [series / 16 + 1, series / 4 % 4 + 1, series % 4 + 1] {
        expect correct_gift(gift, donor).status() is 200 | 409
        holders.push(volunteer.get("/gifts/{gift}").int_at("donor_id"))
      }

      expect not (holders.has(2) and (holders.has(1) or holders.has(4)))
    }
  })
}

test "a reattribution that's only proposed doesn't stop a correction, and then no longer fits" {
  is_one_person = each(false, true)
  with_three_donors(volunteer => {
    _ = (give(volunteer, 1, 120_000, may_day), created(marry(volunteer, 1, 3)))
    if is_one_person { enact(propose_merge(volunteer, 1, [2])) }
    proposal = created(propose_move(volunteer, 1, 1, 3, 20_000))
    expect agree(volunteer, proposal, 3).status() == 200

    expect correct_gift(1, 2).status() == 200
    expect refusal(approve(proposal)) == "409 more_than_held"
  })
}

test "the old record's task can't be paid against the new one's excess, only its own" {
  with_three_donors(volunteer => {
    _ = correct_gift(give(volunteer, 1, 120_000, may_day), 3)
    expect refusal(pay(1, june_day)) == "409 not_open"

    _ = correct_gift(1, 1)
    expect refusal(pay(2, june_day)) == "409 not_open"
    expect pay(1, june_day).text_at("paid_to.address") == "1 Elm St"
    expect refusal(pay(3, june_day)) == "409 not_open" and open_refunds() == []
  })
}

test "a part that's moved to a record which once had the gift by mistake is the later one" {
  with_three_donors(volunteer => {
    _ = correct_gift(give(volunteer, 1, 200_000, may_day), 3)
    enact(propose_merge(volunteer, 1, [2]))
    _ = created(marry(volunteer, 1, 3))
    for taker in [2, 1] { reattribute(volunteer, 1, 3, taker, 60_000) }
    expect parts_shown(1) == [(3, 80_000), (2, 60_000), (1, 60_000)]

    view = volunteer.get("/donors/1")
    expect view.int_at("gifts.1.donor_id") == 1 and view.int_at("gifts.1.excess_cents") == 20_000
    expect pay(view.int_at("refunds.0.id"), june_day).status() == 200
  })
}

test "after several corrections at once, a gift counts against one donor" {
  with_three_donors(volunteer => {
    gift = give(volunteer, 1, 120_000, may_day)
    _ = tasks.map_index(9, i => { expect correct_gift(gift, i % 3 + 1).status() == 200 })

    holder = volunteer.get("/gifts/{gift}").int_at("donor_id")
    for donor in 1..=3 {
      expect may_give(donor) == if donor == holder { 0 } else { 100_000 }
    }

    expect open_refunds() == [(gift, 20_000)]
  })
}

test "of a correction and a refund of one gift at once, just one goes ahead" {
  payer = each(0, 1)
  with_three_donors(volunteer => {
    gift = give(volunteer, 1, 120_000, may_day)
    statuses = tasks.map_index(2, i => {
      if i == payer { pay(1, june_day).status() } else { correct_gift(gift, 3).status() }
    })

    expect statuses.sorted() == [200, 409]
  })
}

// What another program would write to put the only gift under a record that has no part of it.
fn direct_correction(donor: Int) -> List<sql.Statement> {
  [
    "update gift set donor_id = {donor}",
    "insert into part (gift_id, donor_id, cents) select 1, {donor}, cents from part where id = 1",
    "update part set cents = 0 where id = 1",
  ]
}

test "the database refuses a correction that counts a gift twice, or follows a reattribution" {
  with_three_donors(volunteer => {
    _ = (give(volunteer, 1, 50_000, may_day), created(marry(volunteer, 1, 3)))
    expect database_refuses_together("parts_total_gift", direct_correction(2)[..2])

    reattribute(volunteer, 1, 1, 3, 20_000)
    expect database_refuses_together("part_follows_agreements", direct_correction(2))

    reattribute(volunteer, 1, 3, 1, 20_000)
    expect database_refuses_together("reattributed_gift_keeps_donor", direct_correction(2))
  })
}

test "the database refuses a correction to the spouse of anyone who has had the gift" {
  with_three_donors(volunteer => {
    _ = (created(marry(volunteer, 1, 2)), correct_gift(give(volunteer, 1, 100, may_day), 3))
    expect database_refuses_together("gift_never_reaches_spouse", [
      "update gift set donor_id = 2",
      "update part set cents = 0",
      "insert into part (gift_id, donor_id, cents) values (1, 2, 100)",
    ])
  })
}

test "the database refuses a correction that follows a refund" {
  with_three_donors(volunteer => {
    _ = (give(volunteer, 1, 120_000, may_day), pay(1, june_day))
    expect database_refuses_together("refunds_fit_part", direct_correction(2))
  })
}
