import keys
import sql
import tasks
import server/scenarios { TestClient }
import ./scene {
  agree, approve, created, database_refuses, database_refuses_together, enter_donor, give, marry,
  open_refunds, parts_shown, pay, propose_move, reattribute, refusal, test_keys, treasurer,
  with_campaign,
}

with scenarios
with Keys, keys.KeyChecks = test_keys()

// Returns Ann, her husband Bo, and a gift that's credited to Ann and is 600 over her limit.
fn joint_gift(volunteer: TestClient) -> (Int, Int, Int) {
  (ann, bo) = (enter_donor(volunteer, "Ann"), enter_donor(volunteer, "Bo"))
  _ = created(marry(volunteer, ann, bo))
  (ann, bo, give(volunteer, ann, 1600, "2027-01-10"))
}

test "part of a gift moves only once the spouse's agreement is recorded" {
  with_campaign(volunteer => {
    (ann, bo, gift) = joint_gift(volunteer)
    proposal = created(propose_move(volunteer, gift, ann, bo, 799))
    expect refusal(approve(proposal)) == "409 needs_agreement"
    expect database_refuses("reattribution_is_agreed", "update proposal set status = 'approved'")
    expect refusal(agree(volunteer, proposal, ann)) == "409 wrong_signer"
    expect refusal(agree(volunteer, proposal, bo, "2027-04-01")) == "400 future_date"

    expect agree(volunteer, proposal, bo).int_at("agreement.recorded_by") == 2
    expect refusal(agree(volunteer, proposal, bo)) == "409 already_agreed"
    expect open_refunds() == [(gift, 600)]

    expect approve(proposal).status() == 200
    expect parts_shown(gift) == [(ann, 801), (bo, 799)]
    expect open_refunds() == []
  })
}

test "an agreement may be signed up to 60 days before its gift, or any time after" {
  in_time = each("2026-03-02", "2026-05-01", "2027-03-01")
  with_campaign(volunteer => {
    (ann, bo) = (enter_donor(volunteer, "Ann"), enter_donor(volunteer, "Bo"))
    _ = created(marry(volunteer, ann, bo))
    gift = give(volunteer, ann, 1500, "2026-05-01")
    proposal = created(propose_move(volunteer, gift, ann, bo, 500))
    for too_early in ["0001-01-01", "1999-05-01", "2026-03-01"] {
      expect refusal(agree(volunteer, proposal, bo, too_early)) == "400 before_gift"
    }

    expect refusal(approve(proposal)) == "409 needs_agreement"
    expect agree(volunteer, proposal, bo, in_time).text_at("agreement.signed_on") == in_time
    expect approve(proposal).status() == 200
  })
}

test "a moved part keeps its date, so it can push the spouse's later gift over the limit" {
  with_campaign(volunteer => {
    (ann, bo, gift) = joint_gift(volunteer)
    later = give(volunteer, bo, 500, "2027-02-10")
    reattribute(volunteer, gift, ann, bo, 800)
    expect open_refunds() == [(later, 300)]

    reattribute(volunteer, gift, bo, ann, 800)
    expect parts_shown(gift) == [(ann, 1600)]
    expect open_refunds() == [(gift, 600)]
  })
}

test "a part moves only to a spouse, and not once it has been refunded" {
  with_campaign(volunteer => {
    (ann, bo, gift) = joint_gift(volunteer)
    for other in [ann, enter_donor(volunteer, "Cy")] {
      expect refusal(propose_move(volunteer, gift, ann, other, 1)) == "409 not_married"
    }

    expect refusal(propose_move(volunteer, gift, ann, bo, 1601)) == "409 more_than_held"

    proposal = created(propose_move(volunteer, gift, ann, bo, 1001))
    _ = agree(volunteer, proposal, bo)
    expect pay(1, "2027-01-20").status() == 200
    expect refusal(approve(proposal)) == "409 more_than_held"

    _ = treasurer().delete("/marriages/1")
    expect refusal(approve(proposal)) == "409 not_married"
  })
}

test "two approvals at once can't move the same cents" {
  with_campaign(volunteer => {
    (ann, bo, gift) = joint_gift(volunteer)
    both = List.filled_by(2, _ => created(propose_move(volunteer, gift, ann, bo, 900)))
    for proposal in both { _ = agree(volunteer, proposal, bo) }

    expect tasks.map_index(2, i => approve(both[i]).status()).sorted() == [200, 409]
    expect parts_shown(gift) == [(ann, 700), (bo, 900)]
  })
}

test "the database lets money move only as approved reattributions say" {
  with_campaign(volunteer => {
    (ann, bo, gift) = joint_gift(volunteer)
    rule = "part_follows_agreements"
    move: List<sql.Statement> = [
      "update part set cents = 1000",
      "insert into part (gift_id, donor_id, cents) values ({gift}, {bo}, 600)",
    ]
    expect database_refuses("part_stays_put", "update part set donor_id = {bo}")
    expect database_refuses_together(rule, move)

    proposal = created(propose_move(volunteer, gift, ann, bo, 600))
    _ = agree(volunteer, proposal, bo)
    expect database_refuses_together(rule, move)
    expect database_refuses(rule, "update proposal set status = 'approved', decided_by = 1")

    expect approve(proposal).status() == 200
    expect database_refuses(rule, "update part set cents = 800")
  })
}

test "the database keeps what a spouse agreed to, and takes only a treasurer's decision on it" {
  with_campaign(volunteer => {
    (ann, bo, gift) = joint_gift(volunteer)
    proposal = created(propose_move(volunteer, gift, ann, bo, 600))
    _ = agree(volunteer, proposal, bo)
    expect database_refuses(
      "proposal_keeps_its_terms",
      "update proposal set change = change || jsonb_build_object('cents', 1600)",
    )
    expect database_refuses("proposal_keeps_its_terms", "update proposal set agreement = null")
    expect database_refuses(
      "treasurer_decides",
      "update proposal set status = 'rejected', decided_by = 2",
    )

    expect approve(proposal).status() == 200
    expect database_refuses("part_follows_agreements", "delete from proposal")

    undo: sql.Statement = "update part set cents = case when donor_id = {ann} then 1600 else 0 end"
    expect database_refuses_together("proposal_is_kept", [undo, "delete from proposal"])
    expect database_refuses_together("proposal_is_decided_once", [
      undo,
      "update proposal set status = 'pending'",
    ])
    expect database_refuses(
      "proposal_begins_pending",
      """
        insert into proposal (change, status, proposed_by)
        values (jsonb_build_object('kind', 'merge'), 'approved', 2)
        """,
    )
  })
}

// What another program would write to propose, approve and make a move within the joint gift.
fn direct_move(from: Int, to: Int, cents: Int, signer: Int) -> List<sql.Statement> {
  [
    """
      insert into proposal (change, agreement, proposed_by) values (
        jsonb_build_object('kind', 'reattribution', 'gift_id', 1,
          'from_id', {from}::bigint, 'to_id', {to}::bigint, 'cents', {cents}::bigint),
        jsonb_build_object('signed_by', {signer}::bigint), 2)
      """,
    "update proposal set status = 'approved', decided_by = 1 where status = 'pending'",
    "update part set cents = cents - {cents} where donor_id = {from}",
    "update part set cents = cents + {cents} where donor_id = {to}",
  ]
}

test "the database refuses a negative move, whose giver would agree in place of its taker" {
  with_campaign(volunteer => {
    (ann, bo, gift) = joint_gift(volunteer)
    reattribute(volunteer, gift, ann, bo, 800)
    expect database_refuses_together("reattribution_is_positive", direct_move(bo, ann, -600, ann))
  })
}

test "however a move is written, the database lets a part grow only if its donor signed" {
  (from, to) = each((1, 2), (2, 1))
  (cents, signer) = (each(-800, -1, 0, 1, 800), each(1, 2))
  with_campaign(volunteer => {
    (ann, bo, gift) = joint_gift(volunteer)
    reattribute(volunteer, gift, ann, bo, 800)
    is_refused = database_refuses_together("reattribution_is", direct_move(from, to, cents, signer))
    expect parts_shown(gift).all(((donor, held)) => held <= 800 or donor == signer)
    if cents > 0 and signer == to { expect not is_refused }
  })
}
