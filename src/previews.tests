import keys
import server/scenarios
import ./scene {
  add_election, approve, created, enact, enter_donor, entries, file_through, give, marry,
  open_refunds, pay, paths_in, preview, propose_merge, propose_move, propose_separation, refusal,
  test_keys, treasurer, with_campaign,
}

with scenarios
with Keys, keys.KeyChecks = test_keys()

// Returns a preview as in "1 Ann 0, 2 Annie 0 -> 1 Ann 200".
fn previewed(proposal: Int) -> Text {
  reply = preview(treasurer(), proposal)
  ["before", "after"]
    .map(
      side => paths_in(reply, side)
        .map(at => {
          "{reply.int_at("{at}.id")} {reply.text_at("{at}.name")} {reply.int_at("{at}.excess_cents")}"
        })
        .join(", ")
    )
    .join(" -> ")
}

test "a merge's preview has the excess that approval then opens tasks for" {
  with_campaign(volunteer => {
    for name in ["Ann Lee", "Annie Lee", "A. Lee"] {
      _ = give(volunteer, enter_donor(volunteer, name), 400, "2026-05-01")
    }

    merge = created(propose_merge(volunteer, 1, [3, 2]))
    expect preview(volunteer, merge).json_at("after")
      == `[{"id":1,"name":"Ann Lee","excess_cents":200}]`
    expect previewed(merge) == "1 Ann Lee 0, 2 Annie Lee 0, 3 A. Lee 0 -> 1 Ann Lee 200"
    expect open_refunds() == []

    expect approve(merge).status() == 200
    expect volunteer.get("/refunds").int_at("items.0.id") == 1 and open_refunds() == [(3, 200)]
    expect refusal(preview(volunteer, merge)) == "409 already_decided"
    expect preview(volunteer, 9).status() == 404
  })
}

test "a reattribution's preview needs no agreement, and changes no task or report" {
  with_campaign(volunteer => {
    (ann, bo) = (enter_donor(volunteer, "Ann"), enter_donor(volunteer, "Bo"))
    marriage = created(marry(volunteer, ann, bo))
    gift = give(volunteer, ann, 2000, "2026-05-01")
    _ = give(volunteer, bo, 800, "2026-06-01")
    report = created(file_through("2026-06-30"))
    move = created(propose_move(volunteer, gift, ann, bo, 1000))
    tasks = volunteer.get("/refunds").body

    expect previewed(move) == "1 Ann 1000, 2 Bo 0 -> 1 Ann 0, 2 Bo 800"
    expect volunteer.get("/refunds").body == tasks and entries(report) == []
    expect refusal(approve(move)) == "409 needs_agreement"

    expect treasurer().delete("/marriages/{marriage}").status() == 204
    expect refusal(preview(volunteer, move)) == "409 not_married"
  })
}

test "a separation's preview has one person before, and two after" {
  with_campaign(volunteer => {
    for name in ["Ann Lee", "Annie Lee"] {
      _ = give(volunteer, enter_donor(volunteer, name), 800, "2026-05-01")
    }

    enact(propose_merge(volunteer, 1, [2]))
    separation = created(propose_separation(volunteer, 2, 1))
    expect previewed(separation) == "1 Ann Lee 600 -> 1 Ann Lee 0, 2 Annie Lee 0"
  })
}

test "in a preview, a record leaves with its own merges and refunds, in every election" {
  with_campaign(volunteer => {
    general = add_election("General", 500)
    for name in ["A", "B", "C", "D"] {
      donor = enter_donor(volunteer, name)
      _ = give(volunteer, donor, if donor == 1 { 1100 } else { 600 }, "2026-05-01")
      _ = give(volunteer, donor, 300, "2026-05-01", general)
    }

    expect pay(1, "2026-06-01").int_at("cents") == 100
    for keep in [2, 3, 4] { enact(propose_merge(volunteer, keep, [keep - 1])) }
    expect previewed(created(propose_separation(volunteer, 2, 3))) == "4 D 2500 -> 2 B 700, 4 D 300"
  })
}
