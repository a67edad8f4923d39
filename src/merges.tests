import keys
import sql
import tasks
import server/scenarios
import ./scene {
  approve, created, database_refuses, enact, enter_donor, give, open_refunds, propose_merge,
  propose_separation, refusal, test_keys, treasurer, with_campaign,
}

with scenarios
with Keys, keys.KeyChecks = test_keys()

test "three small donors are one person once the treasurer approves, until they're separated" {
  with_campaign(volunteer => {
    [ann, annie, lee] = ["Ann Lee", "Annie Lee", "A. Lee"].map(name => enter_donor(volunteer, name))
      else panic("there are three")
    latest = give(volunteer, ann, 400, "2027-01-30")
    _ = give(volunteer, annie, 400, "2027-01-10")
    _ = give(volunteer, lee, 400, "2027-01-20")

    proposal = created(propose_merge(volunteer, ann, [annie, lee]))
    for verb in ["approve", "reject"] {
      expect volunteer.post("/proposals/{proposal}/{verb}", "").status() == 403
    }

    expect open_refunds() == []
    expect approve(proposal).text_at("status") == "approved"
    expect open_refunds() == [(latest, 200)]
    expect volunteer.get("/donors").int_at("items.size") == 1
    expect volunteer.get("/donors?name=annie").int_at("items.0.id") == ann

    enact(propose_separation(volunteer, lee, ann))
    expect open_refunds() == []
    expect refusal(approve(proposal)) == "409 already_decided"
  })
}

test "a separated record takes along those that were merged into it" {
  with_campaign(volunteer => {
    given = ["A", "B", "C", "D"].map(
      name => give(volunteer, enter_donor(volunteer, name), 600, "2027-01-10")
    )
    for keep in [3, 2, 1] { enact(propose_merge(volunteer, keep, [keep + 1])) }
    expect open_refunds() == [(given[1], 200), (given[2], 600), (given[3], 600)]
    expect refusal(propose_separation(volunteer, 3, 1)) == "409 not_merged"

    enact(propose_separation(volunteer, 3, 2))
    expect open_refunds() == [(given[1], 200), (given[3], 200)]
  })
}

test "a merge needs different donors who exist, and a rejected one changes nothing" {
  with_campaign(volunteer => {
    (ann, bo) = (enter_donor(volunteer, "Ann"), enter_donor(volunteer, "Bo"))
    expect refusal(propose_merge(volunteer, ann, [bo, ann])) == "400 same_donor"
    expect propose_merge(volunteer, ann, []).status() == 400
    expect propose_merge(volunteer, ann, [9]).status() == 404

    proposal = created(propose_merge(volunteer, ann, [bo]))
    expect volunteer.get("/proposals?status=pending").text_at("items.0.change.kind") == "merge"
    expect treasurer().post("/proposals/{proposal}/reject", "").text_at("status") == "rejected"
    expect refusal(approve(proposal)) == "409 already_decided"
    expect volunteer.get("/proposals?status=pending").int_at("items.size") == 0
    expect volunteer.get("/donors").int_at("items.size") == 2
  })
}

test "of two opposite merges that are approved at once, one is refused" {
  with_campaign(volunteer => {
    (ann, bo) = (enter_donor(volunteer, "Ann"), enter_donor(volunteer, "Bo"))
    both = [
      created(propose_merge(volunteer, ann, [bo])),
      created(propose_merge(volunteer, bo, [ann])),
    ]
    expect tasks.map_index(2, i => approve(both[i]).status()).sorted() == [200, 409]
    expect volunteer.get("/donors").int_at("items.size") == 1
  })
}

test "a gift that arrives during a merge is counted with the whole person's" {
  with_campaign(volunteer => {
    (ann, annie) = (enter_donor(volunteer, "Ann"), enter_donor(volunteer, "Annie"))
    later = give(volunteer, ann, 700, "2027-01-20")
    proposal = created(propose_merge(volunteer, ann, [annie]))
    _ = tasks.map_index(2, i => {
      if i == 0 {
        approve(proposal).int_at("id")
      } else {
        give(volunteer, annie, 700, "2027-01-10")
      }
    })

    expect open_refunds() == [(later, 400)]
  })
}

test "the database refuses links that loop, or whose kept record isn't the end of the chain" {
  with_campaign(volunteer => {
    for name in ["A", "B", "C", "D", "E"] { _ = enter_donor(volunteer, name) }
    for keep in [3, 2, 1] { enact(propose_merge(volunteer, keep, [keep + 1])) }

    for target in [2, 3, 4] {
      expect database_refuses(
        "merges_have_no_loop",
        "update donor set merged_into = {target} where id = 2",
      )
    }

    rule = "kept_record_ends_chain"
    expect database_refuses(rule, "update donor set kept_id = 3 where id = 4")
    expect database_refuses(rule, "update donor set kept_id = 5 where kept_id = 1")
    expect database_refuses(rule, "update donor set kept_id = 5, merged_into = 5 where id = 1")
    expect database_refuses(rule, "update donor set kept_id = 4, merged_into = 4 where id = 1")
    expect database_refuses(
      "donor_begins_unmerged",
      "insert into donor (id, name, merged_into, kept_id) values (6, 'F', 7, 1), (7, 'G', 6, 1)",
    )
    expect database_refuses("donor_is_kept", "delete from donor where id = 4")
  })
}

test "the database lets a link change only as the treasurer has approved" {
  with_campaign(volunteer => {
    for name in ["A", "B", "C"] { _ = enter_donor(volunteer, name) }

    rule = "links_follow_approvals"
    link: sql.Statement = "update donor set kept_id = 1, merged_into = 1 where id = 2"
    proposal = created(propose_merge(volunteer, 1, [2, 3]))
    expect database_refuses(rule, link)

    expect approve(proposal).status() == 200
    expect database_refuses(rule, "update donor set kept_id = null, merged_into = null")
    expect database_refuses(rule, "update donor set merged_into = 3 where id = 2")

    enact(propose_separation(volunteer, 2, 1))
    expect database_refuses(rule, link)
  })
}
