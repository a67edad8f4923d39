// Tests that find a request for every route by themselves, so they also cover routes added later.
import server/access_test { Customer }
import server/request_search
import server/scenarios
import server/test_db
import ./scene {
  add_election, agree, correct_gift, created, distinguish, enact, enter_donor, file_through, give,
  marry, new_volunteer, pay, preview, promise, propose_merge, propose_move, propose_separation,
  reattribute, set_limit, test_keys, treasurer, with_campaign,
}

with scenarios
with Keys, keys.KeyChecks = test_keys()

fn with_server(scene: fn()) { with_campaign(_ => scene()) }

// Leaves a paid refund, an open one, and a proposal of each kind that's ready to be approved.
fn set_up(name: Str) -> Customer {
  (volunteer, election) = (new_volunteer(name), add_election("{name} for mayor", 1000))
  [ann, annie, anne, lee, bo] = ["Ann", "Annie", "Anne", "Lee", "Bo"].map(
    first => enter_donor(volunteer, "{first} {name}")
  ) else panic("there are five")
  next_pair = volunteer.get("/duplicates?limit=1").text_at("next")
  _ = volunteer.get("/duplicates?after={next_pair}")
  _ = created(marry(volunteer, ann, bo))
  _ = created(distinguish(treasurer(), lee, bo))
  _ = promise(volunteer, ann, 500, election)
  joint = give(volunteer, ann, 1600, "2027-01-10", election)
  _ = correct_gift(give(volunteer, anne, 400, "2027-01-20", election), annie)
  _ = created(file_through(if name == access_test.names[0] { "2027-01-15" } else { "2027-01-22" }))
  reattribute(volunteer, joint, ann, bo, 300)
  _ = pay(volunteer.get("/donors/{ann}").int_at("refunds.0.id"), "2027-01-25")
  enact(propose_merge(volunteer, ann, [annie, anne]))
  set_limit(900, election)

  // Without an example of a preview, each search starts dozens of servers in looking for one.
  _ = preview(volunteer, created(propose_merge(volunteer, ann, [lee])))
  _ = created(propose_separation(volunteer, annie, ann))
  _ = agree(volunteer, created(propose_move(volunteer, joint, ann, bo, 100)), bo)

  treasurers_own: List<Sql> = [
    "select id, role, token_hash::text from account",
    "select * from election",
    "select id, status from proposal where status <> 'pending'",
    "select id, merged_into from donor where merged_into is not null",
    "select part.* from part join gift on gift.id = gift_id where part.donor_id <> gift.donor_id",
    "select id from gift where voided_by is not null",
    "select id, paid_to::text from refund where status = 'paid'",
    "select * from report",
    "select * from distinction",
    // The first set-up's last three proposals name all five of its donors.
    """
      select id, name, address from donor
      where id <= 5
        and not exists (select from proposal where id between 3 and 5 and status <> 'pending')
      """,
    """
      select gift_id, name from report_line
      union
      select gift_id, name from amendment where gift_id in (select gift_id from report_line)
      """,
  ]
  Customer {
    people: [treasurer(), volunteer],
    never_changes: treasurers_own.map(query => ([volunteer], query)),
  }
}

test "no route lets a stranger in, or a volunteer do the treasurer's work" {
  set_time_limit(5m)
  access_test.run(with_server, set_up, [:shared("/*")], read_rows: test_db.rows)
}

test "no request breaks one of the database's rules, or gets a 500" (seed: request_search.Seed) {
  set_time_limit(5m)
  request_search.run(with_server, seed, set_up, requests: 150)
}
