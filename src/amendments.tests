import keys
import tasks
import server/scenarios
import ./scene {
  created, database_refuses, enact, enter_donor, entries, file_through, give, marry, pay,
  propose_merge, propose_separation, reattribute, test_keys, treasurer, with_campaign,
}

with scenarios
with Keys, keys.KeyChecks = test_keys()

test "a merge amends just the reported lines that it changes, and a separation amends them back" {
  with_campaign(volunteer => {
    (ann, annie) = (enter_donor(volunteer, "Ann"), enter_donor(volunteer, "Annie"))
    _ = give(volunteer, ann, 100, "2026-12-31")
    _ = give(volunteer, annie, 200, "2027-01-01")
    _ = give(volunteer, annie, 300, "2027-02-01")
    (december, january) = (created(file_through("2026-12-31")), created(file_through("2027-01-31")))

    there_and_back: List<Text> = [
      "merge: remove Annie 200",
      "merge: add Ann 200",
      "separation: remove Ann 200",
      "separation: add Annie 200",
    ]
    for _ in 0..2 {
      enact(propose_merge(volunteer, ann, [annie]))
      enact(propose_separation(volunteer, annie, ann))
    }

    expect entries(december) == []
    expect entries(january) == there_and_back + there_and_back
    expect database_refuses("amendment_is_final", "update amendment set cents = 1")
    expect database_refuses("amendment_is_kept", "delete from amendment")
  })
}

test "every other change to a filed period is amended too" {
  with_campaign(volunteer => {
    (ann, bo) = (enter_donor(volunteer, "Ann"), enter_donor(volunteer, "Bo"))
    _ = marry(volunteer, ann, bo)
    joint = give(volunteer, ann, 1600, "2027-01-10")
    january = created(file_through("2027-01-31"))

    _ = pay(1, "2027-01-31")
    reattribute(volunteer, joint, ann, bo, 500)
    _ = treasurer().patch("/donors/{bo}", `{"name":"Beau"}`)
    _ = treasurer().post("/gifts/{give(volunteer, bo, 25, "2027-01-15")}/void", "")
    expect entries(january) == [
      "paid_refund: add Ann -600",
      "reattribution: remove Ann 1600",
      "reattribution: add Ann 1100",
      "reattribution: add Bo 500",
      "corrected_details: remove Bo 500",
      "corrected_details: add Beau 500",
      "new_gift: add Beau 25",
      "voided_gift: remove Beau 25",
    ]
  })
}

test "a gift that's entered while a report is being filed is in the report or in an amendment" {
  with_campaign(volunteer => {
    (ann, filer) = (enter_donor(volunteer, "Ann"), each(0, 1))
    _ = tasks.map_index(2, i => {
      if i == filer {
        created(file_through("2027-01-31"))
      } else {
        give(volunteer, ann, 100, "2027-01-10")
      }
    })

    expect volunteer.get("/reports/1/lines").int_at("items.size") + entries(1).size == 1
  })
}
