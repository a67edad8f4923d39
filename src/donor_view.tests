import keys
import server/scenarios
import ./scene {
  add_election, enact, enter_donor, give, marry, pay, promise, propose_merge, propose_separation,
  reattribute, test_keys, with_campaign,
}

with scenarios
with Keys, keys.KeyChecks = test_keys()

test "a merge joins gifts, pledges and details in one view, and a separation restores both" {
  with_campaign(volunteer => {
    (ann, annie) = (enter_donor(volunteer, "Ann"), enter_donor(volunteer, "Annie"))
    _ = volunteer.patch("/donors/{ann}", `{"address":"1 Elm St"}`)
    _ = volunteer.patch("/donors/{annie}", `{"address":"2 Oak St","employer":"Acme"}`)
    _ = give(volunteer, ann, 300, "2027-01-20")
    earlier = give(volunteer, annie, 450, "2027-01-10")
    _ = promise(volunteer, annie, 400)
    before = [ann, annie].map(id => volunteer.get("/donors/{id}").body)

    enact(propose_merge(volunteer, ann, [annie]))
    view = volunteer.get("/donors/{annie}")
    expect view.body == volunteer.get("/donors/{ann}").body
    expect view.text_at("name") == "Ann" and view.int_at("records.size") == 2
    expect view.text_at("address") == "1 Elm St" and view.text_at("employer") == "Acme"
    expect view.json_at("missing_details") == `["occupation"]`
    expect view.int_at("gifts.size") == 2 and view.int_at("gifts.0.gift_id") == earlier
    expect view.int_at("pledges.0.outstanding_cents") == 400
    expect view.int_at("allowances.0.remaining_cents") == 250
    expect view.int_at("allowances.0.pledged_over_limit_cents") == 150

    enact(propose_separation(volunteer, annie, ann))
    expect [ann, annie].map(id => volunteer.get("/donors/{id}").body) == before
  })
}

test "an allowance counts the person's own parts in that election, less paid refunds" {
  with_campaign(volunteer => {
    (ann, bo) = (enter_donor(volunteer, "Ann"), enter_donor(volunteer, "Bo"))
    _ = marry(volunteer, ann, bo)
    _ = add_election("General", 2500)
    reattribute(volunteer, give(volunteer, ann, 1600, "2027-01-10"), ann, bo, 400)
    expect volunteer.get("/donors/{bo}").int_at("allowances.0.remaining_cents") == 600

    over = volunteer.get("/donors/{ann}")
    expect over.text_at("spouses.0.name") == "Bo"
    expect over.int_at("gifts.0.cents") == 1200 and over.int_at("gifts.0.excess_cents") == 200
    expect over.int_at("allowances.0.remaining_cents") == 0
    expect over.int_at("allowances.1.remaining_cents") == 2500

    _ = pay(over.int_at("refunds.0.id"), "2027-01-20")
    repaid = volunteer.get("/donors/{ann}")
    expect repaid.int_at("allowances.0.held_cents") == 1000
    expect repaid.int_at("allowances.0.excess_cents") == 0
  })
}
