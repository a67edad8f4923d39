import keys
import server/scenarios
import ./scene { refusal, test_keys, treasurer, with_campaign }

with scenarios
with Keys, keys.KeyChecks = test_keys()

test "only the treasurer adds an election, and only once" {
  with_campaign(volunteer => {
    general = `{"name":"General","limit_cents":2500}`
    expect volunteer.post("/elections", general).status() == 403
    expect treasurer().post("/elections", general).status() == 201
    expect refusal(treasurer().post("/elections", general)) == "409 name_taken"
    expect treasurer().post("/elections", `{"name":"Runoff","limit_cents":-1}`).status() == 400
    expect volunteer.get("/elections").int_at("items.1.limit_cents") == 2500
  })
}
