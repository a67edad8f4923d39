import keys
import server/scenarios { anonymous }
import ./scene { test_keys, treasurer, with_campaign, with_token }

with scenarios
with Keys, keys.KeyChecks = test_keys()

test "only the treasurer hands out tokens, and a new token ends the last one" {
  with_campaign(volunteer => {
    expect volunteer.get("/elections").status() == 200
    expect anonymous().get("/elections").status() == 401
    expect volunteer.post("/accounts", `{"name":"Me","role":"treasurer"}`).status() == 403
    expect volunteer.post("/accounts/1/token", "").status() == 403
    expect treasurer().post("/accounts/2/token", "").status() == 201
    expect volunteer.get("/elections").status() == 401
  })
}

test "a deputy can't get a second token for the first treasurer's account" {
  with_campaign(_ => {
    _ = treasurer().post("/accounts", `{"name":"Deputy","role":"treasurer"}`)
    deputy = with_token("Deputy", treasurer().post("/accounts/3/token", "").text_at("token"))
    expect deputy.post("/accounts/1/token", "").status() == 409
    expect treasurer().get("/elections").status() == 200
  })
}
