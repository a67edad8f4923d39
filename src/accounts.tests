import keys
import server/db { Schema }
import server/scenarios { TestClient, anonymous }
import server/test_db
import ./database
import ./main
import ./scene {
  created, during_long_change, new_account, new_deputy, test_keys, treasurer, with_campaign,
  with_token,
}

with scenarios
with Keys, keys.KeyChecks = test_keys()

test "only the treasurer hands out tokens, and a new token ends the last one" {
  with_campaign(volunteer => {
    expect volunteer.get("/elections").status() == 200
    expect anonymous().get("/elections").status() == 401
    expect volunteer.post("/accounts", `{"name":"Me","role":"treasurer"}`).status() == 403
    expect volunteer.post("/accounts/1/token", "").status() == 403
    expect treasurer().post("/accounts/2/token", "").status() == 201
    expect volunteer.get("/elections").status() == 401
  })
}

test "any treasurer, and nobody else, sees every account and whether it has a token" {
  test_db.run(main.main, database.Migrations.steps, () => {
    dee = new_account(treasurer(), "Dee", "treasurer")
    val = new_account(dee, "Val", "volunteer")
    _ = created(dee.post("/accounts", `{"name":"Spare","role":"treasurer"}`))

    expected = [
      `{"id":1,"name":"treasurer","role":"treasurer","has_token":true}`,
      `{"id":2,"name":"Dee","role":"treasurer","has_token":true}`,
      `{"id":3,"name":"Val","role":"volunteer","has_token":true}`,
      `{"id":4,"name":"Spare","role":"treasurer","has_token":false}`,
    ]
    for caller in [treasurer(), dee] {
      expect caller.get("/accounts").json_at("items") == "[{expected.join(",")}]"
    }

    next = dee.get("/accounts?limit=3").text_at("next")
    expect dee.get("/accounts?after={next}").json_at("items") == "[{expected[3]}]"
    expect val.get("/accounts").status() == 403
    expect anonymous().get("/accounts").status() == 401
  })
}

test "a deputy can't get a second token for the first treasurer's account" {
  with_campaign(_ => {
    expect new_deputy().post("/accounts/1/token", "").status() == 409
    expect treasurer().get("/elections").status() == 200
  })
}

test "each account has just one token that works, whichever accounts are given new ones" {
  with_campaign(volunteer => {
    var current = Map.of_pairs([(1, treasurer()), (2, volunteer), (3, new_deputy())])
    var ended = List<TestClient>()
    for id in [each(1..=3), each(1..=3)] {
      reply = current[3].post("/accounts/{id}/token", "")
      if reply.status() == 201 {
        ended.push(replace(edit current[id], with_token("Holder", reply.text_at("token"))))
      }

      for _, client in current { expect client.get("/elections").status() == 200 }
      for client in ended { expect client.get("/elections").status() == 401 }
    }
  })
}

test "a thief whose request is waiting when the token is ended can't take the account back" {
  with_campaign(_ => {
    senders = [treasurer(), new_deputy()]
    replies = during_long_change(2, i => senders[i].post("/accounts/3/token", ""))
    expect replies.map(reply => reply.status()) == [201, 401]
    expect with_token("Owner", replies[0].text_at("token")).get("/elections").status() == 200
  })
}

// Every route that writes takes a Worker, as /donors does, or a Treasurer, as /elections does.
test "a change is saved exactly if its turn comes before its token is ended" {
  (account, path) = each((2, "/donors"), (3, "/donors"), (3, "/elections"))
  ended_at = each(0..3)
  with_campaign(volunteer => {
    caller = if account == 2 { volunteer } else { new_deputy() }
    before = treasurer().get(path).int_at("items.size")
    statuses = during_long_change(3, i => {
      if i == ended_at {
        return treasurer().post("/accounts/{account}/token", "").status()
      }

      var body = json.object().put("name", "Name {i}")
      if path == "/elections" { body = body.put("limit_cents", 1000) }
      caller.post(path, body.finish()).status()
    })

    expect statuses == List.filled_by(3, i => if i <= ended_at { 201 } else { 401 })
    expect treasurer().get(path).int_at("items.size") == before + ended_at
  })
}
