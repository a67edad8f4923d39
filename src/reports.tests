import keys
import tasks
import server/scenarios
import ./scene {
  created, database_refuses, enact, enter_donor, file_through, give, pay, propose_merge, refusal,
  test_keys, treasurer, with_campaign,
}

with scenarios
with Keys, keys.KeyChecks = test_keys()

test "each report has the gifts and paid refunds since the one before it" {
  with_campaign(volunteer => {
    ann = enter_donor(volunteer, "Ann")
    _ = give(volunteer, ann, 1300, "2027-01-31")
    _ = give(volunteer, ann, 50, "2027-02-01")
    _ = pay(1, "2027-02-05")

    expect volunteer.post("/reports", `{"through":"2027-01-31"}`).status() == 403
    expect file_through("2026-12-31").int_at("line_count") == 0
    expect file_through("2027-01-31").int_at("net_cents") == 1300
    expect refusal(file_through("2027-01-31")) == "409 already_filed"
    expect refusal(file_through("2072-02-28")) == "400 future_date"

    february = volunteer.get("/reports/{created(file_through("2027-02-28"))}/lines")
    expect february.int_at("items.size") == 2
    expect february.int_at("items.0.line.cents") == 50
    expect february.int_at("items.1.line.cents") == -300
    expect volunteer.get("/reports").text_at("items.2.starts_after") == "2027-01-31"
  })
}

test "reports that are filed at the same time don't both list a gift" {
  with_campaign(volunteer => {
    _ = give(volunteer, enter_donor(volunteer, "Ann"), 100, "2027-01-10")
    replies = tasks.map_index(3, i => file_through("2027-01-2{i}"))
    filed = replies.filter(reply => reply.status() != 409)
    expect filed.sum(reply => reply.int_at("line_count")) == 1
  })
}

test "a filed report reads the same after the register changes, and the database won't alter it" {
  with_campaign(volunteer => {
    (ann, annie) = (enter_donor(volunteer, "Ann"), enter_donor(volunteer, "Annie"))
    _ = give(volunteer, annie, 100, "2027-01-10")
    _ = created(file_through("2027-01-31"))
    paths = ["/reports/1", "/reports/1/lines"]
    as_filed = paths.map(path => volunteer.get(path).body)

    expect treasurer().patch("/donors/{annie}", `{"name":"Anne"}`).status() == 200
    _ = give(volunteer, ann, 200, "2027-01-11")
    enact(propose_merge(volunteer, ann, [annie]))

    expect database_refuses("report_is_final", "update report set net_cents = 0")
    expect database_refuses("report_line_is_final", "update report_line set name = 'Anne'")
    expect database_refuses("report_line_is_kept", "delete from report_line")
    expect database_refuses(
      "report_line_was_filed",
      """
        insert into report_line (report_id, number, {line_columns})
        select report_id, 2, {line_columns} from report_line
        """,
    )
    expect paths.map(path => volunteer.get(path).body) == as_filed

    _ = created(file_through("2027-02-28"))
    expect database_refuses("report_is_kept", "delete from report where id = 2")
  })
}
