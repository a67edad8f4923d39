import keys
import sql
import tasks
import server/scenarios { set_peer }
import server/test_db
import ./reports { line_columns }
import ./scene {
  agree, created, database_refuses, database_refuses_together, enact, enter_donor, file_through,
  give, marry, open_refunds, propose_merge, propose_move, propose_separation, test_keys, treasurer,
  with_campaign,
}

with scenarios
with Keys, keys.KeyChecks = test_keys()

test "a route waits for another program's change, and then sees it" {
  with_campaign(volunteer => {
    ann = enter_donor(volunteer, "Ann")
    set_peer("sql", :slow(10ms))
    _ = tasks.map_index(2, i => {
      if i == 0 {
        with db.Pool = db.new_pool(), db.Db = test_db.of_scene() {
          db.read_committed(tx => {
            _ = tx.execute_one<Int>("update election set limit_cents = 500 returning id")
            for _ in 0..100 { _ = tx.one<Int>("select 1") }  // This holds it open for a second.
          })
        }
      } else {
        _ = tasks.sleep(500ms)
        _ = give(volunteer, ann, 600, "2027-01-10")
      }
    })

    expect open_refunds() == [(1, 100)]
  })
}

test "the database refuses a writer whose snapshot could be out of date" {
  with_campaign(_ => {
    with db.Pool = db.new_pool(), db.Db = test_db.of_scene() {
      var reason = ""
      db.serializable(tx => tx.execute("update election set limit_cents = 500")) catch e {
        reason = e.detail()
      }

      expect reason.contains("writers_take_turns")
    }
  })
}

// The writes below are what a route would send if it forgot to recheck.
fn approval() -> sql.Statement {
  "update proposal set status = 'approved', decided_by = 1 where status = 'pending'"
}

fn gift_of_a_cent(donor: Int) -> List<sql.Statement> {
  [
    """
      insert into gift (id, donor_id, election_id, received_on, cents, entered_by)
      values (99, {donor}, 1, '2027-01-31', 1, 2)
      """,
    "insert into part (gift_id, donor_id, cents) values (99, {donor}, 1)",
  ]
}

fn relinking(donor: Int, target: Int?) -> List<sql.Statement> {
  [approval(), "update donor set kept_id = {target}, merged_into = {target} where id = {donor}"]
}

fn move_of_a_cent(gift: Int, to: Int) -> List<sql.Statement> {
  [
    approval(),
    "update part set cents = cents - 1 where gift_id = {gift}",
    "insert into part (gift_id, donor_id, cents) values ({gift}, {to}, 1)",
  ]
}

const task_rule: Str = "tasks_match_excess"

test "the database refuses a task that's missing, a cent off, not due or on an earlier gift" {
  with_campaign(volunteer => {
    ann = enter_donor(volunteer, "Ann")
    later = give(volunteer, ann, 600, "2027-01-20")
    earlier = give(volunteer, ann, 600, "2027-01-10")
    within_limit = give(volunteer, enter_donor(volunteer, "Bo"), 1000, "2027-01-10")

    cancel: sql.Statement = "update refund set status = 'canceled' where status = 'open'"
    expect database_refuses(task_rule, cancel)

    // Each gift has one part, so their ids are the same.
    for (part, cents) in [(later, 199), (later, 201), (earlier, 200)] {
      expect database_refuses_together(task_rule, [
        cancel,
        "insert into refund (part_id, cents) values ({part}, {cents})",
      ])
    }

    expect database_refuses(
      task_rule,
      "insert into refund (part_id, cents) values ({within_limit}, 1)",
    )
    expect open_refunds() == [(later, 200)]
  })
}

test "the database refuses any change to an excess that leaves its tasks as they were" {
  with_campaign(volunteer => {
    (ann, bo) = (enter_donor(volunteer, "Ann"), enter_donor(volunteer, "Bo"))
    gift = give(volunteer, ann, 1200, "2027-01-10")
    _ = give(volunteer, bo, 1000, "2027-01-10")
    expect database_refuses_together(task_rule, gift_of_a_cent(bo))
    expect database_refuses(task_rule, "update gift set voided_by = 1 where id = {gift}")
    for limit in [999, 1001] {
      expect database_refuses(task_rule, "update election set limit_cents = {limit}")
    }

    merge = propose_merge(volunteer, ann, [bo])
    expect database_refuses_together(task_rule, relinking(bo, ann))
    enact(merge)

    separation = propose_separation(volunteer, bo, ann)
    expect database_refuses_together(task_rule, relinking(bo, none))
    enact(separation)

    _ = created(marry(volunteer, ann, bo))
    _ = agree(volunteer, created(propose_move(volunteer, gift, ann, bo, 1)), bo)
    expect database_refuses_together(task_rule, move_of_a_cent(gift, bo))
  })
}

test "the database checks the tasks of the person whom a record leaves" {
  with_campaign(volunteer => {
    (ann, annie) = (enter_donor(volunteer, "Ann"), enter_donor(volunteer, "Annie"))
    for donor in [annie, ann] { _ = give(volunteer, donor, 600, "2027-01-10") }
    enact(propose_merge(volunteer, ann, [annie]))
    _ = created(propose_separation(volunteer, annie, ann))
    expect database_refuses_together(task_rule, relinking(annie, none))
  })
}

const report_rule: Str = "reports_match_register"

test "the database refuses any change to a filed period that has no amendment" {
  with_campaign(volunteer => {
    (ann, bo) = (enter_donor(volunteer, "Ann"), enter_donor(volunteer, "Bo"))
    gift = give(volunteer, ann, 100, "2027-01-10")
    _ = give(volunteer, enter_donor(volunteer, "Cy"), 1300, "2027-01-10")
    _ = created(file_through("2027-01-31"))

    expect database_refuses("gift_keeps_its_terms", "update gift set received_on = '2027-02-01'")
    expect database_refuses_together(report_rule, gift_of_a_cent(bo))
    expect database_refuses(report_rule, "update gift set voided_by = 1 where id = {gift}")
    expect database_refuses(report_rule, "update donor set name = 'Anne' where id = {ann}")
    expect database_refuses_together(report_rule, [
      "update refund set status = 'paid', paid_on = '2027-01-31', paid_by = 1",
      "update part set refunded_cents = 300 where cents = 1300",
    ])

    merge = propose_merge(volunteer, bo, [ann])
    expect database_refuses_together(report_rule, relinking(ann, bo))
    enact(merge)

    separation = propose_separation(volunteer, ann, bo)
    expect database_refuses_together(report_rule, relinking(ann, none))
    enact(separation)

    _ = created(marry(volunteer, ann, bo))
    _ = agree(volunteer, created(propose_move(volunteer, gift, ann, bo, 1)), bo)
    expect database_refuses_together(report_rule, move_of_a_cent(gift, bo))
  })
}

test "the database checks the details that a line takes from a record with no gifts" {
  with_campaign(volunteer => {
    (ann, annie) = (enter_donor(volunteer, "Ann"), enter_donor(volunteer, "Annie"))
    _ = give(volunteer, ann, 100, "2027-01-10")
    enact(propose_merge(volunteer, ann, [annie]))
    _ = created(file_through("2027-01-31"))
    expect database_refuses(report_rule, "update donor set address = '1 Elm St' where id = {annie}")
    expect database_refuses(report_rule, "update donor set occupation = 'Cook' where id = {annie}")
    expect database_refuses(report_rule, "update donor set employer = 'Acme' where id = {annie}")

    expect volunteer.patch("/donors/{annie}", `{"employer":"Acme"}`).status() == 200
    _ = created(propose_separation(volunteer, annie, ann))
    expect database_refuses_together(report_rule, relinking(annie, none))
  })
}

test "the database refuses an amendment entry that's doubled, or in the wrong report" {
  with_campaign(volunteer => {
    ann = enter_donor(volunteer, "Ann")
    _ = give(volunteer, ann, 100, "2027-01-31")
    filed = ["2027-01-31", "2027-02-28"].map(day => created(file_through(day)))
    _ = treasurer().patch("/donors/{ann}", `{"name":"Anne"}`)
    for report in filed {
      for action in ["remove", "add"] {
        expect database_refuses(report_rule, """
          insert into amendment (report_id, action, cause, {line_columns})
          select {report}, action, cause, {line_columns} from amendment where action = {action}
          """)
      }
    }
  })
}

fn report_with_no_lines(after: Str, through: Str, line_count: Int = 0) -> sql.Statement {
  """
    insert into report (starts_after, through, line_count, net_cents, filed_by)
    values ({after}::date, {through}::date, {line_count}, 0, 1)
    """
}

test "the database refuses a report that leaves out a gift, a day or a line that it counts" {
  with_campaign(volunteer => {
    _ = give(volunteer, enter_donor(volunteer, "Ann"), 100, "2027-01-20")
    _ = created(file_through("2027-01-10"))
    expect database_refuses(report_rule, report_with_no_lines("2027-01-10", "2027-01-20"))
    expect database_refuses(
      "report_totals_its_lines",
      report_with_no_lines("2027-01-10", "2027-01-19", line_count: 1),
    )
    for after in ["2027-01-09", "2027-01-11"] {
      expect database_refuses("report_follows_the_last", report_with_no_lines(after, "2027-01-19"))
    }
  })
}
