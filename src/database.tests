import keys
import sql
import server/scenarios { becomes_true, start }
import server/test_db
import ./main
import ./scene {
  approve, correct_gift, database_refuses, enter_donor, entries, file_through, found_by, give,
  open_refunds, parts_shown, paths_in, pay, reattribute, refusal, set_limit, test_keys, treasurer,
  with_campaign, with_token,
}

with scenarios
with Keys, keys.KeyChecks = test_keys()

const first_release_steps = 26

// The later migrations take more than the 10 simulated seconds that `autostart` would wait.
fn after_upgrade(inserts: [Sql], scene: fn()) {
  old_steps = Migrations.steps[..first_release_steps]
  test_db.run(main.main, old_steps, autostart: false, inserts: inserts, () => {
    start([])
    expect becomes_true(1m, () => treasurer().get("/healthz").end is :status(200))
    scene()
  })
}

// Annie is merged into Ann, and gave 1,600 cents, of which 400 were moved to Ann's husband.
const old_rows: Sql = """
  insert into election (name, limit_cents) values ('Primary', 1000);
  insert into donor (name, kept_id, merged_into)
    values ('Ann', null, null), ('Annie', 1, 1), ('Bo', null, null);
  insert into marriage (donor_id, spouse_id) values (1, 3);
  with entered as (
    insert into gift (donor_id, election_id, received_on, cents, entered_by)
    values (2, 1, '2027-01-10', 1600, 1))
  insert into part (gift_id, donor_id, cents) values (1, 2, 1200), (1, 3, 400);
  insert into refund (part_id, cents) values (1, 200);
  insert into proposal (status, proposed_by, decided_by, change, agreement) values
    ('approved', 1, 1,
      jsonb_build_object('kind', 'merge', 'keep_id', 1, 'duplicate_ids', array[2]), null),
    ('approved', 1, 1,
      jsonb_build_object(
        'kind', 'reattribution', 'gift_id', 1, 'from_id', 2, 'to_id', 3, 'cents', 400),
      jsonb_build_object(
        'signed_by', 3, 'signed_on', '2027-01-11', 'document', 'Letter', 'recorded_by', 1));
  insert into report (through, line_count, net_cents, filed_by) values ('2027-01-31', 2, 1600, 1);
  insert into report_line (report_id, number, dated, election_id, gift_id, cents, person_id, name)
    values (1, 1, '2027-01-10', 1, 1, 1200, 1, 'Ann'), (1, 2, '2027-01-10', 1, 1, 400, 3, 'Bo')
  """

test "a register from the first release passes the later rules, and can still be changed" {
  after_upgrade([old_rows], () => {
    expect database_refuses("tasks_match_excess", "update refund set status = 'canceled'")

    reattribute(treasurer(), 1, 2, 3, 150)
    expect parts_shown(1) == [(2, 1050), (3, 550)] and open_refunds() == [(1, 50)]
    expect treasurer().get("/reports/1/amendments").int_at("items.size") == 4
  })
}

test "records that an earlier release entered are matched, weighed and found" {
  namesake: Sql = """
    insert into donor (name) values ('Dr. ÁNNIE');
    with entered as (
      insert into gift (donor_id, election_id, received_on, cents, entered_by)
      values (4, 1, '2027-02-10', 300, 1))
    insert into part (gift_id, donor_id, cents) values (2, 4, 300)
    """
  after_upgrade([old_rows, namesake], () => {
    expect treasurer().get("/duplicates").json_at("items")
      == `[{"people":[{"id":1,"name":"Ann"},{"id":4,"name":"Dr. ÁNNIE"}],`
        + `"match":"weak","new_excess_cents":300}]`
    expect found_by("annie") == [1, 4]
  })
}

test "invisible text that an earlier release saved still shows, is ignored and can be corrected" {
  unseen: Sql = """
    insert into donor (name, address, occupation, employer) values
      (chr(8203), chr(8288), chr(173), chr(65279)),
      ('Ann L' || chr(173) || 'ee', '1 E' || chr(8203) || 'lm St', null, null),
      ('Ann Lee', '1 Elm St', null, null),
      ('Annie Lee', chr(8203), null, null)
    """
  after_upgrade([old_rows, unseen], () => {
    pairs = treasurer().get("/duplicates")
    expect paths_in(pairs, "items").map(at => pairs.text_at("{at}.match"))
      == ["strong", "weak", "weak"]
    expect found_by("lee an\u{200d}n") == [5, 6, 7]

    _ = give(treasurer(), 4, 100, "2027-01-10")
    expect treasurer().get("/donors/4").text_at("records.0.name") == "\u{200b}"
    expect treasurer().patch("/donors/4", `{"name":"\u200b"}`).status() == 400

    corrected = treasurer().patch("/donors/4", `{"address":null,"employer":"Acme"}`)
    expect ["name", "occupation", "employer"].map(field => corrected.text_at(field))
      == ["\u{200b}", "\u{ad}", "Acme"]
    expect not corrected.contains(`"address"`)
  })
}

test "an earlier release's gift can be corrected, unless it was reattributed" {
  mistake: Sql = """
    with entered as (
      insert into gift (donor_id, election_id, received_on, cents, entered_by)
      values (3, 1, '2027-02-10', 300, 1))
    insert into part (gift_id, donor_id, cents) values (2, 3, 300)
    """
  after_upgrade([old_rows, mistake], () => {
    cy = enter_donor(treasurer(), "Cy")
    expect refusal(correct_gift(1, cy)) == "409 reattributed"
    expect correct_gift(2, cy).status() == 200 and parts_shown(2) == [(cy, 300)]
  })
}

test "an earlier release's parts keep their order, and a new one follows them" {
  after_upgrade([old_rows], () => {
    reattribute(treasurer(), 1, 3, 1, 100)
    expect parts_shown(1) == [(2, 1200), (3, 300), (1, 100)]
    expect open_refunds() == [(1, 100), (1, 200)]
  })
}

test "a refund that an earlier release paid doesn't say who was paid" {
  payment: Sql = """
    with paid as (update refund set status = 'paid', paid_on = '2027-02-01', paid_by = 1)
    update part set refunded_cents = 200 where id = 1
    """
  after_upgrade([old_rows, payment], () => {
    for path in ["/refunds", "/donors/1"] {
      shown = treasurer().get(path)
      expect shown.contains("paid_on") and not shown.contains("paid_to")
    }

    set_limit(900)
    expect pay(2, "2027-02-02").json_at("paid_to") == `{"name":"Ann"}`
  })
}

test "an agreement that an earlier release recorded still counts, whatever its date" {
  agreed: Sql = """
    insert into proposal (proposed_by, change, agreement)
    select 1, change, agreement || jsonb_build_object('signed_on', '1999-01-01')
    from proposal where id = 2
    """
  after_upgrade([old_rows, agreed], () => {
    expect approve(3).status() == 200
    expect parts_shown(1) == [(2, 800), (3, 800)]
  })
}

test "dates before 2000 that an earlier release saved still show, and such a gift can be voided" {
  mistyped: Sql = """
    insert into election (name, limit_cents) values ('Primary', 1000);
    insert into donor (name) values ('Ann');
    insert into pledge (donor_id, election_id, cents, due_on) values (1, 1, 100, '0026-07-01');
    with entered as (
      insert into gift (donor_id, election_id, received_on, cents, entered_by)
      values (1, 1, '0026-06-01', 500, 1))
    insert into part (gift_id, donor_id, cents) values (1, 1, 500);
    insert into report (through, line_count, net_cents, filed_by) values ('1926-12-31', 1, 500, 1);
    insert into report_line (report_id, number, dated, election_id, gift_id, cents, person_id, name)
      values (1, 1, '0026-06-01', 1, 1, 500, 1, 'Ann')
    """
  after_upgrade([mistyped], () => {
    for path in ["/gifts", "/gifts/1", "/donors/1", "/reports/1/lines"] {
      expect treasurer().get(path).contains("0026-06-01")
    }

    expect treasurer().get("/pledges/1").text_at("due_on") == "0026-07-01"
    expect file_through("2026-12-31").text_at("starts_after") == "1926-12-31"
    expect treasurer().post("/gifts/1/void", "").text_at("received_on") == "0026-06-01"
    expect entries(1) == ["voided_gift: remove Ann 500"]
  })
}

test "a token that an earlier release stored for the first treasurer stops working" {
  tokens: Sql = """
    update account set token_hash = sha256('spare');
    insert into account (name, role, token_hash) values ('Val', 'volunteer', sha256('own'))
    """
  after_upgrade([tokens], () => {
    expect with_token("Deputy", "spare").get("/elections").status() == 401
    expect with_token("Val", "own").get("/elections").status() == 200
    expect database_refuses(
      "admin_has_no_stored_token",
      "update account set token_hash = sha256('spare') where id = 1",
    )
  })
}

test "the database refuses to replace a gift or an election with another that has its id" {
  with_campaign(volunteer => {
    _ = give(volunteer, enter_donor(volunteer, "Ann"), 250, "2027-01-05")
    expect database_refuses(
      "gift_is_kept",
      """
        with gone as (delete from gift returning *)
        insert into gift (id, donor_id, election_id, received_on, cents, entered_by)
        select id, donor_id, election_id, received_on + 1, cents, entered_by from gone
        """,
    )
    expect database_refuses(
      "election_is_kept",
      """
        with gone as (delete from election returning *)
        insert into election (id, name, limit_cents) select id, name, 0 from gone
        """,
    )
  })
}
