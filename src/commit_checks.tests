import keys
import tasks
import server/scenarios { set_peer }
import server/test_db
import ./scene { enter_donor, give, open_refunds, test_keys, with_campaign }

with scenarios
with Keys, keys.KeyChecks = test_keys()

test "a route waits for another program's change, and then sees it" {
  with_campaign(volunteer => {
    ann = enter_donor(volunteer, "Ann")
    set_peer("sql", :slow(10ms))
    _ = tasks.map_index(2, i => {
      if i == 0 {
        with db.Pool = db.new_pool(), db.Db = test_db.of_scene() {
          db.read_committed(tx => {
            _ = tx.execute_one<Int>("update election set limit_cents = 500 returning id")
            for _ in 0..100 { _ = tx.one<Int>("select 1") }  // This holds it open for a second.
          })
        }
      } else {
        _ = tasks.sleep(500ms)
        _ = give(volunteer, ann, 600, "2027-01-10")
      }
    })

    expect open_refunds() == [(1, 100)]
  })
}

test "the database refuses a writer whose snapshot could be out of date" {
  with_campaign(_ => {
    with db.Pool = db.new_pool(), db.Db = test_db.of_scene() {
      var reason = ""
      db.serializable(tx => tx.execute("update election set limit_cents = 500")) catch e {
        reason = e.detail()
      }

      expect reason.contains("writers_take_turns")
    }
  })
}
