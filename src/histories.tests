// Random histories of the whole register. Each step is taken on both the server and the plain model
// (history_steps.tests), and the two are compared after it (history_checks.tests).
import keys
import server/scenarios
import ./history_steps { all_tasks, start_run }
import ./model { donor_count }
import ./scene { parts_shown, test_keys, with_campaign }

with scenarios
with Keys, keys.KeyChecks = test_keys()

test "refund tasks, donors' views and amended reports agree with the plain model" {
  set_time_limit(5m)
  seed = each(1..=8)
  with_campaign(volunteer => {
    var run = start_run(volunteer, seed)
    for _ in 0..200 {
      match run.between(1, 44) {
        1..=6 => run.give_unpledged()
        7..=10 => run.merge_some()
        11..=13 => run.separate_one()
        14..=21 => run.move_part()
        22..=25 => run.take_up_proposal()
        26..=27 => run.pay_oldest_task()
        28 => run.void_gift()
        29 => run.change_limit()
        30..=32 => run.correct_details()
        33..=34 => run.marry_two()
        35 => run.remove_marriage()
        36..=37 => run.make_pledge()
        38..=40 => run.give_toward_pledge()
        41 => run.cancel_pledge()
        42..=43 => run.pay_recent_task()
        else => run.file_report()
      }

      run.compare()
    }
  })
}

test "however tasks were replaced, a check is recorded exactly if its money is still owed" {
  set_time_limit(5m)
  seed = each(1..=8)
  with_campaign(volunteer => {
    var run = start_run(volunteer, seed)
    for _ in 0..10 { run.give_unpledged() }
    for _ in 0..30 {
      match run.between(1, 10) {
        1..=2 => run.give_unpledged()
        3..=4 => run.merge_some()
        5 => run.separate_one()
        6..=7 => run.move_part()
        8 => run.void_gift()
        else => run.change_limit()
      }
    }

    var sent = all_tasks() + all_tasks()  // Each is sent twice.
    run.rng.shuffle(edit sent)
    for task in sent {
      run.try_paying(task)
      run.compare()
    }
  })
}

test "as people are merged, separated and told apart, the duplicates agree with the plain model" {
  set_time_limit(5m)
  seed = each(1..=8)
  with_campaign(volunteer => {
    var run = start_run(volunteer, seed)
    for donor in 1..=donor_count { run.make_alike(donor) }
    for _ in 0..100 {
      match run.between(1, 30) {
        1..=4 => run.give_unpledged()
        5..=8 => run.merge_some()
        9..=12 => run.separate_one()
        13..=14 => run.move_part()
        15..=16 => run.take_up_proposal()
        17 => run.pay_oldest_task()
        18 => run.void_gift()
        19 => run.change_limit()
        20..=22 => run.make_alike(run.any_donor())
        23 => run.marry_two()
        24 => run.remove_marriage()
        25..=26 => run.distinguish_two()
        27..=28 => run.remove_distinction()
        else => run.merge_listed()
      }

      run.compare()
      run.compare_duplicates()
      for _, (one, other) in run.model.distinctions {
        expect volunteer.get("/donors/{one}").int_at("id")
          != volunteer.get("/donors/{other}").int_at("id")
      }
    }
  })
}

test "whatever follows, a corrected gift is as if it had been entered under its new record" {
  set_time_limit(5m)
  (seed, gift_count) = (each(1..=8), 8)
  with_campaign(volunteer => {
    var run = start_run(volunteer, seed)
    run.make_pledge()
    for _ in 0..gift_count { run.give_toward_pledge() }
    while run.model.shares.size < gift_count { run.give_unpledged() }
    for _ in 0..100 {
      match run.between(1, 30) {
        1..=12 => run.correct_donor_of(run.between(1, gift_count))
        13..=14 => run.merge_some()
        15..=16 => run.separate_one()
        17..=21 => run.move_part()
        22..=23 => run.take_up_proposal()
        24 => run.pay_recent_task()
        25 => run.void_gift()
        26 => run.change_limit()
        27 => run.correct_details()
        28 => run.marry_two()
        29 => run.remove_marriage()
        else => run.file_report()
      }

      run.compare()
    }

    for gift, shares in run.model.shares.group_by(share => share.gift) {
      expect parts_shown(gift)
        == shares.filter(share => share.cents > 0).map(share => (share.donor, share.cents))
    }
  })
}
