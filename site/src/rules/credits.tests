// In a month of 30 days, these allow 432, 43.2 and 2,160 minutes.
const shuffled = Plan {
  id: 1,
  name: "Standard",
  levels: [
    Level { below: 99, credit: 25 },
    Level { below: 99.9, credit: 10 },
    Level { below: 95, credit: 100 },
  ],
}

test "a level is reached just past its allowance" {
  downtimes: List<Downtime> = [0, 43.2, 43.2001, 432, 432.0001, 2160.0001]
  expect downtimes.map(it => shuffled.credit(it, 30)) == [0, 0, 10, 10, 25, 100]
  expect downtimes.map(it => shuffled.next_level(it, 30)?.credit) == [10, 10, 25, 25, 100, none]
}

test "a lower level that pays less is never the next one, and takes nothing away" {
  odd = Plan {
    ..shuffled,
    levels: [Level { below: 99.9, credit: 20 }, Level { below: 99, credit: 5 }],
  }

  expect odd.next_level(100, 30) is none
  expect odd.credit(500, 30) == 20
}

test "of two levels at the same uptime, the next is the one that would be paid" {
  (small, large) = (Level { below: 99.9, credit: 10 }, Level { below: 99.9, credit: 25 })
  (first, second) = each((small, large), (large, small))
  tied = Plan { ..shuffled, levels: [first, second] }
  expect tied.next_level(0, 30) == large
  expect tied.credit(43.2001, 30) == 25
}

test "of two levels that pay the same, the one that was reached first is named" {
  (early, late) = (Level { below: 99.9, credit: 10 }, Level { below: 99, credit: 10 })
  (first, second) = each((early, late), (late, early))
  expect Plan { ..shuffled, levels: [first, second] }.level_reached(500, 30) == early
}

expect Plan { ..shuffled, levels: [] }.credit(5000, 30) == 0
expect earned_credit(1200, 7.5, "USD") == 90
expect earned_credit(99.91, 10, "USD") == 10
expect earned_credit(1_000_000_000_000, 100, "USD") == 1_000_000_000_000
expect earned_credit(1255, 10, "JPY") == 126
expect earned_credit(849.99, 99.99, "JPY") == 849
expect earned_credit(0.99, 10, "JPY") == 0
expect earned_credit(1_000_000_000_000, 100, "JPY") == 1_000_000_000_000
