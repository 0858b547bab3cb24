import ./flows { ranked_plan_of }

const gold = 1
const bronze = 2
const backup = 3
const web = 4

fn sample_credits() -> Credits {
  Credits(
    ranked_plan_of(
      "link,,50,50,,, gold,link,0,90,,,8 bronze,link,0,20,,,1 backup,link,0,20,,1,5 "
        + "web,backup,0,20,,,"
    )
  )
}

// Leaves out the root's.
fn Credits.all(self) -> List<Int> {
  @accounts[1..].map(account => account.base + account.weight * @gains_of(account.tier))
}

test "siblings of one priority gain together, until the chosen one has credit" {
  var credits = sample_credits()
  credits.gain_for(gold)
  credits.gain_for(bronze)
  expect credits.all() == [8, 1, 0, 0]

  credits.spend(gold, 24)
  credits.spend(bronze, 24)
  expect credits.gains_needed(gold) == 4 and credits.gains_needed(bronze) == 25
  credits.gain_for(gold)
  expect credits.all() == [8, -20, 0, 0]
}

test "a tick's end limits the credit of a backlogged class, takes an idle one's, and forgives no debt" {
  var credits = sample_credits()
  credits.spend(bronze, 99)
  credits.spend(web, 7)
  credits.gain_for(bronze)
  credits.gain_for(backup)
  expect credits.all() == [800, 1, 5, -7]

  // Gold's ceiling counts as the link's 50, so the mark is 7.
  credits.end_tick([false, true, false, false, false])
  expect credits.all() == [7 * 8, 0, 0, -7]
}

test "a backlogged class's last cost raises the mark for those with a higher lead" {
  var credits = sample_credits()
  credits.spend(bronze, 69)
  credits.spend(bronze, 30)
  credits.gain_for(bronze)
  credits.end_tick([false, true, true, false, false])
  expect credits.all() == [(1 + 30) * 8, 1, 0, 0]

  // It's chosen again, for a packet that its own tokens pay for.
  credits.spend(bronze, 0)
  credits.end_tick([false, true, true, false, false])
  expect credits.all() == [7 * 8, 1, 0, 0]
}

test "a class keeps its last cost while it's idle" {
  var credits = sample_credits()
  credits.spend(bronze, 30)
  credits.end_tick([false, false, false, false, false])
  credits.gain_for(bronze)
  credits.end_tick([false, true, true, false, false])
  expect credits.all() == [31 * 8, 1, 0, 0]
}

test "no class raises the mark for another priority, or for another parent's children" {
  var credits = sample_credits()
  for class in [bronze, backup, web] {
    credits.spend(class, 99)
    credits.gain_for(class)
  }

  credits.end_tick([false, true, false, true, true])
  expect credits.all() == [7 * 8, 0, 1, 1]
}

test "classes that are above the mark together keep the difference between their leads" {
  var credits =
    Credits(ranked_plan_of("link,,50,50,,, a,link,0,50,,,10 b,link,0,50,,,4 c,link,0,50,,,1"))
  credits.spend(1, 45)
  credits.spend(3, 99)
  credits.gain_for(3)
  expect credits.all() == [955, 400, 1]

  // The mark is 5, and the leads are 96 and 100.
  credits.end_tick([false, true, true, false])
  expect credits.all() == [955 - 91 * 10, 400 - 91 * 4, 0]
}
