import ./flows { ranked_plan_of }

const gold = 1
const bronze = 2
const backup = 3
const web = 4

fn sample_credits() -> Credits {
  Credits(
    ranked_plan_of(
      "link,,50,50,,, gold,link,0,90,,,8 bronze,link,0,20,,,1 backup,link,0,20,,1,5 "
        + "web,backup,0,20,,,"
    )
  )
}

// Leaves out the root's.
fn Credits.all(self) -> List<Int> {
  @accounts[1..].map(account => account.base + account.weight * @gains_of(account.tier))
}

test "siblings of one priority gain together, until the chosen one has credit" {
  var credits = sample_credits()
  credits.gain_for(gold)
  credits.gain_for(bronze)
  expect credits.all() == [8, 1, 0, 0]

  credits.spend(gold, 24)
  credits.spend(bronze, 24)
  expect credits.gains_needed(gold) == 4 and credits.gains_needed(bronze) == 25
  credits.gain_for(gold)
  expect credits.all() == [8, -20, 0, 0]
}

test "a tick's end limits the credit of a waiting class, takes an idle one's, and forgives no debt" {
  var credits = sample_credits()
  credits.spend(bronze, 99)
  credits.spend(web, 7)
  credits.gain_for(bronze)
  credits.gain_for(backup)
  expect credits.all() == [800, 1, 5, -7]

  credits.end_tick([false, true, true, false, false])
  expect credits.all() == [8 + 50, 1, 0, -7]
}
