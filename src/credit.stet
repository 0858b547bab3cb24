// Keeps each class's credit, which shares out what siblings of one priority borrow by weight, and
// counts the ticks in which a better priority shut it out.
import ./plan { ClassId, Plan, Priority, Weight }

// The children of one parent that have the same priority. They all gain their weights together.
data Tier { parent: ClassId?, priority: Priority }

type Account {
  tier: Tier,
  weight: Weight,
  limit: Int,                     // The most credit that it keeps at a tick's end, if it's waiting.
  base: Int = 0,                  // Its credit, without what it has gained in this tick.
  was_passed_over: Bool = false,  // In this tick.
  has_borrowed: Bool = false,     // In this tick.
  outranked: Int = 0,
}

// A tier may have thousands of classes, and gain a million times for one packet. So its gains are
// only counted during a tick, and they're added to its classes' accounts at the end.
pub type Credits { accounts: List<Account>, gains: Map<Tier, Int> = Map() }
  claim every method { has_same_settings((old self).accounts, @accounts) }

spec fn has_same_settings(before: [Account], after: [Account]) -> Bool {
  before.size == after.size and every id, account in after {
    account.tier == before[id].tier
      and account.weight == before[id].weight
      and account.limit == before[id].limit
  }
}

pub fn Credits.new(plan: Plan) -> Credits {
  claim result.accounts.size == plan.classes.size
  claim every id, class in plan.classes {
    account = result.accounts[id]
    result.credit(id) == 0
      and account.tier.parent == class.parent
      and account.tier.priority == class.priority
      and account.weight == class.weight
      and account.limit == class.weight + class.largest_packet
  }

  Credits {
    accounts: plan.classes.map(class => Account {
      tier: Tier { parent: class.parent, priority: class.priority },
      weight: class.weight,
      limit: class.weight + class.largest_packet,
    }),
  }
}

fn Credits.gains_of(self, tier: Tier) -> Int { @gains.get(tier) else 0 }

// Returns how many gains in this tick it takes for the class's credit to be above 0. Gains don't
// change this, so it can order a tier's classes: the lowest has the most credit for its weight.
pub fn Credits.gains_needed(self, class: ClassId) -> Int {
  claim 0 < @accounts[class].base + @accounts[class].weight * result <= @accounts[class].weight

  (-@accounts[class].base).floor_div(@accounts[class].weight) + 1
}

// Has the class and the rest of its tier gain their weights, until its credit is above 0.
pub fn Credits.gain_for(edit self, class: ClassId) {
  claim @accounts == old @accounts and @credit(class) > 0

  // There's no gain if it already has credit, and never one more than it needs.
  claim if (old self).credit(class) > 0 {
    @credit(class) == (old self).credit(class)
  } else {
    @credit(class) <= @accounts[class].weight
  }

  // Its tier gains in proportion to the weights, and no other class gains anything.
  claim every id, account in @accounts {
    gained = @credit(id) - (old self).credit(id)
    if account.tier == @accounts[class].tier {
      gained * @accounts[class].weight
        == (@credit(class) - (old self).credit(class)) * account.weight
    } else {
      gained == 0
    }
  }

  tier = @accounts[class].tier
  @gains[tier] = max(@gains_of(tier), @gains_needed(class))
}

pub fn Credits.spend(edit self, class: ClassId, borrowed: Int) {
  claim every id in 0..@accounts.size {
    @credit(id) == (old self).credit(id) - if id == class { borrowed } else { 0 }
  }

  @accounts[class].base -= borrowed
  if borrowed > 0 { @accounts[class].has_borrowed = true }
}

pub fn Credits.pass_over(edit self, class: ClassId) {
  claim every id in 0..@accounts.size { @credit(id) == (old self).credit(id) }

  @accounts[class].was_passed_over = true
}

// Returns in how many ticks the class was passed over, borrowed nothing and was left waiting.
pub fn Credits.outranked(self, class: ClassId) -> Int { @accounts[class].outranked }

// `is_waiting` says for each class whether a packet is in a queue at or beneath it.
pub fn Credits.end_tick(edit self, is_waiting: [Bool]) {
  require is_waiting.size == @accounts.size
  claim every id, account in old @accounts {
    @credit(id) == min((old self).credit(id), if is_waiting[id] { account.limit } else { 0 })
  }

  for id, edit account in @accounts {
    credit = account.base + account.weight * (@gains.get(account.tier) else 0)
    account.base = min(credit, if is_waiting[id] { account.limit } else { 0 })
    if account.was_passed_over and not account.has_borrowed and is_waiting[id] {
      account.outranked += 1
    }

    account.was_passed_over = false
    account.has_borrowed = false
  }

  @gains.clear()
}

spec fn Credits.credit(self, class: Int) -> Int {
  require 0 <= class < @accounts.size

  account = @accounts[class]
  account.base + account.weight * (@gains.get(account.tier) else 0)
}
