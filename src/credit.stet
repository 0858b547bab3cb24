// Keeps each class's credit, which shares out what siblings of one priority borrow by weight, and
// counts the ticks in which a better priority shut it out.
import ./leads { Sibling }
import ./plan { Class, ClassId, Plan, Priority, Weight }

// The children of one parent that have the same priority. They all gain their weights together.
data Tier { parent: ClassId?, priority: Priority }

type Account {
  tier: Tier,
  weight: Weight,
  first_mark: Int,                // Where its tier's mark starts, at each tick's end.
  base: Int = 0,                  // Its credit, without what it has gained in this tick.
  last_cost: Int = 0,             // What it borrowed for the last packet that it was chosen for.
  was_passed_over: Bool = false,  // In this tick.
  has_borrowed: Bool = false,     // In this tick.
  outranked: Int = 0,
}

// A tier may have thousands of classes, and gain a million times for one packet. So its gains are
// only counted during a tick, and they're added to its classes' accounts at the end.
pub type Credits { accounts: List<Account>, gains: Map<Tier, Int> = Map() }
  claim every method { has_same_settings((old self).accounts, @accounts) }
  claim has_one_mark_per_tier(@accounts)

spec fn has_one_mark_per_tier(accounts: [Account]) -> Bool {
  every account in accounts {
    every other in accounts {
      if account.tier == other.tier { account.first_mark == other.first_mark }
    }
  }
}

spec fn has_same_settings(before: [Account], after: [Account]) -> Bool {
  before.size == after.size and every id, account in after {
    account.tier == before[id].tier
      and account.weight == before[id].weight
      and account.first_mark == before[id].first_mark
  }
}

pub fn Credits.new(plan: Plan) -> Credits {
  claim result.accounts.size == plan.classes.size
  claim every id, class in plan.classes {
    account = result.accounts[id]
    result.credit(id) == 0
      and account.tier.parent == class.parent
      and account.tier.priority == class.priority
      and account.weight == class.weight
      and account.last_cost == 0
      and is_first_mark(
        account.first_mark,
        plan.classes.filter(other => tier_of(other) == account.tier),
      )
  }

  var first_marks = Map<Tier, Int>()
  for tier, siblings in plan.classes.group_by(tier_of) {
    invariant every done, mark in first_marks {
      is_first_mark(mark, plan.classes.filter(other => tier_of(other) == done))
    }

    first_marks[tier] = first_mark_of(siblings)
  }

  Credits {
    accounts: plan.classes.map(class => {
      tier = tier_of(class)
      Account { tier, weight: class.weight, first_mark: first_marks[tier] }
    }),
  }
}

fn first_mark_of(siblings: [Class]) -> Int {
  claim is_first_mark(result, siblings)

  ceiling = siblings.map(class => class.lowest_ceiling).max() else panic("a tier has a class")
  weight = siblings.map(class => class.weight).max() else panic("a tier has a class")
  ceiling.ceil_div(weight)
}

spec fn is_first_mark(mark: Int, siblings: [Class]) -> Bool {
  any widest in siblings {
    any heaviest in siblings {
      mark == widest.lowest_ceiling.ceil_div(heaviest.weight) and every class in siblings {
        class.lowest_ceiling <= widest.lowest_ceiling and class.weight <= heaviest.weight
      }
    }
  }
}

fn tier_of(class: Class) -> Tier { Tier { parent: class.parent, priority: class.priority } }

fn Credits.gains_of(self, tier: Tier) -> Int { @gains.get(tier) else 0 }

// Returns how many gains in this tick it takes for the class's credit to be above 0. Gains don't
// change this, so it can order a tier's classes: the lowest has the most credit for its weight.
pub fn Credits.gains_needed(self, class: ClassId) -> Int {
  claim 0 < @accounts[class].base + @accounts[class].weight * result <= @accounts[class].weight

  (-@accounts[class].base).floor_div(@accounts[class].weight) + 1
}

// Has the class and the rest of its tier gain their weights, until its credit is above 0.
pub fn Credits.gain_for(edit self, class: ClassId) {
  claim @accounts == old @accounts and @credit(class) > 0

  // There's no gain if it already has credit, and never one more than it needs.
  claim if (old self).credit(class) > 0 {
    @credit(class) == (old self).credit(class)
  } else {
    @credit(class) <= @accounts[class].weight
  }

  // Its tier gains in proportion to the weights, and no other class gains anything.
  claim every id, account in @accounts {
    gained = @credit(id) - (old self).credit(id)
    if account.tier == @accounts[class].tier {
      gained * @accounts[class].weight
        == (@credit(class) - (old self).credit(class)) * account.weight
    } else {
      gained == 0
    }
  }

  tier = @accounts[class].tier
  @gains[tier] = max(@gains_of(tier), @gains_needed(class))
}

// Call this for each class that was chosen for a packet, even if it borrowed nothing.
pub fn Credits.spend(edit self, class: ClassId, borrowed: Int) {
  claim every id, account in @accounts {
    @credit(id) == (old self).credit(id) - if id == class { borrowed } else { 0 }
      and account.last_cost == if id == class { borrowed } else { (old @accounts)[id].last_cost }
  }

  @accounts[class].base -= borrowed
  @accounts[class].last_cost = borrowed
  if borrowed > 0 { @accounts[class].has_borrowed = true }
}

pub fn Credits.pass_over(edit self, class: ClassId) {
  claim every id in 0..@accounts.size { @credit(id) == (old self).credit(id) }

  @accounts[class].was_passed_over = true
}

// Returns in how many ticks the class was passed over, borrowed nothing and was left backlogged.
pub fn Credits.outranked(self, class: ClassId) -> Int { @accounts[class].outranked }

// `is_backlogged` says for each class whether a packet is in a queue at or beneath it.
pub fn Credits.end_tick(edit self, is_backlogged: [Bool]) {
  require is_backlogged.size == @accounts.size
  claim every id in 0..@accounts.size {
    credit = (old self).credit(id)
    if is_backlogged[id] { @credit(id) <= credit } else { @credit(id) == min(credit, 0) }
  }

  // A backlogged class keeps all its credit if its lead is no higher than where the mark starts.
  claim every id, account in old @accounts {
    credit = (old self).credit(id)
    if is_backlogged[id] and credit.ceil_div(account.weight) <= account.first_mark {
      @credit(id) == credit
    }
  }

  claim every id, account in @accounts { account.last_cost == (old @accounts)[id].last_cost }

  var backlogged = Map<Tier, List<Sibling>>()
  for id, edit account in @accounts {
    invariant every tier, siblings in backlogged {
      every sibling in siblings {
        sibling.class < id
          and is_backlogged[sibling.class]
          and (old @accounts)[sibling.class].tier == tier
          and sibling.lead
            == (old self).credit(sibling.class).ceil_div((old @accounts)[sibling.class].weight)
      }
    }

    account.base += account.weight * (@gains.get(account.tier) else 0)
    if is_backlogged[id] {
      backlogged.get_or_insert(account.tier, []).push(account.as_sibling(id))
    } else {
      account.base = min(account.base, 0)
    }

    if account.was_passed_over and not account.has_borrowed and is_backlogged[id] {
      account.outranked += 1
    }

    account.was_passed_over = false
    account.has_borrowed = false
  }

  @gains.clear()
  for _, siblings in take backlogged { limit_leads(edit @accounts, siblings) }
}

// This leaves out what it has gained in this tick.
fn Account.as_sibling(self, class: ClassId) -> Sibling {
  Sibling { class, lead: @base.ceil_div(@weight), reach: (@base + @last_cost).ceil_div(@weight) }
}

fn limit_leads(edit accounts: [Account], take siblings: List<Sibling>) {
  proved require every sibling in siblings {
    sibling.class < accounts.size
      and accounts[sibling.class].first_mark == accounts[siblings[0].class].first_mark
  }

  claim has_same_settings(old accounts, accounts)
  claim every id, account in accounts {
    before = (old accounts)[id]
    account.last_cost == before.last_cost
      and account.base <= before.base
      and (account.base == before.base
        or any sibling in old siblings { sibling.class == id and sibling.lead > before.first_mark })
  }

  siblings.sort_by_int(sibling => sibling.lead)
  for i, loss in leads.losses(siblings, accounts[siblings[0].class].first_mark) {
    edit account = accounts[siblings[i].class]
    account.base -= loss * account.weight
  }
}

spec fn Credits.credit(self, class: Int) -> Int {
  require 0 <= class < @accounts.size

  account = @accounts[class]
  account.base + account.weight * (@gains.get(account.tier) else 0)
}
