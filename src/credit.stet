// Keeps each class's credit, which shares out what siblings of one priority borrow by weight, and
// counts the ticks in which a better priority shut it out.
import ./plan { Class, ClassId, Plan, Priority, Weight }

// The children of one parent that have the same priority. They all gain their weights together.
data Tier { parent: ClassId?, priority: Priority }

type Account {
  tier: Tier,
  weight: Weight,
  first_mark: Int,                // Where its tier's mark starts, at each tick's end.
  base: Int = 0,                  // Its credit, without what it has gained in this tick.
  last_cost: Int = 0,             // What it borrowed for the last packet that it was chosen for.
  was_passed_over: Bool = false,  // In this tick.
  has_borrowed: Bool = false,     // In this tick.
  outranked: Int = 0,
}

// A tier may have thousands of classes, and gain a million times for one packet. So its gains are
// only counted during a tick, and they're added to its classes' accounts at the end.
pub type Credits { accounts: List<Account>, gains: Map<Tier, Int> = Map() }
  claim every method { has_same_settings((old self).accounts, @accounts) }

spec fn has_same_settings(before: [Account], after: [Account]) -> Bool {
  before.size == after.size and every id, account in after {
    account.tier == before[id].tier
      and account.weight == before[id].weight
      and account.first_mark == before[id].first_mark
  }
}

pub fn Credits.new(plan: Plan) -> Credits {
  claim result.accounts.size == plan.classes.size
  claim every id, class in plan.classes {
    account = result.accounts[id]
    result.credit(id) == 0
      and account.tier.parent == class.parent
      and account.tier.priority == class.priority
      and account.weight == class.weight
      and account.last_cost == 0
  }

  var ceilings = Map<Tier, Int>(), weights = Map<Tier, Int>()  // The highest of each tier.
  for class in plan.classes {
    tier = tier_of(class)
    ceilings[tier] = max(ceilings.get(tier) else 0, class.largest_packet)
    weights[tier] = max(weights.get(tier) else 0, class.weight)
  }

  Credits {
    accounts: plan.classes.map(class => {
      tier = tier_of(class)
      Account { tier, weight: class.weight, first_mark: ceilings[tier].ceil_div(weights[tier]) }
    }),
  }
}

fn tier_of(class: Class) -> Tier { Tier { parent: class.parent, priority: class.priority } }

fn Credits.gains_of(self, tier: Tier) -> Int { @gains.get(tier) else 0 }

// Returns how many gains in this tick it takes for the class's credit to be above 0. Gains don't
// change this, so it can order a tier's classes: the lowest has the most credit for its weight.
pub fn Credits.gains_needed(self, class: ClassId) -> Int {
  claim 0 < @accounts[class].base + @accounts[class].weight * result <= @accounts[class].weight

  (-@accounts[class].base).floor_div(@accounts[class].weight) + 1
}

// Has the class and the rest of its tier gain their weights, until its credit is above 0.
pub fn Credits.gain_for(edit self, class: ClassId) {
  claim @accounts == old @accounts and @credit(class) > 0

  // There's no gain if it already has credit, and never one more than it needs.
  claim if (old self).credit(class) > 0 {
    @credit(class) == (old self).credit(class)
  } else {
    @credit(class) <= @accounts[class].weight
  }

  // Its tier gains in proportion to the weights, and no other class gains anything.
  claim every id, account in @accounts {
    gained = @credit(id) - (old self).credit(id)
    if account.tier == @accounts[class].tier {
      gained * @accounts[class].weight
        == (@credit(class) - (old self).credit(class)) * account.weight
    } else {
      gained == 0
    }
  }

  tier = @accounts[class].tier
  @gains[tier] = max(@gains_of(tier), @gains_needed(class))
}

// Call this for each class that was chosen for a packet, even if it borrowed nothing.
pub fn Credits.spend(edit self, class: ClassId, borrowed: Int) {
  claim every id in 0..@accounts.size {
    @credit(id) == (old self).credit(id) - if id == class { borrowed } else { 0 }
  }

  @accounts[class].base -= borrowed
  @accounts[class].last_cost = borrowed
  if borrowed > 0 { @accounts[class].has_borrowed = true }
}

pub fn Credits.pass_over(edit self, class: ClassId) {
  claim every id in 0..@accounts.size { @credit(id) == (old self).credit(id) }

  @accounts[class].was_passed_over = true
}

// Returns in how many ticks the class was passed over, borrowed nothing and was left waiting.
pub fn Credits.outranked(self, class: ClassId) -> Int { @accounts[class].outranked }

// `is_waiting` says for each class whether a packet is in a queue at or beneath it.
pub fn Credits.end_tick(edit self, is_waiting: [Bool]) {
  require is_waiting.size == @accounts.size
  claim every id in 0..@accounts.size {
    if not is_waiting[id] { @credit(id) == min((old self).credit(id), 0) }
  }

  var waiting = Map<Tier, List<ClassId>>()
  for id, edit account in @accounts {
    account.base += account.weight * (@gains.get(account.tier) else 0)
    if is_waiting[id] {
      waiting.get_or_insert(account.tier, []).push(id)
    } else {
      account.base = min(account.base, 0)
    }

    if account.was_passed_over and not account.has_borrowed and is_waiting[id] {
      account.outranked += 1
    }

    account.was_passed_over = false
    account.has_borrowed = false
  }

  @gains.clear()
  for _, edit siblings in waiting { limit_leads(edit @accounts, edit siblings) }
}

// Closes each gap between the leads of one tier's waiting classes that no last packet explains.
// Classes that take turns are never further apart than that, so they lose alike and their shares
// are kept. Doing this twice changes nothing more, which the ticks that are skipped rely on.
fn limit_leads(edit accounts: [Account], edit siblings: [ClassId]) {
  siblings.sort_by_int(id => accounts[id].lead())
  var mark = accounts[siblings[0]].first_mark, excess = 0  // All the excesses so far.
  for id in siblings {
    edit account = accounts[id]
    excess = max(excess, account.lead() - mark)
    account.base -= excess * account.weight
    mark = max(mark, account.reach())
  }
}

// These two leave out what it has gained in this tick.
fn Account.lead(self) -> Int { @base.ceil_div(@weight) }

// Returns the lead that it would have if its last packet had cost nothing.
fn Account.reach(self) -> Int { (@base + @last_cost).ceil_div(@weight) }

spec fn Credits.credit(self, class: Int) -> Int {
  require 0 <= class < @accounts.size

  account = @accounts[class]
  account.base + account.weight * (@gains.get(account.tier) else 0)
}
