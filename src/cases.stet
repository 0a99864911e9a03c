// What the adjuster enters: the damaged items, the policies, and the table of rulings on clauses.
import json { Json }
import ./clauses
import ./lemmas
import ./lists { positions_of }
import ./money { Amount, Cents, Money, keep_marked }

pub data Case {
  sharing: Sharing,
  items: List<Item>,
  policies: List<Policy>,
  rulings: List<Ruling> = [],
  least_contribution: Amount = 0,  // a policy that would pay less in all may be excused
}

// How policies that pay together divide a loss.
pub type Sharing = by_limits | equal_shares

pub data Item { name: Name, loss: Amount }

pub data Policy {
  name: Name,
  insurer: Name,
  covers: Set<Text>,  // the names of items
  limit: Amount,      // what remains of it after any earlier losses
  sublimits: List<Sublimit> = [],
  excess_of: Amount = 0,   // the loss on its items at which its cover begins, before any deductible
  deductible: Amount = 0,  // taken once, for all the items together
  clause: Name = "none",   // the kind of its other-insurance clause, as the rulings name it
}

// The most that a policy pays for these items together.
pub data Sublimit { covers: Set<Text>, limit: Amount }

// What happens when two different clauses meet. Policies with the same clause always pay together.
pub type Ruling = in_order(Name, Name) | together(Name, Name)

pub type Name = Text where not it.is_blank(), "can't be blank"

pub Case is Json

// Reads a case from JSON. An unknown field is refused, since a misspelled term would otherwise be
// left out of the settlement.
pub fn Case.from_json(source: [u8]) -> Case { json.decode_strict<Case>(source) }

// The policy's limit, or its lowest sublimit on this item if that's less.
pub fn Policy.limit_on(self, item: Item) -> Amount {
  claim result == @limit
    or any sublimit in @sublimits { sublimit.covers.has(item.name) and result == sublimit.limit }

  var lowest = @limit
  for sublimit in @sublimits {
    if sublimit.limit < lowest and sublimit.covers.has(item.name) { lowest = sublimit.limit }
  }

  lowest
}

// The positions of the policies that have cover for this item, before anything is paid.
pub fn Case.with_cover_for(self, item: Item) -> List<Size> {
  claim every at in result { at < @policies.size }
  claim never panics

  positions_of(@policies).filter(at => {
    policy = @policies[at]
    policy.limit > 0
      and policy.covers.has(item.name)
      and not policy.sublimits.any(
        sublimit => sublimit.limit == 0 and sublimit.covers.has(item.name)
      )
  })
}

// The items under those of the policy's sublimits that these payments for the items use up.
pub fn Policy.under_spent_sublimits(self, items: [Item], paid: [Cents]) -> Set<Text> {
  proved require paid.size == items.size and paid.sum() <= Int.max_value()
  claim every name: Text {
    result.has(name) == is_under_spent(name, @sublimits, items, paid)
  }

  claim never panics

  var names = Set<Text>()
  for done, sublimit in @sublimits {
    invariant every name: Text {
      names.has(name) == is_under_spent(name, @sublimits[..done], items, paid)
    }

    under = keep_marked(items.map(item => sublimit.covers.has(item.name)), paid)
    prove 0 <= under.sum() <= paid.sum()
    prove under.sum() == lemmas.total_for(sublimit.covers, items, paid)
    if under.sum() >= sublimit.limit.units { names.add_all(sublimit.covers) }
  }

  names
}

pub spec fn is_under_spent(name: Str, sublimits: [Sublimit], items: [Item], paid: [Int]) -> Bool {
  any sublimit in sublimits {
    sublimit.covers.has(name)
      and lemmas.total_for(sublimit.covers, items, paid) >= sublimit.limit.units
  }
}

// The policy without the sublimits that the loss doesn't reach.
pub fn Policy.with_reached_sublimits(self, items: [Item]) -> Policy {
  proved require can_add_up(items)
  claim identical(result, Policy { ..self, sublimits: result.sublimits })
  claim are_reached_among(result.sublimits, @sublimits, items)
  claim never panics

  var reached = List<Sublimit>()
  for at, sublimit in @sublimits {
    invariant are_reached_among(reached, @sublimits[..at], items)

    if sublimit.limit.units < loss_on(sublimit.covers, items) { reached.push(sublimit) }
  }

  Policy { ..self, sublimits: reached }
}

pub spec fn are_reached_among(reached: [Sublimit], sublimits: [Sublimit], items: [Item]) -> Bool {
  (every sublimit in reached {
    is_reached(sublimit, items) and any each in sublimits { identical(each, sublimit) }
  })
    and every sublimit in sublimits {
      not is_reached(sublimit, items) or any each in reached { identical(each, sublimit) }
    }
}

pub spec fn is_reached(sublimit: Sublimit, items: [Item]) -> Bool {
  sublimit.limit.units
    < items.sum(item => if sublimit.covers.has(item.name) { item.loss.units } else { 0 })
}

// Whether any two sublimits that have an item in common are one inside the other.
pub fn Policy.sublimits_nest(self) -> Bool {
  @sublimits.all(
    one => @sublimits.all(
      other => not one.covers.has_any(other.covers)
        or one.covers.has_all(other.covers)
        or other.covers.has_all(one.covers)
    )
  )
}

// How much of the loss on the policy's items lies below its cover.
pub fn Policy.loss_below_cover(self, items: [Item]) -> Cents {
  proved require can_add_up(items)

  loss = loss_on(@covers, items)
  below_layer = min(@excess_of.units, loss)
  below_layer + min(@deductible.units, loss - below_layer)
}

// The positions of the policies that aren't idle. A policy is idle if it's spent, or if it's an
// excess policy that the loss doesn't reach.
pub fn Case.active_policies(self) -> List<Size> {
  proved require can_add_up(@items)
  claim every at in result { at < @policies.size }
  claim never panics

  positions_of(@policies).filter(at => {
    policy = @policies[at]
    policy.limit > 0
      and (policy.excess_of == 0
        or loss_on(policy.covers, @items) - policy.excess_of.units > policy.deductible.units)
  })
}

// The loss on the items that are named.
pub fn loss_on(names: Set<Text>, items: [Item]) -> Cents {
  proved require can_add_up(items)
  claim never panics

  prove 0
    <= items.sum(item => if names.has(item.name) { item.loss.units } else { 0 })
    <= items.sum(item => item.loss.units)
  items.sum(item => if names.has(item.name) { item.loss.units } else { 0 })
}

// Why a case can't be settled.
pub type Mistake =
  | repeated_item(name: Text)
  | repeated_policy(name: Text)
  | unknown_item(policy: Text, item: Text)
  | sublimit_outside_scope(policy: Text, item: Text)
  | loss_too_large
  | ruling_on_one_clause(clause: Text)
  | conflicting_rulings(one: Text, other: Text)
  | missing_ruling(one: Text, other: Text)

pub Mistake is Shown {
  fn text(self) -> Text {
    match self {
      :repeated_item(name) => "two items are named \"{name}\""
      :repeated_policy(name) => "two policies are named \"{name}\""
      :unknown_item(policy, item) => "policy \"{policy}\" covers \"{item}\", which isn't an item"
      :sublimit_outside_scope(policy, item) =>
        "policy \"{policy}\" has a sublimit on \"{item}\", which it doesn't cover"
      :loss_too_large => "the losses add up to more than {Money.units(Int.max_value())}"
      :ruling_on_one_clause(clause) => "a ruling puts the clause \"{clause}\" ahead of itself"
      :conflicting_rulings(one, other) => "the rulings on \"{one}\" and \"{other}\" disagree"
      :missing_ruling(one, other) =>
        "the clauses \"{one}\" and \"{other}\" meet on an item, but there's no ruling on them"
    }
  }
}

// The cases that have to be settled. All others are refused.
pub spec fn Case.is_valid(self) -> Bool {
  @items.all_distinct(item => item.name)
    and @policies.all_distinct(policy => policy.name)
    and can_add_up(@items)
    and (every policy in @policies { policy.has_valid_scope(@items) })
    and clauses.rulings_agree(@rulings)
    and clauses.rule_on_every_clash(@rulings, @policies)
}

pub spec fn can_add_up(items: [Item]) -> Bool {
  items.sum(item => item.loss.units) <= Int.max_value()
}

spec fn Policy.has_valid_scope(self, items: [Item]) -> Bool {
  (every name in @covers {
    any item in items { item.name == name }
  })
    and every sublimit in @sublimits {
      every name in sublimit.covers { @covers.has(name) }
    }
}

// Whether this is the other case, with its items and its policies entered in any order.
pub spec fn Case.is_reordering_of(self, other: Case) -> Bool {
  @sharing == other.sharing
    and identical(@rulings, other.rulings)
    and @least_contribution == other.least_contribution
    and is_permutation(@items, other.items)
    and is_permutation(@policies, other.policies)
}

// Fails with the first mistake in the case.
pub fn Case.validate(self) {
  claim succeeds == @is_valid()
  claim terminates
  claim never panics

  var item_names = Set<Text>(), total = 0
  for at, item in @items {
    invariant @items[..at].all_distinct(each => each.name)
    invariant every name: Text {
      item_names.has(name) == @items[..at].any(each => each.name == name)
    }

    if not item_names.add(item.name) { fail Mistake.repeated_item(item.name) }
    total = total.checked_add(item.loss.units) else fail Mistake.loss_too_large
  }

  var policy_names = Set<Text>()
  for at, policy in @policies {
    invariant @policies[..at].all_distinct(each => each.name)
    invariant every name: Text {
      policy_names.has(name) == @policies[..at].any(each => each.name == name)
    }

    invariant every each in @policies[..at] { each.has_valid_scope(@items) }

    if not policy_names.add(policy.name) { fail Mistake.repeated_policy(policy.name) }
    policy.validate_scope(item_names)
  }

  clauses.validate(@rulings, @policies)
}

// A misspelled name would leave an item without its cover, or without its sublimit.
fn Policy.validate_scope(self, item_names: Set<Text>) {
  claim succeeds
    == ((every name in @covers { item_names.has(name) }) and every sublimit in @sublimits {
      every name in sublimit.covers { @covers.has(name) }
    })

  for item in @covers {
    if not item_names.has(item) { fail Mistake.unknown_item(@name, item) }
  }

  for sublimit in @sublimits {
    for item in sublimit.covers {
      if not @covers.has(item) { fail Mistake.sublimit_outside_scope(@name, item) }
    }
  }
}
