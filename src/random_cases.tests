// Small, crowded cases. Their amounts are a few cents, so ties and odd cents are common.
import random
import ./cases { Case, Item, Policy, Ruling, Sharing, Sublimit }
import ./model
import ./money { Amount, Money }

const clause_names: List<Text> = ["none", "pro rata", "excess"]

// 100 valid cases, each with up to `most_items` items and up to 5 policies.
pub fn random_cases(seed: u64, most_items: Int = 5) -> List<Case> {
  var rng = random.new(seed)
  List.filled_by(100, _ => random_case(edit rng, most_items))
}

// The case with each cent made about 1,000.00, so that a wrong share stands out from rounding.
pub fn scaled_up(take case: Case, seed: u64) -> Case {
  var rng = random.new(seed)
  case.least_contribution = case.least_contribution * 100_000
  for edit item in case.items { item.loss = roughly(edit rng, item.loss) }
  for edit terms in case.policies {
    terms.excess_of = terms.excess_of * 100_000
    terms.limit = roughly(edit rng, terms.limit)
    terms.deductible = roughly(edit rng, terms.deductible)
    for edit sublimit in terms.sublimits { sublimit.limit = roughly(edit rng, sublimit.limit) }
  }

  case
}

// 100 more, each with a least contribution. Some limits are raised, so that there's often the cover
// to pay for a policy that's excused.
pub fn random_cases_with_least(seed: u64, most_items: Int = 5) -> List<Case> {
  var rng = random.new(seed)
  List.filled_by(100, _ => {
    var case = random_case(edit rng, most_items)
    for edit terms in case.policies { terms.limit = terms.limit * [1, 5][rng.below(2)] }
    Case { ..case, least_contribution: cents(edit rng, 60) }
  })
}

// The case with a second item that has the same cover as each, and comes after them all by name.
// They share its loss.
fn with_like_items(take case: Case, seed: u64) -> Case {
  var rng = random.new(seed), likes = List<Item>()
  for edit item in case.items {
    like = Item { name: "like {item.name}", loss: cents(edit rng, item.loss.units + 1) }
    item.loss -= like.loss
    likes.push(like)
  }

  case.items.append(likes)
  for edit terms in case.policies {
    terms.covers = with_likes(terms.covers)
    for edit sublimit in terms.sublimits { sublimit.covers = with_likes(sublimit.covers) }
  }

  case
}

fn with_likes(names: Set<Text>) -> Set<Text> {
  names.union(Set.of(names.map(name => "like {name}")))
}

// Drops the last sublimits of each policy, until no two that are reached overlap in part.
pub fn with_nested_sublimits(take case: Case) -> Case {
  for at in 0..case.policies.size {
    while not model.has_nested_sublimits(case, case.policies[at]) {
      _ = case.policies[at].sublimits.pop()
    }
  }

  case
}

// The case with no deductibles or excess layers.
pub fn from_first_cent(case: Case) -> Case {
  Case {
    ..case,
    policies: case.policies.map(terms => Policy { ..terms, excess_of: 0, deductible: 0 }),
  }
}

// The case with no deductibles, and with each excess policy on the first one's items.
pub fn as_tower(take case: Case) -> Case {
  scope = case.policies.first_where(terms => terms.excess_of > 0)?.covers else Set()
  for edit terms in case.policies {
    terms.deductible = 0
    if terms.excess_of == 0 { continue }

    terms.covers = scope
    for edit sublimit in terms.sublimits { sublimit.covers = sublimit.covers.intersection(scope) }
  }

  with_nested_sublimits(case)
}

// The cases as sites of one loss, with the first one's rules. They have no name in common, and no
// starting point either.
pub fn as_sites(drawn: [Case]) -> List<Case> {
  List.filled_by(drawn.size, at => {
    var site = Case { ..drawn[0], items: drawn[at].items, policies: drawn[at].policies }
    for edit item in site.items { item.name = "{item.name} at {at}" }
    for edit terms in site.policies {
      terms.name = "{terms.name} at {at}"
      terms.covers = Set.of(terms.covers.map(name => "{name} at {at}"))
      for edit sublimit in terms.sublimits {
        sublimit.covers = Set.of(sublimit.covers.map(name => "{name} at {at}"))
      }

      if terms.excess_of > 0 { terms.excess_of += Money.units(at) }
    }

    site
  })
}

// A policy that may be added to a case.
fn one_more_policy(edit rng: random.Rng, case: Case) -> Policy {
  random_policy(edit rng, "one more", Set.of(case.items.map(item => Text(item.name))))
}

// Cases with a last policy that can set like items apart. Half of them are scaled up.
pub fn with_one_more_policy(seed: u64) -> List<Case> {
  var rng = random.new(seed), drawn = random_cases(seed) + random_cases_with_least(seed)
  for at, edit case in drawn {
    case = with_like_items(case, seed)
    case.policies.push(one_more_policy(edit rng, case))
    if at % 2 == 0 { case = scaled_up(case, seed) }
  }

  drawn
}

// The case with everything in it entered in another order.
pub fn shuffled(edit rng: random.Rng, take case: Case) -> Case {
  rng.shuffle(edit case.items)
  rng.shuffle(edit case.policies)
  rng.shuffle(edit case.rulings)
  for edit terms in case.policies { rng.shuffle(edit terms.sublimits) }
  case
}

fn roughly(edit rng: random.Rng, amount: Amount) -> Amount {
  if amount == 0 { 0 } else { amount * 100_000 + cents(edit rng, 100_000) }
}

fn random_case(edit rng: random.Rng, most_items: Int) -> Case {
  items = List.filled_by(1 + rng.below(most_items), at => Item {
    name: "item {at}",
    loss: cents(edit rng, 60),
  })

  names = Set.of(items.map(item => Text(item.name)))
  policies = List.filled_by(1 + rng.below(5), at => random_policy(edit rng, "policy {at}", names))
  Case { sharing: Sharing.all[rng.below(2)], items, policies, rulings: random_rulings(edit rng) }
}

fn random_policy(edit rng: random.Rng, name: Str, items: Set<Text>) -> Policy {
  covers = some_of(edit rng, items)
  Policy {
    name,
    insurer: "insurer {rng.below(3)}",
    covers,
    limit: cents(edit rng, 70),
    sublimits: List.filled_by(rng.below(4), _ => Sublimit {
      covers: some_of(edit rng, covers),
      limit: cents(edit rng, 40),
    }),
    excess_of: Money.units([0, 0, 0, 20, 50][rng.below(5)]),
    deductible: if rng.below(2) == 0 { 0 } else { cents(edit rng, 20) },
    clause: clause_names[rng.below(3)],
  }
}

fn random_rulings(edit rng: random.Rng) -> List<Ruling> {
  var rulings = List<Ruling>()
  for at, one in clause_names {
    for other in clause_names[at + 1..] {
      rulings.push(match rng.below(3) {
        0 => :in_order(one, other)
        1 => :in_order(other, one)
        else => :together(one, other)
      })
    }
  }

  rulings
}

fn cents(edit rng: random.Rng, below: Int) -> Amount { Money.units(rng.below(below)) }

fn some_of(edit rng: random.Rng, names: Set<Text>) -> Set<Text> {
  var chosen = Set<Text>()
  for name in names {
    if rng.below(3) > 0 { _ = chosen.add(name) }
  }

  chosen
}
