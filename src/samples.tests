// Short ways to write a case in a test.
import ./apportion { apportion }
import ./cases { Case, Item, Policy, Sharing, Sublimit }
import ./layers { Grid }
import ./money { Amount }
import ./settlement { settle }

pub type Losses = List<(Str, Amount)>

pub fn case_of(sharing: Sharing, losses: [(Str, Amount)], policies: [Policy]) -> Case {
  Case { sharing, items: losses.map(((name, loss)) => Item { name, loss }), policies }
}

// What each policy pays for each item, in cents.
pub fn paid_in(case: Case) -> Grid { apportion(case).paid }

// What the insurers pay in all, in cents.
pub fn paid_to_owner(case: Case) -> Int { settle(case).policies.sum(settled => settled.pays.units) }

// `covers` is the names of items, with spaces between them.
pub fn policy(name: Str, covers: Str, limit: Amount, sublimits: [(Str, Amount)] = []) -> Policy {
  Policy {
    name,
    insurer: "{name} Mutual",
    covers: names(covers),
    limit,
    sublimits: sublimits.map(((items, most)) => Sublimit { covers: names(items), limit: most }),
  }
}

fn names(text: Str) -> Set<Text> { Set.of(text.words().map(word => Text(word))) }

pub fn with_clause(clause: Str, base: Policy) -> Policy { Policy { ..base, clause } }

pub fn in_excess_of(excess_of: Amount, base: Policy) -> Policy { Policy { ..base, excess_of } }

pub fn with_deductible(deductible: Amount, base: Policy) -> Policy { Policy { ..base, deductible } }
