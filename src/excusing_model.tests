// A model of who is excused, written from README.md and NOTES.md. It deletes policies from the
// case, and only has the library settle cases with no least contribution.
import ./cases { Case, Policy }
import ./model
import ./money { Amount }
import ./settlement { Settlement, settle }

// The case with these policies deleted, and no least contribution.
pub fn deleting(names: [Text], case: Case) -> Case {
  policies = case.policies.filter(terms => not names.has(terms.name))
  Case { ..case, policies, least_contribution: 0 }
}

pub fn named(case: Case, name: Str) -> Policy {
  case.policies.first_where(terms => terms.name == name) else panic("it's in the case")
}

// What's paid for the policy's items by those that wait for it in `case`.
fn paid_out_of_turn(
  case: Case,
  first: Str,
  settlement: Settlement,
  only: List<Text>? = none,
) -> Amount {
  var total: Amount = 0
  for at, later in settlement.policies {
    if only is some(names) and not names.has(later.name) { continue }

    for item in settlement.items {
      if model.ahead_of(case, named(case, later.name), item.name).has(first) {
        total += item.payments[at]
      }
    }
  }

  total
}

// How far beneath the policy's cover those that wait for it begin. This is right only if there's
// one item, or every policy's cover begins at the first cent.
fn beneath_cover(case: Case, first: Str) -> Amount {
  start = named(case, first).excess_of + named(case, first).deductible
  later = case.policies.filter(terms => model.ahead_of(case, terms, case.items[0].name).has(first))
  max(later.map(terms => start - terms.excess_of - terms.deductible).max() else 0, 0)
}

// Those that wait for `first` in `case` may pay no more than this for its items.
data Turn { case: Case, first: Text, most: Amount }

// What the policies whose totals are the same have moved onto its items, if that's only odd cents.
fn odd_cents_moved(turn: Turn, before: Settlement, after: Settlement) -> Amount {
  steady = after.policies.filter(each => before.policies.has(each)).map(each => Text(each.name))
  moved = paid_out_of_turn(turn.case, turn.first, after, only: steady)
    - paid_out_of_turn(turn.case, turn.first, before, only: steady)
  if 0 < moved.units <= model.odd_cents(turn.case, named(turn.case, turn.first)) {
    moved
  } else {
    0
  }
}

pub fn excused_by_model(case: Case) -> List<(Text, Amount)> {
  var excused = Map<Text, Amount>(), turns = List<Turn>()
  loop {
    now = deleting(excused.keys(), case)
    before = settle(now)
    trifling = before.policies.filter(each => 0 < each.pays < case.least_contribution)
    count = excused.size
    for small in trifling.sorted_by(each => (each.pays, Text(each.name))) {
      after = settle(deleting([small.name], now))
      most = min(paid_out_of_turn(now, small.name, before), beneath_cover(now, small.name))
      with_this = (turns + [Turn { case: now, first: small.name, most }]).map(turn => Turn {
        ..turn,
        most: turn.most + odd_cents_moved(turn, before, after),
      })

      if after.owner_bears <= before.owner_bears
          and with_this.all(turn => paid_out_of_turn(turn.case, turn.first, after) <= turn.most) {
        excused[small.name] = small.pays
        turns = with_this
        break
      }
    }

    if excused.size == count { break }
  }

  case.policies.filter_map(terms => excused.get(terms.name).map(paid => (Text(terms.name), paid)))
}
