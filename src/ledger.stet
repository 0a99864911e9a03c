// Records who pays what of a loss that's divided into parts. Whatever its caller asks for, a ledger
// never pays a part twice, and never lets a policy exceed one of its caps.
import ./lemmas { amount_at, total_of_listed }
import ./money { Cents, keep_marked, scale_to_fit }

// The most that a policy pays for some of the parts together: its limit, or a sublimit.
pub data Cap { covers: List<Bool>, most: Cents }

pub spec fn Cap.is_on(self, part: Int) -> Bool { @covers.get(part) == true }

pub spec fn Cap.is_inside(self, other: Cap) -> Bool {
  every part, is_covered in @covers { not is_covered or other.is_on(part) }
}

// Whether any two caps that have a part in common are one inside the other.
pub spec fn caps_nest(caps: [Cap]) -> Bool {
  every one in caps {
    every other in caps {
      one.is_inside(other)
        or other.is_inside(one)
        or every part, is_covered in one.covers { not is_covered or not other.is_on(part) }
    }
  }
}

// The total of the amounts whose parts are covered.
pub spec fn total_under(covers: [Bool], amounts: [Int]) -> Int {
  range_list(0, amounts.size).sum(at => if covers.get(at) == true { amounts[at] } else { 0 })
}

spec fn total_from(covers: [Bool], amounts: [Int], first: Int) -> Int {
  range_list(max(first, 0), amounts.size)
    .sum(at => if covers.get(at) == true { amounts[at] } else { 0 })
}

// Lists the parts under each cap, and the caps over each part, in order. A policy may have a
// sublimit on each of thousands of items, so going through all of them for one part is too slow.
pub data Index { parts_under: List<List<Size>>, caps_over: List<List<Size>> }

pub spec fn Index.is_for(self, caps: [Cap], part_count: Int) -> Bool {
  @parts_under.size == caps.size
    and @caps_over.size == part_count
    and (every at, cap in caps { lists_marked(@parts_under[at], cap.covers) })
    and every part, over in @caps_over { lists_marked(over, caps.map(cap => cap.is_on(part))) }
}

// Whether these are the positions of the marks that are true, in order.
pub spec fn lists_marked(positions: [Size], marks: [Bool]) -> Bool {
  positions.strictly_sorted((one, other) => one < other)
    and (every at in positions { marks.get(at) == true })
    and every at, is_marked in marks { not is_marked or positions.has(at) }
}

fn marked(marks: [Bool]) -> List<Size> {
  claim lists_marked(result, marks)
  claim never panics

  var positions = List<Size>()
  for at, is_marked in marks {
    if is_marked { positions.push(at) }
  }

  positions
}

fn Index.new(caps: [Cap], part_count: Size) -> Index {
  proved require every cap in caps { cap.covers.size == part_count }
  claim result.is_for(caps, part_count)
  claim never panics

  Index {
    parts_under: caps.map(cap => marked(cap.covers)),
    caps_over: List.filled_by(part_count, part => marked(caps.map(cap => cap.covers[part]))),
  }
}

// One policy's payments. `paid` has an entry for each part, and `left` has one for each cap.
pub type Account {
  pub readonly caps: List<Cap>,
  pub readonly index: Index,
  pub readonly paid: List<Cents>,
  pub readonly left: List<Cents>,
}
  claim @left.size == @caps.size and @index.is_for(@caps, @paid.size)
  claim every at, cap in @caps {
    cap.covers.size == @paid.size and total_under(cap.covers, @paid) + @left[at] == cap.most
  }

pub fn Account.new(caps: [Cap], part_count: Size) -> Account {
  require caps.all(cap => cap.covers.size == part_count)
  claim result.caps == caps and result.paid == List.filled(part_count, 0)

  Account {
    caps,
    index: Index.new(caps, part_count),
    paid: List.filled(part_count, 0),
    left: caps.map(cap => cap.most),
  }
}

// How much more the policy could pay for this part, up to `wanted`.
pub fn Account.room(self, part: Size, wanted: Cents) -> Cents {
  proved require part < @paid.size
  claim result <= wanted
  claim every at, cap in @caps {
    if cap.covers[part] { result <= @left[at] }
  }

  claim result == wanted or any at, cap in @caps { cap.covers[part] and result == @left[at] }
  claim never panics

  var room = wanted
  for at in @index.caps_over[part] { room = min(room, @left[at]) }

  room
}

// Whether every cap on this part has something left.
pub spec fn Account.is_open(self, part: Int) -> Bool {
  every at, cap in @caps { not cap.is_on(part) or @left[at] > 0 }
}

pub fn Account.has_room(self, part: Size) -> Bool {
  proved require part < @paid.size
  claim result == @is_open(part)

  @room(part, 1) > 0
}

// Whether this is `before`, with `amount` of its payment moved from one part to another.
pub spec fn Account.has_moved(self, amount: Int, from: Int, to: Int, before: Account) -> Bool {
  @caps == before.caps
    and @paid.size == before.paid.size
    and (every part, paid in @paid {
      paid
        == before.paid[part]
          + (if part == to { amount } else { 0 })
          - (if part == from { amount } else { 0 })
    })
    and every at, cap in @caps {
      @left[at]
        == before.left[at]
          + (if cap.is_on(from) { amount } else { 0 })
          - (if cap.is_on(to) { amount } else { 0 })
    }
}

// Adds `change` to what the policy pays for a part.
fn Account.adjust(edit self, part: Size, change: Int) {
  proved require part < @paid.size and 0 <= @paid[part] + change <= Int.max_value()
  proved require every at, cap in @caps {
    if cap.covers[part] { change <= @left[at] }
  }

  claim @caps == old @caps
  claim @paid == (old @paid).with_item_at(part, (old @paid)[part] + change)
  claim every at, cap in @caps {
    @left[at] == (old @left)[at] - if cap.covers[part] { change } else { 0 }
  }

  claim never panics

  prove every cap in @caps {
    if cap.covers[part] { @paid[part] <= total_under(cap.covers, @paid) }
  }

  for at, cap in @caps {
    invariant @left.size == @caps.size
    invariant every i, each in @caps {
      @left[i] == (old @left)[i] - if i < at and each.covers[part] { change } else { 0 }
    }

    if cap.covers[part] { @left[at] -= change }
  }

  @paid[part] += change

  // Without this step, the account's claim needs the longer search.
  prove every cap in @caps {
    total_under(cap.covers, @paid)
      == total_under(cap.covers, old @paid) + if cap.covers[part] { change } else { 0 }
  }
}

// Whether all of these amounts together fit in what's left of every cap.
pub spec fn Account.can_pay(self, amounts: [Cents]) -> Bool {
  amounts.size == @paid.size
    and every at, cap in @caps { total_under(cap.covers, amounts) <= @left[at] }
}

// Whether the policy has room for something on each part that it's asked to pay for.
pub spec fn Account.is_open_to(self, amounts: [Cents]) -> Bool {
  every part, amount in amounts { amount == 0 or @is_open(part) }
}

// Whether these amounts take all that's left of the cap at this position.
pub spec fn Account.is_used_up_by(self, at: Int, amounts: [Cents]) -> Bool {
  @caps.get(at) is some(cap) and @left.get(at) == total_under(cap.covers, amounts)
}

// Whether these amounts use up a cap that still has something left.
pub spec fn Account.runs_out_with(self, amounts: [Cents]) -> Bool {
  any at, left in @left { left > 0 and @is_used_up_by(at, amounts) }
}

// Whether the policy would have no room for this part, once it had paid these amounts.
pub spec fn Account.is_closed_by(self, part: Int, amounts: [Cents]) -> Bool {
  any at, cap in @caps { cap.is_on(part) and @is_used_up_by(at, amounts) }
}

// Scales down the amounts under each cap in turn, until they all fit in what's left of it.
pub fn Account.affordable(self, asked: [Cents]) -> List<Cents> {
  require asked.size == @paid.size
  proved require asked.sum() <= Int.max_value()
  claim @can_pay(result)
  claim every part, amount in result { amount <= asked[part] }
  claim result.sum() <= asked.sum()
  claim if @is_open_to(asked) and asked.sum() > 0 { result.sum() > 0 }
  claim if @can_pay(asked) { result == asked }
  claim if @is_open_to(asked) and result != asked { @runs_out_with(result) }
  claim never panics

  var amounts: List<Cents> = asked
  for at, cap in @caps {
    invariant amounts.size == asked.size and every part, amount in amounts { amount <= asked[part] }

    // Scaling down for a later cap keeps the amounts within the earlier ones.
    invariant every done in 0..at { total_under(@caps[done].covers, amounts) <= @left[done] }

    if @total_under_cap(at, amounts) <= @left[at] { continue }

    spec before = amounts
    prove if @is_open_to(asked) { @left[at] > 0 }
    amounts = scale_under(cap.covers, amounts, @left[at])
    prove @left[at] == total_under(cap.covers, amounts) <= amounts.sum()
    prove every each in @caps {
      total_under(each.covers, amounts) <= total_under(each.covers, before)
    }
  }

  amounts
}

fn Account.total_under_cap(self, at: Size, amounts: [Cents]) -> Cents {
  proved require at < @caps.size and amounts.size == @paid.size and amounts.sum() <= Int.max_value()
  claim result == total_under(@caps[at].covers, amounts)
  claim never panics

  parts = @index.parts_under[at]
  prove lists_marked(parts, @caps[at].covers)
  prove parts.all_distinct(part => part) and every part in parts { part < amounts.size }
  under: List<Cents> = parts.map(part => amounts[part])
  proof total_of_listed(parts, amounts)
  prove under.sum() == parts.sum(part => amount_at(amounts, part))
  prove 0 <= under.sum() <= amounts.sum()
  prove every part in 0..amounts.size { parts.has(part) == (@caps[at].covers.get(part) == true) }
  under.sum()
}

// What the policy can afford of `asked`, on just the parts that it then has no room left for.
pub fn Account.final_payments(self, asked: [Cents]) -> List<Cents> {
  require asked.size == @paid.size
  proved require asked.sum() <= Int.max_value()
  claim @can_pay(result) and every part, amount in result { amount <= asked[part] }
  claim every part, amount in result { amount == 0 or @is_closed_by(part, result) }
  claim if @is_open_to(asked) and not @can_pay(asked) { result.sum() > 0 }
  claim never panics

  affordable = @affordable(asked)
  var final: List<Cents> = List.filled(asked.size, 0)
  for at, cap in @caps {
    invariant final.size == asked.size and every part, amount in final {
      amount
        == if (any done in 0..at { @caps[done].is_on(part) and @is_used_up_by(done, affordable) }) {
          affordable[part]
        } else {
          0
        }
    }

    if keep_marked(cap.covers, affordable).sum() == @left[at] {
      final = List.filled_by(final.size, part => if cap.covers[part] {
        affordable[part]
      } else {
        final[part]
      })
    }
  }

  prove every cap in @caps {
    total_under(cap.covers, final) <= total_under(cap.covers, affordable)
  }

  prove every at in 0..@caps.size {
    if @is_used_up_by(at, affordable) { @is_used_up_by(at, final) }
  }

  prove every cap in @caps { total_under(cap.covers, final) <= final.sum() }
  final
}

// Scales down the amounts for the covered parts, if they come to more than `most`.
fn scale_under(covers: [Bool], amounts: [Cents], most: Cents) -> List<Cents> {
  require covers.size == amounts.size
  proved require amounts.sum() <= Int.max_value()
  claim result.size == amounts.size
  claim total_under(covers, result) == min(total_under(covers, amounts), most)
  claim if total_under(covers, amounts) <= most { result == amounts }
  claim every part, amount in result {
    amount <= amounts[part] and (covers[part] or amount == amounts[part])
  }

  claim never panics

  scaled = scale_to_fit(keep_marked(covers, amounts), most)
  List.filled_by(amounts.size, part => if covers[part] { scaled[part] } else { amounts[part] })
}

// `losses` and `unpaid` have an entry for each part, and `accounts` has one for each policy.
pub type Ledger {
  pub readonly losses: List<Cents>,
  pub readonly unpaid: List<Cents>,
  pub readonly accounts: List<Account>,
}
  claim @unpaid.size == @losses.size
  claim every account in @accounts { account.paid.size == @losses.size }
  claim every part, loss in @losses {
    @accounts.sum(account => account.paid[part]) + @unpaid[part] == loss
  }

// Opens an account for each list of caps, with nothing paid.
pub fn Ledger.new(losses: [Cents], caps: [List<Cap>]) -> Ledger {
  require caps.all(own => own.all(cap => cap.covers.size == losses.size))
  claim result.losses == losses and result.has_caps(caps)
  claim result.unpaid == losses
    and every account in result.accounts { account.paid == List.filled(losses.size, 0) }

  Ledger { losses, unpaid: losses, accounts: caps.map(own => Account.new(own, losses.size)) }
}

pub spec fn Ledger.has_caps(self, caps: [List<Cap>]) -> Bool {
  @accounts.size == caps.size and every policy, own in caps { @accounts[policy].caps == own }
}

// Whether these amounts fit in the policy's caps, and in what's unpaid of each part.
pub spec fn Ledger.can_pay(self, policy: Int, amounts: [Cents]) -> Bool {
  @accounts.get(policy) is some(account)
    and account.can_pay(amounts)
    and every part, amount in amounts { amount <= @unpaid[part] }
}

// Whether the two differ at most in what has been paid.
pub spec fn Ledger.has_terms_of(self, other: Ledger) -> Bool {
  @losses == other.losses
    and @accounts.size == other.accounts.size
    and every policy, account in @accounts { account.caps == other.accounts[policy].caps }
}

// Whether no cap has more left than it had in `earlier`, and no part has more unpaid.
pub spec fn Ledger.has_only_added_to(self, earlier: Ledger) -> Bool {
  @has_terms_of(earlier)
    and (every part, unpaid in @unpaid { unpaid <= earlier.unpaid[part] })
    and every policy, account in @accounts {
      every at, left in account.left { left <= earlier.accounts[policy].left[at] }
    }
}

// Whether each policy that had no room for a part in `earlier` still has none.
pub spec fn Ledger.has_reopened_nothing(self, earlier: Ledger) -> Bool {
  @has_terms_of(earlier) and every policy, account in @accounts {
    every part in 0..@losses.size {
      earlier.accounts[policy].is_open(part) or not account.is_open(part)
    }
  }
}

// Whether the two differ at most in what this policy has paid.
pub spec fn Ledger.differs_only_in(self, policy: Int, other: Ledger) -> Bool {
  @has_terms_of(other)
    and every at, account in @accounts { at == policy or identical(account, other.accounts[at]) }
}

// Has a policy pay as much of `wanted` as its caps allow and the part still needs, and returns
// that.
pub fn Ledger.pay_up_to(edit self, policy: Size, part: Size, wanted: Cents) -> Cents {
  require policy < @accounts.size and part < @losses.size
  spec before = (old @accounts)[policy]
  claim @differs_only_in(policy, old self)
  claim result == before.room(part, min(wanted, (old @unpaid)[part]))
  claim @unpaid == (old @unpaid).with_item_at(part, (old @unpaid)[part] - result)
  claim @accounts[policy].paid == before.paid.with_item_at(part, before.paid[part] + result)
  claim every at, cap in before.caps {
    @accounts[policy].left[at] == before.left[at] - if cap.covers[part] { result } else { 0 }
  }

  amount = @accounts[policy].room(part, min(wanted, @unpaid[part]))
  @accounts[policy].adjust(part, amount)
  @unpaid[part] -= amount
  amount
}

// Has a policy pay these amounts in full.
pub fn Ledger.pay_each(edit self, policy: Size, amounts: [Cents]) {
  proved require @can_pay(policy, amounts)
  claim @differs_only_in(policy, old self) and @has_only_added_to(old self)
  claim every part, amount in amounts {
    @unpaid[part] == (old @unpaid)[part] - amount
      and @accounts[policy].paid[part] == (old @accounts)[policy].paid[part] + amount
  }

  claim every at, cap in @accounts[policy].caps {
    @accounts[policy].left[at]
      == (old @accounts)[policy].left[at] - total_under(cap.covers, amounts)
  }

  claim never panics

  for part, amount in amounts {
    invariant @differs_only_in(policy, old self) and @has_only_added_to(old self)
    invariant every at in 0..amounts.size {
      done = if at < part { amounts[at] } else { 0 }
      @unpaid[at] == (old @unpaid)[at] - done
        and @accounts[policy].paid[at] == (old @accounts)[policy].paid[at] + done
    }

    invariant every at, cap in @accounts[policy].caps {
      total_from(cap.covers, amounts, part) <= @accounts[policy].left[at]
    }

    prove every cap in @accounts[policy].caps {
      total_from(cap.covers, amounts, part)
          == total_from(cap.covers, amounts, part + 1) + (if cap.covers[part] { amount } else { 0 })
        and total_from(cap.covers, amounts, part + 1) >= 0
    }

    if amount > 0 { _ = @pay_up_to(policy, part, amount) }
  }
}

// Shifts up to `wanted` of a policy's payment from one part to another, and returns how much moved.
pub fn Ledger.move_up_to(edit self, policy: Size, from: Size, to: Size, wanted: Cents) -> Cents {
  require policy < @accounts.size and from < @losses.size and to < @losses.size
  claim @differs_only_in(policy, old self) and @unpaid.sum() == (old @unpaid).sum()
  claim @accounts[policy].has_moved(result, from, to, (old @accounts)[policy])
  claim from == to or @unpaid[from] == (old @unpaid)[from] + result
  claim never panics

  // Something moves, unless a cap that's only on `to` is spent.
  spec before = (old @accounts)[policy]
  claim result <= wanted
  claim if result == 0 and min(wanted, min(before.paid[from], (old @unpaid)[to])) > 0 {
    any at, cap in before.caps {
      cap.is_on(to) and not cap.is_on(from) and before.left[at] == 0
    }
  }

  taken = min(wanted, @accounts[policy].paid[from])
  @accounts[policy].adjust(from, -taken)
  @unpaid[from] += taken

  moved = @pay_up_to(policy, to, taken)
  @accounts[policy].adjust(from, taken - moved)
  @unpaid[from] -= taken - moved
  moved
}
