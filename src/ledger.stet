// Records who pays what of a loss that's divided into parts. Whatever its caller asks for, a ledger
// never pays a part twice, and never lets a policy exceed one of its caps.
import ./money { Cents, scale_to_fit }

// The most that a policy pays for some of the parts together: its limit, or a sublimit.
pub data Cap { covers: List<Bool>, most: Cents }

// The total of the amounts whose parts are covered.
pub spec fn total_under(covers: [Bool], amounts: [Int]) -> Int {
  range_list(0, amounts.size).sum(at => if covers.get(at) == true { amounts[at] } else { 0 })
}

// One policy's payments. `paid` has an entry for each part, and `left` has one for each cap.
pub type Account {
  pub readonly caps: List<Cap>,
  pub readonly paid: List<Cents>,
  pub readonly left: List<Cents>,
}
  claim @left.size == @caps.size
  claim every at, cap in @caps {
    cap.covers.size == @paid.size and total_under(cap.covers, @paid) + @left[at] == cap.most
  }

pub fn Account.new(caps: [Cap], part_count: Size) -> Account {
  require caps.all(cap => cap.covers.size == part_count)
  claim result.caps == caps and result.paid == List.filled(part_count, 0)

  Account { caps, paid: List.filled(part_count, 0), left: caps.map(cap => cap.most) }
}

// How much more the policy could pay for this part, up to `wanted`.
pub fn Account.room(self, part: Size, wanted: Cents) -> Cents {
  claim result <= wanted
  claim every at, cap in @caps {
    if cap.covers[part] { result <= @left[at] }
  }

  claim result == wanted or any at, cap in @caps { cap.covers[part] and result == @left[at] }

  var room = wanted
  for at, cap in @caps {
    if cap.covers[part] { room = min(room, @left[at]) }
  }

  room
}

pub fn Account.has_room(self, part: Size) -> Bool { @room(part, 1) > 0 }

// Adds `change` to what the policy pays for a part.
fn Account.adjust(edit self, part: Size, change: Int) {
  proved require part < @paid.size and @paid[part] + change >= 0
  proved require every at, cap in @caps {
    if cap.covers[part] { change <= @left[at] }
  }

  claim @caps == old @caps
  claim @paid == (old @paid).with_item_at(part, (old @paid)[part] + change)

  for at, cap in @caps {
    if cap.covers[part] { @left[at] -= change }
  }

  @paid[part] += change
}

// Scales down the amounts under each cap in turn, until they all fit in what's left of it.
pub fn Account.affordable(self, asked: [Cents]) -> List<Cents> {
  var amounts: List<Cents> = asked
  for at, cap in @caps {
    parts = covered_parts(cap)
    scaled = scale_to_fit(parts.map(part => amounts[part]), @left[at])
    for index, part in parts { amounts[part] = scaled[index] }
  }

  amounts
}

fn covered_parts(cap: Cap) -> List<Size> {
  var parts = List<Size>()
  for part, is_covered in cap.covers {
    if is_covered { parts.push(part) }
  }

  parts
}

// `losses` and `unpaid` have an entry for each part, and `accounts` has one for each policy.
pub type Ledger {
  pub readonly losses: List<Cents>,
  pub readonly unpaid: List<Cents>,
  pub readonly accounts: List<Account>,
}
  claim @unpaid.size == @losses.size
  claim every account in @accounts { account.paid.size == @losses.size }
  claim every part, loss in @losses {
    @accounts.sum(account => account.paid[part]) + @unpaid[part] == loss
  }

// Opens an account for each list of caps, with nothing paid.
pub fn Ledger.new(losses: [Cents], caps: [List<Cap>]) -> Ledger {
  require caps.all(own => own.all(cap => cap.covers.size == losses.size))
  claim result.losses == losses and result.has_caps(caps)

  Ledger { losses, unpaid: losses, accounts: caps.map(own => Account.new(own, losses.size)) }
}

pub spec fn Ledger.has_caps(self, caps: [List<Cap>]) -> Bool {
  @accounts.size == caps.size and every policy, own in caps { @accounts[policy].caps == own }
}

// Has a policy pay as much of `wanted` as its caps allow and the part still needs, and returns
// that.
pub fn Ledger.pay_up_to(edit self, policy: Size, part: Size, wanted: Cents) -> Cents {
  require policy < @accounts.size and part < @losses.size
  claim @losses == old @losses and @has_caps((old @accounts).map(account => account.caps))
  claim result == (old @accounts)[policy].room(part, min(wanted, (old @unpaid)[part]))
  claim @unpaid == (old @unpaid).with_item_at(part, (old @unpaid)[part] - result)

  amount = @accounts[policy].room(part, min(wanted, @unpaid[part]))
  @accounts[policy].adjust(part, amount)
  @unpaid[part] -= amount
  amount
}

// Like `pay_up_to`, for an amount that the caller knows will fit.
pub fn Ledger.pay(edit self, policy: Size, part: Size, amount: Cents) {
  claim @losses == old @losses and @has_caps((old @accounts).map(account => account.caps))

  if @pay_up_to(policy, part, amount) < amount {
    panic("a payment was worked out that doesn't fit")
  }
}

// Shifts up to `wanted` of a policy's payment from one part to another, and returns how much moved.
pub fn Ledger.move_up_to(edit self, policy: Size, from: Size, to: Size, wanted: Cents) -> Cents {
  require policy < @accounts.size and from < @losses.size and to < @losses.size

  taken = min(wanted, @accounts[policy].paid[from])
  @accounts[policy].adjust(from, -taken)
  @unpaid[from] += taken

  moved = @pay_up_to(policy, to, taken)
  @pay(policy, from, taken - moved)
  moved
}
