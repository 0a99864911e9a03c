// These tests run the real main on a simulated machine.
import tasks
import server/scenarios { CommandResult, run_command, start_command }

const shop: Str = embed "../examples/shop.json"
const warehouse: Str = embed "../examples/warehouse.json"
const warehouse_report: Str = embed "../examples/warehouse.txt"
const warehouse_explained: Str = embed "../examples/warehouse-explained.txt"

const shop_report = """
  Item          Loss      Shop  Landlord   Owner
  fittings  8,000.00  6,000.00  2,000.00    0.00
  stock     1,250.50  1,000.00      0.00  250.50
  Total     9,250.50  7,000.00  2,000.00  250.50

  Policy    Insurer      Pays  Limit left
  Shop      Acme     7,000.00   23,000.00
  Landlord  Borough  2,000.00    8,000.00

  Acme pays        7,000.00
  Borough pays     2,000.00
  The owner bears    250.50

  """

fn with_tool(scene: fn()) {
  scenarios.run(main, autostart: false, files: [("shop.json", shop)], scene)
}

fn refusal(exit_code: u8, message: Str) -> CommandResult {
  CommandResult { exit_code, stderr: "settle: {message}\n" }
}

fn with_least(least: Int, case: Str) -> Text {
  case.replace(`"sharing"`, "\"least_contribution\": {least}, \"sharing\"")
}

test "a case is read from a file or from standard input" with scenarios {
  with_tool(() => {
    expect run_command("shop.json") == CommandResult { stdout: shop_report }
    expect run_command("", input: shop) == CommandResult { stdout: shop_report }
  })
}

test "the warehouse fire is settled among its four policies" with scenarios {
  with_tool(() => {
    expect run_command("", input: warehouse) == CommandResult { stdout: warehouse_report }
    expect run_command("--explain", input: warehouse)
      == CommandResult { stdout: warehouse_explained }
  })
}

// Three items lose 100,000 each, under a policy whose two sublimits overlap in part.
fn blanket_case(name: Str, limit: Int, sublimit: Int, others: Str = "") -> Text {
  """
    \{"sharing": "by_limits",
     "items": [\{"name": "north-shed", "loss": 100000}, \{"name": "north-stock", "loss": 100000},
       \{"name": "south-stock", "loss": 100000}],
     "policies": [\{"name": "{name}", "insurer": "Acme", "limit": {limit},
       "covers": ["north-shed", "north-stock", "south-stock"],
       "sublimits": [\{"covers": ["north-shed", "north-stock"], "limit": {sublimit}},
         \{"covers": ["north-stock", "south-stock"], "limit": {sublimit}}]}{others}]}
    """
}

const blanket_report = """
  Item               Loss     Blanket       Owner
  north-shed   100,000.00  100,000.00        0.00
  north-stock  100,000.00        0.00  100,000.00
  south-stock  100,000.00  100,000.00        0.00
  Total        300,000.00  200,000.00  100,000.00

  Policy   Insurer        Pays  Limit left
  Blanket  Acme     200,000.00  300,000.00

  Acme pays        200,000.00
  The owner bears  100,000.00

  Check by hand: Blanket has sublimits that overlap in part, so the owner may be due more.

  """

test "the report ends with a warning of sublimits that overlap in part" with scenarios {
  with_tool(() => {
    expect run_command("", input: blanket_case("Blanket", 500_000, 100_000))
      == CommandResult { stdout: blanket_report }
  })
}

test "there's no warning if they aren't reached, or the owner bears nothing" with scenarios {
  goods = `, {"name": "Goods", "insurer": "Borough", "covers": ["north-stock"], "limit": 100000}`
  with_tool(() => {
    unreached = run_command("", input: blanket_case("Blanket", 150_000, 200_000))
    expect unreached.stdout.ends_with("Acme pays        150,000.00\nThe owner bears  150,000.00\n")

    paid_in_full = run_command("", input: blanket_case("Blanket", 500_000, 100_000, goods))
    expect paid_in_full.stdout.ends_with(
      "Borough pays     100,000.00\nThe owner bears        0.00\n"
    )
  })
}

test "each kind of failure has its message and exit code" with scenarios {
  option = each("", "--explain")
  with_tool(() => {
    expect run_command("x {option}") == refusal(2, `"x": no such file or folder`)
    expect run_command(option, input: shop.replace("8000", "-1"))
      == refusal(1, `"items[0].loss": can't be negative`)
    expect run_command(option, input: with_least(-100, shop))
      == refusal(1, `"least_contribution": can't be negative`)
    expect run_command(option, input: shop.replace(`["fittings"]`, `["fitings"]`))
      == refusal(1, `policy "Landlord" covers "fitings", which isn't an item`)
  })
}

test "the working comes after the totals, and before any warning" with scenarios {
  with_tool(() => {
    output = run_command("--explain", input: blanket_case("Blanket", 500_000, 100_000)).stdout
    (totals, some(warning)) = blanket_report.cut_text("Check by hand") else panic("it has one")
    expect output.starts_with(totals) and output.ends_with("\n\nCheck by hand{warning}")
    expect output[totals.size..].contains("Over sublimits")
  })
}

test "an excused policy's line comes before any warning, even one about it" with scenarios {
  goods = """
    , \{"name": "Goods", "insurer": "Borough", "limit": 300000,
       "covers": ["north-shed", "north-stock", "south-stock"]}
    """

  case = blanket_case("Blanket", 30, 100_000, goods)
    .replace(`"items": [`, `"items": [{"name": "sign", "loss": 5}, `)
  with_tool(() => {
    expect run_command("", input: with_least(100, case)).stdout.lines().last_items(5) == [
      "The owner bears        5.00",
      "",
      "Excused: Blanket would have paid 30.00.",
      "",
      "Check by hand: Blanket has sublimits that overlap in part, so the owner may be due more.",
    ]
  })
}

test "a table of the working that has no rows is left out" with scenarios {
  with_tool(() => {
    input = `{"sharing": "by_limits", "items": [{"name": "x", "loss": 0}], "policies": []}`
    expect run_command("--explain", input: input) == run_command("", input: input)
  })
}

test "a name can't put control characters on the terminal" with scenarios {
  with_tool(() => {
    result = run_command("", input: shop.replace("Acme", `\u001b[2J`))
    expect result.exit_code == 0 and not result.stdout.has(0x1b)

    explained = run_command("--explain", input: warehouse.replace("Goods", `\u001b[2J`))
    expect explained.stdout.contains("deductible of") and not explained.stdout.has(0x1b)

    warned = run_command("", input: blanket_case(`\u001b[2J`, 500_000, 100_000))
    expect warned.stdout.contains("Check by hand") and not warned.stdout.has(0x1b)

    excused = run_command("", input: with_least(5000, shop.replace("Landlord", `\u001b[2J`)))
    expect excused.stdout.contains("Excused") and not excused.stdout.has(0x1b)
  })
}

// Changes one byte of a valid input, or truncates the input there.
test "damaged input is settled or refused, with no hang or panic" (
  position: u16,
  new_byte: u8?,
  with_working: Bool,
) {
  var input = copy shop.bytes
  index = Int(position) % input.size
  if new_byte is some(byte) { input[index] = byte } else { input.truncate(index) }
  _ = tasks.isolated(limits: tasks.Limits { cpu: :total(1s), memory: 1 << 28 }, () => {
    report_on(Case.from_json(input), with_working).size catch _ { 0 }
  })
}

test "a reader that goes away ends the tool with 141" with scenarios {
  with_tool(() => {
    process = start_command("shop.json")
    process.close_output()
    expect process.wait_for_exit(1m) == 141
  })
}

// These are the owner's cases for the working and for schedules.

test "a deductible, a gap and cover that's used up on one item" with scenarios {
  input = """
    \{"sharing": "by_limits",
     "items": [\{"name": "building", "loss": 10000000}, \{"name": "plant", "loss": 900000}],
     "policies": [
       \{"name": "Umbrella", "insurer": "Crown", "covers": ["building"], "limit": 5000000,
         "excess_of": 1000000, "deductible": 25000},
       \{"name": "Primary", "insurer": "Acme", "covers": ["building"], "limit": 800000,
         "deductible": 10000},
       \{"name": "Works", "insurer": "Acme", "covers": ["plant"], "limit": 800000},
       \{"name": "High", "insurer": "Delta", "covers": ["plant"], "limit": 5000000,
         "excess_of": 1000000, "deductible": 50000}]}
    """

  stdout = """
    Item               Loss      Umbrella     Primary       Works  High         Owner
    building  10,000,000.00  5,000,000.00  800,000.00        0.00  0.00  4,200,000.00
    plant        900,000.00          0.00        0.00  800,000.00  0.00    100,000.00
    Total     10,900,000.00  5,000,000.00  800,000.00  800,000.00  0.00  4,300,000.00

    Policy    Insurer          Pays    Limit left
    Umbrella  Crown    5,000,000.00          0.00
    Primary   Acme       800,000.00          0.00
    Works     Acme       800,000.00          0.00
    High      Delta            0.00  5,000,000.00

    Crown pays       5,000,000.00
    Acme pays        1,600,000.00
    Delta pays               0.00
    The owner bears  4,300,000.00

    Item      Why the owner bears it             Amount
    building  deductible of Primary           10,000.00
    building  below the cover of Umbrella    215,000.00
    building  cover used up                3,975,000.00
    plant     below the cover of High        100,000.00

    Policy             Loss  Starting point  Deductible  Over sublimits    Over limit         Alone  Paid by others          Pays
    Umbrella  10,000,000.00    1,000,000.00   25,000.00            0.00  3,975,000.00  5,000,000.00            0.00  5,000,000.00
    Primary   10,000,000.00            0.00   10,000.00            0.00  9,190,000.00    800,000.00            0.00    800,000.00
    Works        900,000.00            0.00        0.00            0.00    100,000.00    800,000.00            0.00    800,000.00
    High         900,000.00      900,000.00        0.00            0.00          0.00          0.00            0.00          0.00

    Item      Policy    Ahead of it  Used up        Weight          Pays
    building  Umbrella  Primary      limit    5,000,000.00  5,000,000.00
    building  Primary   -            limit      800,000.00    800,000.00
    plant     Works     -            limit      800,000.00    800,000.00
    plant     High      Works        -        5,000,000.00          0.00

    """

  with_tool(() => {
    expect run_command("--explain", input: input) == CommandResult { stdout }
  })
}

test "a gap between two deductibles, and deductibles above the loss" with scenarios {
  input = """
    \{"sharing": "equal_shares",
     "items": [\{"name": "van", "loss": 100000}, \{"name": "tools", "loss": 8000}],
     "policies": [
       \{"name": "Motor", "insurer": "Acme", "covers": ["van"], "limit": 3000,
         "deductible": 500},
       \{"name": "Fleet", "insurer": "Borough", "covers": ["van"], "limit": 200000,
         "deductible": 5000},
       \{"name": "Spent", "insurer": "Crown", "covers": ["van"], "limit": 0, "deductible": 100},
       \{"name": "Contents", "insurer": "Acme", "covers": ["tools"], "limit": 50000,
         "deductible": 25000},
       \{"name": "Trade", "insurer": "Borough", "covers": ["tools"], "limit": 50000,
         "deductible": 10000}]}
    """

  stdout = """
    Item         Loss     Motor      Fleet  Spent  Contents  Trade      Owner
    van    100,000.00  3,000.00  95,000.00   0.00      0.00   0.00   2,000.00
    tools    8,000.00      0.00       0.00   0.00      0.00   0.00   8,000.00
    Total  108,000.00  3,000.00  95,000.00   0.00      0.00   0.00  10,000.00

    Policy    Insurer       Pays  Limit left
    Motor     Acme      3,000.00        0.00
    Fleet     Borough  95,000.00  105,000.00
    Spent     Crown         0.00        0.00
    Contents  Acme          0.00   50,000.00
    Trade     Borough       0.00   50,000.00

    Acme pays         3,000.00
    Borough pays     95,000.00
    Crown pays            0.00
    The owner bears  10,000.00

    Item   Why the owner bears it    Amount
    van    deductible of Motor       500.00
    van    deductible of Fleet     1,500.00
    tools  deductible of Trade     8,000.00

    Policy          Loss  Starting point  Deductible  Over sublimits  Over limit      Alone  Paid by others       Pays
    Motor     100,000.00            0.00      500.00            0.00   96,500.00   3,000.00            0.00   3,000.00
    Fleet     100,000.00            0.00    5,000.00            0.00        0.00  95,000.00            0.00  95,000.00
    Spent     100,000.00            0.00      100.00            0.00   99,900.00       0.00            0.00       0.00
    Contents    8,000.00            0.00    8,000.00            0.00        0.00       0.00            0.00       0.00
    Trade       8,000.00            0.00    8,000.00            0.00        0.00       0.00            0.00       0.00

    Item   Policy    Ahead of it  Used up  Weight       Pays
    van    Motor     -            limit     equal   3,000.00
    van    Fleet     -            -         equal  95,000.00
    van    Spent     -            limit     equal       0.00
    tools  Contents  -            -         equal       0.00
    tools  Trade     -            -         equal       0.00

    """

  with_tool(() => {
    expect run_command("--explain", input: input) == CommandResult { stdout }
  })
}

test "items that are paid in proportion" with scenarios {
  input = """
    \{"sharing": "by_limits",
     "items": [\{"name": "shop", "loss": 300000}, \{"name": "office", "loss": 90000},
       \{"name": "cash", "loss": 12000}],
     "policies": [
       \{"name": "Blanket", "insurer": "Acme", "covers": ["shop", "office", "cash"],
         "limit": 196000, "deductible": 10000, "sublimits": [\{"covers": ["cash"],
         "limit": 10000}]}]}
    """

  stdout = """
    Item          Loss     Blanket       Owner
    shop    300,000.00  147,000.00  153,000.00
    office   90,000.00   44,100.00   45,900.00
    cash     12,000.00    4,900.00    7,100.00
    Total   402,000.00  196,000.00  206,000.00

    Policy   Insurer        Pays  Limit left
    Blanket  Acme     196,000.00        0.00

    Acme pays        196,000.00
    The owner bears  206,000.00

    Item    Why the owner bears it      Amount
    shop    deductible of Blanket     6,000.00
    shop    cover used up           147,000.00
    office  deductible of Blanket     1,800.00
    office  cover used up            44,100.00
    cash    deductible of Blanket     2,200.00
    cash    cover used up             4,900.00

    Policy         Loss  Starting point  Deductible  Over sublimits  Over limit       Alone  Paid by others        Pays
    Blanket  402,000.00            0.00   10,000.00            0.00  196,000.00  196,000.00            0.00  196,000.00

    Item    Policy   Ahead of it  Used up      Weight        Pays
    shop    Blanket  -            limit    196,000.00  147,000.00
    office  Blanket  -            limit    196,000.00   44,100.00
    cash    Blanket  -            limit     10,000.00    4,900.00

    """

  with_tool(() => {
    expect run_command("--explain", input: input) == CommandResult { stdout }
  })
}

test "a starting point that has moved" with scenarios {
  input = """
    \{"sharing": "by_limits",
     "items": [\{"name": "building", "loss": 3000000}, \{"name": "stock", "loss": 2000000}],
     "policies": [
       \{"name": "Primary", "insurer": "Acme", "covers": ["building", "stock"],
         "limit": 1000000},
       \{"name": "Umbrella", "insurer": "Crown", "covers": ["building", "stock"],
         "limit": 5000000, "excess_of": 1000000, "sublimits": [\{"covers": ["stock"],
         "limit": 100000}]}]}
    """

  stdout = """
    Item              Loss       Primary      Umbrella       Owner
    building  3,000,000.00          0.00  3,000,000.00        0.00
    stock     2,000,000.00  1,000,000.00    100,000.00  900,000.00
    Total     5,000,000.00  1,000,000.00  3,100,000.00  900,000.00

    Policy    Insurer          Pays    Limit left
    Primary   Acme     1,000,000.00          0.00
    Umbrella  Crown    3,100,000.00  1,900,000.00

    Acme pays        1,000,000.00
    Crown pays       3,100,000.00
    The owner bears    900,000.00

    Item   Why the owner bears it      Amount
    stock  cover used up           900,000.00

    Policy            Loss  Starting point  Deductible  Over sublimits    Over limit         Alone  Paid by others          Pays
    Primary   5,000,000.00            0.00        0.00            0.00  4,000,000.00  1,000,000.00            0.00  1,000,000.00
    Umbrella  5,000,000.00    1,000,000.00        0.00      900,000.00          0.00  3,100,000.00            0.00  3,100,000.00

    Item      Policy    Ahead of it  Used up         Weight          Pays
    building  Primary   -            limit     1,000,000.00          0.00
    building  Umbrella  Primary      -         5,000,000.00  3,000,000.00
    stock     Primary   -            limit     1,000,000.00  1,000,000.00
    stock     Umbrella  Primary      sublimit    100,000.00    100,000.00

    """

  with_tool(() => {
    expect run_command("--explain", input: input) == CommandResult { stdout }
  })
}

test "waiting by way of a third policy, and a circle" with scenarios {
  input = """
    \{"sharing": "by_limits",
     "items": [\{"name": "crane", "loss": 60000}, \{"name": "hoist", "loss": 90000}],
     "policies": [
       \{"name": "C1", "insurer": "Crown", "covers": ["crane"], "limit": 100000, "clause": "c"},
       \{"name": "B1", "insurer": "Borough", "covers": ["crane"], "limit": 30000, "clause": "b"},
       \{"name": "A1", "insurer": "Acme", "covers": ["crane"], "limit": 20000, "clause": "a"},
       \{"name": "X2", "insurer": "Acme", "covers": ["hoist"], "limit": 100000, "clause": "x"},
       \{"name": "Y2", "insurer": "Borough", "covers": ["hoist"], "limit": 200000,
         "clause": "y"},
       \{"name": "Z2", "insurer": "Crown", "covers": ["hoist"], "limit": 300000, "clause": "z"}],
     "rulings": [\{"in_order": ["a", "b"]}, \{"in_order": ["b", "c"]}, \{"together": ["a", "c"]},
       \{"in_order": ["x", "y"]}, \{"in_order": ["y", "z"]}, \{"in_order": ["z", "x"]}]}
    """

  stdout = """
    Item         Loss         C1         B1         A1         X2         Y2         Z2  Owner
    crane   60,000.00  10,000.00  30,000.00  20,000.00       0.00       0.00       0.00   0.00
    hoist   90,000.00       0.00       0.00       0.00  15,000.00  30,000.00  45,000.00   0.00
    Total  150,000.00  10,000.00  30,000.00  20,000.00  15,000.00  30,000.00  45,000.00   0.00

    Policy  Insurer       Pays  Limit left
    C1      Crown    10,000.00   90,000.00
    B1      Borough  30,000.00        0.00
    A1      Acme     20,000.00        0.00
    X2      Acme     15,000.00   85,000.00
    Y2      Borough  30,000.00  170,000.00
    Z2      Crown    45,000.00  255,000.00

    Crown pays       55,000.00
    Borough pays     60,000.00
    Acme pays        35,000.00
    The owner bears       0.00

    Policy       Loss  Starting point  Deductible  Over sublimits  Over limit      Alone  Paid by others       Pays
    C1      60,000.00            0.00        0.00            0.00        0.00  60,000.00       50,000.00  10,000.00
    B1      60,000.00            0.00        0.00            0.00   30,000.00  30,000.00            0.00  30,000.00
    A1      60,000.00            0.00        0.00            0.00   40,000.00  20,000.00            0.00  20,000.00
    X2      90,000.00            0.00        0.00            0.00        0.00  90,000.00       75,000.00  15,000.00
    Y2      90,000.00            0.00        0.00            0.00        0.00  90,000.00       60,000.00  30,000.00
    Z2      90,000.00            0.00        0.00            0.00        0.00  90,000.00       45,000.00  45,000.00

    Item   Policy  Ahead of it  Used up      Weight       Pays
    crane  C1      B1, A1       -        100,000.00  10,000.00
    crane  B1      A1           limit     30,000.00  30,000.00
    crane  A1      -            limit     20,000.00  20,000.00
    hoist  X2      -            -        100,000.00  15,000.00
    hoist  Y2      -            -        200,000.00  30,000.00
    hoist  Z2      -            -        300,000.00  45,000.00

    """

  with_tool(() => {
    expect run_command("--explain", input: input) == CommandResult { stdout }
  })
}

test "sublimits that overlap in part" with scenarios {
  input = """
    \{"sharing": "by_limits",
     "items": [\{"name": "east", "loss": 100000}, \{"name": "middle", "loss": 100000},
       \{"name": "west", "loss": 100000}],
     "policies": [
       \{"name": "Blanket", "insurer": "Acme", "covers": ["east", "middle", "west"],
         "limit": 500000, "sublimits": [\{"covers": ["east", "middle"], "limit": 120000},
         \{"covers": ["middle", "west"], "limit": 120000}]}]}
    """

  stdout = """
    Item          Loss     Blanket      Owner
    east    100,000.00  100,000.00       0.00
    middle  100,000.00   20,000.00  80,000.00
    west    100,000.00  100,000.00       0.00
    Total   300,000.00  220,000.00  80,000.00

    Policy   Insurer        Pays  Limit left
    Blanket  Acme     220,000.00  280,000.00

    Acme pays        220,000.00
    The owner bears   80,000.00

    Item    Why the owner bears it     Amount
    middle  cover used up           80,000.00

    Policy         Loss  Starting point  Deductible  Over sublimits  Over limit       Alone  Paid by others        Pays
    Blanket  300,000.00            0.00        0.00       80,000.00        0.00  220,000.00            0.00  220,000.00

    Item    Policy   Ahead of it  Used up       Weight        Pays
    east    Blanket  -            sublimit  120,000.00  100,000.00
    middle  Blanket  -            sublimit  120,000.00   20,000.00
    west    Blanket  -            sublimit  120,000.00  100,000.00

    Check by hand: Blanket has sublimits that overlap in part, so the owner may be due more.

    """

  with_tool(() => {
    expect run_command("--explain", input: input) == CommandResult { stdout }
  })
}

test "a schedule, without the option" with scenarios {
  input = """
    \{"sharing": "equal_shares",
     "items": [\{"name": "barn", "loss": 36000}, \{"name": "house", "loss": 30000},
       \{"name": "mill", "loss": 45000}],
     "policies": [
       \{"name": "Schedule", "insurer": "Acme", "covers": ["barn", "house", "mill"],
         "limit": 140000, "sublimits": [\{"covers": ["barn"], "limit": 20000},
         \{"covers": ["house"], "limit": 55000}, \{"covers": ["mill"], "limit": 60000}]},
       \{"name": "Blanket", "insurer": "Borough", "covers": ["barn", "house", "mill"],
         "limit": 40000}]}
    """

  stdout = """
    Item         Loss   Schedule    Blanket  Owner
    barn    36,000.00  20,000.00  16,000.00   0.00
    house   30,000.00  20,400.00   9,600.00   0.00
    mill    45,000.00  30,600.00  14,400.00   0.00
    Total  111,000.00  71,000.00  40,000.00   0.00

    Policy    Insurer       Pays  Limit left
    Schedule  Acme     71,000.00   69,000.00
    Blanket   Borough  40,000.00        0.00

    Acme pays        71,000.00
    Borough pays     40,000.00
    The owner bears       0.00

    """

  with_tool(() => {
    expect run_command("", input: input) == CommandResult { stdout }
  })
}

// The rest of these are the owner's cases for excusing a policy.

test "a trifling share is excused" with scenarios {
  input = """
    \{"sharing": "by_limits", "least_contribution": 100,
     "items": [\{"name": "roof", "loss": 10000}],
     "policies": [
       \{"name": "Home", "insurer": "Acme", "covers": ["roof"], "limit": 500000},
       \{"name": "Tenant", "insurer": "Borough", "covers": ["roof"], "limit": 5000}]}
    """

  stdout = """
    Item        Loss       Home  Tenant  Owner
    roof   10,000.00  10,000.00    0.00   0.00
    Total  10,000.00  10,000.00    0.00   0.00

    Policy  Insurer       Pays  Limit left
    Home    Acme     10,000.00  490,000.00
    Tenant  Borough       0.00    5,000.00

    Acme pays        10,000.00
    Borough pays          0.00
    The owner bears       0.00

    Excused: Tenant would have paid 99.01.

    """

  with_tool(() => {
    expect run_command("", input: input) == CommandResult { stdout }
  })
}

test "just the least contribution isn't trifling, and nor is nothing" with scenarios {
  input = """
    \{"sharing": "equal_shares", "least_contribution": 100,
     "items": [\{"name": "window", "loss": 200}],
     "policies": [
       \{"name": "Shop", "insurer": "Acme", "covers": ["window"], "limit": 50000},
       \{"name": "Glass", "insurer": "Borough", "covers": ["window"], "limit": 2000},
       \{"name": "Umbrella", "insurer": "Crown", "covers": ["window"], "limit": 1000000,
         "excess_of": 50000}]}
    """

  stdout = """
    Item      Loss    Shop   Glass  Umbrella  Owner
    window  200.00  100.00  100.00      0.00   0.00
    Total   200.00  100.00  100.00      0.00   0.00

    Policy    Insurer    Pays    Limit left
    Shop      Acme     100.00     49,900.00
    Glass     Borough  100.00      1,900.00
    Umbrella  Crown      0.00  1,000,000.00

    Acme pays        100.00
    Borough pays     100.00
    Crown pays         0.00
    The owner bears    0.00

    """

  with_tool(() => {
    expect run_command("", input: input) == CommandResult { stdout }
  })
}

test "a tie goes by name, and the others may then pay enough" with scenarios {
  input = """
    \{"sharing": "equal_shares", "least_contribution": 100,
     "items": [\{"name": "camera", "loss": 240}],
     "policies": [
       \{"name": "Travel", "insurer": "Crown", "covers": ["camera"], "limit": 1000},
       \{"name": "Home", "insurer": "Acme", "covers": ["camera"], "limit": 40000},
       \{"name": "Card", "insurer": "Borough", "covers": ["camera"], "limit": 500}]}
    """

  stdout = """
    Item      Loss  Travel    Home  Card  Owner
    camera  240.00  120.00  120.00  0.00   0.00
    Total   240.00  120.00  120.00  0.00   0.00

    Policy  Insurer    Pays  Limit left
    Travel  Crown    120.00      880.00
    Home    Acme     120.00   39,880.00
    Card    Borough    0.00      500.00

    Crown pays       120.00
    Acme pays        120.00
    Borough pays       0.00
    The owner bears    0.00

    Excused: Card would have paid 80.00.

    """

  with_tool(() => {
    expect run_command("", input: input) == CommandResult { stdout }
  })
}

test "each is listed in the case's order, with what it paid last" with scenarios {
  input = """
    \{"sharing": "by_limits", "least_contribution": 100,
     "items": [\{"name": "stock", "loss": 1000}],
     "policies": [
       \{"name": "Goods", "insurer": "Borough", "covers": ["stock"], "limit": 6000},
       \{"name": "Property", "insurer": "Acme", "covers": ["stock"], "limit": 90000},
       \{"name": "Transit", "insurer": "Crown", "covers": ["stock"], "limit": 4000}]}
    """

  stdout = """
    Item       Loss  Goods  Property  Transit  Owner
    stock  1,000.00   0.00  1,000.00     0.00   0.00
    Total  1,000.00   0.00  1,000.00     0.00   0.00

    Policy    Insurer      Pays  Limit left
    Goods     Borough      0.00    6,000.00
    Property  Acme     1,000.00   89,000.00
    Transit   Crown        0.00    4,000.00

    Borough pays         0.00
    Acme pays        1,000.00
    Crown pays           0.00
    The owner bears      0.00

    Excused: Goods would have paid 62.50.
    Excused: Transit would have paid 40.00.

    """

  with_tool(() => {
    expect run_command("", input: input) == CommandResult { stdout }
  })
}

test "a policy counts by itself, for all of its items together" with scenarios {
  input = """
    \{"sharing": "equal_shares", "least_contribution": 100,
     "items": [\{"name": "door", "loss": 120}, \{"name": "sign", "loss": 120},
       \{"name": "till", "loss": 150}],
     "policies": [
       \{"name": "Shop", "insurer": "Acme", "covers": ["door", "sign", "till"], "limit": 50000},
       \{"name": "Front", "insurer": "Borough", "covers": ["door", "sign"], "limit": 5000},
       \{"name": "Money", "insurer": "Borough", "covers": ["till"], "limit": 5000}]}
    """

  stdout = """
    Item     Loss    Shop   Front  Money  Owner
    door   120.00   60.00   60.00   0.00   0.00
    sign   120.00   60.00   60.00   0.00   0.00
    till   150.00  150.00    0.00   0.00   0.00
    Total  390.00  270.00  120.00   0.00   0.00

    Policy  Insurer    Pays  Limit left
    Shop    Acme     270.00   49,730.00
    Front   Borough  120.00    4,880.00
    Money   Borough    0.00    5,000.00

    Acme pays        270.00
    Borough pays     120.00
    The owner bears    0.00

    Excused: Money would have paid 75.00.

    """

  with_tool(() => {
    expect run_command("", input: input) == CommandResult { stdout }
  })
}

test "an excess policy is excused" with scenarios {
  input = """
    \{"sharing": "by_limits", "least_contribution": 2500,
     "items": [\{"name": "building", "loss": 1050000}, \{"name": "fence", "loss": 3000}],
     "policies": [
       \{"name": "Primary", "insurer": "Acme", "covers": ["building"], "limit": 990000,
         "deductible": 10000},
       \{"name": "Lead", "insurer": "Crown", "covers": ["building"], "limit": 4900000,
         "excess_of": 1000000},
       \{"name": "Follow", "insurer": "Delta", "covers": ["building"], "limit": 100000,
         "excess_of": 1000000}]}
    """

  stdout = """
    Item              Loss     Primary       Lead  Follow      Owner
    building  1,050,000.00  990,000.00  50,000.00    0.00  10,000.00
    fence         3,000.00        0.00       0.00    0.00   3,000.00
    Total     1,053,000.00  990,000.00  50,000.00    0.00  13,000.00

    Policy   Insurer        Pays    Limit left
    Primary  Acme     990,000.00          0.00
    Lead     Crown     50,000.00  4,850,000.00
    Follow   Delta          0.00    100,000.00

    Acme pays        990,000.00
    Crown pays        50,000.00
    Delta pays             0.00
    The owner bears   13,000.00

    Excused: Follow would have paid 1,000.00.

    """

  with_tool(() => {
    expect run_command("", input: input) == CommandResult { stdout }
  })
}

test "an excused policy keeps its place in the working" with scenarios {
  input = """
    \{"sharing": "by_limits", "least_contribution": 250,
     "items": [\{"name": "barn", "loss": 20500}],
     "policies": [
       \{"name": "Farm", "insurer": "Acme", "covers": ["barn"], "limit": 990000,
         "deductible": 500},
       \{"name": "Annex", "insurer": "Borough", "covers": ["barn"], "limit": 10000,
         "deductible": 500},
       \{"name": "Umbrella", "insurer": "Crown", "covers": ["barn"], "limit": 2000000,
         "excess_of": 1000000}]}
    """

  stdout = """
    Item        Loss       Farm  Annex  Umbrella   Owner
    barn   20,500.00  20,000.00   0.00      0.00  500.00
    Total  20,500.00  20,000.00   0.00      0.00  500.00

    Policy    Insurer       Pays    Limit left
    Farm      Acme     20,000.00    970,000.00
    Annex     Borough       0.00     10,000.00
    Umbrella  Crown         0.00  2,000,000.00

    Acme pays        20,000.00
    Borough pays          0.00
    Crown pays            0.00
    The owner bears     500.00

    Excused: Annex would have paid 200.00.

    Item  Why the owner bears it  Amount
    barn  deductible of Farm      500.00

    Policy         Loss  Starting point  Deductible  Over sublimits  Over limit      Alone  Paid by others       Pays
    Farm      20,500.00            0.00      500.00            0.00        0.00  20,000.00            0.00  20,000.00
    Annex     20,500.00            0.00      500.00            0.00   10,000.00  10,000.00       10,000.00       0.00
    Umbrella  20,500.00       20,500.00        0.00            0.00        0.00       0.00            0.00       0.00

    Item  Policy    Ahead of it  Used up        Weight       Pays
    barn  Farm      -            -          990,000.00  20,000.00
    barn  Annex     -            -           10,000.00       0.00
    barn  Umbrella  Farm, Annex  -        2,000,000.00       0.00

    """

  with_tool(() => {
    expect run_command("--explain", input: input) == CommandResult { stdout }
  })
}

test "an umbrella doesn't pay a deductible because another policy has a higher one" with scenarios {
  input = """
    \{"sharing": "by_limits",
     "items": [\{"name": "building", "loss": 1000000}, \{"name": "stock", "loss": 1000000}],
     "policies": [
       \{"name": "Blanket", "insurer": "Acme", "covers": ["building", "stock"], "limit": 5000000,
         "deductible": 50000},
       \{"name": "Quake", "insurer": "Borough", "covers": ["building"], "limit": 1000000,
         "deductible": 200000},
       \{"name": "Umbrella", "insurer": "Eagle", "covers": ["building", "stock"],
         "limit": 1000000, "excess_of": 100000}]}
    """

  stdout = """
    Item              Loss       Blanket       Quake  Umbrella      Owner
    building  1,000,000.00    841,666.67  133,333.33      0.00  25,000.00
    stock     1,000,000.00    975,000.00        0.00      0.00  25,000.00
    Total     2,000,000.00  1,816,666.67  133,333.33      0.00  50,000.00

    Policy    Insurer          Pays    Limit left
    Blanket   Acme     1,816,666.67  3,183,333.33
    Quake     Borough    133,333.33    866,666.67
    Umbrella  Eagle            0.00  1,000,000.00

    Acme pays        1,816,666.67
    Borough pays       133,333.33
    Eagle pays               0.00
    The owner bears     50,000.00

    Item      Why the owner bears it     Amount
    building  deductible of Blanket   25,000.00
    stock     deductible of Blanket   25,000.00

    Policy            Loss  Starting point  Deductible  Over sublimits  Over limit         Alone  Paid by others          Pays
    Blanket   2,000,000.00            0.00   50,000.00            0.00        0.00  1,950,000.00      133,333.33  1,816,666.67
    Quake     1,000,000.00            0.00  200,000.00            0.00        0.00    800,000.00      666,666.67    133,333.33
    Umbrella  2,000,000.00      100,000.00        0.00            0.00  900,000.00  1,000,000.00    1,000,000.00          0.00

    Item      Policy    Ahead of it     Used up        Weight        Pays
    building  Blanket   -               -        5,000,000.00  841,666.67
    building  Quake     -               -        1,000,000.00  133,333.33
    building  Umbrella  Blanket, Quake  -        1,000,000.00        0.00
    stock     Blanket   -               -        5,000,000.00  975,000.00
    stock     Umbrella  Blanket         -        1,000,000.00        0.00

    """

  with_tool(() => {
    expect run_command("--explain", input: input) == CommandResult { stdout }
  })
}

test "nor does it if that policy is nearly spent" with scenarios {
  input = """
    \{"sharing": "by_limits",
     "items": [\{"name": "building", "loss": 1000000}, \{"name": "stock", "loss": 1000000}],
     "policies": [
       \{"name": "Blanket", "insurer": "Acme", "covers": ["building", "stock"], "limit": 5000000,
         "deductible": 50000},
       \{"name": "Quake", "insurer": "Borough", "covers": ["building"], "limit": 1,
         "deductible": 200000},
       \{"name": "Umbrella", "insurer": "Eagle", "covers": ["building", "stock"],
         "limit": 1000000, "excess_of": 100000}]}
    """

  stdout = """
    Item              Loss       Blanket  Quake  Umbrella      Owner
    building  1,000,000.00    974,999.84   0.16      0.00  25,000.00
    stock     1,000,000.00    975,000.00   0.00      0.00  25,000.00
    Total     2,000,000.00  1,949,999.84   0.16      0.00  50,000.00

    Policy    Insurer          Pays    Limit left
    Blanket   Acme     1,949,999.84  3,050,000.16
    Quake     Borough          0.16          0.84
    Umbrella  Eagle            0.00  1,000,000.00

    Acme pays        1,949,999.84
    Borough pays             0.16
    Eagle pays               0.00
    The owner bears     50,000.00

    """

  with_tool(() => {
    expect run_command("", input: input) == CommandResult { stdout }
  })
}

test "an umbrella that the loss doesn't reach moves nothing between the insurers beneath it"
    with scenarios {
  input = """
    \{"sharing": "equal_shares",
     "items": [\{"name": "annex", "loss": 40000}, \{"name": "machines", "loss": 200000},
       \{"name": "stock", "loss": 200000}, \{"name": "works", "loss": 40000}],
     "policies": [
       \{"name": "Blanket", "insurer": "Acme",
         "covers": ["annex", "machines", "stock", "works"], "limit": 180000},
       \{"name": "Buildings", "insurer": "Borough", "covers": ["annex", "works"],
         "limit": 500000},
       \{"name": "Plant", "insurer": "Crown", "covers": ["machines"], "limit": 500000},
       \{"name": "Goods", "insurer": "Delta", "covers": ["stock"], "limit": 40000},
       \{"name": "Umbrella", "insurer": "Eagle", "covers": ["works"], "limit": 1000000,
         "excess_of": 5000000}]}
    """

  stdout = """
    Item            Loss     Blanket  Buildings       Plant      Goods  Umbrella  Owner
    annex      40,000.00        0.00  40,000.00        0.00       0.00      0.00   0.00
    machines  200,000.00   20,000.00       0.00  180,000.00       0.00      0.00   0.00
    stock     200,000.00  160,000.00       0.00        0.00  40,000.00      0.00   0.00
    works      40,000.00        0.00  40,000.00        0.00       0.00      0.00   0.00
    Total     480,000.00  180,000.00  80,000.00  180,000.00  40,000.00      0.00   0.00

    Policy     Insurer        Pays    Limit left
    Blanket    Acme     180,000.00          0.00
    Buildings  Borough   80,000.00    420,000.00
    Plant      Crown    180,000.00    320,000.00
    Goods      Delta     40,000.00          0.00
    Umbrella   Eagle          0.00  1,000,000.00

    Acme pays        180,000.00
    Borough pays      80,000.00
    Crown pays       180,000.00
    Delta pays        40,000.00
    Eagle pays             0.00
    The owner bears        0.00

    """

  with_tool(() => {
    expect run_command("", input: input) == CommandResult { stdout }
  })
}

test "nor does a spent policy" with scenarios {
  input = """
    \{"sharing": "equal_shares",
     "items": [\{"name": "annex", "loss": 40000}, \{"name": "machines", "loss": 200000},
       \{"name": "stock", "loss": 200000}, \{"name": "works", "loss": 40000}],
     "policies": [
       \{"name": "Blanket", "insurer": "Acme",
         "covers": ["annex", "machines", "stock", "works"], "limit": 180000},
       \{"name": "Buildings", "insurer": "Borough", "covers": ["annex", "works"],
         "limit": 500000},
       \{"name": "Plant", "insurer": "Crown", "covers": ["machines"], "limit": 500000},
       \{"name": "Goods", "insurer": "Delta", "covers": ["stock"], "limit": 40000},
       \{"name": "Spent", "insurer": "Eagle", "covers": ["works"], "limit": 0}]}
    """

  stdout = """
    Item            Loss     Blanket  Buildings       Plant      Goods  Spent  Owner
    annex      40,000.00        0.00  40,000.00        0.00       0.00   0.00   0.00
    machines  200,000.00   20,000.00       0.00  180,000.00       0.00   0.00   0.00
    stock     200,000.00  160,000.00       0.00        0.00  40,000.00   0.00   0.00
    works      40,000.00        0.00  40,000.00        0.00       0.00   0.00   0.00
    Total     480,000.00  180,000.00  80,000.00  180,000.00  40,000.00   0.00   0.00

    Policy     Insurer        Pays  Limit left
    Blanket    Acme     180,000.00        0.00
    Buildings  Borough   80,000.00  420,000.00
    Plant      Crown    180,000.00  320,000.00
    Goods      Delta     40,000.00        0.00
    Spent      Eagle          0.00        0.00

    Acme pays        180,000.00
    Borough pays      80,000.00
    Crown pays       180,000.00
    Delta pays        40,000.00
    Eagle pays             0.00
    The owner bears        0.00

    """

  with_tool(() => {
    expect run_command("", input: input) == CommandResult { stdout }
  })
}

test "nor does an umbrella that pays for something else" with scenarios {
  input = """
    \{"sharing": "equal_shares",
     "items": [\{"name": "annex", "loss": 40000}, \{"name": "machines", "loss": 200000},
       \{"name": "stock", "loss": 200000}, \{"name": "works", "loss": 40000},
       \{"name": "yard", "loss": 60000}],
     "policies": [
       \{"name": "Blanket", "insurer": "Acme",
         "covers": ["annex", "machines", "stock", "works"], "limit": 180000},
       \{"name": "Buildings", "insurer": "Borough", "covers": ["annex", "works"],
         "limit": 500000},
       \{"name": "Plant", "insurer": "Crown", "covers": ["machines"], "limit": 500000},
       \{"name": "Goods", "insurer": "Delta", "covers": ["stock"], "limit": 40000},
       \{"name": "Umbrella", "insurer": "Eagle", "covers": ["works", "yard"], "limit": 1000000,
         "excess_of": 40000}]}
    """

  stdout = """
    Item            Loss     Blanket  Buildings       Plant      Goods   Umbrella  Owner
    annex      40,000.00        0.00  40,000.00        0.00       0.00       0.00   0.00
    machines  200,000.00   20,000.00       0.00  180,000.00       0.00       0.00   0.00
    stock     200,000.00  160,000.00       0.00        0.00  40,000.00       0.00   0.00
    works      40,000.00        0.00  40,000.00        0.00       0.00       0.00   0.00
    yard       60,000.00        0.00       0.00        0.00       0.00  60,000.00   0.00
    Total     540,000.00  180,000.00  80,000.00  180,000.00  40,000.00  60,000.00   0.00

    Policy     Insurer        Pays  Limit left
    Blanket    Acme     180,000.00        0.00
    Buildings  Borough   80,000.00  420,000.00
    Plant      Crown    180,000.00  320,000.00
    Goods      Delta     40,000.00        0.00
    Umbrella   Eagle     60,000.00  940,000.00

    Acme pays        180,000.00
    Borough pays      80,000.00
    Crown pays       180,000.00
    Delta pays        40,000.00
    Eagle pays        60,000.00
    The owner bears        0.00

    """

  with_tool(() => {
    expect run_command("", input: input) == CommandResult { stdout }
  })
}

test "each of several sites has its own primary and excess policy" with scenarios {
  input = """
    \{"sharing": "by_limits",
     "items": [\{"name": "site000", "loss": 500000}, \{"name": "site001", "loss": 500000},
       \{"name": "site002", "loss": 500000}],
     "policies": [
       \{"name": "P-site000", "insurer": "Acme", "covers": ["site000"], "limit": 100000,
         "deductible": 1000},
       \{"name": "X-site000", "insurer": "Eagle", "covers": ["site000"], "limit": 1000000,
         "excess_of": 100000},
       \{"name": "P-site001", "insurer": "Acme", "covers": ["site001"], "limit": 101000,
         "deductible": 1000},
       \{"name": "X-site001", "insurer": "Eagle", "covers": ["site001"], "limit": 1000000,
         "excess_of": 101000},
       \{"name": "P-site002", "insurer": "Acme", "covers": ["site002"], "limit": 102000,
         "deductible": 1000},
       \{"name": "X-site002", "insurer": "Eagle", "covers": ["site002"], "limit": 1000000,
         "excess_of": 102000}]}
    """

  stdout = """
    Item             Loss   P-site000   X-site000   P-site001   X-site001   P-site002   X-site002     Owner
    site000    500,000.00  100,000.00  399,000.00        0.00        0.00        0.00        0.00  1,000.00
    site001    500,000.00        0.00        0.00  101,000.00  398,000.00        0.00        0.00  1,000.00
    site002    500,000.00        0.00        0.00        0.00        0.00  102,000.00  397,000.00  1,000.00
    Total    1,500,000.00  100,000.00  399,000.00  101,000.00  398,000.00  102,000.00  397,000.00  3,000.00

    Policy     Insurer        Pays  Limit left
    P-site000  Acme     100,000.00        0.00
    X-site000  Eagle    399,000.00  601,000.00
    P-site001  Acme     101,000.00        0.00
    X-site001  Eagle    398,000.00  602,000.00
    P-site002  Acme     102,000.00        0.00
    X-site002  Eagle    397,000.00  603,000.00

    Acme pays          303,000.00
    Eagle pays       1,194,000.00
    The owner bears      3,000.00

    """

  with_tool(() => {
    expect run_command("", input: input) == CommandResult { stdout }
  })
}

test "an odd cent that moves between a waiting policy's items doesn't stop an excusal"
    with scenarios {
  input = """
    \{"sharing": "by_limits", "least_contribution": 100,
     "rulings": [\{"in_order": ["none", "excess"]}],
     "items": [\{"name": "house", "loss": 20000}, \{"name": "shed", "loss": 636},
       \{"name": "stock", "loss": 3000}],
     "policies": [
       \{"name": "Home", "insurer": "Acme", "covers": ["house", "shed", "stock"],
         "limit": 100000, "deductible": 500},
       \{"name": "Shed", "insurer": "Borough", "covers": ["shed"], "limit": 5000,
         "deductible": 250},
       \{"name": "Gap", "insurer": "Crown", "covers": ["house", "shed", "stock"],
         "limit": 10000, "clause": "excess"}]}
    """

  stdout = """
    Item        Loss       Home  Shed     Gap  Owner
    house  20,000.00  19,576.92  0.00  423.08   0.00
    shed      636.00     622.54  0.00   13.46   0.00
    stock   3,000.00   2,936.54  0.00   63.46   0.00
    Total  23,636.00  23,136.00  0.00  500.00   0.00

    Policy  Insurer       Pays  Limit left
    Home    Acme     23,136.00   76,864.00
    Shed    Borough       0.00    5,000.00
    Gap     Crown       500.00    9,500.00

    Acme pays        23,136.00
    Borough pays          0.00
    Crown pays          500.00
    The owner bears       0.00

    Excused: Shed would have paid 18.38.

    """

  with_tool(() => {
    expect run_command("", input: input) == CommandResult { stdout }
  })
}

test "tenants' small shares are excused only where the master policy covers the flat"
    with scenarios {
  input = """
    \{"sharing": "by_limits", "least_contribution": 100,
     "items": [\{"name": "flat000", "loss": 10000}, \{"name": "flat001", "loss": 80},
       \{"name": "flat002", "loss": 10000}, \{"name": "flat003", "loss": 80}],
     "policies": [
       \{"name": "Master", "insurer": "Acme", "covers": ["flat000", "flat002"],
         "limit": 2000000},
       \{"name": "T000", "insurer": "Borough", "covers": ["flat000"], "limit": 20000},
       \{"name": "T001", "insurer": "Borough", "covers": ["flat001"], "limit": 20000},
       \{"name": "T002", "insurer": "Borough", "covers": ["flat002"], "limit": 20000},
       \{"name": "T003", "insurer": "Borough", "covers": ["flat003"], "limit": 20000}]}
    """

  stdout = """
    Item          Loss     Master  T000   T001  T002   T003  Owner
    flat000  10,000.00  10,000.00  0.00   0.00  0.00   0.00   0.00
    flat001      80.00       0.00  0.00  80.00  0.00   0.00   0.00
    flat002  10,000.00  10,000.00  0.00   0.00  0.00   0.00   0.00
    flat003      80.00       0.00  0.00   0.00  0.00  80.00   0.00
    Total    20,160.00  20,000.00  0.00  80.00  0.00  80.00   0.00

    Policy  Insurer       Pays    Limit left
    Master  Acme     20,000.00  1,980,000.00
    T000    Borough       0.00     20,000.00
    T001    Borough      80.00     19,920.00
    T002    Borough       0.00     20,000.00
    T003    Borough      80.00     19,920.00

    Acme pays        20,000.00
    Borough pays        160.00
    The owner bears       0.00

    Excused: T000 would have paid 99.01.
    Excused: T002 would have paid 99.01.

    """

  with_tool(() => {
    expect run_command("", input: input) == CommandResult { stdout }
  })
}
