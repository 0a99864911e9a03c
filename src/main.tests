// These tests run the real main on a simulated machine.
import tasks
import server/scenarios { CommandResult, run_command, start_command }

const shop: Str = embed "../examples/shop.json"
const warehouse: Str = embed "../examples/warehouse.json"
const warehouse_report: Str = embed "../examples/warehouse.txt"

const shop_report = """
  Item          Loss      Shop  Landlord   Owner
  fittings  8,000.00  6,000.00  2,000.00    0.00
  stock     1,250.50  1,000.00      0.00  250.50
  Total     9,250.50  7,000.00  2,000.00  250.50

  Policy    Insurer      Pays  Limit left
  Shop      Acme     7,000.00   23,000.00
  Landlord  Borough  2,000.00    8,000.00

  Acme pays        7,000.00
  Borough pays     2,000.00
  The owner bears    250.50

  """

fn with_tool(scene: fn()) {
  scenarios.run(main, autostart: false, files: [("shop.json", shop)], scene)
}

fn refusal(exit_code: u8, message: Str) -> CommandResult {
  CommandResult { exit_code, stderr: "settle: {message}\n" }
}

test "a case is read from a file or from standard input" with scenarios {
  with_tool(() => {
    expect run_command("shop.json") == CommandResult { stdout: shop_report }
    expect run_command("", input: shop) == CommandResult { stdout: shop_report }
  })
}

test "the warehouse fire is settled among its four policies" with scenarios {
  with_tool(() => {
    expect run_command("", input: warehouse) == CommandResult { stdout: warehouse_report }
  })
}

// Three items lose 100,000 each, under a policy whose two sublimits overlap in part.
fn blanket_case(name: Str, limit: Int, sublimit: Int, others: Str = "") -> Text {
  """
    \{"sharing": "by_limits",
     "items": [\{"name": "north-shed", "loss": 100000}, \{"name": "north-stock", "loss": 100000},
       \{"name": "south-stock", "loss": 100000}],
     "policies": [\{"name": "{name}", "insurer": "Acme", "limit": {limit},
       "covers": ["north-shed", "north-stock", "south-stock"],
       "sublimits": [\{"covers": ["north-shed", "north-stock"], "limit": {sublimit}},
         \{"covers": ["north-stock", "south-stock"], "limit": {sublimit}}]}{others}]}
    """
}

const blanket_report = """
  Item               Loss     Blanket       Owner
  north-shed   100,000.00  100,000.00        0.00
  north-stock  100,000.00        0.00  100,000.00
  south-stock  100,000.00  100,000.00        0.00
  Total        300,000.00  200,000.00  100,000.00

  Policy   Insurer        Pays  Limit left
  Blanket  Acme     200,000.00  300,000.00

  Acme pays        200,000.00
  The owner bears  100,000.00

  Check by hand: Blanket has sublimits that overlap in part, so the owner may be due more.

  """

test "the report ends with a warning of sublimits that overlap in part" with scenarios {
  with_tool(() => {
    expect run_command("", input: blanket_case("Blanket", 500_000, 100_000))
      == CommandResult { stdout: blanket_report }
  })
}

test "there's no warning if they aren't reached, or the owner bears nothing" with scenarios {
  goods = `, {"name": "Goods", "insurer": "Borough", "covers": ["north-stock"], "limit": 100000}`
  with_tool(() => {
    unreached = run_command("", input: blanket_case("Blanket", 150_000, 200_000))
    expect unreached.stdout.ends_with("Acme pays        150,000.00\nThe owner bears  150,000.00\n")

    paid_in_full = run_command("", input: blanket_case("Blanket", 500_000, 100_000, goods))
    expect paid_in_full.stdout.ends_with(
      "Borough pays     100,000.00\nThe owner bears        0.00\n"
    )
  })
}

test "each kind of failure has its message and exit code" with scenarios {
  option = each("", "--explain")
  with_tool(() => {
    expect run_command("x {option}") == refusal(2, `"x": no such file or folder`)
    expect run_command(option, input: shop.replace("8000", "-1"))
      == refusal(1, `"items[0].loss": can't be negative`)
    expect run_command(option, input: shop.replace(`["fittings"]`, `["fitings"]`))
      == refusal(1, `policy "Landlord" covers "fitings", which isn't an item`)
  })
}

test "the working comes after the totals, and before any warning" with scenarios {
  with_tool(() => {
    output = run_command("--explain", input: blanket_case("Blanket", 500_000, 100_000)).stdout
    (totals, some(warning)) = blanket_report.cut_text("Check by hand") else panic("it has one")
    expect output.starts_with(totals) and output.ends_with("\n\nCheck by hand{warning}")
    expect output[totals.size..].contains("Over sublimits")
  })
}

test "a table of the working that has no rows is left out" with scenarios {
  with_tool(() => {
    input = `{"sharing": "by_limits", "items": [{"name": "x", "loss": 0}], "policies": []}`
    expect run_command("--explain", input: input) == run_command("", input: input)
  })
}

test "a name can't put control characters on the terminal" with scenarios {
  with_tool(() => {
    result = run_command("", input: shop.replace("Acme", `\u001b[2J`))
    expect result.exit_code == 0 and not result.stdout.has(0x1b)

    warned = run_command("", input: blanket_case(`\u001b[2J`, 500_000, 100_000))
    expect warned.stdout.contains("Check by hand") and not warned.stdout.has(0x1b)
  })
}

// Changes one byte of a valid input, or truncates the input there.
test "damaged input is settled or refused, with no hang or panic" (position: u16, new_byte: u8?) {
  var input = copy shop.bytes
  index = Int(position) % input.size
  if new_byte is some(byte) { input[index] = byte } else { input.truncate(index) }
  _ = tasks.isolated(limits: tasks.Limits { cpu: :total(1s), memory: 1 << 28 }, () => {
    report(settle(Case.from_json(input))).size catch _ { 0 }
  })
}

test "a reader that goes away ends the tool with 141" with scenarios {
  with_tool(() => {
    process = start_command("shop.json")
    process.close_output()
    expect process.wait_for_exit(1m) == 141
  })
}
