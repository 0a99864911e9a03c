// These tests run the real main on a simulated machine.
import tasks
import server/scenarios { CommandResult, run_command, start_command }

const readme: Str = embed "../README.md"
const shop: Str = embed "../examples/shop.json"
const warehouse: Str = embed "../examples/warehouse.json"
const warehouse_report: Str = embed "../examples/warehouse.txt"
const warehouse_explained: Str = embed "../examples/warehouse-explained.txt"

// Each NAME.json has what's printed for it in NAME.txt, or with --explain in NAME-explained.txt.
const saved_files = embed "../test/cases/"

const shop_report = """
  Item          Loss      Shop  Landlord   Owner
  fittings  8,000.00  6,000.00  2,000.00    0.00
  stock     1,250.50  1,000.00      0.00  250.50
  Total     9,250.50  7,000.00  2,000.00  250.50

  Policy    Insurer      Pays  Limit left
  Shop      Acme     7,000.00   23,000.00
  Landlord  Borough  2,000.00    8,000.00

  Acme pays        7,000.00
  Borough pays     2,000.00
  The owner bears    250.50

  """

fn with_tool(scene: fn()) {
  scenarios.run(main, autostart: false, files: [("shop.json", shop)], scene)
}

fn saved(name: Str) -> Text {
  (_, contents) = saved_files.first_where(file => file.0 == name) else panic("no such saved file")
  contents.utf8_lossy()
}

fn expect_output(options: Str, input: Str, stdout: Str) {
  with_tool(() => {
    expect run_command(options, input: input) == CommandResult { stdout }
  })
}

fn expect_report(name: Str) { expect_output("", saved("{name}.json"), saved("{name}.txt")) }

fn expect_working(name: Str) {
  expect_output("--explain", saved("{name}.json"), saved("{name}-explained.txt"))
}

fn refusal(exit_code: u8, message: Str) -> CommandResult {
  CommandResult { exit_code, stderr: "settle: {message}\n" }
}

fn with_least(least: Int, case: Str) -> Text {
  case.replace(`"sharing"`, "\"least_contribution\": {least}, \"sharing\"")
}

// Three items lose 100,000 each, under a policy whose two sublimits overlap in part.
fn blanket_case(name: Str, limit: Int, sublimit: Int, others: Str = "") -> Text {
  """
    \{"sharing": "by_limits",
     "items": [\{"name": "north-shed", "loss": 100000}, \{"name": "north-stock", "loss": 100000},
       \{"name": "south-stock", "loss": 100000}],
     "policies": [\{"name": "{name}", "insurer": "Acme", "limit": {limit},
       "covers": ["north-shed", "north-stock", "south-stock"],
       "sublimits": [\{"covers": ["north-shed", "north-stock"], "limit": {sublimit}},
         \{"covers": ["north-stock", "south-stock"], "limit": {sublimit}}]}{others}]}
    """
}

const blanket_report = """
  Item               Loss     Blanket       Owner
  north-shed   100,000.00  100,000.00        0.00
  north-stock  100,000.00        0.00  100,000.00
  south-stock  100,000.00  100,000.00        0.00
  Total        300,000.00  200,000.00  100,000.00

  Policy   Insurer        Pays  Limit left
  Blanket  Acme     200,000.00  300,000.00

  Acme pays        200,000.00
  The owner bears  100,000.00

  Check by hand: Blanket has sublimits that overlap in part, so the owner may be due more.

  """

// Input, output and failures

test "a case is read from a file or from standard input" with scenarios {
  with_tool(() => {
    expect run_command("shop.json") == CommandResult { stdout: shop_report }
    expect run_command("", input: shop) == CommandResult { stdout: shop_report }
  })
}

test "README.md shows the whole of its example, and all that's printed for it" {
  expect readme.contains("```json\n{shop}```") and readme.contains("```\n{shop_report}```")
}

test "each kind of failure has its message and exit code" with scenarios {
  option = each("", "--explain")
  with_tool(() => {
    expect run_command("x {option}") == refusal(2, `"x": no such file or folder`)
    expect run_command(option, input: shop.replace("8000", "-1"))
      == refusal(1, `"items[0].loss": can't be negative`)
    expect run_command(option, input: with_least(-100, shop))
      == refusal(1, `"least_contribution": can't be negative`)
    expect run_command(option, input: shop.replace(`["fittings"]`, `["fitings"]`))
      == refusal(1, `policy "Landlord" covers "fitings", which isn't an item`)
  })
}

test "a case is refused if two clauses meet with no ruling on them" with scenarios {
  message = `the clauses "none" and "excess" meet on an item, but there's no ruling on them`
  with_tool(() => {
    expect run_command("", input: saved("missing-ruling.json")) == refusal(1, message)
  })
}

test "a name can't put control characters on the terminal" with scenarios {
  with_tool(() => {
    result = run_command("", input: shop.replace("Acme", `\u001b[2J`))
    expect result.exit_code == 0 and not result.stdout.has(0x1b)

    explained = run_command("--explain", input: warehouse.replace("Goods", `\u001b[2J`))
    expect explained.stdout.contains("deductible of") and not explained.stdout.has(0x1b)

    warned = run_command("", input: blanket_case(`\u001b[2J`, 500_000, 100_000))
    expect warned.stdout.contains("Check by hand") and not warned.stdout.has(0x1b)

    excused = run_command("", input: with_least(5000, shop.replace("Landlord", `\u001b[2J`)))
    expect excused.stdout.contains("Excused") and not excused.stdout.has(0x1b)
  })
}

// Changes one byte of a valid input, or truncates the input there.
test "damaged input is settled or refused, with no hang or panic" (
  position: u16,
  new_byte: u8?,
  with_working: Bool,
) {
  var input = copy shop.bytes
  index = Int(position) % input.size
  if new_byte is some(byte) { input[index] = byte } else { input.truncate(index) }
  _ = tasks.isolated(limits: tasks.Limits { cpu: :total(1s), memory: 1 << 28 }, () => {
    report_on(Case.from_json(input), with_working).size catch _ { 0 }
  })
}

test "a reader that goes away ends the tool with 141" with scenarios {
  with_tool(() => {
    process = start_command("shop.json")
    process.close_output()
    expect process.wait_for_exit(1m) == 141
  })
}

// Sharing

test "the warehouse fire is settled among its four policies" with scenarios {
  expect_output("", warehouse, warehouse_report)
  expect_output("--explain", warehouse, warehouse_explained)
}

test "items on a schedule are paid in proportion if their sublimits aren't reached" with scenarios {
  expect_report("schedule")
}

test "a spent policy moves nothing between the other insurers" with scenarios {
  expect_report("spent-policy")
}

// Deductibles and excess policies

test "an umbrella doesn't pay a deductible because another policy has a higher one" with scenarios {
  expect_working("higher-deductible")
}

test "an umbrella doesn't pay a deductible because a nearly spent policy has a higher one"
    with scenarios {
  expect_report("higher-deductible-nearly-spent")
}

test "an umbrella that the loss doesn't reach moves nothing between the insurers" with scenarios {
  expect_report("unreached-umbrella")
}

test "an umbrella that pays for another item moves nothing between the insurers" with scenarios {
  expect_report("umbrella-on-another-item")
}

test "each of several sites is paid by its own primary and excess policy" with scenarios {
  expect_report("three-sites")
}

// Excusing

test "a policy with a trifling share is excused" with scenarios { expect_report("trifling-share") }

test "a policy isn't excused if it pays just the least contribution, or nothing" with scenarios {
  expect_report("just-the-least")
}

test "a tie for an excusal goes by name, and the others may then pay enough" with scenarios {
  expect_report("excused-in-a-tie")
}

test "excused policies are listed in the case's order, with what each paid last" with scenarios {
  expect_report("two-excused")
}

test "a policy is excused by its own total, and not by an item's or its insurer's" with scenarios {
  expect_report("trifling-in-all")
}

test "an excess policy with a trifling share is excused" with scenarios {
  expect_report("excess-policy-excused")
}

test "an odd cent that moves between a waiting policy's items doesn't stop an excusal"
    with scenarios {
  expect_report("odd-cent-moves")
}

test "tenants' small shares are excused only where the master policy covers the flat"
    with scenarios {
  expect_report("tenants")
}

// The working

test "the working shows a deductible, a gap and cover that's used up on one item" with scenarios {
  expect_working("deductible-gap-and-used-up")
}

test "the working shows a gap between two deductibles, and deductibles above the loss"
    with scenarios {
  expect_working("gap-between-deductibles")
}

test "the working divides each reason among items that are paid in proportion" with scenarios {
  expect_working("like-items")
}

test "the working shows a starting point where it has moved to" with scenarios {
  expect_working("moved-starting-point")
}

test "the working shows waiting by way of a third policy, and none in a circle" with scenarios {
  expect_working("third-policy-and-circle")
}

test "the working shows what sublimits that overlap in part allow" with scenarios {
  expect_working("overlapping-sublimits")
}

test "an excused policy keeps its place in the working" with scenarios {
  expect_working("excused-in-the-working")
}

test "a table of the working that has no rows is left out" with scenarios {
  with_tool(() => {
    input = `{"sharing": "by_limits", "items": [{"name": "x", "loss": 0}], "policies": []}`
    expect run_command("--explain", input: input) == run_command("", input: input)
  })
}

// Warnings to check by hand

test "the report ends with a warning of sublimits that overlap in part" with scenarios {
  expect_output("", blanket_case("Blanket", 500_000, 100_000), blanket_report)
}

test "there's no warning of sublimits that aren't reached, or if the owner bears nothing"
    with scenarios {
  goods = `, {"name": "Goods", "insurer": "Borough", "covers": ["north-stock"], "limit": 100000}`
  with_tool(() => {
    unreached = run_command("", input: blanket_case("Blanket", 150_000, 200_000))
    expect unreached.stdout.ends_with("Acme pays        150,000.00\nThe owner bears  150,000.00\n")

    paid_in_full = run_command("", input: blanket_case("Blanket", 500_000, 100_000, goods))
    expect paid_in_full.stdout.ends_with(
      "Borough pays     100,000.00\nThe owner bears        0.00\n"
    )
  })
}

test "the working comes after the totals, and before any warning" with scenarios {
  with_tool(() => {
    output = run_command("--explain", input: blanket_case("Blanket", 500_000, 100_000)).stdout
    (totals, some(warning)) = blanket_report.cut_text("Check by hand") else panic("it has one")
    expect output.starts_with(totals) and output.ends_with("\n\nCheck by hand{warning}")
    expect output[totals.size..].contains("Over sublimits")
  })
}

test "an excused policy's line comes before any warning, even one about it" with scenarios {
  goods = """
    , \{"name": "Goods", "insurer": "Borough", "limit": 300000,
       "covers": ["north-shed", "north-stock", "south-stock"]}
    """

  case = blanket_case("Blanket", 30, 100_000, goods)
    .replace(`"items": [`, `"items": [{"name": "sign", "loss": 5}, `)
  with_tool(() => {
    expect run_command("", input: with_least(100, case)).stdout.lines().last_items(5) == [
      "The owner bears        5.00",
      "",
      "Excused: Blanket would have paid 30.00.",
      "",
      "Check by hand: Blanket has sublimits that overlap in part, so the owner may be due more.",
    ]
  })
}

// The limits that README.md warns of

test "an umbrella pays for an item whose loss doesn't pass its deductible" with scenarios {
  expect_report("loss-at-deductible")
}

test "a cent of loss past a deductible leaves the owner to bear it" with scenarios {
  expect_working("loss-past-deductible")
}

test "there's no warning if the owner bears nothing, though an umbrella overpays" with scenarios {
  expect_report("no-check-by-hand")
}

test "a policy that waits can pay where another division would have spared it" with scenarios {
  expect_report("waiting-policy-pays")
}

test "loss over sublimits can absorb two policies' deductibles" with scenarios {
  expect_report("two-deductibles-absorbed")
}

test "by name, capitals come first" with scenarios { expect_report("capitals-first") }

test "an excusal can break a circle of rulings that the working still shows" with scenarios {
  expect_working("excusal-breaks-circle")
}
