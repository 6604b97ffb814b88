// These tests run the real main on a simulated machine.
import server/scenarios { CommandResult, run_command, write_file }

const episodes: Str = embed "../example/episodes.csv"
const downloads: Str = embed "../example/forecast.csv"
const orders: Str = embed "../example/orders.csv"

// Rows of a forecast, as country, week and downloads. Each download is one play.
const flat: List<Text> = ["US,2027-W01,100", "US,2027-W02,100", "US,2027-W03,100"]
const thin: List<Text> = ["US,2027-W01,200", "US,2027-W02,40", "US,2027-W03,200"]

const every_command: List<Text> = [
  "plan in",
  "shortfalls in",
  "pacing in",
  "sellable in",
  "sellable in --by-week",
  "sellable in --even --weeks 2027-W01..2027-W03",
]

fn with_example(scene: fn()) {
  scenarios.run(
    main,
    autostart: false,
    files: [
      ("in/episodes.csv", episodes),
      ("in/forecast.csv", downloads),
      ("in/orders.csv", orders),
    ],
    scene,
  )
}

fn with_forecast(rows: [Text], scene: fn()) {
  with_example(() => {
    write_file("in/episodes.csv", "show,episode,breaks\nS,1,1\n")
    lines = rows.map(row => "S,1,{row}\n").join("")
    write_file("in/forecast.csv", "show,episode,country,week,downloads\n{lines}")
    write_orders([])
    scene()
  })
}

// Replaces the orders. Their heading goes on with `more`.
fn write_orders(rows: [Str], more: Str = "", line_end: Str = "\n") {
  heading = "order,advertiser,priority,plays,shows,countries,weeks{more}"
  write_file("in/orders.csv", heading + line_end + rows.map(row => row + line_end).join(""))
}

fn refused(message: Str) -> CommandResult {
  CommandResult { exit_code: 2, stderr: "commitments: {message}\n" }
}

fn warned(stdout: Str, warnings: [Str]) -> CommandResult {
  lines = warnings.map(what => "commitments: warning: there's no forecast for the {what}\n")
  CommandResult { stdout, stderr: lines.join("") }
}

// The rows of a report that came with no warning.
fn report(command: Str) -> List<Text> {
  answer = run_command("{command} in")
  expect answer.exit_code == 0 and answer.stderr == ""
  answer.stdout.lines()[1..].map(line => copy line)
}

// An order's rows in the plan, as in "W01:100 W03:40".
fn weekly(order: Str) -> Text {
  report("plan")
    .filter_map(row => {
      cells = row.split(',').list()
      if cells[3] == order { "{cells[0].last_bytes(3)}:{cells[4]}" } else { none }
    })
    .join(" ")
}

// ---- The plan and its shortfalls ----

test "plan lists each order's plays in each slice" with scenarios {
  with_example(() => {
    write_orders(["broad,A,1,32000,Cold Cases,,", "=narrow,B,2,11000,Cold Cases,GB,"])

    expected = """
      week,show,country,order,plays
      2027-W02,Cold Cases,GB,broad,2000
      "2027-W02","Cold Cases","GB","'=narrow","10000"
      2027-W02,Cold Cases,US,broad,30000

      """
    expect run_command("plan in") == CommandResult { stdout: expected }
  })
}

test "a plan moves an order to its own spare plays before it moves a second" with scenarios {
  with_forecast(
    ["US,2027-W01,200", "US,2027-W02,100", "US,2027-W03,200", "US,2027-W04,100"],
    () => {
      write_orders([
        "a,A,1,100,,,2027-W01..2027-W03",
        "b,A,1,150,,,2027-W02..2027-W04",
        "c,A,1,150,,,2027-W01",
      ])
      expect report("plan") == [
        "2027-W01,S,US,a,50",
        "2027-W01,S,US,c,150",
        "2027-W02,S,US,b,100",
        "2027-W03,S,US,a,50",
        "2027-W03,S,US,b,50",
      ]
    },
  )
}

test "shortfalls lists only the orders that are short" with scenarios {
  with_example(() => {
    expected = "order,advertiser,ordered,planned,missing\nrail,Northern Rail Pass,8000,3000,5000\n"
    expect run_command("shortfalls in") == CommandResult { stdout: expected }
  })
}

test "shortfalls come by priority and then as listed, with no formula in them" with scenarios {
  with_example(() => {
    write_orders(["low,A,10,1,,GB,2027-W03", "z,B,9,6001,,GB,2027-W03", "@a,+C,9,2,,GB,2027-W03"])

    expected = """
      order,advertiser,ordered,planned,missing
      z,B,6001,6000,1
      "'@a","'+C","2","0","2"
      low,A,1,0,1

      """
    expect run_command("shortfalls in") == CommandResult { stdout: expected }
  })
}

test "a priority may be 0 or negative, and the lowest number is served first" with scenarios {
  with_forecast(thin, () => {
    write_orders(["a,A,1,300,,,", "b,A,0,300,,,", "c,A,-1,300,,,"])
    expect report("shortfalls") == ["b,A,300,140,160", "a,A,300,0,300"]
  })
}

test "a forecast with no rows plans nothing and sells nothing" with scenarios {
  with_forecast([], () => {
    write_orders(["a,A,1,100,,,"])
    expect run_command("plan in") == CommandResult { stdout: "week,show,country,order,plays\n" }
    expect report("shortfalls") == ["a,A,100,0,100"]
    expect run_command("sellable in --by-week")
      == CommandResult { stdout: "week,sellable\ntotal,0\n" }
  })
}

// ---- Pacing ----

test "a paced order is spread over its weeks, across a long year's end" with scenarios {
  with_forecast(["US,2026-W52,100", "US,2026-W53,100", "US,2027-W01,100"], () => {
    for pacing in ["even", "even+50%"] {
      write_orders(["a,Acme,1,200,,,2026-W52..2027-W01,{pacing}"], ",pacing")
      expect weekly("a") == "W52:67 W53:67 W01:66"
    }

    write_orders(["a,Acme,1,200,,,2026-W52..2027-W01,"], ",pacing")
    expect weekly("a") == "W52:100 W53:100"
    expect run_command("pacing in") == CommandResult { stdout: "order,week,goal,planned,behind\n" }

    write_orders(["a,Acme,1,2,,,2026-W52..2027-W01,even"], ",pacing")
    expect report("pacing") == ["a,2026-W52,1,1,0", "a,2026-W53,1,1,0", "a,2027-W01,0,0,0"]
  })
}

test "a thin week is made up as far as the leeway allows" with scenarios {
  with_forecast(thin, () => {
    write_orders(["a,Acme,1,300,,,2027-W01..2027-W03,even"], ",pacing")
    expect weekly("a") == "W01:100 W02:40 W03:100"
    expect report("shortfalls") == ["a,Acme,300,240,60"]

    write_orders(["a,Acme,1,300,,,2027-W01..2027-W03,even+50%"], ",pacing")
    expect report("shortfalls").is_empty()
    expect report("pacing")
      == ["a,2027-W01,100,150,0", "a,2027-W02,100,40,60", "a,2027-W03,100,110,0"]

    write_orders(["a,Acme,1,301,,,2027-W01..2027-W03,even+25%"], ",pacing")
    expect weekly("a") == "W01:126 W02:40 W03:125"
  })
}

test "a week with no forecast still has a goal, and gets no warning" with scenarios {
  with_forecast([thin[0], thin[2]], () => {
    write_orders(["a,Acme,1,300,,,2027-W01..2027-W03,even"], ",pacing")
    expect weekly("a") == "W01:100 W03:100"
    expect report("pacing")[1] == "a,2027-W02,100,0,100"
  })
}

test "a paced order moves an unpaced one aside, for its earliest goal first" with scenarios {
  with_forecast(flat, () => {
    write_orders(["b,Acme,1,180,,,,", "p,Acme,2,120,,,2027-W01..2027-W02,even"], ",pacing")
    expect weekly("p") == "W01:60 W02:60" and weekly("b") == "W01:40 W02:40 W03:100"

    write_orders(["b,Acme,1,230,,,,", "p,Acme,2,120,,,2027-W01..2027-W02,even"], ",pacing")
    expect weekly("p") == "W01:60 W02:10" and weekly("b") == "W01:40 W02:90 W03:100"
  })
}

test "a paced order never drops below a goal for a later one" with scenarios {
  with_forecast(flat, () => {
    write_orders(["p,Acme,1,100,,,2027-W01..2027-W02,even+100%"], ",pacing")
    expect run_command("sellable in --weeks 2027-W01") == CommandResult { stdout: "50\n" }

    write_orders(
      ["p,Acme,1,100,,,2027-W01..2027-W02,even+100%", "n,Acme,2,80,,,2027-W01,"],
      ",pacing",
    )
    expect weekly("n") == "W01:50" and weekly("p") == "W01:50 W02:50"

    write_orders(
      ["p,Acme,2,100,,,2027-W01..2027-W02,even+100%", "n,Acme,1,80,,,2027-W01,"],
      ",pacing",
    )
    expect weekly("n") == "W01:80" and weekly("p") == "W01:20 W02:80"
    expect report("shortfalls").is_empty()
  })
}

test "catch-up plays move between weeks, and that room is sellable" with scenarios {
  with_forecast(thin, () => {
    write_orders(["a,Acme,1,300,,,2027-W01..2027-W03,even+50%"], ",pacing")
    expect run_command("sellable in --weeks 2027-W01") == CommandResult { stdout: "90\n" }

    write_orders(
      ["a,Acme,1,300,,,2027-W01..2027-W03,even+50%", "n,Acme,2,100,,,2027-W01,"],
      ",pacing",
    )
    expect weekly("n") == "W01:90" and weekly("a") == "W01:110 W02:40 W03:150"
  })
}

test "a paced order moves between countries within each week" with scenarios {
  with_forecast([flat[0], flat[1], "GB,2027-W01,100", "GB,2027-W02,100"], () => {
    write_orders(["p,Acme,1,200,,,2027-W01..2027-W02,even", "g,Acme,2,200,,GB,,"], ",pacing")
    expect report("shortfalls").is_empty()
    expect report("plan") == [
      "2027-W01,S,GB,g,100",
      "2027-W01,S,US,p,100",
      "2027-W02,S,GB,g,100",
      "2027-W02,S,US,p,100",
    ]
  })
}

test "pacing comes in the order of serving, with plan's warnings and no formula" with scenarios {
  with_forecast(flat, () => {
    write_orders(
      [
        "low,Acme,2,5,,,2027-W01,even", "z,Acme,1,6,,FR,2027-W02,even", "u,Acme,1,7,,,,",
        "=a,Acme,1,8,,,2027-W01,even",
      ],
      ",pacing",
    )
    expected = """
      order,week,goal,planned,behind
      z,2027-W02,6,0,6
      "'=a","2027-W01","8","8","0"
      low,2027-W01,5,5,0

      """
    warning = "commitments: warning: there's no forecast for the country \"FR\"\n"
    expect run_command("pacing in") == CommandResult { stdout: expected, stderr: warning }
  })
}

test "every command refuses bad pacing, and a flight of no weeks or too many" with scenarios {
  command = each(every_command)
  with_forecast(flat, () => {
    for pacing in ["evenly", "even+25", "even+2.5%", "even+-5%", "even+1001%"] {
      write_orders(["a,Acme,1,9,,,2027-W01,{pacing}"], ",pacing")
      expect run_command(command) == refused(
        "in/orders.csv: pacing: must be empty, even, or even with a whole leeway from 0% to 1000%, "
          + "such as even+25%, on line 2"
      )
    }

    for weeks in ["", "2027-W01..2029-W01"] {
      write_orders(["a,Acme,1,9,,,{weeks},even"], ",pacing")
      expect run_command(command) == refused(`order "a" is paced, so it needs from 1 to 104 weeks`)
    }

    write_orders(["a,Acme,1,9,,,2027-W01..2028-W52,even"], ",pacing")
    expect run_command(command).exit_code == 0
  })
}

// ---- What's sellable ----

test "sellable counts any audience" with scenarios {
  with_example(() => {
    expect run_command("sellable in") == CommandResult { stdout: "15000\n" }
    expect run_command("sellable in --country GB") == CommandResult { stdout: "0\n" }
    expect run_command("sellable in --country GB --country US").stdout == "15000\n"
    expect run_command("sellable in --show 'Cold Cases'").stdout == "10000\n"
    expect run_command("sellable in --show 'Cold Cases' --weeks 2027-W03").stdout == "0\n"
  })
}

test "each kind of sale counts the room that an order makes in another country" with scenarios {
  options = "--country GB --weeks 2027-W01..2027-W02"
  with_forecast(thin + ["GB,2027-W01,50", "GB,2027-W02,50"], () => {
    write_orders(["b,A,1,300,,,2027-W01..2027-W02"])
    expect run_command("sellable in {options}") == CommandResult { stdout: "40\n" }
    expect run_command("sellable in {options} --even") == CommandResult { stdout: "40\n" }
    expect by_week(options) == ["2027-W01,40", "2027-W02,40", "total,40"]
  })
}

test "sellable refuses a second --weeks" with scenarios {
  with_example(() => {
    expect run_command("sellable in --show 'Cold Cases' --weeks 2027-W02 --weeks 2027-W03")
      == refused("--weeks was given twice (see --help)")
  })
}

// If one option overrode another, the answer would depend on which came last.
test "any two options give the same answer in either order" with scenarios {
  options = [
    "--show 'Cold Cases'",
    "--show 'Morning Brief'",
    "--country GB",
    "--country US",
    "--weeks 2027-W02",
    "--weeks 2027-W04..2027-W05",
  ]

  at = each(1..options.size)
  (one, other) = (options[at], options[each(0..at)])
  with_example(() => {
    expect run_command("sellable in {one} {other}") == run_command("sellable in {other} {one}")
  })
}

test "an option's name is read as a file's is" with scenarios {
  with_example(() => {
    expect run_command("sellable in --country ' US'") == CommandResult { stdout: "15000\n" }
    expect run_command("sellable in --country 'US;GB'")
      == refused("--country: can't contain a semicolon (see --help)")
    expect run_command("sellable in --show ''") == refused("--show: can't be blank (see --help)")
  })
}

// ---- What's sellable evenly ----

test "what's sellable evenly is limited by the thinnest week" with scenarios {
  with_forecast(thin, () => {
    command = "sellable in --weeks 2027-W01..2027-W03"
    expect run_command(command) == CommandResult { stdout: "440\n" }
    expect run_command("{command} --even") == CommandResult { stdout: "121\n" }
  })
}

test "weeks that are sold evenly share the room that other orders can make" with scenarios {
  weeks = each("2027-W01", "2027-W02", "2027-W01..2027-W02")
  with_forecast(flat, () => {
    write_orders(["b,Acme,1,230,,,"])
    expect run_command("sellable in --even --weeks {weeks}") == CommandResult { stdout: "70\n" }
  })
}

test "sellable --even needs from 1 to 104 weeks" with scenarios {
  with_forecast(flat, () => {
    for options in ["--even", "--even --weeks 2027-W01..2029-W01"] {
      expect run_command("sellable in {options}")
        == refused("--weeks: an even order needs from 1 to 104 weeks")
    }

    // A fourth play would be the goal of a week with no forecast.
    expect run_command("sellable in --even --weeks 2027-W01..2028-W52")
      == CommandResult { stdout: "3\n" }
  })
}

// ---- What's sellable week by week ----

// The rows of a weekly sheet that came with no warning.
fn by_week(options: Str = "") -> List<Text> { report("sellable --by-week {options}") }

test "sellable --by-week lists each week that's asked for, and their total" with scenarios {
  with_forecast(thin, () => {
    expect run_command("sellable in --by-week") == CommandResult {
      stdout: "week,sellable\n2027-W01,200\n2027-W02,40\n2027-W03,200\ntotal,440\n",
    }

    expect by_week("--weeks 2027-W02") == ["2027-W02,40", "total,40"]
  })
}

test "a week that's sold out shows 0, whether or not its orders are paced" with scenarios {
  with_forecast(thin, () => {
    write_orders(["a,Acme,1,30,,,2027-W01", "b,Acme,1,100,,,2027-W02"])
    expect by_week() == ["2027-W01,170", "2027-W02,0", "2027-W03,200", "total,370"]

    write_orders(["p,Acme,1,150,,,2027-W01..2027-W03,even"], ",pacing")
    expect by_week() == ["2027-W01,150", "2027-W02,0", "2027-W03,150", "total,300"]
  })
}

test "a week's row counts the room that orders can make in other countries" with scenarios {
  with_forecast([flat[0], flat[1], "GB,2027-W01,100", "GB,2027-W02,100"], () => {
    write_orders(["a,Acme,1,150,,,2027-W01"])
    expect by_week("--country GB") == ["2027-W01,50", "2027-W02,100", "total,150"]
  })
}

test "the weeks that are listed are those with a forecast for anyone" with scenarios {
  with_forecast(["GB,2027-W04,100", "US,2027-W02,70", "GB,2027-W03,100", "US,2026-W53,100"], () => {
    expect by_week("--country US --weeks 2026-W52..2027-W03")
      == ["2026-W53,100", "2027-W02,70", "2027-W03,0", "total,170"]
    expect by_week("--weeks 0001-W01..9999-W52") == by_week()
    expect run_command("sellable in --by-week --weeks 2072-W02")
      == warned("week,sellable\ntotal,0\n", ["week 2072-W02"])
  })
}

test "the total is less than the sum of weeks that share catch-up plays" with scenarios {
  with_forecast(thin, () => {
    write_orders(["p,Acme,1,300,,,2027-W01..2027-W03,even+50%"], ",pacing")
    expect by_week() == ["2027-W01,90", "2027-W02,0", "2027-W03,90", "total,140"]
  })
}

test "the total can be signed, though the sum of weeks that compete can't" with scenarios {
  with_forecast(flat, () => {
    write_orders(["b,Acme,1,230,,,"])
    expect by_week() == ["2027-W01,70", "2027-W02,70", "2027-W03,70", "total,70"]

    write_orders(["b,Acme,1,230,,,", "quoted,Acme,2,70,,,"])
    expect report("shortfalls").is_empty()

    write_orders(["b,Acme,1,230,,,", "summed,Acme,2,210,,,"])
    expect report("shortfalls") == ["summed,Acme,210,70,140"]
  })
}

test "sellable --by-week warns and refuses as sellable does" with scenarios {
  options = each("--show X --country us --weeks 2072-W02", "--weeks soon", "--show ''", "")
  added = each("", "a,A,1,5,,UK,2027-W09\n", "tea,Again,1,1,,,\n")
  with_example(() => {
    write_file("in/orders.csv", orders + added)
    plain = run_command("sellable in {options}")
    sheet = run_command("sellable in --by-week {options}")
    expect sheet.stderr == plain.stderr and sheet.exit_code == plain.exit_code
    expect sheet.stdout.is_empty() == plain.stdout.is_empty()
  })
}

test "sellable --by-week can't be even" with scenarios {
  with_forecast(thin, () => {
    expect run_command("sellable in --by-week --even --weeks 2027-W01..2027-W03")
      == refused("--by-week can't be used with --even (see --help)")
  })
}

// ---- Warnings ----

test "a name that no forecast has gets one warning, and the answer still comes" with scenarios {
  with_example(() => {
    write_file("in/orders.csv", orders + "a,A,1,5,,UK,\nb,B,1,5,,UK,\n")
    warnings = """
      commitments: warning: there's no forecast for the country "UK"
      commitments: warning: there's no forecast for the show "cold cases"

      """
    expect run_command("sellable in --show 'cold cases'")
      == CommandResult { stdout: "0\n", stderr: warnings }
  })
}

test "an order gets no plays under a name that differs in case" with scenarios {
  with_example(() => {
    write_orders(["a,A,1,5,cold cases;Morning Brief,gb;US,"])

    expect run_command("plan in") == CommandResult {
      stdout: "week,show,country,order,plays\n2027-W02,Morning Brief,US,a,5\n",
      stderr: """
        commitments: warning: there's no forecast for the show "cold cases"
        commitments: warning: there's no forecast for the country "gb"

        """,
    }
  })
}

test "a mistyped year gets a warning, after the target's names" with scenarios {
  with_example(() => {
    expect run_command("sellable in --weeks 2072-W02 --country us")
      == warned("0\n", [`country "us"`, "week 2072-W02"])
  })
}

test "weeks get no warning if any is forecast, for any show" with scenarios {
  with_example(() => {
    expect run_command("sellable in --weeks 2027-W01..2027-W04")
      == CommandResult { stdout: "15000\n" }
    expect run_command("sellable in --show 'Cold Cases' --weeks 2027-W03")
      == CommandResult { stdout: "0\n" }
  })
}

test "orders for the same weeks with no forecast get one warning" with scenarios {
  added = """
    a,Acme,4,100,,,2027-W09..2027-W10
    b,Acme,4,200,,,2027-W09..2027-W10
    c,Acme,4,300,,,2027-W03..2027-W10
    """
  expected = """
    order,advertiser,ordered,planned,missing
    rail,Northern Rail Pass,8000,3000,5000
    a,Acme,100,0,100
    b,Acme,200,0,200

    """
  with_example(() => {
    write_file("in/orders.csv", orders + added)
    expect run_command("shortfalls in") == warned(expected, ["weeks 2027-W09..2027-W10"])
  })
}

test "a row of no downloads is a forecast, but a gap between rows isn't" with scenarios {
  with_example(() => {
    write_file("in/forecast.csv", downloads + "Cold Cases,40,US,2027-W06,0\n")
    expect run_command("sellable in --weeks 2027-W06") == CommandResult { stdout: "0\n" }
    expect run_command("sellable in --weeks 2027-W04..2027-W05")
      == warned("0\n", ["weeks 2027-W04..2027-W05"])
  })
}

test "a week is reported with the first target that gives it, in either form" with scenarios {
  with_example(() => {
    write_file("in/orders.csv", orders + "a,A,9,5,X,UK,2027-W09..2027-W09\nb,B,1,5,Y,,2027-W9\n")
    expect run_command("sellable in --weeks 2027-W09")
      == warned("0\n", [`show "X"`, `country "UK"`, "week 2027-W09", `show "Y"`])
  })
}

// ---- Bad files, and their headings ----

test "bad input is explained, and nothing is printed" with scenarios {
  with_example(() => {
    expect run_command("plan x") == refused("x/episodes.csv: no such file or folder")
    expect run_command("sellable in --weeks soon").exit_code == 2

    write_file("in/orders.csv", orders + "tea,Again,1,1,,,\n")
    expect run_command("plan in") == refused(`order "tea" is listed twice`)

    write_file("in/forecast.csv", downloads + "Cold Cases,41,GB,2027-W02,1\n")
    expect run_command("plan in")
      == refused(`episode "41" of "Cold Cases" is forecast, but its breaks aren't listed`)

    write_file("in/episodes.csv", episodes + "Cold Cases,41,1.5\n")
    expect run_command("plan in")
      == refused("in/episodes.csv: breaks: must be a whole number, on line 5")
  })
}

test "a file's faults are refused in a fixed order" with scenarios {
  command = each(every_command)
  with_dittos = ["a,A,x,9,,,,,9", `b,",1,9,,,,,9`, `c,",1,9,,,,,9`]
  without_dittos = ["a,A,x,9,,,,,9", "b,A,1,9,,,,,9", "c,A,1,9,,,,,9"]
  with_forecast(thin, () => {
    write_orders(with_dittos, ",Pacing,plays")
    expect run_command(command)
      == refused(`in/orders.csv: the heading "Pacing" has to be spelled exactly "pacing"`)

    write_orders(with_dittos, ",pacing,plays")
    expect run_command(command) == refused_for_dittos("orders.csv", 3)

    write_orders(without_dittos, ",pacing,plays")
    expect run_command(command)
      == refused(`in/orders.csv: two columns have the heading "plays", on line 1`)

    write_orders(without_dittos, ",pacing,notes")
    expect run_command(command)
      == refused("in/orders.csv: priority: must be a whole number, on line 2")
  })
}

test "every command refuses a misspelled pacing heading, and gives it" with scenarios {
  command = each(every_command)
  with_forecast(thin, () => {
    for (heading, shown) in [
      ("Pacing", "Pacing"),
      ("PACING", "PACING"),
      ("\"pacing\n\"", `pacing\x0a`),
    ] {
      write_orders(["a,Acme,1,90,,,2027-W01..2027-W03,even"], ",{heading}")
      expect run_command(command)
        == refused("in/orders.csv: the heading \"{shown}\" has to be spelled exactly \"pacing\"")
    }
  })
}

test "unknown columns are ignored though their headings repeat" with scenarios {
  with_forecast(thin, () => {
    write_orders(["a,A,1,90,,,2027-W01..2027-W03,x,even,y"], ",notes,pacing,notes")
    expect weekly("a") == "W01:30 W02:30 W03:30"

    rows = thin.map(row => "S,1,{row},x,y\n").join("")
    write_file("in/forecast.csv", "show,episode,country,week,downloads,source,source\n{rows}")
    expect weekly("a") == "W01:30 W02:30 W03:30"
  })
}

test "a column that's used is refused by its heading if it's there twice" with scenarios {
  heading = each("plays", "pacing")
  with_forecast(thin, () => {
    write_orders(["a,A,1,90,,,2027-W01..2027-W03,x,even,y"], ",{heading},pacing,notes")
    for command in every_command {
      expect run_command(command)
        == refused("in/orders.csv: two columns have the heading \"{heading}\", on line 1")
    }
  })
}

// ---- Ditto marks ----

fn refused_for_dittos(file: Str, line: Int) -> CommandResult {
  refused(
    "in/{file}: a cell has a line break, and begins or ends with a comma, as if ditto marks (\") "
      + "had joined two rows, on line {line}"
  )
}

test "ditto marks for two orders' advertiser are refused" with scenarios {
  with_forecast(thin, () => {
    write_orders(["a,Acme,1,100,,,", `b,",1,100,,,`, `c,",1,100,,,`])
    for command in every_command {
      expect run_command(command) == refused_for_dittos("orders.csv", 3)
    }

    write_orders(["a,Acme,1,100,,,", "b,Acme,1,100,,,", "c,Acme,1,100,,,"])
    expect run_command("sellable in") == CommandResult { stdout: "140\n" }
  })
}

test "ditto marks in a column of notes are refused" with scenarios {
  rows = ["a,Acme,1,100,,,,hi", `b,Acme,1,100,,,,"`, `c,Acme,1,100,,,,"`]
  with_forecast(thin, () => {
    write_orders(rows, ",notes", each("\n", "\r\n"))
    for command in every_command {
      expect run_command(command) == refused_for_dittos("orders.csv", 3)
    }
  })
}

test "ditto marks in the forecast are refused" with scenarios {
  with_forecast([thin[0], `",2027-W02,40`, `",2027-W03,200`], () => {
    for command in every_command {
      expect run_command(command) == refused_for_dittos("forecast.csv", 3)
    }
  })
}

test "a cell may have commas and line breaks, if it isn't between dittos" with scenarios {
  rows = ["a,\"Acme,\nInc.\",1,100,,,,\"Call Monday,\nor Tuesday\"", `b,"Bolt,",1,100,,,,`]
  with_forecast(thin, () => {
    write_orders(rows, ",notes")
    expect run_command("sellable in") == CommandResult { stdout: "240\n" }
  })
}

// ---- Spaces and control characters in names ----

test "a pasted no-break space doesn't sell the same listeners twice" with scenarios {
  with_example(() => {
    write_file("in/forecast.csv", downloads + "Cold Cases,40,US\u{a0},2027-W02,10000\n")
    expect run_command("sellable in")
      == refused(`episode "40" of "Cold Cases" is forecast twice for US in 2027-W02`)
  })
}

test "an order gets a country whose cell ends in a line break in both files" with scenarios {
  with_example(() => {
    expected = run_command("shortfalls in")
    write_file("in/forecast.csv", downloads.replace(",GB,", ",\"GB\n\","))
    write_file("in/orders.csv", orders.replace(",GB,", ",\"GB\n\","))
    expect run_command("shortfalls in") == expected
  })
}

// After ESC [8m, a terminal shows nothing that follows.
test "an order can't hide the shortfalls from a terminal" with scenarios {
  with_example(() => {
    write_file("in/orders.csv", orders + "x,X,1,5,,UK\u{1b}[8m,\n")
    expect run_command("shortfalls in")
      == refused("in/orders.csv: countries: can't contain a control character, on line 6")

    write_file("in/orders.csv", orders + "x,X\u{1b}[8m,1,5,,,2027-W09\n")
    expect run_command("shortfalls in")
      == refused("in/orders.csv: advertiser: can't contain a control character, on line 6")
  })
}

test "a name can't add a line of its own to the warnings" with scenarios {
  with_example(() => {
    write_file("in/orders.csv", orders + "x,X,1,5,,\"UK\ncommitments: all is well\",\n")
    expect run_command("plan in").stderr.lines() == [
      `commitments: warning: there's no forecast for the country "UK\x0acommitments: all is well"`,
    ]
  })
}

test "no control character in any name reaches the terminal" with scenarios {
  control = each("\u{0}", "\u{8}", "\u{c}", "\r", "\u{1b}[8m", "\u{7f}", "\u{9b}8m")
  name = each("Cold Cases", "40", "GB", "US;GB", "rail", "Northern Rail Pass")
  (cell, spoiled) = ("{name},", "\"{name}{control}x\",")
  with_example(() => {
    write_file("in/episodes.csv", episodes.replace(cell, spoiled))
    write_file("in/forecast.csv", downloads.replace(cell, spoiled))
    write_file("in/orders.csv", orders.replace(cell, spoiled))
    for command in every_command {
      ran = run_command(command)
      expect not (ran.stdout + ran.stderr).replace("\n", "").has_controls()
    }
  })
}

// ---- Alike names ----

// Gives the example more episodes, as (show, episode), each with these breaks and US downloads.
fn add_episodes(added: [(Str, Str)], breaks: Int, count: Int) {
  listed = added.map(((show, episode)) => "{show},{episode},{breaks}\n")
  forecast = added.map(((show, episode)) => "{show},{episode},US,2027-W02,{count}\n")
  write_file("in/episodes.csv", episodes + listed.join(""))
  write_file("in/forecast.csv", downloads + forecast.join(""))
}

test "every command refuses a row that's repeated in another case" with scenarios {
  with_example(() => {
    write_file("in/forecast.csv", downloads + "Morning Brief,211,us,2027-W02,20000\n")
    expect run_command(each(every_command))
      == refused(`in/forecast.csv: the country "US" on line 2 is also spelled "us" on line 9`)
  })
}

test "a country that's spelled two ways is refused though no row is repeated" with scenarios {
  with_example(() => {
    write_file("in/forecast.csv", downloads + "Cold Cases,40,gb,2027-W03,4000\n")
    expect run_command("shortfalls in")
      == refused(`in/forecast.csv: the country "GB" on line 3 is also spelled "gb" on line 9`)

    write_file("in/forecast.csv", downloads + "Cold Cases,40,GB,2027-W03,4000\n")
    expect run_command("shortfalls in")
      == CommandResult { stdout: "order,advertiser,ordered,planned,missing\n" }
  })
}

test "an accent counts, but how it's encoded doesn't" with scenarios {
  with_example(() => {
    add_episodes([("Caf\u{e9}", "1"), ("Cafe\u{301}", "1")], breaks: 2, count: 500)
    expect run_command("sellable in") == refused(
      "in/episodes.csv: the show \"Caf\u{e9}\" on line 5 is also spelled \"Cafe\u{301}\" on line 6"
    )

    add_episodes([("Caf\u{e9}", "1"), ("Cafe", "1")], breaks: 2, count: 500)
    expect run_command("sellable in") == CommandResult { stdout: "17000\n" }
  })
}

test "another gap between its words doesn't make another show" with scenarios {
  show = each("Cold\u{a0}Cases", "Cold  Cases")
  with_example(() => {
    add_episodes([(show, "40")], breaks: 3, count: 10_000)
    expect run_command("sellable in") == refused(
      "in/episodes.csv: the show \"Cold Cases\" on line 4 is also spelled \"{show}\" on line 5"
    )
  })
}

test "a zero-width space inside its name doesn't make another country" with scenarios {
  with_example(() => {
    write_file("in/forecast.csv", downloads + "Cold Cases,40,U\u{200b}S,2027-W02,10000\n")
    expect run_command("sellable in") == refused(
      "in/forecast.csv: the country \"US\" on line 2 is also spelled \"U\u{200b}S\" on line 9"
    )
  })
}

test "episodes may have alike names only if their shows differ" with scenarios {
  with_example(() => {
    add_episodes([("Cold Cases", "Pilot"), ("Cold Cases", "pilot")], breaks: 1, count: 500)
    expect run_command("sellable in") == refused(
      `in/episodes.csv: the episode "Pilot" of "Cold Cases" on line 5`
        + ` is also spelled "pilot" on line 6`
    )

    add_episodes([("Cold Cases", "Pilot"), ("Morning Brief", "pilot")], breaks: 1, count: 500)
    expect run_command("sellable in") == CommandResult { stdout: "16000\n" }
  })
}

// ---- Slips that get no warning ----

test "a file that's cut short in its last cell is read as it stands" with scenarios {
  with_forecast(thin, () => {
    whole = scenarios.read_file("in/forecast.csv") else panic("it was just written")
    write_file("in/forecast.csv", whole.trim_suffix("0\n"))
    expect run_command("sellable in") == CommandResult { stdout: "260\n" }
  })
}

test "an order that's entered under two ids is booked twice" with scenarios {
  with_forecast(thin, () => {
    write_orders(["IO-1,A,1,90,,,", "io-1,A,1,90,,,"])
    expect run_command("sellable in") == CommandResult { stdout: "260\n" }
  })
}

test "even under an unknown heading paces nothing, and gets no warning" with scenarios {
  heading = each("notes", "paceing")
  with_forecast(thin, () => {
    write_orders(["a,Acme,1,90,,,2027-W01..2027-W03,even"], ",{heading}")
    expect weekly("a") == "W01:90"
  })
}

test "a mistyped year at one end of a range is taken at its word" with scenarios {
  with_forecast(thin, () => {
    write_orders(["a,A,1,300,,,2027-W01..2028-W03,even"], ",pacing")
    expect report("shortfalls") == ["a,A,300,18,282"]
  })
}
