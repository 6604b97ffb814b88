// The command: reads a folder of CSV files, plans the orders, and prints one answer.
import cli
import io
import system
import ./commitments/audience { Target }
import ./commitments/forecast { Forecast }
import ./commitments/pacing { flight_of }
import ./commitments/plan { Plan, UnpaceableTarget }
import ./commitments/weeks { Weeks }
import ./links
import ./names { Listable }
import ./reports
import ./sheets

// Every answer comes from a Forecast, and none is made from a file that has alike names.
claim before Forecast.new(episodes, _) { sheets.episodes_have_no_alike_names(episodes) }
claim before Forecast.new(_, downloads) { sheets.downloads_have_no_alike_names(downloads) }

// Shares forecast podcast plays among signed orders. FOLDER holds episodes.csv, forecast.csv and
// orders.csv.
type Command =
  // list the plays that each order gets in each slice
  | plan(folder: cli.File)
  // list the orders that can't be delivered in full
  | shortfalls(folder: cli.File)
  // list each week of each paced order, against its goal
  | pacing(folder: cli.File)
  // count the plays that can still be sold to an audience
  | sellable(folder: cli.File, Audience, SaleFlags)

data Audience {
  shows: List<Listable>,      // only this show, or any of several
  countries: List<Listable>,  // only this country, or any of several
  weeks: Weeks?,              // only these weeks, as in 2027-W03 or 2027-W03..2027-W06
}

data SaleFlags {
  even: Bool,     // only what can be paced evenly over --weeks
  by_week: Bool,  // list each forecast week alone, and then what they can sell together
} where not (even and by_week), "--by-week can't be used with --even"

Command is cli.Cli
SaleFlags is cli.Cli

Audience is cli.Cli {
  shows as "--show NAME", countries as "--country NAME", weeks as "--weeks WEEKS"
}

fn Audience.target(self) -> Target {
  Target {
    shows: @shows.map(name => name.text()),
    countries: @countries.map(name => name.text()),
    weeks: @weeks,
  }
}

type Sale = plain | even | by_week

fn SaleFlags.sale(self) -> Sale {
  if @even { :even } else if @by_week { :by_week } else { :plain }
}

data BadInput { message: Text }

fn read_sheet<Row: Owned, E: Shown>(
  folder: cli.File,
  name: Str,
  parse: fn(Str) -> List<Row> fails E,
) -> List<Row> {
  // If it can't be examined, it can't be read either, and that has the better message.
  if links.leads_outside(folder.path(), name) catch _ { false } {
    fail BadInput { message: "{folder.text()}/{name}: it's a link to outside the folder" }
  }

  text = io.read_text("{folder.path()}/{name}") catch e {
    fail BadInput { message: "{e.unquoted()}" }
  }

  parse(text) catch e { fail BadInput { message: "{folder.text()}/{name}: {e}" } }
}

// `asked` is the audience that the command line names, whose spelling is checked with the orders'.
fn read_plan(folder: cli.File, asked: Target = Target {}) -> Plan {
  episodes = read_sheet(folder, "episodes.csv", sheets.read_episodes)
  downloads = read_sheet(folder, "forecast.csv", sheets.read_downloads)
  orders = read_sheet(folder, "orders.csv", sheets.read_orders)
  forecast = Forecast(episodes, downloads) catch e { fail BadInput { message: "{e}" } }
  for name in forecast.unknown_names(orders.map(order => order.target) + [asked]) {
    Log.line("commitments: warning: {system.unquoted_line(name.text())}")
  }

  Plan(forecast, orders) catch e { fail BadInput { message: "{e}" } }
}

fn answer(command: Command) -> Text {
  match command {
    :plan(folder) => reports.deliveries(read_plan(folder))
    :shortfalls(folder) => reports.shortfalls(read_plan(folder))
    :pacing(folder) => reports.pacing(read_plan(folder))
    :sellable(folder, audience, flags) => {
      answer_sale(folder, audience.target(), flags.sale()) catch UnpaceableTarget(e) {
        fail BadInput { message: "--weeks: {e}" }
      }
    }
  }
}

fn answer_sale(folder: cli.File, target: Target, sale: Sale) -> Text {
  // The plan would refuse this too, but can take minutes to make.
  if sale is :even and flight_of(target.weeks) is none { fail UnpaceableTarget {} }

  plan = read_plan(folder, target)
  match sale {
    :plain => "{plan.sellable(target)}\n"
    :even => "{plan.sellable_evenly(target)}\n"
    :by_week => reports.sellable_by_week(plan, target)
  }
}

fn main() -> u8 {
  // Otherwise a second --weeks would silently replace the first.
  command = cli.read<Command>("commitments", reject_repeats: true) catch e { return cli.report(e) }
  output = answer(command) catch e {
    return io.report(2, "commitments: {system.unquoted_line(e.message)}")
  }

  io.write_stdout(output) catch e { return io.report(3, "commitments: output was lost: {e}") }
  0
}
