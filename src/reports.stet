// Writes a plan's answers as CSV.
import csv
import ./commitments/audience { Target }
import ./commitments/plan { Plan }

pub fn deliveries(plan: Plan) -> Text {
  var sheet = new_sheet(["week", "show", "country", "order", "plays"])
  for delivery in plan.deliveries() {
    slice = delivery.slice
    for share in delivery.shares {
      order = plan.orders[share.order]
      sheet.write_row(["{slice.week}", slice.show, slice.country, order.id, "{share.plays}"])
    }
  }

  sheet.take_text()
}

pub fn shortfalls(plan: Plan) -> Text {
  var sheet = new_sheet(["order", "advertiser", "ordered", "planned", "missing"])
  for short in plan.shortfalls() {
    order = short.order
    sheet.write_row([
      order.id,
      order.advertiser,
      "{order.plays}",
      "{short.planned}",
      "{short.missing}",
    ])
  }

  sheet.take_text()
}

pub fn pacing(plan: Plan) -> Text {
  var sheet = new_sheet(["order", "week", "goal", "planned", "behind"])
  for position, paces in plan.paces() {
    order = plan.orders[position]
    for pace in paces {
      sheet.write_row([order.id, "{pace.week}", "{pace.goal}", "{pace.planned}", "{pace.behind}"])
    }
  }

  sheet.take_text()
}

pub fn sellable_by_week(plan: Plan, target: Target) -> Text {
  sellable = plan.sellable_by_week(target)
  var sheet = new_sheet(["week", "sellable"])
  for row in sellable.weeks { sheet.write_row(["{row.week}", "{row.plays}"]) }
  sheet.write_row(["total", "{sellable.total}"])
  sheet.take_text()
}

// Names come from advertisers, so a spreadsheet mustn't run one as a formula.
fn new_sheet(header: [Text]) -> csv.Writer {
  var sheet = csv.Writer.for_people(',', line_ending: :lf)
  sheet.write_row(header)
  sheet
}
