// Uses the library directly: a broad order moves aside for a British one.
import /src/commitments/audience { Slice, Target }
import /src/commitments/forecast { Downloads, Episode, Forecast }
import /src/commitments/plan { Order, Plan }
import /src/commitments/weeks { Week }

fn main() {
  week = Week { year: 2027, number: 2 }
  episodes = [Episode { show: "News", name: "211", breaks: 2 }]
  downloads = [
    Downloads { slice: Slice { week, show: "News", country: "GB" }, episode: "211", count: 500 },
    Downloads { slice: Slice { week, show: "News", country: "US" }, episode: "211", count: 900 },
  ]

  britain = Target { countries: ["GB"] }
  orders = [
    Order { id: "sleep", advertiser: "Drift", priority: 1, plays: 1500, target: Target {} },
    Order { id: "tea", advertiser: "Kettle", priority: 2, plays: 1200, target: britain },
  ]

  plan = Plan(Forecast(episodes, downloads), orders)
  for delivery in plan.deliveries() {
    for share in delivery.shares {
      Console.print("{plan.orders[share.order].id} gets {share.plays} in {delivery.slice.country}")
    }
  }

  for short in plan.shortfalls() { Console.print("{short.order.id} is {short.missing} short") }
  Console.print("{plan.sellable(Target {})} left to sell, {plan.sellable(britain)} of them in GB")
}
