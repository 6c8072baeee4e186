// Runs the season again at other prices, to show who gains and who loses by the exchange rate.
import ./credits { Price }
import ./plan { Plan }
import ./schedule { Schedule }
import ./statement { Statement, statements }

pub const sample_prices: List<Price> = [0.5, 1.0, 1.5, 2.0, 2.5, 3.0, 3.5, 4.0, 4.5, 5.0]

// What each partner would get at one price for a dark hour.
pub data Sample { dark_price: Price, statements: List<Statement> }

pub fn Sample.of(schedule: Schedule, dark_price: Price) -> Sample {
  Sample { dark_price, statements: statements(schedule) }
}

pub fn with_dark_price(take plan: Plan, price: Price) -> Plan {
  plan.set_price(:dark, price)
  plan
}

pub fn samples_of(plan: Plan) -> List<Sample> {
  sample_prices.map(price => Sample.of(with_dark_price(copy plan, price).schedule(), price))
}
