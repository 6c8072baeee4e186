// Time is charged in credits, so that nights of different length and darkness can be compared.
import json { Json }
import ./sky { Darkness, Night }

pub type Credits = Decimal(1)

// A price is in credits for each hour.
pub type Price = Credits where 0.5 <= it <= 5.0

pub data Prices is Json { dark: Price = 2.0, half_lit: Price = 1.4, bright: Price = 1.0 }

pub fn Prices.of(self, darkness: Darkness) -> Price {
  match darkness {
    :dark => @dark
    :half_lit => @half_lit
    :bright => @bright
  }
}

pub fn Prices.set(edit self, darkness: Darkness, price: Price) {
  claim @dark == if darkness == :dark { price } else { old @dark }
  claim @half_lit == if darkness == :half_lit { price } else { old @half_lit }
  claim @bright == if darkness == :bright { price } else { old @bright }

  match darkness {
    :dark => @dark = price
    :half_lit => @half_lit = price
    :bright => @bright = price
  }
}

pub type Ratio = Decimal(2)

// How many bright hours cost as much as one dark hour.
pub fn Prices.exchange_rate(self) -> Ratio {
  Ratio.from_ratio(@dark.units, @bright.units, :half_up) else panic("every price is positive")
}

// `cost` is the night's hours times the price for its moon, to the nearest tenth.
pub spec fn is_cost_of(cost: Credits, night: Night, prices: Prices) -> Bool {
  price = match night.moon {
    0..=24 => prices.dark
    25..=75 => prices.half_lit
    else => prices.bright
  }

  hundredths = night.hours.units * price.units
  hundredths - 5 < 10 * cost.units <= hundredths + 5
}

// A night's cost is rounded to a tenth of a credit, so that the figures on the page add up exactly.
pub fn Prices.cost(self, night: Night) -> Credits {
  claim is_cost_of(result, night, self)

  // Nobody observes for free.
  claim if night.is_long_enough() { result > 0 }

  Credits.units((night.hours.units * @of(night.darkness()).units + 5) / 10)
}
