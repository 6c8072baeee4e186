import ../credits { Credits }
import ../statement { Statement }
import ../what_if { Sample }
import ./state
import ./tag { PartnerTag }

table Measure | title: Str {
  all_nights  | "All nights"
  dark_nights | "Dark nights"
}

fn Measure.of(self, statement: Statement) -> Int {
  match self {
    :all_nights => statement.dark + statement.half_lit + statement.bright
    :dark_nights => statement.dark
  }
}

// The plot's top left corner is the drawing's origin, and its labels lie outside it.
const plot_width = 405
const plot_height = 160

fn x_of(price: Credits) -> Int { (price.units - 5) * plot_width / 45 }
fn y_of(nights: Int, top: Int) -> Int { plot_height - nights * plot_height / top }

pub view RateCharts() {
  // With the dark price left out of this, dragging its slider doesn't run every sample again.
  live fixed_plan = what_if.with_dark_price(state.plan, 1)
  live usual = what_if.samples_of(@fixed_plan)
  live current = Sample.of(state.finished, state.plan.prices.dark)
  live others = @usual.filter(sample => sample.dark_price != @current.dark_price)
  live samples = (@others + [@current]).sorted_by(sample => sample.dark_price)

  <p class="muted">
    "This is what each partner would get if dark time cost more or less, and the other prices stayed."
  </p>
  <div class="charts">
    for measure in Measure.all {
      <Chart measure={measure} samples={@samples} current={@current}/>
    }
  </div>
}

view Chart(measure: Measure, samples: [Sample], current: Sample) {
  most = samples.flat_map(sample => sample.statements.map(row => measure.of(row))).max() else 0
  top = max(most.ceil_div(20), 1) * 20
  now = x_of(current.dark_price)

  <figure class={measure.name}>
    <figcaption>
      <strong>{measure.title}</strong>
      for position, partner in state.partners {
        <span class="now">
          <PartnerTag partner={partner}/>" {measure.of(current.statements[position])}"
        </span>
      }
    </figcaption>
    <svg
      viewBox="-30 -10 {plot_width + 44} {plot_height + 48}"
      role="img"
      aria-label="{measure.title}, by the price of a dark hour"
    >
      <Axes top={top}/>
      <line class="current" x1={now} x2={now} y1="0" y2={plot_height}/>
      for position, row in current.statements key position {
        points = samples.map(
          sample => "{x_of(sample.dark_price)},{y_of(measure.of(sample.statements[position]), top)}"
        )
        <g class="series color-{row.color.name}">
          <polyline points={points.join(" ")}/>
          <circle cx={now} cy={y_of(measure.of(row), top)} r="4"/>
        </g>
      }
    </svg>
  </figure>
}

view Axes(top: Int) {
  for quarter in 0..=4 {
    nights = top * quarter / 4
    y = y_of(nights, top)
    <line x1="0" x2={plot_width} y1={y} y2={y}/>
    <text x="-8" y={y + 4} text-anchor="end">{nights}</text>
  }
  for price in what_if.sample_prices key price.units {
    <text x={x_of(price)} y={plot_height + 17} text-anchor="middle">"{price}"</text>
  }
  <text x={plot_width / 2} y={plot_height + 34} text-anchor="middle">"Price of a dark hour"</text>
}
