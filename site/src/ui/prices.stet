import ../sky { Darkness }
import ./moon { Moon }
import ./publishing { FixedNote }
import ./state

pub view PricesPanel() {
  prices = state.plan.prices

  <section class="panel" aria-label="Exchange rate">
    <h2>"Exchange rate"</h2>
    <p class="rate">"1 dark hour = " <strong>"{prices.exchange_rate()}"</strong> " bright hours"</p>
    for darkness in Darkness.all {
      <div class="price">
        <Moon lit={darkness.typical_moon}/>
        <span>{darkness.label}</span>
        <input
          type="range"
          min="0.5"
          max="5"
          step="0.1"
          aria-label="{darkness.label} price"
          disabled={state.is_published}
          value={prices.of(darkness)}
          on.input={state.set_price(darkness, value)}
          on.pointerdown={state.end_drag()}
          on.pointerup={state.end_drag()}
          on.blur={state.end_drag()}
        />
        <b class="number">"{prices.of(darkness)}"</b>
      </div>
    }
    <small class="muted">
      "Prices are in credits an hour, so a long winter night costs more than a summer one."
    </small>
    <FixedNote what="The prices"/>
  </section>
}
