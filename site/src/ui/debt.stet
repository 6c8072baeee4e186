// A balance can't be typed in by itself, since the balances have to add up to zero.
import widgets/dialog
import ../credits { Credits }
import ../partner { PartnerId }
import ../roster { BalanceTooLarge }
import ./refusals
import ./state

type Amount = Credits where 0 < it <= 1_000_000, "Enter from 0.1 to 1,000,000 credits."

pub view DebtButton() {
  var is_open = false

  <button disabled={state.partners.size < 2} on.click={@is_open = true}>"Record a debt"</button>
  if @is_open { <DebtDialog on.close={@is_open = false}/> }
}

view DebtDialog(on.close) {
  var debtor = state.partners.get(0)?.id
  var creditor = state.partners.get(1)?.id
  var amount: Amount? = none

  fn record() {
    (some(from), some(to), some(credits)) = (@debtor, @creditor, @amount) else return
    is_saved = state.change(plan => plan.record_debt(from, to, credits)) catch BalanceTooLarge {} {
      refusals.show_balance_too_large()
      return on.close()
    }

    if is_saved { on.close() }
  }

  <dialog.Dialog aria-label="New debt" on.close={on.close()}>
    <form on.submit={record()}>
      <h2>"Record a debt"</h2>
      <p class="muted">
        "Use this for time that's owed from an earlier season, or from a swap. It changes what both partners bring in."
      </p>
      <PartnerField label="Owed by" id={edit @debtor}/>
      <PartnerField label="Owed to" id={edit @creditor}/>
      <label>"Credits" <input inputmode="decimal" required value={edit @amount}/></label>
      if @debtor == @creditor {
        <p class="alert warning" role="alert">"Choose two different partners."</p>
      }
      <footer>
        <button type="button" on.click={on.close()}>"Cancel"</button>
        <button class="primary" disabled={@debtor == @creditor}>"Record"</button>
      </footer>
    </form>
  </dialog.Dialog>
}

view PartnerField(label: Str, edit id: PartnerId?) {
  <label>
    {label}
    <select required value={edit @id}>
      for partner in state.partners { <option value="{partner.id}">{partner.name}</option> }
    </select>
  </label>
}
