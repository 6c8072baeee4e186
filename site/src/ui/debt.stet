// A balance can't be typed in by itself, since the balances have to add up to zero.
import widgets/dialog
import ../credits { Credits }
import ../partner { PartnerId }
import ../roster { BalanceTooLarge }
import ./refusals
import ./state

type Amount = Credits where 0 < it <= 1_000_000, "Enter from 0.1 to 1,000,000 credits."

pub view DebtButton() {
  var is_open = false

  <button disabled={state.partners.size < 2} on.click={@is_open = true}>"Record a debt"</button>
  if @is_open { <DebtDialog on.close={@is_open = false}/> }
}

view DebtDialog(on.close) {
  // These are names, since another tab may give a leaver's id to a newcomer.
  var debtor: Text? = state.partners.get(0)?.name
  var creditor: Text? = state.partners.get(1)?.name
  var amount: Amount? = none

  fn record() {
    (some(from), some(to), some(credits)) = (id_of(@debtor), id_of(@creditor), @amount) else return
    is_saved = state.change(plan => plan.record_debt(from, to, credits)) catch BalanceTooLarge {} {
      refusals.show_balance_too_large()
      return on.close()
    }

    if is_saved { on.close() }
  }

  <dialog.AlertDialog aria-label="New debt" on.close={on.close()}>
    <form on.submit={record()}>
      <h2>"Record a debt"</h2>
      <p class="muted">
        "Use this for time that's owed from an earlier season. It changes what both partners bring in. "
        "Swapping or giving nights on this page already moves the balances, and needs no debt."
      </p>
      <PartnerField label="Owed by" name={edit @debtor}/>
      <PartnerField label="Owed to" name={edit @creditor}/>
      <label>"Credits" <input inputmode="decimal" required value={edit @amount}/></label>
      if @debtor == @creditor {
        <p class="alert warning" role="alert">"Choose two different partners."</p>
      }
      <footer>
        <button type="button" on.click={on.close()}>"Cancel"</button>
        <button class="primary" disabled={@debtor == @creditor}>"Record"</button>
      </footer>
    </form>
  </dialog.AlertDialog>
}

fn id_of(name: Text?) -> PartnerId? {
  state.partners.first_where(partner => partner.name == name)?.id
}

view PartnerField(label: Str, edit name: Text?) {
  <label>
    {label}
    <select required value={edit @name}>
      for partner in state.partners { <option value={partner.name}>{partner.name}</option> }
    </select>
  </label>
}
