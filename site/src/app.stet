import ./ui/balances { Balances }
import ./ui/calendar { Calendar }
import ./ui/masthead { Masthead }

view Page() {
  <div class="page dark">
    <Masthead/>
    <main>
      <div class="results">
        <Calendar/>
        <section class="panel"><Balances/></section>
      </div>
    </main>
  </div>
}
