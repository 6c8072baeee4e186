import ./ui/calendar { Calendar }
import ./ui/masthead { Masthead }

view Page() {
  <div class="page dark">
    <Masthead/>
    <main>
      <div class="results">
        <Calendar/>
      </div>
    </main>
  </div>
}
