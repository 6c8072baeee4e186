import ../words
import ./moon { Moon }
import ./state

pub view Masthead() {
  <header>
    <Moon lit={28}/>
    <hgroup>
      <h1>"Dark Nights and Partner Shares"</h1>
      <p>
        "Everyone wants the moonless nights. Set their price, and whoever is furthest behind its share picks next."
      </p>
    </hgroup>
    <div class="row">"{state.plan.season.name()} · {words.place(state.plan.site)}"</div>
  </header>
}
