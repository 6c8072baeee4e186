import icons { Icon }
import ./files { FileButtons }
import ./moon { Moon }
import ./settings { SettingsButton }
import ./state

pub view Masthead() {
  <header>
    <Moon lit={28}/>
    <hgroup>
      <h1>"Dark Nights and Partner Shares"</h1>
      <p>
        "Everyone wants the moonless nights. Set their price, and whoever is furthest behind its share picks next."
      </p>
    </hgroup>
    <div class="row">
      <SettingsButton/>
      <button
        class="ghost icon"
        aria-label="Undo"
        data-tip="Undo"
        disabled={not state.can_undo}
        on.click={state.undo()}
      >
        <Icon name={icons.undo_2}/>
      </button>
      <button
        class="ghost icon"
        aria-label="Redo"
        data-tip="Redo"
        disabled={not state.can_redo}
        on.click={state.redo()}
      >
        <Icon name={icons.redo_2}/>
      </button>
      <FileButtons/>
    </div>
  </header>
}
