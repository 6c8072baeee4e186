// A partner's wishes for one half of the year, as buttons that step through the three answers.
import icons { Icon }
import time { Month }
import ../partner { Wish, Wishes }
import ../season { Half }
import ../sky { Darkness }
import ../words
import ./moon { Moon }

table wish_after(wish: Wish) -> Wish {
  :usable   => :needed
  :needed   => :unusable
  :unusable => :usable
}

pub view WishGrid(title: Str, half: Half, edit wishes: Wishes) {
  // A whole row or column takes the answer that follows its first square's.
  fn step(months: [Month], classes: [Darkness]) {
    wish = wish_after(@wishes.get(months[0], classes[0]))
    for month in months {
      for darkness in classes { @wishes.set(month, darkness, wish) }
    }
  }

  <div class="wishes" role="group" aria-label={title}>
    <strong>{title}</strong>
    for month in half.months() {
      <button
        type="button"
        class="ghost small"
        aria-label="All of {words.month(month)}"
        on.click={step([month], Darkness.all)}
      >
        {words.short_month(month)}
      </button>
    }
    for darkness in Darkness.all {
      <button
        type="button"
        class="ghost small darkness"
        aria-label="{title}, all {darkness.label.lower_ascii()}"
        on.click={step(half.months(), [darkness])}
      >
        <Moon lit={darkness.typical_moon}/>{darkness.label}
      </button>
      for month in half.months() {
        wish = @wishes.get(month, darkness)
        <button
          type="button"
          class="plain wish {wish.name}"
          aria-label="{words.month(month)}, {darkness.label.lower_ascii()}: {wish.name}"
          on.click={step([month], [darkness])}
        >
          <WishIcon wish={wish}/>
        </button>
      }
    }
  </div>
}

pub view WishKey() {
  <ul class="key">
    <li><span class="wish needed"><WishIcon wish={:needed}/></span>"Needed: its first choice"</li>
    <li><span class="wish usable"><WishIcon wish={:usable}/></span>"Usable"</li>
    <li><span class="wish unusable"><WishIcon wish={:unusable}/></span>"Unusable: never given"</li>
  </ul>
}

view WishIcon(wish: Wish) {
  match wish {
    :needed => <Icon name={icons.star}/>
    :usable => <Icon name={icons.check}/>
    :unusable => <Icon name={icons.x}/>
  }
}
