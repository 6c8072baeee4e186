import icons { Icon }
import ../naming
import ../partner { Partner }
import ../sky { Darkness }
import ../statement
import ./partner_editor { PartnerEditor }
import ./publishing { FixedNote }
import ./state
import ./tag { PartnerTag }

data Editing { original: Partner, is_new: Bool = false }

pub view PartnersPanel() {
  var editing: Editing? = none

  <section class="panel" aria-label="Partners" tabindex="-1">
    <header>
      <h2>"Partners"</h2>
      <button
        class="small"
        disabled={state.is_published}
        on.click={@editing = Editing { original: newcomer(), is_new: true }}
      >
        <Icon name={icons.plus}/>"Add partner"
      </button>
    </header>
    if state.partners.is_empty() {
      <p class="muted">"Add a partner to start sharing out the nights."</p>
    }
    <ul>
      for position, partner in state.partners {
        <PartnerRow
          partner={partner}
          position={position}
          on.open={@editing = Editing { original: partner }}
        />
      }
    </ul>
    <FixedNote what="The shares and who the partners are"/>
  </section>
  if @editing is some(editing) {
    <PartnerEditor
      key={editing.original.id}
      original={editing.original}
      is_new={editing.is_new}
      on.close={@editing = none}
    />
  }
}

fn newcomer() -> Partner {
  Partner { id: 0, name: "", tag: "", color: naming.least_used_color(state.partners), share: 10 }
}

view PartnerRow(partner: Partner, position: Size, on.open) {
  nights = state.schedule.nights_of(:partner(position))
  needed = nights.count(night => partner.wish_for(night) == :needed)

  <li class="color-{partner.color.name}">
    <button class="plain partner" aria-label="Edit {partner.name}" on.click={on.open()}>
      <PartnerTag partner={partner}/>
      <strong>{partner.name}<Icon name={icons.pencil}/></strong>
      <WishThumbnail partner={partner}/>
      <small class="muted">
        "{statement.percentage(partner, state.partners)}% · {nights.size.with_noun("night", "nights")}, {needed} first-choice"
      </small>
    </button>
  </li>
}

view WishThumbnail(partner: Partner) {
  <span class="thumbnail">
    for darkness in Darkness.all {
      for month in state.plan.season.half.months() {
        <i class={partner.wishes.get(month, darkness).name}></i>
      }
    }
  </span>
}
