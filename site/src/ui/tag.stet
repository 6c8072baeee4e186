import icons { Icon }
import ../partner { Partner }
import ../slot { Owner }
import ../words
import ./state

pub view PartnerTag(partner: Partner) {
  <span class="tag color-{partner.color.name}">{partner.tag}</span>
}

pub view OwnerTag(owner: Owner) {
  match owner {
    :partner(position) => if state.partners.get(position) is some(partner) {
      <PartnerTag partner={partner}/>
    }
    :maintenance => <span class="tag maintenance"><Icon name={icons.wrench}/></span>
    :nobody => <span class="tag nobody">{words.nobody_tag}</span>
  }
}
