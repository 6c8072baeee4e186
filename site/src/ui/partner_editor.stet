import unicode
import widgets/dialog
import ../naming
import ../partner { Color, Partner, Share }
import ../roster { BalanceTooLarge }
import ../statement
import ../words
import ./partner_changes
import ./publishing { FixedNote }
import ./refusals
import ./state
import ./wish_grid { WishGrid, WishKey }

// Edits a copy of `original`, so nothing changes until it's saved.
pub view PartnerEditor(original: Partner, is_new: Bool, on.close) {
  var edited = original
  var share: Share? = original.share
  var has_tried_to_save = false

  live title = if is_new { "New partner" } else { "Edit partner" }
  live others = state.partners.filter(other => is_new or other.id != original.id)
  live tag = naming.tag_for(@edited.name, @edited.tag)
  live is_up_to_date = is_new or state.partners.has(original)
  live problem: Text? = if not @is_up_to_date {
    "This partner has changed in another tab. Cancel, and open it again."
  } else if state.is_published and (is_new or @share != original.share) {
    "The season has been published in another tab. Cancel, and open this again."
  } else {
    naming.problem_with_typed(@edited.name, @tag, @others)
  }

  fn save() {
    @has_tried_to_save = true
    if @problem is not none { return }
    partner = Partner {
      ..@edited,
      name: unicode.trim(@edited.name),
      tag: @tag,
      share: @share else return,
    }

    is_saved = if is_new {
      state.change(plan => plan.add_partner(partner))
    } else {
      partner_changes.update(partner)
    }

    if is_saved { on.close() }
  }

  action remove() {
    skip if running

    if await dialog.confirm(
      "Remove {original.name}?",
      detail: removal_detail(original),
      accept: "Remove",
      is_destructive: true,
    ) {
      @has_tried_to_save = true
      if not @is_up_to_date or state.is_published { return }
      state.change(plan => plan.remove_partner(original.id)) catch BalanceTooLarge {} {
        refusals.show_balance_too_large()
      }

      await on.close()
    }
  }

  <dialog.AlertDialog
    class="editor color-{@edited.color.name}"
    aria-label={@title}
    on.close={on.close()}
  >
    <form on.submit={save()}>
      <h2>{@title}</h2>
      <div class="identity">
        <label>"Name" <input value={edit @edited.name}/></label>
        <label>
          "Tag"
          <input maxlength={naming.max_tag_length} placeholder={@tag} value={edit @edited.tag}/>
        </label>
        <label>
          "Shares"
          <input inputmode="numeric" required disabled={state.is_published} value={edit @share}/>
        </label>
      </div>
      <div class="row">
        <ColorChoice color={edit @edited.color}/>
        if @share is some(share) {
          <ShareHint partner={Partner { ..@edited, share }} others={@others}/>
        }
      </div>
      <FixedNote what="The shares and who the partners are"/>
      <div class="needs">
        <h3>"What its targets need"</h3>
        <small class="muted">
          "Press a square to change it, or a heading for its whole row or column."
        </small>
        <WishKey/>
        <WishGrid title="This season" half={state.plan.season.half} wishes={edit @edited.wishes}/>
        <WishGrid
          title="Next season"
          half={state.plan.season.half.other()}
          wishes={edit @edited.wishes}
        />
      </div>
      <label>
        <input type="checkbox" role="switch" checked={edit @edited.prefers_runs}/>
        "Prefers nights in a row, for visitors"
      </label>
      <label>
        <input type="checkbox" role="switch" checked={edit @edited.passes_when_ahead}/>
        "Passes on nights it doesn't need while it's ahead"
      </label>
      if @has_tried_to_save and @problem is some(problem) {
        <p class="alert danger" role="alert">{problem}</p>
      }
      <footer>
        if not is_new {
          <button
            type="button"
            class="ghost danger remove"
            disabled={state.is_published}
            on.click={remove()}
          >
            "Remove…"
          </button>
        }
        <button type="button" on.click={on.close()}>"Cancel"</button>
        <button class="primary">"Save"</button>
      </footer>
    </form>
  </dialog.AlertDialog>
}

fn removal_detail(partner: Partner) -> Text {
  nights = "The others will pick again without it."
  if partner.brought_forward == 0 { return nights }
  "{nights} They'll take over the {words.signed(partner.brought_forward)} credits that it brought in, by their shares."
}

view ShareHint(partner: Partner, others: List<Partner>) {
  all = others + [partner]

  <small class="muted end share-hint">
    "{partner.share} of {all.sum(other => other.share)} shares is {statement.percentage(partner, all)}%"
  </small>
}

view ColorChoice(edit color: Color) {
  <div class="colors" role="radiogroup" aria-label="Color">
    for choice in Color.all {
      <input
        type="radio"
        name="color"
        class="color-{choice.name}"
        aria-label={choice.name}
        checked={@color == choice}
        on.change={@color = choice}
      />
    }
  </div>
}
