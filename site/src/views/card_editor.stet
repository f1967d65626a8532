// A dialog for wording a new card. What's previewed and printed is the draft once it's corrected,
// so no setting of these controls can make a false card.
import widgets/dialog
import widgets/toasts
import ../desk
import ../rules/cards { Card }
import ../rules/cautions { cautioned_allergens, is_plain_caution, stand_in }
import ../rules/concerns { Concern }
import ../rules/entries { is_food }
import ../rules/kitchen { has_unknown }
import ../rules/phrases
import ../rules/promises { Promise, usual }
import ../rules/review { Review }
import ../rules/titles { promises_in }
import ./card_face { CardFace }
import ./ticks { set_ticked }

pub view CardEditor(review: Review, on.close) {
  var draft = review.decision.wording else review.card()

  live preview = @draft.heeding(review.card(), review.findings).corrected(review.findings)

  fn save() {
    if @draft.title.is_blank() { return }
    wording = Card { ..@draft, title: @draft.title.trim() }
    desk.make(:reword(review, wording))
    if desk.check.review_of(review.dish.id)?.new_card is none {
      toasts.show("The posted card already says that, so there's nothing to print.")
    }

    on.close()
  }

  <dialog.Dialog class="roomy" aria-label="New card" on.close={on.close()}>
    <form on.submit={save()}>
      <h2>"A new card for {review.dish.name}"</h2>
      <div class="editor">
        <div class="stack">
          <label>"Title" <input value={edit @draft.title}/></label>
          if @preview.title != @draft.title {
            <p class="warning" role="status">
              "The title makes a claim that this dish can't back, so that's left off the card."
            </p>
          }
          <Allergens draft={edit @draft} review={review}/>
          if has_unknown(review.findings) {
            <OtherWords draft={edit @draft} review={review}/>
          }
          <Claims draft={edit @draft} review={review}/>
        </div>
        <div class="preview"><CardFace card={@preview}/></div>
      </div>
      <footer>
        <button type="button" on.click={on.close()}>"Cancel"</button>
        <button class="primary" disabled={@draft.title.is_blank()}>"Use this card"</button>
      </footer>
    </form>
  </dialog.Dialog>
}

// Meat and the like needn't be listed, so they're only offered if the posted card has them.
view Allergens(edit draft: Card, review: Review) {
  live found = review.findings.map(finding => finding.concern)
  live cautioned = @draft.cautioned_allergens() + review.card().cautioned_allergens()
  live offered = Concern.all.filter(it => it.must_be_listed or review.card().listed.has(it))

  <fieldset class="chips">
    <legend>"Contains"</legend>
    for concern in @offered {
      is_required = (concern.must_be_listed and @found.has(concern)) or @cautioned.has(concern)
      <label>
        <input
          type="checkbox"
          checked={is_required or @draft.listed.has(concern)}
          disabled={is_required}
          on.change={set_ticked(edit @draft.listed, concern, checked)}
        />
        {concern.label}
      </label>
    }
  </fieldset>
}

// She has to confirm what's left of these, so she can take off any that promises something.
view OtherWords(edit draft: Card, review: Review) {
  live offered = Set.of(review.card().also_listed + @draft.also_listed)
    .keys()
    .filter(it => is_food(it) and it != stand_in)

  // Words that warn of an allergen leave that allergen on the card.
  fn set_kept(entry: Text, is_kept: Bool) {
    set_ticked(edit @draft.also_listed, entry, is_kept)
    if is_kept { return }
    for concern in cautioned_allergens(entry) { set_ticked(edit @draft.listed, concern, true) }
  }

  if not @offered.is_empty() {
    <fieldset class="chips">
      <legend>"Other words"</legend>
      for entry in @offered {
        <label>
          <input
            type="checkbox"
            checked={@draft.also_listed.has(entry)}
            on.change={set_kept(entry, checked)}
          />
          {entry}
        </label>
      }
    </fieldset>
  }
}

view Claims(edit draft: Card, review: Review) {
  live heeding = @draft.heeding(review.card(), review.findings)
  live made = @heeding.corrected(review.findings).all_promises()
  live offered =
    Set.of(usual + review.card().promises).keys().filter(it => not is_plain_caution(it.label()))
  live unchecked = @offered.filter(it => it is :other(_)).map(it => "“{it.label()}”")

  // A claim that's in the title is taken back by editing the title.
  fn is_settled(promise: Promise) -> Bool {
    not @heeding.may_promise(promise, review.findings) or promises_in(@draft.title).has(promise)
  }

  <fieldset class="chips">
    <legend>"Claims"</legend>
    for at, promise in @offered key at {
      <label>
        <input
          type="checkbox"
          checked={@made.has(promise)}
          disabled={is_settled(promise)}
          on.change={set_ticked(edit @draft.promises, promise, checked)}
        />
        {promise.label()}
      </label>
    }
  </fieldset>
  <small class="muted">
    "What's in the dish, or what the card warned of, stays ticked. "
    "A claim that the dish can't back is crossed out."
    if not @unchecked.is_empty() {
      " Ingredients alone can't settle {phrases.listed(@unchecked)}."
    }
  </small>
}
