// A dialog for wording a new card. What's previewed and printed is the draft once it's corrected,
// so no setting of these controls can make a false card.
import widgets/dialog
import widgets/toasts
import ../desk
import ../rules/cards { Card }
import ../rules/concerns { Concern }
import ../rules/phrases
import ../rules/promises { usual }
import ../rules/review { Review }
import ../rules/titles { promises_in }
import ./card_face { CardFace }
import ./ticks { set_ticked }

pub view CardEditor(review: Review, on.close) {
  var draft = review.decision.wording else review.card()

  live preview = @draft.corrected(review.findings)
  live found = review.findings.map(finding => finding.concern)
  live offered = Set.of(usual + review.card().promises).keys()
  live unchecked = @offered.filter(promise => promise is :other(_))

  fn save() {
    if @draft.title.is_blank() { return }
    wording = Card { ..@draft, title: @draft.title.trim() }
    desk.make(:reword(review, wording))
    if desk.check.review_of(review.dish.id)?.replacement is none {
      toasts.show("The posted card already says that, so there's nothing to print.")
    }

    on.close()
  }

  <dialog.Dialog class="roomy" aria-label="New card" on.close={on.close()}>
    <form on.submit={save()}>
      <h2>"A new card for {review.dish.name}"</h2>
      <div class="editor">
        <div class="stack">
          <label>"Title" <input value={edit @draft.title}/></label>
          if @preview.title != @draft.title {
            <p class="warning" role="status">
              "The title makes a claim that this dish can't back, so that's left off the card."
            </p>
          }
          <fieldset class="chips">
            <legend>"Contains"</legend>
            for concern in Concern.all.filter(
              it => it.must_be_listed or review.card().listed.has(it)
            ) {
              <label>
                <input
                  type="checkbox"
                  checked={@preview.listed.has(concern)}
                  disabled={concern.must_be_listed and @found.has(concern)}
                  on.change={set_ticked(edit @draft.listed, concern, checked)}
                />
                {concern.label}
              </label>
            }
          </fieldset>
          <fieldset class="chips">
            <legend>"Claims"</legend>
            for at, promise in @offered key at {
              <label>
                <input
                  type="checkbox"
                  checked={@preview.all_promises().has(promise)}
                  disabled={
                    not @draft.may_promise(promise, review.findings)
                      or promises_in(@draft.title).has(promise)
                  }
                  on.change={set_ticked(edit @draft.promises, promise, checked)}
                />
                {promise.label()}
              </label>
            }
          </fieldset>
          <small class="muted">
            "What's in the dish stays ticked, and a claim that it can't back is crossed out."
            if not @unchecked.is_empty() {
              " Ingredients alone can't settle {phrases.listed(@unchecked.map(it => "“{it.label()}”"))}."
            }
          </small>
        </div>
        <div class="preview"><CardFace card={@preview}/></div>
      </div>
      <footer>
        <button type="button" on.click={on.close()}>"Cancel"</button>
        <button class="primary" disabled={@draft.title.is_blank()}>"Use this card"</button>
      </footer>
    </form>
  </dialog.Dialog>
}
