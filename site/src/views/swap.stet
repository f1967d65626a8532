// A dialog for serving another batch of a dish, which shows what each would mean for the card.
import icons { Icon }
import widgets/dialog
import ../desk
import ../rules/cooking { kitchen_of }
import ../rules/kitchen { Kitchen }
import ../rules/phrases
import ../rules/recook { cooked_again, slots_of }
import ../rules/records { Pan, Records, Tag }
import ../rules/review { Review }
import ./steps { Steps }

pub view Swap(review: Review, on.close) {
  live pans = desk.today.records.pans_of(review.dish.name)
  live serving = @pans.filter(pan => review.served_tags().has(pan.tag()))
  live others = @pans.filter(pan => review.served_tags() != [pan.tag()])

  fn serve(tag: Tag) {
    is_as_recorded = review.dish.batches == [tag]
    desk.make(:serve(review.dish, if is_as_recorded { none } else { tag }))
    on.close()
  }

  <dialog.Dialog class="roomy" aria-label="Swap the batch" on.close={on.close()}>
    <div class="stack">
      <h2>"Swap the batch of {review.dish.name}"</h2>
      <h3 class="eyebrow">"Serve one that's already made"</h3>
      for pan in @others key pan.tag().id() {
        tag = pan.tag()
        <section class="option made">
          <p>
            <b>{tag.text()}</b> if not pan.batch.made.is_empty() { ", made {pan.batch.made}" }
          </p>
          <button on.click={serve(tag)}>"Serve {tag.text()}"</button>
          <Outcome review={review} kitchen={desk.check.kitchen} tag={tag}/>
        </section>
      }
      if @others.is_empty() {
        <p class="muted">"The kitchen has no other batch on record."</p>
      }
      for pan in @serving key pan.tag().id() {
        if slots_of(desk.today.records, pan).any(slot => slot.is_offered()) {
          <h3 class="eyebrow">"Or have {pan.tag().text()} cooked again"</h3>
          <Recook review={review} pan={pan} on.done={on.close()}/>
        }
      }
      <button class="close" on.click={on.close()}>"Cancel"</button>
    </div>
  </dialog.Dialog>
}

view Recook(review: Review, pan: Pan, on.done) {
  var picks = Map<Int, Int>()

  live records = desk.today.records
  live slots = slots_of(@records, pan)
  live is_same = @picks.all((_, pick) => pick == 0) and not @slots.any(it => it.has_lost_leftover)
  live fresh = cooked_again(@records, pan, @picks)
  live kitchen = kitchen_of(Records { ..@records, batches: @records.batches + [@fresh] })

  fn order() {
    desk.make(:cook_again(review.dish, @fresh))
    on.done()
  }

  <section class="option fresh">
    <div class="row">
      for at, slot in @slots key at {
        if slot.is_offered() {
          <label>
            {slot.title}
            <select value={@picks.get(at) else 0} on.change={@picks[at] = value}>
              for position, option in slot.options key position {
                <option value="{position}">{option.label}</option>
              }
            </select>
          </label>
        }
      }
    </div>
    <button disabled={@is_same} on.click={order()}>"Record and serve {@fresh.number}"</button>
    <Outcome review={review} kitchen={@kitchen} tag={Tag { number: @fresh.number }}/>
  </section>
}

// What the posted card or the station's name would be wrong about, if this batch were served.
view Outcome(review: Review, kitchen: Kitchen, tag: Tag) {
  live swapped = review.if_serving(kitchen, tag)
  live warnings = @swapped.findings.filter(finding => @swapped.warns_of(finding.concern))
  live is_right =
    review.posted is not none and @warnings.is_empty() and @swapped.words_to_confirm is none

  <div class="outcome" data-status={if @is_right { "right" } else { "wrong" }}>
    if not @swapped.station_warnings.is_empty() {
      <p>
        <Icon name={icons.signpost}/>
        "It would have {phrases.against_station(review, @swapped.station_warnings.map(it => it.concern))}."
      </p>
    }
    if review.posted is none {
      <p><Icon name={icons.square_dashed}/>"It would still need a card."</p>
    } else if not @swapped.warnings.is_empty() {
      <p>
        <Icon name={icons.triangle_alert}/>
        "The posted card would be wrong about {phrases.findings_text(@swapped.warnings)}."
      </p>
    } else if @swapped.words_to_confirm is not none {
      <p>
        <Icon name={icons.circle_question_mark}/>
        "It has unknown contents, so you'd have to confirm the posted card's words."
      </p>
    } else if @is_right {
      <p><Icon name={icons.circle_check}/>"The posted card would be right."</p>
    }
    for at, chain in @warnings.flat_map(warning => warning.chains) key at {
      <Steps kitchen={kitchen} chain={chain}/>
    }
  </div>
}
