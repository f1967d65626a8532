// A menu card as a diner sees it.
import ../rules/cards { Card }
import ../rules/concerns { Concern }
import ../rules/entries { is_food, unclear_promise_in }
import ../rules/promises { Promise }
import ../rules/titles { denial_in, promises_in }
import ./symbols { ConcernIcon }

// `denied` are the concerns that the card is wrong about, which are marked on it in red pen.
pub view CardFace(card: Card, denied: [Concern] = []) {
  live allergens = card.listed.filter(concern => concern != :unknown)
  live missing = denied.filter(concern => card.omits(concern))
  live lists_nothing = card.listed.is_empty() and card.also_listed.is_empty()
  live is_title_false = promises_in(card.title).any(it => is_false(it))
    or (denied.has(:unknown) and denial_in(card.title) is not none)

  fn is_false(promise: Promise) -> Bool { denied.any(concern => promise.is_broken_by(concern)) }

  fn is_entry_false(entry: Str) -> Bool {
    (denied.has(:unknown) and not is_food(entry))
      or (unclear_promise_in(entry) is some(promise) and is_false(promise))
  }

  <div class="face">
    <p class="title" class.false={@is_title_false}>{card.title}</p>
    if not card.promises.is_empty() {
      <ul class="promises" aria-label="Claims">
        for at, promise in card.promises key at {
          <li>
            if is_false(promise) { <del>{promise.label()}</del> } else { {promise.label()} }
          </li>
        }
      </ul>
    }
    <ul class="allergens" aria-label="Contains">
      if @lists_nothing and @missing.is_empty() {
        <li class="lead">"Contains no major allergens"</li>
      } else if @lists_nothing {
        <li class="lead"><del>"Contains no major allergens"</del></li>
      } else if @allergens.size + card.also_listed.size > 0 {
        <li class="lead">"Contains"</li>
      }
      for concern in @allergens { <li><ConcernIcon concern={concern}/>{concern.label}</li> }
      for at, other in card.also_listed key at {
        <li>
          if is_entry_false(other) { <del>{other}</del> } else { {other} }
        </li>
      }
      for concern in @missing { <li><ins>"+ {concern.label}"</ins></li> }
    </ul>
    if card.listed.has(:unknown) {
      <p class="caution">"Some contents are unknown. May contain any allergen."</p>
    }
  </div>
}
