// A menu card as a diner sees it. Apart from the red pen, its words all come from `face_of`.
import ../rules/cards { Card }
import ../rules/concerns { Concern }
import ../rules/entries { is_food, unclear_promise_in }
import ../rules/faces { face_of }
import ../rules/promises { Promise }
import ../rules/titles { denial_in, promises_in }
import ./symbols { ConcernIcon }

// `denied` are the concerns that the card is wrong about, which are marked on it in red pen.
pub view CardFace(card: Card, denied: [Concern] = []) {
  live face = face_of(card)
  live missing = denied.filter(concern => card.omits(concern))
  live is_title_false = promises_in(card.title).any(it => is_false(it))
    or (denied.has(:unknown) and denial_in(card.title) is not none)

  fn is_false(promise: Promise) -> Bool { denied.any(concern => promise.is_broken_by(concern)) }

  fn is_entry_false(entry: Str) -> Bool {
    (denied.has(:unknown) and not is_food(entry))
      or (unclear_promise_in(entry) is some(promise) and is_false(promise))
  }

  <div class="face">
    <p class="title" class.false={@is_title_false}>{@face.title}</p>
    if not @face.claims.is_empty() {
      <ul class="promises" aria-label="Claims">
        for at, words in @face.claims key at {
          is_struck = card.promises.get(at) is some(promise) and is_false(promise)
          <li>
            if is_struck { <del>{words}</del> } else { {words} }
          </li>
        }
      </ul>
    }
    <ul class="allergens" aria-label="Contains">
      if @face.lead is some(lead) {
        <li class="lead">
          if lead == :all_clear and not @missing.is_empty() {
            <del>{lead.text}</del>
          } else {
            {lead.text}
          }
        </li>
      }
      for concern in @face.allergens { <li><ConcernIcon concern={concern}/>{concern.label}</li> }
      for at, other in @face.others key at {
        <li>
          if is_entry_false(other) { <del>{other}</del> } else { {other} }
        </li>
      }
      for concern in @missing { <li><ins>"+ {concern.label}"</ins></li> }
    </ul>
    for at, caution in @face.cautions key at {
      <p class="caution">
        if is_entry_false(caution) { <del>{caution}</del> } else { {caution} }
      </p>
    }
    if @face.unknown is some(words) { <p class="caution">{words}</p> }
  </div>
}
