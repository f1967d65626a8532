// Asks whether a card's own words promise nothing, for a dish with unknown contents.
import ../desk
import ../rules/phrases
import ../rules/review { Review }

pub view WordsToConfirm(review: Review) {
  words = review.words_to_confirm else return

  <div class="prompt words" data-status="unconfirmed_words">
    <p>
      "With unknown contents, a card mustn't promise anything, and this page can't read every "
      "wording. Check {phrases.words_text(words)}. If a diner could take any of that for a promise, "
      "change the card first."
    </p>
    <button class="small" on.click={desk.make(:confirm_words(review))}>
      "These words promise nothing"
    </button>
  </div>
}
