// How the whole line stands, and what's behind it.
import icons { Icon }
import ../desk
import ../focus
import ../rules/causes { causes_of }
import ../rules/phrases
import ./symbols { ConcernIcon }

pub view Summary() {
  live undecided = desk.check.undecided().size
  live waiting = desk.check.to_print().size
  live headline = phrases.headline(desk.check)

  <header class="masthead">
    <hgroup>
      <h1>{@headline.text}</h1>
      if @headline.others > 0 {
        <p class="badge warning others">
          {@headline.others.with_noun("other open problem", "other open problems")}
        </p>
      }
      if @undecided > 0 and @waiting > 0 {
        <p>
          "That leaves out {@waiting.with_noun("dish", "dishes")} whose new card has yet to go up."
        </p>
      } else {
        <p>"Each posted card is checked against every batch behind its dish."</p>
      }
    </hgroup>
    if @undecided == 0 and @waiting > 0 {
      <button class="primary" on.click={focus.show(:print)}>
        <Icon name={icons.printer}/>"See the new cards"
      </button>
    }
    <Causes most={4}/>
  </header>
}

pub view Causes(most: Size) {
  live causes = causes_of(desk.check)

  if not @causes.is_empty() {
    <div class="causes" role="group" aria-label="Behind the wrong cards">
      for cause in @causes[..min(most, @causes.size)] {
        <button
          class="plain cause"
          data-tip="Follow it through the kitchen"
          on.click={focus.follow(cause.id)}
        >
          <ConcernIcon concern={cause.concerns[0]}/>
          <b>{desk.check.kitchen.name_of(cause.id)}</b>
          <small>
            "{phrases.concerns_text(cause.concerns)} in {cause.dishes.size.with_noun("dish", "dishes")}"
          </small>
        </button>
      }
      if @causes.size > most {
        <small class="muted">"and {@causes.size - most} more"</small>
      }
    </div>
  }
}

pub view NothingYet() {
  <div class="empty">
    <Icon name={icons.soup}/>
    <h1>"There's nothing to check yet"</h1>
    <p>"Load the posted cards, the kitchen's batches, the recipes and the ingredients' labels."</p>
    <button class="primary" on.click={focus.show(:sheets)}>"Go to the sheets"</button>
  </div>
}
