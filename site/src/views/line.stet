// The serving line: a list of its dishes, and the one that's open.
import icons { Icon }
import ../desk
import ../focus { Place }
import ../rules/phrases
import ../rules/stations { Station }
import ./dish { Dish, Stray }
import ./summary { NothingYet, Summary }
import ./symbols { StatusIcon }

pub view Line() {
  if focus.current is none { <NothingYet/> } else { <Places/> }
}

view Places() {
  task reveal_place {
    restart on focus.chosen

    Window.scroll_into_view("place-top")
  }

  <div class="line" class.has-choice={focus.chosen is not none}>
    <div class="summary"><Summary/></div>
    <nav aria-label="Dishes">
      for station in focus.stations { <StationList station={station}/> }
    </nav>
    <article tabindex="-1">
      <span id="place-top"></span>
      <button class="ghost back" on.click={focus.leave_place()}>
        <Icon name={icons.arrow_left}/>"All dishes"
      </button>
      if focus.current is some(:dish(id)) and desk.check.review_of(id) is some(review) {
        <Dish key={id} review={review}/>
      }
      for posted in desk.check.strays key posted.id {
        if focus.current == :stray(posted.id) { <Stray posted={posted}/> }
      }
    </article>
  </div>
}

view StationList(station: Station) {
  <h2 class="eyebrow">{station.name}</h2>
  <ul>
    for review in station.reviews key review.dish.id {
      <Row
        place={:dish(review.dish.id)}
        name={review.dish.name}
        remark={phrases.row_text(review)}
        status={review.status().name}
      >
        <StatusIcon status={review.status()}/>
      </Row>
    }
    for posted in station.strays key posted.id {
      <Row
        place={:stray(posted.id)}
        name={posted.card.title}
        remark="Card has no dish"
        status="stray"
      >
        <Icon name={icons.unlink}/>
      </Row>
    }
  </ul>
}

view Row(place: Place, name: Str, remark: Str, status: Str, children: view()) {
  <li>
    <button
      class="plain place"
      data-status={status}
      aria-current={if focus.current == place { "true" } else { "false" }}
      on.click={focus.show_place(place)}
    >
      children()
      <b>{name}</b>
      <small>{remark}</small>
    </button>
  </li>
}
