// The serving line: a list of its dishes, and the one that's open.
import icons { Icon }
import ../desk
import ../focus { Place }
import ../rules/phrases
import ../rules/stations { Station, stations_of }
import ./dish { Dish, Stray }
import ./symbols { StatusIcon }

live stations = stations_of(desk.check, desk.today.records.cards)

live places = @stations.flat_map(station => {
  station.reviews.map(review => Place.dish(review.dish.id))
    + station.strays.map(posted => Place.stray(posted.id))
})

// The chosen place may have gone, as a card does when it's taken down.
live chosen = @places.first_where(place => place == focus.place)
live current = if @chosen is some(place) { place } else { @places.first() }

pub view Line() {
  <div class="line" class.has-choice={@chosen is not none}>
    <nav aria-label="Dishes">
      for station in @stations { <StationList station={station}/> }
    </nav>
    <article id="place" tabindex="-1">
      <button class="ghost back" on.click={focus.leave_place()}>
        <Icon name={icons.arrow_left}/>"All dishes"
      </button>
      if @current is some(:dish(id)) and desk.check.review_of(id) is some(review) {
        <Dish key={id} review={review}/>
      }
      for posted in desk.check.strays key posted.id {
        if @current == :stray(posted.id) { <Stray posted={posted}/> }
      }
    </article>
  </div>
}

view StationList(station: Station) {
  <h2 class="eyebrow">{station.name}</h2>
  <ul>
    for review in station.reviews key review.dish.id {
      <Row
        place={:dish(review.dish.id)}
        name={review.dish.name}
        remark={phrases.status_text(review)}
        status={review.status().name}
      >
        <StatusIcon status={review.status()}/>
      </Row>
    }
    for posted in station.strays key posted.id {
      <Row
        place={:stray(posted.id)}
        name={posted.card.title}
        remark="Card has no dish"
        status="stray"
      >
        <Icon name={icons.unlink}/>
      </Row>
    }
  </ul>
}

view Row(place: Place, name: Str, remark: Str, status: Str, children: view()) {
  <li>
    <button
      class="plain place"
      data-status={status}
      aria-current={if @current == place { "true" } else { "false" }}
      on.click={focus.show_place(place)}
    >
      children()
      <b>{name}</b>
      <small>{remark}</small>
    </button>
  </li>
}
