// What's really in a dish, drawn as a kitchen's ticket.
import ../desk
import ../rules/review { Review }

pub view Ticket(review: Review) {
  live pans = desk.today.records.pans()

  <div class="ticket">
    for at, tag in review.served_tags() key at {
      <p class="batch">
        <b>{tag.text()}</b> <span>
          {@pans.first_where(pan => pan.tag() == tag)?.batch.made else ""}
        </span>
      </p>
    }
    <ul>
      for finding in review.findings {
        sources = finding.chains.map(chain => desk.check.kitchen.name_of(chain.source()))
        <li class.denied={review.warns_of(finding.concern)}>
          <b>{finding.concern.label}</b> <span>{sources.join(", ")}</span>
        </li>
      }
    </ul>
    if review.findings.is_empty() {
      <p>"Every ingredient is accounted for, and none has a major allergen."</p>
    }
  </div>
}
