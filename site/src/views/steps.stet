// A chain of ingredients, from where a concern came in to the dish that it reached.
import ../rules/explain { steps_of }
import ../rules/kitchen { Chain, Kitchen }

pub view Steps(kitchen: Kitchen, chain: Chain) {
  <ol class="chain" aria-label="Chain of ingredients">
    for at, step in steps_of(kitchen, chain) key at {
      <li>
        <span class="step">
          <b>{step.name}</b>
          if not step.detail.is_empty() { <small>{step.detail}</small> }
        </span>
        if step.link is some(link) {
          <span class="arrow" class.departure={link.is_departure}>{step.remark}</span>
        }
      </li>
    }
  </ol>
}
