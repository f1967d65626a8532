// A chain of ingredients, from where a concern came in to the dish that it reached.
import ../focus
import ../rules/explain { Step, steps_of }
import ../rules/kitchen { Chain, Kitchen }

// With `is_linked`, each step is a button that opens its map.
pub view Steps(kitchen: Kitchen, chain: Chain, is_linked: Bool = false) {
  <ol class="chain" aria-label="Chain of ingredients">
    for at, step in steps_of(kitchen, chain) key at {
      <li>
        if is_linked {
          <button class="plain step" on.click={focus.follow(step.id)}><Name step={step}/></button>
        } else {
          <span class="step"><Name step={step}/></span>
        }
        if step.link is some(link) {
          <span class="arrow" class.departure={link.is_departure}>{step.remark}</span>
        }
      </li>
    }
  </ol>
}

view Name(step: Step) {
  <b>{step.name}</b>
  if not step.detail.is_empty() { <small>{step.detail}</small> }
}
