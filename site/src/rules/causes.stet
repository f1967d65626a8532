// The few ingredients that are behind the many wrong cards.
import ./concerns { Concern, in_order }
import ./day { Check }
import ./kitchen { Id }

// `concerns` are those that it brings and that a card denies.
pub data Cause { key id: Id, concerns: List<Concern> = [], dishes: List<Text> = [] }

// The causes of the warnings that nobody has dealt with, beginning with the one in the most dishes.
pub fn causes_of(check: Check) -> List<Cause> {
  var causes = Map<Id, Cause>()
  for review in check.reviews.filter(review => review.status() == :wrong) {
    for warning in review.warnings {
      for chain in warning.chains {
        edit cause = causes.get_or_insert(chain.source(), Cause { id: chain.source() })
        cause.concerns = in_order(cause.concerns + [warning.concern])
        if not cause.dishes.has(review.dish.id) { cause.dishes.push(review.dish.id) }
      }
    }
  }

  causes.values().sorted_by(cause => -cause.dishes.size)
}
