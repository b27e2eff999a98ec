// Thresholds that are meant to stay in order.
import ./figure { Figures }

pub data Order { lower: Text, upper: Text, may_meet: Bool }

pub type Standing = in_order | met | crossed

// People are tested against the published figures, so those are what's compared.
pub fn Order.standing(self, figures: Figures) -> Standing {
  lower = figures[@lower].published
  upper = figures[@upper].published
  if upper.is_below(lower) { return :crossed }
  if @may_meet or lower.is_below(upper) { :in_order } else { :met }
}

pub fn broken(orders: [Order], figures: Figures) -> List<Order> {
  claim every order: Order {
    result.has(order) == (orders.has(order) and not order.holds(figures))
  }

  orders.filter(order => order.standing(figures) != :in_order)
}

spec fn Order.holds(self, figures: Figures) -> Bool {
  lower = figures.get(@lower)?.published else return false
  upper = figures.get(@upper)?.published else return false
  if @may_meet {
    upper.value().is_at_least(lower.value())
  } else {
    lower.value().is_below(upper.value())
  }
}
