// Thresholds that are meant to stay in order.
import ./figure { Figures }

pub data Order { lower: Text, upper: Text, may_meet: Bool }

// Returns one order for each pair that `written` puts in order, directly or through others. The
// written pairs come first. `a < b` and `b <= c` give `a < c` too.
pub fn with_implied(written: [Order]) -> List<Order> {
  links = written.group_by(link => link.lower)
  var by_pair = Map<(Text, Text), Order>(), pending = Deque.of(copy written)
  while pending.pop_front() is some(order) {
    pair = (order.lower, order.upper)
    if by_pair.get(pair) is some(known) and (order.may_meet or not known.may_meet) { continue }
    by_pair[pair] = order
    for link in links.get(order.upper) else [] {
      pending.push_back(Order {
        ..order,
        upper: link.upper,
        may_meet: order.may_meet and link.may_meet,
      })
    }
  }

  // A circle of orders leads from a threshold back to itself, which isn't worth a line.
  by_pair.values().filter(order => order.lower != order.upper or written.has(order))
}

pub type Standing = not_compared | in_order | met | crossed

// People are tested against the published figures, so those are what's compared.
pub fn Order.standing(self, figures: Figures) -> Standing {
  lower = figures.get(@lower)?.published else return :not_compared
  upper = figures.get(@upper)?.published else return :not_compared
  if upper.is_below(lower) { return :crossed }
  if @may_meet or lower.is_below(upper) { :in_order } else { :met }
}

pub fn broken(orders: [Order], figures: Figures) -> List<Order> {
  claim every order: Order {
    result.has(order) == (orders.has(order) and not order.holds(figures))
  }

  orders.filter(order => order.standing(figures) is :met | :crossed)
}

// An order asks nothing of a threshold that isn't in force.
spec fn Order.holds(self, figures: Figures) -> Bool {
  lower = figures.get(@lower)?.published else return true
  upper = figures.get(@upper)?.published else return true
  if @may_meet {
    upper.value().is_at_least(lower.value())
  } else {
    lower.value().is_below(upper.value())
  }
}
