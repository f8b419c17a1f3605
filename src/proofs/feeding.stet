// The terms for claims about feeding. The controller only feeds a cup on a beat that has a throw,
// so no ball goes into a cup that never throws, which is covered.
part of controller

pub spec fn Controller.is_loaded(self, cup: Cup) -> Bool { @cups[Int(cup)].is_loaded }

pub spec fn feeds(orders: [Order]) -> Bool {
  any order in orders { order is :feed(_) }
}

pub spec fn feeds_no_covered_cup(orders: [Order], pattern: Pattern) -> Bool {
  every order in orders {
    if order is :feed(cup) { not never_throws(pattern, cup) }
  }
}
