// Each unit sells for 1.00 in the end, and takes 0.10 to sort and 0.015 to haul.
fn cable() -> Outcome {
  copper = Part { weight: 300, worth: Worth { revenue: 3, expense: 0.05 } }
  aluminum = Part { weight: 200, worth: Worth { revenue: 0.5, expense: 0 } }
  Outcome { input: 1000, expense: 100, parts: [copper, aluminum] }
}

fn Outcome.ceiling(self, margin: Margin, as_is: Worth? = none) -> Ceiling {
  @worth().ceiling(:sorted, margin).or_lower(as_is?.ceiling(:as_is, margin))
}

test "the margin is a share of the revenue, and expenses come out of the rest" {
  expect cable().worth() == Worth { revenue: 1, expense: 0.115 }
  expect cable().ceiling(0).price == 0.885
  expect cable().ceiling(20).price == 0.685
}

test "there's no price when a free load would miss the margin" {
  expect cable().ceiling(88.5).price == 0
  expect cable().ceiling(each(88.51, 100)).price is none
}

test "rounding never eats the margin" {
  part = Part { weight: 2, worth: Worth { revenue: 1, expense: 0 } }
  outcome = Outcome { input: 3, expense: 1, parts: [part] }
  expect outcome.worth() == Worth { revenue: 0.6666, expense: 0.3334 }
  expect outcome.ceiling(10).price == 0.2665
}

test "a grade that's usually sold as it is gets the lower of its two prices" {
  expect cable().ceiling(20, Worth { revenue: 0.5, expense: 0 }).price == 0.4
  expect cable().ceiling(20, Worth { revenue: 2, expense: 0 }).price == 0.685
  expect cable().ceiling(20, Worth { revenue: 0, expense: 1 }).price is none
}
