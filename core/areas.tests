const areas = Areas { asymmetric_smoothing: 100.0, rolling_minimum: 80.0, convex_hull: 105.0 }

expect Method.all.map(method => areas.under(method)) == [100.0, 80.0, 105.0]
expect areas.spread() == 25.0

test "a difference of exactly the margin isn't uncertain" {
  expect not areas.is_uncertain(each(Method.all), :area(25.0))
  expect areas.is_uncertain(each(Method.all), :area(24.999))
}

test "a fraction is of the chosen method's area" {
  expect not areas.is_uncertain(:asymmetric_smoothing, :fraction(0.25))
  expect areas.is_uncertain(:rolling_minimum, :fraction(0.25))
}

test "methods that agree are never uncertain, even on a negative area with no margin" {
  area = each(-3.0, 0.0, 3.0)
  same = Areas { asymmetric_smoothing: area, rolling_minimum: area, convex_hull: area }
  expect not same.is_uncertain(:convex_hull, each(Margin.area(0.0), Margin.fraction(0.1)))
}

test "a margin is finite, and not negative" {
  amount = each(-0.1, F64.nan(), F64.infinity())
  expect not Margin.area(amount).is_valid() and not Margin.fraction(amount).is_valid()
  expect Margin.area(0.0).is_valid() and Margin.fraction(2.0).is_valid()
}
