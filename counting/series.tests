type Gap = Int where 1 <= it <= 12
type Gaps = List<Gap> where it.size <= 5

const last_power = 90

fn widened(gaps: [Gap]) -> List<i128> { gaps.map(gap => i128(gap)) }

// Multiplies the factors out, with 1 / (1 - x^gap) written as 1 + x^gap + x^(2 gap) + ...
fn multiplied_out(above: [Gap], below: [Gap]) -> List<Int> {
  var product = List.filled_by(last_power + 1, power => if power == 0 { 1 } else { 0 })
  for gap in above {
    product = List.filled_by(product.size, at => product[at] - (product.get(at - gap) else 0))
  }

  for gap in below {
    var sums = List.filled(product.size, 0)
    for from, coefficient in product {
      for to in from..product.size by gap { sums[to] += coefficient }
    }

    product = sums
  }

  product
}

fn coefficients(series: Series) -> List<Int> {
  List.filled_by(last_power + 1, power => series.at(power).to_int() else panic("too large"))
}

test "all three forms give the coefficients of the product" (above: Gaps, below: Gaps) {
  var numerator = Polynomial.one()
  for gap in above {
    numerator = numerator.times_binomial(:minus, gap, last_power)
  }

  var series = Series {
    ..Series.one(last_power, 1),
    above: widened(above),
    below: widened(below),
    form: :halving(numerator),
  }

  expected = multiplied_out(above, below)
  expect coefficients(series) == expected
  if period_of(series.below) is some(period) {
    series.form = :periodic(numerator, Periodic(series.below, period))
    expect coefficients(series) == expected
  }

  series.form = :tabulated(series.tabulate())
  expect coefficients(series) == expected
}

type Batches = List<(Gaps, Gaps)> where it.size <= 3

test "factors can be added in batches" (batches: Batches) {
  // With a high last power the series never becomes a table, and with a low one it soon does.
  var series = Series.one(each(last_power, 1_000_000_000), 1)
  var all_above = List<Gap>(), all_below = List<Gap>()
  for (above, below) in batches {
    series.multiply(widened(above), widened(below))
    all_above.extend(above)
    all_below.extend(below)
  }

  expect coefficients(series) == multiplied_out(all_above, all_below)
}

test "the ways to make change for a million dollars" {
  var series = Series.one(100_000_000, 1)
  series.multiply([], [1, 5, 10, 25, 50])

  // This is the worked example in Concrete Mathematics, section 7.3.
  expected = "66666793333412666685000001"
  expect series.form is :periodic(_, _)
  expect "{series.at(100_000_000)}" == expected
  expect "{by_halving(Polynomial.one(), series.below, 100_000_000, work.unlimited)}" == expected
}

test "gaps with an enormous period need no table" {
  a: i128 = 1_000_003
  b: i128 = 1_000_033
  var series = Series.one(a * b, 1)
  series.multiply([a * 3], [a, b])
  expect series.at(2 * a + 999_999 * b).to_int() == 1
  expect series.at(3 * a + 999_999 * b).is_zero()
}

test "wide gaps with few multiples need no table" {
  var series = Series.one(8_000_000, 1)
  series.multiply([3_000, 3 * 1_000_003, 5_000_000], [1_000, 1_000_003, 1])
  expect series.form is :halving(_)
  expect series.at(4_000_000).to_int() == 9
}
