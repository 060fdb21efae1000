type Power = Int where -6 <= it <= 12
type Gap = Int where 1 <= it <= 7
type Shift = Int where 0 <= it <= 200

// A factor is near a power of 2, so that coefficients end up at the edges of their limbs.
data Factor { shift: Shift, offset: i8, is_negative: Bool }

type Step = add(Factor, Power) | scale(Factor, Power) | times_binomial(Sign, Gap) | divide(Gap)
type Steps = List<Step> where it.size <= 12

const last = 20

fn Factor.value(self) -> Integer {
  size = Integer.from_int(1).shl(@shift / 8 * 8).add_int(@offset % 3).abs().add_int(1)
  if @is_negative { size.neg() } else { size }
}

fn add_term(edit terms: Map<Int, Integer>, power: Int, coefficient: Integer) {
  if power > last { return }
  edit sum = terms.get_or_insert(power, Integer.from_int(0))
  sum = sum.add(coefficient)
}

test "a polynomial agrees with a map of big integers" (steps: Steps) {
  var polynomial = Polynomial.one(), model = Map.of_pairs([(0, Integer.from_int(1))])
  for step in steps {
    before = copy model
    match step {
      :add(factor, power) => {
        polynomial = polynomial.plus(Polynomial.one().scaled(factor.value(), power, last))
        add_term(edit model, power, factor.value())
      }
      :scale(factor, shift) => {
        polynomial = polynomial.scaled(factor.value(), shift, last)
        model.clear()
        for power, own in before { add_term(edit model, power + shift, own.mul(factor.value())) }
      }
      :times_binomial(sign, gap) => {
        polynomial = polynomial.times_binomial(sign, gap, last)
        for power, own in before {
          add_term(edit model, power + gap, if sign is :plus { own } else { own.neg() })
        }
      }
      :divide(gap) => {
        polynomial = polynomial.divided(gap, last)
        for power, own in before {
          for later in power + gap..=last by gap { add_term(edit model, later, own) }
        }
      }
    }

    model.retain((_, own) => not own.is_zero())
    expect polynomial.powers == model.keys().sorted().map(power => i128(power))
    expect model.all((power, own) => polynomial.at(power) == own)
  }
}

test "a coefficient at the edge of its limbs can be doubled, negated and tabulated" {
  edge = Integer.from_int(each(1, -1)).shl(each(62, 63, 64, 127, 128)).add_int(each(-1, 0, 1))
  single = Polynomial.one().scaled(edge, 0, last)
  expect single.plus(single).at(0) == edge.mul_int(2)
  expect single.times_binomial(:minus, 1, last).tabulate(3).at(1) == edge.neg()
  expect single.scaled(edge, 0, last).at(0) == edge.mul(edge)
  expect single.divided(1, last).divided(1, last).at(last) == edge.mul_int(last + 1)
}
