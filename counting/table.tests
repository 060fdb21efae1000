type Gap = Int where 1 <= it <= 14
type Repeats = Int where 1 <= it <= 150

// Many repeats take the coefficients past several limbs, in both directions.
type Pass = multiply(Gap, Repeats) | divide(Gap, Repeats)
type Passes = List<Pass> where it.size <= 6

test "a table agrees with a list of big integers" (passes: Passes) {
  var table = Table.one(12)
  var model = List.filled_by(13, power => Integer.from_int(if power == 0 { 1 } else { 0 }))
  for pass in passes {
    match pass {
      :multiply(gap, repeats) => for _ in 0..repeats {
        table.multiply(gap)
        for power in reverse gap..13 { model[power] = model[power].sub(model[power - gap]) }
      }
      :divide(gap, repeats) => for _ in 0..repeats {
        table.divide(gap)
        for power in gap..13 { model[power] = model[power].add(model[power - gap]) }
      }
    }

    expect List.filled_by(13, power => table.at(power)) == model
  }
}

test "binomial coefficients outgrow two limbs, with either sign" {
  var table = Table.one(100)
  for _ in 0..200 { table.multiply(1) }
  expect "{table.at(100)}" == "90548514656103281165404177077484163874504589675413336841320"
  expect "{table.at(99)}" == "-89651994709013149668717007007410063242083752153874590932000"
}

test "the partitions of 1000" {
  var table = Table.one(1000)
  for gap in 1..=1000 { table.divide(gap) }
  expect "{table.at(1000)}" == "24061467864032622473692149727991"
  expect table.at(-1).is_zero()
}

// If the check for room missed a coefficient, a pass could wrap it around unnoticed.
test "a table widens for one large coefficient, wherever it is" {
  width = each(1, 2, 3)
  large = each(0..4)

  // Only the top limbs are set. Each `top` is at or near the limit, and `other` can tip it over.
  top = each(Int.max_value(), Int.min_value(), 1 << 62, -(1 << 62) - 1)
  other = each(1, -1, (1 << 62) - 1, -(1 << 62))
  var limbs = List.filled(4 * width, u64(0))
  for power in 0..4 {
    limbs[(power + 1) * width - 1] = u64.wrap(if power == large { top } else { other })
  }

  var table = Table { limbs, width }
  var model = List.filled_by(4, power => table.at(power))
  if each(true, false) {
    table.multiply(1)
    for power in reverse 1..4 { model[power] = model[power].sub(model[power - 1]) }
  } else {
    table.divide(1)
    for power in 1..4 { model[power] = model[power].add(model[power - 1]) }
  }

  expect List.filled_by(4, power => table.at(power)) == model
}

test "a table widens before many modest coefficients are added up" {
  last = each(1, 2, 3, 4, 7, 8, 255, 256)
  value = each(1, -1) * ((1 << each(53..63)) - 1)
  var table = Table { limbs: List.filled(last + 1, u64.wrap(value)), width: 1 }
  table.divide(1)
  expect table.at(last) == Integer.from_int(value).mul_int(last + 1)
}
