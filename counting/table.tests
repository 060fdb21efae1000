type Gap = Int where 1 <= it <= 14
type Repeats = Int where 1 <= it <= 150

// Many repeats take the coefficients past several limbs, in both directions.
type Pass = multiply(Gap, Repeats) | divide(Gap, Repeats)
type Passes = List<Pass> where it.size <= 6

test "a table agrees with a list of big integers" (passes: Passes) {
  var table = Table.one(12)
  var model = List.filled_by(13, power => Integer.from_int(if power == 0 { 1 } else { 0 }))
  for pass in passes {
    match pass {
      :multiply(gap, repeats) => for _ in 0..repeats {
        table.multiply(gap)
        for power in reverse gap..13 { model[power] = model[power].sub(model[power - gap]) }
      }
      :divide(gap, repeats) => for _ in 0..repeats {
        table.divide(gap)
        for power in gap..13 { model[power] = model[power].add(model[power - gap]) }
      }
    }

    expect List.filled_by(13, power => table.at(power)) == model
  }
}

test "binomial coefficients outgrow two limbs, with either sign" {
  var table = Table.one(100)
  for _ in 0..200 { table.multiply(1) }
  expect "{table.at(100)}" == "90548514656103281165404177077484163874504589675413336841320"
  expect "{table.at(99)}" == "-89651994709013149668717007007410063242083752153874590932000"
}

test "the partitions of 1000" {
  var table = Table.one(1000)
  for gap in 1..=1000 { table.divide(gap) }
  expect "{table.at(1000)}" == "24061467864032622473692149727991"
  expect table.at(-1).is_zero()
}
