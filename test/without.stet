// Leaves splits out at sizes that are too large for the model.
import random
import tasks
import ../counting/integers
import ../splits { Part, Refusal, Splits }
import ../support/checks { demand }
import ../support/limits { at_most }

// README.md's three-line invoices.
fn invoices() -> Splits {
  goods = Part { min: 1_00, max: 150_00 }
  Splits(250_00, [Part { min: 50_00, max: 200_00, step: 25_00 }, goods, goods])
}

fn check_a_thousand_invoices() {
  all = invoices()
  used: List<List<Int>> = List.filled_by(1_000, at => [5_000, 5_000 + at, 15_000 - at])
  (rest, drawn) = tasks.isolated(limits: tasks.Limits { cpu: :total(1s) }, () => {
    fewer = all.without(used)
    var rng = random.new(1)
    (fewer, List.filled_by(1_000, _ => fewer.draw(() => rng.next())))
  })

  demand("{all.count}" == "71507" and "{rest.count}" == "70507", "the counts")
  first = rest.distribution(0, to: 7_500).map(line => "{line.value}: {line.ways}")
  demand(first == ["5000: 9001", "7500: 12501"], "the first part")
  demand(not drawn.any(split => used.has(split)), "a draw")
}

// This would take minutes if each call copied the splits that were left out before it.
fn check_every_invoice_once() {
  drawn = tasks.isolated(limits: tasks.Limits { cpu: :total(40s) }, () => {
    var rest = invoices(), rng = random.new(2), splits = List<List<Int>>()
    loop {
      split = rest.draw(() => rng.next())
      splits.push(split)
      rest = rest.without([split]) catch Refusal.none_left { break }
    }

    splits
  })

  demand(drawn.size == 71_507 and Set.of(drawn).size == 71_507, "the invoices")

  last = invoices().without(drawn[1..])
  var rng = random.new(3)
  demand(last.draw_from(rng.bytes(last.enough_bytes())) == drawn[0], "the last invoice")
}

// Preparing these takes 400 MB and 0.4 s, so the limits leave no room to copy that or redo it.
fn check_a_thousand_dice() {
  all = Splits(3_500, List.filled(1_000, Part { min: 1, max: 6 }))
  rests = tasks.isolated(limits: at_most(5s, megabytes: 50), () => {
    var rng = random.new(4)
    List.filled_by(100, _ => all.without([all.draw(() => rng.next())]))
  })

  demand(rests.all(rest => rest.count == all.count.sub_int(1)), "the counts of dice")
  ways = rests[0].distribution(999).map(line => line.ways)
  demand(integers.sum(ways) == rests[0].count, "the last die")
}

fn main() {
  check_a_thousand_invoices()
  check_every_invoice_once()
  check_a_thousand_dice()
}
