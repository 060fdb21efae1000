// A program that uses the package to make some test data.
import random
import ../splits { Options, Part, Splits }

fn dollars(cents: Int) -> Text { "${(cents / 100).with_commas()}.{(cents % 100).zero_pad(2)}" }

// Each line of an invoice has its own bounds and step, in cents.
fn invoices(edit rng: random.Rng) {
  labor = Part { min: 500_00, max: 9_000_00, step: 25_00 }
  materials = Part { min: 1_00, max: 8_000_00 }
  shipping = Part { min: 4_99, max: 49_99, step: 5_00 }
  invoice = Splits(12_345_67, [labor, materials, materials, shipping])

  Console.print("{invoice.count} invoices come to {dollars(invoice.total)}. Here are three:")
  for _ in 0..3 {
    lines = invoice.draw(() => rng.next())
    Console.print("  {lines.map(dollars).join(" + ")}")
  }
}

// The order of the payments doesn't matter, and nor does their number.
fn payments(edit rng: random.Rng) {
  payment = Part { min: 50_00, max: 400_00, step: 10_00 }
  options = Options { is_interchangeable: true, is_distinct: true }
  plan = Splits.any_number(1_000_00, payment, options)

  Console.print("{plan.count} sets of different payments come to {dollars(plan.total)}, such as")
  Console.print("  {plan.draw(() => rng.next()).map(dollars).join(" + ")}")
  for share in plan.lengths() { Console.print("  {share.ways} have {share.value} payments") }
}

fn dice() {
  throws = Splits(10, List.filled(3, Part { min: 1, max: 6 }))
  Console.print("When three dice make 10, the first shows")
  for share in throws.distribution(0) {
    Console.print("  {share.value} in {share.ways} of {throws.count} throws")
  }
}

fn main() {
  var rng = random.new(2027)
  invoices(edit rng)
  payments(edit rng)
  dice()

  boxes = [Part { min: 0, max: 60, step: 6 }, Part { min: 0, max: 60, step: 10 }]
  _ = Splits(14, boxes) catch refusal {
    Console.print("14 eggs in boxes of 6 and 10? {refusal}")
    return
  }
}
