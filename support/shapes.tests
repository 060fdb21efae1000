// The kinds of parts that tests generate.

import ../splits { Part }

// Parts that are small enough for the model, and close enough to overlap.
pub type Low = Int where -3 <= it <= 4
pub type Width = Int where 0 <= it <= 7
pub type Step = Int where 1 <= it <= 4
pub data Shape { low: Low, width: Width, step: Step }
pub type Shapes = List<Shape> where it.size <= 4

pub fn Shape.part(self) -> Part { Part { min: @low, max: @low + @width, step: @step } }

// A number of parts that's small enough for the model.
pub type Length = Int where 0 <= it <= 4

// A part with up to three values, anywhere among the Ints.
pub type Gaps = Int where 0 <= it <= 2
pub type AnyStep = Int where it >= 1
pub data FarShape { low: Int, step: AnyStep, gaps: Gaps }
pub type FarShapes = List<FarShape> where 1 <= it.size <= 3

pub fn FarShape.part(self) -> Part {
  Part { min: @low, max: Int(min(@low + i128(@step) * @gaps, Int.max_value())), step: @step }
}
