// A sample, with how fast each cause is moving the formula's answer there.
import ../../value/floats { largest_size }
import ./paces { Paces }
import ./sample { Sample }

pub data Reading { sample: Sample, paces: Paces }

pub fn Reading.is_usable(self) -> Bool {
  @sample.answer().has_value()
    and @paces.noise.is_finite()
    and @paces.by_cause.all(pace => pace.is_finite())
}

// Returns the most that a cause would do between the frame's instant and here, at its present pace.
pub fn Reading.size(self) -> F64 { largest_size(@paces.by_cause) * @sample.distance }

pub fn Reading.noise(self) -> F64 { @paces.noise * @sample.distance }

// A reading is clear if it has three digits, which is enough to see whether it's growing.
const clear_ratio = 1000.0

pub fn Reading.is_clear(self) -> Bool { @size() > clear_ratio * @noise() }
