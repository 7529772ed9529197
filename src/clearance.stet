// The clearance height, and whether the tool is above or below it.
import ./block { Units }
import ./machine { Machine }
import ./number { Amount, Exact, Number }

// The lowest Z, in work coordinates, at which the tool clears everything on the table. It has its
// own units, so that 0.2 inches can't be taken for 0.2 millimeters.
pub data Clearance {
  height: Amount,
  units: Units,
  whole_units: Bool = false,  // the controller is known to read Z5 as Z5.0, and not as 5 steps
}

pub Clearance is Shown {
  fn text(self) -> Text { "{@height.text().without_trailing_zeros()}{@units.symbol}" }
}

pub Clearance is FromText {
  misfit = "must be a height with its units, such as 5mm or 0.2in"

  fn read(text: Str) -> Clearance? {
    units = try Units.all.first_where(each => text.ends_with(each.symbol))
    Clearance { height: (try Number.parse(text.trim_suffix(units.symbol))).value, units }
  }
}

// Whether the tool is known to be at or above the clearance height, in each way that the controller
// might read a number with no point: as whole units, or as steps.
pub spec fn is_raised(state: Machine, clearance: Clearance) -> Bool {
  z = state.position.z else return false
  units = state.units else return false
  needed = clearance.height.units * unit_in_nanometers(clearance.units)
  z.value.units * unit_in_nanometers(units) >= needed
    and (z.has_point
      or clearance.whole_units
      or z.value.units * step_in_nanometers(units) >= needed)
}

// Whether the tool is known to be below the clearance height, on each of those readings. With no
// point, a Z may be neither raised nor lowered.
pub spec fn is_lowered(state: Machine, clearance: Clearance) -> Bool {
  z = state.position.z else return false
  units = state.units else return false
  needed = clearance.height.units * unit_in_nanometers(clearance.units)
  z.value.units * unit_in_nanometers(units) < needed
    and (z.has_point or clearance.whole_units or z.value.units * step_in_nanometers(units) < needed)
}

// The height has a point, and is the first whole step at or above the clearance height.
pub spec fn is_rounded_up(height: Number, units: Units, clearance: Clearance) -> Bool {
  needed = clearance.height.units * unit_in_nanometers(clearance.units)
  reached = height.value.units * unit_in_nanometers(units)
  step = 1_000_000_000 * step_in_nanometers(units)
  height.has_point and reached % step == 0 and needed <= reached < needed + step
}

spec fn unit_in_nanometers(units: Units) -> Int {
  if units == :inches { 25_400_000 } else { 1_000_000 }
}

spec fn step_in_nanometers(units: Units) -> Int {
  if units == :inches { 2540 } else { 1000 }
}

// An inch is exactly 254 tenths of a millimeter, so comparing in these never rounds.
fn in_common_units(length: Amount, units: Units) -> i128 {
  i128(length.units) * if units == :inches { 254 } else { 10 }
}

// Where the tool is, compared with the clearance height.
pub type Level =
  | raised               // at or above it
  | lowered(z: Number)   // below it
  | in_doubt(z: Number)  // on either side, depending on how a Z with no point is read
  | unknown

pub fn Clearance.level_of(self, state: Machine) -> Level {
  claim (result == :raised) == is_raised(state, self)
  claim (result is :lowered(_)) == is_lowered(state, self)

  z = state.position.z else return :unknown
  units = state.units else return :unknown
  height = in_common_units(z.value, units)
  needed = in_common_units(@height, @units)
  is_clear = height >= needed
  is_clear_as_steps = height >= needed * units.steps
  may_be_steps = not z.has_point and not @whole_units
  if may_be_steps and is_clear != is_clear_as_steps { return :in_doubt(z) }
  if is_clear { :raised } else { :lowered(z) }
}

pub fn Clearance.is_met_by(self, state: Machine) -> Bool {
  claim result == is_raised(state, self)

  @level_of(state) == :raised
}

// The Z to write for the clearance height. Returns none if it has too many digits in these units.
pub fn Clearance.height_in(self, units: Units) -> Number? {
  claim if result is some(height) { is_rounded_up(height, units, self) }

  step = units.step()
  needed = in_common_units(@height, @units)
  common_step = in_common_units(step, units)

  // Division rounds toward zero, which is already upward for a height below it.
  steps = needed / common_step + if needed % common_step > 0 { 1 } else { 0 }
  Number { value: try Amount.of(Exact.units(try Int.of(steps * step.units))), has_point: true }
}
