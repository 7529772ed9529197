// How the user wants a job to be cut.
import ./clearance { Clearance }
import ./lift { Lifting }
import ./number { Number }

pub data Settings {
  memory: Size,
  clearance: Clearance,
  spin_up: Number? = none,
  lifting: Lifting? = none,
  cut_after: Set<Int> = Set(),  // the lines of the file that have to end a section
}
