// How far a report has been printed, with all that's needed to print the rest of it.
import ./checksum { Checksum }
import ./point { Point, origin }
import ./totals { Damage, Verdict }

pub data Progress {
  position: Point = origin,             // The lines for all that's before this have been printed.
  damage: Damage = Damage {},           // What the stretches before the position come to.
  checksum: Checksum = Checksum.new(),  // It's only kept up if the report has bytes.
  status: Status = :unfinished,
}

// A report has ended once its end line has been printed.
pub type Status = unfinished | ended(Verdict)

pub fn Progress.has_ended(self) -> Bool { @status is :ended(_) }

// A hidden stretch is a difference too.
pub fn Progress.has_differences(self) -> Bool { @damage.stretches > 0 }
