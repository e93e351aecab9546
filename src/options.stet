// What the user chose for the whole run.
import ./angles { Acute }
import ./declinations { Declination }

pub const default_tolerance: Acute = 5

pub data Options {
  tolerance: Acute = default_tolerance,  // how far a lineation may leave its plane
  right_hand: Bool = false,              // whether the notes follow the right-hand rule
  declination: Declination? = none,      // none if bearings stay as the compass gave them
}
