// The two kinds of symmetry.

import ./finite { Turns }
import ./frame { Frame }
import ./gear { Gear }
import ./round

pub type Kind = finite(Listed) | round(round.Axis)

// All of a finite symmetry's rotations, and what's worked out from them once. Own turns need the
// `frame`, and averages use the `gear` if there is one.
pub type Listed { pub readonly turns: Turns, pub readonly frame: Frame, pub readonly gear: Gear? }

pub fn Listed.of(take turns: Turns) -> Listed {
  Listed { frame: Frame.of(turns), gear: Gear.of(turns), turns }
}

pub fn Kind.gear(self) -> read Gear? {
  match self {
    :finite(listed) => listed.gear
    :round(_) => none
  }
}
