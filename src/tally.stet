// How much the supplier has said in all of a negotiation's rounds. The history keeps it all in
// memory, so it's limited.
import ./history { PositionJson }

pub const max_positions = 20_000
pub const max_wording_bytes = 10_000_000

pub type PositionCount = Int where 0 <= it <= max_positions
pub type WordingBytes = Int where 0 <= it <= max_wording_bytes

pub data Tally { positions: PositionCount = 0, wording_bytes: WordingBytes = 0 }

// Returns none if the positions would pass a limit. Wording counts even if it's a rung's.
pub fn Tally.plus(self, positions: [PositionJson]) -> Tally? {
  claim if positions.is_empty() { result == self }  // So answers alone are always taken.

  bytes = positions.sum(position => position.wording?.size else 0)
  Tally {
    positions: try PositionCount.of(@positions + positions.size),
    wording_bytes: try WordingBytes.of(@wording_bytes + bytes),
  }
}
