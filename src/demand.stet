// What waiting changes ask of the update that draws them.
import ./change { Change, harder }
import ./merge { Need }
import ./waveform { Wear }

// The worst that any of the tiles brings: the hardest change, the most wear, and the number of the
// request that has waited longest.
pub data Demand { change: Change, wear: Wear, first_request: Int }

pub Demand is Need {
  fn join(self, other: Demand) -> Demand {
    Demand {
      change: harder(@change, other.change),
      wear: @wear.worst(other.wear),
      first_request: min(@first_request, other.first_request),
    }
  }

  spec fn place_in_line(self) -> Int { @first_request }
}
