// Finds the exposures that give another fabric the master's fades.
import ./fabric { Fabric, Level, OtherFabric }

// The exposure may be over the other fabric's limit.
pub data Match { exposure: Level, is_unmatched: Bool }

// The match of every total, to look up for one cell after another.
pub type Matches { by_total: List<Match> }
  claim @by_total.size == 256

// No limit is above 255, so the master's export gives every larger total the same level.
pub fn Matches.of(self, total: Size) -> Match { @by_total[min(total, 255)] }

pub fn between(master: Fabric, other: OtherFabric) -> Matches {
  (wanted, offered) = (fades(master), fades(other.fabric.value))
  by_total = List.filled_by(256, total => {
    level = min(total, master.exposure_limit)
    is_known = level < wanted.size
    fade = if is_known { wanted[level] } else { wanted[wanted.size - 1] }
    (exposure, is_reached) = least_reaching(offered, fade * other.depth)
    Match { exposure: Level(exposure), is_unmatched: not (is_known and is_reached) }
  })

  Matches { by_total }
}

// Returns the least exposure whose fade reaches an aim, which is in hundredths. If none does, it
// returns the least with the greatest fade, and false. More exposure can give less fade.
fn least_reaching(offered: [Int], aim: Int) -> (Size, Bool) {
  if offered.find_where(fade => 100 * fade >= aim) is some(exposure) { return (exposure, true) }
  greatest = offered.max() else panic("exposure 0 has a fade")
  (offered.find(greatest) else panic("it's one of them"), false)
}

// Returns the fade at each exposure from 0 to the highest swatch.
fn fades(cloth: Fabric) -> List<Int> {
  highest = cloth.swatches.max_by(swatch => swatch.exposure) else panic("there's a swatch at 0")
  unmarked = lightness(cloth, 0)
  List.filled_by(
    Int(highest.exposure) + 1,
    exposure => lightness(cloth, Level(exposure)) - unmarked,
  )
}

fn lightness(cloth: Fabric, exposure: Level) -> Int {
  shade = cloth.shade(exposure) else panic("there's a swatch at 0, and one at or above this")
  3 * Int(shade.red) + 6 * Int(shade.green) + Int(shade.blue)
}
