// Finds the exposures that give another fabric the master's fades.
import ./fabric { Fabric, Level, OtherFabric }

// The exposure may be over the other fabric's limit.
pub data Match { exposure: Level, is_unmatched: Bool }

// The match of every total, to look up for one cell after another.
pub type Matches { by_total: List<Match> }
  claim @by_total.size == 256

// No limit is above 255, so the master's export gives every larger total the same level.
pub fn Matches.of(self, total: Size) -> Match { @by_total[min(total, 255)] }

pub fn between(master: Fabric, other: OtherFabric) -> Matches {
  // **Matching.** Every total has the match that the rule gives it.
  claim every total: Size { is_match(result.of(total), master, other, total) }

  // Cloth that wasn't painted is never marked or flagged.
  claim result.of(0) == Match { exposure: 0, is_unmatched: false }

  // No match is an exposure whose shade would be a guess, even once it's capped at the limit.
  claim every total: Size {
    every level in 0..=result.of(total).exposure {
      not other.fabric.value.is_beyond_swatches(level)
    }
  }

  (wanted, offered) = (fades(master), fades(other.fabric.value))
  by_total = List.filled_by(256, total => {
    level = min(total, master.exposure_limit)
    is_known = level < wanted.size
    fade = if is_known { wanted[level] } else { wanted[wanted.size - 1] }
    (exposure, is_reached) = least_reaching(offered, fade * other.depth)
    Match { exposure: Level(exposure), is_unmatched: not (is_known and is_reached) }
  })

  Matches { by_total }
}

// Returns the least exposure whose fade reaches an aim, which is in hundredths. If none does, it
// returns the least with the greatest fade, and false. More exposure can give less fade.
fn least_reaching(offered: [Int], aim: Int) -> (Size, Bool) {
  claim result.0 < offered.size
  claim if result.1 {
    100 * offered[result.0] >= aim and every less in 0..result.0 { 100 * offered[less] < aim }
  } else {
    (every fade in offered { 100 * fade < aim and fade <= offered[result.0] })
      and every less in 0..result.0 { offered[less] < offered[result.0] }
  }

  if offered.find_where(fade => 100 * fade >= aim) is some(exposure) { return (exposure, true) }
  greatest = offered.max() else panic("exposure 0 has a fade")
  (offered.find(greatest) else panic("it's one of them"), false)
}

// Returns the fade at each exposure from 0 to the highest swatch.
fn fades(fabric: Fabric) -> List<Int> {
  claim result.size == highest_swatch(fabric) + 1 and fabric.has_unmarked_swatch()
  claim every exposure, fade in result { fade == fade_at(fabric, exposure) }

  highest = fabric.swatches.max_by(swatch => swatch.exposure) else panic("there's a swatch at 0")
  unmarked = lightness(fabric, 0)
  List.filled_by(
    Int(highest.exposure) + 1,
    exposure => lightness(fabric, Level(exposure)) - unmarked,
  )
}

fn lightness(fabric: Fabric, exposure: Level) -> Int {
  shade = fabric.shade(exposure) else panic("there's a swatch at 0, and one at or above this")
  3 * Int(shade.red) + 6 * Int(shade.green) + Int(shade.blue)
}

pub spec fn is_match(found: Match, master: Fabric, other: OtherFabric, total: Int) -> Bool {
  fabric = other.fabric.value
  level = min(total, master.exposure_limit)
  is_unknown = master.is_beyond_swatches(level)
  aim = fade_at(master, if is_unknown { highest_swatch(master) } else { level }) * other.depth
  if any exposure in 0..=highest_swatch(fabric) { 100 * fade_at(fabric, exposure) >= aim } {
    is_least_reaching(fabric, found.exposure, aim) and found.is_unmatched == is_unknown
  } else {
    is_least_palest(fabric, found.exposure) and found.is_unmatched
  }
}

// The aim is in hundredths.
pub spec fn is_least_reaching(fabric: Fabric, exposure: Int, aim: Int) -> Bool {
  exposure <= highest_swatch(fabric)
    and 100 * fade_at(fabric, exposure) >= aim
    and every less in 0..exposure { 100 * fade_at(fabric, less) < aim }
}

spec fn is_least_palest(fabric: Fabric, exposure: Int) -> Bool {
  exposure <= highest_swatch(fabric)
    and (every tried in 0..=highest_swatch(fabric) {
      fade_at(fabric, tried) <= fade_at(fabric, exposure)
    })
    and every less in 0..exposure { fade_at(fabric, less) < fade_at(fabric, exposure) }
}

spec fn highest_swatch(fabric: Fabric) -> Int {
  fabric.swatches.map(swatch => Int(swatch.exposure)).max() else 0
}

// It's 0 for an exposure whose shade is unknown, which no claim asks about.
pub spec fn fade_at(fabric: Fabric, exposure: Int) -> Int {
  level = Level.of(exposure) else return 0
  marked = fabric.shade(level) else return 0
  unmarked = fabric.shade(0) else return 0
  3 * (marked.red - unmarked.red)
    + 6 * (marked.green - unmarked.green)
    + marked.blue
    - unmarked.blue
}
