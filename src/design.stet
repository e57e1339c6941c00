// Everything that's in a design's file: the fabrics, the machine, the shapes and the sizes.
import json { Json }
import ./fabric { Fabric, OtherFabric }
import ./garment { Garment, SizeName, Trim }
import ./grid { Grid }
import ./laser { Laser }
import ./matching { Matches }
import ./shape { Shape }
import ./survey { Survey }

pub data Design {
  // This is the master, in whose numbers the shapes' strengths are.
  fabric: Fabric,
  other_fabrics: OtherFabrics = [],
  laser: Laser,
  shapes: List<Shape>,
  sizes: Sizes,
}
  where other_fabrics.is_empty() or fabric.has_unmarked_swatch(),
    "must have a swatch at exposure 0 in fabric, since it has other_fabrics"

pub type OtherFabrics = List<OtherFabric>
  where Set.of(it.map(other => other.fabric.value.name.lower_ascii())).size == it.size,
    "has two fabrics with the same name"

// Some disks ignore case, and there one size's exported file would replace the other's.
pub type Sizes = List<Garment>
  where not it.is_empty(), "must have at least one size",
    Set.of(it.map(jeans => jeans.name.lower_ascii())).size == it.size,
    "has two sizes with the same name"

pub Design is Json {
  is_saved = true
  omits_defaults = true
}

pub fn Design.to_json(self) -> Text { json.pretty(json.encode(self)) + "\n" }

// A trim that's wholly off the cloth was mistyped, and the laser would fire on its real place.
pub type StrayTrim { size: SizeName, trim: Trim }

pub StrayTrim is Shown {
  fn text(self) -> LogLine {
    match @trim {
      :rivet(rivet) => "in {@size}, the rivet at {rivet.center} is off the cloth"
      :label(label) =>
        "in {@size}, the label from {label.corner} to {label.opposite} is off the cloth"
    }
  }
}

// The file is edited by hand too, so a misspelled or repeated name is refused, and so is a stray
// trim. That isn't left to a `where`, whose message couldn't name the trim.
pub fn Design.from_json(bytes: [u8]) -> Design {
  claim if succeeds {
    every jeans in result.sizes {
      every trim in jeans.trims { jeans.has_cloth_under(trim) }
    }
  }

  design = json.decode_strict<Design>(bytes)
  for jeans in design.sizes {
    for trim in jeans.trims {
      if not jeans.has_cloth_under(trim) { fail StrayTrim { size: jeans.name, trim } }
    }
  }

  design
}

// One of a design's fabrics: the master, or the one at this position in `other_fabrics`.
pub type FabricChoice = master | other(Size)

pub spec fn Design.has(self, choice: FabricChoice) -> Bool {
  if choice is :other(index) { index < @other_fabrics.size } else { true }
}

pub fn Design.fabric_of(self, choice: FabricChoice) -> read Fabric {
  match choice {
    :master => @fabric
    :other(index) => @other_fabrics[index].fabric.value
  }
}

pub fn Design.matches(self, choice: FabricChoice) -> Matches? {
  :other(index) = choice else return none
  matching.between(@fabric, @other_fabrics[index])
}

pub fn Design.expose(self, jeans: Garment, choice: FabricChoice) -> Grid {
  grid.expose(jeans, @shapes, @laser.cell_mm).matched(@matches(choice))
}

pub fn Design.survey_size(self, size: Size, choice: FabricChoice) -> Survey {
  // It's of the very grid that an export encodes, with the design's own laser. That's the master's
  // own grid, or the same with another fabric's matches and limit.
  spec master = grid.expose(@sizes[size], @shapes, @laser.cell_mm)
  claim match choice {
    :master => result == survey.of(master, @fabric, @laser)
    :other(index) => {
      other = @other_fabrics[index]
      result
        == survey.of(master.matched(matching.between(@fabric, other)), other.fabric.value, @laser)
    }
  }

  // **No surprise.** If a size isn't flagged, its export caps nothing that was painted.
  spec exported = master.matched(@matches(choice))
  claim if result.over_limit_cells == 0 {
    every row in exported.rows {
      every cell in row {
        if cell is :cloth(exposure, _) { exposure <= @fabric_of(choice).exposure_limit }
      }
    }
  }

  @survey(@expose(@sizes[size], choice), choice)
}

pub fn Design.survey(self, exposed: Grid, choice: FabricChoice) -> Survey {
  survey.of(exposed, @fabric_of(choice), @laser)
}
