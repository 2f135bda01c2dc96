// Makes up a column of beds, with the seam in its middle.
import random { Rng }
import ./column { Column }
import ./rock { Grain, Rock }
import ./units { foot }

// How far the column reaches above and below the seam.
const half_depth = 440 * foot
const marker_spacing = 40 * foot
const shell_bed_thickness = 2 * foot

const common_rocks = Rock.all.filter(rock => rock.kind is :common)
const marker_rocks = Rock.all.filter(rock => rock.kind is :marker)
const common_grains = Grain.all.filter(grain => grain is not :ammonites)

// A vivid bed that's due to settle once the column has reached `level`.
data PlannedBed { level: Int, rock: Rock }

// Returns a column whose seam starts at `seam_level`, and the seam's position in it.
pub fn propose_column(edit rng: Rng, seam_level: Int) -> (Column, Size) {
  var column = Column.new(seam_level - half_depth)
  var formation = Formation.new(edit rng, :marl, column.top)
  for planned in plan_vivid_beds(edit rng, seam_level) {
    settle_common_beds(edit rng, edit column, edit formation, planned.level)
    if planned.rock is :shell_bed {
      column.settle(:shell_bed, :ammonites, shell_bed_thickness)
    } else {
      column.settle(planned.rock, :massive, rng.between(3, 5) * foot)
    }
  }

  settle_common_beds(edit rng, edit column, edit formation, seam_level + half_depth)
  (column, column.bed_at(seam_level) else panic("the seam was planned at this level"))
}

// Spreads the markers above and below the seam. Each side also has a look-alike, midway between two
// markers, which differs from the seam only in its neighbors.
fn plan_vivid_beds(edit rng: Rng, seam_level: Int) -> List<PlannedBed> {
  var rocks = copy marker_rocks
  var plan: List<PlannedBed> = [PlannedBed { level: seam_level, rock: :shell_bed }]
  rng.shuffle(edit rocks)
  for index, rock in rocks {
    side = if index % 2 == 0 { 1 } else { -1 }
    distance = (index / 2 + 1) * marker_spacing + rng.between(-9, 9) * foot
    plan.push(PlannedBed { level: seam_level + side * distance, rock })
  }

  for side in [1, -1] {
    distance = rng.between(2, 3) * marker_spacing + marker_spacing / 2 + rng.between(-3, 3) * foot
    plan.push(PlannedBed { level: seam_level + side * distance, rock: :shell_bed })
  }

  plan.sorted_by(planned => planned.level)
}

// A run of beds that are mostly one rock. From afar it's a broad stripe, which shows the folds.
data Formation { rock: Rock, top: Int }

fn Formation.new(edit rng: Rng, previous: Rock, base: Int) -> Formation {
  Formation {
    rock: common_rock_besides(edit rng, previous),
    top: base + rng.between(30, 60) * foot,
  }
}

// Fills the column exactly to `level`. Neighbors are never the same rock, so each boundary shows.
fn settle_common_beds(edit rng: Rng, edit column: Column, edit formation: Formation, level: Int) {
  while column.top < level {
    if column.top >= formation.top {
      formation = Formation.new(edit rng, formation.rock, column.top)
    }

    is_parting = column.beds.last()?.rock == formation.rock
    rock = if is_parting { common_rock_besides(edit rng, formation.rock) } else { formation.rock }
    feet = if is_parting { rng.between(2, 3) } else { rng.between(4, 10) }
    grain = common_grains[rng.below(common_grains.size)]
    room = level - column.top
    column.settle(rock, grain, if room < (feet + 2) * foot { room } else { feet * foot })
  }
}

fn common_rock_besides(edit rng: Rng, other: Rock) -> Rock {
  rocks = common_rocks.filter(rock => rock != other)
  rocks[rng.below(rocks.size)]
}

test "the seam has two look-alikes, and each marker occurs once" (seed: u32, level: i16) {
  var rng = random.new(seed)
  (column, seam) = propose_column(edit rng, level)
  original = column.beds[seam]
  expect original.base == level and original.rock is :shell_bed
  expect column.beds.count(bed => {
    (bed.rock, bed.grain, bed.thickness()) == (original.rock, original.grain, original.thickness())
  }) == 3

  for rock in marker_rocks { expect column.beds.count(bed => bed.rock == rock) == 1 }
}

test "each bed differs from the one below, and is at least a foot thick" (seed: u32) {
  var rng = random.new(seed)
  beds = propose_column(edit rng, 0).0.beds
  for index in 1..beds.size { expect beds[index].rock != beds[index - 1].rock }
  expect beds.all(bed => bed.thickness() >= foot)
}
