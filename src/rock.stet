// What a bed of rock can look like.

// Common rocks repeat all through a cliff, so only their order tells them apart. A marker is laid
// down once at most. The seam is a shell bed, and so are its look-alikes.
pub type Kind = common | marker | shell_bed

pub table Rock | kind: Kind | title: Str {
  sandstone    | :common    | "sandstone"
  siltstone    | :common    | "siltstone"
  mudstone     | :common    | "mudstone"
  shale        | :common    | "shale"
  limestone    | :common    | "limestone"
  marl         | :common    | "marl"
  coal         | :marker    | "coal"
  ash          | :marker    | "white ash"
  ironstone    | :marker    | "ironstone"
  blue_clay    | :marker    | "blue clay"
  jasper       | :marker    | "red jasper"
  salt         | :marker    | "pink salt"
  puddingstone | :marker    | "puddingstone"
  copper_slate | :marker    | "copper slate"
  lava         | :marker    | "lava"
  flint        | :marker    | "flint"
  shell_bed    | :shell_bed | "shell bed"
}

// A vivid bed is a marker or a shell bed. Only those can be landed on, followed or tied.
pub fn Rock.is_vivid(self) -> Bool { @kind is not :common }

pub table Grain | title: Str {
  massive       | "even-grained"
  laminated     | "finely layered"
  rippled       | "rippled"
  cross_bedded  | "cross-bedded"
  burrowed      | "full of burrows"
  gritty        | "gritty"
  ammonites     | "packed with ammonites"
}
