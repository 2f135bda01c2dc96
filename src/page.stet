// The notebook's page.
import extra/tui { Run, Style }
import ./app { App }
import ./palette { ink_mark, rock_color }
import ./sums { heights_from }
import ./units { in_feet, in_miles }
import ./words { offset, spacing, tied_name }

pub type Line = List<Run>

// A tied bed, and its height from another in its group.
data Entry { bed: Size, height: Int }

const how_to_tie =
  "Measure straight up or down from the seam to a marker, or between two markers, to tie them."

pub fn page_lines(app: App) -> List<Line> {
  var lines: List<Line> = [heading("your column")]
  for entry in uppermost_first(app.column()) {
    is_seam = entry.bed == app.game.cliff().seam
    height = if is_seam { "" } else { "{offset(entry.height).pad_start(12)} the seam" }
    lines.push(bed_line(app, entry.bed, height))
  }

  for index, group in loose_groups(app) {
    lines.push([])
    if index == 0 { lines.push(heading("not yet tied to the seam")) }
    for at, entry in group {
      if at > 0 {
        lines.push(plain("      {in_feet(group[at - 1].height - entry.height)} apart"))
      }

      lines.push(bed_line(app, entry.bed, ""))
    }
  }

  if app.phase is :reviewing(_) {
    lines.append(chain_lines(app))
  } else if app.notebook.ties().is_empty() {
    lines.append([[], plain(how_to_tie)])
  }

  lines
}

fn chain_lines(app: App) -> List<Line> {
  cliff = app.game.cliff()
  last = app.chain.last() else return []
  var lines: List<Line> = [[], heading("a chain to the meadow, drawn as ║ on the cliff")]
  for index, link in app.chain {
    place = "{in_miles(link.from.x)} east, {in_feet(link.from.y)} up"
    lines.push(plain("Tie {index + 1}, at {place}: {spacing(cliff, link.tie)}."))
  }

  (name, height) = (tied_name(cliff, last.tie.to), app.chain.sum(link => link.tie.rise))
  lines + [plain("So the {name} that's bare by the meadow is {offset(height)} the seam.")]
}

fn uppermost_first(heights: Map<Size, Int>) -> List<Entry> {
  heights.map((bed, height) => Entry { bed, height }).sorted_by(entry => -entry.height)
}

// Returns the groups of markers that are tied only to each other. They go by name, since their
// order in the cliff is something that she hasn't found out.
fn loose_groups(app: App) -> List<List<Entry>> {
  ties = app.notebook.ties()
  var groups = List<List<Entry>>(), listed = Set.of(app.column().keys())
  for tie in ties {
    if listed.has(tie.from) { continue }
    heights = heights_from(ties, tie.from)
    listed.extend(heights.keys())
    groups.push(uppermost_first(heights))
  }

  groups.sorted_by(group => Text(tied_name(app.game.cliff(), group[0].bed)))
}

fn heading(text: Str) -> Line { [Run { text, style: Style { bold: true } }] }

fn plain(text: Str) -> Line { [Run { text }] }

// The bed's letter stands on its color, so that a dark one shows in a dark window too.
fn bed_line(app: App, bed: Size, height: Str) -> Line {
  cliff = app.game.cliff()
  rock = cliff.bed(bed).rock
  color = rock_color(rock)
  style = match app.medium {
    :paint => Style { color: color.contrasting(80).color(), background: color.color() }
    :ink => Style { bold: true }
  }

  [
    Run { text: " {ink_mark(rock)} ", style },
    Run { text: " {tied_name(cliff, bed).pad_end(12)} {height}" },
  ]
}
