import ./app { App }
import ./palette { Medium }
import ./players { Player, on_cliff, win_on_cliff_2 }
import ./samples { at_feet }
import ./units { in_miles }

// Makes each of the chain's ties in a new game, and digs where her column then puts the seam.
fn expect_chain_wins(seed: u32) {
  var app = App.new(seed)
  cliff = copy app.game.cliff()
  var bed = cliff.seam
  for link in find_chain(app.game.puzzle) {
    expect app.sight(link.from) == :rock(bed)
    for end in [link.from, link.to] {
      app.cursor = end
      app.measure()
    }

    expect app.notebook.ties().last() == link.tie
    bed = link.tie.to
  }

  expect cliff.bed(bed).rock.kind is :marker
  for x in cliff.meadow.low..cliff.meadow.high by 120 {
    app.cursor = Point { x, y: cliff_height - 1 }
    app.land(:down)
    while app.notices.showing() is none and app.sight(app.cursor) != :rock(bed) { app.land(:down) }

    // She takes care to measure from the bed's middle.
    is_whole = [-16, 16].all(up => app.sight(Point { x, y: app.cursor.y + up }) == :rock(bed))
    if is_whole { break }
  }

  app.cursor.y -= (app.tie_to_seam(app.cursor) else panic("the marker is bare by the meadow")).rise
  app.dig()
  expect app.game.is_won
}

test "the chain can be made before any dig, and then wins with the first" (seed: u32) {
  set_time_limit(120s)
  expect_chain_wins(seed)
}

test "the review's page keeps her column, and lists a chain too" {
  var player = on_cliff(2)
  _ = player.press(win_on_cliff_2)
  column = player.page()
  expect column.size == 5 and column[1] == "I ironstone 156 ft above the seam"
  expect player.press("rb").contains("your column") and not player.screen().contains("chain")

  _ = player.press("b\r")
  expect player.page()
    == column + [
      "a chain to the meadow, drawn as on the cliff",
      "Tie 1, at 0.30 mi east, 51 ft up: pink salt is 45 ft above the seam.",
      "Tie 2, at 0.76 mi east, 109 ft up: blue clay is 72 ft above pink salt.",
      "So the blue clay that's bare by the meadow is 117 ft above the seam.",
    ]
}

test "the cliff shows the chain's ties only in the review, and differently from hers" {
  var player = on_cliff(2, (120, 30), each(Medium.all))
  expect not player.press("{win_on_cliff_2}-----").contains("║")
  screen = player.press("r\r-")
  expect screen.contains("║") and screen.contains("│")
  for number in 1..=player.app.chain.size { expect screen.contains("tie {number}") }
  expect not player.press("n--").contains("║")
}

test "a tie of the chain is drawn from one bed to the other, at the place that the page gives" {
  var player = Player()
  player.app.cursor = at_feet(1250, 41)
  _ = player.press("d\rr\r")
  [link] = copy player.app.chain else panic("one tie is enough")
  expect link.from.y == 81 * 12 and link.to.y == 152 * 12
  expect player.page()
    .has("Tie 1, at {in_miles(link.from.x)} east, 81 ft up: coal is 71 ft above the seam.")

  for (end, mark) in [(link.from, ">╩<"), (link.to, ">╦<")] {
    player.app.cursor = end
    expect player.screen().contains(mark)
  }
}
