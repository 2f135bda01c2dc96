// Marks out pits, and is refused them. What a dig finds is in reports.tests.
import random
import ./app { App }
import ./cliff { cliff_height, cliff_length }
import ./players { Player, after_keys, on_cliff, screen_after, somewhere, to_meadow }
import ./screen { columns_with, text_of, title_row }
import ./units { Point }
import ./view { min_columns, min_rows }

test "a dig is marked out first, and can be called off" {
  expect screen_after("{to_meadow}d").contains("Enter digs it")
  expect after_keys("{to_meadow}{each("d", "\r", "dd")}").game.pits.is_empty()

  var player = Player()
  _ = player.press("{to_meadow}d\x1b")
  expect player.press("\r").contains("digs ●●●")
}

test "marking out a pit zooms in to its corners, and digging it zooms in to its grain" {
  var player = on_cliff(2)
  marked = player.press("]]]]]Jd")
  expect title_row(marked).contains(" 160 ft across")
  for corner in ['┌', '└'] { expect columns_with(marked, corner) == [38] }
  for corner in ['┐', '┘'] { expect columns_with(marked, corner) == [44] }

  expect title_row(player.press("\r")).contains(" 27 ft across")
  expect player.advice() == "Dig 1 missed. It found marl over blue clay over shale over marl."

  // The pit's top is 4 ft above the cursor, which is six rows at this zoom.
  picture = text_of(player.picture())
  rows = picture.lines()
  cursor_row = rows.find_where(row => row.contains(">")) else panic("the cursor is drawn")
  expect columns_with(rows[cursor_row - 7], '1').has(41)
}

test "marking out a pit doesn't zoom out" {
  var player = on_cliff(2)
  expect title_row(player.press("]]]]]J+++d")).contains(" 27 ft across") and player.app.is_aiming
}

test "a dig that's refused says why, until the cursor moves" {
  expect screen_after("d\r").contains("only in the meadow")
  expect not screen_after("dl").contains("only in the meadow")
  expect screen_after("{to_meadow}d\rd\r").contains("no grass")
  expect after_keys("{to_meadow}dKKKKK\r").notices.showing() == :refused(:no_grass)
}

const meadow_is_west = "You may dig only in the meadow, which is to the west. [ jumps to it."
const meadow_is_east = "You may dig only in the meadow, past the last fault. ] jumps toward it."

test "a dig outside the meadow names the key that leads back to it" {
  (keys, miles, advice, key) = each(
    ("]]]]]LLLd", "2.97 mi", meadow_is_west, "["),
    ("]]]]]JJd--LLLL\r", "3.00 mi", meadow_is_west, "["),
    ("]]]]]HHHd", "2.76 mi", meadow_is_east, "]"),
  )

  var player = on_cliff(2)
  expect player.advice_after(keys) == advice and player.caption().starts_with(miles)
  expect player.app.game.digs_left() == 3
  expect player.press(key).contains("2.86 mi east, 244 ft up: ironstone")
}

fn distance_to_meadow(app: App) -> Int {
  meadow = app.game.cliff().meadow
  (app.cursor.x - app.cursor.x.clamp(meadow.low, meadow.high - 1)).abs()
}

test "any key that a refused dig names takes her toward the meadow" (seed: u32, is_aiming: Bool) {
  set_time_limit(120s)
  var player = on_cliff(seed, (min_columns, min_rows)), rng = random.new(seed)
  meadow = player.app.game.cliff().meadow
  var places = List.filled_by(8, _ => somewhere(player.app.game, edit rng))
  for x in [0, meadow.low - 1, meadow.low, meadow.high - 1, meadow.high, cliff_length - 1] {
    places.push(Point { x, y: rng.below(cliff_height) })
  }

  for place in places {
    if player.app.game.refusal(place) is none { continue }
    (player.app.cursor, player.app.is_aiming) = (place, is_aiming)
    advice = player.advice_after(if is_aiming { "\r" } else { "d" })
    (keys, before) = (advice.words().filter(word => word.size == 1), distance_to_meadow(player.app))
    expect keys.size == if before > 0 { 1 } else { 0 }
    for key in keys {
      _ = player.press(key)
      expect distance_to_meadow(player.app)
        < if advice.contains("jumps to it") { 1 } else { before }
    }
  }
}
