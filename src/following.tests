// Follows beds with > and <.
import ./app { App }
import ./players { Player }
import ./units { foot, in_miles }

// Types some keys, and checks where they leave the cursor, to within a foot of height.
fn Player.expect_at(edit self, keys: Str, miles: Str, feet: Int, bed: Str) {
  _ = @press(keys)
  (cliff, cursor) = (@app.game.cliff(), @app.cursor)
  :rock(seen) = @app.sight(cursor) else panic("no rock is in sight there")
  expect (if seen == cliff.seam { "the seam" } else { cliff.bed(seen).rock.title }) == bed
  expect in_miles(cursor.x) == miles and (cursor.y - feet * foot).abs() <= foot
}

fn Player.expect_to_stay(edit self, keys: Str, advice: Str) {
  cursor = @app.cursor
  expect @advice_after(keys) == advice and @app.cursor == cursor
}

const no_further_west = "This bed can't be followed further west."
const land_first = "Land on a marker or a shell bed first, with the . or , key."

test "the seam is followed west, and back" {
  var player = Player.of(App.new(2))
  player.expect_at("<<", "0.27 mi", 56, "the seam")
  player.expect_at(">>", "0.34 mi", 54, "the seam")
}

test "with less than a stride of cliff left, the cursor stays" {
  var player = Player.of(App.new(2))
  player.expect_at("<".repeat(9), "0.01 mi", 118, "the seam")
  player.expect_to_stay("<", no_further_west)
}

test "a marker is followed across a fault, and back" {
  var player = Player.of(App.new(2))
  player.expect_at(".", "0.34 mi", 99, "pink salt")
  player.expect_at(">", "0.37 mi", 59, "pink salt")
  player.expect_at("<", "0.34 mi", 99, "pink salt")
}

test "a bed that's worn off the top can't be followed further" {
  var player = Player.of(App.new(2))
  player.expect_at(".<<<", "0.23 mi", 112, "pink salt")
  player.expect_to_stay("<", no_further_west)
}

test "a wider view takes a longer stride" {
  var player = Player.of(App.new(2))
  player.expect_at("-.>", "0.45 mi", 88, "pink salt")
  player.expect_at(">", "0.56 mi", 103, "pink salt")
}

test "a pegged tape stays pegged, and following ties nothing" {
  var player = Player.of(App.new(2))
  advice = player.advice_after("m.mm>")
  expect advice.starts_with("Tape: ↓40 ft, and 192 ft along.")
  expect advice.ends_with("Pink salt is 45 ft above the seam.")
  expect player.advice_after("m").starts_with("That's no tie: its ends aren't on one upright line.")
  expect player.screen().contains("↓40 ft")
  expect player.page() == ["your column", "S pink salt 45 ft above the seam", "@ the seam"]
}

test "off a marker or a shell bed, the advice says to land on one first" {
  var player = Player.of(App.new(2))
  expect player.press("k").contains("up: shale")
  player.expect_to_stay(each(">", "<"), land_first)
  expect player.advice_after("l").starts_with("The gold seam")
}

test "in the review, the seam is followed on past where it's below the sea" {
  var player = Player.of(App.new(2))
  expect player.press("]]]]]Jd\r--Jd\r--Jd\rr\r").contains("3,840 ft across")
  expect player.app.phase is :reviewing(true)
  player.expect_at("[[[[[[", "0.34 mi", 54, "the seam")
  player.expect_at(">>>>>", "0.88 mi", 11, "the seam")
  player.expect_at(">", "1.21 mi", 31, "the seam")
  expect player.app.game.cliff().history.block_at(player.app.cursor) == 2
}
