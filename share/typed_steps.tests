test "a list may be in any order, with commas or spaces, and repeats count once" {
  expect read_speeds("3000, 1000 2000,1000") == [1000, 2000, 3000]
  expect read_speeds("100,200,300") == [100, 200, 300]
  expect read_feeds(".5, 7.25, 10") == [0.5, 7.25, 10]
}

test "a comma may mark thousands" {
  expect read_speeds("900, 2,500, 12,000") == [900, 2500, 12000]
  expect read_feeds("900, 1,000, 1,250.5") == [900, 1000, 1250.5]
}

test "thousands in a list with no spaces are refused, and not read as small numbers" {
  expect mistake_in(each("1,500,2,500,3,500", "800,1,200,1,600", "9,500,10,500,11,500"))
    == "Put a space between the numbers, as in 800, 1,200."
  expect read_speeds("25,50,100,150") == [25, 50, 100, 150]
}

test "thousands are refused at either end of such a list too, and beside plain ones" {
  expect mistake_in(each("1,500,2000,2500", "900,1200,1,500", "50,75,1,250", "500, 1,500,2000"))
    == "Put a space between the numbers, as in 800, 1,200."
  expect read_speeds("50,100,500,1000") == [50, 100, 500, 1000]
  expect read_feeds("7.5,10,80,100") == [7.5, 10, 80, 100]
}

test "a decimal comma after a zero doesn't make a feed a thousand times as fast" {
  expect read_feeds("0,125 0,250 0,500") fails _
}

test "a run stops at its end, or just short of it, and mixes with single numbers" {
  expect read_speeds("2,000 to 3,000 by 500") == [2000, 2500, 3000]
  expect read_feeds("1, 5 To 11 By 2.5, 40") == [1, 5, 7.5, 10, 40]
  expect read_feeds("1 to 15 by 1").size == 15
}

fn mistake_in(speeds: Str) -> Text {
  _ = read_speeds(speeds) catch mistake { return copy mistake.message }
  "none"
}

test "each mistake is explained" {
  too_few = "List at least 3, so that one has a neighbor on each side."
  expect mistake_in(each("", "1, 2", "1, 2, 2")) == too_few
  expect mistake_in(each("1 to 16 by 1", "1 to 15 by 1, 16", "1 to 9000000000000 by .001"))
    == "A grid has room for 15 at most."
  expect mistake_in("1, 2, fast") == "“fast” isn't a number with up to three decimals."
  expect mistake_in(each("0, 1, 2", "-1, 1, 2", "1 to 5 by 0"))
    == "Each number has to be more than zero."
  expect mistake_in("1 to 5") == "Write a run like this: 10 to 40 by 5."
  expect mistake_in("5 to 1 by 1") == "Write a run from low to high."
  expect mistake_in("1, 2, 2.5") == "A speed has to be a whole number."
  expect mistake_in("1, 2, 200001") == "A speed can't be over 200,000."
  expect read_feeds("1, 2, 10000.001") fails Mistake { message: "A feed can't be over 10,000." }
  expect read_feeds("1, 2, 2.0005") fails _
}

test "saved steps read back as they were" (first: Feed, second: Feed, third: Feed) {
  feeds = [first, second, third].sorted()
  if axes.is_rising(feeds) { expect read_feeds(write_feeds(feeds)) == feeds }
  expect read_speeds(write_speeds([1, 100, 200, 200_000])) == [1, 100, 200, 200_000]
}

test "any text is read or explained, without a panic" (typed: Text) { _ = mistake_in(typed) }

// ## However a foreman writes a list

type FirstSpeed = Int where 1 <= it <= 30_000
type Percent = Int where 101 <= it <= 1_000
data Step { growth: Percent, has_comma: Bool }

// Each speed is at most ten times the last, and under 100,000. Beyond that the text can't say what
// was meant: "5,10,12,500" is also a fair list of four.
test "typed speeds are read as they were meant, or else refused" (
  first: FirstSpeed,
  steps: [Step; 6],
) {
  var speeds = List<Speed>(), words = List<Text>(), speed: Int = first
  for step in steps[..each(3..=6)] {
    if speed >= 100_000 { break }
    speeds.push(Speed(speed))
    words.push(if step.has_comma { speed.with_commas() } else { "{speed}" })
    speed = (speed * step.growth).ceil_div(100)
  }

  if speeds.size < min_steps { return }
  expect read_speeds(words.join(each(", ", " "))) == speeds
  read_back = read_speeds(words.join(",")) catch mistake {
    // A list is only unclear if it has thousands.
    expect words.any(word => word.has(',')) and mistake.message.starts_with("Put a space")
    return
  }

  expect read_back == speeds
}

test "a machine's limit is one number, typed like a grid's" {
  expect read_speed(each("4200", " 4,200 ")) == 4200 and read_speed("200,000") == 200_000
  expect read_feed(".5") == 0.5 and read_feed("1,250.5") == 1250.5 and read_feed("29.999") == 29.999
}

test "a list or a run isn't a limit" {
  expect read_feed(each("", "10 20", "0,125", "7,5", "1,500,2000", "10 to 40 by 5")) fails Mistake {
    message: "Enter one number, such as 40 or 2,500.",
  }
}
