// Reads a grid's speeds or feeds as a foreman types them: "5, 7.5, 10", "2,000 to 5,000 by 500", or
// a mix of both. The page uses this for its preview, and the server for what it saves. A
// machine's limits are typed in the same way, with one number for each.
import ./axes { Feed, Feeds, Rate, Speed, Speeds, max_steps, min_steps, rate_text }

pub data Mistake { message: Text }

pub fn read_speeds(typed: Str) -> Speeds {
  var speeds = List<Speed>()
  for step in read_steps(typed) { speeds.push(as_speed(step)) }
  speeds
}

pub fn read_feeds(typed: Str) -> Feeds {
  var feeds = List<Feed>()
  for step in read_steps(typed) { feeds.push(as_feed(step)) }
  feeds
}

pub fn read_speed(typed: Str) -> Speed { as_speed(only_number(typed)) }
pub fn read_feed(typed: Str) -> Feed { as_feed(only_number(typed)) }

pub fn write_speeds(speeds: [Speed]) -> Text { speeds.map(speed => "{speed}").join(", ") }
pub fn write_feeds(feeds: [Feed]) -> Text { feeds.map(feed => rate_text(feed)).join(", ") }

fn as_speed(step: Rate) -> Speed {
  whole = step.to_int(:down)
  if Rate(whole) != step {
    fail Mistake { message: "A speed has to be a whole number." }
  }

  Speed.of(whole) else fail Mistake { message: "A speed can't be over 200,000." }
}

fn as_feed(step: Rate) -> Feed {
  Feed.of(step) else fail Mistake { message: "A feed can't be over 10,000." }
}

fn only_number(typed: Str) -> Rate {
  not_one = Mistake { message: "Enter one number, such as 40 or 2,500." }
  words = words_of(typed) catch _ { fail not_one }
  [word] = words else fail not_one
  number(word)
}

// Returns the steps from lowest to highest, each once.
fn read_steps(typed: Str) -> List<Rate> {
  words = words_of(typed)
  var steps = Set<Rate>(), at = 0
  while at < words.size {
    if words[at..] is [first, "to", last, "by", stride, ..] {
      for step in run_of(number(first), number(last), number(stride)) { steps.add(step) }
      at += 5
    } else {
      steps.add(number(words[at]))
      at += 1
    }

    if steps.size > max_steps { fail too_many() }
  }

  if steps.size < min_steps {
    fail Mistake { message: "List at least {min_steps}, so that one has a neighbor on each side." }
  }

  var sorted = List<Rate>()
  for step in steps { sorted.push(step) }
  sorted.sort()
  sorted
}

fn run_of(first: Rate, last: Rate, stride: Rate) -> List<Rate> {
  if last < first { fail Mistake { message: "Write a run from low to high." } }
  strides = (last - first).units / stride.units
  if strides >= max_steps { fail too_many() }
  List.filled_by(strides + 1, count => first + stride * count)
}

fn too_many() -> Mistake {
  Mistake { message: "A grid has room for {max_steps} at most." }
}

fn number(word: Str) -> Rate {
  if word is "to" | "by" {
    fail Mistake { message: "Write a run like this: 10 to 40 by 5." }
  }

  // Machinists often leave out the zero before a decimal point.
  digits = if word.starts_with(".") { "0{word}" } else { Text(word) }
  value = Rate.read(digits)
    else fail Mistake { message: "“{word}” isn't a number with up to three decimals." }
  if value <= 0 {
    fail Mistake { message: "Each number has to be more than zero." }
  }

  value
}

// A comma separates two numbers, unless it marks the thousands of one, as in 2,500.
fn words_of(typed: Str) -> List<Text> {
  var words = List<Text>()
  for word in typed.lower_ascii().words() {
    parts = word.split(',').list().filter(part => not part.is_empty())
    if parts is [thousands, rest] and could_be_thousands(thousands, rest) {
      words.push("{thousands}{rest}")
    } else if hides_thousands(parts) {
      fail Mistake { message: "Put a space between the numbers, as in 800, 1,200." }
    } else {
      for part in parts { words.push(part) }
    }
  }

  words
}

// 800,1,200 could be two numbers or three, and so could 1,500,2000. What gives them away is that a
// real list, such as 50,100,500,1000, neither leaps two digits nor dips out of the hundreds and
// back.
fn hides_thousands(parts: [Str]) -> Bool {
  sizes = parts.map(part => whole_part(part).size)
  var has_such_comma = false, is_uneven = false
  for i in 1..parts.size {
    if could_be_thousands(parts[i - 1], parts[i]) { has_such_comma = true }
    is_dip = i >= 2 and sizes[i - 2] == 3 and sizes[i - 1] < 3 and sizes[i] == 3
    if is_dip or (sizes[i] - sizes[i - 1]).abs() >= 2 { is_uneven = true }
  }

  has_such_comma and is_uneven
}

// Whether the comma between these could mark thousands. The one in 0,125 couldn't.
fn could_be_thousands(before: Str, after: Str) -> Bool {
  has_digits(before, 1, 3) and not before.starts_with("0") and has_digits(whole_part(after), 3, 3)
}

fn whole_part(part: Str) -> Str { part.cut('.').0 }

fn has_digits(text: Str, least: Int, most: Int) -> Bool {
  least <= text.size <= most and text.bytes.all(byte => byte.is_digit())
}
