// Lemmas that carry facts about a coloring over to the ratings that it was made from.
part of board

spec fn shows(coloring: Coloring, ratings: [Rating]) -> Bool {
  every setting: Setting {
    is_worst(coloring.verdicts.get(setting), ratings, setting.speed, setting.feed)
  }
}

// The code looks at a coloring, and the promises are about ratings. At each square off the edge,
// the two agree on whether it has room, whether it's promising, and what a lead to it needs.
proof fn coloring_follows_the_promises(coloring: Coloring, ratings: [Rating], choice: Choice) {
  require shows(coloring, ratings)

  spec sides = coloring.axes
  spec speeds = sides.speeds
  spec feeds = sides.feeds
  claim every column in 1..speeds.size - 1 {
    every row in 1..feeds.size - 1 {
      qualifies(sides, ratings, column, row)
        == room.is_all_clean(coloring, room.cross_at(sides, column, row))
    }
  }

  claim every column in 1..speeds.size - 1 {
    every row in 1..feeds.size - 1 {
      is_promising(sides, ratings, column, row)
        == leads.is_open(coloring, room.cross_at(sides, column, row))
    }
  } by {
    open_means_promising(coloring, ratings, column, row)
  }

  claim every lead: Lead {
    every column in 1..speeds.size - 1 {
      every row in 1..feeds.size - 1 {
        if leads.completes(lead, coloring, room.cross_at(sides, column, row)) {
          is_lead_to(lead, sides, ratings, column, row)
            and lead.target == Setting { speed: speeds[column], feed: feeds[row] }
            and (if may_pursue(choice, sides, ratings, column, row) {
              lead.is_within_reach(choice)
            })
            and (if lead.to_try.is_empty() { qualifies(sides, ratings, column, row) })
        }
      }
    }
  } by {
    completing_means_leading(lead, coloring, ratings, column, row)
    pursuing_means_reaching(lead, choice, sides, ratings, column, row)
  }
}

proof fn open_means_promising(coloring: Coloring, ratings: [Rating], column: Int, row: Int) {
  require shows(coloring, ratings)
  require 1 <= column < coloring.axes.speeds.size - 1 and 1 <= row < coloring.axes.feeds.size - 1

  claim leads.is_open(coloring, room.cross_at(coloring.axes, column, row))
    == is_promising(coloring.axes, ratings, column, row)
}

proof fn completing_means_leading(
  lead: Lead,
  coloring: Coloring,
  ratings: [Rating],
  column: Int,
  row: Int,
) {
  require shows(coloring, ratings)
  require 1 <= column < coloring.axes.speeds.size - 1 and 1 <= row < coloring.axes.feeds.size - 1
  require leads.completes(lead, coloring, room.cross_at(coloring.axes, column, row))

  claim is_lead_to(lead, coloring.axes, ratings, column, row)
  claim lead.target.feed == coloring.axes.feeds[row]
  claim if lead.to_try.is_empty() { qualifies(coloring.axes, ratings, column, row) }

  open_means_promising(coloring, ratings, column, row)
}

proof fn pursuing_means_reaching(
  lead: Lead,
  choice: Choice,
  sides: axes.Axes,
  ratings: [Rating],
  column: Int,
  row: Int,
) {
  require is_lead_to(lead, sides, ratings, column, row)

  claim if may_pursue(choice, sides, ratings, column, row) { lead.is_within_reach(choice) }
}

proof fn clean_tries_qualify_the_target(
  lead: Lead,
  sides: axes.Axes,
  before: [Rating],
  after: [Rating],
  column: Int,
  row: Int,
) {
  require is_lead_to(lead, sides, before, column, row)
  require every rating in before { after.has(rating) }
  require every rating in after { before.has(rating) or rating.verdict is :clean }
  require every setting in lead.to_try {
    any rating in after { stands_at(rating, setting.speed, setting.feed) }
  }

  claim qualifies(sides, after, column, row)
}
