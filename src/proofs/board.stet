// Lemmas that carry facts about a chart over to the ratings that it was made from.
part of board

spec fn shows(chart: Chart, ratings: [Rating]) -> Bool {
  every setting: Setting {
    is_worst(chart.verdicts.get(setting), ratings, setting.speed, setting.feed)
  }
}

proof fn open_means_promising(chart: Chart, ratings: [Rating], column: Int, row: Int) {
  require shows(chart, ratings)
  require 1 <= column < chart.axes.speeds.size - 1 and 1 <= row < chart.axes.feeds.size - 1

  claim leads.is_open(chart, room.cross_at(chart.axes, column, row))
    == is_promising(chart.axes, ratings, column, row)
}

proof fn completing_means_leading(
  lead: Lead,
  chart: Chart,
  ratings: [Rating],
  column: Int,
  row: Int,
) {
  require shows(chart, ratings)
  require 1 <= column < chart.axes.speeds.size - 1 and 1 <= row < chart.axes.feeds.size - 1
  require leads.completes(lead, chart, room.cross_at(chart.axes, column, row))

  claim is_lead_to(lead, chart.axes, ratings, column, row)
  claim lead.target.feed == chart.axes.feeds[row]
  claim if lead.to_try.is_empty() { qualifies(chart.axes, ratings, column, row) }

  open_means_promising(chart, ratings, column, row)
}

proof fn pursuing_means_reaching(
  lead: Lead,
  choice: Choice,
  sides: axes.Axes,
  ratings: [Rating],
  column: Int,
  row: Int,
) {
  require is_lead_to(lead, sides, ratings, column, row)

  claim if may_pursue(choice, sides, ratings, column, row) { lead.is_within_reach(choice) }
}

proof fn clean_tries_qualify_the_target(
  lead: Lead,
  sides: axes.Axes,
  before: [Rating],
  after: [Rating],
  column: Int,
  row: Int,
) {
  require is_lead_to(lead, sides, before, column, row)
  require every rating in before { after.has(rating) }
  require every rating in after { before.has(rating) or rating.verdict is :clean }
  require every setting in lead.to_try {
    any rating in after { stands_at(rating, setting.speed, setting.feed) }
  }

  claim qualifies(sides, after, column, row)
}
