// How values are written on a cook's terminal.
import time
import ./batch { Batch, Reason, Recall, Status }
import ./food { Deadline, Limit, Target }
import ./history { Entry }
import ./holding { HoldingRules }
import ./instant { Instant }
import ./units { BatchId, Celsius }

pub fn number(id: BatchId) -> Text { "#{Int(id)}" }

// As in "#5, #6 and #7".
pub fn numbers(ids: [BatchId]) -> Text {
  var list = ""
  for at, id in ids {
    if at > 0 {
      list.add(if at == ids.size - 1 { " and " } else { ", " })
    }

    list.add(number(id))
  }

  list
}

pub fn portions(count: Int) -> Text { count.with_noun("portion", "portions") }

pub fn degrees(temperature: Celsius) -> Text { "{temperature.text().without_trailing_zeros()}C" }

pub fn target(wanted: Target) -> Text {
  match wanted {
    :at_least(lowest) => "{degrees(lowest)} or above"
    :at_most(highest) => "{degrees(highest)} or below"
  }
}

// This rounds down, so that nobody is promised time that they don't have.
pub fn span(duration: Duration) -> Text {
  count = duration / 1m
  if count < 1 { return "under 1m" }
  if count < 60 { "{count}m" } else { "{count / 60}h{(count % 60).zero_pad(2)}m" }
}

pub fn reason(why: Reason) -> Text {
  match why {
    :expired(limit) => expiry(limit)
    :untimed => "the server stopped while it was out, so its age isn't known"
    :changed_rules => "it doesn't meet the changed rules"
    :by_cook(words) => "a cook said \"{words}\""
    :by_recall(recall) => recall_reason(recall)
    :recalled_from(shelter, recall, is_told, ran_out) => {
      var words = recall_reason(recall)
      if ran_out is some(limit) { words.add(", and {expiry(limit)}") }
      "{words}, and {shelter} {if is_told { "was told" } else { "is still to be told" }}"
    }
  }
}

fn expiry(limit: Limit) -> Text { "its {limit.title} ran out" }

fn recall_reason(recall: Recall) -> Text {
  "a cook recalled {number(recall.source)} and said \"{recall.reason}\""
}

pub fn status(current: Status) -> Text {
  match current {
    :usable => "usable"
    :marked(why) => "marked for DISCARD, as {reason(why)}"
    :dumped(why) => "thrown out, as {reason(why)}"
    :released(shelter, _) => "released to {shelter}"
    :recalled(shelter, recall, is_told) => {
      told = if is_told { ", and the shelter was told" } else { "" }
      "RECALLED from {shelter}, as {reason(:by_recall(recall))}{told}"
    }
    :split(first, last) => "split into {number(first)} to {number(last)}"
    :mixed(into) => "mixed into {number(into)}"
  }
}

// One line that says how a batch stands.
pub fn summary(id: BatchId, batch: Batch, rules: HoldingRules, now: Instant) -> Text {
  var line = "{number(id)} {batch.dish}, {portions(batch.portions)}: "
  if batch.status is :released(_, deadline) {
    return "{line}{status(batch.status)}, {time_left(deadline, now)}"
  }

  if batch.status is not :usable { return line + status(batch.status) }

  // Only a saved mark is called one, since only that is sure to last.
  deadline = batch.food.deadline(rules)
  if now >= deadline.at {
    return "{line}due for DISCARD, as {reason(:expired(deadline.limit))}"
  }

  line.add(batch.food.stage.name)
  if batch.food.temperature is some(reading) { line.add(", {degrees(reading)}") }
  "{line}, {time_left(deadline, now)}"
}

fn time_left(deadline: Deadline, now: Instant) -> Text {
  if now >= deadline.at { return "and its {deadline.limit.title} has run out" }
  "{span(deadline.at.since(now))} left ({deadline.limit.title})"
}

pub fn entry(id: BatchId, recorded: Entry) -> Text {
  what: Text = match recorded.event {
    :opened(dish, count) => "opened as {portions(count)} of {dish}"
    :taken_from(parents, dish, count) =>
      "made from {parents.map(parent => number(parent)).join(" + ")} as {portions(count)} of {dish}"
    :measured(temperature) => "measured {degrees(temperature)}"
    :moved(stage) => "moved to {stage.name}"
    :lapsed(stage) => "wasn't kept {stage.name}, so counts as serving since its last good reading"
    :became(current) => status(current)
    :called(note) => "the shelter was told, and a cook noted \"{note}\""
    :returned(shelter, words) => "returned from {shelter}, as {reason(:by_cook(words))}"
    :resumed(ago) =>
      "a cook said that the server stopped {if ago == 0 { "0m" } else { span(ago * 1m) }} ago"
  }

  "{timestamp(recorded.at)} {number(id)} {what}"
}

fn timestamp(at: Moment) -> Text {
  minute = (at - at.round_down(24h)) / 1m
  "{time.date(at)} {(minute / 60).zero_pad(2)}:{(minute % 60).zero_pad(2)} UTC"
}

pub fn holding_rules(rules: HoldingRules) -> Text {
  HoldingRules { cooking, hot, cooling, cold, reheating, serving, .. } = rules
  lines: List<Text> = [
    "cooking    reach {degrees(cooking.reach_celsius)} within {minutes(cooking.within_minutes)}"
      + check_every(cooking.check_every_minutes),
    "hot        {degrees(hot.at_least_celsius)} or above for up to {minutes(hot.max_minutes)}"
      + check_every(hot.check_every_minutes),
    "cooling    {degrees(cooling.first_celsius)} within {minutes(cooling.first_minutes)}"
      + " and cold within {minutes(cooling.within_minutes)}"
      + check_every(cooling.check_every_minutes),
    "cold       {degrees(cold.at_most_celsius)} or below" + check_every(cold.check_every_minutes),
    "reheating  reach {degrees(reheating.reach_celsius)} within {minutes(reheating.within_minutes)}"
      + check_every(reheating.check_every_minutes),
    "serving    off temperature control for up to {minutes(serving.max_minutes)}",
    "Food keeps for {minutes(rules.shelf_life_minutes)} at most, and may be cooled"
      + " {Int(rules.max_coolings).with_noun("time", "times")}.",
    "A reading is fresh for {minutes(rules.fresh_reading_minutes)}.",
  ]
  lines.map(line => "  {line}\n").join("")
}

fn minutes(count: units.Minutes) -> Text { span(count * 1m) }

fn check_every(count: units.Minutes) -> Text { ", check every {minutes(count)}" }

test span {
  59s       => "under 1m"
  59m + 59s => "59m"
  1h        => "1h00m"
  72h + 5m  => "72h05m"
}
