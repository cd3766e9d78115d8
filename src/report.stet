// Writes decisions out for the conservator, or for another program.
import json { Json }
import printf
import time
import ./rationing/decision { Decision, Grant, Limit, Verdict }
import ./rationing/obstacle { Cause }
import ./rationing/outing { Measure, Outing }

pub fn as_text(decisions: [Decision]) -> Text { decisions.map(paragraph).join("\n") }

// `outing` has the form that a machine's `booked` list takes, so it can be copied there.
data DecisionJson is Json {
  request: Text,
  verdict: Verdict,
  machine: Text?,
  outing: Outing?,
  limits: List<LimitJson>,
}

data LimitJson { machine: Text, part: Text, measure: Measure?, reason: Text }

pub fn as_json(decisions: [Decision]) -> Text {
  entries = decisions.map(decision => DecisionJson {
    request: decision.request.id,
    verdict: decision.verdict(),
    machine: decision.grant?.machine,
    outing: decision.grant?.outing,
    limits: decision.limits.map(limit_json),
  })

  json.pretty(json.encode(entries)) + "\n"
}

fn limit_json(limit: Limit) -> LimitJson {
  cause = limit.obstacle.cause
  LimitJson {
    machine: limit.machine,
    part: limit.obstacle.part,
    measure: match cause {
      :rest(_) => none
      :allowance(short) => short.allowance.measure
      :any_window(allowance) => allowance.measure
    },
    reason: explain(cause),
  }
}

fn paragraph(decision: Decision) -> Text {
  request = decision.request
  heading = "{request.id} ({request.purpose.name}, rank {request.rank}): {decision.verdict().name}"
  var lines: List<Text> = [heading]
  if decision.verdict() != :granted {
    var asked = describe(Grant { machine: request.machine, outing: request.outing })
    if request.can_move() { asked.add(", may start {request.start_days()}") }
    lines.push("  asked: {asked}")
  }

  if decision.grant is some(grant) { lines.push("  given: {describe(grant)}") }
  for limit in decision.limits {
    lines.push("  limit: {limit.obstacle.part} of {limit.machine} {explain(limit.obstacle.cause)}")
  }

  // Names come from the input, and mustn't be able to forge a line.
  lines.map(line => printf.replace_control_chars(line) + "\n").join("")
}

fn describe(grant: Grant) -> Text {
  outing = grant.outing
  what = match outing.takes {
    :everything => "{grant.machine}"
    :machine => "{grant.machine} without its papers"
    :papers => "the papers of {grant.machine}"
  }

  var text = "{what}, {outing.dates} ({outing.dates.days().with_noun("day")})"
  for (count, measure, how_often) in [
    (outing.turns_per_day, Measure.turns, "a day"),
    (outing.lux_hours_per_day, Measure.light, "a day"),
    (outing.handling_minutes_per_day, Measure.handling, "a day"),
    (outing.km_each_way, Measure.travel, "each way"),
  ] {
    if count > 0 { text.add(", {amount(count, measure)} {how_often}") }
  }

  text
}

fn explain(cause: Cause) -> Text {
  match cause {
    :rest(clash) if clash.rest_days == 0 => "is out on {clash.other}"
    :rest(clash) =>
      "is out on {clash.other}, and rests {clash.rest_days.with_noun("day")} between outings"
    :allowance(short) => {
      allowance = short.allowance
      end = time.Date.from_day_number(short.window_end)
      period = if allowance.window_days == 1 {
        "on {end}"
      } else {
        "in the {allowance.window_days.with_noun("day")} to {end}"
      }

      "allows {amount(allowance.limit, allowance.measure)} {period}, and other outings use {short.used}"
    }
    :any_window(allowance) => {
      days = allowance.window_days
      period = if days == 1 { "on any day" } else { "in any {days.with_noun("day")}" }
      "allows {amount(allowance.limit, allowance.measure)} {period}"
    }
  }
}

fn amount(count: Int, measure: Measure) -> Text {
  "{count} {if count == 1 { measure.unit } else { measure.units }}"
}
