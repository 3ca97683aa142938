// The adviser's reason for its advice, in a sentence or two.
import ../rules/stance { Advice, Evidence }
import ./words

pub fn reason(advice: Advice, safe_run: Int) -> Text {
  outlook = usual_reason(advice, safe_run)
  if not advice.is_held_by_rise { return outlook }
  trend = if advice.evidence.has_risen { "still rising" } else { "expected to rise" }
  "The water is {trend}. {outlook}"
}

fn usual_reason(advice: Advice, safe_run: Int) -> Text {
  evidence = advice.evidence
  room = evidence.flood_line - evidence.crest
  if evidence.calls_for_warning() { return flood_in_sight(evidence) }
  if evidence.reading is none {
    return "The gauge is silent, so I can't count this hour as safe."
  }

  if evidence.is_upstream_silent {
    return "A gauge just upstream is silent, so I can't count this hour as safe."
  }

  if advice.level != :normal and advice.safe_hours < safe_run {
    if advice.level == :warning or not evidence.is_close() {
      return "Safe readings in a row: {advice.safe_hours} of the {safe_run} that I need to stand down."
    }
  }

  if evidence.is_flood_in_sight() { return flood_in_sight(evidence) }
  if evidence.is_close() and evidence.is_expected_to_rise {
    return "The water should rise to within {room} cm of the flood line."
  }

  "On the readings so far, the water should stay {room} cm or more below the flood line."
}

fn flood_in_sight(evidence: Evidence) -> Text {
  crest = words.meters(evidence.crest)
  if evidence.is_flooded() {
    outlook = if evidence.is_expected_to_rise {
      "should reach {crest}"
    } else {
      "should rise no further"
    }

    return "The town is flooded, and the water {outlook}."
  }

  match evidence.floods_in {
    some(hours) if hours > 0 => {
      "I expect a flood in about {hours.with_noun("hour", "hours")}, reaching {crest}."
    }
    else => "The gauge is silent, and I have to assume that the town is flooded."
  }
}
