// The adviser's reason for its advice, in a sentence or two.
import ../rules/stance { Advice, Evidence, warning_lead }
import ./words

pub fn reason(advice: Advice, safe_run: Int) -> Text {
  outlook = usual_reason(advice, safe_run)
  if not advice.is_held_by_rise { return outlook }
  trend = if advice.evidence.has_risen { "still rising" } else { "expected to rise" }
  "The water is {trend}. {outlook}"
}

fn usual_reason(advice: Advice, safe_run: Int) -> Text {
  evidence = advice.evidence
  room = evidence.flood_line - evidence.crest
  if evidence.is_blind() { return blind_reason(evidence) }
  if evidence.calls_for_warning() { return flood_in_sight(evidence) }
  if advice.level != :normal and advice.safe_hours < safe_run {
    if advice.level == :warning or not evidence.is_close() {
      return "Safe readings in a row: {advice.safe_hours} of the {safe_run} that I need to stand down."
    }
  }

  if advice.level == :warning and evidence.is_silent_anywhere_upstream {
    return "A gauge further upstream is silent, so I can't lift the warning yet."
  }

  if evidence.is_flood_in_sight() { return flood_in_sight(evidence) }
  if evidence.is_close() and evidence.is_expected_to_rise {
    return "The water should rise to within {room} cm of the flood line."
  }

  "On the readings so far, the water should stay {room} cm or more below the flood line."
}

// An estimate can go flat just because a gauge has gone silent, so here it reassures nobody.
fn blind_reason(evidence: Evidence) -> Text {
  gauge = if evidence.reading is none { "The gauge" } else { "A gauge just upstream" }
  if not evidence.calls_for_warning() {
    return "{gauge} is silent, so I can't count this hour as safe."
  }

  if not evidence.is_flood_near() {
    return "The gauge went silent on a rising river. At that rate, the water would be at the flood line within {warning_lead} hours."
  }

  if evidence.reading is none and evidence.floods_in == 0 {
    return "The gauge is silent, and I have to assume that the town is flooded."
  }

  seems_to_have_crested = evidence.is_flooded() and not evidence.is_expected_to_rise
  outlook = if seems_to_have_crested { "The town is flooded." } else { flood_in_sight(evidence) }
  "{outlook} {gauge} is silent, so the water may go higher."
}

fn flood_in_sight(evidence: Evidence) -> Text {
  crest = words.meters(evidence.crest)
  if evidence.is_flooded() {
    outlook = if evidence.is_expected_to_rise {
      "should reach {crest}"
    } else if evidence.has_risen {
      "is still rising, but should be near its crest"
    } else {
      "should rise no further"
    }

    return "The town is flooded, and the water {outlook}."
  }

  hours = evidence.floods_in else panic("a flood is in sight")
  "I expect a flood in about {hours.with_noun("hour", "hours")}, reaching {crest}."
}
