// What the page says about each thing that happens.
import ./rules/bed { draft }
import ./rules/chart { Sounding }
import ./rules/compass
import ./rules/delta { Site }
import ./rules/grid { Cell }
import ./rules/plan { Goal, Plan }
import ./rules/rumor { Rumor }
import ./rules/tide
import ./rules/voyage { Outcome, Voyage, minutes_to_shove_off }

pub const welcome =
  "Your boat needs {draft} inches of water. Cast the line to learn what lies ahead."

pub const welcome_back = "You take up the pole where you left it."
pub const waiting = "You sit and watch the tide. Steer or cast to stop waiting."
pub const course_shut = "You stop short. Your chart now shows too little water ahead."
pub const on_passage = "You keep to proven water."
pub const off_paper = "That's beyond the edge of your chart."
pub const passage_stopped = "You break off the passage."

// With a true minus sign.
pub fn signed(inches: Int) -> Text {
  if inches < 0 { "−{-inches}" } else { "{inches}" }
}

pub fn on_outcome(outcome: Outcome, voyage: Voyage) -> Text {
  match outcome {
    :moved => ""
    :grounded => "Aground! Shoving off costs {minutes_to_shove_off} minutes."
      + " Sound for deeper water, or wait for more tide."
    :stranded => "The ebb has stranded you. You'll float again at {tide.clock(voyage.afloat_at())}."
    :at_edge => "Your paper ends here. Turn back to the delta."
    :sounded(sounding) => on_sounding(sounding)
    :dry => "The lead lands out of the water, so there's no reading."
    :too_far => "The line won't reach that far."
    :waited => "It's {tide.clock(voyage.minute)}, and the tide stands at {voyage.tide()} in."
  }
}

fn on_sounding(sounding: Sounding) -> Text {
  "{tide.clock(sounding.minute)} · {sounding.reading} in on the line"
    + " − {tide.height(sounding.minute)} of tide = {signed(sounding.corrected())} on the chart"
}

pub fn on_course(course: [Cell], boat: Cell, goal: Cell) -> Text {
  if goal == boat { return "You're there already." }
  end = course.first()
    else return "Your chart shows no way there on this tide. Sound further, or wait."
  if end == goal { "Steering by your chart." } else { "Steering as near as your chart allows." }
}

pub fn goal_name(goal: Goal, voyage: Voyage) -> Text {
  match goal {
    :place(site) => site.name
    :spot(cell) if cell == voyage.delta.start => "The start"
    :spot(cell) => "Your track at ({cell.x}, {cell.y})"
  }
}

pub fn on_passage_made(plan: Plan, voyage: Voyage) -> Text {
  "{goal_name(plan.goal, voyage)}: you've arrived. It's {day_and_hour(voyage.minute)},"
    + " and the promise was {day_and_hour(plan.at_the_latest())}."
}

pub fn day_and_hour(minute: tide.Minute) -> Text { "Day {tide.day(minute)}, {tide.clock(minute)}" }

pub fn whereabouts(word: Rumor, voyage: Voyage) -> Text {
  boat = voyage.boat.middle()
  if (word.middle - boat).length() < rumor.vagueness { return "close by" }
  compass.name(compass.bearing(boat, word.middle))
}

const greetings: List<Text> = [
  "Someone lowers a basket of smoked eel.",
  "Children wave from the ladders.",
  "A net mender takes your rope.",
  "They ask how you found the channel.",
  "An old woman nods over your chart.",
  "There's tea, and a dry place to sit.",
]

pub fn on_arrival(site: Site, voyage: Voyage) -> Text {
  scene = match site.kind {
    :village => greetings[voyage.arrivals.size % greetings.size][..]
    :sea => "The water clears, and a swell lifts the bow."
  }

  word = rumor.latest(voyage) else return scene
  subject = if word.site.kind == :sea { "The one way to the sea" } else { word.site.name }
  warning = if word.needs_high_water(voyage) { ", over a bar that needs high water" } else { "" }
  "{scene} {subject} is said to lie {whereabouts(word, voyage)}{warning}."
}

// What's said when nothing has just happened.
pub fn advice(voyage: Voyage, keeps_sounding: Bool) -> Text {
  if voyage.is_complete() {
    return "Everything is found, but there's always more to sound."
  }

  if not keeps_sounding {
    return "Turn on Keep sounding, and the line is cast for you as you go."
  }

  if voyage.arrivals.is_empty() { return "Look for smoke over the reeds." }
  "Click your chart to go back through water that you've sounded."
}
