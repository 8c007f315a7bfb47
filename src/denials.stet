// What the tortoise says when he has nothing to tell.
import ./page
import ./rocking { Rock }
import ./runs
import ./stretches { Form }
import ./topics { Topic }

// For a topic that none of these rocks shows. With no rocks given, no glimpse at all shows it.
pub fn of_sight(topic: Topic, among: [Rock]?) -> Text {
  denial = if among is some(rocks) { not_in(topic, rocks) } else { never_seen(topic) }
  page.prose("\"{topic.echo()}? {denial}\"")
}

// He may have looked at a landmark's spot without seeing it.
const warning = "But people will stand in front of things."

table never_seen(topic: Topic) -> Text {
  :landmark(:marrow_table) => "Someone may have been in front of it. I did see sacks, later on."
  :landmark(_)             => "I never saw it. {warning}"
  else                     => "Not in any glimpse of mine."
}

// He names the rocks, so that it's true even if he mistook the time. Every landmark gets the
// warning, since saying which was hidden would give away a bearing.
pub fn not_in(topic: Topic, rocks: [Rock]) -> Text {
  denial = "Not in {runs.named(rocks)}."
  if topic is :landmark(_) { "{denial} {warning}" } else { denial }
}

// `form` is how the time was asked for, or none if it was in several ways.
pub table of_bumps(form: Form?) -> Str {
  some(:before) => `"Not before that."`
  some(:after)  => `"Not after that."`
  else          => `"Not in that time."`
}

pub const no_such_time = `"I rocked once every ten minutes, from 2:00 to 4:50. The rest was sky."`
