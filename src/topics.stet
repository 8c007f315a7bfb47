// Questions that ask about something, and not about a numbered rock.
import ./evidence { Sight }
import ./garden { Landmark }
import ./guests { Boots, Habit, Height, Mark }
import ./page
import ./testimony
import ./wording { Wording }

pub type Topic = landmark(Landmark) | mark(Mark) | boots | sacks | people

// A landmark can be asked about by its own name, or by what he took it for.
table landmark_words(landmark: Landmark) -> Str {
  :bucket       => "bucket water"
  :deckchair    => "deckchair chair hammock"
  :hoop         => "croquet hoop trapeze"
  :gnome        => "gnome stiff"
  :wheelbarrow  => "wheelbarrow barrow roof"
  :molehill     => "molehill mole stalactite"
  :marrow_table => "marrow duchess table airship"
  :tea_urn      => "tea urn fountain"
  :coconut_shy  => "coconut shy hairy"
  :tombola      => "tombola barrel"
  :cake_stall   => "cake sponge"
  :bandstand    => "bandstand band boat"
  :maypole      => "maypole jellyfish"
  :puppets      => "punch judy puppet bat"
  :hedge        => "hedge curtain"
}

table habit_words(habit: Habit) -> Str {
  :nodding  => "nodding dozing asleep snore snoring"
  :weeping  => "weeping crying tear"
  :trailing => "trailing scarf rope"
  :twining  => "twining knitting sock"
  :seeding  => "seeding crumb"
  :bushy    => "bushy boa feather"
}

pub fn topics_in(wording: Wording) -> List<Topic> {
  var topics = List<Topic>()
  for landmark in Landmark.all {
    is_small_man = landmark == :gnome and wording.mentions("small") and wording.mentions("man men")
    if is_small_man or wording.mentions(landmark_words(landmark)) {
      topics.push(:landmark(landmark))
    }
  }

  if wording.mentions("boot feet") {
    colors = Boots.all.filter(color => wording.mentions(color.name))
    if colors.is_empty() { topics.push(:boots) }
    for color in colors { topics.push(:mark(:boots(color))) }
  }

  for habit in Habit.all {
    if wording.mentions(habit_words(habit)) { topics.push(:mark(:habit(habit))) }
  }

  for height in Height.all {
    if wording.mentions(height.name) { topics.push(:mark(:height(height))) }
  }

  if wording.mentions("sack") { topics.push(:sacks) }
  if topics.is_empty() and wording.mentions("who anyone anybody someone people figure") {
    topics.push(:people)
  }

  topics
}

pub fn Topic.covers(self, sight: Sight) -> Bool {
  match self {
    :landmark(:hedge) => sight is :thing(:hedge) | :figure(:height(_))
    :landmark(landmark) => sight.landmark() == landmark
    :mark(mark) => sight == :figure(mark)
    :boots => sight is :figure(:boots(_))
    :sacks => sight is :figure(:height(_))
    :people => sight is :figure(_)
  }
}

// He repeats the topic, so that his answer is true even if the question was misunderstood.
pub fn Topic.echo(self) -> Text {
  match self {
    :landmark(landmark) => "What you call the {landmark.title}"
    :mark(mark) => page.capitalized(testimony.described(mark))
    :boots => "Boots"
    :sacks => "Sacks"
    :people => "People"
  }
}

// A question that no glimpse answers. The first whose words appear is the one that's meant.
pub table Remark | words: Str {
  culprit        | "thief stole steal stolen took culprit guilty whodunnit"
  bearing        | "way direction north south east west"
  tipping        | "far tip tipped left right"
  honesty        | "lie lying liar truth sure honest"
  flop           | "flop"
  fall           | "why back upside"
  food           | "dandelion lettuce"
  greeting       | "hello hi morning evening"
  thanks         | "thank sorry"
}

pub table reply_to(remark: Remark) -> Str {
  :culprit  => "I saw several people, a piece at a time. None of the pieces was labelled."
  :bearing  => "Which way? Up, mostly. I had a left and a right. The compass is your affair."
  :tipping  => "Left, then right, by turns. Six small rocks, six bold, and six quite wild."
  :honesty  => "I have not told a lie in a hundred and four years. There has never been time."
  :flop     => "I am saving that for the end. Accuse someone, and you shall have it."
  :fall     => "There was a dandelion. I do not wish to go into it."
  :food     => "How kind. But a witness cannot accept gifts. Leave it just there."
  :greeting => "Good evening. I am well, and the right way up. Ask me what happened."
  :thanks   => "Not at all. It is pleasant to be asked, rather than stepped over."
}

pub fn remark_on(wording: Wording) -> Remark? {
  if wording.words == ["who", "did", "it"] { return :culprit }
  if wording.words == ["how", "are", "you"] { return :greeting }
  Remark.all.first_where(remark => wording.mentions(remark.words))
}
