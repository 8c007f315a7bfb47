import ./detective { Answer, Findings, Glimpse, Place, between, investigate, on_one_line }
import ./inquiry { Inquiry }
import ./mystery { CaseNumber, deal }
import ./sample
import ./villagers { Villager }

fn sample_mystery() -> Mystery {
  Mystery.of(sample.afternoon(), sample.haze) else panic("the sample is solvable")
}

test "every accusation gets a true verdict and the whole story" (
  number: CaseNumber,
  accused: GuestIndex,
) {
  mystery = deal(number)
  truth = mystery.truth
  text = ending(mystery, accused, Notebook(), 0).replace("\n", " ")
  expect text.contains("YOU ARE RIGHT") == (accused == truth.thief)
  expect text.contains("YOU ARE WRONG") == (accused != truth.thief)
  expect text.contains("The thief is {name_of(truth, truth.thief)}.")
  for deed in ["crept up", "eased the Duchess", "stuffed that sack"] {
    expect text.count(deed) == 1
  }

  expect text.count("spun him") == 5 and text.ends_with("FLOP.")
}

test "a wrong accusation is answered with the glimpse that clears the guest" {
  expect verdict(sample_mystery(), 3).contains(
    "At 3:20 the witness saw someone of a weeping habit by the marrow table, where nobody claims "
      + "to have been. And you've picked someone of a nodding habit."
  )
}

test "a spell is retold with real names and places" {
  expect retold_spell(sample_mystery(), 1)
    == "Then a Morris dancer spun him to face east. On his right, by the north gnome, was "
      + "Reverend Plumb, rooted to the spot. At 2:40, on his left, Major Burdock crept up to the "
      + "south bucket in green boots, to see when the judges would go to tea."
}

// What one sentence of the retelling says. Only a deed has a time.
type Scene { time: Text?, is_left: Bool, places: List<Place>, surnames: List<Text>, doing: Text? }

const deeds: List<Text> = ["crept up", "eased the Duchess", "stuffed that sack"]
const doings: List<Text> = deeds + ["rooted to the spot", "having an alibi", "table, bare"]

fn Findings.read_scene(self, sentence: Str) -> Scene {
  Scene {
    time: if sentence.starts_with("At ") { between(sentence, "At ", ",") } else { none },
    is_left: sentence.contains("his left"),
    places: @places_in(sentence.cut('(').0),
    surnames: @suspects
      .map(suspect => copy suspect.surname)
      .filter(name => sentence.contains(name)),
    doing: doings.first_where(doing => sentence.contains(doing)),
  }
}

// Whether the glimpse shows the thief away from the packet's position.
fn Findings.is_deed(self, answer: Answer, glimpse: Glimpse) -> Bool {
  place = glimpse.place(answer.heads[glimpse.spell])
  glimpse.word != @landmarks[place] and @suspects.all(suspect => suspect.place != place)
}

// The scene that the detective has worked out for a glimpse.
fn Findings.scene_of(self, answer: Answer, glimpse: Glimpse) -> Scene {
  place = glimpse.place(answer.heads[glimpse.spell])
  var scene = Scene {
    time: none,
    is_left: glimpse.is_left,
    places: [place],
    surnames: [],
    doing: none,
  }

  if @is_deed(answer, glimpse) {
    scene.time = glimpse.time
    scene.surnames = [answer.thief.surname]
    scene.doing = deeds[glimpse.ring]
  } else if @suspects.first_where(suspect => suspect.place == place) is some(guest) {
    scene.surnames = [guest.surname]
    scene.doing = if guest == answer.thief { "having an alibi" } else { "rooted to the spot" }
  } else if glimpse.word == "MARROW" and glimpse.time > @deed_in(answer, 1).time {
    scene.doing = "table, bare"
  }

  scene
}

fn Findings.deed_in(self, answer: Answer, ring: Int) -> Glimpse {
  [deed] = @glimpses.filter(glimpse => glimpse.ring == ring and @is_deed(answer, glimpse))
    else panic("the thief is glimpsed away once in each ring")
  deed
}

fn retells_what_was_seen(number: CaseNumber) {
  mystery = deal(number)
  var inquiry = Inquiry(mystery.evidence)
  findings = investigate(edit inquiry)
  answer = findings.answer()
  told =
    ending(mystery, 0, Notebook(), 0).split_text("\n\n").map(paragraph => on_one_line(paragraph))
  expect told.size == 13  // four to judge and begin, one for each spell, and three to close

  for spell, paragraph in told[4..10] {
    var scenes = List<Scene>()
    for glimpse in findings.glimpses.filter(glimpse => glimpse.spell == spell) {
      scenes.push_unique(findings.scene_of(answer, glimpse))
    }

    sentences = paragraph.split_text(". ").list()[if spell == 0 { 2 } else { 1 }..]
    expect sentences.map(sentence => findings.read_scene(sentence)) == scenes
    if spell > 0 {
      expect between(paragraph, "Then ", " spun")
        == between(findings.bumps[spell - 1], "struck by ", ".")
    }
  }

  for ring in 0..3 {
    deed = findings.deed_in(answer, ring)
    expect between(told.join(" "), "At {deed.time}, on", ".").contains(deed.word.lower_ascii())
  }

  (getaway, hiding) = (findings.deed_in(answer, 2), told[10])
  expect findings.places_in(between(hiding, "out of ", ","))
    == [getaway.place(answer.heads[getaway.spell])]

  villager =
    Villager.from_name(answer.thief.surname.lower_ascii()) else panic("a thief is a villager")
  expect hiding.ends_with("{answer.thief.surname} do it? {villager.motive}")
}

test "the retelling has who stood where, and each deed's time and place" {
  retells_what_was_seen(each(1..=200))
}

test "for any case number, the retelling agrees with what he saw" (number: CaseNumber) {
  retells_what_was_seen(number)
}

test "each guest gets the verdict that the printed words lead to, and the same story" {
  mystery = deal(each(1..=50))
  var inquiry = Inquiry(mystery.evidence)
  findings = investigate(edit inquiry)
  answer = findings.answer()
  story = ending(mystery, 0, Notebook(), 0).cut_text("THE AFTERNOON").1
  for suspect in findings.suspects {
    :accuse(guest) = inquiry.answer("accuse {suspect.surname}") else panic("that's an accusation")
    text = ending(mystery, guest, Notebook(), 0)
    expect text.cut_text("THE AFTERNOON").1 == story

    judged = on_one_line(text.split_text("\n\n").list()[..2].join(" "))
    expect judged.words().get(4)?.trim_chars(ascii_set(".,")) == suspect.surname
    expect judged.ends_with(" {answer.thief.surname}.")
    expect judged.contains("YOU ARE RIGHT") == (suspect == answer.thief)
    if suspect == answer.thief { continue }

    // The constable's reason is one of the deeds, whose mark this guest lacks.
    time = between(judged, "\"At ", " ")
    deed = findings.glimpses.first_where(glimpse => glimpse.time == time) else panic("{judged}")
    expect findings.is_deed(answer, deed) and not suspect.packet.contains(deed.word)
    expect between(judged, " saw ", " by ").contains(deed.word.lower_ascii())
    expect findings.places_in(between(judged, " by ", ","))
      == [deed.place(answer.heads[deed.spell])]

    picked = between(judged, "picked ", ".").words().map(word => page.capitalized(word))
    expect picked.count(word => suspect.packet.contains(" {word}")) == 1
    expect not picked.has(deed.word)
  }
}
