// What the player has found out so far.
import ./evidence { Bump, Fete, Spell, bump_count }
import ./rocking { Rock, rock_count }

pub type Notebook {
  pub readonly has_rock: [Bool; rock_count] = [false; rock_count],
  pub readonly has_bump: [Bool; bump_count] = [false; bump_count],
}

pub fn Notebook.new() -> Notebook { Notebook {} }

pub fn Notebook.note_rock(edit self, rock: Rock) { @has_rock[rock] = true }

pub fn Notebook.note_bump(edit self, bump: Bump) { @has_bump[bump] = true }

// Whether he has told all of a spell's glimpses, and the bump that ended it.
pub fn Notebook.has_spell(self, fete: Fete, spell: Spell) -> Bool {
  fete.rocks_in(spell).all(rock => @has_rock[rock]) and (spell == bump_count or @has_bump[spell])
}
