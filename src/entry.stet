// Everything that's known about one word, and the changes that commands make to it.
import json { Json }
import ./ids { SenseId }
import ./senses { Gloss, Number, Senses }

pub type Entry { pub readonly word: Text, pub readonly senses: Senses }

pub Entry is Json { is_saved = true }

pub fn Entry.new(word: Str) -> Entry { Entry { word, senses: Senses() } }

pub fn Entry.define(edit self, number: Number, gloss: Gloss) -> SenseId {
  @senses.define(number, gloss)
}
