// The command line. The comments on its fields and cases are the text of --help.
import cli
import ./senses { Gloss, Number }

// Files quotations under a word's senses, while editors split and merge those senses.
pub data Options {
  folder: cli.File?,  // the shared folder, or else $SLIPS_FOLDER, or else this one
  command: Command,
}

pub type Command =
  | words                                             // list the folder's words
  | new(word: Word)                                   // start an entry for a word
  | show(word: Word)                                  // print a word's senses
  | define(word: Word, number: Number, gloss: Gloss)  // add a sense

pub type Word = Text where not it.is_blank(), "can't be blank"

pub Options is cli.Cli { folder as "-C --folder DIR", command as "COMMAND" }
