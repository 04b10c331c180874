// The command line. The comments on its fields and cases are the text of --help.
import cli
import ./citation { Years }
import ./entry { BatchSize }
import ./filing { Filing }
import ./ids { BatchId, QuotationId, SenseId }
import ./senses { Gloss, Number }

// Files quotations under a word's senses, while editors split and merge those senses.
pub data Options {
  folder: cli.File?,  // the shared folder, or else $SLIPS_FOLDER, or else this one
  by: Name?,          // who you are, or else $USER
  command: Command,
}

pub type Command =
  | words  // list the folder's words
  | new(word: Name)  // start an entry for a word
  | show(word: Name)  // print a word's senses, batches and review spool
  | retired(word: Name)  // print what replaced each retired sense
  | list(word: Name, sense: SenseId?)  // print the quotations, or those under one sense
  | review(word: Name)  // print the review spool, with each quotation's history
  | history(word: Name, quotation: QuotationId)  // print one quotation's history
  | define(word: Name, number: Number, gloss: Gloss)  // add a sense
  | reword(word: Name, sense: SenseId, gloss: Gloss)  // change a sense's wording
  | renumber(word: Name, changes: Renumberings)  // give senses new numbers, as in s1=2 s2=1
  | merge(word: Name, senses: List<SenseId>, Merge)  // replace several senses with one
  | split(word: Name, sense: SenseId, Split)  // replace a sense with several
  | refine(word: Name, sense: SenseId, Refine)  // add a round of tests to a sense's split
  // add quotations, from lines of DATE, SOURCE and TEXT with tabs between
  | add(word: Name, file: cli.File?, Add)
  | take_batch(word: Name, Take)       // take a batch, and print its sheet
  | sheet(word: Name, batch: BatchId)  // print a batch's sheet again
  // file quotations, as in q3=2b, q4=s7 or q5=review
  | file(word: Name, batch: BatchId, filings: Filings)
  | release(word: Name, batch: BatchId)         // hand back what's left of a batch
  | recall(word: Name, quotation: QuotationId)  // send a filed quotation to review
  // correct a quotation's date, to a year, a range such as 1590-1610, or '' if it's unknown
  | redate(word: Name, quotation: QuotationId, date: Date)

pub type Filings = List<Filing> where it.size > 0

pub type Renumberings = List<Renumbering> where it.size > 0

pub data Renumbering { sense: SenseId, number: Number }

Renumbering is Shown {
  fn text(self) -> Text { "{@sense}={@number}" }
}

pub Renumbering is FromText {
  misfit = "must be like s4=2b"

  fn read(text: Str) -> Renumbering? {
    (sense, number) = text.cut('=')
    Renumbering { sense: try SenseId.read(sense), number: try Number.of(try number) }
  }
}

// The years are none if the date is unknown.
pub data Date { years: Years? }

Date is Shown {
  fn text(self) -> Text {
    if @years is none { "" } else { citation.date_text(@years) }
  }
}

pub Date is FromText {
  misfit = "must be a year such as 1605, a range such as 1590-1610, or ''"
  fn read(text: Str) -> Date? {
    Date { years: citation.parse_date(text) catch _ { return none } }
  }
}

// `--into` and `--rest` take whatever comes next, so an option would stand in for a forgotten
// gloss.
pub type NewGloss = Gloss
  where not it.starts_with("-"), "a new sense's gloss can't begin with a dash"

pub data Merge {
  into: (Number, NewGloss),  // the new sense
}

pub data Split {
  // a new sense and its test, such as 'river or since:1900', or '' for none
  into: List<(Number, NewGloss, Text)>,
  rest: (Number, NewGloss)?,  // one more new sense, for what fails every test
  dry_run: Bool,              // print where the filed quotations would go, and change nothing
}

pub data Refine {
  tests: List<(SenseId, Text)>,  // one of the split's successors, and its test in this round
  rest: SenseId?,                // the successor for what has failed every test so far
  dry_run: Bool,                 // print where the waiting quotations would go, and change nothing
} where tests.size > 0 or rest is not none, "a round needs --for or --rest"

pub data Take {
  review: BatchSize?,  // take up to this many from the review spool, in place of a waiting batch
}

pub data Add {
  size: BatchSize = 20,  // how many quotations to put in each batch
}

pub type Name = Text where not it.is_blank(), "can't be blank"

pub Options is cli.Cli {
  folder as "-C --folder DIR", by as "--by NAME", command as "COMMAND"
}

pub Command is cli.Cli { take_batch as "take" }
pub Merge is cli.Cli { into as "--into NUMBER GLOSS" }

pub Split is cli.Cli {
  into as "--into NUMBER GLOSS TEST", rest as "--rest NUMBER GLOSS"
}

pub Refine is cli.Cli { tests as "--for SENSE TEST", rest as "--rest SENSE" }
pub Take is cli.Cli { review as "--review COUNT" }
