// slips: files quotations under a word's senses, while editors split and merge those senses.
import cli
import io
import printf
import settings
import system
import ./folder
import ./options { Command, Options }
import ./refusal { Refusal }
import ./report

// No command writes in any other way, so each takes its turn and is all or nothing.
claim never uses files except [files.read, folder.create, folder.change]

fn main() -> u8 {
  options = cli.read<Options>("slips") catch e { return cli.report(e) }
  lines = run(options) catch e {
    return complain(
      if e is Refusal(_) | folder.Problem(:no_such_word(_) | :word_exists(_)) { 1 } else { 2 },
      "{e}",
    )
  }

  // Nothing is printed until the change is saved, so a slow terminal holds nobody else up.
  io.with_stdout(
    add => for line in lines { add("{printf.replace_control_chars(line)}\n") }
  ) catch e {
    return complain(3, "the command was carried out, but its output was lost: {e}")
  }

  0
}

fn complain(exit_code: u8, message: Str) -> u8 {
  io.report(exit_code, "slips: {system.unquoted_line(message)}")
}

// Carries out the command, and returns the lines to print.
fn run(options: Options) -> List<Text> {
  shared = options.folder?.path() else settings.path("SLIPS_FOLDER") else "."
  match options.command {
    :words => folder.words(shared)
    :new(word) => {
      folder.create(shared, word)
      ["started {word}"]
    }
    :show(word) => report.overview(folder.load(shared, word))
    :define(word, number, gloss) => folder.change(shared, word, (edit entry) => {
      id = entry.define(number, gloss)
      ["defined {report.sense(entry.senses, id)}"]
    })
  }
}
