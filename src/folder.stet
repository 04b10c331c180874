// The shared folder. Each word is one file, which a command replaces whole while other commands on
// that word wait. So a quotation never moves between files, and a crash can't catch it halfway.
import file_changes
import file_details
import file_trees
import io
import json
import unicode
import ./entry { Entry }

const suffix = ".slips"

pub type Problem =
  | no_such_word(Text)
  | word_exists(Text)
  | damaged(word: Text, why: Text)
  | other_word(asked: Text, found: Text)

Problem is Shown {
  fn text(self) -> Text {
    match self {
      :no_such_word(word) => "this folder has no entry for \"{word}\""
      :word_exists(word) => "there's already an entry for \"{word}\""
      :damaged(word, why) => "the entry for \"{word}\" is damaged, and was left as it is: {why}"
      :other_word(asked, found) => "the file for \"{asked}\" holds the entry for \"{found}\""
    }
  }
}

// The file gets the folder's group and permissions, so that no one's umask shuts out a colleague.
pub fn create(folder: Path, word: Str) {
  directory = io.Folder.open_to_edit(folder)

  // A sticky folder, such as /tmp, doesn't let strangers replace a file, so they can't write it.
  is_sticky = file_details.metadata_of(directory).mode & 0o1000 != 0
  (draft_name, draft) = file_changes.create_temp(folder)
  {
    _ = file_details.copy_permissions(directory, draft, mask: if is_sticky { 0o664 } else { 0o666 })
    draft.add(json.encode(Entry(unicode.nfc(word))))
    draft.sync()
    directory.rename_new(draft_name, file_name(word))
  } catch e {
    directory.remove(draft_name)
    if e.reason is not :exists { fail e }
    fail Problem.word_exists(word)
  }
}

pub fn load(folder: Path, word: Str) -> Entry {
  saved = io.read("{folder}/{file_name(word)}") catch io.Error { reason: :missing, .. } {
    fail Problem.no_such_word(word)
  }

  decode(word, saved)
}

// Every change goes through here. It returns the lines that `apply` has to print, once the change
// is on the disk. If `apply` fails, nothing is saved.
pub fn change<E>(
  folder: Path,
  word: Str,
  apply: readonly fn(edit Entry) -> List<Text> fails E,
) -> List<Text> {
  // It's locked once it's open, since adding a slash to a path such as dict/. makes it invalid.
  directory = io.Folder.open_to_edit(folder)
  {
    _with_others = directory.lock(shared: true)
    update(folder, word, apply)
  } catch io.Error { reason: :denied, .. } {
    // A word's lock is private for an instant after it's made, and stays so if its command dies
    // then. With the folder to ourselves, no command is in that instant.
    _alone = directory.lock()
    remove_abandoned_lock(folder, word)
    update(folder, word, apply)
  }
}

// One that can be opened is left to `io.update`, which can tell whether it's still in use.
fn remove_abandoned_lock(folder: Path, word: Str) {
  for name in io.list_names(folder) {
    if name.starts_with(".{file_name(word)}.") and file_trees.is_unfinished(name) {
      path: Path = "{folder}/{name}"
      _ = io.open(path) catch e {
        if e.reason is :denied { io.remove(path) }
      }
    }
  }
}

fn update<E>(
  folder: Path,
  word: Str,
  apply: readonly fn(edit Entry) -> List<Text> fails E,
) -> List<Text> {
  var lines = List<Text>()
  io.update("{folder}/{file_name(word)}", saved => {
    var entry = decode(word, saved else fail Problem.no_such_word(word))
    lines = revise(edit entry, apply)
    json.encode(entry).into_bytes()
  })

  lines
}

// The claims on Entry's methods don't stop a command from putting another entry in its place.
fn revise<E>(
  edit entry: Entry,
  apply: readonly fn(edit Entry) -> List<Text> fails E,
) -> List<Text> {
  claim if succeeds { entry.continues(old entry) }

  apply(edit entry)
}

pub fn words(folder: Path) -> List<Text> {
  io.list_names(folder).filter_map(name => word_in(name)).sorted()
}

// Reading tests the claims of Entry and Senses, so a file that breaks a rule counts as damaged.
fn decode(word: Str, saved: [u8]) -> Entry {
  entry = json.decode_saved<Entry>(saved) catch e { fail Problem.damaged(word, "{e}") }

  // On a disk that ignores case, "Polish" and "polish" have the same file.
  if entry.word != unicode.nfc(word) { fail Problem.other_word(word, entry.word) }
  entry
}

fn file_name(word: Str) -> Text {
  unicode.nfc(word).replace("%", "%25").replace("/", "%2F") + suffix
}

fn word_in(name: Str) -> Text? {
  (try name.strip_suffix(suffix)).replace("%2F", "/").replace("%25", "%")
}

// What's saved is read back as the same entry.
pub proof fn reads_back(entry: Entry) {
  claim json.decode_saved<Entry>(json.encode(entry)) == entry
}
