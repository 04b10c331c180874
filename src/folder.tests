import system { FakeDisk }

with Fs, Disk, FileInfo, FileControl = FakeDisk.new()

fn define(word: Str, number: Str) {
  _ = change(".", word, (edit entry) => ["{entry.define("{number}", "gloss")}"])
}

test "whatever a crash leaves, a colleague who can't open it can carry on" {
  create(".", "bank")
  define("bank", "1")

  Disk.power_loss_after = each(0..20)
  {
    define("bank", "2")
    create(".", "set")
  } catch _ {}

  Disk.restart(each(0..10))

  for name in io.list_names(".") {
    if not name.ends_with(".slips") { file_details.chmod("./{name}", 0) }
  }

  for word in words(".") {
    before = load(".", word).senses.all.map(sense => sense.number)
    define(word, "3")
    expect load(".", word).senses.all.map(sense => sense.number) == before + ["3"]
  }
}
