// What both screens say while the file that the learner named doesn't exist.
import io
import system { FakeDisk }
import ./screens { escape, press, words_after }
import ./stock_file { StockFile }
import ./view { App }

with Fs, Disk, FileInfo, FileControl = FakeDisk.new()

fn open_named(path: Path) -> App { App.new(StockFile.open(:named(path)), 1) }

const notice = "doesn't exist yet, so this is the built-in stock. "
  + "Your first edit creates it, if its folder exists."

const missing_notice = "wrods.txt {notice}"

test "both screens say that a named file doesn't exist, until an edit is saved" {
  var app = open_named("wrods.txt")
  expect words_after(edit app, "").contains(missing_notice)
  expect words_after(edit app, "\t").contains(missing_notice)
  refused = words_after(edit app, "anoun kala\r")
  expect refused.contains("Not saved") and refused.contains(missing_notice)

  expect not words_after(edit app, " | fish\r").contains("exist") and Fs.files.has("wrods.txt")
  expect not words_after(edit app, "\t").contains("exist") and not app.is_editing
  app = open_named("wrods.txt")
  expect not words_after(edit app, "").contains("exist")
}

test "a save says that its folder is missing, and works once that's made" {
  var app = open_named("no/such/s.txt")
  for keys in ["", "\t"] {
    expect words_after(edit app, keys).contains("no/such/s.txt {notice}")
  }

  refused = words_after(edit app, "anoun työ | work\r")
  expect refused.contains("Not saved: the folder no/such doesn't exist")
  expect refused.contains("> noun työ | work") and not io.exists("no")

  io.make_folders("no/such")
  expect not words_after(edit app, "\r").contains("exist")
  expect Fs.files["no/such/s.txt"].contains("\nnoun työ | work\n")
  expect not words_after(edit app, "\t").contains("exist") and not app.is_editing
}

type Happening = answer | toggle_rules | good_edit | bad_edit | reload | written | garbled | deleted
type Happenings = List<Happening> where it.size <= 12

test "whatever happens, the notice stays until the file has been saved or found" (all: Happenings) {
  var app = open_named("wrods.txt"), is_due = true
  for happening in all {
    exists = Fs.files.has("wrods.txt")
    match happening {
      :answer => _ = press(edit app, "x\r")
      :toggle_rules => _ = press(edit app, "?")
      :good_edit => _ = press(edit app, "\ta# note\r")
      :bad_edit => _ = press(edit app, "\tanonsense\r")
      :reload => _ = press(edit app, "\tr")
      :written => io.save("wrods.txt", "neutral e\nending genitive | n | weak | _'s\nnoun te | you")
      :garbled => io.save("wrods.txt", "nonsense")
      :deleted => io.remove("wrods.txt")
    }

    // An edit is refused if the file has appeared since the start.
    if (happening is :good_edit and not exists) or (happening is :reload and exists) {
      is_due = false
    }

    while app.is_editing { _ = press(edit app, escape) }
    for _screen in ["stock", "drill"] {
      expect words_after(edit app, "\t").contains(missing_notice) == is_due
    }
  }
}
