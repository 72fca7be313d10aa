import test_tabs { BrowserTab, css, open_tab, role }
import ./fixture {
  build, case_row, figures, in_march, lanes, open_log, open_march, paste_log, small_log, typed,
}

with test_tabs

test "a pasted log is summed up, and then builds the board" {
  tab = typed(small_log)
  expect tab.texts(css(".alert"))
    == ["22 events in 7 cases, with 5 statuses, from 1 Mar 2026 to 31 Mar 2026."]
  build(tab)
  expect lanes(tab) == "Intake 1, Carrier 0, Provider 0, Info 1, Decision 5"
  expect tab.texts(css(".lane footer"))
    == ["14 days in all", "14 days in all", "7 days in all", "14 days in all", "0 days in all"]
}

test "text that can't make a board says why" {
  (text, reason) = each(
    ("hello", "Each row needs three cells"),
    ("a,b,c\nd,e,f", "No row has a case number"),
    ("a,b,2026-03-01\nc,\"d,2026-03-02", "Line 2 can't be read"),
  )
  tab = typed(text)
  expect tab.has_text(role(:alert), reason) and tab.is_disabled("Build the board")
}

test "rows that are left out are listed, and can be mended later" {
  set_time_limit(120s)
  tab = typed("{small_log}\nA,Info,yesterday\n,Info,2026-03-09")
  expect tab.texts(css(".skipped li"))
    == ["Line 24: “yesterday” isn't a time.", "Line 25: it has no case number."]
  build(tab)
  expect tab.has_text(css(".about"), "2 rows left out")
  tab.click("Review the log")
  tab.type("Rows of the log", tab.value("Rows of the log").replace("yesterday", "2026-03-09"))
  build(tab)
  expect tab.has_text(css(".about"), "1 row left out")
    and lanes(tab).ends_with("Info 2, Decision 4")
}

test "every row that's left out is counted, and the first 50 are listed" {
  set_time_limit(120s)
  steady = in_march("A", [("Intake", 1), ("Sent", 2), ("Decision", 3)])
  tab = typed("Case,Status,Time\n{steady}" + in_march("", [("Sent", 2)]).repeat(60))
  expect tab.texts(css(".skipped p")) == ["60 rows will be left out, unless mended above."]
  expect tab.texts(css(".skipped li"))
    == List.filled_by(50, i => "Line {i + 5}: it has no case number.")
  build(tab)
  expect tab.texts(css(".about"))
    == ["Your log: 1 case, 1 Mar 2026 to 3 Mar 2026, 60 rows left out"]
  expect figures(tab)[2] == "1"
}

test "a first row that may reopen its case is listed as left out, and isn't taken for a header" {
  tab = typed("7,Reopened,3 Mrach 2026\n7,Closed,2026-03-02\n7,Intake,2026-03-01")
  expect tab.texts(css(".skipped li")) == ["Line 1: “3 Mrach 2026” isn't a time."]
  build(tab)
  expect case_row(tab, "7") == "7 | Intake → Closed | Probably closed | 0 | 1"
  expect figures(tab)[2] == "0"
}

test "a wrong guess at the fields or the dates can be put right" {
  tab = typed("7,Ana,Intake,03/04/2026\n7,Bo,Closed,03/09/2026")
  tab.type("Status", "1: 7")
  expect tab.is_disabled("Build the board")
  tab.type("Status", "3: Intake")
  expect tab.has_text(css(".alert.warning"), "read both ways")
  tab.type("Dates", "Day first")
  build(tab)
  expect lanes(tab) == "Intake 0, Closed 1"
  expect tab.texts(css(".about")) == ["Your log: 1 case, 3 Apr 2026 to 3 Sep 2026"]
}

test "one mistyped date can't force the wrong order on the rest" {
  tab = typed("7,Intake,03/04/2026\n7,Closed,03/09/2026\n8,Intake,30/04/2026")
  tab.type("Dates", "Month first")
  expect tab.has_text(css(".alert.success"), "from 4 Mar 2026 to 9 Mar 2026")
  expect tab.texts(css(".skipped li")) == ["Line 3: “30/04/2026” isn't a time."]
}

test "a dropped file is read, unless it isn't text" {
  set_time_limit(120s)
  tab = typed("")
  tab.add_file("log.xlsx", "application/zip", [0xff, 0xfe, 0x00])
  tab.drop_files(css(".drop-zone"), ["log.xlsx"])
  expect tab.has_text(role(:alert), "isn't UTF-8 text")
  tab.add_file("log.csv", "text/csv", small_log.bytes)
  tab.drop_files(css(".drop-zone"), ["log.csv"])
  expect tab.count(role(:alert)) == 0 and tab.is_enabled("Build the board")
}

test "canceling leaves the board as it was" {
  tab = typed(small_log)
  tab.click("Cancel")
  expect tab.has_text(css(".about"), "An invented sample")
}

test "the log outlasts a reload, until it's forgotten" {
  tab = open_log()
  tab.reload()
  expect tab.has_text(css(".about"), "Your log: 7 cases")
  tab.click("Forget it")
  tab.click("Forget")
  expect tab.has_text(css(".about"), "An invented sample")
  expect tab.stored_keys(:local)
    .all(key => not (tab.stored(:local, key) else "").contains("Provider"))
}

test "a log that's too large to save still opens, with a warning" {
  tab = typed(small_log)
  tab.set_storage_full(true)
  build(tab)
  expect tab.has_text(css(".about"), "Your log: 7 cases")
  expect tab.has_text(role(:alert), "couldn't save")
}

test "a mistyped year is pointed out, since it would age every open case" {
  tab = typed("{small_log}\nF,Carrier,2062-03-31")
  expect tab.has_text(css(".alert.warning"), "Line 24 is dated 31 Mar 2062")
}

test "a row that two ditto marks turn into part of a note is pointed out" {
  tab = typed("""
    Case,Status,Time,Note
    1,Intake,2026-03-01,No signal
    1,Closed,2026-03-02,"
    1,Reopened,2026-03-03,"
    """)
  expect tab.has_text(css("dialog"), "Line 4 looks like a row, but isn't read")
  tab.type("Rows of the log", tab.value("Rows of the log").replace(`"`, ""))
  expect tab.count(css(".alert.warning")) == 0
}

const notes = ["fine", `"`, `"No signal`, `cable 5"`, "\"two\nlines\""]

test "whatever quotes its notes have, a log is read in full, or else the dialog says so" {
  set_time_limit(120s)
  mark = each(",", "\t")
  tab = typed("")
  for first in notes {
    for second in notes {
      rows = [
        "Case|Status|Time|Note",
        "1|a|2026-03-01|{first}",
        "1|b|2026-03-02|",
        "1|c|2026-03-03|{second}",
      ]
      tab.type("Rows of the log", rows.join("\n").replace("|", mark))
      is_whole = tab.has_text(css("dialog"), "3 events")
      expect is_whole == (tab.count(css(".alert.warning, .alert.danger")) == 0)
    }
  }
}

test "a case that's reopened after lunch is open, beside the time at which it was filed" {
  tab = open_log("""
    Case,Filed on,Filed at,Status,Date,Time
    1,2026-03-01,06:00,Intake,2026-03-01,06:00
    1,2026-03-01,06:00,Closed,2026-03-03,09:00
    1,2026-03-01,06:00,Intake,2026-03-03,18:00
    """)
  expect case_row(tab, "1") == "1 | Intake → Closed → Intake | Open | 0 | 2.5 so far"
}

test "she can say that a field such as 0:45 isn't the time of day" {
  tab = typed("Case,Status,Date,Effort\n1,Intake,2026-03-01,0:45\n1,Carrier,2026-03-01,0:05")
  tab.type("Time of day", "No other field")
  build(tab)
  expect case_row(tab, "1") == "1 | Intake → Carrier ? uncertain | Open | 0 | 0 so far"
}

test "her choice of fields outlasts mending a row of a file from Windows" {
  set_time_limit(120s)
  text = "Case,Old status,New status,Time\r\n1,New,Closed,2026-03-01\r\n1,Closed,Reopened,soon\r\n"
  tab = typed("")
  tab.add_file("log.csv", "text/csv", text.bytes)
  tab.drop_files(css(".drop-zone"), ["log.csv"])
  expect tab.value("Status") == "2"
  tab.type("Status", "2: Old status")
  tab.type("Rows of the log", tab.value("Rows of the log").replace("soon", "2026-03-02"))
  build(tab)
  expect case_row(tab, "1") == "1 | New → Closed | Closed | 0 | 1"
}

test "her choices outlast a change to any one line, now or on review, but not another log" {
  set_time_limit(120s)
  var lines: List<Text> = [
    "Case,Who,What,When", "7,Ana,Intake,03/04/2026", "7,Bo,Closed,03/09/2026",
  ]
  tab = typed(lines.join("\n"))
  tab.type("Status", "3: What")
  tab.type("Dates", "Day first")
  if each(false, true) {
    build(tab)
    tab.click("Review the log")
  }

  changed = each(0..3)
  if each(false, true) { lines[changed].add(",x") } else { _ = lines.remove(changed) }
  tab.type("Rows of the log", lines.join("\n"))
  expect tab.value("Status") == "2" and tab.value("Dates") == "day_first"
  expect tab.is_checked("The first row is a header") == lines[0].starts_with("Case")

  tab.type("Rows of the log", "8,Intake,03/04/2026\n8,Closed,03/09/2026")
  expect tab.value("Status") == "1" and tab.value("Dates") == "month_first"
}

test "Escape doesn't throw away her mending without asking" {
  tab = open_log()
  tab.click("Review the log")
  tab.type("Rows of the log", "{small_log}\nH,Intake,2026-03-09")
  tab.press("escape")
  expect tab.is_visible("Discard your changes?")
  tab.click("Keep editing")
  build(tab)
  expect tab.has_text(css(".about"), "8 cases")
}

test "Escape asks just when the dialog holds text or a choice that isn't saved" {
  set_time_limit(120s)
  tab = open_log()
  (opener, work) = each(
    ("Paste a log", "none"),
    ("Paste a log", "text"),
    ("Review the log", "none"),
    ("Review the log", "text"),
    ("Review the log", "choice"),
  )
  tab.click(opener)
  if work == "text" { tab.type("Rows of the log", "H,Intake,2026-03-09") }
  if work == "choice" { tab.click("The first row is a header") }
  tab.press("escape")
  expect tab.is_visible("Discard your changes?") == (work != "none")
  if work != "none" { tab.click("Discard") }
  expect tab.count(css("dialog")) == 0 and tab.has_text(css(".about"), "7 cases")
}

fn warns_of_replacing(tab: BrowserTab) -> Bool {
  tab.has_text(css("dialog"), "Building the board replaces your saved log")
}

test "a row with no case number marks no case, and pasting over that log says what's lost" {
  tab = open_march(
    in_march("K", [("Intake", 1), ("Carrier", 2), ("Decision", 5)]) + in_march("", [("Carrier", 9)])
  )
  expect tab.has_text(css(".about"), "1 row left out") and figures(tab)[2] == "1"
  tab.click("Paste a log")
  expect warns_of_replacing(tab)
}

test "however she came to it, the dialog warns just when building would lose a log of hers" {
  set_time_limit(120s)
  tab = open_tab("/")
  past = each("nothing", "pasted", "reloaded", "forgotten", "pasted in another tab")
  if past != "nothing" {
    paste_log(if past == "pasted in another tab" { open_tab("/") } else { tab }, small_log)
  }

  if past == "reloaded" { tab.reload() }
  if past == "forgotten" {
    for button in ["Forget it", "Forget"] { tab.click(button) }
  }

  has_log = past != "nothing" and past != "forgotten"
  if has_log {
    tab.click("Review the log")
    expect not warns_of_replacing(tab)
    tab.click("Cancel")
  }

  tab.click("Paste a log")
  expect warns_of_replacing(tab) == has_log
  tab.type("Rows of the log", "H,Intake,2026-03-09")
  expect warns_of_replacing(tab) == has_log
}

const one_case = "“TC-1” and “tc-1” are one case, like any numbers that differ only in capitals"

fn reopened_in_small_letters() -> Text {
  in_march("Z", [("Intake", 1), ("Carrier", 2), ("Decision", 31)])
    + in_march("TC-1", [("Intake", 1), ("Carrier", 2), ("Decision", 5)])
    + in_march("tc-1", [("Carrier", 9)])
}

test "a case that's reopened as tc-1 is open, unless she says that capitals tell cases apart" {
  tab = open_march(reopened_in_small_letters())
  expect tab.has_text(css(".about"), "3 cases") and figures(tab)[2] == "0"
  expect case_row(tab, "TC-1")
    == "TC-1 | Intake → Carrier → Decision → Carrier | Open | 22 | 30 so far"

  tab.click("Review the log")
  expect tab.is_checked(one_case)
  tab.click(one_case)
  build(tab)
  if each(false, true) { tab.reload() }
  expect tab.has_text(css(".about"), "4 cases") and figures(tab)[2] == "1"
  expect case_row(tab, "TC-1") == "TC-1 | Intake → Carrier → Decision | Closed | 0 | 4"
  tab.click("Review the log")
  expect not tab.is_checked(one_case)
}

test "a row that's left out as tc-1 casts doubt on TC-1, even if it's the first row" {
  rows = "TC-1,Intake,2026-03-01\nTC-1,Closed,2026-03-02\n"
  bad = "tc-1,Reopened,3 Mrach 2026\n"
  (text, first_spelling) = each((rows + bad, "TC-1"), (bad + rows, "tc-1"))
  tab = typed(text)
  expect tab.count(css(".skipped li")) == 1 and tab.has_text(css("dialog"), "only in capitals")
  build(tab)
  expect case_row(tab, first_spelling)
    == "{first_spelling} | Intake → Closed | Probably closed | 0 | 1"
}

test "a log with no such numbers has no such checkbox" {
  tab = typed(
    "Case,Status,Time\n" + in_march("B", [("Intake", 1), ("Carrier", 2), ("Decision deferred", 5)])
  )
  expect not tab.has_text(css("dialog"), "capitals")
}

test "a log that was saved before there was a checkbox counts as ticked" {
  tab = open_tab("/")
  text = reopened_in_small_letters().replace("\n", `\n`)
  layout = `{"case":0,"status":1,"time":2,"has_header":false,"date_order":"day_first"}`
  tab.store(:local, "log", `{"source":{"text":"` + text + `","layout":` + layout + "}}")
  tab.reload()
  expect tab.has_text(css(".about"), "Your log: 2 cases")
  tab.click("Review the log")
  expect tab.is_checked(one_case)
}
