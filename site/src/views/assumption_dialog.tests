import test_tabs { BrowserTab, css }
import ../page_helpers {
  assume_ahead, assume_close, assume_in_order, begin_editing_log, open_logs, open_two_logs,
  show_assumptions, show_timeline,
}

with test_tabs

fn listed(tab: BrowserTab) -> List<Text> {
  (labels, words) = (tab.texts(css(".assumption .label")), tab.texts(css(".statement")))
  List.filled_by(labels.size, i => "{labels[i]} {words[i]}")
}

test "each kind of assumption is put in words, follows a renamed log and outlasts a reload" {
  set_time_limit(120s)
  tab = open_two_logs()
  assume_close(tab, ["db", "web"], "90 s", reason: "both run chrony")
  assume_close(tab, ["web", "db"], "0")
  assume_ahead(tab, "db", "-250ms", "1.5 s", "web")
  assume_in_order(tab, "db")
  begin_editing_log(tab, "db")
  tab.type("Machine", "pg")
  tab.click("Save")
  tab.reload()
  show_assumptions(tab)
  expect tab.texts(css(".reason")) == ["Reason: both run chrony"]
  expect listed(tab) == [
    "A1 The clocks of web and pg were within 1 min 30 s of one another.",
    "A2 The logs of web and pg had the same clock.",
    "A3 Compared with the clock of web, that of pg was from 250 ms behind to 1.500 s ahead.",
    "A4 In the log of pg, each highlighted line came before those below it.",
  ]
}

test "stating, withdrawing, editing, restoring and deleting are each one step to undo" {
  set_time_limit(120s)
  tab = open_two_logs()
  show_assumptions(tab)
  var screens = [tab.texts(css(".assumption"))].list()
  assume_close(tab, ["web", "db"], "1 s")
  for button in ["Withdraw A1", "Edit A1", "Restore A1", "Delete A1"] {
    screens.push(tab.texts(css(".assumption")))
    tab.click(button)
    if button == "Edit A1" {
      expect tab.value("Within") == "1 s" and tab.count(css("dialog .chip")) == 2
      tab.type("Within", "2 s")
      tab.type("Reason (optional)", "NTP")
      tab.click("Save")
    }
  }

  expect Set.of(screens).size == 5 and listed(tab).is_empty()
  for screen in reverse screens {
    tab.click("Undo")
    expect tab.texts(css(".assumption")) == screen
  }
}

test "an assumption is refused with a reason, and what was typed stays" {
  set_time_limit(120s)
  tab = open_two_logs()
  assume_close(tab, ["web"], "soon")
  expect tab.has_text(css("dialog [role=alert]"), "The length in “Within” can't be read.")
  tab.type("Within", "1 s")
  tab.click("Save")
  expect tab.texts(css("dialog [role=alert]")) == ["Choose at least two different logs."]
  expect tab.value("Within") == "1 s"
  tab.click("Cancel")
  expect tab.is_visible("Assumptions (0)")
}

test "the form, the list and a contradiction fit a phone, whatever a log is called" {
  set_time_limit(120s)
  name = "queue-worker-eu-west-1.internal.example.with.a.long.name"
  tab = open_logs([("web", "10:00:00 a"), (name, "10:00:00 b")])
  tab.resize(360, 740)
  assume_close(tab, ["web", name], "1 s", reason: "long".repeat(40))
  assume_ahead(tab, name, "2 s", "3 s", "web")
  for label in ["A1", "A2"] {
    tab.click("Edit {label}")
    expect not tab.overflows_horizontally(css("dialog"))
    tab.click("Cancel")
  }

  show_timeline(tab)
  expect tab.count(css(".contradiction .assumption")) == 2
  for part in ["html", ".tabs", ".panel"] { expect not tab.overflows_horizontally(css(part)) }
}

test "logs can be chosen without typing their names" {
  tab = open_two_logs()
  show_assumptions(tab)
  tab.click("State an assumption")
  for name in ["db", "web"] {
    tab.click(css("#close-logs"))
    tab.click(css("dialog [role=option]", text: name))
  }

  tab.type("Within", "1 s")
  tab.press("enter")
  expect listed(tab) == ["A1 The clocks of web and db were within 1 s of one another."]
}
