// Arranging a step, followed from its buttons to the timeline, the chart and the export.
import test_tabs { BrowserTab, css, open_blank_tab }
import ./read_back
import ./page_helpers {
  add_log, assume_close, begin_editing_log, copy_export, fill_log, line, link, open_marked,
  open_saved, save_as_file, show_assumptions, summary, timeline,
}

with test_tabs

const web = ("web", "2027-01-07 02:14:07.000 a")
const queue = ("queue", "2027-01-07 02:14:08.000 b")
const db = ("db", "2027-01-07 02:14:09.000 c")

// The timeline, which the export has to agree with. So does the chart, which takes two logs.
fn agreed_order(tab: BrowserTab) -> Text {
  shown = timeline(tab)
  expect read_back.outline(copy_export(tab)) == shown
  if tab.count(css(".log")) > 1 {
    expect tab.texts(css(".chart .tag")) == tab.texts(css(".step .quote .tag"))
  }

  shown
}

fn open_arranged() -> BrowserTab {
  tab = open_marked([web, queue, db])
  for _ in 0..2 { tab.click("Move up E3") }
  tab
}

test "Enter moves an event up twice, and each move is one step to undo" {
  set_time_limit(120s)
  tab = open_marked([web, queue, db])
  expect agreed_order(tab) == "E1 E2 E3"
  tab.focus("Move up E3")
  tab.press("enter")
  expect tab.is_focused("Move up E3")
  tab.press("enter")
  expect tab.is_focused(css("#move-3"))
  tab.press("enter")
  tab.press("tab")
  expect tab.is_focused("Move down E3")

  expect agreed_order(tab) == "*E3 E1 E2" and summary(tab) == "3 events, in no known order."
  expect tab.texts(css(".doubt")) == ["These 3 events can't all be put in order"]
  expect copy_export(tab)
    .contains("### Step 1: these 3 events can't all be put in order\n\nArranged by hand.\n\n**E3**")
  expect tab.is_disabled("Move up E3") and tab.is_disabled("Move down E2")
  tab.click("Undo")
  expect agreed_order(tab) == "*E1 E3 E2"
  tab.click("Undo")
  expect agreed_order(tab) == "E1 E2 E3"
}

test "the focus follows an event down, and stays in a step that's reset" {
  set_time_limit(120s)
  tab = open_marked([web, queue, db])
  tab.press_in("Move down E1", "space")
  expect tab.is_focused("Move down E1")
  tab.press("space")
  expect tab.is_focused(css("#move-1")) and agreed_order(tab) == "*E2 E3 E1"
  tab.press_in("Reset order of step 1", "enter")
  expect tab.is_focused(css(".entries")) and agreed_order(tab) == "E1 E2 E3"
}

test "an arrangement outlasts a note, a new name, another clock, a reload and a file" {
  set_time_limit(120s)
  tab = open_arranged()
  tab.click(line(1, 1))
  tab.type(css("#note"), "It began here")
  begin_editing_log(tab, "db")
  tab.type("Machine", "postgres")
  tab.click("Save")
  tab.type(css(".results select"), "queue")
  expect tab.texts(css(".offset .machine")) == ["web", "postgres"]
  expect agreed_order(tab) == "*E3 E1 E2"
  tab.reload()
  expect agreed_order(tab) == "*E3 E1 E2"

  other = open_saved(save_as_file(tab).body, browser: "colleague")
  expect agreed_order(other) == "*E3 E1 E2"
  other.click(line(1, 1))
  other.click("Remove highlight")
  expect agreed_order(other) == "*E3 E2"
}

test "a new log's event joins an arranged step, and leaves its order alone" {
  set_time_limit(120s)
  tab = open_arranged()
  add_log(tab, "cache", "2027-01-07 02:14:08.500 d")
  tab.click(line(4, 1))
  expect agreed_order(tab) == "*E3 E1 E2 E4"
}

test "each step is arranged and reset by itself, and no event leaves its own" {
  set_time_limit(120s)
  tab = open_marked([
    ("app", ["07", "07", "20", "30", "30"].map(it => "2027-01-07 02:14:{it} a").join("\n")),
  ])
  expect agreed_order(tab) == "E1 E2 | E3 | E4 E5"
  expect tab.count(css(".step:nth-child(2) .moves")) == 0 and tab.is_disabled("Move up E4")
  tab.click("Move down E1")
  expect tab.is_disabled("Move down E1")
  tab.click("Move up E5")
  expect agreed_order(tab) == "*E2 E1 | E3 | *E5 E4"
  tab.click("Reset order of step 1")
  expect agreed_order(tab) == "E1 E2 | E3 | *E5 E4"
  tab.click("Undo")
  expect agreed_order(tab) == "*E2 E1 | E3 | *E5 E4"
}

test "an arrangement comes back when the assumption that split its step is withdrawn" {
  set_time_limit(120s)
  tab = open_arranged()
  assume_close(tab, ["web", "queue", "db"], "100 ms")
  expect agreed_order(tab) == "E1 | E2 | E3"
  show_assumptions(tab)
  tab.click("Withdraw A1")
  expect agreed_order(tab) == "*E3 E1 E2"
}

test "moves change no figure, and an effect can't be moved above its cause" {
  set_time_limit(120s)
  tab = open_marked([web, queue, db])
  link(tab, line(1, 1), line(2, 1))
  for expected in ["E1 E2 E3", "*E3 E1 E2"] {
    if expected.starts_with("*") {
      for _ in 0..2 { tab.click("Move up E3") }
    }

    expect agreed_order(tab) == expected
    effect = ".entry:has(#move-2)"
    expect tab.texts(css("{effect} :is(.when, .causes)"))
      == ["02:14:07.000 or later", "caused by E1"]
    expect tab.texts(css(".offset strong"))[0] == "at most 1.001 s ahead, or any amount behind"
    expect summary(tab) == "3 events. 2 of 3 pairs can't be put in order."
    expect tab.is_disabled("Move up E2") and tab.is_disabled("Move down E1")
    expect tab.texts(css(".held")) == ["Must stay below E1"]
  }
}

test "nor can an event pass one that only its stamp or an assumption puts it in order with" {
  set_time_limit(120s)
  tab = open_marked([("web", "{web.1}\n2027-01-07 02:14:07.500 b"), queue, db])
  assume_close(tab, ["web", "queue"], "100 ms")
  expect agreed_order(tab) == "E1 E2 E3 E4"
  expect ["E1", "E2", "E3", "E4"].filter(it => not tab.is_disabled("Move up {it}")) == ["E4"]
  expect ["E1", "E2", "E3", "E4"].filter(it => not tab.is_disabled("Move down {it}")) == ["E3"]
}

test "on a phone, the moves fit and can be tapped" {
  set_time_limit(120s)
  tab = open_blank_tab()
  tab.add_touch_screen()
  tab.resize(320, 640)
  tab.visit("/")
  tab.click("Paste your first log")
  fill_log(tab, "app", "10:00:00 a\n10:00:00 b")
  for number in 1..=2 { tab.click(line(1, number)) }
  tab.press("escape")
  tab.tap("Move up E2")
  expect agreed_order(tab) == "*E2 E1" and not tab.overflows_horizontally(css("html"))
  tab.tap("Reset order of step 1")
  expect agreed_order(tab) == "E1 E2"
}

test "an event stays in view as it's moved through a step that's longer than the screen" {
  set_time_limit(120s)
  tab = open_marked([("app", "10:00:00 a\n".repeat(9))])
  tab.press("escape")
  tab.resize(each(360, 1280), 500)
  for button in ["Move down E1", "Move up E1"] {
    tab.focus(button)
    for _ in 0..7 {
      tab.press("enter")
      if tab.is_disabled(button) { break }
      expect tab.is_focused(button) and 0.0 < tab.bounding_box(button).y < 490.0
    }
  }
}
