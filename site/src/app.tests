import test_tabs { css, open_tab }
import ./page_helpers { add_log, give_saved, line, link, open_round_trip, open_saved, save_as_file }

with test_tabs

test "an incident goes to another browser as a file, and a damaged file is refused" {
  tab = open_round_trip()
  saved = save_as_file(tab)
  expect saved.name == "untitled-incident.incident.json"

  other = open_saved(saved.body[..100], browser: "colleague")
  expect other.is_visible("saved.json isn't an incident that this page saved.")
  give_saved(other, saved.body, name: saved.name)
  expect other.texts(css(".offset strong")) == ["29.999 s to 31.501 s behind"]
}

test "turning to a phone's width keeps a half-pasted log, and everything fits" {
  tab = open_round_trip()
  tab.click("Add a log")
  tab.paste("Log lines", "10:00:00 {"long".repeat(60)}")
  tab.resize(360, 740)
  tab.type("Machine", "queue-worker-eu-west-1.internal.example")
  tab.click("Add log")
  tab.click(line(3, 1))
  expect not tab.overflows_horizontally(css("html"))
  link(tab, line(1, 3), line(1, 1))
  expect tab.count(css(".contradiction")) == 1 and not tab.overflows_horizontally(css("html"))
}

test "on a phone, the way to the timeline stays in view however long the logs are" {
  set_time_limit(120s)
  tab = open_round_trip()
  tab.resize(360, 640)
  for name in ["queue", "cache", "proxy"] { add_log(tab, name, "10:00:00 up\n".repeat(40)) }

  tab.click(line(4, 1))
  expect tab.bounding_box(css(".results")).y > 640.0
  expect 0.0 <= tab.bounding_box("Go to the timeline").y < 100.0
  tab.click("Go to the timeline")
  expect 0.0 < tab.bounding_box(css(".results")).y < 100.0
  tab.click("Go to the logs")
  expect 0.0 < tab.bounding_box("Filter the logs").y < 100.0
}

test "clicking and typing at random never breaks the page" {
  set_time_limit(120s)
  tab = open_tab("/")
  tab.click("Explore an example")
  if each(false, true) { link(tab, line(1, 5), line(2, 2)) }
  tab.run_random_steps(60)
}
