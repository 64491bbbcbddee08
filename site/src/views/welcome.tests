import json
import test_tabs { css, open_tab }
import ../page_helpers { open_two_logs }

with test_tabs

test "the example is in order, apart from two stretches" {
  tab = open_tab("/")
  tab.click("Explore an example")
  expect tab.texts(css(".uncertain .quote .tag")) == ["E1", "E3", "E2", "E5", "E7", "E6"]
  expect tab.texts(css(".step:not(.uncertain) .quote .tag")) == ["E4", "E8", "E9", "E10"]
  tab.click("All incidents")
  expect tab.texts(css(".list small"))[0].starts_with("3 logs, 10 highlights,")
}

test "opening the example loses no work, and deleting an incident asks first" {
  tab = open_two_logs()
  tab.type("Incident title", "Friday")
  tab.click("All incidents")
  tab.click("Explore an example")
  tab.click("All incidents")
  tab.click("Friday")
  expect tab.texts(css(".log .name")) == ["web", "db"]

  tab.click("All incidents")
  tab.click("Delete Friday")
  tab.click("Cancel")
  expect tab.count(css(".list .link")) == 2
  tab.click("Delete Friday")
  tab.click("Delete")
  expect tab.texts(css(".list .link")) == ["Example: checkout down at 02:14"]
}

const damaged_notice = "1 saved incident couldn't be read. Nothing has been erased."

test "a saved incident that can't be read is owned up to" {
  tab = open_tab("/")
  expect not tab.is_visible(damaged_notice)
  tab.store_file("incidents/damaged", `{"title":"Friday"`.bytes)
  tab.reload()
  expect tab.is_visible(damaged_notice)
}

test "every saved incident is either listed or counted as unreadable, and none is erased" {
  whole = json.encode(example.build(Moment.epoch()))
  damaged = each(
    Text(""),
    Text(whole[..100]),
    whole.replace(`"line":6`, `"line":60`),
    whole.replace(`"created"`, `"begun"`),
  )
  tab = open_tab("/")
  for i, text in [whole, damaged, damaged] { tab.store_file("incidents/{i}", text.bytes) }
  tab.reload()
  tab.click("Explore an example")
  tab.click("All incidents")
  expect tab.count(css(".list .link")) == 2
  expect tab.is_visible("2 saved incidents couldn't be read. Nothing has been erased.")
  expect tab.stored_file("incidents/1")?.text() == damaged
}
