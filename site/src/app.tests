import test_tabs { css, open_tab }
import ./steps { line, link, open_round_trip }

with test_tabs

test "an incident goes to another browser as a file, and a damaged file is refused" {
  tab = open_round_trip()
  tab.click("More")
  tab.click("Save the incident as a file")
  saved = tab.downloads()[0]

  other = open_tab("/", browser: "colleague")
  other.add_file("cut.json", "application/json", saved.body[..100])
  other.type(css("input[type=file]"), "cut.json")
  expect other.is_visible("cut.json isn't an incident that this page saved.")
  other.add_file(saved.name, "application/json", saved.body)
  other.type(css("input[type=file]"), "untitled-incident.incident.json")
  expect other.texts(css(".offset strong")) == ["29.999 s to 31.501 s behind"]
}
