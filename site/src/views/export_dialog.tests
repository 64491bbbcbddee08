import test_tabs { css }
import ../page_helpers { copy_export, line, link, open_marked, open_round_trip, open_two_logs }

with test_tabs

const expected = """
  # DB down: 7/1

  ## Clocks

  Compared with the clock of web:

  - **db**: at least 29.999 s behind

  ## Timeline

  3 events. 1 of 3 pairs can't be put in order. Times are by the clock of web, on 7 January.

  The steps happened in this order for every clock offset that the links allow. Each clock is assumed to have been off by a fixed amount throughout.

  ### Step 1

  **E1** (web, line 1)

  ```
  2027-01-07 10:00:00.000 send request 7
  ```

  - When: 10:00:00.000

  ### Step 2: these 2 events can't all be put in order

  **E2** (db, line 1): It arrived

  ```
  2027-01-07 09:59:30.000 got request 7
  ```

  - When: 10:00:00.000 or later
  - Caused by E1
  - Can't be put in order with E3

  **E3** (web, line 2)

  ```
  2027-01-07 10:00:01.000 cache miss
  ```

  - When: 10:00:01.000
  - Can't be put in order with E2

  """

test "the timeline that's copied and downloaded quotes the evidence and admits its doubts" {
  tab = open_two_logs()
  expect tab.is_disabled("Export")
  tab.type("Incident title", "DB down: 7/1")
  link(tab, line(1, 1), line(2, 1))
  tab.type("Note on E2", "It arrived")
  tab.click(line(1, 2))
  expect copy_export(tab) == expected
  for target in ["Export", "Download"] { tab.click(target) }
  expect tab.downloads().map(file => (file.name, file.text())) == [("db-down-7-1.md", expected)]
}

test "a contradiction is exported in place of a timeline, and a withdrawn link is owned up to" {
  set_time_limit(120s)
  tab = open_round_trip()
  link(tab, line(2, 3), line(1, 2))
  expect copy_export(tab).lines().filter(it => it.starts_with("##"))
    == ["## Contradiction 1", "### E1 → E2", "### E5 → E6"]

  tab.click("Withdraw E5 → E6")
  expect copy_export(tab).ends_with("counted\n\n- **E5** (db, line 3) → **E6** (web, line 2)\n")
  tab.click("Export")
  expect tab.has_text(css("dialog.export"), "## Timeline")
}

test "an export whose title has no word in it still gets a name" {
  set_time_limit(120s)
  tab = open_marked([("db", "2027-01-07 02:14:07 up")])
  tab.type("Incident title", "?!")
  for target in ["Export", "Download"] { tab.click(target) }
  expect tab.downloads().map(file => file.name) == ["incident.md"]
}
