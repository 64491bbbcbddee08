# Outage Evidence Marker

This page helps you work out what happened first in an outage, when your machines' clocks disagree.
You highlight lines in their logs, and link causes to effects. From those links it narrows down how
far apart the clocks were, and exports a timeline that admits which events can't be put in order.

It has no server, so your logs stay in your browser. It's written in Stet, whose pages are
experimental, and it has only been tried in Chromium.

## Try it

Run `stet run --watch`, which needs Node 22.15 or later, and open http://127.0.0.1:8080.

1. Choose **Paste your first log**, name it `web`, paste these lines, and choose **Add log**.

       2027-01-07 02:14:00.000 sent query 88
       2027-01-07 02:14:01.000 health check failed
       2027-01-07 02:14:02.000 query 88 failed

2. Choose **Add a log**, and do the same for `db`.

       2027-01-07 02:13:30.000 got query 88
       2027-01-07 02:13:30.500 query 88 deadlocked

3. Click `sent query 88` to highlight it, choose **Led to…**, and click `got query 88`.
4. Link `query 88 deadlocked` to `query 88 failed` in the same way. A link in each direction limits
   the offset from both sides.
5. Click `health check failed`.

The page now says that db's clock was **29.999 s to 31.501 s behind**, and gives this order:

| Step | Event | By web's clock |
|-|-|-|
| 1 | E1, sent query 88 | 02:14:00.000 |
| 2 | E2, got query 88 | 02:14:00.000 to 02:14:01.501 |
| 2 | E5, health check failed | 02:14:01.000 |
| 2 | E3, query 88 deadlocked | 02:14:00.499 to 02:14:02.000 |
| 3 | E4, query 88 failed | 02:14:02.000 |

Three events share step 2, because E5 can't be put in order with E2 or E3. **Export** gives you this
timeline as Markdown.

Select an event to write a note on it, or to see how long before or after it the others came. Drag a
clock's slider to see which events can change places. Under **Assumptions**, state what else you
know, such as that the machines ran NTP. The filter searches all the logs at once, and `?` lists the
shortcuts. On the first screen, **Explore an example** opens a larger incident.

## What's proved

These hold for any incident, with times in whole microseconds. They take each line's timestamp, or
*stamp*, as it was read, so if one is misread, a wrong order can still be called known. They're
about the answers and not the screen, and they don't rule out a crash.

- **Just your evidence counts.** Each highlight counts once, with its own line, time and clock, and
  a line with no stamp is timed by those around it. Every link and assumption counts unless it's
  withdrawn, and the report names just the assumptions that do.
- **There's a timeline** exactly when there's a log, and some offsets satisfy all that counts. It
  has each highlight once, below its causes, which it lists. Each step is wholly before the later
  ones, and no step could be split.
- **If no offsets do, there's a contradiction.** Each one can't be satisfied, but could without any
  one of its links, assumptions or lines in order. If the links alone can't be, none has an
  assumption.
- **Two events are called ordered** exactly when every way that the stamps, links and assumptions
  allow agrees, and the order is known exactly when the stamps and links alone settle it. Any other
  pair list each other under "can't be put in order" or "only by assumption".
- **A range** for an offset, a time or a delay has every value that's allowed, and no other. It's by
  the clock that you chose, or by the first if its log has gone. The sliders only try what's
  allowed.
- **Arranging** only reorders events within the steps that are marked as arranged by hand, and puts
  none below one that it has to have come before. With no arrangement, no step is marked. The code
  that lists one step follows the order that you just gave it, but that the timeline hands it your
  arrangements is only tested.
- **The export has the report's steps and events** in order, each event with its causes, its two
  lists and its whole line, which never holds the fence around it. A step says so if it has several
  events, or is marked as arranged. Each contradiction has all of its links and assumptions, and
  each link both of its lines. Every assumption and withdrawn link has a row. Notes, cited logs and
  line numbers, and an assumption's words, reason and lines are only tested.
- **The export warns** of just the logs that run backward or have no dates, and the lines that are
  found to run backward are exactly those that do. Finding whether a log has dates is only tested.
- **An incident stays whole.** Every highlight is on a line that exists, every link joins two
  different highlights, and no link is there twice. Putting right a hand-edited file keeps each
  line, highlight, note, link and assumption, under its own id, and a repeated link that stood still
  stands.
- **Changing a log, a highlight, a link, an assumption or an arrangement** touches nothing else that
  you entered, except that a removed highlight takes its links and its arranged place with it, and a
  removed log its highlights and its part in each assumption. A link stands once it's made, stays on
  record when it's withdrawn, and goes when it's deleted. New lines can still change other lines'
  times, as when they lend a date or a zone.
- **A new assumption gets a label that's not in use,** and deleting one frees none. A new log or
  assumption is also numbered by a counter that going back to a version never sets back. That Undo
  does it that way, and that the forms go by those numbers, is only tested.

Three rules are checked on every call that names a log, arranges a step, or states or edits an
assumption, and are proved of the other changes and of a file that's opened. No two logs have one
name, an arrangement only names highlights that are there, and an assumption is about logs that are
there, which are two different ones where it needs two.

## What's only tested

- **Reading stamps is only tested.** That includes which time is a line's stamp, which stamps lend,
  and which year a log gets. Made-up logs have known times among payloads, escapes, prefixes, ids
  and quoted times, in a mix of notations and zones.
- **So are the words:** times, dates, ranges and their rounding outward, the list of offsets,
  counts, a warning's line number and what one link says about the clocks. Made-up outages are
  exported, read back, and compared with a slow model and with their true times. A small reader of
  Markdown checks the escaping and the web addresses.
- **No proof says that the page shows the proved answers.** It takes the steps of conclusions.stet
  one at a time, for speed. So tests and development builds compare its answers with that file's
  after each event. Whenever a report is made, it's checked that the rules were given that evidence.
- **Tests cover what the page draws and does,** including the chart, the buttons, which export is
  offered, undo, two tabs and a phone's width. They also cover reading the form for an assumption,
  and that a form saves only to what it was opened for. Made-up outages are opened in Chromium, and
  the screen is compared with the export.
- **It's only tested which contradiction is shown,** where several would do.
- **It's only tested that your order is kept** when the evidence changes, another step is arranged
  or reset, or the incident is opened again. The same goes for which moves are enabled, which steps
  are marked as arranged, and that a reset brings back the page's own order.
- **It's only tested that a file reads back,** from this version or an earlier one. So is which
  ending a repeated name gets, and that a file with any ids can be added to without reusing one that
  a note mentions.
- **It's only tested that nothing panics or overflows.**

## Rules that must always hold

- An effect never appears before its marked cause in the timeline, the chart or the export.
- An order is called known exactly when every offset that the links alone allow agrees. Any other
  order that's given is marked as only by assumption, and holds for every offset that the links and
  the assumptions allow.
- Links and assumptions that no fixed offsets could satisfy are shown together as a contradiction.
- With no standing assumption, the stamps and the links alone give every order, time, offset and
  contradiction.
- The timeline, the chart and the export list the events in the same order.
- Arranging changes no event's step, time or lists, and no offset, count of pairs or contradiction.
  A step that hasn't been arranged is in the page's own order.
- What a JSON line carries in its payload or its message never changes a time that its own time
  field gives, and nor does escaping that field.
- A stamp has the same time whether its fraction has a dot or a comma before a zone.
- Putting a container's name and a bar before each line of a log changes no line's time.
- In a log that has a leading stamp, adding a line whose stamp doesn't lead changes no other line's
  stamp.
- Every log that runs backward is named in the export, and no other is said to.
- Nothing in a note, a reason or the title becomes markup in the export, other than a link to an
  address that's written there.
- Saving a form never changes a log or an assumption that it wasn't opened for.

## Other rules and limits

### Logs and highlights

- A terminal's codes for colors and the cursor are left out of a log, but not those for a link or a
  title. In a file, a lone carriage return ends no line.
- Files that are given at once for a new log become a log each, named after their files, in one step
  to undo. If one is unreadable, has no stamp or has a name that's taken, none is added. The form
  stays open if it holds pasted text. Rotated files aren't a machine each, so give those one at a
  time, or use **Rename or add lines**, which joins them.
- No two logs have one name. Names are compared exactly, so two that differ only in their spaces can
  look alike.
- Dragging over a line to copy from it also picks it. That highlights it, and after **Led to…** or
  **Caused by…** it makes the link.
- The page doesn't ask before it removes a log or a highlight, and Escape closes the log form with
  what was pasted.
- On a phone, a bar at the top leads to the logs and to the timeline.

### Times, links and contradictions

- **A stamp covers the whole of its last digit.** 02:14:07 is any time in that second. So lines that
  share a stamp aren't ordered, even in one log, unless links or assumptions order them.
- **A line with no stamp,** as in a stack trace, is somewhere between the nearest stamps above and
  below it. If the one below is earlier, it's any time from the one above.
- **A cause is strictly earlier than its effect,** by a microsecond or more. So a circle of links is
  a contradiction. A link is there only once, and one that's *withdrawn* no longer marks a cause.
- **Times count in microseconds,** and digits past the sixth are dropped. So a chain of three lines
  within one microsecond is called a contradiction, and a backward link between two of them isn't.
  Stamps that are just one microsecond apart aren't put in order.
- **Only links and assumptions limit an offset.** Clocks that neither joins could be any distance
  apart. The offsets, times, delays, steps, chart and sliders allow just what both allow.
- **While there's a contradiction, there's no timeline,** since any would break some part of it. The
  export then describes it. If the links alone can't be satisfied, only that is shown. It has no
  link or assumption that's innocent, and quotes the lines whose order matters. Removing one
  contradiction may bring another to light.

### Assumptions

An assumption is something that you know, and the logs don't show. There are three kinds:

- **Close clocks** says that the clocks of two or more logs were all within some length of one
  another. Zero means the same clock.
- **A measured offset** says that one log's clock was from so much to so much ahead of another's. It
  runs from low to high, so 2 s to 3 s behind is from `-3 s` to `-2 s`. The ends may be equal.
- **Lines in order** says that each highlighted line of one log came strictly before the highlighted
  lines below it, including any that are highlighted later. That makes no line a cause.

A length is one number and one unit, as in `1.5 s`, or just `0`. It has to come to whole
milliseconds, and to at most 1,000,000 h. Clocks are compared as their stamps are read, so a zone
that's read is already allowed for. Any other zone is part of its log's offset, and so is a day or a
year that's wrongly guessed.

An assumption has a label and may have a reason, and can be edited, withdrawn, restored and deleted.
Editing keeps its label, and leaves a withdrawn one withdrawn. It follows a renamed log, and doesn't
cover one that's added later. Removing a log takes it out of each assumption, and deletes any that
then says nothing. The figures are said to rest on every assumption that stands, even one that
narrows nothing, but the mark "only by assumption" on a pair is exact.

### Arranging a step

- **Move up** and **Move down** swap an event with its neighbor in a step. The whole step then says
  "Arranged by hand", even if the event is moved back, until **Reset order** gives it the page's own
  order again. Each is one step to undo, and arrangements are saved with the incident.
- **The evidence outranks an arrangement.** A move that would reverse a known or assumed order is
  disabled, and the lower event says which one it must stay below. If a later link or assumption
  overrules part of an arrangement, the rest is kept. That part comes back if they're withdrawn,
  unless the step has been arranged since.
- **A newcomer** goes above the arranged events if the page's own order has it before all of them,
  and otherwise below them. It only goes among them if it's in order with one of them, and may then
  do so even where it could have gone above them all. A removed highlight loses its place, unless
  the removal is undone.
- **When a step is split,** each part keeps its share of the arrangement, and says "Arranged by
  hand" if that's two events or more. A move in a part outranks the older arrangement when they're
  joined again. Resetting a part makes newcomers of its events.
- **When arranged steps are joined,** each keeps its order. A link or an assumption between them
  may interleave their events, even where they could have stayed together.
- **The focus** stays on the button that was pressed. If that's now disabled, it goes to that
  event's pair of buttons, so that one Enter too many doesn't move it back.

### Which time is a line's stamp

A line's stamp is the first time in it. So a plain, unindented line that only quotes a time may have
that taken for its stamp. The stamp is drawn in color, so that you can see when this happens, and a
line is always shown and quoted whole, as it was written. These lines have rules of their own:

- **An indented line** continues a message, so it has no stamp if a word comes before its time. But
  spaces aren't an indent if the first word is TRACE, DEBUG, INFO, NOTICE, WARN, WARNING, ERROR or
  FATAL. Punctuation may follow that, as in `INFO:`, but `ERROR_AT` is another word.
- **A bare time in mid-line,** in a log that has dates, is taken for something else, such as a
  duration, and leaves its line with no stamp. A time is bare if it has no date, and in mid-line if
  more than one character, such as a bracket, is before it.
- **A JSON line's stamp is its own time field,** at the outer level, wherever in the line that
  stands. The fields are `@timestamp`, `timestamp`, `time` and `ts`, and the first in the line that
  holds a readable time wins, even a bare one. If none does, the stamp is the first time in the
  line, nested or not. Names and values are read with escapes such as `\u002B` and `\/` undone.
- **A container's name is passed over.** That's one word, one or more spaces, a bar and one space at
  the start of a line, as in `web-1  | `. If the word holds a time, that's the stamp, and if it
  begins with `{"`, it's the start of a JSON line. No other prefix is passed over, so behind
  `[pod/web/app] ` a JSON line is read as a plain one.

### How a time may be written

- **The zones that are read** are `Z`, `UTC` and numbers such as `+01:00`, `-0500` or `GMT+0100`.
  Any other, such as `CET` or `+01` after a space, counts as missing. `UTC+8` is misread as UTC.
- **A date** such as 01/07/2027 is ambiguous, and counts as missing. One that begins with its year
  may be joined to its time by " - ", as in `2027/01/07 - 02:14:07`.
- **A comma may stand for the dot** before one to nine digits and then a zone that's read, as in
  `03:14:05,123456+01:00` or `03:14:05,5 UTC`. With no such zone, it takes exactly three digits with
  no comma after them, since in CSV a comma begins the next field.
- **A year may be written last,** in a stamp that follows a weekday and begins with a month, as in
  `Thu Jan  7 02:14:10 CET 2027`. It's the four digits one space after the time, or after a zone
  there, even one that isn't read. A zone's name is three to five capitals that end in T, or MSK,
  WIB, WITA or ChST, so `PORT 8080` there is misread as one and a year. A zone after the year isn't
  read.
- **AM and PM** may be written as `PM`, `pm` or `p.m.`, after a space, a no-break one or none. A
  host's name that begins with `AM-` or `PM-` in capitals is misread as one.
- **Part of a word is no time.** A Unix time is a whole number that begins its line or follows a
  label such as `ts=` or `event_time=`. `4815162342f00d` and `packets=1234567890` hold none, and
  `+1000ms` is no zone. But a whole number after a stamp can be taken for its zone or its
  milliseconds, as in `02:14:07 -1000 credits`, or `02:14:07,503` at the end of a row of CSV.

### A missing year, date or zone

A stamp borrows what it leaves out from other stamps, and that's always a guess.

- **A stamp leads** if at most one word comes before it, not counting a container's name. A word is
  a run of letters in any script, with their accents. A JSON line's own time field leads too, and so
  does a time right after the label `ts=`, `time=` or `timestamp=`, with or without a `"`.
- **In a log that has a leading stamp, only those may lend,** to that log or to another, and only
  those count as the log having dates. Any other is still its own line's stamp, and still times the
  lines beside it that have none. In a log with no leading stamp, any may lend.
- **A missing zone** is the last one that its log lent, or else the first, or else UTC. A Unix time
  names none.
- **A missing year or date** is the one that puts a stamp nearest to the last one above it that may
  lend. Until there's one, it goes by the first whole date that any log lends, leaving aside those
  whose year is written last, or else by the day the incident was begun.
- **Beside a log that writes its years last,** as `dmesg -T` does, a log with no years goes by all
  the whole dates that are lent, since such a log may begin long before the outage. It begins in the
  year that brings it within a month of a date in the most logs. A tie goes to the year that brings
  it within half a year of the most, and then to the one nearest to when the incident was begun. A
  log with no dates at all goes by the rule above.

These guesses have limits:

- Nothing warns of a wrong year, as when that first date is over six months away. If the year that's
  guessed has no 29 February, a log jumps a year there.
- A quoted time can lead, as in `Expired: 2026-12-01T00:00:00Z`, after `time=` in a message, or
  after a sentence in a script that has no spaces. It then lends, as a heading does.
- A log's own stamps may not lead, as in `app worker 2027-01-07 02:14:07`, or after a longer label
  such as `event_time=` or `log.time=`. Then a quoted time lends as much as they do. And if one line
  does lead, even `took 00:00:30`, they lend nothing, and the log may have no dates.

### Warnings

A log **runs backward** at a line whose stamp, as read, begins more than a second before the nearest
stamp above it begins. Its pane then says at how many lines, marks their numbers, and has a button
that goes to the first. The export begins with the same warning, and also names each log that has no
dates. A warning changes no time and no order.

That shows up a clock that was set back, as from CEST to CET, many quoted times, and a gap of 12 to
24 hours in a log with no dates. It misses a jump forward, one back that's no more than a second
beyond the pause between two lines, and any whole days of a gap in a log with no dates. A log with
its newest line first is warned of, though its times may be right, but only where two of its lines
in a row are over a second apart.

### The chart and the export

- **A clock's times are shown in the first zone that its log lends,** even after a change from
  summer time. The export names that zone if there is one, and the page doesn't.
- **A caption in the chart** is the line's note, or else what follows its stamp and any `[…]` or
  `(…)` that the stamp is in. If little follows, it's the whole line.
- **An incident can be exported** once it has a highlight or an assumption. The assumptions that
  stand are above the clocks or the contradiction, and withdrawn links and assumptions are at the
  end.
- **A web address** in a note, a reason or the title is exported as it's written, between `<` and
  `>`, which makes it a link. It begins with `http://` or `https://`, and runs to the next space,
  `<`, `>` or control character, less any full stops or commas at its end. So a closing bracket is
  part of it, and `https://` alone is none. Other text is escaped, including `www.example.com`. But
  GitHub may still pick out an e-mail address, `@name`, `#12` or `:smile:`, which no escape
  prevents, and read `&amp;` in an address as `&`. GitHub itself hasn't been tried.
- **A log's name** is escaped too, apart from any `www.`, `://`, `@` or `$` in it.

### Saving, undo and other tabs

- Work is saved as you go, and the first screen says so if a saved incident can't be read. Times
  aren't saved, but read from the lines whenever an incident is opened.
- Changes to an open incident can be undone, until it's closed or reloaded, or another tab changes
  it. Only Undo frees the label of a highlight or an assumption.
- If another tab removes or undoes what a form is editing, the form says so, and saving it makes a
  new one, whatever was added since. If Undo or Redo brings back that very one, the form edits it
  again.
- The **⋯** menu saves the whole incident as a file, which may fail if its title has over 230
  letters.

A file that was edited by hand is put right as it's opened:

- A repeated link is read as one, which stands unless every copy is withdrawn.
- Two highlights on one line are both kept, and "lines in order" doesn't order them.
- If a name is repeated, each later log gets the first free ending of " (2)", " (3)" and so on.
- If an arrangement repeats an event, or names one that isn't there, that's left out.
- A next id that's over half of the largest number is set back. It goes to just past the ids that
  are in use or that a note, a reason or the title mentions, leaving aside any that are as high. A
  removed id that nothing mentions may then be used again.

### Speed

These were measured by hand, and vary with the machine. With 3,000 lines and 20 highlights, a click
or a key took under 60 ms, and with 90,000 lines up to about 0.2 s. With 200 highlights, up to 199
links and ten assumptions, a change took under a second, even with ten contradictions or 50 logs. A
move in a step of 200 events took about 0.2 s, even with 199 links and ten older arrangements.

## The code

`stet prove` proves the claims, `stet test` runs the tests, many of which need Chromium, and
`stet release` writes the site to site/dist.

| In site/src | What's there |
|-|-|
| conclusions | Start here. It goes from an incident to its report in one call, with the claims from end to end |
| incident, mending | What's saved, and what's put right in a hand-edited file |
| handles | Whether a log, a highlight or an assumption is still the one that was picked |
| logs/pastes, log_files, logs/filtering | Making logs of a paste or of files, and searching them |
| logs/notations, stamps, years, lines | Reading a time, choosing a line's stamp, choosing a missing year, and timing each line |
| assumptions, assumption_form, lengths | What an assumption states, and reading one from its form |
| machines, exhibits | Turning logs and highlights into clocks and events |
| rules/clocks, beliefs, timeline | What the links and assumptions allow, and the page's own order |
| rules/contradictions | What can't all hold, with its two searches in gathering and paring |
| arrangements, listing, rules/precedence | The orders that were given to steps, and listing a step by them |
| report, wording, scale | What's shown, its words, and the chart's axis |
| markdown, escape | Laying out the export, and keeping text from being markup |
| state/, views/ | The page's vars and its markup |
| page_helpers.tests | What the page tests share |
| stories.tests, read_back.tests | Made-up outages with their slow model, and a reader of the export |

In the code, `known` clocks go by the stamps and links alone, and `believed` ones by the assumptions
too.

The page uses Stet's look, panes, code_view (for the export), undo, uploads, icons, dialog, toasts,
tabs, menus, tooltips, shortcuts, combobox, list_keys and relative_time. It leaves out these parts:

- **code_view** isn't used for the logs, since it marks only one range, and can't pick or annotate a
  line.
- **data_table** has nothing to show. A log and a timeline each have one order, which is their
  meaning, and one filter has to cover several logs.
- **sortable** lets a row be dropped anywhere, so it couldn't keep an event below its cause.
- **zoomable** would enlarge the chart's captions too. The chart squeezes long gaps instead.
