# Outage Evidence Marker

Highlight lines in logs from several machines, link causes to effects, and get an incident timeline
that allows for their disagreeing clocks. It's a web page with no server, and logs stay in your
browser. It's written in Stet, whose pages are experimental, and has only been tried in Chromium.

## Using it

Choose **Explore an example** to see a finished incident. For your own:

1. Paste or drop a log for each machine. A terminal's codes for colors and the cursor are left
   out, but not those for a link or a title. In a file, a lone carriage return ends no line.
2. Click a line to highlight it, and write a note. The filter searches all the logs at once.
3. Choose **Led to…** or **Caused by…**, and click the other line. A link in each direction between
   two machines limits their offset from both sides.
4. Under **Assumptions**, state what else you know, such as that the machines ran NTP.
5. Read the timeline. Select an event to see how long before or after it the others came, and drag
   a clock's slider to see which events can change places.
6. Where events share a step, use **Move up** and **Move down** to list them as you want them read.
7. **Export** it as Markdown. The **⋯** menu saves the whole incident as a file, which may fail if
   its title has over 230 letters.

Several files that are given at once for a new log become a log each, named after their files, in
one step to undo. If one is unreadable, has no stamp or has a name that's taken, none is added. The
form stays open if it holds pasted text. Taking each file for a machine is a guess that doesn't suit
rotated files, so give those one at a time, or use **Rename or add lines**, which joins them.

Work is saved as you go, and `?` lists the shortcuts. Changes to an open incident can be undone,
until it's closed or reloaded, or another tab changes it. The page doesn't ask before it removes a
log or a highlight, and Escape closes the log form with what was pasted. The first screen says so if
a saved incident can't be read. On a phone, a bar at the top leads to the logs and to the timeline.

If another tab removes or undoes what a form is editing, the form says so, and saving it makes a new
one, whatever was added since. If Undo or Redo brings back that very one, the form edits it again.

    stet run --watch    # serves the page, and needs Node 22.15 or later
    stet prove          # proves the claims
    stet test           # runs the tests, many of which need Chromium
    stet release        # writes the site to site/dist

## The rules that it keeps

- An effect never appears before its marked cause in the timeline, the chart or the export.
- An order is called known exactly when every offset that the links alone allow agrees. Any other
  order that's given is marked as only by assumption, and holds for every offset that the links and
  the assumptions allow.
- Links and assumptions that no fixed offsets could satisfy are shown together as a contradiction.
- With no standing assumption, the stamps and the links alone give every order, time, offset and
  contradiction.
- What a JSON line carries in its payload or its message never changes a time that its own time
  field gives.
- Putting a container's name and a bar before each line of a log changes no line's time.
- A stamp has the same time whether its fraction has a dot or a comma before a zone, and whether
  or not its JSON field is escaped.
- In a log that has a leading stamp, adding a line whose stamp doesn't lead changes no other line's
  stamp.
- Every log that runs backward is named in the export, and no other is said to.
- Arranging changes no event's step, time or lists, and no offset, count of pairs or contradiction.
- The timeline, the chart and the export list the events in the same order.
- A step that hasn't been arranged is in the page's own order.
- Nothing in a note, a reason or the title becomes markup in the export, other than a link to an
  address that's written there.
- Saving a form never changes a log or an assumption that it wasn't opened for.

The brief left these open:

- **While there's a contradiction, there's no timeline,** since any would break some part of it. The
  export then describes it. A link that's *withdrawn* no longer marks a cause, and the
  export lists it as withdrawn. Removing one contradiction may bring another to light.
- **A link is there only once.** If a file repeats one, it's read as one link, which stands unless
  every copy is withdrawn. If a file puts two highlights on one line, both are kept.
- **No two logs have one name.** If a file repeats a name, each later log gets the first free ending
  of " (2)", " (3)" and so on. Names are compared exactly, so two that differ only in their spaces
  can still look alike.
- **A file's next id is set back** if it's over half of the largest number. It goes to just past the
  ids that are in use or that a note, a reason or the title mentions, leaving aside any that are as
  high. A removed id that nothing mentions may then be used again.
- **A cause is strictly earlier than its effect,** by a microsecond or more. So a circle of links is
  a contradiction.
- **Times count in microseconds,** and digits past the sixth are dropped. So a chain of three lines
  within one microsecond is called a contradiction, and a backward link between two of them isn't.
  Stamps that are just one microsecond apart aren't put in order.
- **A stamp covers the whole of its last digit.** 02:14:07 is any time in that second. So lines that
  share a stamp aren't ordered, even in one log, unless links or assumptions order them.
- **A line with no stamp,** as in a stack trace, is somewhere between the stamps above and below it.
  If the one below is earlier, it's any time from the one above.
- **Only links and assumptions limit an offset.** Clocks that neither joins could be any distance
  apart.
- **A missing year or date** is the one that puts a stamp nearest to the last one above it that may
  lend (see below). Until there's one, it goes by the first whole date that any log lends, or else
  by the day the incident was begun. A date whose year is written last doesn't count as that first
  one. A date such as 01/07/2027 is ambiguous, and is treated as missing. Nothing warns of a wrong
  year, as when that first date is over six months away. If the year that's guessed has no
  29 February, a log jumps a year there.
- **Beside a log that writes its years last,** as `dmesg -T` does, a log with no years goes by all
  the whole dates that are lent, since such a log may begin long before the outage. It begins in the
  year that brings it within a month of a date in the most logs. A tie goes to the year that brings
  it within half a year of the most, and then to the one nearest to when the incident was begun. A
  log with no dates at all isn't affected.
- **A missing time zone** is the last one that its log lent, or else the first, or else UTC. A Unix
  time names none. The zones that are read are `Z`, `UTC` and numbers such as `+01:00`, `-0500` or
  `GMT+0100`. Any other, such as `CET` or `+01` after a space, counts as missing, so in a log that
  names none it shows up as part of that clock's offset. `UTC+8` is misread as UTC.
- **A clock's times are shown in the first zone that its log lends,** even after a change from summer
  time. The export names that zone if there is one, and the page doesn't.
- **A web address** in a note, a reason or the title is exported as it's written, between `<` and
  `>`, which makes it a link. It begins with `http://` or `https://`, and runs to the next space,
  `<`, `>` or control character, less any full stops or commas at its end. So a closing bracket is
  part of it, and `https://` alone is none. Other text is escaped, including `www.example.com`. But
  GitHub may still pick out an e-mail address, `@name`, `#12` or `:smile:`, which no escape prevents,
  and read `&amp;` in an address as `&`. GitHub itself hasn't been tried.
- **A caption in the chart** is the line's note, or else what follows its stamp and any `[…]` or
  `(…)` that the stamp is in. If little follows, it's the whole line.

## Assumptions

An assumption is something that you know, and the logs don't show. There are three kinds:

- **Close clocks.** The clocks of two or more logs were all within some length of one another. Zero
  means the same clock.
- **A measured offset.** One log's clock was from so much to so much ahead of another's. A minus
  sign means behind, and the ends may be equal.
- **Lines in order.** In one log, each highlighted line came strictly before the highlighted lines
  below it, including any that are highlighted later. That makes no line a cause.

Each has a label and may have a reason, and can be edited, withdrawn, restored and deleted. It
follows a renamed log, and doesn't cover one that's added later. Removing a log takes it out of each
assumption, and deletes any that then says nothing.

Those that stand hold together with the links, and the offsets, times, delays, steps, chart and
sliders allow just what both allow. Each pair of events is in a **known** order, ordered **only by
assumption**, or not to be put in order. If the links alone can't be satisfied, only that is shown.
Otherwise a contradiction has links and assumptions, with none that's innocent, and quotes the lines
whose order matters. The export gives the assumptions that stand above the clocks or the
contradiction, and those that were withdrawn at the end.

The ticket left these open:

- **A length** is one number and one unit, as in `1.5 s`, or just `0`. It has to come to whole
  milliseconds, and to at most 1,000,000 h, which is enough for a clock that went back to 1970.
- **A range runs from low to high,** so a clock that's 2 s to 3 s behind is from `-3 s` to `-2 s`.
- **Clocks are compared as their stamps are read.** A zone that's read is already allowed for,
  and any other, such as `CET`, is part of its log's offset. So is a day or a year that's wrongly
  guessed.
- **The figures name every assumption that stands** as what they rest on, even one that narrows
  nothing. The mark on a pair is exact.
- **An incident can be exported** once it has a highlight or an assumption.
- **Only Undo frees a label,** as it does a highlight's. Editing keeps the label, and leaves a
  withdrawn assumption withdrawn.
- **Two highlights that a file puts on one line** aren't ordered by "lines in order".

## Arranging a step

In a step of several events, **Move up** and **Move down** swap an event with its neighbor. The step
then says "Arranged by hand", and **Reset order** gives it the page's own order again. Each is one
step to undo, and arrangements are saved with the incident.

**Two events can only be swapped if they can't be put in order.** A step may hold a cause and its
effect, or another pair whose order is known or assumed. A move that would reverse such a pair is
disabled, since the timeline would then say something false, and the lower event says which one it
must stay below.

The ticket left these open:

- **A newcomer** goes above the arranged events if the page's own order has it before all of them,
  and otherwise below them. It only goes among them if it's in order with one of them, and may then
  do so even where it could have gone above them all.
- **A later link or assumption outranks an arrangement.** The rest of the arrangement is kept, and
  the part that gave way comes back if they're withdrawn, unless the step has been arranged since.
- **When a step is split,** each part keeps its share of the arrangement, and says "Arranged by
  hand" if that's two events or more. A move in a part outranks the older arrangement when they're
  joined again. Resetting a part makes newcomers of its events.
- **When arranged steps are joined,** each keeps its order. A link or an assumption between them
  may interleave their events, even where they could have stayed together.
- **A move arranges the whole step,** which stays so until it's reset, even if the event is moved back.
- **The focus** stays on the button that was pressed. If that's now disabled, it goes to that event's
  pair of buttons, so that one Enter too many doesn't move it back.
- **A removed highlight loses its place,** unless the removal is undone. If a file's arrangement
  repeats an event, or names one that isn't there, that's left out.

## Which time is a line's stamp

**A line's stamp is the first time in it.** So a plain, unindented line that only quotes a time may
have that taken for its stamp, since the text can't settle it. The stamp is drawn in color, so that
you can see when this happens. There are two exceptions, and each leaves the line with no stamp:

- **An indented line** continues a message, so a time counts only if no word comes before it.
- **A bare time in mid-line,** in a log that has dates, is taken for something else, such as a
  duration. A time is bare if it has no date, and in mid-line if more than one character, such as
  a bracket, is before it.

These kinds of line have rules of their own:

- **A JSON line's stamp is its own time field,** at the outer level, wherever in the line that
  stands. The fields are `@timestamp`, `timestamp`, `time` and `ts`, and the first in the line that
  holds a readable time wins, even a bare one. If no outer field holds a time, the stamp is the
  first time in the line, nested or not. Either way, names and values are read with escapes such as
  `\u002B` and `\/` undone, and the line is shown and quoted as it was written.
- **A container's name is passed over.** A line that begins with one word, one or more spaces, a bar
  and one space, as in `web-1  | `, gets the stamp that it would get without them, or none if it
  would get none. It's still shown and quoted whole. If that word holds a time, that time is the
  stamp. A word that begins with `{"` is the start of a JSON line, and not a name. No other prefix
  is passed over, so behind `[pod/web/app] ` a JSON line is read as a plain one.
- **A padded level isn't an indent.** A line whose first word is TRACE, DEBUG, INFO, NOTICE, WARN,
  WARNING, ERROR or FATAL is read the same with or without spaces before that word. Punctuation may
  follow it, as in `INFO:`, but `ERROR_AT` is another word.
- **A dash may join a date to its time.** A date that begins with its year, then " - ", then a time,
  is one stamp, as in `2027/01/07 - 02:14:07`.
- **A comma may stand for the dot** before one to nine digits and then a zone that's read, as in
  `03:14:05,123456+01:00` or `03:14:05,5 UTC`. With no such zone, it takes exactly three digits with
  no comma after them, since in CSV a comma begins the next field.
- **A year may be written last,** in a stamp that follows a weekday and begins with a month, as in
  `Thu Jan  7 02:14:10 CET 2027`. It's the four digits one space after the time, or after a zone
  there, even one that isn't read. A zone's name is three to five capitals that end in T, or MSK,
  WIB, WITA or ChST, so `PORT 8080` there is misread as one and a year. A zone after the year isn't
  read.
- **AM and PM** may be written as `PM`, `pm` or `p.m.`, after a space, a no-break one or none. A
  host's name that begins with `AM-` or `PM-` in capitals is misread as one.
- **Part of a word is no time.** A Unix time is a whole number that begins its line or follows a
  label such as `ts=` or `event_time=`. `4815162342f00d` and `packets=1234567890` hold none, and
  `+1000ms` is no zone. But a whole number after a stamp can be taken for its zone or its
  milliseconds, as in `02:14:07 -1000 credits`, or `02:14:07,503` at the end of a row of CSV.

Times aren't saved, but read from the lines whenever an incident is opened. So a saved incident
follows these rules too, and keeps its highlights, notes and links.

## Which stamps may lend

A stamp **leads** if at most one word comes before it, not counting a container's name. A word is a
run of letters in any script, with their accents. A JSON line's own time field leads too, and so
does a time right after the label `ts=`, `time=` or `timestamp=`, with or without a `"`.

**In a log that has a leading stamp, only those may lend** a date, a year or a zone, to that log or
to another, and only those count as the log having dates. Any other is still its own line's stamp,
and still times the lines beside it that have none. In a log with no leading stamp, any may lend.

That's a guess, and these are its limits:

- **A quoted time can lead,** as in `Expired: 2026-12-01T00:00:00Z`, after `time=` in a message, or
  after a sentence in a script that has no spaces. It then lends, as a heading does.
- **A log's own stamps may not lead,** as in `app worker 2027-01-07 02:14:07`, or after a longer
  label such as `event_time=` or `log.time=`. Then a quoted time lends as much as they do. And if
  one line does lead, even `took 00:00:30`, they lend nothing, and the log may have no dates.

## Warnings

A log **runs backward** at a line whose stamp, as read, begins more than a second before the nearest
stamp above it begins. Its pane then says at how many lines, marks their numbers, and has a button
that goes to the first. The export begins with the same warning, and also names each log that has no
dates. A warning changes no time and no order.

That shows up a clock that was set back, as from CEST to CET, many quoted times, and a gap of 12 to
24 hours in a log with no dates. It misses a jump forward, one back that's no more than a second
beyond the pause between two lines, and any whole days of a gap in a log with no dates. A log with
its newest line first is warned of, though its times may be right, but only where two of its lines
in a row are over a second apart.

## What's proved

These hold for any incident, with times in whole microseconds. They all share three gaps:

- **They take each stamp as it was read.** Reading it is only tested, and a missing year, date or
  zone is a guess. If a stamp is misread, a wrong order can still be called known.
- **They're about the answers, and not the screen.** That the page shows them is only tested.
- **They don't rule out a crash.** That nothing panics or overflows is only tested.

**From a saved incident to its report** (start with conclusions.stet):

- Each highlight counts once, with its own line's text and time, and its own log's clock.
- Every link and assumption that stands is counted, and none that's withdrawn. A link goes from its
  cause to its effect, and an assumption has the meaning that's given above.
- A line with no stamp is between the nearest stamps above and below it. If the one below is
  earlier, it's any time from the one above.
- There's a timeline exactly when there's a log, and some offsets satisfy all the links and
  assumptions that stand.
- If no offsets do, there's at least one contradiction. Each is made of links and assumptions that
  stand, and no offsets satisfy it. None of them is innocent: without any one, the rest could be
  satisfied. If the links alone can't be, no contradiction has an assumption.
- Where lines are assumed to be in order, a contradiction picks out enough of them to show it, and
  none that it could do without.
- The timeline has each highlight once. No effect comes before its cause, and each lists its causes.
- Two events are called ordered exactly when every way that the stamps, links and assumptions allow
  agrees. Otherwise each is in the other's "can't be put in order" list. Each numbered step is
  wholly before the later ones, and no step could be split.
- An order is known exactly when every way that the stamps and links alone allow agrees. For any
  other that's given, each event is in the other's "only by assumption" list.
- The report names just the assumptions that stand. If none does, the stamps and links alone give
  every answer.
- A range for an offset, a time or a delay has every value that's allowed, and no other. Times and
  offsets are by the clock that you chose, or by the first if its log has gone.
- Wherever the sliders are set, the offsets and times that are tried are ones that the stamps, links
  and assumptions allow. So each effect's time is after its cause's.

**Arranging a step:**

- However the steps are arranged, no event is below one that it has to have come before.
- Arranging only reorders events within the steps that are marked as arranged by hand. Each event
  keeps its step, time and lists, and the offsets and the date stay the same.
- In an incident with no arrangement, no step is marked, and the order is the page's own.
- After a move, a step is listed in just the order that you gave it. That's proved of the code that
  lists one step (listing.stet). That the timeline hands it your arrangements is only tested.
- A move or a reset changes nothing that you entered, apart from the arrangements.
- An arrangement only names highlights that are there. That's checked on every call that arranges a
  step, and proved of the other changes.

**It's only tested that your order is kept** when the evidence changes, when another step is arranged
or reset, and when the incident is opened again. It's also only tested which moves are enabled, which
steps are marked as arranged, and that a reset brings back the page's own order.

**From the report to the Markdown:**

- It has the report's steps and events in order, each with its step's number, its whole line, its
  causes, and its "can't be put in order" and "only by assumption" lists. A step of several events
  says so, and so does one that's marked as arranged by hand. An event's note, and the log and line
  number that it cites, are only tested.
- A contradiction has all of its links and assumptions under one heading, and each link has both of
  its lines. That an assumption's lines are quoted there is only tested.
- Each assumption that stands has a row above the clocks or the contradiction. Each withdrawn link
  or assumption has one at the end. An assumption's words and reason are only tested.
- It begins with one warning for each log that runs backward, one for each that has no dates, and no
  others. The lines that are found to run backward are exactly those that do, in order. Finding
  whether a log has dates is only tested.
- A quoted line never holds the fence that's around it.

**Changes to an incident:**

- Every highlight is on a line that exists, every link joins two different highlights, and no link
  is there twice. Merging a file's repeated links loses none, and one that stood still stands.
- No two logs have one name. That's checked on every call that adds or renames a log, and proved of
  a file that's opened.
- Putting right a hand-edited file's names and counters keeps each line, highlight, note, link and
  assumption, under its own id.
- Linking two highlights leaves that link standing, withdrawing it keeps it as withdrawn, and
  deleting it removes it. Each leaves the other links, and the rest of the incident, as they were.
- Arrangements aside, removing a highlight takes only its links with it. Removing a log takes only
  its highlights, their links, and its part in each assumption.
- Adding a log, lines, a highlight or a note changes nothing else that you entered. New lines can
  still change the times of other lines, as when they lend a date or a zone.
- Every assumption is about logs that are there, and two different ones where two are needed. That's
  checked on every call that states or edits one, and proved of the other changes.
- Stating, editing, withdrawing, restoring or deleting an assumption changes no other, and nothing
  else that was entered. A new one gets a label that's not in use, and deleting one frees none.
- A new log or assumption is numbered by a counter that then moves on, and going back to a version
  never sets those counters back. That Undo does it that way, and that the forms go by those
  numbers, is only tested.

## What's only tested

- **That the page shows the proved answers.** It takes the steps of conclusions.stet one at a time,
  for speed, and no proof can follow that. So after each event, tests and development builds compare
  its answers with that file's. With 30,000 lines, clicks in a test still averaged under 100 ms. And
  wherever a report is made, it's checked on every call that the rules were given that evidence.
- **All that the page draws and does,** including the chart, which change each button makes, which
  export is offered, undo, files, two tabs and a phone's width. Made-up outages are opened in
  Chromium, and their steps, lists, times, chart and contradictions are compared with the export.
- **The words,** in both places: times, dates, ranges and their rounding outward, the list of
  offsets, the count of pairs, a warning's count and line number, what one link says about the
  clocks, and escaping notes and names. Made-up outages have false and withdrawn links and
  assumptions, five formats, five time zones and any reference. Their export is read back, and
  compared with a slow model and with their true times. Other made-up logs have clocks that jump
  either way.
- **Finding web addresses, and keeping other text from being markup.** Made-up notes, reasons and
  titles are read back from the export by a small reader of Markdown.
- **That a form saves only to what it was opened for,** whatever another tab undoes, redoes, removes
  or adds meanwhile, and even if this tab only hears the end of that.
- **What's kept of an arrangement** when steps split or join, a link overrules it, or a highlight
  comes or goes, and that a move or a reset leaves the other steps alone. Made-up outages have
  arrangements that clash with their evidence, and are given moves and resets at random.
- **Reading the form for an assumption,** including its lengths and why one is refused.
- **Reading timestamps,** and which time is a line's stamp, including the rules for JSON and for
  containers. Made-up JSON lines have known times among payloads and escapes, and made-up logs are
  read with and without a name, padding or a terminal's codes. Others have known times among ids and
  amounts, on a twelve-hour clock, with a dot or a comma, or in a mix of styles and zones.
- **Which year a log gets.** Made-up logs write their years first, last or not at all, and begin at
  any time before an outage that's up to eleven years old.
- **Which stamps lead and lend.** A quoted time is added anywhere among made-up logs, and every
  other stamp has to stay as it was.
- **Which ending a repeated name gets,** and that a file with any ids can be added to without
  reusing one that a note mentions. Made-up files have clashing names, and ids of every size.
- **That an incident reads back from its file,** as it was saved by this version or an earlier one.

With 3,000 lines and 20 highlights, a click or a key took under 60 ms when measured by hand. With
90,000 lines it took about 150 ms. With 200 highlights, up to 199 links and ten assumptions, a
change took under 0.4 s, even with ten contradictions. It took 0.7 s when all ten covered 50 logs.
A move in a step of 200 events took about 0.2 s at most, even with 199 links and ten older
arrangements.

## The code

| In site/src | |
|-|-|
| rules/ | The proved reasoning about clocks. Start with clocks.stet, and then beliefs.stet and contradictions.stet |
| logs/ | Finding timestamps, choosing a missing year, and timing each line |
| incident.stet, mending.stet | What's saved, and what's put right in a hand-edited file |
| assumptions.stet, assumption_form.stet, lengths.stet | What an assumption states, and reading one from its form |
| arrangements.stet, listing.stet | The orders that were given to steps, and listing a step by them, with rules/precedence.stet |
| log_files.stet | Making a log of each of several files |
| machines, exhibits, report, markdown, wording, scale | Plain functions from an incident to what's shown |
| conclusions.stet | Those steps in one call, with the claims from end to end |
| state/, views/ | The page's vars and its markup |

The page uses Stet's look, panes, code_view (for the export), undo, uploads, icons, dialog, toasts,
tabs, menus, tooltips, shortcuts, combobox, list_keys and relative_time. It leaves out these parts:

- **code_view, for the logs.** It marks only one range, and has no way to pick or annotate a line.
- **data_table.** Nothing here is a table. A log and a timeline each have one order, which is their
  meaning, and one filter has to cover several logs.
- **sortable, for a step.** It lets a row be dropped anywhere, and has no way to forbid a place, such
  as above its cause. The ticket also asks for buttons.
- **zoomable, for the chart.** It would enlarge the captions too. The chart squeezes long gaps
  instead.
