# Mark the Table's Parts

A web page that turns a table laid out for people, with stacked headings, indented groups and
subtotals, into one tidy record for each value. It has no server, and your work stays in your
browser. It's written in Stet, whose pages are experimental.

    stet run --watch    # serves it at http://127.0.0.1:8080
    stet prove          # proves the claims
    stet test           # runs the tests, many of them in Chromium

## How to use it

1. **Paste** cells from a spreadsheet or a web page, or open a CSV file. If they didn't start at A1,
   set *Starts at*, so that the exported addresses are the original ones.
2. **Drag** over a region, and mark it as Values, Headings, Totals or Footnotes (V, H, T, F, and U
   to unmark). Shift stretches a selection and Control adds to it. With a finger, tap a cell and then
   drag from it. *Draft* guesses all the marks, and Undo takes back any change.
3. **Click a heading** to set its level and which way it reaches. Each level becomes a column.
4. **Click a value** to light up its headings, or a total to light up its parts and say what it's
   made of.
5. Go through **To review**, answer what it asks, and **Export** as CSV or JSON.

*Keep my marks* lays the same marks over a new table of the same size, such as next month's. It
goes by position, so check that no row has moved. It keeps *Starts at*, *Numbers*, the rounding,
the symbols for zero and your answers about figures too, but no answer about a row and no
acceptance. The other two ways to start guess *Numbers*.

*Bring back the replaced table* swaps the open table with the last one that an example or a paste
replaced, even after a reload. An example that you haven't changed isn't kept. If the browser has no
room for both, only the open one is saved, and the page says so.

An export has a column for each level, and then these:

| Column | What it holds |
|-|-|
| `value` | The number, or nothing. `(1,200)` is -1200, and `45%` is 45 |
| `value_type` | `number`, `blank` or `text` |
| `as_written` | The cell's text |
| `cell`, `heading_cells` | The original addresses of the value and its headings |
| `undecided` | Any rival headings. That level's own column is then empty |
| `footnotes` | The notes that the value or its headings point to |
| `table_notes` | The notes that no record points to, such as the source |
| `part_of` | Only in a table with an *Of which* mark: the address of the value's whole, or of both, with the one above first |

The CSV is for programs, so its text is unaltered, even if it begins with `=`. For a spreadsheet,
use *Copy for a spreadsheet*, which defuses formulas.

*Download checks* gives a CSV with a row for each total, in reading order:

| Column | What it holds |
|-|-|
| `cell`, `stated` | The total's original address, and its number |
| `computed` | What its parts come to, if it has any and they all have numbers |
| `difference` | `stated` less `computed`, if there are both |
| `verdict`, `accepted` | The verdict as the page words it, and `yes` or nothing |
| `added`, `subtracted` | The original addresses of its parts, with spaces between them |

## A dash that means zero

Select any cells, even the whole table, and click *Read as zero* in the side panel. The symbols of
the selected values and totals that have no number then mean zero, in every value and total of the
table. The button shows while there's such a symbol to choose, and names them. The page never
guesses one.

- A cell's *symbol* is its text without its footnote markers, in any letter case. Different dashes
  are different symbols. One that a note explains, as `— Nil` or `x Withheld` does, can be chosen
  like any other.
- A blank has no symbol, and nor has a cell with only a marker, such as `*` or `(1)`. Nor has one
  with a digit of any kind, such as `<5` or `½`.
- Such a record has the `value` 0 and the `value_type` `number`, with its `as_written` and footnotes
  as before. The sheet shows "= 0" beside it.
- Totals are checked with that zero. It's exact, so it adds nothing to the allowance for rounding.
- Choosing or removing a symbol changes no mark, but a total's acceptance lapses if one of its
  figures gains or loses a zero. Later guesses at totals count the zeros. Guesses at the layout are
  the same whatever you've chosen.
- *This table* lists the symbols, and you can remove each. They're saved, and Undo takes a change
  back. Draft, Clear and Keep my marks keep them, and the other ways to start have none.

## What a total is made of

You say all of this in the side panel, and Draft guesses some of it. It's saved, and Undo takes it
back. Draft and Clear forget it, and Keep my marks keeps all but acceptances.

**Chosen parts.** Select totals in one row, click *Chosen rows*, and pick the rows that they add and
those that they subtract. Each takes the figures in its own column. Totals in one column have
*Chosen columns*. *Ordinary sum* goes back to the sum that they had.

- A part is a value, or another total as it's printed. One that has no number, or is marked as
  neither, gives "Parts missing".
- To an ordinary total, one with chosen rows is a total of its column, of the kind that it was, and
  one with chosen columns is a total of its row.

**Not a sum** is for a total such as an average or a share. It has no parts and isn't in To review.
Other totals treat it as before. Like an accepted total, it's still asked about if its number has
two readings.

**Of which** marks the selected rows or columns. Each figure in such a row is inside its *whole*,
the nearest value or total above it that isn't in another such row. For a column it's the nearest
to the left, so a figure that's in both has two wholes.

- Its values yield records as usual. An ordinary total that runs through it passes over all of it,
  and one that runs along it adds it as usual.
- A total that's in an *Of which* column itself, and adds across only the figures with the same
  heading, takes them from such columns too. So "of which women" under "Total" adds the other "of
  which women" columns. Rows go likewise. Any other total of such lines needs chosen parts.
- Draft gives this mark where a heading begins with "of which", in any case, and to the rows that
  are indented under it or start in a later column. Those rows don't make their whole a total, and
  nor does a word such as "total" after "of which". A column's heading also marks the columns that
  it spreads to on its right, except a total's, unless it's centered.
- Draft takes such a line for a total if "Total" spreads over it from an earlier row or column of
  headings, and there's another like it to add. One that just follows "Total" in a list, with no
  indent, holds values.

**Counted twice** is the verdict of any total, whatever its arithmetic says, if following its parts
down to their values leads in a circle, or on balance adds a value twice or subtracts it twice.

- Following stops at a total that has no parts, such as one that's *Not a sum*, which then counts
  as a value does.
- Counting a whole also counts the figures inside it, once each, unless its parts count them
  already. A total inside a whole stands for its values, unless it's worked out from the whole's own.

**Accept as printed** takes the selected totals off To review, except those counted twice. They keep
their verdicts. An acceptance lapses once the total's number, its parts, their signs or their
numbers change, and then only Undo brings it back.

## What To review asks

Each answer takes one click, is saved, and can be undone.

- **Is `1.200` 1.2 or 1200?** While *Numbers* is a guess, each value and total that the other setting
  would read as a different number is listed. Keep the guess, switch, or set *Numbers* yourself. An
  example's setting isn't a guess, until Keep my marks carries it to another table.
- **Is `(1)` a marker or -1?** That's asked if a note begins with `(1)`, and of `(1)*` too. They're
  markers until you answer, for the whole table. As numbers they don't point to the note. You can
  change the answer under *This table*.
- **Is this row a title or a footnote, or are its figures missing?** See "A row that holds only a
  label". Draft and Clear forget these answers, and keep the other two.

## The rules, and what's proved

The rules are in site/src/rules and site/src/guess. All the proofs share these gaps:

- **They take the marks as they stand.** Draft guesses which cells are values. Even when you mark by
  hand, the page guesses how far a heading reaches and what a total adds. A wrong guess can give a
  wrong export while To review is empty, as "Limits" and REVIEWS.md show.
- **They start once a paste has been read, and stop at the page.** That the page passes each rule the
  right table and selection, and shows the answer, is only tested.
- They don't rule out a crash or a hang.

**Each value yields exactly one record, and totals yield none.**

- Proved: that holds from the marks to the rows of an export. Values marks every selected cell,
  except that it may skip a blank in a plain title's row, a wholly blank row or a wholly blank column.
  Totals makes a total of every selected value, and of every selected cell with no mark that has
  marked figures in its row and its column, even a blank. Neither changes an unselected cell's role.
- Only tested: that those gaps are in fact skipped, that Totals counts unmarked numbers as figures
  too, and what Headings, Footnotes, Unmark and Draft mark.

**An exported row says what its cell does.**

- Proved: its value is the number that was read from its own cell, and it has that cell's text,
  headings, original address and any wholes. A level's column is empty only if none of its headings
  claims the value, or you've yet to decide between rivals. Every row has every column, and no two
  columns share a name.
- Only tested: reading a number and printing its digits, taking the markers off a heading, and
  writing the rows as CSV, as JSON or for a spreadsheet.

**Blank cells never become zeros.**

- Proved: a record is blank just when its cell is, and its row then has no value. Text with no digit,
  such as a dash, is never a number unless you've chosen its symbol. A marked blank is a total's part
  wherever a number would be, and a total that's blank or has a blank part is neither passed nor
  failed.
- A blank is a cell with nothing but spaces and characters of no width, such as a zero-width space.
  Which characters those are is only tested. So is that a web page's cell is pasted as a blank if all
  its text is hidden, transparent or of no size. White text on white is pasted as it's written.

**A value or total with no number of its own is read as zero just when you've chosen its symbol.**

- Proved: that holds in the records and in the checks, and the zero adds nothing to the allowance for
  rounding. *Read as zero* adds just the symbols of the selected values and totals that have no
  number, and changes nothing else. A blank has no symbol, and nor has text with a digit from 0 to 9
  outside its markers.
- Only tested: what a cell's symbol is, which means taking off its markers, ignoring case and finding
  other kinds of digit. So are removing a symbol, that Draft keeps them, and that nothing else adds
  one.

**Choosing or removing a symbol adds or drops no record, and changes no printed number.**

- Proved: whatever the symbols, the same cells have records, with the same headings and markers. A
  value or total that has a number of its own is read as that number.

**A value that two headings of one level claim is flagged.** A heading loses its claim only to one that
reaches in the same direction and is plainly nearer: no farther by rows or by columns, and nearer by
one of them.

- Proved: every marked heading that has text claims just the values that it reaches, unless it loses
  them in that way, its outer group has ended, or they're outside the lines that the page has kept it
  to. A value with rivals stays flagged until you choose among exactly those. While it's flagged it's
  in To review, its level's column is empty, and `undecided` has the address of each rival. Clicking
  a value lights just its headings and any undecided rivals.
- Only tested: which of two levels is the outer one, that a guessed subheading is kept to its own
  outer heading, the buttons that decide, and the wording of `undecided`. You can export while values
  are flagged.

**Totals are checked against their parts.** An ordinary total adds the values in its row or column
and passes over lesser totals. A total of a line of totals adds those as they're printed.

- Proved, of its parts: an ordinary total takes each value on the side that it adds, once, up to where
  its sum ends. If it's set to *Add only figures with the same heading*, it skips the others. It skips
  the *Of which* lines that it runs through, unless it has that setting and is in such a line itself.
- Proved, of its verdict: each total is checked once. Unless it's counted twice, it "adds up" just
  when it equals the exact sum of its parts. Rounding excuses half a last digit per printed number,
  and only if you allow it. A total that's counted twice is in To review. So is one that differs or
  can't be checked, until you accept it.
- Only tested: which groups end a sum, which figures have the same heading, the kind of total where
  two lines of totals cross, and the size of a figure's last digit.
- "Adds up" doesn't say that those are the right parts. Until you set a sum yourself, the page looks
  for a side, a kind and a same-heading setting that make it fit, so a wrong total can pass. Click
  it to see its parts.
- An ordinary sum passes over any cell with no mark. It's proved that To review lists such a cell if
  it has a number. A blank, a dash or `<5` isn't listed.

**A total with chosen parts adds up only if it equals those added less those subtracted, each has a
number, and nothing is counted twice.**

- Proved: its parts are just the cells of the chosen lines in its own column or row, with their
  signs. It adds up only if each is a value or a total with a number, and they come to its own. A
  total that isn't "Counted twice" leads in no circle, and on balance adds or subtracts no value
  twice, counting the values inside each whole. A figure's wholes are the ones described above.
  Clicking a total lights just its parts, and tells apart those that are subtracted.
- Only tested: that a total is only called "Counted twice" when it should be, which figure is named,
  which values a whole counts through a total or another whole that's inside it, and which lines
  Draft marks as *Of which*.

**An acceptance never changes a verdict, and never covers figures other than those that you accepted.**

- Proved: every check comes out the same whatever has been accepted. An acceptance only covers a
  total whose number, parts, signs and parts' numbers are those that were accepted, and never one
  that's counted twice. Accepting and withdrawing change nothing else, and touch no other total.
  In the downloaded checks, `computed` and `difference` are empty if a part has no number.
- Only tested: that one which has lapsed doesn't come back, and the rest of the downloaded checks.

**A figure that could be read as two numbers stays in To review until you've settled it.**

- Proved: while *Numbers* is a guess, just those values and totals are listed that the two settings
  read as different numbers. Keep my marks only leaves it settled if you had settled it. Until you
  answer for `(1)`, a figure in brackets is listed just if *They're numbers* would give it a number
  that it lacks now.
- Only tested: the readings themselves, the buttons, and that nothing else settles either question.
- No other doubt is asked about. With notes (1) and (2), `$(1)` is read as -1, and `(2)(1)` as two
  markers with no number, and neither is listed.

**After *It's a row of figures*, each of the row's values yields exactly one record, and no total with
one of its blanks as a part adds up.**

- Proved: each of its cells in a column that has a value or a total becomes one or the other, unless
  it was a heading with text. It's only a total if one in its column adds across. None of the row is
  a footnote, its headings reach only along it, and no other row's cell changes its role. The rules
  above then give the records and the checks. A plain title that's a heading and governs no value,
  and no total of like rows, is listed until you say that it's a title.
- Only tested: that the label becomes a heading, and at which level, that a column of totals gets a
  total, which totals take the row as a part, and which other rows are listed.

**The last table that was replaced is kept.**

- Proved: opening another table keeps the one that was open, unless that's an unchanged example or
  the same table, and then the kept one stays. Bringing it back swaps the two, with the same
  exceptions, which leave none kept.
- Only tested: telling an unchanged example, Undo, and saving the two.

**No footnote is lost.**

- Proved: each line of a footnote's cell is in some note. A row is exported with the notes that its
  cell's and its headings' markers point to, and with those that no record points to.
- Only tested: finding the markers, in notes and in cells.

**After Keep my marks, the same text is read as the same number.**

- Proved: that holds so long as the footnotes are the same. A new note that begins with `(1)` makes
  that text a marker, unless you've said that they're numbers. Every mark is carried over, with the
  levels' settings, *Starts at*, *Numbers*, that answer, the symbols for zero and the rounding. That
  includes chosen parts, *Not a sum* and *Of which*. No decision or acceptance is, and no row stays
  confirmed as a title or a footnote.

**A paste in *Paste a table* replaces just what you selected, whatever the line ends.**

- Proved: the text that's given to the box has no carriage return, which the box would change.
- Only tested: putting the paste in the selection's place.

It's also proved that the search for sums that fit never changes one that you set, and that Clear
keeps the symbols for zero but leaves no mark, decision, acceptance or confirmed row. Everything else
is only tested, including the rest of To review, saving, and that *It's a row of figures* keeps the
sums that you set in other rows. The limits on a table's size and on its levels are checked as you
paste and mark.

## What Draft takes for values

**Any dash, "nil" or a bound such as `<5`** does as well as a number to make a row or a column
values, even with a currency sign or a marker. It's still text until you read it as zero. These stay
headings:

- A row or a column of bands, which has a range such as `5–14` or `15+`, or two bounds that meet, as
  `<65` and `≥65` do.
- A row above the first number that also has words, or bounds that differ, unless it has a label and
  the rows above already tell its columns apart.
- A column with no number, if it has more words than dashes and no other figure, or if its words are
  all that tells two rows apart.

**A labeled row of words straight under a row of figures is values, unless it repeats earlier
headings.** It's then a row of figures itself, even if it's the last, and To review lists its words
as values that can't be read as numbers. It repeats headings if each of its words is one of them, in
any order or case. A plain note at the end, such as `Source:|Survey`, is still a note.

- The rule's limit is that a second panel's *new* headings are taken for values, if their row has a
  label and comes straight under the figures. Mark them as Headings.
- It says nothing of a row with no label, or one that comes first, or after a blank row or a title.
  If all its words differ, Draft takes that for headings, and nothing is listed. At the table's end
  it's taken for a footnote.

## A subheading and its outer heading

When the page guesses that a heading spreads, in a draft or as you mark, it keeps it to the rows or
columns of its own outer heading. A figure with no subheading of its own has an empty column for that
level. A heading that's centered over its columns reaches them all.

- An outer heading is one that's behind it, with no figures between them. It may spread, or be
  repeated in each row or column. A column that two outer headings claim is inside neither.
- A row's label that isn't repeated may only be its code. So it doesn't end a title, and one such as
  `7` or `E06` doesn't end a heading that has more labels inside it.
- A label with blanks before it keeps to its own row or column, if that has figures but no
  subheading, and it sounds like a total or comes last.
- A unit that's written under just one of several years goes with that year. To take a heading
  further, click it and choose its spread. The page leaves alone a spread that you chose, and those
  in a table that was saved before it had this rule.

## A row that holds only a label

Such a row may be a group's title, or a row whose figures are missing. It's *plainly a title* if the
next row that has any text starts further right, by a deeper indent or in a later column. Otherwise
it's *doubtful*.

- **Marking Values** marks a doubtful row's cells like any others. It skips plain titles, wholly
  blank rows and wholly blank columns. To get blank records for those, mark them on their own.
- **Marking Totals** down a column takes in the blank of a doubtful row whose cells are values, as
  it does in any row of figures.
- **Marking Headings** doesn't guess that a doubtful row heads the rows below it, if its cells are
  values. It may while the row has none. Among groups, a label that has no number in its row and
  keeps to that row is an empty group, so it still ends the inner groups above it.
- **Draft** may take a doubtful row for a title, since many tables don't indent their groups. Where
  it takes the label for an ordinary row heading, or it would head nothing, the blanks are values.
- **To review** lists a doubtful row's label for as long as it governs values in other rows. A
  column's heading, which stands over the figures, isn't a row's label. It also lists a plain title
  that's marked as a heading but governs no value, unless it heads a total of like rows as "Total"
  does over "Hull". And it lists each row that Draft took for a footnote, down to the first blank row
  or plain note. A plain note begins with a marker, or with the word "Source" or "Note", in any case
  and perhaps plural.
- ***It's a title*** or ***It's a footnote*** takes a row off that list, and changes no mark.
- ***It's a row of figures*** makes its cells in the figures' columns values, or totals in a column
  of totals, made up as the nearest one is. Its label joins the level of those like it, as does a
  total that's indented under it, and heads only its own row. Sums that the page guessed under it
  are guessed again.

The rule sees only the layout, so it has limits:

- A row of missing figures is plainly a title if the next row starts further right. If that row is
  marked as values, as Draft marks an unlabeled total, the title governs them and isn't listed.
- A title with no indent under it is doubtful, so Values gives it blank records. Leave it out of the
  selection, or unmark it. Draft does the same to such a title if another comes straight after it.
- A last row whose label looks like a marker, such as "B" or "3 Rivers", is a plain note.
- In a table that was drafted before the page asked about footnotes, none is listed until you draft
  it again.

## An indented total

A row with figures is a group if a deeper label follows it, unless that's a note, or the total of the
items before it. Such a total is put at its items' level, along with any figures that are indented
with it.

- It's known by its sum, if it adds two or more of the rows just above it, and is either the only
  row at its indent or worded like a total.
- Otherwise it has to say "Total", or be marked as a total of what's above before its label is
  marked. Even then the row stays a group if it adds up its own members, or if the total has two or
  more members itself.

## Rows that are indented under "Total"

Draft takes such a row for a total if two or more other groups have a row with its label, in any case
and with any markers. It gives it those as chosen parts. That goes for an *Of which* row too, and
wherever the Total group comes. Other rows there stay values, and a figure beside "Total" is checked
as it would be without this rule.

- A deeper row needs the same titles between it and its group. A Total that's inside another group
  only looks in that group.
- With several Totals, each adds the groups as far as the next, or all of them if that's fewer than
  two.
- Groups such as "Total imports" and "Total exports" hold values, unless two groups that aren't
  called totals have their rows.

## Limits

Each of these can give a wrong export while To review is empty.

- The page turns a guessed total round if that makes it fit. So a wrong subtotal that equals the
  group below it passes.
- Rows that are indented under "All" or "Both sexes" are values, even if they add the other groups'.
- Draft takes a first row or column of figures from 1900 to 2100, or of letters such as `x`, for
  headings.
- Markers are only found at a cell's end, so the note for `Population* (000s)` or `Sales¹)` goes with
  the whole table.
- Plain text with no tab is read as CSV, so a lone column of figures such as `1,200` is split in two.
  Two ditto marks (`"`) quote the rows between them. The preview shows the first seven rows.

## Good to know

- `(t)` or a letter after a figure is a footnote's marker only if a marked note begins with it.
- A paste keeps a page's superscripts and indents. Digits that are struck out, hidden or off the line
  don't join the figure beside them, so that cell is listed as no number. If one table is inside
  another, only the plain text is read, and you're warned.
- Levels come in the order in which they first appear, except that row groups come before those that
  start further right.
- Draft takes "Total" for a total, and words such as "All" or "Both" if at least half of the headings
  that are worded alike add up. It stops trying those after six wordings that don't. A "Total" that's
  over every figure only makes totals of its own row or column, if that has no other label.
- *Add rows* and the fields like it offer the 50 nearest lines. Type a number, a letter or a heading
  to find another.
- A table can have 20,000 cells. At that size, each change takes a few seconds, or much longer if
  there are many thousands of row headings. Marking headings is refused if it would leave more than
  16 levels.
- The open table and the replaced one are shared by the browser's tabs. Undo takes back a change to
  both, and doesn't outlast a reload.
- The page has only been run in Chromium. The tests paste HTML that was copied from it or written by
  hand, and none from a real spreadsheet. Workbook files can't be opened, so copy their cells.

## Stet's parts

The page uses the starter's look, data_table, panes, undo, uploads, icons, dialog, toasts, tabs,
menus, tooltips, shortcuts and combobox. The sheet and the preview of a paste don't use data_table
or its grid, whose columns are the named fields of a record. A pasted sheet has no such fields, and
needs several blocks selected at once, text that runs over cells, and lines drawn across them. It
does use that package's rules for the arrow keys. Files are dropped on the whole page, and not on a
DropZone. The symbols for zero aren't in a MultiSelect, since they're chosen in the sheet, and its
field would have nothing to offer.
