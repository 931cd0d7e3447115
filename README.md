# Mark the Table's Parts

This web page turns a table that was laid out for people, with stacked headings, indented groups and
subtotals, into one tidy record for each value. You paste the table and say what its parts are. The
page checks the totals, and exports the records with their footnotes and original addresses. It has
no server, and your work stays in your browser.

It's written in Stet, whose pages are experimental. Run these in this folder:

    stet run --watch    # serves the page at http://127.0.0.1:8080
    stet prove          # proves the claims
    stet test           # runs the tests, many of them in Chromium

## From a table to records

1. Click **Paste a table**, and paste these lines into the box. Keep the spaces before Hull, York
   and Total. Cells from a spreadsheet or a web page work too, and so does a CSV file.

```
Region,2025,2026
North
  Hull,10,12*
  York,20,
  Total,30,12
* Estimated
```

2. Click **Start with a draft**. The page guesses which cells are values, headings, totals and
   footnotes. To correct a guess, you would drag over the cells and click what they are.
3. Click the value **12\***. Its headings light up: 2026, North and Hull.
4. Under **Levels** in the side panel, replace "Level 3" with `Town`, and press Enter.
5. Open **To review**. It lists C5, since a total with a blank part can't be checked.
6. Click **Export**, and then **Download CSV**. You get records.csv:

```
Year,Region,Town,value,value_type,as_written,cell,heading_cells,undecided,footnotes,table_notes
2025,North,Hull,10,number,10,B3,B1 A2 A3,,,
2026,North,Hull,12,number,12*,C3,C1 A2 A3,,* Estimated,
2025,North,York,20,number,20,B4,B1 A2 A4,,,
2026,North,York,,blank,,C4,C1 A2 A4,,,
```

Each of the four values has one record, the totals have none, and York's blank is still a blank.

## What's proved, and what's only tested

The proofs are about the rules in site/src/rules and site/src/guess, and they share three gaps.

- **They take the marks as they stand.** Draft guesses the marks, and even when you mark by hand,
  the page guesses how far a heading reaches and what a total adds. A wrong guess can give a wrong
  export while To review is empty, as [Limits](#limits) shows.
- **They start once a paste has been read, and stop at the page.** It's only tested that the page
  passes each rule the right table and selection, and shows the answer.
- **They don't rule out a crash or a hang.**

**Each value yields exactly one record, and totals yield none.** That's proved from the marks to the
rows of an export. It's proved that Values and Totals mark at least the cells that
[Marking](#marking) says they do, and change no unselected cell's role. It's only tested that Values
does skip the gaps, and that Totals counts unmarked numbers as figures too. So is what Headings,
Footnotes, Unmark and Draft mark.

**An exported row says what its cell does.** It's proved that a row has the number that was read
from its own cell, and that cell's text, headings, original address and any wholes. A level's column
is empty only if none of its headings claims the value, or you've yet to decide between rivals.
Every row has every column, and no two columns share a name. Reading and printing a number, taking
the markers off a heading, and writing the rows in each format are only tested.

**Blank cells never become zeros.** It's proved that a record is blank just when its cell is, and
then has no value. Text with no digit, such as a dash, is never a number unless you've chosen its
symbol. A marked blank is a total's part wherever a number would be, and a total that's blank or has
a blank part is neither passed nor failed. Which characters and styles make a cell blank is only
tested.

**A figure with no number is read as zero just when you've chosen its symbol.** That's proved of the
records and the checks, and so is that the zero excuses no rounding. *Read as zero* adds just the
symbols of the selected figures that have no number, and changes nothing else. A blank has no
symbol, and nor has text with a digit from 0 to 9 outside its markers. Whatever the symbols, the
same cells have records, with the same headings, markers and printed numbers. The rest of what makes
a symbol is only tested. So are removing one, that Draft keeps them, and that nothing else adds one.

**A value that two headings of one level claim is flagged.** It's proved that a heading with text
claims just the values that it reaches, unless another is plainly nearer, its outer group has ended,
or they're outside the lines that it's kept to. A value with rivals stays flagged until you choose
among exactly those. Meanwhile it's in To review, its level's column is empty, and `undecided` has
each rival's address. Clicking a value lights just its headings and any undecided rivals. It's only
tested which of two levels is the outer one, and which lines a guessed subheading is kept to. So are
the buttons that decide, and the wording of `undecided`.

**Totals are checked against their parts.** These things are proved:

- An ordinary total takes each value on the side that it adds, once, up to where its sum ends. It
  skips just the other headings and the *Of which* lines that [Totals](#totals) says it does.
- Chosen parts are just the cells of the chosen lines in the total's own column or row, with their
  signs. Clicking a total lights just its parts, and tells apart those that are subtracted.
- Each total is checked once. Unless it's counted twice, it "adds up" just when each part is a
  figure with a number, and they come to exactly its own. Rounding excuses half a last digit for
  each printed number, and only if you allow it.
- A total that isn't "Counted twice" leads in no circle, and on balance adds or subtracts no value
  twice, counting the values inside each whole. A figure's wholes are the ones that the rules give.
- To review lists a total that's counted twice, and one that differs or can't be checked until you
  accept it. It also lists any number that has no mark.
- The search for sums that fit never changes one that you set.

It's only tested which groups end a sum, which figures have the same heading, and how large a
figure's last digit is. So are the kind of total where two lines of totals cross, and which lines
Draft marks as *Of which*. So is that a total is only called "Counted twice" when it should be,
which figure is named, and what a whole counts through a total or another whole that's inside it.
"Adds up" never says that those are the right parts.

**An acceptance never changes a verdict, and covers only the figures that you accepted.** That's
proved, and so is that it never covers a total that's counted twice. Accepting and withdrawing
change nothing else, and touch no other total. In the downloaded checks, `computed` and `difference`
are empty if a part has no number. The rest of that file is only tested, and so is that a lapsed
acceptance doesn't come back.

**A figure that could be read as two numbers stays in To review until you've settled it.** It's
proved that while *Numbers* is a guess, just those figures are listed that the two settings read as
different numbers. Keep my marks only leaves it settled if you had settled it. Until you answer for
`(1)`, a figure in brackets is listed just if *They're numbers* would give it a number that it
lacks. The readings themselves, the buttons, and that nothing else settles either question are only
tested.

**After *It's a row of figures*, the row's values have records like any others.** It's proved that
each of its cells in a column of figures becomes one, unless it was a heading with text, and is only
a total if one in its column adds across. None of the row is a footnote, its headings reach only
along it, and no other row's cell changes its role. A plain title that's a heading, but governs no
value and no total of like rows, is listed until you say that it's a title. It's only tested that
the label becomes a heading, and at which level, and that a column of totals gets a total. So are
which totals take the row as a part, that your sums in other rows are kept, and which other rows are
listed.

**No footnote is lost.** It's proved that each line of a footnote's cell is in some note. A row is
exported with the notes that its cell's and its headings' markers point to, and with those that no
record points to. Finding the markers is only tested.

**Your work is kept.** It's proved that the open and the replaced table change places as
[Opening a table](#opening-a-table) says. So is what Keep my marks carries over and leaves behind,
and that it reads the same text as the same number if the footnotes are the same. Clear keeps the
symbols for zero, but leaves no mark, decision, acceptance or answer about a row. Telling an
unchanged example, Undo and saving are only tested.

**A paste in the box replaces just what you selected, whatever the line ends.** It's proved that the
box is given no carriage return, which it would change. Putting the paste in place is only tested.

Everything else is only tested, including the rest of To review. The limits on a table's size and on
its levels are checked as you paste and mark.

## The rules

A *figure* is a cell that's marked as a value or a total. A *line* is a row or a column.

### Opening a table

- If the cells didn't start at A1, set *Starts at*, so that the exported addresses are the original
  ones. The preview shows the first seven rows. Plain text with no tab is read as CSV.
- A paste from a web page keeps its superscripts, and the indents that come from visible spaces,
  `text-indent`, or a left padding or margin that's given by itself or as the last of four.
- Digits that are struck out, off the line, or hidden by `display` or `visibility` don't join the
  figure beside them, so that cell is listed as no number.
- A blank is a cell with nothing but spaces and characters of no width. A web page's cell is also
  pasted as one if all its text is hidden, transparent or of no size, but not if it's white on
  white.
- If one table is inside another, only the plain text is read, and you're warned.
- *Keep my marks* lays the same marks over a new table of the same size, such as next month's.
- *Bring back the replaced table* swaps the open table with the last one that an example or a paste
  replaced, even after a reload. An unchanged example is never kept, and nor is a table that's
  replaced by the same one. The kept table then stays, unless it's the one that you brought back.
- Each change is saved. If the browser has no room for both tables, only the open one is, and the
  page says so. The browser's tabs share the two. Undo takes back any change to either, but doesn't
  outlast a reload.

This table says what outlasts each way to begin again. Any other start keeps none of it, and guesses
*Numbers* afresh.

| What you've said | Keep my marks | Draft or Clear |
|-|-|-|
| The marks, the levels' settings, chosen parts, *Not a sum* and *Of which* | kept | forgotten |
| *Starts at*, *Numbers*, the answer for `(1)`, the rounding and the symbols for zero | kept | kept |
| Decisions between rivals, answers about rows, and acceptances | forgotten | forgotten |

### Marking

Drag over a region, and mark it as Values, Headings, Totals or Footnotes. The keys are V, H, T and
F, and U unmarks. Shift stretches a selection, and Control adds to it. With a finger, tap a cell and
then drag from it. *Draft* replaces every mark with a guess, and *Clear* takes them all off.

- Values marks every selected cell, except the blanks in a plain title's row, a wholly blank row or
  a wholly blank column. To get blank records for those, mark them on their own.
- Totals marks every selected value. It also marks each selected cell with no mark that has figures
  in its row and its column, even a blank.
- The page fits the sums that it guessed again whenever you mark cells or change an *Of which* mark.
  It doesn't after Keep my marks, or after a change to a heading's level or reach.

### Headings

Click a heading to set its level and which way it reaches. Each level becomes a column of the
records. Levels come in the order in which they first appear, except that row groups come before
those that start further right.

A heading with text claims the values that it reaches, until its outer group ends. It loses one only
to a heading of its level that reaches in the same direction and is plainly nearer: no farther by
rows or by columns, and nearer by one of them. If two still claim a value, it's flagged until you
choose between them. You can export while values are flagged.

When the page guesses that a heading spreads, in a draft or as you mark, it keeps it to the lines of
its own outer heading. A figure with no subheading of its own has an empty column for that level,
and a unit under just one of several years goes with that year. A centered heading reaches all its
columns.

- An outer heading is one that's behind it, with no figures between them. It may spread, or be
  repeated in each line. A column that two outer headings claim is inside neither.
- A row's label that isn't repeated may only be its code. So it doesn't end a title, and one such as
  `7` or `E06` doesn't end a heading that has more labels inside it.
- A label with blanks before it keeps to its own line, if that has figures but no subheading, and it
  sounds like a total or comes last.
- To take a heading further, choose its spread. The page leaves alone a spread that you chose, and
  those in a table that was saved before it had this rule.

### Numbers and markers

`(1,200)` is read as -1200, and `45%` as 45. `(t)` or a letter after a figure is a footnote's marker
only if a marked note begins with it. To review asks just two questions about numbers, and each
answer takes one click.

- **Is `1.200` 1.2 or 1200?** While *Numbers* is a guess, each figure that the other setting would
  read as a different number is listed. Keep the guess, switch, or set *Numbers* yourself. An
  example's setting isn't a guess, until Keep my marks carries it to another table.
- **Is `(1)` a marker or -1?** That's asked if a note begins with `(1)`, even a new one after Keep
  my marks, and it's asked of `(1)*` too. They're markers until you answer, for the whole table. As
  numbers they don't point to the note. You can change the answer under *This table*.

### A dash that means zero

Select any cells, even the whole table, and click *Read as zero* in the side panel. The symbols of
the selected figures that have no number then mean zero in every figure of the table. The button
shows while there's such a symbol to choose, and names them. The page never guesses one. *This
table* lists the symbols, and you can remove each.

- A cell's *symbol* is its text without its markers, in any letter case. Different dashes are
  different symbols. One that a note explains, as `— Nil` does, can be chosen like any other.
- A blank has no symbol, and nor has a cell with only a marker, such as `*` or `(1)`. Nor has one
  with a digit of any kind, such as `<5` or `½`.
- Such a record has the `value` 0 and the `value_type` `number`, and keeps its `as_written` and its
  footnotes. The sheet shows "= 0" beside it.
- Totals are checked with that zero, which is exact and so excuses no rounding.
- Choosing or removing a symbol changes no mark. Later guesses at totals count the zeros, but
  guesses at the layout don't.

### Totals

Click a total to light up its parts, and to say in the side panel what it's made of. Under *This
table* you can allow for rounding.

**An ordinary sum** adds the values on one side of it, in its row or column. It passes over lesser
totals, and over cells with no mark. A total of a line of totals adds those as they're printed. With
*Add only figures with the same heading*, it skips the others. Until you set a sum yourself, the
page looks for a side, a kind and a same-heading setting that make it fit.

**Chosen parts** are rows that a total adds or subtracts. Select totals in one row, click *Chosen
rows*, and pick the rows. Each total takes the figures in its own column. Totals in one column have
*Chosen columns*, and *Ordinary sum* goes back to the sum that they had.

- The fields offer the 50 nearest lines. Type a number, a letter or a heading to find another.
- A part is a value, or another total as it's printed. One that has no number, or is marked as
  neither, gives "Parts missing".
- To an ordinary total, one with chosen rows is a total of its column, of the kind that it was, and
  one with chosen columns is a total of its row.

**Not a sum** is for a total such as an average or a share. It has no parts and isn't in To review,
and other totals treat it as before.

**Of which** marks the selected rows or columns, whose values still yield records. Each figure in
such a row is inside its *whole*, the nearest figure above it that isn't in another such row. For a
column it's the nearest to the left, so a figure that's in both has two wholes.

- An ordinary total that runs through such a line passes over it, and one that runs along it adds
  it.
- A total that's in such a line itself, and adds only the figures with the same heading, takes them
  from such lines too. So "of which women" under "Total" adds the other "of which women" columns.
  Any other total of such lines needs chosen parts.

**Counted twice** is the verdict of any total, whatever its arithmetic says, if following its parts
down to their values leads in a circle, or on balance adds a value twice or subtracts it twice.

- Following stops at a total that has no parts, such as one that's *Not a sum*, which then counts as
  a value does.
- Counting a whole also counts the figures inside it, once each, unless its parts count them
  already. A total inside a whole stands for its values, unless it's worked out from the whole's
  own.

**Accept as printed** takes the selected totals off To review, except those counted twice, and they
keep their verdicts. An acceptance lapses once the total's number, its parts, their signs or their
numbers change, even by gaining or losing a zero. Then only Undo brings it back. A total that's
accepted, or isn't a sum, is still asked about if its number has two readings.

### A row that holds only a label

Such a row may be a group's title, or a row whose figures are missing. It's *plainly a title* if the
next row with any text starts further right, by a deeper indent or in a later column. Otherwise it's
*doubtful*.

- Values marks a doubtful row's cells like any others. Totals then takes in its blank, as it does in
  any row of figures, and Headings doesn't guess that it heads the rows below. Headings may guess
  that while the row has no values.
- Among groups, a label that has no number in its row and keeps to that row is an empty group, so it
  still ends the inner groups above it.
- Draft may take a doubtful row for a title, since many tables don't indent their groups. Where it
  takes the label for an ordinary row heading, or it would head nothing, the blanks are values.

To review asks about three kinds of row:

- It lists a doubtful row's label for as long as that governs values in other rows. A column's
  heading, which stands over the figures, isn't a row's label.
- It lists a plain title that's marked as a heading but governs no value, unless it heads a total of
  like rows, as "Total" does over "Hull".
- It lists each row that Draft took for a footnote, down to the first blank row or *plain note*.
  That begins with a marker, or with the word "Source" or "Note", in any case and perhaps plural.

*It's a title* or *It's a footnote* takes a row off that list, and changes no mark. *It's a row of
figures* makes its cells in the figures' columns values, or totals in a column of totals, made up as
the nearest one is. Its label heads only its own row, and joins the level of those like it, as does
a total that's indented under it. Sums that the page guessed under it are guessed again.

### What Draft guesses

**Any dash, "nil" or a bound such as `<5`** does as well as a number to make a row or a column
values, even with a currency sign or a marker. It's still text until you read it as zero. These stay
headings:

- A line of bands, which has a range such as `5–14` or `15+`, or two bounds that meet, as `<65` and
  `≥65` do.
- A row above the first number that also has words, or bounds that differ, unless it has a label and
  the rows above already tell its columns apart.
- A column with no number, if it has more words than dashes and no other figure, or if its words are
  all that tells two rows apart.

**A labeled row of words straight under a row of figures** is a row of figures itself, even if it's
the last, and To review lists its words as values that can't be read as numbers. But it's headings
if each of its words repeats an earlier heading, in any order or case. A plain note at the end, such
as `Source:|Survey`, is still a note.

**"Total" makes a total,** and so do words such as "All" or "Both" if at least half of the headings
that are worded alike add up. Draft stops trying those after six wordings that don't. A "Total"
that's over every figure only makes totals of its own line, if that has no other label.

**A row with figures is a group if a deeper label follows it,** unless that's a note, or the total
of the items before it. Such an *indented total* is put at its items' level, along with any figures
that are indented with it. That holds when you mark by hand too.

- It's known by its sum, if it adds two or more of the rows just above it, and is either the only
  row at its indent or worded like a total.
- Otherwise it has to say "Total", or be marked as a total of what's above before its label is
  marked. Even then the row stays a group if it adds up its own members, or if the total has two or
  more members itself.

**A row that's indented under "Total"** is a *total of like rows* if two or more other groups have a
row with its label, in any case and with any markers. It gets those as chosen parts. That goes for
an *Of which* row too, and wherever the Total group comes. Other rows there stay values, and a
figure beside "Total" is checked as it would be without this rule.

- A deeper row needs the same titles between it and its group. A Total that's inside another group
  only looks in that group.
- With several Totals, each adds the groups as far as the next, or all of them if that's fewer than
  two.
- Groups such as "Total imports" and "Total exports" hold values, unless two groups that aren't
  called totals have their rows.

**A heading that begins with "of which",** in any case, gets the *Of which* mark. So do the rows
that are indented under it or start in a later column. A column's heading also marks the columns
that it spreads to on its right, except a total's, unless it's centered.

- Those rows don't make their whole a total, and nor does a word such as "total" after "of which".
- Such a line is a total if "Total" spreads over it from an earlier row or column of headings, and
  there's another like it to add. One that just follows "Total" in a list, with no indent, holds
  values.

### Exports

The records can be downloaded as CSV or JSON. They have a column for each level, and then these:

| Column | What it holds |
|-|-|
| `value` | The number, or nothing |
| `value_type` | `number`, `blank` or `text` |
| `as_written` | The cell's text |
| `cell`, `heading_cells` | The original addresses of the value and its headings |
| `undecided` | Any rival headings. That level's own column is then empty |
| `footnotes` | The notes that the value or its headings point to |
| `table_notes` | The notes that no record points to, such as the source |
| `part_of` | Only in a table with an *Of which* mark: the address of the value's whole, or of both, with the one above first |

The CSV is for programs, so its text is unaltered, even if it begins with `=`. For a spreadsheet,
use *Copy for a spreadsheet*, which defuses formulas.

*Download checks* gives a CSV with a row for each total, in reading order:

| Column | What it holds |
|-|-|
| `cell`, `stated` | The total's original address, and its number |
| `computed` | What its parts come to, if it has any and they all have numbers |
| `difference` | `stated` less `computed`, if there are both |
| `verdict`, `accepted` | The verdict as the page words it, and `yes` or nothing |
| `added`, `subtracted` | The original addresses of its parts, with spaces between them |

## Limits

Most of these can give a wrong export while To review is empty. The likeliest come first.

- **A second panel is often misread.** Its years are exported as figures, and its figures get the
  first panel's years. With other headings, such as July under May, they get both. If those headings
  have a label and come straight under the figures, they're taken for values, so mark them as
  Headings. A note under the first panel becomes a row of blanks, and no mark can keep two panels'
  `*` apart.
- **A row of units such as `£000`, `$000` or `(000)` is exported as zeros,** though `£'000` is a
  heading. Column numbers such as `(1)` become -1.
- The "Town" of a repeated heading row heads the rows below it.
- `[note 2]` and `(a,b)` aren't read as markers, and markers are only found at a cell's end. So the
  note for `Population* (000s)` or `Sales¹)` goes with the whole table, as does the second row of a
  note that runs over two.
- **The page picks whichever sum fits, so a wrong total can pass.** A wrong subtotal may equal the
  group below it, or a grand total the last group alone. An "of which women" total adds the "All"
  columns unless most of its figures fit, so draft again after *Read as zero*.
- Units are dropped, so `$5`, `€6` and `7%` add up to `$18`, and with the note "k = thousand", `5k`
  is 5. A title such as "Sales, £ million" in A1 is at most a column's name.
- A figure in brackets is negative unless it's a marker, even a standard error such as `(0.12)`.
- Draft only knows English totals, and misses "Total1". It takes "Whole" or "Both" for a total that
  fits by chance. An "All" row with many dashes stays values until you read them as zero and draft
  again. Rows that are indented under "All" or "Both sexes" are values, even if they add the others.
- Draft takes a first row or column of figures from 1900 to 2100, or of letters such as `x`, for
  headings. It does the same with a row whose words all differ, if that has no label, or comes
  first, or after a blank row or a title. At the table's end such a row is taken for a footnote.
- **Only the layout tells a title from a row of missing figures.** Such a row is plainly a title if
  the next row starts further right. If that row is values, as an unlabeled total is in a draft, the
  title governs them and isn't listed. A last row whose label looks like a marker, such as "B" or "3
  Rivers", is a plain note.
- A title with no indent under it gets blank records from Values, so leave it out or unmark it. It
  gets them from Draft too, if another title comes straight after it.
- Keep my marks goes by position, so check that no row has moved. A new row where a note was becomes
  a note.
- A web page's indents are lost if they come from `padding: 2px 24px`, `padding-inline-start` or a
  percentage, and beside a `padding-left` they can be turned round.
- A web page's cells can land in the wrong place. That happens if the copy begins partway along a
  row, if `<tfoot>` is written before `<tbody>`, or if a `rowspan` is 0 or runs past its section. A
  merged figure gives the other cells `blank` records.
- A marker can be misread. With notes (1) and (2), `$(1)` is -1, `(2)(1)` is two markers with no
  number, and a count such as `12 (2)` is 12 with a note. None of those is asked about. The grade
  `A*` and `R²` lose their ends to a note, and the two superscripts of `3¹²` are one marker.
- An ordinary sum passes over an unmarked blank, dash or `<5`, and To review doesn't list it.
- A symbol ignores case and markers, so choosing `x` or `–` also makes zeros of `X` or `–[c]`. `[z]`
  can't be chosen if a note begins with it.
- In a web page's cell, digits that are transparent or of no size join the figure beside them, and
  so does a minus sign that's hidden or struck out. A figure that's wholly struck out is exported.
- Plain text can be split wrongly. A lone column of figures such as `1,200` is split in two, and two
  ditto marks (`"`) quote the rows between them. A CSV file with a tab in it isn't split at its
  commas.
- In a table that was drafted before the page asked about footnotes, none is listed until you draft
  it again.

A table can have 20,000 cells. At that size each change takes a few seconds, or much longer if there
are many thousands of row headings. Marking headings is refused if it would leave more than 16
levels. Workbook files can't be opened, so copy their cells. The page has only been run in Chromium.
The tests paste HTML that was copied from it or written by hand, and none from a real spreadsheet.

## Stet's parts

The page uses the starter's look, data_table, panes, undo, uploads, icons, dialog, toasts, tabs,
menus, tooltips, shortcuts and combobox. The sheet and the preview of a paste don't use data_table
or its grid, whose columns are the named fields of a record. A pasted sheet has no such fields, and
needs several blocks selected at once, text that runs over cells, and lines drawn across them. It
does use that package's rules for the arrow keys. Files are dropped on the whole page, and not on a
DropZone. The symbols for zero aren't in a MultiSelect, since they're chosen in the sheet, and its
field would have nothing to offer.
