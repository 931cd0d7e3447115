# Mark the Table's Parts

A web page that turns a table laid out for people, with stacked headings, indented groups and
subtotals, into one tidy record for each value. It has no server, and your work stays in your
browser. It's written in Stet, whose pages are experimental.

    stet run --watch    # serves it at http://127.0.0.1:8080
    stet prove          # proves the claims
    stet test           # runs the tests, many of them in Chromium

## How to use it

1. **Paste** cells from a spreadsheet or a web page, or open a CSV file. If they didn't start at A1,
   set *Starts at*, so that the exported addresses are the original ones.
2. **Drag** over a region, and mark it as Values, Headings, Totals or Footnotes (V, H, T, F, and U
   to unmark). Shift stretches a selection and Control adds to it. With a finger, tap a cell and then
   drag from it. *Draft* guesses all the marks, and Undo takes back any change.
3. **Click a heading** to set its level and which way it reaches. Each level becomes a column.
4. **Click a value** to light up its headings, or a total to light up its parts.
5. Go through **To review**, and **Export** as CSV or JSON.

*Keep my marks* lays the same marks over a new table of the same size, such as next month's. It
keeps *Starts at*, *Numbers* and the rounding too. The other two ways to start guess *Numbers*.

An export has a column for each level, and then these:

| Column | What it holds |
|-|-|
| `value` | The number, or nothing. `(1,200)` is -1200, and `45%` is 45 |
| `value_type` | `number`, `blank` or `text` |
| `as_written` | The cell's text |
| `cell`, `heading_cells` | The original addresses of the value and its headings |
| `undecided` | Any rival headings. That level's own column is then empty |
| `footnotes` | The notes that the value or its headings point to |
| `table_notes` | The notes that no record points to, such as the source |

The CSV is for programs, so its text is unaltered, even if it begins with `=`. For a spreadsheet,
use *Copy for a spreadsheet*, which defuses formulas.

## The rules, and what's proved

The rules are in site/src/rules, apart from the page's state and views.

**Each value yields exactly one record, and totals yield none.** That's proved from the marks to the
records, and there's one row to export for each record. Which selected cells get the mark, and
writing the rows as CSV or JSON, are only tested.

**Blank cells never become zeros.** It's proved that a record is blank just when its cell is, that
its row then has no value, and that a total which is blank or has a blank part is neither passed nor
failed. Reading a number out of a cell's text is only tested. A dash isn't read as zero either.

**A value that two headings of one level claim is flagged.** A heading loses its claim only to one that
reaches in the same direction and is plainly nearer: no farther by rows or by columns, and nearer by
one of them. It's proved that no other heading that reaches the value is dropped, that two or more
claimants stay flagged until you choose among exactly those, and that no value is put under a
heading that faces away from it. Gathering the marks into levels, how far a heading spreads
sideways, which of two is nearer, and where an inner group ends are only tested.
You can export while values are flagged.

**Totals are checked against their parts.** It's proved that a total "adds up" just when it equals the
exact sum of the numbers read from its parts, and that rounding is no excuse unless you allow it.
Finding and reading the parts is only tested, as is the allowance of half a last digit per figure. A
total adds the values in its row or column and passes over lesser totals. A total of a line of totals
adds those as they're printed.

**No footnote is lost.** It's proved that each note that was read goes with some record or with the
whole table. Reading the notes and their markers is only tested.

**After Keep my marks, the same text is read as the same number.** That's proved, so long as the
footnotes are the same: a new note that begins with `(1)` makes that text a marker, and not -1. That
the button carries the marks over is only tested.

Everything else is only tested: reading pastes, the guesses, saving, and all that the page draws.

## A row that holds only a label

Such a row may be a group's title, or a row whose figures are missing. It's *plainly a title* if the
next row that has any text starts further right, by a deeper indent or in a later column. Otherwise
it's *doubtful*.

- **Marking Values** marks a doubtful row's cells like any others. It skips plain titles, wholly
  blank rows and wholly blank columns. To get blank records for those, mark them on their own.
- **Marking Totals** down a column takes in the blank of a doubtful row whose cells are values.
- **Marking Headings** doesn't guess that a doubtful row heads the rows below it, if its cells are
  values. It may while the row has none. Among groups, a label that has no figures and keeps to its
  own row is an empty group, so it still ends the inner groups above it.
- **Draft** may take a doubtful row for a title, since many tables don't indent their groups. Where
  it takes the label for an ordinary row heading, or it would head nothing, the blanks are values.
- **To review** lists a doubtful row's label for as long as it governs values in other rows. A
  column's heading, which stands over the figures, isn't a row's label. If the row's figures are
  missing, mark its blanks as Values, and then unmark its label and mark it as a heading again.

The rule sees only the layout, so it has limits:

- A row of missing figures is plainly a title if the next row starts further right, as an indented
  or unlabeled total does. It's skipped, and it isn't listed, so mark it on its own.
- A title with no indent under it is doubtful, so Values gives it blank records. Leave it out of the
  selection, or unmark it. Draft does the same to such a title if another comes straight after it.
- Draft takes the rows after the last figure for footnotes, even one that's only a label.

## Good to know

- `(t)` or a letter after a figure is a footnote's marker only if a marked note begins with it.
- Totals are sums. Unmark a row of averages, or leave it as values.
- A table can have 20,000 cells. At that size, each change takes a second or two, or much longer if
  there are many thousands of row headings. Marking headings is refused if it would leave more than
  16 levels.
- One table is kept at a time, and it's shared by the browser's tabs. Undo doesn't outlast a reload.
- The page has only been run in Chromium. The tests paste HTML that was written by hand, and none
  from a real spreadsheet. Workbook files can't be opened, so copy their cells.

## Stet's parts

The page uses the starter's look, data_table, panes, undo, uploads, icons, dialog, toasts, tabs,
menus, tooltips and shortcuts. The sheet and the preview of a paste don't use data_table or its grid,
whose columns are the named fields of a record. A pasted sheet has no such fields, and needs several
blocks selected at once, text that runs over cells, and lines drawn across them. It does use that
package's rules for the arrow keys. Files are dropped on the whole page, and not on a DropZone.
