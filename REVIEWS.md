# Reviews

These have been fixed since: bugs 1, 2 and 4 of the first review, and bugs 1 and 2 of the second. So
have the first's "of which women" in a one-column list, and the part of its bug 8 where all of a cell
is hidden. The rest are open.

## 2027-01-08, at 31fd6f9

I ran the built page in Chromium on about 80 tables written by hand, some of them copied from a web
page through the real clipboard. These held:

- In 101 random tables with random marks and symbols for zero, the exported records and 651 checks
  agreed with a separate model of their numbers and sums. Nothing panicked.
- Reload, Undo, two tabs, pasting a table twice, bringing one back and full storage lost nothing.
  After a save that's cut short, the page opens an example without a word, but keeps the old text.
- In ten tables of up to 20,000 cells, whether long, wide or grouped, no step took more than 6 s.

### Bugs, worst first

A bar separates cells, and each table is started with a draft. **To review is empty unless I say
otherwise.** Bugs 1, 2, 3 and 5 are in the page's guesses, so a person who notices can correct
the marks, but README.md's Limits don't cover them.

**1. A column with no subheading gets its neighbor's.**

    Town|Area|Population
    ||Men|Women
    Hull|71|130|135
    York|272|98|104

B3 and B4 should have no heading from row 2, since "Men" is under "Population". They're exported as
`Area,Men,Hull,71` and `Area,Men,York,272`. It's the same when I mark it by hand (Values B3:D4,
Headings B1:D2, then A3:A4), and in HTML where "Area" spans both rows. With Area last, it's right.

**2. A row or a column with "nil", a dash or `<5` becomes headings, and its observations are lost.**
Each should be values, as it is elsewhere in a table, and as the ticket's accounts need.

    (a)               (b)                (c)
    Town|May|June     Town|May|June      |2025|2024
    Hull|3|4          Hull|3|4           Rent|—|—*
    Rye|nil|2         Rye|Nil|nil        Wages|70|60
    York|nil|6        York|5|6           Total|70|60
                      Total|8|10         * Waived.

- (a) should give six records, and gives June's three. Hull's 3 is a heading, and has no record.
- (b) should give six, and gives four. York's 5 is exported under "Rye" and "Nil". A row of
  `Rye|nil|withheld` goes the same way.
- (c) should give four, and gives two. Wages' 60 is headed `—` and has Rent's footnote, "* Waived."
  Selecting the whole table offers no *Read as zero*. A first row of `$ -`, `−` (U+2212), `--`, `.`
  or `<5` also becomes headings.

**3. A second panel's years are exported as figures, and its figures get the first panel's years.**

    Item|2025|2024
    Wages|70|60
    Rent|1|2

    Item|2023|2022
    Staff|7|6
    Fines|3|4

There should be eight records, with Staff's 7 in 2023. There are ten, among them `2025,Item,2023`
and `2025,Staff,7`. It's only listed if the panels share a row's label.

**4. A cell that shows nothing becomes a zero.** Copy this from a web page, select A1:C4 and click
*Read as zero*. `&#8203;` is a zero-width space, with which some pages fill their empty cells.

    Item|2025|2024
    Wages|70|60
    Rent|&#8203;|—
    Total|70|60

B3 is empty on that page and in the sheet, and SPEC.md says that blank cells never become zeros. So
it should be `blank`, and B4 "Parts missing". B3 is listed as unreadable at first, and the side panel
names its symbol as “”. After the click it has the value 0, and B4 "Adds up".

**5. An "of which women" total still adds the "All" columns, unless most of its figures fit.**

    |Doctors||Nurses||Total
    |All|of which women|All|of which women|All|of which women
    Hull|10|4|20|15|30|19
    York|8|—|12|—|20|—
    Rye|5|—|7|—|12|—

Read C4 as zero. Every total is right, so G3 should add C3 and E3, as in the ticket's case 6. The
checks have `G3,19,30,-11,Doesn’t add up,,B3 D3,`, which is the fault that the ticket reported, and
G4 and G5 are listed too. Drafting again mends it.

It also passes wrong totals. In Table W, put 30 in G3 and 20 in G4, as if column F had been copied.
They should be out by 11 and 8. Both "Add up", from columns B and D.

**6. A loss with a footnote loses its number.**

    Item|2025|2024
    Wages|70|60
    Other|(2)(1)|(7)(1)
    (1) Restated.
    (2) Unaudited.

That's how `(2)<sup>(1)</sup>` is pasted. C3 is -7 with note (1), and B3 should be -2 with note (1),
or else be asked about, as `(2)` and `(2)*` are. It's exported as text with no value and both notes.
If another cell raises the question, *They’re numbers* leaves B3 as it is.

**7. A marker after a currency sign becomes -1.** Copy a table with the cell `$<sup>(1)</sup>` and
the note `(1) Less than $0.5 million.`, or paste `$(1)` as text. It should be a marker, and be asked
about, as `(1)` is. It has the value -1 and no footnote, and To review doesn't list it.

**8. Transparent text joins a figure.** README.md says that hidden digits don't. Copied from a web
page, `<span style="color:transparent">1</span>7` shows 7 and is exported as 17. With `-` in the span
it's -7. A cell with only `<span style="opacity:0">0</span>` looks blank, and is exported as 0.

### For the owner to decide

I tried these gaps, most of which README.md names. Each can hurt, and To review is empty unless I
say otherwise.

- **The page picks whichever sum fits.** Under rows of 1, 2, Subtotal 3, 4 and 5, a "Grand total" of
  9 adds up, though it should be 12. A wrong subtotal that equals the rows below it passes too.
- **An ordinary sum passes over a cell with no mark.** Under 1, an unmarked `<5` and 3, a total of 4
  adds up. Such a cell is only listed if it has a number.
- **An "All" row with dashes stays values.** With `Hull|3|—`, `York|2|—` and `All|5|—`, May's records
  come to 10, even after *Read as zero*. Drafting again then makes it a total.
- **So does "of which women" under Total in a one-column list.** The women are exported as 4, 15 and
  19, and the 19 isn't checked.
- **A symbol ignores case and markers.** Choosing `x` ("x Nil") also makes 0 of `X` ("X Withheld"),
  and choosing `–` makes 0 of `–[c]` ("[c] Confidential"). The ticket asks for both. But `[z]` can't
  be chosen at all if a note says "[z] Nil".
- **Keep my marks goes by position.** If the row `z|5|6` comes where "Source: ONS" was, it gives no
  record, and is exported as the table's note.
- **Draft takes a first column of 1950 and 2010, or a first row of `x`, for headings.**
- **A row whose figures are missing can vanish.** A last row "B" becomes a note, and "York" over an
  unlabeled row of figures is given those figures.
- **A count in brackets can be taken for a marker.** With notes 1 and 2, `12 (2)` is 12 with note 2.
- **A note can go with the wrong records.** That for `Population* (000s)` goes with the whole table,
  and so does the second line of a note that runs over two rows.
- **Plain text can be split wrongly.** A lone column's `1,200` gives 200, and two ditto marks swallow
  a row. In my tries something else was listed each time, but not the damage.

## 2027-01-08, a second look, at 4ba95d2

I ran the built page in Chromium where the review above didn't look: the paste dialog, CSV files,
the layout of copied web pages, tables in several panels, and the keys. These held:

- About 4,000 random selections and clicks, in 135 tables of odd text, raised no error.
- Keys pressed in a menu, a drop-down list or the dialog change no mark. A level's name that's still
  being typed reaches the export. *Copy for a spreadsheet* defuses formulas and keeps negative numbers.
- CSV files with semicolons, decimal commas or old Mac line ends are read rightly, and one with an
  unclosed quote is refused.
- With 500 panels, 1,600 subtotals, 900 notes or 9,990 row headings, the slowest step was a Draft of
  16 s, with three browsers running.

### Bugs, worst first

As above, a bar separates cells, each table is started with a draft, and **To review is empty unless
I say otherwise.**

**1. Pasting over text with Windows line ends joins the old table's last digits to the new one's.**
In *Paste a table*, open a CSV file of `Town,May\r\nRye,10\r\nDeal,25\r\n`. Select all the text in the
box, and paste this over it, copied from a web page:

    Town|May|June
    Hull|3|4
    York|5|6

C3 should be 6, since all of the old text was replaced. It's exported as 65, or as 625 if the file
has no last line end. It's also 65 if the old text was pasted and not opened. With `\n` it's right.
The box shows the 65, but marking can't mend it.

**2. Totals that are indented under "Total" are exported as observations, and aren't checked.**

    Town|May
    Men
      Hull|1
      York|3
    Women
      Hull|5
      York|7
    Total
      Hull|6
      York|10

There should be four records that come to 16, since totals yield none and README.md says that Draft
takes "Total" for a total. There are six that come to 32, and no checks, so 99 in B10 goes unnoticed
too. It's the same with the Total group first, or with figures beside the three titles. With the
titles in a column of their own it's right. Marking B9:B10 as Totals gives "No parts found" until you
set their sum yourself.

**3. A row of units, `£000`, is exported as zeros.**

    |2025|2024
    Item|£000|£000
    Wages|70|60
    Rent|1|2
    Total|71|62

Row 2 should be headings, as it is with `£'000`. There are two more records, `2025,Item,0` and
`2024,Item,0`, the real ones lose their unit, and the totals add up with the zeros among their parts.
`$000` and `(000)` go the same way, and column numbers `(1)|(2)` give -1 and -2. It's only listed if
A2 is blank and the next row has figures, as values that their headings don't tell apart.

**4. A note under the first of two panels becomes a row, and its value gets the other panel's note.**

    Town|May|June
    Hull|3*|4
    * Estimated.

    Town|May|June
    York|5*|6
    * Revised.

There should be four records, and B2 should have "* Estimated." There are six, two of them blanks for
a town called "* Estimated.", and B2 has only "* Revised." After I mark row 3 as Footnotes, B2 and B6
each have both notes, and no mark can say which is whose.

**5. Some of a web page's indents are lost or turned round,** though README.md says that a paste
keeps them. Copy this with Hull and York indented by `padding: 2px 24px` or by
`padding-inline-start: 24px`:

    Town|May
    North|3
      Hull|1
      York|2

North should be their total, as it is with `padding-left: 24px`. The sheet has no indents, and the
three records come to 6. With `td {padding: 4px 20px}`, and `padding-left: 8px` for the titles, the
titles are indented under their members. A next group's title, "South", is then put under York, and
York is listed as a total that doesn't add up.

**6. A web page's cells aren't always put where the page shows them.** To review lists something in
each case, but doesn't say that cells have moved.

- Drag from "2025" to the last figure of `|2025|2024`, `Wages|70|60`, `Rent|1|2`, and copy. The years
  land one column to the left, and all four figures are exported under 2024.
- A `<tfoot>` that's written before `<tbody>`, as HTML 4 required, lands above the body. Every value's
  address is then wrong, and a note in it heads them all. If it has only a total, nothing is listed.
- A `rowspan="2"` in a `<thead>` of one row pushes the body's first row to the right. With
  `rowspan="0"`, the rows after the first move left, so a June figure is exported under May.

**7. Two markers become one.** `3<sup>1</sup><sup>2</sup>`, copied with notes 1 and 2, should have both
notes. It has the marker "12", which is listed as unexplained, and both notes go with the whole table.

### More inputs for the first review's bugs

- **Bug 1 is in rows too.** In `Region|Town|Pop`, `North|Hull|3`, `North|York|4`, `Abroad||5`, the 5 is
  exported under "York", even when marked by hand. And with `||Restated` under `|2025|2024`, 2025's
  figures are "Restated" too.
- **Bug 3 isn't only about years.** With `Town|July|August` as a second panel under `Town|May|June`,
  its first figure is exported under both "May" and "July", even when marked by hand.
- **Bug 8 isn't only about color.** `<span style="font-size:0">1</span>6` gives 16, and `<del>-</del>6`
  gives -6.

### For the owner to decide

- **A figure in brackets is always negative,** unless it's a marker. A standard error of `(0.12)` is
  exported as -0.12, and no setting changes that.
- **Units are dropped.** `$5`, `€6` and `7%` add up to `$18`. With the note "k = thousand", `5k` is 5.
  A title such as "Sales, £ million" in A1 isn't exported at all.
- **"Whole" or "Both" is a total if it fits by chance.** `Whole|12` under `Skimmed|12` has no record.
- **Draft only knows English totals.** A row "Insgesamt" is exported with its parts, and so is "Total1",
  whose marker has lost its superscript.
- **A heading can lose its end to a note.** The grade `A*` is exported as "A", and `R²` as "R", each
  with a note that was meant for another cell. "Wages [note 1]" doesn't get "Note 1: Provisional".
- **A merged figure leaves blanks.** One that spans two rows gives the second a `blank` record.
- **A figure that's wholly struck out is exported** like any other.
- **A CSV file with a tab in one quoted cell** isn't split at its commas, and Draft gives up on it.
