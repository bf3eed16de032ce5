# Reviews

## 2027-01-09, at f56aec5

I read the rules, the state and the views, and used the built page in Chromium. I tried:

- about 40 awkward pastes, and matching in several scripts;
- leaving out columns and keys and bringing them back, merges, the majority, edits, Undo, a reload,
  a second tab, and replacing saved work;
- odd text through the SQLite script and its join query, and through the CSV, which both kept it;
- sheets of 100,000 rows, of 200 columns by 10,000 rows, and of 100 tables. Most presses took under
  2.5 s. The slowest were making a table of Chinese names from 50,000 rows (9 s), and showing 25,000
  versions on one card (7 s).

I saw no proved rule broken, and no panic. I didn't load the PostgreSQL script into a server.

### Bugs, worst first

**1. Two edits to one row make another row's price a thousand times smaller.**

    Item;Price
    Sofa;1.200 €
    Mug;2,50 €

- *Input:* paste this, and the sofa costs 1200.00. Edit row 2's price to `tbc` and save. Then edit
  it to `3 €`.
- *Right answer:* the sofa still costs 1200, or the column is text until she chooses. README.md says
  that if a cell "would now be read the other way", the column "becomes text until you choose its
  type". Going straight from `2,50 €` to `3 €` does that, and these two edits end at the same cells.
  Neither edit alone goes from one number to another, but the harm is the one that the rule is for.
- *What it did:* the sofa costs 1.2, and the script has `(1, 'Sofa', 1.200)`. Nothing is asked. The
  toast says only "price is now read as numbers", and the Columns step shows `1.200 € → 1.200`.
- Dates do the same. With `3/4/2026` and `13/4/2026` in a column, empty the second and then type
  `4/13/2026` there. The first row goes from 2026-04-03 to 2026-03-04.

**2. Two ditto marks in one copied row put its later cells in the wrong columns.** Here `→` is a
tab.

    Name→Street→City→Item→Qty
    Ada→1 Mill Rd→Ayr→tea→2
    Bob→"→"→cup→3

- *Input:* paste this.
- *Right answer:* Bob's item is `cup` and his quantity is 3, or else the page says that quotation
  marks ran cells together. The row has all five cells. README.md says that copied cells are split
  at their tabs, and the page does warn of two ditto marks in different rows.
- *What it did:* the script has `(2, 'Bob', NULL, 'cup', '3', NULL)`, so his city is `cup`, his item
  is `3`, and he has no quantity. The only warning is "Filled out 1 short row with empty cells",
  which gives no line, and doesn't say that anything moved.
- Two marks in one row do the same when other cells come between them.

**3. A column that was left out stays saved in the browser after another sheet is opened.**

    Item,Card,Qty
    tea,4111 1111,2
    tea,5500 0000,2

- *Input:* paste this, and leave out Card. Go to Paste, open a CSV file of 6 MB, and press
  "Replace". Then reload.
- *Right answer:* the first sheet is gone. README.md says that the saved text has the column "until
  you press "Forget it" or open another sheet", and the dialog says that its work will be lost.
- *What it did:* it said that it can't save the large sheet, but not that it had kept the old one.
  The card numbers stayed in the browser's storage. The reload opened the first sheet again, and
  "Bring back" showed them.

### For the owner to decide

Each of these follows README.md, or falls in a gap that it names. I saw each, and it could hurt.

- **"Merge all" can merge different sizes and people,** if their other columns agree. It merged
  `Bolt 11/2` into `Bolt 1 1/2`, `Size 12` into `Size 1 2`, `Hose 5` into `Hose 5'`, and
  `anna@x.org` into `ann.a@x.org`. It also merged the two pairs in README.md's open question.
- **Things that aren't numbers are respelled as numbers, with no question.** In a column of IP
  addresses whose later parts all have three digits, `192.168.100.101` became `192168100101`. The
  list `101,102` became `101102`, and the codes `1.1`, `1.2`, `1.11` became `1.10`, `1.20`, `1.11`.
  The Columns step does show one example.
- **A code can lose its leading zero as a date.** `01.15.2100` and `01/15/2100` become `2100-01-15`
  with no question, though `01-15-2100` gets one.
- **The majority can unite two codes.** In a column of `250`, `250.0` and one `n/a`, outvoting the
  `n/a` made both `250.0`. The toast says only that it's now read as numbers. A merge guards against
  this, but the majority doesn't.
- **Rows vote, and not customers.** One customer's three rows changed two other customers' city.
- **A stray quotation mark in a comma or semicolon file swallows rows with no warning.** The lines
  `Bob,",cup` and `Cy,",pot` became one row, in which Bob has the pot. That's valid CSV, but the
  same thing in copied cells gets a warning.
- **Leaving out a key's column removes its table,** as README.md's first open question says. After a
  reload there's no Undo, and "Bring back" doesn't restore the table.
- **Renaming a column can rename another.** With two columns headed Name, renaming the first turns
  `name_2` into `name`, and nothing says so.
- **The page doesn't mention two limits that README.md gives.** With 71 tables SQLite refused the
  join query. The corrected CSV has `=1+1` as it is, which a spreadsheet would run.
