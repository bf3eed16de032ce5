# Reviews

## 2027-01-09, at f56aec5

I read the rules, the state and the views, and used the built page in Chromium. I tried:

- about 40 awkward pastes, and matching in several scripts;
- leaving out columns and keys and bringing them back, merges, the majority, edits, Undo, a reload,
  a second tab, and replacing saved work;
- odd text through the SQLite script and its join query, and through the CSV, which both kept it;
- sheets of 100,000 rows, of 200 columns by 10,000 rows, and of 100 tables. Most presses took under
  2.5 s. The slowest were making a table of Chinese names from 50,000 rows (9 s), and showing 25,000
  versions on one card (7 s).

I saw no proved rule broken, and no panic. I didn't load the PostgreSQL script into a server.

### Bugs, worst first

**1. Two edits to one row make another row's price a thousand times smaller.**

    Item;Price
    Sofa;1.200 €
    Mug;2,50 €

- *Input:* paste this, and the sofa costs 1200.00. Edit row 2's price to `tbc` and save. Then edit
  it to `3 €`.
- *Right answer:* the sofa still costs 1200, or the column is text until she chooses. README.md says
  that if a cell "would now be read the other way", the column "becomes text until you choose its
  type". Going straight from `2,50 €` to `3 €` does that, and these two edits end at the same cells.
  Neither edit alone goes from one number to another, but the harm is the one that the rule is for.
- *What it did:* the sofa costs 1.2, and the script has `(1, 'Sofa', 1.200)`. Nothing is asked. The
  toast says only "price is now read as numbers", and the Columns step shows `1.200 € → 1.200`.
- Dates do the same. With `3/4/2026` and `13/4/2026` in a column, empty the second and then type
  `4/13/2026` there. The first row goes from 2026-04-03 to 2026-03-04.

**2. Two ditto marks in one copied row put its later cells in the wrong columns.** Here `→` is a
tab.

    Name→Street→City→Item→Qty
    Ada→1 Mill Rd→Ayr→tea→2
    Bob→"→"→cup→3

- *Input:* paste this.
- *Right answer:* Bob's item is `cup` and his quantity is 3, or else the page says that quotation
  marks ran cells together. The row has all five cells. README.md says that copied cells are split
  at their tabs, and the page does warn of two ditto marks in different rows.
- *What it did:* the script has `(2, 'Bob', NULL, 'cup', '3', NULL)`, so his city is `cup`, his item
  is `3`, and he has no quantity. The only warning is "Filled out 1 short row with empty cells",
  which gives no line, and doesn't say that anything moved.
- Two marks in one row do the same when other cells come between them.

**3. A column that was left out stays saved in the browser after another sheet is opened.**

    Item,Card,Qty
    tea,4111 1111,2
    tea,5500 0000,2

- *Input:* paste this, and leave out Card. Go to Paste, open a CSV file of 6 MB, and press
  "Replace". Then reload.
- *Right answer:* the first sheet is gone. README.md says that the saved text has the column "until
  you press "Forget it" or open another sheet", and the dialog says that its work will be lost.
- *What it did:* it said that it can't save the large sheet, but not that it had kept the old one.
  The card numbers stayed in the browser's storage. The reload opened the first sheet again, and
  "Bring back" showed them.

### For the owner to decide

Each of these follows README.md, or falls in a gap that it names. I saw each, and it could hurt.

- **"Merge all" can merge different sizes and people,** if their other columns agree. It merged
  `Bolt 11/2` into `Bolt 1 1/2`, `Size 12` into `Size 1 2`, `Hose 5` into `Hose 5'`, and
  `anna@x.org` into `ann.a@x.org`. It also merged the two pairs in README.md's open question.
- **Things that aren't numbers are respelled as numbers, with no question.** In a column of IP
  addresses whose later parts all have three digits, `192.168.100.101` became `192168100101`. The
  list `101,102` became `101102`, and the codes `1.1`, `1.2`, `1.11` became `1.10`, `1.20`, `1.11`.
  The Columns step does show one example.
- **A code can lose its leading zero as a date.** `01.15.2100` and `01/15/2100` become `2100-01-15`
  with no question, though `01-15-2100` gets one.
- **The majority can unite two codes.** In a column of `250`, `250.0` and one `n/a`, outvoting the
  `n/a` made both `250.0`. The toast says only that it's now read as numbers. A merge guards against
  this, but the majority doesn't.
- **Rows vote, and not customers.** One customer's three rows changed two other customers' city.
- **A stray quotation mark in a comma or semicolon file swallows rows with no warning.** The lines
  `Bob,",cup` and `Cy,",pot` became one row, in which Bob has the pot. That's valid CSV, but the
  same thing in copied cells gets a warning.
- **Leaving out a key's column removes its table,** as README.md's first open question says. After a
  reload there's no Undo, and "Bring back" doesn't restore the table.
- **Renaming a column can rename another.** With two columns headed Name, renaming the first turns
  `name_2` into `name`, and nothing says so.
- **The page doesn't mention two limits that README.md gives.** With 71 tables SQLite refused the
  join query. The corrected CSV has `=1+1` as it is, which a spreadsheet would run.

## 2027-01-09, a second review, at a94ab87

The code hasn't changed since the review above, so its three bugs are still open. I read the code,
and used the built page in Chromium where that review hadn't. I tried:

- tables that share a key column, "Separate", the majority among blanks and placeholders, and
  "They're different" on a key that has a decimal;
- about 40 more pastes, with byte order marks, headers of two lines, repeated headers and files cut
  short, and matching in Japanese, Russian and Korean;
- double clicks, a repeated Enter, Ctrl+Z in a dialog, editing a row that a search had found, and a
  phone's width;
- a damaged save, and a second tab while the first had a dialog open or a sheet too large to save;
- long text as values and as keys, and the majority over 60 tables;
- 4,800 random presses and entries in the two samples, which raised no error.

I didn't load the PostgreSQL script into a server, or check README.md's proved section as a whole.

### Bugs, worst first

**1. "Merge all" in one table unites two keys that she called different in another.**

    Customer,City,Item,Price
    Jan Li,Boston,tea,5
    Jan Li,Boston,cup,8
    Janli,Boston,tea,5

- *Input:* paste this. Make a table with the key Customer that holds City, and one with the key
  Customer and Item that holds Price. On the card "Janli looks like Jan Li", press "They're
  different". Then press "Merge all" in customer_prices.
- *Right answer:* customers still has both, or she's asked first. README.md says, among what's
  proved, that "Merge all" "never unites two keys that you've called different". It also says that
  the answer is about "that table", so the other table may well have a card of its own. But the
  keys that were united here are the two that she answered for, in the table where she answered.
- *What it did:* row 3's customer became `Jan Li`, and the script has one customer, who has Janli's
  order. There's no exception and no warning, though the cell is listed as corrected. The page
  still says "1 pair called different", with `Janli and Jan Li` under customers.
- If Janli lives in Denver, they're united all the same, and Denver becomes an exception with no
  vote. It also happens the other way round: call `Janli + tea` different from `Jan Li + tea`, and
  press "Merge all" in customers.

**2. A large sheet whose key is long text freezes the page for half a minute, and then fails.**

    import random
    random.seed(1)
    print("Review,Language,Rater")
    for k in range(50000):
        review = " ".join("".join(random.choices("etaoinshr", k=5)) for _ in range(100))
        for rater in random.sample(range(50), 2):
            print(f"{review},{'en' if k % 10 else 'de'},r{rater}")

- *Input:* open the CSV that this Python prints, which has 100,000 rows and is 61 MB. Press "Find
  the tables", where the page itself suggests Review as a key, and then "Accept all".
- *Right answer:* the table's card with its counts, within seconds, or else a message that says
  what's too large. README.md sets no limit on rows, and says that look-alikes are looked for in
  all of them. The file opens in 3 s.
- *What it did:* the two presses froze the page for 33 s and 29 s. Each ended in "Something went
  wrong", with `RangeError: Map maximum size exceeded` in the console, and both later steps raised
  an error too. The card has no counts, and the Exceptions step has neither cards nor "No row
  contradicts the split". The script can still be downloaded.
- With 40,000 reviews there's no error, and the presses take 28 s and 25 s. With 10,000 they take
  5 s each, and saving an edit to Rater takes 6 s. All these times are from one run each.
- Only picking such a column as the key in "Make your own" gave the same message after 23 s, in a
  25 MB sheet of 50,000 texts of 500 characters.

### For the owner to decide

Each of these follows README.md, or is something that it doesn't cover. I saw each, and it could
hurt.

- **"Separate" takes a key that's already in use, and doesn't say so.** With the rows `1,Ada`,
  `1,Ada`, `1,Bob` and `2,Cy`, giving Bob the "new key" 2 makes him a version of Cy with no vote.
  "Go with the majority", shown because of another exception, then renamed him Cy.
- **A placeholder can outvote the only real value.** Two rows with `n/a`, or with `-`, overwrote a
  customer's one phone number. With trimming off, so did two cells that had only a space.
- **One value is a majority among blanks.** A refund of 20 on one of an order's three rows was
  written to all three, so the corrected sheet's refunds add up to 60.
- **Typing a number as the page shows it can make it a thousand times larger.** In a column of
  `0,750` and `1,250`, the sheet shows `1.250`. The row's dialog has `1,250`, and typing `1.255`
  there gave `1255.000`, with no toast.
- **Without a currency sign, nothing is asked about a point.** In a semicolon file, the quantities
  `1.200`, `950` and `12.500` were read as 1.2, 950 and 12.5.
- **A second tab empties the first one's Undo,** even if she only looks at another step there. The
  first tab goes to that step too, and an open dialog closes with what she'd typed in it.
- **Undo goes back 200 decisions,** though README.md says that any can be undone.
- **A single copied column is refused if a cell has a comma,** as `Amount`, `1,200`, `950` is. The
  message says that line 2 has 2 cells.

The first bug of the review above can also be had with one edit. Put a space before `2,50 €`, turn
trimming off, and edit that cell to `3 €`.
