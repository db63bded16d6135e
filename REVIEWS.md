# Reviews

## 8 January 2027, at 194642e

I found one bug, which needs two tabs, and no wrong arithmetic.

### What I tried

All of it was on the built page, in Chromium.

- **The proved rules,** against a separate minute-by-minute count. That was 120 generated books with 3,480 credits, 340 of them raised. They had ties, month ends, leap years, notice a minute either side of enough, five currencies, fees and minimums up to a trillion, and up to three issues. The CSV, the Due column and the totals all agreed. So did the totals in the ticket's cases 1, 3 and 4.
- **Odd entries:** amounts such as 1,000, 1.000, 1e3 and $100, in English and German browsers, and names with quotes, markup, Hebrew or a leading =.
- **Doing things twice:** double clicks on Remove, Close it, Issue it and Withdraw it, repeated Escape, and Ctrl+Z and N behind a form.
- **Saved work:** a backup with a byte-order mark, one cut short, one restored after starting afresh, full storage, and a 3 MB book that couldn't be read.
- **Two tabs** that edit one plan, customer or outage.
- **Size and paper:** 1,000 outages in a month, 2,000 customers, and 36 closed months. No step took five seconds. An A4 printout with a long link in a title lost nothing.

### Bug: a form goes back to old figures when another tab removes its record

**Input.** Open the example's December in two tabs.

1. In the first, edit "Queue backlog", change its title, and leave the form open.
2. In the second, end "Queue backlog" at 20:00, and save. $7,325.00 is now due to 5 customers, and the first tab's form shows 20:00.
3. In the second, remove "Queue backlog".
4. In the first, press Save.

**Right answer.** The form still shows 20:00, and the outage comes back with that end, so $7,325.00 is due. README.md says "A form keeps its entries if another tab removes its record, and Save puts the record back", and 20:00 was both the form's entry and the last saved end.

**What it did.** At step 3, the form's end went back to 19:52 with no message. Save stored that at the first press, and $5,775.00 was due to 4 customers. Nordlicht Energie was $1,425.00 short, and Maison Verte $125.00.

The same steps put Kite & Anchor's fee back from $3,000.00 to $2,400.00, and dropped a $100.00 minimum that the second tab had given a plan with no customers.

### For the owner to decide

I don't count these as bugs, and README.md gives the rule behind most of them. I tried each, and each could hurt someone. Figures start from the example's December.

1. **Mending a closed month's contracts makes every credit due again.** A correction can't take up a wrong fee, a missing customer or a missing minimum, so the only way is to withdraw and close again. After closing, I raised Kite & Anchor's fee to $3,000.00 and did that. $60.00 more was owed, but the new issue 1 had $5,835.00 due, and told Halcyon Bank again "You are due $4,500.00." Withdraw does warn that the page will forget what was paid. Should a correction be able to take up a contract's change?
2. **Ctrl+Z reopens a month that was just closed,** with no question or message, though Withdraw asks first. Should it ask too?
3. **A misspelled optional field in a backup is dropped without a word,** and README.md suggests mending by hand. With "anouncement" on "Database upgrade", the page said "Restored the backup", counted that work as an incident, and had $14,200.00 due in place of $5,775.00. "minimun" gives no minimum. Should an unknown field be refused?
4. **With storage full, the page says "Closed December 2026"** beside "Your changes couldn't be saved on this device", and shows an issue that isn't stored. If another tab then saves, this one's later changes aren't stored either, even once there's room. Should the warning say to download a backup? 60 closed months of 600 customers didn't fit.
5. **A minimum stops at the fee.** A $60.00 fee with a $100.00 minimum is credited $60.00, while the plan's card says "At least $100.00". The ticket says to raise it to the minimum, and names no cap. Which do the contracts promise?
6. **The next level may pay nothing more.** With a minimum of $240.00 on Standard, Tidewater Games is "150.9 min short of a 25% credit", and is still due $240.00 once it gets there.
7. **A saved book that repeats a customer credits both,** which made $10,275.00 due with Halcyon Bank twice. The page downloads that book's backup with no warning, and then refuses to restore it. The forms can't make such a book.
8. **Of two tabs' saves at the same instant, one was lost,** with no message. One person is unlikely to manage that.

These settled rules did as README.md says: a month-long window excused a month at 100% failure, a day's outage in a region added after closing earned nothing, and changing USD to JPY turned $5,775.00 into ¥5,775.

## 8 January 2027, a second review, at 421abd4

I found two more bugs, and no wrong arithmetic. The code hasn't changed since the review above, so its bug and its questions are still open.

### What I tried

All of it was on the released page, in Chromium, and chosen to go where the first review didn't.

- **The written figures,** against a separate minute-by-minute count on 60 generated months. All 650 itemized lines, 159 close-up sums, 131 times at which an allowance ran out, 360 distances to the next level and 360 letters agreed.
- **PDFs,** by eye and by their text: a statement from dark mode with four-place figures, one with 310 customers and 162 outages, and short and long letters. No customer or outage was missing.
- **Undo and Redo,** in a random run of 277 edits, issues, withdrawals, fresh starts, undos and redos. Each gave back exactly the book that it should.
- **Interruptions:** killing the browser just after closing a month, going offline, coming Back to a tab after another had saved, a tab from before minimums left open, and a saved book that's damaged twice.
- **Entry:** dates typed by key or left half typed, an hour that daylight saving skips, decimal commas in seven locales, a held Enter, double taps on a phone's screen, a double click on Save with a Remove button behind it, and removing from a sorted list.
- **Two tabs** that clash over a plan's levels, or an outage's regions, times or window. Each time, the second Save asked which to keep.

### Bug 1: a letter that's printed to PDF holds every other customer's fee and credit

**Input.** In the example's December, open the letter to Tidewater Games. While it's open, print from the browser to a PDF. Open that in Chromium's viewer, select all, copy, and paste it anywhere.

**Right answer.** The PDF has that letter and nothing else. It looks like a letter that's ready to send, with even the buttons left off, and one customer mustn't be given what the others pay.

**What it did.** The PDF shows the letter, and then three pages that look blank. But the whole statement is in it, out of sight. The pasted text has every customer's name, plan, fee and credit, such as "Halcyon Bank", "Enterprise, $18,000.00 a month" and "$4,500.00", and every region's outages. Nothing warns the sender.

It happens in open and closed months, with background graphics on or off. With 300 more customers, one letter's PDF had 21 pages and named them all. **Copy the letter** gives only the letter.

### Bug 2: after a second unreadable book, the menu downloads the first one

This is much less likely, since the saved book has to be damaged twice. I did that by cutting off its last character in the browser's storage, and reloading.

**Input.**

1. Change a title in the example, and damage the saved book. Choose "Download what couldn't be read", mend the file, and restore it.
2. End "Queue backlog" at 20:00, and close December, with $7,325.00 due.
3. Damage the saved book again. The example is shown. Change anything in it, such as by removing "Cold caches".
4. Choose "Download what couldn't be read", mend the file, and restore it.

**Right answer.** The file is the book from step 3, so December comes back closed, with $7,325.00 issued. README.md says "Saved data that can't be read can be downloaded from the menu, to mend and restore", and the first time, that holds even after a change to the example.

**What it did.** It gave the old book from step 1, with no warning, and did so after a reload too. December came back open, with $5,775.00 due, so the edit and the record of what was issued were gone. The newer book is still in the browser's storage, but the page offers no way to get it. Before the change in step 3, the download was right.

### For the owner to decide

I don't count these as bugs.

1. **A tab that's left open over an upgrade shows old figures without a word.** After a new tab gave Standard a minimum of $100.00 and had $5,790.00 due, a tab from before minimums still had $5,775.00. It couldn't overwrite anything, but said only "Your changes couldn't be saved on this device". Should it ask to be reloaded?
2. **The CSV changes a name that begins with a sign such as - or @,** so "@Home" is written as `'@Home`. That keeps a spreadsheet from running it as a formula, but a billing import that matches by name would miss that customer. README.md doesn't mention it.
3. **On a phone, the offer to undo a removal can cover a form's Save** for its ten seconds. At 390 by 800 px, a tap on the plan form's Save hit the offer instead, close to its Undo, and nothing was saved.
