# Reviews

## 8 January 2027, at 194642e

I found one bug, which needs two tabs, and no wrong arithmetic.

### What I tried

All of it was on the built page, in Chromium.

- **The proved rules,** against a separate minute-by-minute count. That was 120 generated books with 3,480 credits, 340 of them raised. They had ties, month ends, leap years, notice a minute either side of enough, five currencies, fees and minimums up to a trillion, and up to three issues. The CSV, the Due column and the totals all agreed. So did the totals in the ticket's cases 1, 3 and 4.
- **Odd entries:** amounts such as 1,000, 1.000, 1e3 and $100, in English and German browsers, and names with quotes, markup, Hebrew or a leading =.
- **Doing things twice:** double clicks on Remove, Close it, Issue it and Withdraw it, repeated Escape, and Ctrl+Z and N behind a form.
- **Saved work:** a backup with a byte-order mark, one cut short, one restored after starting afresh, full storage, and a 3 MB book that couldn't be read.
- **Two tabs** that edit one plan, customer or outage.
- **Size and paper:** 1,000 outages in a month, 2,000 customers, and 36 closed months. No step took five seconds. An A4 printout with a long link in a title lost nothing.

### Bug: a form goes back to old figures when another tab removes its record

**Input.** Open the example's December in two tabs.

1. In the first, edit "Queue backlog", change its title, and leave the form open.
2. In the second, end "Queue backlog" at 20:00, and save. $7,325.00 is now due to 5 customers, and the first tab's form shows 20:00.
3. In the second, remove "Queue backlog".
4. In the first, press Save.

**Right answer.** The form still shows 20:00, and the outage comes back with that end, so $7,325.00 is due. README.md says "A form keeps its entries if another tab removes its record, and Save puts the record back", and 20:00 was both the form's entry and the last saved end.

**What it did.** At step 3, the form's end went back to 19:52 with no message. Save stored that at the first press, and $5,775.00 was due to 4 customers. Nordlicht Energie was $1,425.00 short, and Maison Verte $125.00.

The same steps put Kite & Anchor's fee back from $3,000.00 to $2,400.00, and dropped a $100.00 minimum that the second tab had given a plan with no customers.

### For the owner to decide

I don't count these as bugs, and README.md gives the rule behind most of them. I tried each, and each could hurt someone. Figures start from the example's December.

1. **Mending a closed month's contracts makes every credit due again.** A correction can't take up a wrong fee, a missing customer or a missing minimum, so the only way is to withdraw and close again. After closing, I raised Kite & Anchor's fee to $3,000.00 and did that. $60.00 more was owed, but the new issue 1 had $5,835.00 due, and told Halcyon Bank again "You are due $4,500.00." Withdraw does warn that the page will forget what was paid. Should a correction be able to take up a contract's change?
2. **Ctrl+Z reopens a month that was just closed,** with no question or message, though Withdraw asks first. Should it ask too?
3. **A misspelled optional field in a backup is dropped without a word,** and README.md suggests mending by hand. With "anouncement" on "Database upgrade", the page said "Restored the backup", counted that work as an incident, and had $14,200.00 due in place of $5,775.00. "minimun" gives no minimum. Should an unknown field be refused?
4. **With storage full, the page says "Closed December 2026"** beside "Your changes couldn't be saved on this device", and shows an issue that isn't stored. If another tab then saves, this one's later changes aren't stored either, even once there's room. Should the warning say to download a backup? 60 closed months of 600 customers didn't fit.
5. **A minimum stops at the fee.** A $60.00 fee with a $100.00 minimum is credited $60.00, while the plan's card says "At least $100.00". The ticket says to raise it to the minimum, and names no cap. Which do the contracts promise?
6. **The next level may pay nothing more.** With a minimum of $240.00 on Standard, Tidewater Games is "150.9 min short of a 25% credit", and is still due $240.00 once it gets there.
7. **A saved book that repeats a customer credits both,** which made $10,275.00 due with Halcyon Bank twice. The page downloads that book's backup with no warning, and then refuses to restore it. The forms can't make such a book.
8. **Of two tabs' saves at the same instant, one was lost,** with no message. One person is unlikely to manage that.

These settled rules did as README.md says: a month-long window excused a month at 100% failure, a day's outage in a region added after closing earned nothing, and changing USD to JPY turned $5,775.00 into ¥5,775.
