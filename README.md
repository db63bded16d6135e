# Downtime Added Up

This page is for the engineer who has to say, at a month's end, how much of the allowed downtime was used. It adds overlapping outages into one honest total for each region, leaves out announced maintenance, and works out the service credit that each customer is due. It has no server, so what you enter stays in your browser.

## Starting it

You need Stet, and Node 22.15 or later. Run this in the project's folder, and open http://127.0.0.1:8080.

    stet run --watch

The first visit shows a made-up month, which you can change freely. Stet's pages are experimental, and have mostly been tried in Chromium.

## A month, worked through

1. Press **Start your own**. That opens **Contracts**, with an uptime target of 99.9%, 72 hours of notice for maintenance, and US dollars. **Edit terms** changes those, but leave them for now.
2. Press **Add region**, and save one called "Europe".
3. Press **Add plan**, and call it "Gold". Give it a credit of 10% below 99.9%, press **Add level** for 25% below 99.5%, and save it.
4. Press **Add customer**, and save "Acme" with a monthly fee of 1,000. Gold and Europe are already chosen.
5. Press **Add outage** (or N) for each of these. Times are in UTC, and a blank end follows the start as you type it. Saving an outage takes the page to its month.

   | What happened | Day | Started | Ended | Requests that failed |
   |-|-|-|-|-|
   | Slow database | 3 December 2026 | 10:00 | 11:00 | 50% |
   | Failover | 3 December 2026 | 10:30 | 10:50 | 100% |
   | Upgrade | 10 December 2026 | 02:00 | 03:10 | 100% |

   For Upgrade, turn on **This was announced maintenance**. Its window was from 02:00 to 03:00 that day, and customers were told on 1 December at 09:00.
6. Open the **Statement**. It says "Europe went over the allowance. $100.00 is due to 1 customer.", and itemizes Europe's minutes.

   | Outage | Reported | Excused | Overlap | Counted |
   |-|-|-|-|-|
   | Slow database | 30 | – | −10 | 20 |
   | Failover | 20 | – | – | 20 |
   | Upgrade | 70 | −60 | – | 10 |
   | Total minutes | 120 | −60 | −10 | 50 |

An hour in which half of the requests failed is 30 minutes of downtime. The failover was worse for 20 minutes of that hour, so it takes those over. The upgrade ran 10 minutes past its window. That makes 50 minutes where 44.64 are allowed, and an uptime of 99.887%. So Acme gets 10% of its fee, and is "173.2 min short of a 25% credit".

Choose a line to see it drawn minute by minute. Then **Print** the statement, copy or print each customer's letter, or download the credits as CSV. Once the credits have gone out, press **Close the month**, so that it stays put.

## The rules

Check these against your contracts. A rule is either *proved* for every input, or *only tested* on examples and generated inputs.

The proofs cover a statement's figures, and the *book* (all that you've entered) while the page holds it. They don't cover what a form passes in, what's stored, Undo, which month and issue are on show, or what the page, a letter or the CSV writes out. That a calculation never panics is only tested, on generated outages and contracts.

### Downtime

These are proved.

- **Months are calendar months in UTC,** from midnight on the first. An outage that crosses into another is split.
- **Each minute counts once in a region,** at the worst failure share of the outages there that aren't excused. So a total is never longer than the month.
- **Maintenance is excused just when it's inside its announced window and had enough notice.** Notice runs up to the window's opening, and exactly enough will do. With less, all of the work counts. All customers share one period of notice, so a region has one total.
- **A window excuses only its own maintenance.** An incident at the same time still counts, so enter the downtime that maintenance caused as that maintenance.
- **Maintenance has no cap, and an announcement names no regions.** A window for the whole month, with enough notice, excuses all of that work in every region that it lists. Enter downtime in a region that wasn't warned as an incident.
- **Each outage in a region and month has exactly one line,** in the order that they began, and no other outage has any.
- **A line has three parts, and none is below zero.** One is excused, one is counted because the outage was the worst, and the rest is overlap. A tie goes to the earlier line. The counted parts add up to the region's total.
- **The service's target sets the allowance.** A region has gone over, or run out, just when its total is more than that.
- **Minutes are never rounded,** and uptime is rounded down to a thousandth of a percent. So uptime is below a target just when that target's allowance was exceeded.

It's only tested at which minute an allowance ran out, and which line comes first when two outages began together. Those, and all of a line's figures, are compared with a plain minute-by-minute count.

### Credits

These are proved.

- **An open month's statement goes by today's contracts,** with their terms and every region and customer. So changing a fee or a plan, or adding or removing a customer, changes earlier months too, unless they're closed.
- **A customer is judged by the worst of their regions,** which is named, and is credited on their whole fee. Regions don't add up, so 20 minutes in each of two count as 20.
- **A plan's level is reached when uptime is strictly below it.** Levels don't add up: the largest percentage is paid, and that level is named, with the minutes by which it was missed. Of two that pay the same, it's the one that was reached first.
- **Each credit is rounded up to its currency's unit,** or down if that would pass the fee.
- **A customer who reached a level is raised to the plan's minimum credit,** if they earned less after rounding. Everyone else gets just what they earned, which is nothing if they reached no level.
- **A minimum is rounded as a credit is, and stops at the fee.** One of ¥100.50 pays ¥101. With one of $100.00, a fee of $60.00 is credited $60.00, and a fee of 0 nothing.
- **Every credit is a whole number of the unit,** no less than was earned, and no more than the fee. In an open month it's due in full, and the total is the sum of what's due.
- **More downtime never lowers a credit,** as a percentage or as a sum.
- **A customer who is 10 minutes short of their next level** keeps their percentage with 10 more minutes, and gets that level's just past that. Of two levels at the same uptime, the larger is next. There's no next level only if none has a larger percentage.

These are only tested.

- **The unit is a whole one** in BIF, CLP, DJF, GNF, ISK, JPY, KMF, KRW, PYG, RWF, UGX, VND, VUV, XAF, XOF and XPF, whose credits are written without decimals. Every other code keeps hundredths, even one such as KWD that has thousandths.
- **Fees and minimums are kept as entered,** also when the currency changes. In those sixteen currencies, a whole one is written without decimals and any other with two, but the CSV's Fee column always has two.
- **A minimum takes the same amounts as a fee.** Blank or 0 means none.
- **The headline, the table, the total, the letters and the CSV give the same sums,** after any raise. That's tried on generated fees and minimums, in those currencies and five others.
- **A minimum changes nothing else.** The Credit column, Next level and the CSV's Credit (%) go by the level's percentage, so the next level may pay no more than the minimum already does.
- **Only a credit that was raised is said to be,** in the table and in its letter, and only then does the statement's method mention minimums. Where the fee cuts a raise short, the table says "Raised to the minimum, capped at the fee", and the letter "That is raised to the plan's minimum of $100.00, capped at your fee."

### Closing a month, and correcting it

These are proved.

- **A month can be closed just when it has ended and is open,** in any order. That records *issue* 1, with the date, today's contracts, and every outage that has a minute in the month.
- **A closed month's statement is its latest issue.** Each issue has the minutes and full credits that an open month would have with the same contracts and outages, so the proved rules above hold for it.
- **No change to outages or contracts alters an issue.** The month keeps its terms, regions, plans, minimums and customers, with their names. Its outages can still be changed, and are judged by those contracts, so a region that was added later counts for nothing there.
- **A correction can be issued just when some region's total differs** from the latest issue's. Just those regions are listed, each with its total then and now. The correction is the next issue, from the outages as they stand.
- **A correction makes due only what's still owed,** which is the full credit, after any raise, less what was issued before. "Issued before" is the sum of the customer's earlier Dues.
- **A credit is never taken back,** or set against another customer or month. No Due is below zero, and nobody is both owed and overpaid. So a customer's Dues for a month add up to their largest full credit in any of its issues, and never to more than their fee.
- **Withdrawing removes just the latest issue,** and reopens the month if that was issue 1. Adding or withdrawing an issue alters no earlier one, and no other month.

**The page forgets an issue that's withdrawn or undone.** If you had already paid it, the next issue makes those credits due again, so a customer can be paid twice.

These are only tested.

- **Close the month is on every open statement,** and says why not if the month hasn't ended. A book with no regions has no statement to close. Dates are in UTC.
- **Closing, correcting and withdrawing each ask first,** and give the total. If another tab changes the book meanwhile, nothing is done, and you're asked to try again.
- **They're changes like any other,** for Undo, Redo, other tabs and backups. So Undo reopens a month without asking, if closing it was the last change. Starting afresh leaves no closed months.
- **An issue is, line for line, the statement that was on show,** and nobody is owed while no total differs. That's compared with a plain model, on generated runs of edits, issues and withdrawals.
- **An issue shows its number and date,** on paper too. An earlier one can be opened and printed, and has its own letters and CSV.
- **When a total differs, the Statement lists who is still owed and who was overpaid,** above the issue. Every other month's Statement links to it. These notices aren't printed.
- **A correction gives just what's due** in its headline, table, letters and CSV. Its table has one more column, with the full credit and what was issued before.
- **The Outages sheet and the outage form judge a closed month by its own contracts.** The sheet uses the month's own names. The form lists today's, gives each month's ruling on maintenance where they differ, and names any region that a closed month lacks.

### Records and their forms

These are proved.

- **Saving a region, outage, plan or customer** replaces the one with its id, or else adds it last. Removing one takes out just that one. All else stays as it was, and in the same order. Saving the terms changes no record.
- **A save is refused just when its name is taken,** or it refers to a missing region or plan. Outages may share a title.
- **A removal is refused just when the record is in use,** or is a region that a closed month has. A refusal of either kind changes nothing.
- **No outage or customer refers to a region or a plan that has gone,** and no two records of a kind share an id.

These are only tested.

- **Names are the same** whatever their case or the spaces around them.
- **A form checks its values at Save, and says why it refuses.** A message goes when you change its field. The one about times that are out of order goes as soon as they're in order, whichever you change, and comes back if they stop being. As you mend them, no control moves while the mouse is down.
- **If another tab saves a record while you're editing it,** your next Save is stopped to point that out. Where you both changed a field, it says so, as in "This changed to “5000.00” while you were editing." Choose **Keep mine** or **Use theirs**, and press Save again.
- **If another tab removes the record,** the form keeps just what it was showing, including that tab's earlier changes. Save puts that back.

### Saving, Undo and other tabs

These are only tested. Each kind of change is tried with storage that's full, unreadable, or newer than the tab knows.

- **Ctrl+Z undoes a change,** until you reload or another tab saves. Undo shows the month that was on show just before the change was first made, and Redo the one just after.
- **Each tab shows its own month,** and a new one opens where the last change was made. The Outages sheet links to each month in which an outage begins or ends.
- **A tab that has missed another's changes** catches up, and asks you to try again.
- **The page says so when a change can't be stored.** To keep that work, download a backup before you close or reload the tab.
- **The browser asks before you leave** such work, or a half-filled form. A phone may not ask.
- **A saved book that can't be read** can be downloaded from the menu, to mend and restore. If that has happened more than once, the menu gives the latest.

Storage has these limits.

- If the saved book is damaged while a tab is open, that tab keeps its own book, though the banner says that the example is shown. Its next change saves that book, and the damaged text can still be downloaded.
- Earlier unreadable books stay in the browser's storage, and take up room.
- Each closed month stores its own contracts. Three years of 200 customers in six regions take about half of what a browser allows.
- Browsers have no lock on this storage, so of two saves within a few milliseconds, one can be lost.
- A tab needs reloading after an upgrade. Until then it may show old figures, with no notice, and may not be able to save.

### Backups

The menu downloads and restores a backup. Each time that one is read, or the saved book is, it's checked for missing regions and plans, repeated ids and months, and values out of range.

It's proved that **a backup is accepted just when it can be read, no two of today's regions, plans or customers have the same name, and no unknown field was found in it.** The rest is only tested.

- **Whatever the page downloads is restored,** unless it repeats a name. A refused backup changes nothing.
- **An unknown field is found at any depth,** and the message names one, unless the backup has another fault. That's compared with the JSON library's strict reader. An optional field may be left out, or be null.
- **The saved book opens even with an unknown field or a repeated name.** The field is ignored. Both customers are credited until you rename or remove one, so do that before you back it up or close a month. A closed month's names aren't checked for repeats, since they couldn't be mended.
- **A book or a backup that has no minimums or closed months** opens with no minimums, and every month open.

### The page, the letters and the CSV

Reading dates, and all that's written or drawn, is only tested. Page tests read it back and compare it with figures that were worked out by hand, in months of each length, several currencies and two periods of notice.

- **Printing from the browser with a letter open gives that letter alone,** with nothing out of sight in a PDF. Selecting all copies only the letter, too. That's tried on real PDFs and the clipboard, in Chromium alone.
- **A letter lists outages by their titles,** so keep customers' names out of those.
- **The CSV is named for its month,** as credits-2026-12.csv is. Only a correction's has a number, as in credits-2026-12-issue-2.csv.
- **The CSV is UTF-8 with a byte-order mark,** which Excel needs, and which a billing import has to skip.
- **The CSV puts an apostrophe before a name that a spreadsheet would take for a formula,** so "@Home" is written as `'@Home`. An import that matches by name has to allow for that.
- **The page fits a phone, and the credits table fits every wider screen and paper too.** The table is measured at nine widths from 320 to 1,280 px.
- **The month's chart names each line at its end,** and the allowance too, where nothing covers them. That's measured at three widths, and for paper. Up to twelve regions each have their own color, and their own dashes or thickness for a printout. After that the strokes repeat. The colors were only looked at.

## Working on it

    stet test           # runs the tests, some in Chromium, and with --scripts prints a letter to PDF too
    stet prove          # proves the claims
    stet release        # writes the site to site/dist

The code is in site/src.

- **rules/ has the arithmetic and the claims,** with no vars or views. Each of its files imports only those before it in this list, so read them in this order: units, spans, uptime, outages, overlaps, ledgers, episodes, currencies, credits, records, contracts, statements, closed_months, books (with its parts book_edits and book_issues), backup_reader and example.
- **store.stet saves each change.** history.stet has the steps for Undo, unreadable_books.stet has what couldn't be read, and issuing.stet asks before an issue is recorded or withdrawn.
- **views/ draws the page.** To add a form, start from region_form.stet, read `subject` in forms.stet, and describe it in sample_forms.tests.
- **Tests are filed by subject,** beside the code. Their shared steps are in views/steps.tests, and their shared data is in rules/helpers.tests.

Keep these in mind when you change it.

- An issue stores its contracts and outages, and its figures are worked out from those each time. So a change to the arithmetic, such as to rounding, has to keep today's rules for the issues that are already saved.
- A new optional field in the book needs a row in the table in rules/backup_reader.stet, or a backup that gives it as null is refused.
- Spec functions and the tests' slow models may look like the code that they check. Keep them apart from it, or one slip would change both.

The page uses Stet's look, data_table, undo, uploads, icons, dialog, toasts, tabs, menus, tooltips and shortcuts. It leaves out two parts that might have fitted. The combobox's MultiSelect would hide a handful of regions that checkboxes show at once. And zoomable scales a whole picture, labels and all, where the close-up needs only its time stretched, and has to print.
