# Downtime Added Up

A monthly statement that adds overlapping outages into one honest total for each region, and works out the service credits owed. It's a web page with no server, and what you enter stays in your browser. It's written in Stet, whose pages are experimental and have mostly been tried in Chromium.

## Using it

The first visit shows a made-up month. Change it, or press **Start your own**.

1. Under **Contracts**, enter the uptime target, the notice that maintenance needs, and your regions, credit plans and customers.
2. **Add outage** (or N) takes its times in UTC, its regions and the share of requests that failed. For maintenance, also give the announced window and when customers were told. A blank end follows the start as you type it.
3. The **Statement** has each region's itemized total beside the allowance, the credits due, and how close each customer came to the next level, as in "16.98 min short of a 50% credit". Choose a line to see it drawn minute by minute.
4. **Print** it, copy or print a letter for each customer, or download the credits as CSV.
5. Once the credits have gone out, **Close the month**, so that it stays put.

Ctrl+Z undoes a change, until you reload or another tab saves. Undo shows the month that was on show just before the change was first made, and Redo the one that was on show just after. The menu downloads and restores a backup.

- **The month's chart names each line at its end,** and the allowance too, in a column where no line goes. Up to twelve regions each have their own color, and their own dashes or thickness for a printout. After that the strokes repeat.
- **Printing from the browser with a letter open gives that letter alone,** with nothing out of sight in a PDF. Selecting all copies only the letter, too. Outages are listed by their titles, so keep customers' names out of those.
- **The credits table fits** at every width from a phone's up, and on paper.
- **Each tab shows its own month.** A new one opens where the last change was made. The Outages sheet links to each month in which an outage begins or ends.
- **A tab that has missed another's changes** catches up, and asks you to try again. Browsers have no lock on this storage, so of two saves within a few milliseconds, one can be lost.
- **A tab needs reloading after an upgrade.** Until then it may show old figures, with no notice, and may not be able to save.
- **If another tab saves a record while you're editing it,** your next Save is stopped to point that out. Where you both changed a field, choose Keep mine or Use theirs, and then press Save again.
- **A form keeps just what it was showing** if another tab removes its record, including that tab's earlier changes. Save puts that back.
- **A refused Save's message goes when you change its field.** The one about times that are out of order goes as soon as they're in order, whichever you change, and comes back if they stop being.
- **The browser asks before you leave** a half-filled form, or work that it had no room to store. A phone may not ask.
- **A backup is the way to keep work that couldn't be stored.** Download one before you close or reload the tab.
- **A backup that repeats a name is refused,** and nothing changes. That's two customers, plans or regions whose names the forms would call the same, whatever their case or the spaces around them. Outages may share a title. A book that's already saved with such a name still opens, and credits both customers until you rename or remove one, so do that before you back it up.
- **A backup with a field that the page doesn't know is refused,** at any depth, and nothing changes. The message names one such field, unless the backup has another fault. An optional field may be left out, or be null.
- **Saved data that can't be read** can be downloaded from the menu, to mend and restore. If that has happened more than once, the menu gives the latest. Earlier ones stay in the browser's storage, and take up room there.
- **If the saved book is damaged while a tab is open,** that tab keeps its own book, though the banner says that the example is shown. Its next change saves that book, and sets the damaged text aside.
- **The CSV is UTF-8 with a byte-order mark,** which Excel needs. A billing import has to skip the mark.
- **The CSV puts an apostrophe before a name that a spreadsheet would take for a formula,** so "@Home" is written as `'@Home`. An import that matches by name has to allow for that.

## A plan's minimum credit

A plan may have a **Minimum credit**, which takes the same amounts as a monthly fee, and is kept as entered when the currency changes. Blank or 0 means none, which is what a book or a backup from before minimums has.

- **A customer who reached a level is raised to the minimum,** if their credit after rounding is less. One who reached no level gets nothing, and a minimum never lowers a credit.
- **The headline, the table, the total, the letter and the CSV give the raised sum.** The Credit column, Next level and the CSV's Credit (%) still go by the level's percentage. So the next level may pay no more than the minimum already does.
- **Only a credit that was raised is said to be,** in the table and in its letter. The statement's method mentions minimums only if one of its credits was raised.
- **A closed month keeps the minimums that it was closed with,** for its corrections too. There, it's the full credit that's raised, and not what's still due.

The owner has settled these.

- **A minimum stops at the customer's fee,** since nobody is paid more than that month's fee. With a minimum of $100.00, a fee of $60.00 is credited $60.00, and a fee of 0 nothing. Where that cuts a raise short, the table says "Raised to the minimum, capped at the fee", and the letter "That is raised to the plan's minimum of $100.00, capped at your fee."
- **A minimum is rounded as a credit is,** so that it can be paid. One of ¥100.50 is written as entered, and pays ¥101.

## Closing a month, and correcting it

**Close the month**, on the Statement, takes any month that has ended in UTC, in any order. It asks first, giving the total, and records the statement as issue 1, with that day's date in UTC. A closed month shows its latest issue, with its number and date, on paper too. Any earlier issue can be opened and printed, and has its own letters and CSV.

- **No change to outages or contracts alters an issue.** A closed month keeps its terms, regions, plans and customers, with their names. A region that it has can't be removed.
- **Outages can still be changed.** Everywhere on the page, a closed month judges them by its own contracts, so a region that was added later counts for nothing there.
- **When a region's total differs from the latest issue's,** the Statement says so above the issue, and lists who is still owed and who was overpaid. Every other month's Statement links to it. These notices aren't printed.
- **Issue a correction** then records the next issue, from the outages as they stand. A customer's Due is only what was still owed, or zero, in the headline, the table, the letters and the CSV.
- **A credit is never taken back,** or set against another customer or month. So what a customer is issued for a month adds up to the largest full credit in any of its issues.
- **Withdraw** removes the latest issue, and the page forgets that it was paid. Withdrawing issue 1 reopens the month, under today's contracts.
- **These are changes like any other,** for Undo, Redo, other tabs and backups. So Undo reopens a month without asking, if closing it was the last change. If another tab changes the book while you're being asked, nothing is recorded or withdrawn, and you're asked to try again.
- **Starting afresh leaves no closed months,** and a book or a backup from before months could be closed has them all open.

The owner has settled these.

- **Close the month is on every open statement,** and says why not if the month hasn't ended. A book with no regions has no statement to close.
- **Only a correction's CSV has a number in its name,** as in credits-2026-12-issue-2.csv. Issue 1's is still credits-2026-12.csv.
- **A correction's table has one more column,** with the full credit and, under it, what was issued before.
- **The outage form lists regions by today's names.** It gives each month's ruling on maintenance where they differ, and names any region that a closed month lacks. The Outages sheet uses the month's own names.
- **A closed month's names aren't checked for repeats in a backup,** since they couldn't be mended. So rename a repeated customer before you close a month.
- **Each closed month stores its own contracts.** Three years of 200 customers in six regions take about half of what a browser allows. The page says so when a change can't be stored.

## Where the brief was silent

The owner has settled these. Check them against your contracts.

- **A window excuses only its own maintenance.** An unrelated incident at the same time still counts, so enter the downtime that maintenance caused as that maintenance.
- **Maintenance has no cap, and an announcement names no regions.** A window for the whole month, with enough notice, excuses all of that work in every region that it lists. Enter downtime in a region that wasn't warned as an incident.
- **Notice runs up to the window's opening,** and exactly enough will do. With less, all of the work counts.
- **A customer with several regions is judged by the worst one,** and credited on their whole fee. Regions don't add up, so 20 minutes in each of two count as 20.
- **A level is reached when uptime is strictly below it.** Levels don't add up: the largest credit is paid. Of two levels at the same uptime, the larger is shown as next. Of two that pay the same, the one that was reached first is named.
- **In a tie, the outage that began first gets the minute.** The total is the same either way.
- **All customers share one period of notice,** so a region has one total. The service's target sets the allowance, and each plan's levels set the credits.
- **Every open month goes by today's contracts.** Changing a fee or a plan, or adding or removing a customer, changes an earlier month's statement too, unless that month is closed.
- **Months are calendar months in UTC,** and an outage that crosses into another is split.
- **Minutes are never rounded,** and uptime is rounded down.
- **Each credit is rounded up to its currency's unit,** or down if that would be more than the fee. The total is the sum of the rounded credits. The unit is a whole one in BIF, CLP, DJF, GNF, ISK, JPY, KMF, KRW, PYG, RWF, UGX, VND, VUV, XAF, XOF and XPF, whose credits are written without decimals. Every other code keeps hundredths, even one such as KWD that has thousandths.
- **Fees are kept as entered,** also when the currency changes. In those sixteen currencies, the page and the letters write a whole fee without decimals, and any other with two. The CSV's Fee column always has two.

## The rules, and how they're checked

These are proved, for every input, in site/src/rules.

**Downtime**

- A month begins at midnight on its first day, and is as long as the calendar says.
- Each minute of the month counts once in a region, at the worst failure share of the outages there that aren't excused. So a total is never longer than the month.
- Maintenance is excused just when it's inside its announced window and had enough notice.
- Each outage in a region and month has exactly one line, in the order that they began, and no other outage has any.
- A line splits its outage's downtime in the month into three parts, none of them below zero. The excused part follows the rule for maintenance, the counted part is when it was the worst outage, and the rest is overlap. A tie goes to the earlier line.
- The minutes attributed to a region's outages add up to its total.
- Uptime is the part of the month that wasn't downtime, rounded down to a thousandth of a percent. It's below a target just when that target's allowance, which is exact, was exceeded.
- A region has gone over, or run out, just when its total is more than the allowance.

**Credits**

- A statement has every region and every customer, and the month and terms that were entered.
- The region that's named for a customer is one of theirs, and none of theirs had more downtime.
- A customer earns the largest percentage of their fee that their plan gives for that region. The sum is rounded up to the currency's unit, such as a cent or a yen, or down if that would pass the fee.
- A customer who reached a level, and earned less than their plan's minimum, is raised to it. The minimum is rounded in the same way, and stops at the fee. Everyone else gets just what they earned.
- A customer who reached no level gets nothing, whatever the minimum.
- Every credit is a whole number of the currency's unit, never less than was earned, and never more than the fee.
- The total due is the sum of the credits. In a correction, it's the sum of what's still owed.
- The level that a customer is said to have missed is the one that earned their credit, and they missed it by the minutes given.
- More downtime never lowers a credit, as a percentage or as a sum.
- A customer who is 10 minutes short of their next level keeps their percentage with 10 more minutes, and gets that level's just past that. They have no next level only if none in their plan has a larger percentage.

**Records**

- Saving a region, outage, plan or customer replaces the one with its id, or else adds it last. Removing one takes out just that one. Everything else stays as it was, and in the same order. Saving the terms changes no record.
- A save is refused just when its name is taken, or it refers to a missing region or plan. Outages may share a title. A removal is refused just when the record is in use, or is a region that a closed month has. A refusal changes nothing.
- No outage or customer refers to a region or a plan that has gone, and no two records of a kind share an id.
- A backup is accepted just when it can be read, no two of today's regions, plans or customers have the same name, and no unknown field was found in it. Finding those fields is only tested.

**Closed months**

- A month can be closed just when it has ended and is open. That records today's contracts, the date, and every outage that has a minute in the month. It can't be closed again unless it's reopened.
- Saving or removing an outage, a region, a plan or a customer, or saving the terms, leaves every closed month as it was. Adding or withdrawing an issue alters no earlier one, and no other month.
- A closed month's statement is its latest issue. Each issue has the minutes and full credits that an open month would have with the same contracts and outages, so all of the rules above hold for it. In an open month, each credit is due in full.
- A correction can be issued just when some region's total, under the month's own contracts, differs from the latest issue's. Just those regions are listed, each with its total then and now.
- A customer's Dues in a month's issues add up to their largest full credit in any of them, and never to more than their fee. No Due is below zero, and "issued before" is the sum of their earlier Dues. Nobody is both owed and overpaid.
- Withdrawing removes just the latest issue, and the month is open again if that was issue 1.

An issue that's withdrawn or undone no longer counts in these rules. If you had already paid it, the next issue makes those credits due again, so a customer can be paid twice.

The proofs cover a statement's figures, and the book (all that you've entered) while the page holds it. They don't cover what a form passes in, what's stored, Undo, which month and issue are on show, or what the page, a letter or the CSV writes out. Nor do they say that a calculation never panics, which is only tested, on generated outages and contracts.

Saved data and backups are checked at run time, each time that they're read, for missing regions and plans, repeated ids and months, and values out of range. A field that the page doesn't know is refused in a backup, but ignored in what the browser has saved. Forms check their values when they're submitted.

These are only tested:

- The minute at which an allowance ran out, and which line comes first when two outages began in the same minute. They're compared with a plain minute-by-minute count on generated outages, as are all of a line's figures.
- Which currencies have no hundredths, and that the statement, the letters and the CSV give the same credits and total. That's tried on generated fees and minimums, in those sixteen currencies and five others.
- Which credits are said to be raised or capped, in the table, the letters and the method, and that a plan's minimum changes nothing else on a statement.
- That an issue is, line for line, the statement that was on show when it was recorded, and that nobody is owed while no total differs. That's compared with a plain model, on generated runs of edits, issues and withdrawals.
- That the page passes in today's date in UTC, asks first, and does nothing if another tab has changed the book meanwhile.
- Which contracts the Outages sheet and the outage form go by.
- Which names count as the same, the reason that a refusal gives, that a refused backup changes nothing, and which months are listed as having outages.
- That no field of a backup is dropped, and that whatever the page downloads is restored. Generated fields are put at every depth, and compared with the JSON library's strict reader.
- That a letter is printed and copied with nothing else. Page tests read all that the print styles leave, and test/letter_pdf.mjs reads real PDFs and the clipboard, in Chromium alone.
- Reading dates, and all that the page writes and draws, including the overview's sums and warnings, the close-ups, the notices of what's owed, the letters and the CSV. Page tests read those back, and compare them with figures that were worked out by hand, in months of each length, several currencies and two periods of notice.
- That each of the chart's lines leads to its own name, and that nothing covers a name. That's measured in Chromium, at three widths and with the print styles. The colors were only looked at.
- The forms, storage, undo, backups, two tabs at once, the print styles and fitting a phone. The credits table is measured at nine widths from 320 to 1,280 px, and with the print styles. Each kind of change is tried with storage that's full, unreadable, or newer than the tab knows. No form moves while the mouse is down, as a refused Save's mistakes are mended.

## Working on it

It needs Node 22.15 or later, and Chromium for a few tests.

    stet run --watch    # serves it at http://127.0.0.1:8080
    stet test           # runs the tests, and with --scripts prints a letter to PDF too
    stet prove          # proves the claims
    stet release        # writes the site to site/dist

site/src/rules has the arithmetic, with no vars or views. Start at statements.stet, and follow it to ledgers.stet and overlaps.stet. closed_months.stet has issues and corrections. site/src/store.stet saves and undoes, site/src/issuing.stet asks before an issue is recorded or withdrawn, and site/src/views draws.

A new optional field in the book needs a row in site/src/rules/unknown_fields.stet, or a backup that gives it as null is refused.

An issue stores its contracts and outages, and its figures are worked out from those each time. So a later change to the arithmetic, such as to rounding, has to keep today's rules for the issues that are already saved.

The page uses Stet's look, data_table, undo, uploads, icons, dialog, toasts, tabs, menus, tooltips and shortcuts. It leaves out two parts that might have fitted. The combobox's MultiSelect would hide a handful of regions that checkboxes show at once. And zoomable scales a whole picture, labels and all, where the close-up needs only its time stretched, and has to print.
