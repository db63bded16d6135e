# Downtime Added Up

A monthly statement that adds overlapping outages into one honest total for each region, and works out the service credits owed. It's a web page with no server, and what you enter stays in your browser. It's written in Stet, whose pages are experimental and have mostly been tried in Chromium.

## Using it

The first visit shows a made-up month. Change it, or press **Start your own**.

1. Under **Contracts**, enter the uptime target, the notice that maintenance needs, and your regions, credit plans and customers.
2. **Add outage** (or N) takes its times in UTC, its regions and the share of requests that failed. For maintenance, also give the announced window and when customers were told.
3. The **Statement** has each region's itemized total beside the allowance, the credits due, and how close each customer came to the next level. Choose a line to see it drawn minute by minute.
4. **Print** it, copy a letter for each customer, or download the credits as CSV.

Ctrl+Z undoes a change, until you reload or another tab makes one. The menu downloads and restores a backup.

## Where the brief was silent

Check these against your contracts.

- **A window excuses only its own maintenance.** An unrelated incident at the same time still counts, so enter the downtime that maintenance caused as that maintenance.
- **Notice runs up to the window's opening,** and exactly enough will do. With less, all of the work counts.
- **A customer with several regions is judged by the worst one,** and credited on their whole fee.
- **A level is reached when uptime is strictly below it.** Levels don't add up: the largest credit is paid.
- **In a tie, the outage that began first gets the minute.** The total is the same either way.
- **All customers share one period of notice,** so a region has one total. The service's target sets the allowance, and each plan's levels set the credits.
- **Terms have no history.** Changing a fee or a plan changes earlier months' statements too.
- **Months are calendar months in UTC,** and an outage that crosses into another is split.
- **Minutes are never rounded.** Uptime is rounded down, and a credit up to a hundredth, in any currency.

## The rules, and how they're checked

These are proved, for every input, in site/src/rules:

- Each minute of the month counts once in a region, at the worst failure share of the outages there that aren't excused. So a total is never longer than the month.
- Maintenance is excused just when it's inside its announced window and had enough notice.
- The minutes attributed to a region's outages add up to its total.
- The allowance is exact, and the uptime figure is below a target just when that target's allowance was exceeded.
- A statement has every region and every customer. A customer gets the largest credit that their plan gives for their worst region, rounded up by less than a cent, and never more than their fee.
- More downtime never lowers a credit, and a plan's next level is exactly where the credit would rise.
- No outage or customer refers to a region or a plan that has gone. Saved data and backups are checked for this each time that they're read.

These are only tested:

- Which line each minute goes on, and each line's excused and overlapping minutes. They're compared with a plain minute-by-minute count on generated outages.
- Where a month begins. Its length is proved.
- The name of a customer's worst region, their distance in minutes from a level, the sum of the credits, and when an allowance ran out.
- Reading dates, and all that the page writes and draws, including the letters and the CSV. Page tests read those back, and compare them with figures that were worked out by hand.
- The forms, saving, undo, backups, two tabs at once, the print styles and fitting a phone.

## Working on it

It needs Node 22.15 or later, and Chromium for a few tests.

    stet run --watch    # serves it at http://127.0.0.1:8080
    stet test           # runs the tests
    stet prove          # proves the claims
    stet release        # writes the site to site/dist

site/src/rules has the arithmetic, with no vars or views. Start at statements.stet, and follow it to ledgers.stet and overlaps.stet. site/src/store.stet saves and undoes, and site/src/views draws.

The page uses Stet's look, data_table, undo, uploads, icons, dialog, toasts, tabs, menus, tooltips and shortcuts. It leaves out two parts that might have fitted. The combobox's MultiSelect would hide a handful of regions that checkboxes show at once. And zoomable scales a whole picture, labels and all, where the close-up needs only its time stretched, and has to print.
