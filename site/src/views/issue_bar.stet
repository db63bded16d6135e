// What can be done with the month's statement. None of it is printed.
import icons { Icon }
import ../issuing

pub view OpenBar() {
  <div class="issue-bar screen-only">
    <p class="muted">"This month is open, so its statement follows every change."</p>
    <button on.click={issuing.close_month()}><Icon name={icons.lock}/>"Close the month"</button>
  </div>
}

pub view ClosedBar(count: Int, edit shown: Int) {
  <div class="issue-bar screen-only">
    <p class="muted">
      "This month is closed."
      if @shown < count { " You're looking at an earlier issue." }
    </p>
    if count > 1 {
      <div class="segmented" role="group" aria-label="Issues">
        for number in 1..=count {
          <button aria-pressed={number == @shown} on.click={@shown = number}>
            "Issue {number}"
          </button>
        }
      </div>
    }
    <button on.click={issuing.withdraw()}>
      if @shown == count { "Withdraw" } else { "Withdraw issue {count}" }
    </button>
  </div>
}
