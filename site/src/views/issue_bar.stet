// What can be done with the month's statement. None of it is printed.
import icons { Icon }
import ../issuing

pub view OpenBar() {
  <div class="issue-bar screen-only">
    <p class="muted">"This month is open, so its statement follows every change."</p>
    <button on.click={issuing.close_month()}><Icon name={icons.lock}/>"Close the month"</button>
  </div>
}

pub view ClosedBar() {
  <div class="issue-bar screen-only">
    <p class="muted">"This month is closed."</p>
    <button on.click={issuing.withdraw()}>"Withdraw"</button>
  </div>
}
