import ../backups
import ../store

// Says so when what's on the page isn't the person's own data.
pub view Banners() {
  if store.is_unreadable {
    <p class="banner danger" role="alert">
      "What this browser had saved can't be read, so the example is shown. From the menu, you can download it to mend, or restore a backup."
    </p>
  } else if store.book.is_example {
    <p class="banner">
      <span>
        <strong>"This is a made-up example."</strong>
        " Change anything to see how the totals and credits follow."
      </span>
      <button class="small screen-only" on.click={backups.start_afresh()}>"Start your own"</button>
    </p>
  }
}
