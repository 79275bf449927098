// The banner for a diary that this browser couldn't save, or can't read.
import ../store
import ./downloads

pub view StorageTrouble() {
  if store.has_save_failed {
    <p class="alert danger row" role="alert">
      "This browser couldn't save your latest changes, so they'll be lost when you close the tab."
      <button on.click={downloads.backup()}>"Download them"</button>
    </p>
  } else if store.is_unreadable {
    <p class="alert danger row" role="alert">
      "The diary that's saved in this browser can't be read. Download it before you start afresh."
      <button on.click={downloads.unreadable_diary()}>"Download it"</button>
    </p>
  }
}
