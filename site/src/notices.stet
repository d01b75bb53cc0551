// What she should know about the data that she's looking at.
import router
import ./store

pub view Notices() {
  if store.has_save_failed {
    <p class="alert danger" role="alert">
      "This browser couldn't save your last change. Download a backup from the Log before you leave."
    </p>
  }
  if store.is_unreadable {
    <p class="alert danger" role="alert">
      "The log that's saved in this browser can't be read. You can restore a backup from the Log."
    </p>
  }
  if store.is_example { <ExampleNotice/> }
}

view ExampleNotice() {
  fn start() {
    store.show_own()
    router.push("?screen=routes")
  }

  <aside class="example">
    <p>
      <b>"This is an example: "</b>
      "one winter of a bus that meets an hourly train. Try anything, since none of it is saved."
    </p>
    if store.has_own {
      <button on.click={store.show_own()}>"Back to my commute"</button>
    } else {
      <button on.click={start()}>"Start my own"</button>
    }
  </aside>
}
