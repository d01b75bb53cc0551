// The log lives only in this browser, so she can take a copy of it, or bring one in.
import browser
import icons { Icon }
import json
import uploads
import widgets/dialog
import widgets/toasts
import ../rules/commute { Commute }
import ../store
import ./unfinished

pub view Backup() {
  <section class="panel">
    <hgroup>
      <h2>"Your data"</h2>
      <p>
        "It stays in this browser, and is sent nowhere. A backup can move it to another device."
      </p>
    </hgroup>
    <div class="row">
      if not store.is_example {
        <button on.click={download()}><Icon name={icons.download}/>"Download a backup"</button>
      }
      <uploads.FileButton
        accept=".json"
        multiple={false}
        on.files={for file in value { restore(file) }}
      >
        <Icon name={icons.upload}/>"Restore a backup"
      </uploads.FileButton>
      if not store.is_example {
        <button class="ghost" on.click={store.show_example()}>"See the example"</button>
        <button class="ghost danger end" on.click={erase()}>"Erase everything"</button>
      }
    </div>
  </section>
}

fn download() {
  Files.download(File([json.encode(store.current)], "when-to-leave-home.json"))
}

action restore(file: File) {
  skip if running

  text = await Files.read_text(file) else ""
  restored = json.try_decode<Commute>(text) else {
    toasts.show("That file isn't a backup from this page, so nothing was changed.", kind: :error)
    return
  }

  days = restored.log.size.with_noun("logged day", "logged days")
  if store.has_own {
    detail = "The backup has {days}. It takes the place of all your routes and trips here."
    if not await dialog.confirm(
      "Replace your commute?",
      detail: detail,
      accept: "Replace",
      is_destructive: true,
    ) {
      return
    }
  }

  store.replace_own(restored)
  toasts.show("Restored {days}.", kind: :success)
}

action erase() {
  skip if running

  detail = "Your routes, timetables and trips will be gone for good."
  if await dialog.confirm(
    "Erase everything?",
    detail: detail,
    accept: "Erase",
    is_destructive: true,
  ) {
    store.replace_own(Commute())
    unfinished.keep(none)
  }
}
