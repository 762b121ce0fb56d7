// Reports a save that can't be read, and finds its text so that she can download it.
import widgets/toasts
import ./job
import ./rules/desk { read_desk }
import ./rules/lists { distinct }

task report_unreadable_save {
  run while job.is_save_unreadable

  toasts.show(
    "The saved site couldn't be read, so this is the sample hotel.",
    kind: :error,
    duration: 0s,
  )
}

// The job's slot copies a text that it can't read to "site.unread" before it saves over it, and a
// second to "site.unread.2". Until then, or if there's no room, that text is still under "site".
pub fn unreadable_saves() -> List<Text> {
  keys = Storage.keys(:local).filter(key => key.starts_with("site.unread"))
  var texts = keys.filter_map(key => Storage.get(:local, key))
  if Storage.get(:local, "site") is some(text) and read_desk(text) is none { texts.push(text) }
  distinct(texts)
}
