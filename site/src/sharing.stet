// Giving out a figure's link, and opening one. A browser sends nothing after a # to the server.
import browser
import router
import widgets/toasts
import ./game
import ./rules/figure { Figure }
import ./rules/link
import ./shelf

pub var address = ""

// This is none until the browser has answered.
pub var is_copied: Bool? = none

pub action share() {
  restart if running

  if game.lacks_run { return toasts.show(game.no_run_reason) }
  text = link.write(game.own_figure else return) catch fault {
    return toasts.show("This figure can't be shared. {fault.reason()}", kind: :error)
  }

  @address = "{window.origin}/#{text}"
  @is_copied = none
  game.open(:share)
  @is_copied = await Clipboard.write(@address)
}

task open_links {
  // Until then, there's no telling whether the player has the figure already.
  run while not shelf.is_loading
  restart on router.fragment()

  text = router.fragment()
  if text == "" { return }

  // Otherwise a reload would bring back a figure that had been changed or deleted since.
  router.replace("/")
  open(text)
}

// A message stays until it's answered or the next link comes, since the tab may be in the
// background.
action open(text: Text) {
  restart if running

  sent = link.read(text) catch fault {
    message = "That link couldn't be opened. {fault.reason()}"
    _ = await toasts.show_with_button(message, "OK", kind: :error, duration: 0s)
    return
  }

  game.start(:own(shelved(sent)))
}

fn shelved(sent: Figure) -> Text {
  id = shelf.ids.first_where(id => shelf.get(id) is some(mine) and mine.is_like(sent))
    else return shelf.add(sent)
  if sent.run is some(theirs) { shelf.change(id, it => it.offer(theirs)) }
  id
}
