// Keeps the card in the page's address, so that it outlasts a reload and can be sent to someone.
import browser
import router
import widgets/toasts
import ../card/code
import ./studio

live card_code = code.write(studio.card)

fn update_address() { router.replace("?card={@card_code}") }

task follow_card {
  restart on @card_code

  // Safari limits how often an address may change, so this waits for a slider to stop.
  await sleep(300ms)
  update_address()
}

task report_damaged_link {
  if router.query("card") is some(text) and code.read(text) is none {
    toasts.show("That link was damaged, so here's another card instead.", kind: :warning)
  }
}

pub action copy_link() {
  skip if running

  if studio.card_to_save() is none { return }
  update_address()
  if await Clipboard.write(window.location.href) {
    toasts.show("Copied a link to this card.", kind: :success)
  } else {
    toasts.show("This browser wouldn't copy it. The link is in the address bar.", kind: :warning)
  }
}
