// Sending a quarrel to a friend, and opening one that was sent.
import browser
import router
import ./game
import ./quarrels { Quarrel }
import ./screen
import ./tangle { read_tangle, spell }

// The clipboard is behind a port so that a test can have it refuse.
pub port Copier {
  write(link: Str) within forever -> copied | refused
}

pub data BrowserClipboard {}

pub BrowserClipboard is Copier {
  fn write(self, link: Str) -> Copier.write {
    if await Clipboard.write(link) { :copied } else { :refused }
  }
}

// Whether the page was opened by a link that can't be played, until that's dismissed.
pub var is_unplayable = false

pub var is_copied = false

// A link that the browser wouldn't copy, until another quarrel or the editor opens.
var uncopied: Quarrel? = none
live is_on_screen = @uncopied == game.quarrel and not screen.is_editing
pub live link_to_select = if @is_on_screen { some(link_to(game.quarrel)) } else { none }

// Its message takes the focus, so it mustn't come back unasked. It's forgotten too if the
// clipboard only refuses after the quarrel was left.
task forget_uncopied {
  run while @uncopied is not none and not @is_on_screen

  dismiss_uncopied()
}

var page_address = "{window.location.origin}{window.location.pathname}"

fn link_to(quarrel: Quarrel) -> Text { "{@page_address}?quarrel={spell(quarrel.circle())}" }

// The link then leaves the address, so that a reload doesn't follow it again.
pub fn follow() {
  letters = router.query("quarrel") else return
  if read_tangle(letters) is some(tangle) and Quarrel.from_tangle(tangle) is some(quarrel) {
    game.open_quarrel(quarrel)
  } else {
    @is_unplayable = true
  }

  if Href.on_this_site(without_quarrel(router.url)) is some(address) { router.replace(address) }
}

fn without_quarrel(address: Str) -> Text {
  (page, fragment) = address.cut('#')
  (path, query) = page.cut('?')
  others = (query else "").split('&').list().filter(part => part.cut('=').0 != "quarrel")
  var rest: Text = path
  if not others.is_empty() { rest += "?{others.join("&")}" }
  if fragment is some(name) { rest += "#{name}" }
  rest
}

expect without_quarrel("/comic/?quarrel=baaaaa") == "/comic/"
expect without_quarrel("/?from=ann&quarrel&quarrels=2#top") == "/?from=ann&quarrels=2#top"

pub action copy_link() {
  restart if running

  quarrel = game.quarrel
  @is_copied = (await Copier.write(link_to(quarrel))) is :copied
  @uncopied = if @is_copied { none } else { quarrel }
  await sleep(2s)
  @is_copied = false
}

pub fn dismiss_unplayable() { @is_unplayable = false }

pub fn dismiss_uncopied() { @uncopied = none }
