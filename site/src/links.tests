import test_tabs { BrowserTab, css, open_tab, wait }
import ./playing {
  begins_on, fill_in, open_title, open_with, open_your_own, press_keys, shows_loss, stored_damage,
  stored_save, titles,
}

with test_tabs

fn shows_unplayable(tab: BrowserTab) -> Bool {
  tab.is_visible("That link isn't a quarrel that can be played.")
}

test "a copied link opens its quarrel for a friend, who has their own game in it" {
  (letters, title) =
    each(("baaaaa", "Your Own"), ("cDfabE", "1. The Usual Week"), ("BDAfce", "3. Bad Blood"))
  tab = open_tab("/?from=ann#top")
  open_your_own(tab)
  fill_in(tab, letters)
  tab.click("Play")
  opening = tab.texts(css(".caption"))
  press_keys(tab, "a w")
  tab.click("Copy link")
  link = tab.copied() else panic("nothing was copied")
  expect link.starts_with("http") and link.ends_with("/?quarrel={letters}")
  expect tab.is_visible("Copied!") and tab.count(css(".message")) == 0

  friend = open_tab("/?quarrel={letters}", browser: "friend")
  expect open_title(friend) == title and friend.texts(css(".caption")) == opening
}

type LockedClipboard {}

LockedClipboard is Copier {
  fn write(self, _link: Str) -> Copier.write { :refused }
}

test "a link that can't be copied is shown to select" with Copier = LockedClipboard {} {
  (tab, field) = (open_tab("/"), css(".message input"))
  tab.click("Copy link")
  expect tab.value(field).ends_with("/?quarrel=cDfabE") and not tab.is_visible("Copied!")
  tab.press_in(field, "a")
  expect tab.is_disabled("Undo")
  tab.click(each("OK", "3. Bad Blood"))
  expect tab.count(field) == 0
}

test "the link to select doesn't come back with its quarrel, and the keys work"
    with Copier = LockedClipboard {} {
  tab = open_tab("/")
  for button in ["Copy link", "3. Bad Blood", "1. The Usual Week"] { tab.click(button) }
  expect tab.count(css(".message")) == 0
  press_keys(tab, "right b")
  expect begins_on(tab, "Tuesday") and tab.texts(css("#habit-boris")) == ["cruel → petty"]
  tab.click("Copy link")
  expect tab.value(css(".message input")).ends_with("/?quarrel=cDfabE")
}

test "the link to select doesn't come back after the editor" with Copier = LockedClipboard {} {
  tab = open_tab("/")
  for button in ["Copy link", "New quarrel", "Cancel"] { tab.click(button) }
  expect tab.count(css(".message")) == 0
  tab.press("a")
  expect tab.texts(css("#habit-agnes")) == ["petty → kind"]
}

// Two tabs are enough, and a detour then often opens the quarrel that's already open.
type Place = Int where it == 0 or it == 2
type Detour = dismiss | open(Place) | open_elsewhere(Place) | cancel_editor | play_editor

test "the link to select is up only from a refused copy until its quarrel is left" (
  rounds: [(Bool, Detour); 4],
) with Copier = LockedClipboard {} {
  set_time_limit(120s)
  (tab, other) = (open_tab("/"), open_tab("/"))
  var is_up = false
  for (copies, detour) in rounds {
    title = open_title(tab)
    if copies {
      tab.click("Copy link")
      is_up = true
    }

    match detour {
      :dismiss => if is_up { tab.click("OK") }
      :open(place) => tab.click(titles[place])
      :open_elsewhere(place) => other.click(titles[place])
      :cancel_editor => for button in ["New quarrel", "Cancel"] { tab.click(button) }
      :play_editor => for button in ["Your Own", "Play"] { tab.click(button) }
    }

    is_up = is_up and detour is :open(_) | :open_elsewhere(_) and open_title(tab) == title
    expect tab.is_visible(css(".message input")) == is_up
    if not is_up {
      first = tab.texts(css(".caption"))[0]
      tab.press("right")
      expect tab.texts(css(".caption"))[0] != first
    }
  }
}

test "a link is followed once, so a reload stays where the player has gone since" {
  tab = open_tab("/?quarrel=cCdaaa")
  expect open_title(tab) == "Your Own" and tab.address() == "/"
  tab.reload()
  expect open_title(tab) == "Your Own"
  tab.click("3. Bad Blood")
  tab.reload()
  expect open_title(tab) == "3. Bad Blood"
}

test "a link that can't be played changes nothing, and says so until that's dismissed" {
  tab = open_tab("/")
  press_keys(tab, "a b e w")
  saved = stored_save(tab)
  for letters in ["bcdefa", "aaaaaa", "baaaa", "baaaag", "", "%ff%00aaaa", "bad_blood"] {
    tab.visit("/?quarrel={letters}")
    expect shows_unplayable(tab) and stored_save(tab) == saved
    expect open_title(tab) == "1. The Usual Week" and tab.is_visible("Week 2")
  }

  tab.press("b")
  wait(10m)
  expect shows_unplayable(tab)
  tab.click("OK")
  expect not shows_unplayable(tab)

  tab.visit("/?quarrel=cDfabE")
  expect open_title(tab) == "1. The Usual Week" and tab.is_visible("Week 2")
  expect not shows_unplayable(tab)
}

test "a link keeps what can be read of a damaged save, and still tells of the loss" {
  damaged = `{"quarrel":{"homemade":"bcdefa"},"casefiles":{"baaaaa":{"moves":[{"knock":["agnes","cleo"]},"end_week",7],"best_weeks":3}}}`
  tab = open_with(damaged, address: "/?quarrel=baaaaa")
  expect tab.is_visible("Week 2") and tab.is_visible("Your medal: Kind in 3 weeks")
  expect shows_loss(tab) and stored_damage(tab) == damaged
}

test "the rest of an address stays out of a copied link, and Copied! goes by itself" {
  tab = open_tab("/?from=ann&quarrel=baaaaa#top")
  expect open_title(tab) == "Your Own" and tab.address() == "/?from=ann#top"
  tab.click("Copy link")
  link = tab.copied() else panic("nothing was copied")
  expect link.ends_with("/?quarrel=baaaaa")
  wait(1s)
  expect tab.is_visible("Copied!")
  wait(2s)
  expect not tab.is_visible("Copied!")
}

test "a link that can't be played saves nothing, and its message doesn't outlast a reload" {
  tab = open_tab("/?quarrel=bcdefa")
  expect shows_unplayable(tab)
  tab.reload()
  expect tab.count(css(".message")) == 0 and tab.stored_keys(:local).is_empty()
}
