import test_tabs { css, open_tab, wait }
import ./playing { habits, open_with, press_keys, put_save, shows_loss, stored_damage }

with test_tabs

// Agnes has promised, and the move after that can't be read.
const damaged =
  `{"casefiles":{"usual_week":{"moves":[{"knock":["agnes","agnes"]},"end_weak"],"best_weeks":3}}}`

const promised = "petty → kind, cruel, petty, petty, petty, cruel"

test "the message stays through all that isn't a move, and goes when one is saved" {
  tab = open_with(damaged)
  tab.reload()
  wait(10m)
  press_keys(tab, "c u w right left")
  tab.click("3. Bad Blood")
  expect shows_loss(tab)
  tab.press("a")
  expect tab.is_enabled("Undo") and not shows_loss(tab)
}

test "the message stays while moves can't be saved" {
  tab = open_with(damaged)
  tab.set_storage_full(true)
  tab.press("b")
  expect shows_loss(tab)
  tab.set_storage_full(false)
  tab.press("e")
  expect not shows_loss(tab) and stored_damage(tab) == damaged
}

test "a message that's dismissed doesn't come back, and nothing more is lost" {
  tab = open_with(damaged)
  tab.click("OK")
  expect not shows_loss(tab)
  tab.reload()
  expect not shows_loss(tab) and habits(tab) == promised and tab.count(css(".medal")) == 1
  expect stored_damage(tab) == damaged
}

test "dismissing the message keeps the moves that couldn't be saved" {
  tab = open_with(damaged)
  tab.set_storage_full(true)
  tab.press("w")
  tab.click(css(".message:first-of-type button"))
  expect tab.is_visible("Week 2") and not shows_loss(tab)
  tab.set_storage_full(false)
  tab.press("b")
  tab.reload()
  expect habits(tab) == "kind, cruel → petty, petty, petty, petty, cruel"
}

test "dismissing the message spares what another tab has only just saved" {
  tab = open_with(damaged)
  newest = `{"casefiles":{"usual_week":{"best_weeks":3},"short_fuses":{"best_weeks":2}}}`
  put_save(tab, each(newest, newest.replace("3", "3,\"moves\":7")), is_heard: false)
  tab.click("OK")
  tab.reload()
  expect tab.count(css(".medal")) == 2
}

test "damage that comes while the page is open is told too, and another tab's move ends that" {
  tab = open_tab("/")
  is_heard = each(true, false)
  put_save(tab, damaged, is_heard: is_heard)
  if not is_heard { tab.press("b") }
  expect shows_loss(tab) and habits(tab) == promised and tab.count(css(".medal")) == 1

  other = open_tab("/")
  other.press("b")
  expect not shows_loss(tab) and not shows_loss(other)
}

test "damage is told even if what's left is the game that's on the screen" {
  tab = open_tab("/")
  put_save(tab, each(`{"quarrel":"a_fifth"}`, "nonsense"))
  expect shows_loss(tab)
}

test "no save, refused moves, impossible results and unknown names bring no message" {
  expect not shows_loss(open_tab("/"))
  expect not shows_loss(
    open_with(
      each(
        "\{\}",
        `{"casefiles":{"usual_week":{"moves":["end_week",{"knock":["agnes","cleo"]}]}}}`,
        `{"casefiles":{"usual_week":{"moves":null,"best_weeks":-5}}}`,
        `{"theme":"dark","casefiles":{"a_fifth":{"best_weeks":3}}}`,
      )
    )
  )
}

test "a failed save is told until that's dismissed or a save works, and again the next time" {
  (tab, words) = (open_tab("/"), "Your changes couldn't be saved on this device.")
  for (is_full, key) in [(true, "a"), (false, "b"), (true, "e")] {
    tab.set_storage_full(is_full)
    tab.press(key)
    expect tab.is_visible(words) == is_full
    if is_full and each(false, true) {
      tab.click("OK")
      expect not tab.is_visible(words)
    }
  }
}

test "messages cover nothing, and have one button each" {
  set_time_limit(120s)
  (width, height) = each((390, 844), (1024, 700))
  tab = open_with(damaged)
  tab.resize(width, height)
  tab.set_storage_full(true)
  tab.press("b")
  expect tab.texts(css(".message button")) == ["OK", "OK"]
  for message in tab.bounding_boxes(css(".message")) {
    expect 0.0 <= message.y and message.y + message.height <= F64(height)
    expect not tab.bounding_boxes(css("main > header, .spread")).any(part => part.overlaps(message))
  }
}
