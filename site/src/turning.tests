// The wheel turns all week, and some steps bring it back to the version that was told.
import test_tabs { BrowserTab, css, open_tab, wait }
import ./playing { begins_on, click_at, habits, knock, press_keys, put_save, stored_save }

with test_tabs

fn banner(tab: BrowserTab) -> Text { tab.texts(css(".flag"))[0] }

test "after a promise, the wheel retells this week's deeds, and the promise stays" {
  tab = open_tab("/")
  press_keys(tab, "a right")
  expect begins_on(tab, "Tuesday") and banner(tab) == "IT ALL BEGAN…"
  expect tab.texts(css(".blame p")) == ["This version blames Boris, Cleo and Edie."]
  expect tab.texts(css(".stamp"))[5] == "Revenge"
  expect tab.texts(css(".caption"))[5].ends_with("Agnes watered Cleo’s slippers.")
  expect habits(tab) == "petty → kind, cruel, petty, petty, petty, cruel"
  expect tab.attribute(css(".told"), "data-who") == "agnes" and tab.is_visible("Back to my story")
  expect tab.attribute(css(".dial"), "aria-label")
    == "The circle of six deeds, with Agnes marked as the beginning that you told, cut so that it begins with Boris"
  tab.press("left")
  expect begins_on(tab, "Monday") and banner(tab) == "ON THE RECORD"
  expect not tab.is_visible("Back to my story")
}

test "a tap on a face saves nothing, and Back to my story finds the same promises" {
  tab = open_tab("/")
  press_keys(tab, "a b e")
  saved = stored_save(tab)
  click_at(tab, 0.0, 145.0)
  expect begins_on(tab, "Thursday") and stored_save(tab) == saved
  expect tab.texts(css(".blame p")) == ["This version blames Dev, Edie and Fitz."]

  tab.click("Back to my story")
  expect begins_on(tab, "Monday") and stored_save(tab) == saved
  expect habits(tab) == "petty → kind, cruel → petty, petty, petty, petty → kind, cruel"
}

test "Back to my story puts a reply away, and the keys go on working once it's gone" {
  tab = open_tab("/")
  press_keys(tab, "left f left left c")
  if each(false, true) {
    tab.double_click("Back to my story")
  } else {
    tab.press_in("Back to my story", "enter")
  }

  expect begins_on(tab, "Saturday") and tab.count(css(".speech")) == 0
  tab.press("b")
  expect habits(tab) == "petty, cruel → petty, petty, petty, petty, cruel → petty"
}

test "the mark is beside whoever the story began with, wherever they've been turned to" {
  tab = open_tab("/")
  press_keys(tab, "right right c")
  for _ in 0..6 {
    tab.press("right")
    wait(1s)
    mark = tab.bounding_box(css(".told text"))
    faces = tab.bounding_boxes(css(".rider .name"))
    expect faces.min_by(face => (face.x - mark.x).hypot(face.y - mark.y)) == faces[2]
  }
}

test "the week passes wherever the wheel points, and the last page has the version that was told" {
  tab = open_tab("/")
  press_keys(tab, "a b e right right right w")
  expect tab.is_visible("Week 2") and begins_on(tab, "Thursday")
  press_keys(tab, "d f b w f c w")
  expect tab.texts(css(".epilogue h2")) == ["The circle turns kind"]
  expect tab.count(css(".medal.perfect")) == 1
  expect tab.texts(css(".epilogue li"))[0].starts_with("In week 1 you said Agnes did.")
}

test "a reload and an Undo of a week show the version that was told, but no other Undo does" {
  tab = open_tab("/")
  press_keys(tab, "a b right right u")
  expect habits(tab) == "petty → kind, cruel, petty, petty, petty, cruel"
  expect begins_on(tab, "Wednesday")
  tab.reload()
  expect begins_on(tab, "Monday")
  press_keys(tab, "w right u")
  expect tab.is_visible("Week 1") and begins_on(tab, "Monday")
  expect habits(tab) == "petty → kind, cruel, petty, petty, petty, cruel"
  press_keys(tab, "left u")
  expect tab.is_disabled("Undo") and begins_on(tab, "Saturday")
}

test "opening a quarrel shows the version that was told, if its week has a promise" {
  tab = open_tab("/")
  press_keys(tab, "a right")
  tab.click("3. Bad Blood")
  expect begins_on(tab, "Tuesday") and banner(tab) == "IT ALL BEGAN…"
  tab.click("1. The Usual Week")
  expect begins_on(tab, "Monday") and banner(tab) == "ON THE RECORD"
}

test "opening a quarrel with no promise leaves the wheel where a reload turned it" {
  tab = open_tab("/")
  playing.turn_to(tab, "Thursday")
  knock(tab, "Dev")
  tab.reload()
  tab.click("3. Bad Blood")
  expect begins_on(tab, "Thursday")
}

test "canceling the editor leaves the wheel turned away, and playing the same quarrel doesn't" {
  (button, day) = each(("Cancel", "Tuesday"), ("Play", "Monday"))
  tab = open_tab("/")
  press_keys(tab, "a right")
  tab.click("New quarrel")
  tab.click(button)
  expect begins_on(tab, day)
}

test "each tab has its own wheel, which shows the version that was told when the other saves" {
  (first, second) = (open_tab("/"), open_tab("/"))
  press_keys(first, "right b right")
  expect begins_on(first, "Wednesday") and begins_on(second, "Tuesday")
  press_keys(second, "left e")
  expect begins_on(first, "Wednesday")
  expect habits(first) == "petty, cruel → petty, petty, petty, petty, cruel"
  press_keys(second, "right e")
  expect begins_on(first, "Tuesday")
  press_keys(second, "right w")
  expect first.is_visible("Week 2") and begins_on(first, "Tuesday")
}

test "a press that only catches up with another tab shows the version that was told there" {
  tab = open_tab("/")
  press_keys(tab, "a right")
  newest = `{"casefiles":{"usual_week":{"moves":[{"knock":["dev","dev"]}]}}}`
  put_save(tab, newest, is_heard: false)
  tab.press(each("f", "w", "u"))
  expect begins_on(tab, "Thursday") and stored_save(tab) == newest
  expect tab.count(css(".speech")) == 0
}
