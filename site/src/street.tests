import test_tabs { css, open_tab }
import ./keys { break_usual_week, leave_cleo_and_fitz }
import ./neighbors { Neighbor }
import ./playing { begins_on, habits, knock, play_week, press_keys, stored_save, turn_to }

with test_tabs

test "an unprovoked neighbor promises once, and the deed changes when the week passes" {
  tab = open_tab("/")
  expect tab.texts(css(".blame p")) == ["This version blames Agnes, Boris and Edie."]
  for _ in 0..2 {
    knock(tab, "Boris")
    expect tab.attribute(css(".in-doorway .face"), "data-mood") == "sheepish"
  }

  expect tab.has_text(css(".speech"), "You have my word already.")
  expect habits(tab) == "petty, cruel → petty, petty, petty, petty, cruel"
  expect tab.has_text(css(".comic"), "Boris blasted")
  expect tab.attribute(css(".in-doorway .face"), "data-who") == "boris"

  tab.double_click("Let the week pass")
  expect habits(tab) == "petty, petty, petty, petty, petty, cruel"
  expect tab.has_text(css(".comic"), "Boris played a rude note at Dev.")
  expect tab.is_visible("Week 2")
}

test "a provoked neighbor changes nothing, and turning puts their reply away" {
  tab = open_tab("/")
  knock(tab, "Cleo")
  expect tab.has_text(css(".speech"), "Cleo: You said it yourself: Agnes’s hose came first.")
  expect tab.is_disabled("Let the week pass")
  turn_to(tab, "Tuesday")
  expect tab.count(css(".speech")) == 0
}

test "a neighbor who gets all the blame slams the door" {
  tab = open_tab("/")
  play_week(tab, "Tuesday", ["Boris", "Edie"])
  play_week(tab, "Thursday", ["Dev", "Fitz", "Boris"])
  turn_to(tab, "Monday")
  expect tab.texts(css(".blame p")) == ["This version blames Agnes alone."]
  knock(tab, "Agnes")
  expect tab.has_text(css(".speech"), "all my fault") and tab.texts(css(".house text")) == ["SLAM!"]
  expect habits(tab) == "petty, kind, petty, kind, kind, petty"
}

test "a knock is answered for the version that's showing" {
  tab = open_tab("/")
  press_keys(tab, "b right a")
  expect tab.texts(css(".speech"))
    == ["Agnes: You said it yourself: Dev’s leaf blower came first. I shan’t change a thing."]
  press_keys(tab, "left a")
  expect tab.has_text(css(".speech"), "I shall stick to tulips.")
  expect habits(tab) == "petty → kind, cruel → petty, petty, petty, petty, cruel"
}

test "a second version wins no promise until the week has passed" {
  tab = open_tab("/")
  press_keys(tab, "a right")
  saved = stored_save(tab)
  knock(tab, "Cleo")
  expect tab.texts(css(".speech"))
    == ["Cleo: Perhaps. But we compare notes, and you told Agnes another story. One a week!"]
  expect tab.attribute(css(".in-doorway .face[data-who=cleo]"), "data-mood") == "peeved"
  expect stored_save(tab) == saved
  expect tab.texts(css(".advice"))
    == ["Agnes will soften. Go back to your story for more, or let the week pass."]

  press_keys(tab, "w c")
  expect begins_on(tab, "Tuesday")
    and habits(tab) == "kind, cruel, petty → kind, petty, petty, cruel"
}

const cleos_rejection = "Cleo: So it’s all my fault, and nobody else’s? I won’t swallow that."

test "a neighbor who has promised rejects all the blame, and the promise stands" {
  tab = open_tab("/")
  press_keys(tab, "{leave_cleo_and_fitz} c right right right")
  expect tab.texts(css(".blame p")) == ["This version blames Cleo alone."]
  expect tab.attribute(css(".in-doorway .face[data-who=cleo]"), "data-mood") == "sheepish"
  (saved, advice) = (stored_save(tab), tab.texts(css(".advice")))

  tab.press("c")
  expect tab.texts(css(".speech")) == ["{cleos_rejection} My promise stands."]
  expect tab.attribute(css(".in-doorway .face[data-who=cleo]"), "data-mood") == "furious"
  expect tab.count(css(".house text")) == 0 and tab.texts(css("#habit-cleo")) == ["petty → kind"]
  expect stored_save(tab) == saved and tab.texts(css(".advice")) == advice

  press_keys(tab, "left left left c")
  expect tab.texts(css(".speech")) == ["Cleo: You have my word already. Give me until next week."]
  press_keys(tab, "f w")
  expect tab.has_text(css(".score"), "It took you 3 weeks.")
  expect tab.count(css(".medal.perfect")) == 1
}

test "a neighbor who hasn't promised only rejects, and one who has needs no excuse" {
  tab = open_tab("/")
  press_keys(tab, "{leave_cleo_and_fitz} right right right c")
  expect tab.texts(css(".speech")) == [cleos_rejection]

  other = open_tab("/", browser: "other")
  press_keys(other, "a right a")
  expect other.texts(css(".speech"))
    == ["Agnes: You have my word already. Give me until next week."]
}

test "whoever is called on comes to the door, and so does everyone who has promised" {
  tab = open_tab("/")
  var promised = List<Neighbor>()
  for who in Neighbor.all {
    knock(tab, who.title)
    for other in Neighbor.all {
      is_out = tab.count(css(".in-doorway .face[data-who={other.name}]")) == 1
      expect is_out == (other == who or promised.has(other))
    }

    if who is :agnes | :boris | :edie { promised.push(who) }
  }
}

test "a double click on a door knocks once" {
  tab = open_tab("/")
  tab.double_click("Knock on Agnes’s door")
  expect tab.texts(css(".speech"))
    == ["Agnes: Oh dear. I do come across as rather a drip. I shall stick to tulips."]
  tab.double_click("Knock on Boris’s door")
  expect tab.has_text(css(".speech"), "one note only")
}

test "in a broken circle, the last quarreler slams the door, until the next knock" {
  tab = open_tab("/")
  press_keys(tab, break_usual_week)
  tab.click("See the street")
  tab.press("f")
  expect tab.texts(css(".blame p")) == ["This version blames Fitz alone."]
  expect tab.texts(css(".door:has(#habit-fitz) .house text")) == ["SLAM!"]
  expect tab.texts(css(".speech"))
    == ["Fitz: So it’s all my fault, and nobody else’s? Mabel will see you out."]
  tab.press("a")
  expect tab.texts(css(".speech")) == ["Agnes: Who started what, dear? Do come and see the tulips."]
  expect tab.count(css(".house text")) == 0
}
