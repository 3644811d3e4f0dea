import test_tabs { css, open_tab }

with test_tabs

test "the comic opens on Monday, and frames each deed by what came before" {
  tab = open_tab("/")
  expect tab.texts(css(".caption")) == [
    "It all began on Monday, when Agnes watered Cleo’s slippers.",
    "On Tuesday, out of nowhere, Boris blasted his trombone in Dev’s ear.",
    "On Wednesday, fuming over Agnes’s hose, Cleo served Fitz the burnt bun.",
    "On Thursday, even after Boris’s trombone, Dev only blew three leaves at Agnes.",
    "On Friday, out of nowhere, Edie painted Boris with a red nose.",
    "On Saturday, fuming over Cleo’s baking, Fitz set his goose on Edie.",
  ]
  expect tab.texts(css(".stamp"))
    == ["Attack", "Attack", "Revenge", "Patience", "Attack", "Revenge"]
}

test "each doer's remark suits how their deed reads" {
  tab = open_tab("/")
  expect tab.texts(css(".punchline q")) == [
    "You looked dry, dear.",
    "I call this one ‘You.’",
    "Best served cold!",
    "I could have used turbo.",
    "I paint what I see.",
    "Avenge me, Mabel!",
  ]
}

test "a panel and an excuse name the worst harm, and the earliest on a tie" {
  tab = open_tab("/?quarrel=cCdaaa")
  expect tab.texts(css(".stamp"))[2] == "Patience"
  expect tab.texts(css(".caption"))[2].contains("even after Boris’s trombone")
  tab.press("c")
  expect tab.has_text(css(".speech"), "Boris’s trombone")
  tab.press("right")
  expect tab.texts(css(".stamp"))[5] == "Revenge"
  expect tab.texts(css(".caption"))[5].contains("fuming over Dev’s leaf blower")
}

test "a panel draws its doer, its target and whoever provoked it" {
  tab = open_tab("/")
  expect tab.attribute(css(".panel:nth-child(4) .doer .face"), "data-who") == "dev"
  expect tab.attribute(css(".panel:nth-child(4) .target .face"), "data-who") == "agnes"
  expect tab.attribute(css(".panel:nth-child(4) .memory .face"), "data-who") == "boris"
  expect tab.count(css(".panel:nth-child(4) .halo")) == 1
  expect tab.count(css(".panel .horns")) == 3 and tab.count(css(".panel .memory")) == 3
}

test "each panel draws its own deed, as harshly as it was done" {
  tab = open_tab("/")
  expect tab.texts(css(".props text")) == ["dribble", "BWAAP!", "clonk", "pfft", "HONK!"]
  expect tab.attribute(css(".sitter .face"), "data-who") == "boris"
}
