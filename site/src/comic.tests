import test_tabs { css, open_tab }

with test_tabs

test "the comic opens on Monday, and frames each deed by what came before" {
  tab = open_tab("/")
  expect tab.texts(css(".caption")) == [
    "It all began on Monday, when Agnes watered Cleo’s slippers.",
    "On Tuesday, out of nowhere, Boris blasted his trombone in Dev’s ear.",
    "On Wednesday, fuming over Agnes’s hose, Cleo served Fitz the burnt bun.",
    "On Thursday, even after Boris’s trombone, Dev only blew three leaves at Agnes.",
    "On Friday, out of nowhere, Edie painted Boris with a red nose.",
    "On Saturday, fuming over Cleo’s baking, Fitz set his goose on Edie.",
  ]
  expect tab.texts(css(".stamp"))
    == ["Attack", "Attack", "Revenge", "Patience", "Attack", "Revenge"]
}
