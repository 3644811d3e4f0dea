import test_tabs { css, open_tab }
import ./playing { open_title, press_keys }

with test_tabs

// These are the steps and the words of "A first game" in README.md, so change both together.
test "the first game plays as README.md shows it" {
  tab = open_tab("/")
  expect open_title(tab) == "1. The Usual Week"
  for (keys, week, words) in [
    ("", "Week 1", "This version blames Agnes, Boris and Edie."),
    ("a", "Week 1", "Agnes: Oh dear. I do come across as rather a drip. I shall stick to tulips."),
    ("b e", "Week 1", "Agnes, Boris and Edie will soften."),
    ("w", "Week 2", "This version blames Boris and Cleo."),
    (
      "right right right",
      "Week 2",
      "It all began on Thursday, when Dev blew three leaves at Agnes.",
    ),
    ("d f b", "Week 2", "Dev, Fitz and Boris will soften."),
    ("w", "Week 3", "This version blames Cleo and Fitz."),
    ("f c", "Week 3", "That’s everyone!"),
  ] {
    press_keys(tab, keys)
    expect tab.is_visible(week) and tab.has_text(css("main"), words)
  }

  tab.press("w")
  expect tab.texts(css(".epilogue h2")) == ["The circle turns kind"]
  expect tab.texts(css(".score")) == ["It took you 3 weeks. Nobody could have done it faster."]
  expect tab.texts(css("[role=tab]:has(.medal.perfect)")) == ["1. The Usual Week"]
}

test "random clicks and reloads never crash the page" {
  set_time_limit(120s)
  tab = open_tab("/")
  simulate(only: [], () => tab.run_random_steps(40))
}
