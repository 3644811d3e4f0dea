// A save that's damaged keeps all that can be read.
import test_tabs { BrowserTab, css }
import ./playing {
  confirm_start_over, habits, knock, open_next, open_title, open_with, shows_loss, stored_damage,
}
import ./quarrels { the_four }

const misspelled = `{"quarrel":"short_fuses","casefiles":{"usual_week":{"moves":[],"best_weeks":3},"short_fuses":{"moves":[{"knock":["agnes","boris"]},"end_week",{"knock":["agnes","borris"]},{"knock":["agnes","agnes"]}],"best_weeks":2},"bad_blood":{"moves":[{"knock":["boris","cleo"]},"end_week"],"best_weeks":"eight"}}}`

fn starred(tab: BrowserTab) -> List<Text> { tab.texts(css("[role=tab]:has(.medal.perfect)")) }

test "a misspelled move and an unreadable medal cost only themselves" with test_tabs {
  tab = open_with(misspelled)
  expect starred(tab) == ["1. The Usual Week", "2. Short Fuses"] and shows_loss(tab)
  expect open_title(tab) == "2. Short Fuses" and tab.is_visible("Week 2")
  expect habits(tab) == "petty, petty, petty, cruel, cruel, petty"

  tab.press("a")
  tab.reload()
  expect habits(tab) == "petty → kind, petty, petty, cruel, cruel, petty"
  expect starred(tab) == ["1. The Usual Week", "2. Short Fuses"] and not shows_loss(tab)
  tab.click("3. Bad Blood")
  expect tab.is_visible("Week 2") and tab.count(css(".medal")) == 2
  expect stored_damage(tab) == misspelled
}

test "an unknown quarrel opens the first one, with its star" with test_tabs {
  tab = open_with(`{"quarrel":"a_fifth","casefiles":{"usual_week":{"best_weeks":3}}}`)
  expect starred(tab) == ["1. The Usual Week"] and shows_loss(tab)
  expect open_title(tab) == "1. The Usual Week" and tab.is_visible("Week 1")
}

test "text that can't be read at all starts afresh, and says so" with test_tabs {
  cut_short = `{"quarrel":`
  tab = open_with(cut_short)
  expect tab.count(css(".medal")) == 0 and shows_loss(tab)
  expect open_title(tab) == "1. The Usual Week" and tab.is_visible("Week 1")
  tab.press("a")
  expect stored_damage(tab) == cut_short
}

test "text that can't be read is set aside, and a new game can be played" with test_tabs {
  unreadable = `{"quarrel":"a_fifth","casefiles":{"usual_week":{"best_weeks":3}}}`
  tab = open_with(unreadable)
  knock(tab, "Agnes")
  tab.reload()
  expect habits(tab) == "petty → kind, cruel, petty, petty, petty, cruel"
  expect stored_damage(tab) == unreadable
}

// Each of these is JSON, and none is a quarrel, a casefile, a list of moves, a move or a medal.
table Junk     | written: Str {
  word         | `"borris"`
  fraction     | "2.5"
  huge_number  | "99999999999999999999999"
  truth        | "true"
  nested_lists | "[[[]]]"
}

type Issue = Int where 0 <= it <= 3
type Place = Int where 0 <= it <= 4
type Damage = none_at_all | whole(Junk) | parts(moves: MoveDamage?, medal: Junk?)
type MoveDamage = all_moves(Junk) | move(Place, Junk) | unknown_door(Place)

// In each quarrel, every one of these moves changes the game.
const games: List<List<Text>> = [
  [`{"knock":["agnes","agnes"]}`, `"end_week"`, `{"knock":["agnes","boris"]}`, `"end_week"`],
  [`{"knock":["agnes","boris"]}`, `"end_week"`, `{"knock":["agnes","agnes"]}`, `"end_week"`],
  [`{"knock":["boris","cleo"]}`, `"end_week"`, `{"knock":["boris","boris"]}`, `"end_week"`],
  [`{"knock":["edie","edie"]}`, `"end_week"`, `{"knock":["fitz","fitz"]}`, `"end_week"`],
]

// A part of a save as it's written with its damage, and as a sound save would hold what's left.
data Part { damaged: Text, left: Text }

fn sound(text: Str) -> Part { Part { damaged: text, left: text } }

fn moves_part(moves: List<Text>, damage: MoveDamage?) -> Part {
  (at, junk) = match damage {
    none => return sound("[{moves.join(",")}]")
    some(:all_moves(junk)) => return Part { damaged: junk.written, left: "[]" }
    some(:move(at, junk)) => (at, junk.written)
    some(:unknown_door(at)) => (at, `{"knock":["agnes","gus"]}`)
  }

  var damaged = copy moves
  damaged.insert(at, junk)
  Part { damaged: "[{damaged.join(",")}]", left: "[{moves[..at].join(",")}]" }
}

fn casefile_part(issue: Issue, damage: Damage) -> Part {
  (move_damage, medal_damage) = match damage {
    :none_at_all => (none, none)
    :whole(junk) => return Part { damaged: junk.written, left: "\{\}" }
    :parts(moves, medal) => (moves, medal)
  }

  moves = moves_part(games[issue], move_damage)
  medal = if medal_damage is some(junk) {
    Part { damaged: junk.written, left: "null" }
  } else {
    sound("{4 + issue}")
  }

  Part {
    damaged: "\{\"moves\":{moves.damaged},\"best_weeks\":{medal.damaged}\}",
    left: "\{\"moves\":{moves.left},\"best_weeks\":{medal.left}\}",
  }
}

fn save_text(quarrel: Str, casefiles: [Text]) -> Text {
  members = List.filled_by(4, issue => "\"{the_four[issue].name}\":{casefiles[issue]}")
  "\{\"quarrel\":{quarrel},\"casefiles\":\{{members.join(",")}\}\}"
}

fn save_part(open: Issue, open_damage: Junk?, damage: [Damage; 4]) -> Part {
  quarrel = if open_damage is some(junk) {
    Part { damaged: junk.written, left: `"usual_week"` }
  } else {
    sound(json.encode(the_four[open]))
  }

  casefiles = List.filled_by(4, issue => casefile_part(issue, damage[issue]))
  Part {
    damaged: save_text(quarrel.damaged, casefiles.map(part => part.damaged)),
    left: save_text(quarrel.left, casefiles.map(part => part.left)),
  }
}

test "a damaged save reads as a sound one with the rest would" (
  open: Issue,
  open_damage: Junk?,
  damage: [Damage; 4],
) {
  save = save_part(open, open_damage, damage)
  expect read_save(save.damaged) == json.decode<Progress>(save.left)
  expect is_damaged(save.damaged) == (save.damaged != save.left)
}

test "damage elsewhere doesn't change how a sound part reads" (progress: Progress) {
  damaged = json.encode(progress).replace_first(`{"quarrel":`, `{"quarrel":0,"quarrel":`)
  expect is_damaged(damaged) and read_save(damaged) == progress
}

test "a repeated name, a deep value or an unknown quarrel spoils nothing beside it" {
  deep = "[".repeat(100_000) + "]".repeat(100_000)
  (damaged, left) = each(
    (`"bad_blood":{"best_weeks":5,"best_weeks":"x"}`, `"bad_blood":{"best_weeks":5}`),
    (`"bad_blood":{"best_weeks":5},"bad_blood":7`, `"bad_blood":{"best_weeks":5}`),
    (`"bad_blood":{"moves":DEEP,"best_weeks":5.0}`, `"bad_blood":{"best_weeks":5}`),
    (`"bad_blood":{"moves":["end_week",DEEP]}`, `"bad_blood":{"moves":["end_week"]}`),
    (`"a_fifth":{"moves":["shout"],"best_weeks":5}`, `"a_fifth":{"best_weeks":5}`),
  )
  save = `{"casefiles":{PART,"usual_week":{"best_weeks":3}}}`
  expect read_save(save.replace("PART", damaged).replace("DEEP", deep))
    == json.decode<Progress>(save.replace("PART", left))
}

test "each homemade quarrel is read separately, and one that can't be played is unknown" {
  save = `{"quarrel":{"homemade":"cCdaaa"},"casefiles":{"baaaaa":{"moves":[],"best_weeks":3},"cCdaaa":{"moves":[{"knock":["agnes","agnes"]},"end_week"]}},"recent":["cCdaaa","baaaaa"]}`
  (part, damaged, left) = each(
    (`{"homemade":"cCdaaa"}`, `{"homemade":"bcdefa"}`, `"usual_week"`),
    (`{"homemade":"cCdaaa"}`, `{"homemade":"aaaaaa"}`, `"usual_week"`),
    (`{"moves":[],"best_weeks":3}`, "7", "\{\}"),
    (`"best_weeks":3`, `"best_weeks":"three"`, `"best_weeks":null`),
    (`,"end_week"`, `,"end_weak"`, ""),
    (`["cCdaaa",`, `[7,"cCdaaa",`, `["cCdaaa",`),
    (`["cCdaaa","baaaaa"]`, "true", "[]"),
  )
  expect is_damaged(save.replace(part, damaged))
  expect read_save(save.replace(part, damaged)) == json.decode<Progress>(save.replace(part, left))
}

expect read_save(`{"quarrel":"bad_blood","casefiles":7}`)?.quarrel is some(:bad_blood)
expect read_save(each("", "null", "[]", `{"quarrel":`)) is none

type Step = knock | end_week | undo | start_over | next_quarrel | reload

fn take_step(tab: BrowserTab, step: Step) {
  match step {
    :knock => tab.press("e")
    :end_week => tab.press("w")
    :undo => tab.press("u")
    :start_over => if tab.is_enabled("Start over") { confirm_start_over(tab) }
    :next_quarrel => open_next(tab)
    :reload => tab.reload()
  }
}

// The open quarrel, its game and its medal.
fn shown(tab: BrowserTab) -> List<Text> {
  tab.texts(css("[aria-selected=true], .habit, .notebook"))
}

test "whatever is done next, a damaged save plays as a sound one with the rest would"
    with test_tabs {
  set_time_limit(120s)
  (first, second) = (Step.all[each(0..Step.all.size)], Step.all[each(0..Step.all.size)])
  save = save_part(0, Junk.word, [
    :parts(some(:unknown_door(3)), none),
    :parts(none, Junk.huge_number),
    :none_at_all,
    :whole(:truth),
  ])
  (tab, reference) = (open_with(save.damaged), open_with(save.left, browser: "reference"))
  expect shown(tab) == shown(reference) and shows_loss(tab) and not shows_loss(reference)

  for step in [first, second, :reload, :next_quarrel, :next_quarrel, :next_quarrel] {
    take_step(tab, step)
    take_step(reference, step)
    expect shown(tab) == shown(reference)
  }

  expect stored_damage(tab) == save.damaged
}
