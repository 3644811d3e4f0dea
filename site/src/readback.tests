// Reads the page back, and expects it to say what the plain model does.
import test_tabs { BrowserTab, css }
import ./model { Model, Panel }

pub const people: List<Text> = ["Agnes", "Boris", "Cleo", "Dev", "Edie", "Fitz"]
const days: List<Text> = ["Monday", "Tuesday", "Wednesday", "Thursday", "Friday", "Saturday"]
const tools: List<Text> = ["hose", "trombone", "baking", "leaf blower", "painting", "goose"]
const conducts: List<Text> = ["kind", "petty", "cruel"]

// For each neighbor, a telltale phrase from their kind, petty and cruel deeds.
const deed_words: List<List<Text>> = [
  ["tulips", "slippers", "hosed"],
  ["waltz", "rude note", "blasted"],
  ["cake", "burnt bun", "custard pie"],
  ["bagged", "three leaves", "buried"],
  ["royalty", "red nose", "pig"],
  ["eggs", "hiss", "set his goose"],
]

// The same from what they say at the door: small talk if they're kind, and otherwise a promise.
const door_words: List<List<Text>> = [
  ["Who started what", "stick to tulips", "ankles"],
  ["No more stories", "learn a waltz", "one note only"],
  ["out of all that", "something proper", "on the plate"],
  ["good now", "reverse", "turbo"],
  ["moved on", "good side", "snout"],
  ["retired", "send some eggs", "Hissing only"],
]

// The neighbors whom a text names, in order.
pub fn named_in(text: Str) -> List<Int> {
  text.words().list().filter_map(word => people.find_where(name => word.starts_with(name)))
}

pub fn expect_page(tab: BrowserTab, model: Model) {
  expect_comic(tab, model)
  expect_notebook(tab, model)

  blame = tab.texts(css(".blame p"))[0]
  expect named_in(blame) == model.attackers()
  expect blame.ends_with(" alone.") == (model.attackers().size == 1)

  expect tab.is_visible("Back to my story") == model.is_turned_away()
  if model.told() is some(told) {
    expect tab.attribute(css(".told"), "data-who") == people[told].lower_ascii()
  } else {
    expect tab.count(css(".told")) == 0
  }

  game = model.game()
  expect tab.texts(css(".habit")) == List.filled_by(6, who => {
    harm = game.harms[who]
    if game.story.promised.has(who) {
      "{conducts[harm]} → {conducts[harm - 1]}"
    } else {
      "is {conducts[harm]}"
    }
  })

  for quarrel, best in model.bests {
    medal = css(".shelf [role=tab]:nth-of-type({quarrel + 1}) .medal")
    if best is some(weeks) {
      praise = if weeks == model.pars[quarrel] { "a perfect " } else { "" }
      expect tab.attribute(medal, "aria-label") == "Kind in {praise}{weeks} weeks"
    }
  }

  expect tab.count(css(".medal")) == model.bests.count(best => best is not none)
}

pub fn expect_comic(tab: BrowserTab, model: Model) {
  panels = model.panels()
  expect tab.texts(css(".stamp")) == panels.map(panel => panel.stamp)

  captions = tab.texts(css(".caption"))
  expect captions.size == 6 and captions[0].starts_with("It all began on ")
  for place, panel in panels { expect_caption(captions[place], panel) }

  expect (tab.attribute(css(".dial"), "aria-label") else "").ends_with(people[model.first])
  expect tab.texts(css(".flag"))
    == [if model.told() == model.first { "ON THE RECORD" } else { "IT ALL BEGAN…" }]
  expect tab.texts(css(".rider .name"))
    == List.filled_by(6, who => "{(who - model.first).floor_mod(6) + 1}. {people[who]}")
}

fn expect_caption(caption: Str, panel: Panel) {
  expect caption.contains("{days[panel.doer]}, ")
  expect caption.contains(deed_words[panel.doer][panel.harm])
  expect caption.contains(" only ") == (panel.stamp == "Patience" and panel.harm > 0)
  if panel.culprit is some(culprit) {
    slant = if panel.stamp == "Revenge" { "fuming over" } else { "even after" }
    expect caption.contains("{slant} {people[culprit]}’s {tools[culprit]},")
    expect named_in(caption) == [culprit, panel.doer, panel.victim]
  } else {
    expect named_in(caption) == [panel.doer, panel.victim]
  }
}

fn expect_notebook(tab: BrowserTab, model: Model) {
  game = model.game()
  expect tab.is_enabled("Undo") == model.can_undo()
  expect tab.texts(css(".notebook h2"))[0] == match model.quarrelers() {
    0 => "The circle turns kind"
    _ if model.is_over() => "The circle breaks"
    else => "Week {game.past.size + 1}"
  }

  par = model.pars[model.quarrel]
  challenges: List<Text> = if model.is_over() {
    []
  } else if game.past.size < par {
    ["Can all six be kind in {par} weeks?"]
  } else {
    ["Past the perfect {par} weeks. Can all six still be kind?"]
  }

  expect tab.texts(css(".notebook header small")) == challenges

  // It names whoever is, or is about to be, left behind, and otherwise those who have promised.
  var next = copy model
  next.end_week()
  advice = tab.texts(css(".advice"))[0]
  expect named_in(advice) == if next.is_over() { next.holdouts() } else { game.story.promised }
}

table face_for(stamp: Str) -> Str {
  "Attack"   => "wicked"
  "Revenge"  => "furious"
  "Patience" => "serene"
  else       => "happy"
}

// The selector of a neighbor's face, in a mood.
fn face(who: Int, mood: Str) -> Text {
  ".face[data-who={people[who].lower_ascii()}][data-mood={mood}]"
}

// The pictures take many questions to read, so generated sessions leave them out.
pub fn expect_pictures(tab: BrowserTab, model: Model) {
  for place, panel in model.panels() {
    (doer, reading) = (face(panel.doer, face_for(panel.stamp)), panel.stamp.lower_ascii())
    frame = ".panel.reads-{reading}:nth-child({place + 1})"
    victim = face(panel.victim, ["happy", "peeved", "shocked"][panel.harm])
    expect tab.count(css("{frame} .doer {doer}")) == 1
    expect tab.count(css("{frame} .target {victim}")) == 1
    expect tab.count(css("{frame} .props[data-conduct={conducts[panel.harm]}]")) == 1
    if panel.culprit is some(culprit) {
      expect tab.count(css("{frame} .memory {face(culprit, "wicked")}")) == 1
    }

    expect tab.count(css(".rider {doer}")) == 1
    expect tab.count(css(".sector.reads-{reading}:nth-of-type({panel.doer + 1})")) == 1
  }

  expect tab.count(css(".memory")) == model.panels().count(panel => panel.culprit is not none)
  for who in model.game().story.promised {
    expect tab.count(css(".in-doorway {face(who, "sheepish")}")) == 1
  }
}

// The model is as it was before the knock.
pub fn expect_reply(tab: BrowserTab, model: Model, door: Int) {
  panel = model.panels()[(door - model.first).floor_mod(6)]
  (has_promised, has_all_the_blame) =
    (model.game().story.promised.has(door), model.attackers() == [door])
  words = if has_all_the_blame {
    "all my fault"
  } else if has_promised {
    "You have my word already."
  } else if panel.harm > 0 and panel.culprit is some(culprit) {
    "You said it yourself: {people[culprit]}’s {tools[culprit]} came first."
  } else if panel.harm > 0 and model.is_turned_away() {
    "you told {people[model.game().story.promised[0]]} another story"
  } else {
    door_words[door][panel.harm]
  }

  speech = tab.texts(css(".speech"))[0]
  expect speech.starts_with("{people[door]}: ") and speech.contains(words)
  expect speech.ends_with(" My promise stands.") == (has_promised and has_all_the_blame)
}

pub fn expect_last_page(tab: BrowserTab, model: Model) {
  expect named_in(tab.texts(css(".moral"))[0]) == model.holdouts()
  expect tab.count(css(".portrait [data-mood=peeved]")) == model.quarrelers()
  for who in model.holdouts() {
    expect tab.count(css(".portrait {face(who, "peeved")}")) == 1
  }

  past = model.game().past
  recaps = tab.texts(css(".epilogue li"))
  expect recaps.size == past.size
  for index, story in past {
    expect recaps[index].starts_with("In week {index + 1} ")
    expect named_in(recaps[index]) == [story.accused] + story.promised
    expect tab.count(css(".epilogue li:nth-child({index + 1}) {face(story.accused, "sheepish")}"))
      == 1
  }

  par = model.pars[model.quarrel]
  remark = if past.size == par {
    "Nobody could have done it faster."
  } else {
    "It can be done in {par}."
  }

  scores: List<Text> = if model.quarrelers() == 0 {
    ["It took you {past.size} weeks. {remark}"]
  } else {
    []
  }

  expect tab.texts(css(".score")) == scores
}
