// The comic's words. A deed is always described the same way, and only the framing changes.
import ./circle { Conduct, Deed }
import ./neighbors { Neighbor }
import ./telling { Reading, Scene }

pub data Caption { opening: Text, slant: Text, fact: Text }

pub fn caption(scene: Scene, is_first: Bool) -> Caption {
  doer = scene.deed.doer
  adverb = if scene.reading() == :patience and scene.deed.conduct != :kind { " only" } else { "" }
  fact = "{doer.title}{adverb} {describe(scene.deed)}."
  if is_first {
    return Caption { opening: "", slant: "It all began", fact: " on {doer.day}, when {fact}" }
  }

  opening = if doer == :agnes { "The next {doer.day}, " } else { "On {doer.day}, " }
  Caption { opening, slant: slant(scene), fact: ", {fact}" }
}

fn slant(scene: Scene) -> Text {
  if scene.provocation is some(suffered) {
    grievance = "{suffered.doer.title}’s {instrument(suffered.doer)}"
    if scene.reading() == :revenge { "fuming over {grievance}" } else { "even after {grievance}" }
  } else if scene.reading() == :attack {
    out_of_nowhere(scene.deed.doer)
  } else {
    unasked(scene.deed.doer)
  }
}

table out_of_nowhere(doer: Neighbor) -> Str {
  :agnes or :dev  => "for no reason at all"
  :boris or :edie => "out of nowhere"
  :cleo or :fitz  => "quite unprovoked"
}

table unasked(doer: Neighbor) -> Str {
  :agnes or :edie => "just to be nice"
  :boris or :dev  => "without being asked"
  :cleo or :fitz  => "out of pure goodness"
}

pub table instrument(doer: Neighbor) -> Str {
  :agnes => "hose"
  :boris => "trombone"
  :cleo  => "baking"
  :dev   => "leaf blower"
  :edie  => "painting"
  :fitz  => "goose"
}

fn describe(deed: Deed) -> Text {
  wording(deed.doer, deed.conduct).replace("NAME", deed.target.title)
}

table wording(doer: Neighbor, conduct: Conduct) -> Str {
  :agnes | :cruel => "hosed NAME from head to foot"
  :agnes | :petty => "watered NAME’s slippers"
  :agnes | :kind  => "watered NAME’s tulips"
  :boris | :cruel => "blasted his trombone in NAME’s ear"
  :boris | :petty => "played a rude note at NAME"
  :boris | :kind  => "played NAME’s favorite waltz"
  :cleo  | :cruel => "threw a custard pie at NAME"
  :cleo  | :petty => "served NAME the burnt bun"
  :cleo  | :kind  => "baked NAME a cake"
  :dev   | :cruel => "buried NAME in wet leaves"
  :dev   | :petty => "blew three leaves at NAME"
  :dev   | :kind  => "bagged all of NAME’s leaves"
  :edie  | :cruel => "painted NAME as a pig"
  :edie  | :petty => "painted NAME with a red nose"
  :edie  | :kind  => "painted NAME as royalty"
  :fitz  | :cruel => "set his goose on NAME"
  :fitz  | :petty => "let his goose hiss at NAME"
  :fitz  | :kind  => "sent his goose to NAME with eggs"
}

// What the doer says in the panel.
pub table remark(doer: Neighbor, reading: Reading) -> Str {
  :agnes | :attack   => "You looked dry, dear."
  :agnes | :revenge  => "Somebody is getting wet."
  :agnes | :patience => "One rises above it."
  :agnes | :kindness => "They looked thirsty, dear."
  :boris | :attack   => "I call this one ‘You.’"
  :boris | :revenge  => "Now hear how I feel!"
  :boris | :patience => "I suffer, but pianissimo."
  :boris | :kindness => "And a one, two, three…"
  :cleo  | :attack   => "I made it specially."
  :cleo  | :revenge  => "Best served cold!"
  :cleo  | :patience => "I counted to ten. Twice."
  :cleo  | :kindness => "The oven was on anyway."
  :dev   | :attack   => "Must be the wind."
  :dev   | :revenge  => "I’ve been pushed too far!"
  :dev   | :patience => "I could have used turbo."
  :dev   | :kindness => "I was passing, that’s all."
  :edie  | :attack   => "I paint what I see."
  :edie  | :revenge  => "Art comes from pain!"
  :edie  | :patience => "Restraint is also an art."
  :edie  | :kindness => "You have a noble chin."
  :fitz  | :attack   => "She’s only playing."
  :fitz  | :revenge  => "Avenge me, Mabel!"
  :fitz  | :patience => "We’re better than that, Mabel."
  :fitz  | :kindness => "Mabel insisted."
}

pub fn names(people: [Neighbor]) -> Text {
  last = people.last() else return "nobody"
  others = people[..people.size - 1].map(who => who.title).join(", ")
  if others.is_empty() { last.title } else { "{others} and {last.title}" }
}

expect names([:dev]) == "Dev"
expect names([:agnes, :dev, :fitz]) == "Agnes, Dev and Fitz"
