// What the neighbors say on their doorsteps.
import ./captions { instrument }
import ./circle { Conduct }
import ./mediation { Answer, Mediation }
import ./neighbors { Neighbor }
import ./telling { Telling }

// What a knock was met with. The speech bubble shows its words, and the house acts out its answer.
pub data Reply { door: Neighbor, answer: Answer, words: Text }

// `talks` is the game as it stands before the knock.
pub fn reply(talks: Mediation, start: Neighbor, who: Neighbor) -> Reply {
  claim never panics

  scene = Telling { circle: talks.circle(), start }.scene(who)
  answer = talks.answer(start, who)
  words: Text = match answer {
    :promises => promise(who, scene.deed.conduct)
    :has_promised => "You have my word already. Give me until next week."
    :compares_notes => {
      witness = talks.week.promised[0]
      "Perhaps. But we compare notes, and you told {witness.title} another story. One a week!"
    }
    :rejects => {
      assurance = if talks.week.promised.has(who) { " My promise stands." } else { "" }
      "So it’s all my fault, and nobody else’s? {dismissal(who)}{assurance}"
    }
    :already_kind => small_talk(who)
    :feels_justified => {
      culprit = scene.provocation?.doer else panic("only the provoked feel justified")
      "You said it yourself: {culprit.title}’s {instrument(culprit)} came first. {excuse(who)}"
    }
  }

  Reply { door: who, answer, words }
}

table promise(who: Neighbor, conduct: Conduct) -> Str {
  :agnes | :cruel => "Unprovoked? At my age? I shall aim no higher than the ankles."
  :agnes | _      => "Oh dear. I do come across as rather a drip. I shall stick to tulips."
  :boris | :cruel => "I came in with no cue? How amateur. From now on, one note only."
  :boris | _      => "Told like that, it is I who am out of tune. I will learn a waltz."
  :cleo  | :cruel => "I just threw it? For nothing? Fine. Next week it stays on the plate."
  :cleo  | _      => "Well, that leaves a bad taste. I’ll bake something proper."
  :dev   | :cruel => "Huh. In my head there was a reason. I’ll switch off the turbo."
  :dev   | _      => "So I’m one of the bad guys? I think this thing has a reverse."
  :edie  | :cruel => "What an ugly picture of me, and so lifelike. I’ll drop the snout."
  :edie  | _      => "I’d never seen it from that angle. I’ll look for their good side."
  :fitz  | :cruel => "We struck first, Mabel. That’s not like us. Hissing only, from now on."
  :fitz  | _      => "Mabel is ashamed, and so am I. We’ll send some eggs."
}

table dismissal(who: Neighbor) -> Str {
  :agnes => "Good day to you."
  :boris => "I do not play solos!"
  :cleo  => "I won’t swallow that."
  :dev   => "Get off my lawn."
  :edie  => "I’ve been framed!"
  :fitz  => "Mabel will see you out."
}

table excuse(who: Neighbor) -> Str {
  :agnes => "I shan’t change a thing."
  :boris => "I merely answer the theme."
  :cleo  => "I only dish out what I’m served."
  :dev   => "So we agree that I’m fine."
  :edie  => "My work is a response."
  :fitz  => "No jury would convict us."
}

table small_talk(who: Neighbor) -> Str {
  :agnes => "Who started what, dear? Do come and see the tulips."
  :boris => "No more stories, my friend. I have a waltz to practice."
  :cleo  => "I’m out of all that. Take a slice for the road."
  :dev   => "I’m good now, thanks. Got any leaves?"
  :edie  => "That was my angry period. I’ve moved on."
  :fitz  => "We’ve retired from all that. Egg?"
}
