// Reads a save, and keeps all that can be read of one that's damaged.
import json { Json, Node }
import ./casefile { Casefile, Move, Progress }
import ./quarrels { Quarrel }

pub fn is_damaged(text: Str) -> Bool { json.try_decode<Progress>(text) is none }

// Returns none if the text can't be read at all.
pub fn read_save(text: Str) -> Progress? {
  // A save that can be read whole opens just as it was written.
  claim if json.try_decode<Progress>(text) is some(whole) { result == whole }

  json.try_decode<Progress>(text) else return salvage(text)
}

// A name that's repeated, or a value that's nested too deeply, mustn't spoil the parts beside it.
const forgiving = json.Options { allow_duplicates: true, keep_deeper_raw: true }

fn salvage(text: Str) -> Progress? {
  save = json.parse_with(text, forgiving) catch _ { return none }
  var quarrel = Quarrel.usual_week, casefiles = Map<Text, Casefile>(), recent = List<Text>()
  for part in try save.root().as_object() {
    if part.name == "quarrel" and readable<Quarrel>(part.value) is some(open) { quarrel = open }
    if part.name == "casefiles" {
      for entry in members(part.value) {
        salvage_casefile(edit casefiles.get_or_insert(entry.name, Casefile {}), entry.value)
      }
    }

    if part.name == "recent" and part.value.as_list() is some(keys) { recent = readable_keys(keys) }
  }

  Progress.restored(quarrel, casefiles, recent)
}

fn salvage_casefile(edit casefile: Casefile, saved: Node) {
  for part in members(saved) {
    if part.name == "moves" and part.value.as_list() is some(moves) {
      casefile.moves = readable_moves(moves)
    }

    if part.name == "best_weeks" and readable<Int>(part.value) is some(weeks) {
      casefile.best_weeks = weeks
    }
  }
}

// The moves after an unreadable one were made in a game that can't be known, so they go too.
fn readable_moves(saved: json.Items) -> List<Move> {
  var moves = List<Move>()
  for move in saved { moves.push(readable<Move>(move) else break) }

  moves
}

fn readable_keys(saved: json.Items) -> List<Text> {
  var keys = List<Text>()
  for key in saved { keys.push(readable<Text>(key) else continue) }

  keys
}

fn members(saved: Node) -> json.Members { saved.as_object() else json.no_members }

fn readable<T: Json + Owned>(saved: Node) -> T? { json.try_decode<T>(saved.json()) }
