// A plain model of the game, written from README.md. It shares no code with the page.
// A neighbor is a number from 0 to 5, and a habit is its harm, from 0 to 2.

const victims = [[2, 3, 5, 0, 1, 4], [2, 5, 1, 0, 3, 4], [1, 3, 0, 5, 2, 4], [1, 2, 4, 0, 5, 3]]
const openings = [[1, 2, 1, 1, 1, 2], [1, 2, 1, 2, 2, 1], [2, 2, 2, 1, 1, 1], [2, 2, 2, 1, 2, 2]]
pub const pars = [3, 2, 3, 4]

pub data Tangle { victims: [Int; 6], harms: [Int; 6] }
pub data Story { first: Int = 0, accused: Int = 0, promised: List<Int> = [] }
pub data Game { harms: [Int; 6], story: Story = Story {}, past: List<Story> = [] }
pub data Panel { doer: Int, victim: Int, harm: Int, culprit: Int?, stamp: Text }

// Each quarrel keeps every state that it has been in, so Undo just drops the last. The fifth, if
// there is one, is homemade.
pub data Model {
  quarrel: Int = 0,
  first: Int = 0,
  victims: List<[Int; 6]> = victims.map(it => it),
  pars: List<Int> = pars.map(it => it),
  histories: List<List<Game>> = openings.map(harms => [Game { harms }]),
  bests: [Int?; 5] = [none; 5],
}

pub fn Model.add_homemade(edit self, tangle: Tangle, par: Int) {
  @victims.push(tangle.victims)
  @pars.push(par)
  @histories.push([Game { harms: tangle.harms }])
  @open(4)
}

// How many seats back a neighbor's target sits.
pub type Aim = Int where 1 <= it <= 5

pub fn aimed(aims: [Aim; 6], are_cruel: [Bool; 6]) -> Tangle {
  var tangle = Tangle { victims: [0; 6], harms: [1; 6] }
  for who in 0..6 {
    tangle.victims[who] = (who + 6 - aims[who]) % 6
    if are_cruel[who] { tangle.harms[who] = 2 }
  }

  tangle
}

pub fn Tangle.letters(self) -> Text {
  var letters = ""
  for who in 0..6 {
    letters.push("abcdefABCDEF"[@victims[who] + 6 * (@harms[who] - 1)])
  }

  letters
}

// Those who would promise, if they heard this version.
fn Tangle.willing(self, first: Int) -> List<Int> {
  var is_harmed = [false; 6], found = List<Int>()
  for step in first..first + 6 {
    doer = step % 6
    if @harms[doer] == 0 { continue }
    if not is_harmed[doer] { found.push(doer) }
    is_harmed[@victims[doer]] = true
  }

  if found.size > 1 { found } else { [] }
}

// Plays every possible week, until some game is kind or none can go on.
pub fn Tangle.par(self) -> Int? {
  var reached = Set.of([@harms]), weeks = 0
  while reached.size > 0 {
    if reached.has([0; 6]) { return weeks }
    var next = Set<[Int; 6]>()
    for harms in reached {
      for first in 0..6 {
        doors = Tangle { victims: @victims, harms }.willing(first)
        for choice in 1..2.pow(doors.size) {
          var softer = copy harms
          for bit, door in doors { softer[door] -= (choice >> bit) & 1 }
          next.add(softer)
        }
      }
    }

    reached = next
    weeks += 1
  }

  none
}

pub fn Model.game(self) -> Game {
  @histories[@quarrel].last() else panic("a history has a start")
}

pub fn Model.can_undo(self) -> Bool { @histories[@quarrel].size > 1 }

pub fn Model.quarrelers(self) -> Int { @game().harms.count(harm => harm > 0) }

pub fn Model.is_over(self) -> Bool {
  tangle = Tangle { victims: @victims[@quarrel], harms: @game().harms }
  [0, 1, 2, 3, 4, 5].all(first => tangle.willing(first).is_empty())
}

pub fn Model.holdouts(self) -> List<Int> {
  [0, 1, 2, 3, 4, 5].filter(who => @game().harms[who] > 0)
}

pub fn Model.panels(self) -> List<Panel> {
  harms = @game().harms
  var culprits: [Int?; 6] = [none; 6], found = List<Panel>()
  for step in @first..@first + 6 {
    doer = step % 6
    (victim, harm, culprit) = (@victims[@quarrel][doer], harms[doer], culprits[doer])
    stamp = match culprit {
      none => if harm == 0 { "Kindness" } else { "Attack" }
      some(other) => if harm < harms[other] { "Patience" } else { "Revenge" }
    }

    found.push(Panel { doer, victim, harm, culprit, stamp })
    if harm > (culprits[victim].map(other => harms[other]) else 0) { culprits[victim] = doer }
  }

  found
}

pub fn Model.attackers(self) -> List<Int> {
  @panels().filter(panel => panel.stamp == "Attack").map(panel => panel.doer).sorted()
}

pub fn Model.told(self) -> Int? {
  if @game().story.promised.is_empty() { none } else { @game().story.first }
}

pub fn Model.is_turned_away(self) -> Bool { @told() is some(told) and told != @first }

pub fn Model.turn(edit self, notches: Int) { @first = (@first + notches).floor_mod(6) }

pub fn Model.knock(edit self, door: Int) {
  var game = @game()
  if game.story.promised.has(door) or not @attackers().has(door) or @attackers().size < 2 { return }
  if @is_turned_away() { return }
  game.story.first = @first
  game.story.accused = @panels().filter(panel => panel.stamp == "Attack")[0].doer
  game.story.promised.push(door)
  @histories[@quarrel].push(game)
}

pub fn Model.end_week(edit self) {
  var game = @game()
  if game.story.promised.is_empty() { return }
  for door in game.story.promised { game.harms[door] -= 1 }
  @histories[@quarrel].push(Game { harms: game.harms, past: game.past + [game.story] })

  weeks = @game().past.size
  if @quarrelers() == 0 { @bests[@quarrel] = min(weeks, @bests[@quarrel] else weeks) }
}

pub fn Model.undo(edit self) {
  weeks = @game().past.size
  if @can_undo() { _ = @histories[@quarrel].pop() }
  if @game().past.size < weeks { @turn_back() }
}

pub fn Model.start_over(edit self) { @histories[@quarrel].truncate(1) }

pub fn Model.open(edit self, quarrel: Int) {
  @quarrel = quarrel
  @turn_back()
}

pub fn Model.reload(edit self) {
  @first = 0
  @turn_back()
}

pub fn Model.turn_back(edit self) { @first = @told() else @first }
