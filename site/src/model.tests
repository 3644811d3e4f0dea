// A plain model of the game, written from README.md. It shares no code with the page.
// A neighbor is a number from 0 to 5, and a habit is its harm, from 0 to 2.

const victims = [[2, 3, 5, 0, 1, 4], [2, 5, 1, 0, 3, 4], [1, 3, 0, 5, 2, 4], [1, 2, 4, 0, 5, 3]]
const openings = [[1, 2, 1, 1, 1, 2], [1, 2, 1, 2, 2, 1], [2, 2, 2, 1, 1, 1], [2, 2, 2, 1, 2, 2]]
pub const pars = [3, 2, 3, 4]

pub data Story { first: Int = 0, accused: Int = 0, promised: List<Int> = [] }
pub data Game { harms: [Int; 6], story: Story = Story {}, past: List<Story> = [] }
pub data Panel { doer: Int, victim: Int, harm: Int, culprit: Int?, stamp: Text }

// Each quarrel keeps every state that it has been in, so Undo just drops the last.
pub data Model {
  quarrel: Int = 0,
  first: Int = 0,
  histories: List<List<Game>> = openings.map(harms => [Game { harms }]),
  bests: [Int?; 4] = [none; 4],
}

pub fn Model.game(self) -> Game {
  @histories[@quarrel].last() else panic("a history has a start")
}

pub fn Model.can_undo(self) -> Bool { @histories[@quarrel].size > 1 }

pub fn Model.quarrelers(self) -> Int { @game().harms.count(harm => harm > 0) }

pub fn Model.panels(self) -> List<Panel> {
  harms = @game().harms
  var culprits: [Int?; 6] = [none; 6], found = List<Panel>()
  for step in @first..@first + 6 {
    doer = step % 6
    (victim, harm, culprit) = (victims[@quarrel][doer], harms[doer], culprits[doer])
    stamp = match culprit {
      none => if harm == 0 { "Kindness" } else { "Attack" }
      some(other) => if harm < harms[other] { "Patience" } else { "Revenge" }
    }

    found.push(Panel { doer, victim, harm, culprit, stamp })
    if harm > (culprits[victim].map(other => harms[other]) else 0) { culprits[victim] = doer }
  }

  found
}

pub fn Model.attackers(self) -> List<Int> {
  @panels().filter(panel => panel.stamp == "Attack").map(panel => panel.doer).sorted()
}

pub fn Model.turn(edit self, notches: Int) {
  @first = (@first + notches).floor_mod(6)
  @hold_wheel()
}

pub fn Model.knock(edit self, door: Int) {
  var game = @game()
  if game.story.promised.has(door) or not @attackers().has(door) or @attackers().size < 2 { return }
  game.story.first = @first
  game.story.accused = @panels().filter(panel => panel.stamp == "Attack")[0].doer
  game.story.promised.push(door)
  @histories[@quarrel].push(game)
}

pub fn Model.end_week(edit self) {
  var game = @game()
  if game.story.promised.is_empty() { return }
  for door in game.story.promised { game.harms[door] -= 1 }
  @histories[@quarrel].push(Game { harms: game.harms, past: game.past + [game.story] })

  weeks = @game().past.size
  if @quarrelers() == 0 { @bests[@quarrel] = min(weeks, @bests[@quarrel] else weeks) }
}

pub fn Model.undo(edit self) {
  if @can_undo() { _ = @histories[@quarrel].pop() }
  @hold_wheel()
}

pub fn Model.start_over(edit self) { @histories[@quarrel].truncate(1) }

pub fn Model.open(edit self, quarrel: Int) {
  @quarrel = quarrel
  @hold_wheel()
}

pub fn Model.reload(edit self) {
  @first = 0
  @hold_wheel()
}

// A story that has won a promise is the only one that week.
fn Model.hold_wheel(edit self) {
  story = @game().story
  if not story.promised.is_empty() { @first = story.first }
}
