# Who Started It

A puzzle in the form of a comic. Six neighbors have done the same six things to one another every week for years. You're their mediator, and all that you can choose is where the story begins.

1. **Turn the wheel,** by dragging it, tapping a face or pressing ← and →. The comic retells the same deeds as attacks, revenge or remarkable patience. It turns all week.
2. **Knock on doors** (A to F) to tell that version. Those who look unprovoked may promise to soften.
3. **Let the week pass** (W), and go on until the circle breaks or turns kind.

There are four quarrels, each with a fewest number of weeks to aim for. There's a hint and an Undo (U), and your progress stays in the browser. In the fifth tab, Your Own, you can tangle more of them, and "Copy link" sends any quarrel to a friend.

It's written in Stet, whose pages are experimental, and it has only been tried in Chromium. These commands need Node 22.15 or later, and some tests need Chromium.

    stet run --watch    # serves the page
    stet test           # checks the code and runs its tests
    stet prove          # proves the claims
    stet release        # writes the site to site/dist

## The limits of saving

- **A crash may lose the latest moves,** and a medal that they won. That was about five seconds' worth in Chromium, and can be a minute's.
- **There's one save for all the quarrels.** If two tabs save within a few milliseconds, one change is lost, even if they're in different quarrels. A tab whose save has failed says so, and if another tab then saves, the first one's progress is never saved.

## The rules

From SPEC.md:

- Every telling has the same six current deeds once each, in the same circular order.
- An act is retaliation only if its doer was harmed earlier in that telling.
- A neighbor softens only after hearing a version in which their own conduct looks unprovoked.
- Neighbors reject any version that leaves them with all the blame.

The spec leaves these open, and this is what the page decides:

- **What's softening?** Each neighbor has one habit, aimed at one other neighbor. A promise softens it by a step, from cruel to petty or from petty to kind, so a cruel habit takes two hearings.
- **What's patience?** Someone who was harmed and passes on less harm is patient. To pass on as much or more is revenge, though it lands on someone else.
- **What if someone was harmed several times?** They're judged against the worst of the harms that were told earlier, and the earliest on a tie. The panel and their excuse name that one.
- **What's all the blame?** A version blames everyone whom it shows attacking. A neighbor has all of it if they're the only one.
- **When does a deed change?** When the week passes. If it changed at the door, the last quarreler would always have all the blame, and the circle could never turn kind.
- **How many versions can be carried?** Any number can be tried, but once one wins a promise, it's the only one that can win any that week. That's the version that was told.
- **When does it end?** The circle turns kind when all six deeds are kind, and breaks when harm remains and no version would win a promise. Several may be left, and may still show revenge. The warning, the last page and its portrait show them all.
- **What if it takes longer than par?** Once the week's number is above par, the notebook says "Past the perfect 3 weeks. Can all six still be kind?", with that quarrel's number.
- **Who started it?** For each week, the last page names the first neighbor whom the version that was told showed attacking, wherever the wheel pointed when the week passed.
- **What does a held key do?** U, W or a door's key acts once, until it's let go. An arrow goes on turning the wheel.
- **Who gets the arrows?** The wheel does, after a click or a tap on a quarrel's tab too. Someone who reaches the tabs by the Tab key moves among them with the arrows.
- **What's a double click on the wheel?** One tap. A tap does nothing if it comes down within half a second and 20 pixels of where the last was lifted, even if that one did nothing too. A drag always works. While one finger holds the wheel, the others are ignored, and they don't take over when it lifts.
- **And on a door?** One knock. The browser decides what's a double click there.
- **When does starting over ask first?** "Start over" always does. "Try it again" does on a broken circle, and says that Undo can take the last week back. On a kind circle it doesn't, since the medal is won.
- **What about two tabs?** They share one game. If a tab hasn't yet heard of the other's save, a press that would change the game only brings it up to date.
- **What if the saved progress has been edited?** Moves that the rules refuse change nothing, and Undo skips them. A best result that no game can have earns no medal, and the next real one replaces it. Neither brings a message, and nor does a name that the page doesn't know, unless it's the open quarrel.
- **What if it's damaged?** All that can be read is kept, and each quarrel's medal and moves are read separately.
  - At an unreadable move, that game stands as it did just before. An unreadable medal is no medal. If the open quarrel is unreadable or unknown, the first one opens. If a part is there twice, the last that can be read counts.
  - Text that isn't a JSON object, such as one that's cut short, can't be read at all, and the page starts afresh.
  - The page says "Some of your saved progress couldn't be read." until that's dismissed, or a promise or a week is saved. Undo, starting over and opening a quarrel leave it up. Those, and dismissing it, save what was read, so it doesn't come back after a reload, and it goes from other tabs.
  - Before the old text is replaced, it's set aside under "progress.unread". If there's no room for that, a save that was partly read is replaced anyway, and one that couldn't be read at all is left, so that saving fails.

For the wheel, once the week has a promise:

- **Does it still turn?** Just as before one. The comic, its colors and the line of blame follow, with this week's deeds. Turning isn't a move, and isn't saved.
- **How is the version that was told shown?** The banner says "ON THE RECORD" at its beginning, and "IT ALL BEGAN…" anywhere else. There a tab on the rim, "MY STORY", marks that beginning, and the button "Back to my story" turns the wheel back to it.
- **What's said at a door while it's turned away?** A neighbor answers the version that's showing, and may feel justified or reject it. One who would have promised says instead that you told somebody another story, and promises nothing, since a week has one version. One who has promised stands by that, whatever is showing. If it blames them alone, they reject it like anyone else, and add "My promise stands." They stay in the doorway, and don't slam the door.
- **And in the notebook?** The promises stay. Its advice sends you back to your story for more, and a hint that has doors to call on names the beginning again.
- **When does it turn back by itself?** On a reload, on opening a quarrel, on an Undo that takes back a week, and when another tab saves. Any other Undo, passing the week, starting over and canceling the editor leave it where it is.

For homemade quarrels and links:

- **Which tangles can be played?** Each neighbor is petty or cruel to any other, and some version has to win a promise. Par is the fewest weeks in which it can be turned kind. A tangle that equals one of the four is that quarrel.
- **What does Your Own show?** The homemade quarrel that was last open, even with no move in it, or else the editor. The tab wears that quarrel's medal. The Long Grudge's last page leads there, and a homemade one's leads to the editor.
- **What does the editor begin with?** The opening of the quarrel that's open. Nothing is saved until Play, and Cancel or Escape goes back to that quarrel just as it was. The game's keys do nothing meanwhile.
- **What does it list?** The homemade quarrels that have a move or a medal, last opened first. One that's undone or started over, with no medal, leaves the list. Beside the editor, the list may run to the foot of the window before it scrolls.
- **What's a surprise?** A random tangle of the chosen par, other than the one in the editor.
- **What's in a link?** The page's address, and `?quarrel=` with the initials of Agnes's to Fitz's targets, capital for cruel. It's followed once, and then taken out of the address. If it can't be played, the page opens as it would without it, and says so until that's dismissed or the page is reloaded.
- **What about such a quarrel in a save?** It's an unknown one. If a damaged save has lost the order in which the homemade ones were opened, they're still listed.
- **What if the browser won't copy a link?** A message shows it, to select. That goes for good when it's dismissed, or when another quarrel or the editor opens, until "Copy link" is refused again.
- **Where do messages go?** In the page, which makes room for them, so they cover no words. Each has one button. That goes for a failed save too, which is told again only after a save has worked.
- **Where's the comic on a narrow screen?** Straight after the wheel, the doors and the notebook. The wheel's two buttons stay in sight beside it.

For the layout:

- **What's in sight without scrolling?** At 390 by 844, 1024 by 700 and 1366 by 768, the wheel, the doors, the reply and the notebook's four buttons, whatever the quarrel, week, medals, advice or hint. The page may scroll while a message is up.
- **What does turning move?** At 1024 by 700 and 1366 by 768, no door and no button. Room is kept for the longest caption, blame, reply and advice, so none is cut short.
- **What if a button is narrow?** Its words still fit, at any width from 320 to 1920. The main button's take two lines, and a door's get smaller.

## What's proved

A proof says that an answer is right. It doesn't rule out a panic or a hang, except where that's stated.

These hold for every circle and every beginning.

- **The telling.** Its six scenes are the current deeds, once each and in order, from the chosen beginning.
- **How a deed reads.** If its doer was harmed in an earlier scene, it's patience when it's milder than the worst such harm, and revenge when it isn't. Its scene names that harm, or the earliest on a tie. Otherwise it's an attack, or a kindness if it's kind. In the four quarrels, each neighbor is the target of just one other, so nobody is harmed twice.
- **The blame.** A version blames exactly those whom it shows attacking, and always somebody until the circle is kind. The one who started it is among them, and nobody does harm earlier.
- **The doors.** A neighbor is willing to soften exactly when they look unprovoked and somebody else does too. If they alone look unprovoked, they reject the version. The rest are already kind, or else were provoked and feel justified.
- **Promises.** A willing neighbor promises, unless another version has already won a promise that week. One who has promised still rejects any version that blames them alone, and answers every other by standing by the promise. No knock takes back a promise, and a rejected version changes nothing. Every promise that's spoken is recorded, and no other. Wording a reply never panics, but the words are only tested.
- **A week.** All of its promises come from one version, and nobody promises twice. When it passes, those who promised soften by exactly one step, and no other deed changes.
- **The past.** A week passes only if it won a promise, and is then recorded just as it was. Each week begins with the circle that the last one left.
- **The endings.** One is declared exactly when no version would soften anybody, which in the four quarrels is when at most one neighbor does harm. A broken circle names all who still do, and every version blames just one of them. If only one is left, no version shows revenge. If it's the kind ending, every version shows six kindnesses.
- **There's always a way.** At the start of a week, a circle that hasn't ended can still be turned kind. A promise may close that way, until it's undone.
- **The hints' search.** The week that it suggests can be played, and leads to a kind circle in the number of weeks that it gives. No way is quicker, even one that begins with a kindness. It always ends, and gives up only if there's no way.
- **Following a hint.** Do what a hint says, from wherever the wheel points, and let the week pass. Either the circle turns kind in the week that the hint gave, or the next hint gives that same week. The hint's words are only tested, and so is the hint that says to undo a knock.

These hold for every quarrel, homemade or not, whatever moves and results have been saved.

- **What opens.** All six begin by harming somebody else, and some version wins a promise. A tangle that's accepted opens just as it was made, and no homemade one equals one of the four. That every playable tangle is accepted is only tested.
- **Spelling.** A tangle's six letters read back as that tangle, and no other text does. Which letter stands for whom, and getting them into and out of an address, are only tested.
- **Surprises.** One has the par that was asked for, and differs from the tangle that it's to replace. That's checked on every draw, and it's drawn again until it passes. That this ends quickly was only measured.
- **Par.** Some game turns a quarrel kind in exactly its par, and none in fewer weeks. For the four, that proof doesn't rely on the hints' search.
- **Saved moves.** A game is always one that the rules allow from its quarrel's opening, and each promise in it comes from a saved knock at that door with that version. A new move does what the rules say, and is saved only if it changed the game.
- **Undo and starting over.** Undo goes back by exactly one move, and starting over goes back to the opening. Neither changes a medal or another quarrel, and a move doesn't change another quarrel. Opening one changes no game or medal.
- **Medals.** The move that turns a circle kind records its weeks, unless the medal is already better, and no other move changes a medal. None shows fewer weeks than par, or more than 11. A saved result that's possible is believed.

These are about the page.

- **Asking first.** A quarrel is started over only after a yes to a question, or after the page has judged that it's won. That it judges rightly, asks the right question and clears the right quarrel is only tested.
- **Turning.** The code that turns the wheel never writes to the save, which holds every game and medal. That a drag, a tap, an arrow or a button runs nothing else is only tested.
- **Sound saves.** A save that can be read whole is used as it was read. Reading a damaged one is only tested.

### Where the proofs stop

- They end at the values that the rules give the page. They say nothing of what's drawn, or, apart from starting over, of which control calls which rule.
- They don't say that progress reaches the browser's storage, or comes back as it was written. So a move or a medal can still be lost, as "The limits of saving" says.
- They're about the Stet source, and not the JavaScript that it's built into, which has one known fault (see the end of this page). The page tests run that JavaScript.

## What's only tested

- All that's drawn and written, and that the wheel, the doors and the keys give the rules the right beginning and door. Generated sessions in the four quarrels and a generated homemade one, with turns and knocks after a promise, Undo, reloads, starting over and changes of quarrel, are compared with a plain model. That covers whom the captions, the blame, the replies, the advice and the last page name, and the stamps, banner, mark, habits, week, challenge, score and medals. Fourteen whole games also compare the faces in the pictures.
- When the wheel turns back by itself, and when it stays.
- That under "ON THE RECORD" the comic shows the version on which the week's promises were made, and that the last page is only open on an ending. Each is a `tested claim`, which is checked after each event in the page tests.
- The editor: what it shows, that its keys and Cancel change nothing, and which quarrels it lists, in what order.
- Copying a link, following it once, and the message for one that's refused. Also when the message for a link that couldn't be copied comes and goes, on generated detours.
- That a week is in sight at 390 by 844, 1024 by 700 and 1366 by 768, through whole games in the four quarrels and a few homemade ones. Also that turning moves no button at the larger two sizes, in the four quarrels' first week and through whole homemade games. That was measured with the Liberation fonts, and a device with wider ones may need more room.
- That messages cover nothing, that every button fits 1024 by 700, that "Back to my story" moves no other, and that the editor's list uses the window's height.
- That no button's words are wider than it is, on each screen, with a finger and with a mouse, at every 20 pixels of width from 320 to 1440, and at 1680 and 1920.
- The hints' words, by following them to the end of each quarrel, with the wheel turned before each is read.
- Saving and loading, a browser that can't save, and two tabs at once, including that a press changes only the game that's on the screen.
- That a damaged save reads as a sound one with the rest would, for generated damage to any of its parts, and that no next steps lose more. Also when its message comes and goes.
- That a held letter acts once, which taps and fingers the wheel ignores, that a double click knocks once, and who gets the arrows.
- That a medal can be read without a mouse, that W and U work just when their buttons do, that a tap turns the wheel only on a face, and that dialogs open at their headings.

Some things are checked as the page runs: a tangle as it comes from the editor, a link or a save, each saved move and medal, and each surprise. No other rule of the game rests on such a check. Some sums and indexes keep the compiler's guards, and the wheel panics on an angle that isn't finite.

## The code

It's in site/src, where tests and styles sit beside the file that they're for.

| Part | Files |
|-|-|
| Rules | neighbors, circle, telling, verdict, mediation |
| Quarrels, saving and hints | tangle, quarrels, par, surprise, casefile, salvage, planner, hint |
| Words | captions, replies |
| State and keys | game, commands, starting_over, links |
| Views | app, shelf, wheel, blame, comic, street, notebook, epilogue, editor, collection, help, notices, icon_button |
| Drawings | faces, picture, props, house, wheel_face, dial |
| Generated sessions (.tests) | sessions, model, readback |
| Other tests with no code beside them | saving, turning, layout, and the shared steps in playing |

The lemmas for the search and the hints are in site/src/proofs. The longest proofs are saved in proofs/found, and after a change to a quarrel or a rule, `stet prove --thorough` finds them again.

The page uses Stet's look, icons, dialogs, tabs, tooltips and shortcuts. It leaves out extra/undo, because a saved game is already a list of moves, and dropping the last one works after a reload too. Messages aren't toasts, which float over the page's words. The editor's list isn't an extra/data_table, since it's a column of picture buttons in one fixed order. Replies aren't toasts, because each belongs over the door that it came from, and should stay until it's been read.

Match an optional variant with `is some(:kind)`, and not with `==`. Stet 56's build for the browser gets `ending() == some(:kind)` wrong.
