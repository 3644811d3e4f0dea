# Who Started It

This page is a puzzle in the form of a comic. Six neighbors have done the same six things to one another every week for years. You're their mediator, and all that you can choose is where the story begins. That decides whether each deed looks like an attack, revenge or remarkable patience. You carry your version from door to door, until the circle breaks or turns kind.

There are four quarrels, and each has a *par*, which is the fewest weeks that can turn it kind. You can also tangle your own, and send any quarrel to a friend. Your progress stays in the browser.

## Running it

The page is written in Stet. These commands need Node 22.15 or later, and some tests need Chromium.

    stet run --watch    # serves the page at the address that it prints
    stet test           # checks the code and runs its tests, which takes about ten minutes
    stet prove          # proves the claims
    stet release        # writes the site to site/dist

### A first game

The arrows ← and → turn the wheel, A to F knock on the six doors, W lets the week pass, and U undoes a move. You can also drag the wheel, tap a face or a door, and ask for a hint. A fresh page opens in The Usual Week, and says "This version blames Agnes, Boris and Edie."

1. Press **A**. Agnes says "Oh dear. I do come across as rather a drip. I shall stick to tulips."
2. Press **B** and **E**. The notebook says "Agnes, Boris and Edie will soften."
3. Press **W**. It's week 2, and the page says "This version blames Boris and Cleo."
4. Press **→** three times. The comic now says "It all began on Thursday, when Dev blew three leaves at Agnes."
5. Press **D**, **F** and **B**. The notebook says "Dev, Fitz and Boris will soften."
6. Press **W**. It's week 3, and the page says "This version blames Cleo and Fitz."
7. Press **F** and **C**. The notebook says "That’s everyone!"
8. Press **W**. The last page says "The circle turns kind" and "It took you 3 weeks. Nobody could have done it faster." The quarrel's tab now has a star.

## What's proved

These hold for every circle and every beginning.

- A telling's six scenes are the current deeds, once each and in order, from the chosen beginning.
- Each scene is an attack, revenge, patience or a kindness just as the rules below say, and names the harm that it's judged against. In the four quarrels, nobody is harmed twice.
- A version blames exactly those whom it shows attacking, and always somebody until the circle is kind. The one who started it is among them, and nobody does harm earlier.
- A neighbor is willing to soften exactly when they look unprovoked and somebody else does too. They reject exactly the versions that blame them alone, even after a promise. The rest are already kind, or feel justified.
- A willing neighbor promises, unless another version has won a promise that week. One who has promised stands by it. No knock takes back a promise, a rejected version changes nothing, and a promise is recorded exactly when it's the answer. Wording a reply never panics.
- A week's promises all come from one version, and nobody promises twice. It passes only if it has a promise, and is recorded just as it was. Those who promised soften by exactly one step, no other deed changes, and the next week begins with that circle.
- An ending is declared exactly when no version would soften anybody, which in the four quarrels is when at most one neighbor does harm. A broken circle names all who still do, and every version blames just one of them. If only one is left, no version shows revenge. A kind circle shows six kindnesses.
- At the start of a week, a circle that hasn't ended can still be turned kind. A promise may close that way, until it's undone.
- The hints' search always ends, finds a quickest way to a kind circle, and gives up only if there's none. If you take a hint's steps, from wherever the wheel points, the circle turns kind in the week that it gave, or the next hint gives that same week.

These hold for every quarrel, homemade or not, whatever has been saved.

- All six begin by harming somebody else, and some version wins a promise. A tangle that's accepted opens just as it was made, and no homemade one equals one of the four.
- A tangle's six letters read back as that tangle, and no other text does.
- Some game turns a quarrel kind in exactly its par, and none in fewer weeks. For the four, that proof doesn't rely on the hints' search.
- A game is always one that the rules allow from its quarrel's opening, and each promise comes from a saved knock at that door with that version. A new move does what the rules say, and is saved only if it changed the game.
- Undo goes back by exactly one move, and starting over goes back to the opening. Neither changes a medal or another quarrel. A move doesn't change another quarrel either, and opening one changes no game or medal.
- The move that turns a circle kind records its weeks, unless the medal is already better, and no other move changes a medal. None shows fewer weeks than par, or more than 11. A saved result that's possible is believed.

These three are about the page.

- A quarrel is started over only after a yes to a question, or after the page has judged that it's won.
- The code that turns the wheel never writes to the save.
- A save that can be read whole is used as it was read.

The proofs end at the values that the rules give the page, and don't rule out a panic or a hang unless they say so. They're about the Stet source, and not the JavaScript that it's built into, which the page tests run.

Some things are checked each time, as the page runs: a tangle from the editor, a link or a save, each saved move and medal, and each surprise, which is drawn again until it fits. That this ends quickly was only measured. Some sums and indexes keep the compiler's guards, and the wheel panics on an angle that isn't finite.

## What's only tested

- All that's drawn and written is only tested, and so is which control calls which rule. Generated sessions, with turns, knocks, Undo, reloads and changes of quarrel, are compared with a plain model. The hints' words are tested by following them, and so is the game above.
- The keys, taps and drags are tested, as is when the wheel turns back, and that turning it runs nothing else. So is that starting over judges a win rightly, asks the right question and clears the right quarrel.
- Two `tested claim`s are checked after each event in the page tests. Under "ON THE RECORD" the comic shows the version that was told, and the last page is only open on an ending.
- Saving and loading are tested, with a browser that can't save, two tabs at once and generated damage. Nothing proves that progress reaches the browser's storage, or comes back as it was written.
- The editor, links and messages are tested, including that every playable tangle is accepted, and which letter stands for whom.
- The layout is measured in Chromium, through whole games in the four quarrels and a few homemade ones. Buttons' words are tried at every 20 pixels of width from 320 to 1440, and at 1680 and 1920.

## The rules

### What must always hold

These come from SPEC.md. The rest are what the page decides where the spec is silent.

- Every telling has the same six current deeds once each, in the same circular order.
- An act is retaliation only if its doer was harmed earlier in that telling.
- A neighbor softens only after hearing a version in which their own conduct looks unprovoked.
- Neighbors reject any version that leaves them with all the blame.

### Deeds and blame

- Each neighbor has one habit, which is cruel, petty or kind, and is aimed at one other neighbor.
- Someone who hasn't been harmed yet is shown attacking, unless their deed is kind. Someone who has is patient if they pass on less harm, and takes revenge if they pass on as much or more, whomever it lands on.
- Someone who was harmed several times is judged against the worst of those harms, and the earliest on a tie. The panel and their excuse name that one.
- A version blames everyone whom it shows attacking. A neighbor has all the blame if they're the only one.

### Doors and weeks

- A neighbor answers the version that's showing. Any number can be tried, but the first to win a promise is *the version that was told*, and no other wins any that week. Someone who would have promised says instead that you told somebody another story.
- A promise softens a habit by one step, when the week passes. If it did so at the door, the last quarreler would always have all the blame.
- One who has promised stands by it, whatever is showing. If a version blames them alone, they reject it and add "My promise stands." They stay in the doorway, and don't slam the door.
- Once the week's number is above par, the notebook says "Past the perfect 3 weeks. Can all six still be kind?", with that quarrel's number.

### The wheel

- It turns all week, and the comic and the blame follow, with this week's deeds. Turning isn't a move, and isn't saved.
- The banner says "ON THE RECORD" at the beginning of the version that was told, and otherwise "IT ALL BEGAN…". While the wheel is turned away, "MY STORY" marks that beginning on the rim, and "Back to my story" returns to it. The notebook sends you back there for more promises, and a hint that has doors to call on names it again.
- It turns back by itself only on a reload, on opening a quarrel, on an Undo that takes back a week, and when another tab saves.

### Endings

- The circle turns kind when all six deeds are kind, which wins a medal: a star at par, and otherwise a heart.
- It breaks when harm remains and no version would win a promise. Several may be left, and may still show revenge. The warning, the last page and its portrait show them all.
- For each week, the last page names the first attacker in the version that was told, wherever the wheel pointed when the week passed.
- "Start over" always asks first. "Try it again" asks only on a broken circle, and says that Undo can take the last week back.

### Keys, taps and drags

- A held U, W or door's key acts once, and a held arrow goes on turning the wheel. W and U work just when their buttons do.
- The arrows turn the wheel, after a click or a tap on a quarrel's tab too. Someone who reaches the tabs by the Tab key moves among them instead.
- A tap turns the wheel only on a face. It does nothing if it comes down within half a second and 20 pixels of where the last was lifted, even if that one did nothing too. A drag always works.
- While one finger holds the wheel, the others are ignored, and they don't take over when it lifts.
- A double click on a door, as the browser judges it, is one knock.
- A medal can be read without a mouse, and a dialog opens at its heading.

### Homemade quarrels and links

- A tangle can be played if each neighbor is petty or cruel to another, and some version wins a promise. One that equals one of the four is that quarrel.
- The tab Your Own shows the homemade quarrel that was last open, even with no move in it, and wears its medal. If there's none, it shows the editor. The Long Grudge's last page leads to that tab, and a homemade quarrel's leads to the editor.
- The editor begins with the open quarrel's opening, and the game's keys do nothing there. Nothing is saved until Play, and Cancel or Escape goes back to the game just as it was.
- A surprise is a random tangle of the chosen par, other than the one in the editor.
- The editor lists the homemade quarrels that have a move or a medal, last opened first. One that's undone or started over, with no medal, leaves the list.
- A link is the page's address, and `?quarrel=` with the initials of Agnes's to Fitz's targets, capital for cruel. It's followed once, and then taken out of the address. If it can't be played, the page opens as it would without it.

### Saving

- There's one save for all the quarrels, and all tabs share it. If a tab hasn't yet heard of another's save, a press that would change the game only brings it up to date.
- In a save that's been edited, moves that the rules refuse change nothing, and Undo skips them. A result that no game can have earns no medal, and the next real one replaces it. Neither counts as damage, and nor does an unknown name, unless it's the open quarrel's. A homemade quarrel that can't be played is an unknown one.
- A damaged save keeps all that can be read, and each quarrel's medal and moves are read separately. At an unreadable move, that game stands as it did just before. An unreadable medal is no medal. If the open quarrel is unreadable or unknown, the first one opens. If a part is there twice, the last that can be read counts. Homemade quarrels are still listed if their order is lost.
- Text that isn't a JSON object can't be read at all, and the page starts afresh.
- Damaged text is set aside under "progress.unread" before it's replaced. If there's no room for that, a save that was partly read is replaced anyway, and one that couldn't be read at all is left, so that saving fails.

### Messages

The page makes room for messages, so they cover nothing. Each has one button, which dismisses it.

- A damaged save brings "Some of your saved progress couldn't be read.", until a promise or a week is saved. Undo, starting over and opening a quarrel leave it up. Those, and dismissing it, save what was read, so it doesn't come back after a reload, and it goes from other tabs.
- A failed save brings a message, which comes again only after a save has worked.
- A link that can't be played brings a message, which stays until it's dismissed or the page is reloaded.
- A link that the browser won't copy is shown, to select. It also goes when another quarrel or the editor opens, and comes back only if copying is refused again.

### Layout

- At 390 by 844, 1024 by 700 and 1366 by 768, the wheel, the doors, the reply and the notebook's four buttons are in sight without scrolling, whatever the quarrel, week, medals, advice or hint. The page may scroll while a message is up, but every button fits 1024 by 700.
- At the larger two sizes, turning moves no door and no button. Room is kept for the longest caption, blame, reply and advice, so none is cut short. "Back to my story" moves no other button, on the phone either.
- Every button's words fit it, at any width from 320 to 1920. The main button's take two lines if they must, and a door's get smaller.
- On a narrow screen, the comic comes straight after the wheel, the doors and the notebook, and the wheel's two buttons stay in sight beside it.
- Beside the editor, its list runs to the foot of the window before it scrolls.

## Known limits

- A crash may lose the latest moves, and a medal that they won, without a word. That's been some seconds' worth in Chromium, and can be a minute's.
- If two tabs save within a few milliseconds, one change is lost, even if they're in different quarrels.
- If a tab's save has failed and another tab then saves, the first never saves again. It goes on taking moves, and its message doesn't say that this is for good.
- A save that's cut short, even by its last `}`, loses every game and medal. The page offers no way to get back the text that it sets aside.
- A friend's quarrel is forgotten if another homemade one is opened before it has a move, and then only its link brings it back.
- Escape throws away the editor's tangle, with no question.
- A slow double tap can land on whatever the first tap put under the finger. It may choose "Try it again" before the last page is read, or knock on a door in the next game. The medal is kept, and Undo takes the knock back.
- When five pick on one, as in `?quarrel=baaaaa`, the last arrow on the wheel points at the line beside its target. Its panel is right.
- With five medals, the header takes two rows at 1280 by 800 with a touch screen, so the page scrolls. At a width of 380 with a scroll bar, the edge of a tab is cut off.
- Stet's pages are experimental, and this one has only been tried in Chromium, with the Liberation fonts. Wider fonts may need more room.

## The code

The code is in site/src, where a file's tests and styles sit beside it, under the same name.

| Part | Files |
|-|-|
| Rules | neighbors, circle, telling, verdict, mediation |
| Quarrels and hints | tangle, quarrels, par, surprise, planner, hint, and their lemmas in proofs/ |
| What a save holds, and reading one | casefile, salvage |
| Words | captions, replies |
| State | game (its steps), saving (the browser's storage), turning (where the wheel points), screen (what's open) |
| Other controls | commands, starting_over, links |
| Views | app, shelf, medal, wheel, blame, comic, street, notebook, epilogue, editor, collection, help, notices, icon_button |
| Drawings | faces, picture, props, house, wheel_face, dial |
| Tests against a plain model | sessions, model, readback |
| Tests of the whole page's layout | layout/ |
| What the tests share | playing (steps), keys (named games) |

Start with game.stet, which says what each step does. site/style.css lists the layouts. The plain model and the spec functions repeat the code on purpose, so don't merge them with it. The longest proofs are saved in the top folder's proofs/found, and after a change to a quarrel or a rule, `stet prove --thorough` finds them again.

The page uses Stet's look, icons, dialogs, tabs, tooltips and shortcuts. It leaves out extra/undo, because a saved game is already a list of moves, and dropping the last one works after a reload too. It leaves out toasts, because a message mustn't cover the page's words, and a reply belongs over its door until it's been read. The editor's list isn't an extra/data_table, since it's a column of picture buttons in one fixed order.

Match an optional variant with `is some(:kind)`, and not with `==`. Stet 56's build for the browser gets `ending() == some(:kind)` wrong.
