# Who Started It

A puzzle in the form of a comic. Six neighbors have done the same six things to one another every week for years. You're their mediator, and all that you can choose is where the story begins.

1. **Turn the wheel,** by dragging it, tapping a face or pressing ← and →. The comic retells the same deeds as attacks, revenge or remarkable patience.
2. **Knock on doors** (A to F) to tell that version. Those who look unprovoked may promise to soften.
3. **Let the week pass** (W), and go on until the circle breaks or turns kind.

There are four quarrels, each with a fewest number of weeks to aim for. There's a hint and an Undo (U), and your progress stays in the browser.

It's written in Stet, whose pages are experimental, and it has only been tried in Chromium. These commands need Node 22.15 or later, and some tests need Chromium.

    stet run --watch    # serves the page
    stet test           # checks the code and runs its tests
    stet prove          # proves the claims
    stet release        # writes the site to site/dist

## The rules

From SPEC.md:

- Every telling has the same six current deeds once each, in the same circular order.
- An act is retaliation only if its doer was harmed earlier in that telling.
- A neighbor softens only after hearing a version in which their own conduct looks unprovoked.
- Neighbors reject any version that leaves them with all the blame.

The spec leaves these open, and this is what the page decides:

- **What's softening?** Each neighbor has one habit, aimed at one other neighbor. A promise softens it by a step, from cruel to petty or from petty to kind, so a cruel habit takes two hearings.
- **What's patience?** Someone who was harmed and passes on less harm is patient. To pass on as much or more is revenge, though it lands on someone else.
- **What's all the blame?** A version blames everyone whom it shows attacking. A neighbor has all of it if they're the only one.
- **When does a deed change?** When the week passes. If it changed at the door, the last quarreler would always have all the blame, and the circle could never turn kind.
- **How many versions can be carried?** Any number can be tried, but once one wins a promise, it's the only one for that week.
- **When does it end?** The circle turns kind when all six deeds are kind, and breaks when just one neighbor still does harm.

## What's proved

These hold for every circle and every beginning, in calls that return.

- A telling's six scenes are the current deeds, once each and in order, from the chosen beginning.
- A deed reads as revenge or patience only if its doer was harmed in an earlier scene, and never as an attack if they were. A kind deed never reads as an attack or as revenge.
- A neighbor agrees to soften exactly when they look unprovoked and somebody else does too. If they alone look unprovoked, they reject the version.
- All of a week's promises come from one version, and a second knock wins nothing more. When the week passes, those who promised soften by exactly one step, and no other deed changes.
- When an ending is declared, no version shows revenge or would soften anybody. If it's the kind one, every version shows six kindnesses.

## What's only tested

- All that's drawn and written, and that the wheel, the doors and the keys give the rules the right beginning and door. Generated sessions on the page are compared with a plain model.
- Whether a provoked deed is revenge or patience, and that an ending is declared as soon as it's due.
- Saving, Undo, medals and two tabs at once.
- The hints, and each quarrel's fewest weeks, which is checked against the search that gives the hints.
- That you're never stuck: in each quarrel, every one of the 729 circles that hasn't broken can still be turned kind.

## The code

It's in site/src, where tests and styles sit beside the file that they're for.

| Part | Files |
|-|-|
| Rules | neighbors, circle, telling, verdict, mediation |
| Quarrels, saving and hints | quarrels, casefile, planner, hint |
| Words | captions, replies |
| State and keys | game, commands |
| Views | app, shelf, wheel, blame, comic, street, notebook, epilogue, help, icon_button |
| Drawings | faces, picture, props, house, wheel_face, dial |

The page uses Stet's look, icons, dialogs, tabs, tooltips and shortcuts. It leaves out extra/undo, because a saved game is already a list of moves, and dropping the last one works after a reload too. It leaves out toasts, because a reply belongs over the door that it came from, and should stay until it's been read.

Match an optional variant with `is some(:kind)`, and not with `==`. Stet 56's build for the browser got `ending() == some(:kind)` wrong.
