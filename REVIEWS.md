# Reviews

## 2027-01-09, at 50ed405

I found one bug, in the layout on a phone, and none in the rules, the hints or saving. Letters and arrows below are keys.

**What I tried,** on the built site in Chromium:

- About 17,000 random turns, knocks, weeks, Undos and hints, in the four quarrels and in homemade ones, at 390 by 844, 1024 by 700 and 1366 by 768. The stamps, blame, replies, banner, mark, par, medals, hints' weeks and last page all agreed with a model that I wrote separately. So did the par of 100 surprises.
- The ticket's cases. Drags and taps by mouse and by finger, keys during a drag, and double clicks. No way of turning wrote to storage.
- Two tabs, Back after another tab has played, storage that's blocked or full, damaged saves, odd links, a refused clipboard, and a list of 300 quarrels.

### Bugs

1. **On a 390 by 844 phone, "Let the week pass" drops off the screen once there's a medal or the game is past par.**
   - *Input:* With a touch screen, on a fresh page, press A B E → → → W D F B W F C W to win The Usual Week. Choose "Try it again", and reload. Press A → W B W B W → C →, which reaches week 4 with a promise and the wheel turned away.
   - *Right answer:* "Let the week pass" is in sight without scrolling. README.md says that a week fits this phone, and the ticket's case 7 has that button in sight with "Back to my story".
   - *What it did:* The button runs from 832 to 876 pixels down, so only a blank strip of it shows, and the same goes for Hint, Undo and Start over. With just the medal it's cut off by 14 pixels, from week 1, and in a first game that's past par by 10. Scrolling reaches it.

### For the owner to decide

README.md admits the first two, and each loses progress.

- **A tab whose save has failed may never save again.** Open two tabs, make the first one's storage fail, and win a star there. Let storage work again, and knock in the second tab. The first goes on showing its star and taking moves, but saves none of them, even with room to spare. Its message doesn't say that this is now for good.
- **A crash, or two saves at once, loses moves without a word.** I won a star and killed the browser at once. It reopened with only the first knock, made 12 seconds earlier, and no star. Knocks in two tabs in the same millisecond lost one of the two, 15 times out of 15, though a person could hardly do that.
- **A knock isn't always answered for the version that's showing,** as the ticket asks. README.md decides both of these cases.
  - Press A → C. Cleo looks unprovoked and shares the blame, but promises nothing, since a week has one version.
  - Press A B E → → → W D F B W C → → → C. The page says "This version blames Cleo alone", and Cleo says "You have my word already." SPEC.md has neighbors reject any such version.
- **A slow second tap can clear a won game before its last page is read.** At 820 by 1180, after a ten-week win of The Long Grudge, "Try it again" opens just where "Let the week pass" was. A second tap about half a second after the first started over, with no question. Quicker ones were ignored, and starting over keeps the medal.
- **At 1366 by 768, turning the wheel can move the doors.** Open Bad Blood and press →. They drop 33 pixels, a scroll bar appears, and ← doesn't bring them back. It happens with no promise too, so it isn't the doing of "Back to my story".

## 2027-01-09, a second review, at 219f000

I looked where the first review didn't, and found two small bugs: one in a tablet's layout, and one in the keys. Neither loses progress, and I found none in the rules, the hints or saving. The code hasn't changed since the first review, so what it lists is still open.

**What I tried,** on the built site in Chromium:

- 134 games in random homemade quarrels, mixing stray knocks with hints, 42 of which said to undo a knock. All turned kind. In about 6,000 captions, the day, doer, target and grievance agreed with a model that I wrote separately.
- The game, the editor and How to play in 17 windows from 320 by 568 to 1920 by 1080, some with a touch screen. Dark mode and forced colors.
- Keys and Escape in dialogs and an open menu, Enter held on buttons, the tabs and a list of 40 quarrels by keyboard, double presses on buttons that change the screen, and drags that end off the wheel or under the last page.
- Pasting a copied link, on plain HTTP too, and playing on after a refused copy. Back and Forward. Another tab that follows a link, clears storage, or plays while this one is editing or asking. Saves with odd names and huge numbers. 600 surprises, of which the slowest took 0.15 seconds.

### Bugs

1. **On a tablet that's held sideways, the words "Let the week pass" don't fit their button.**
   - *Input:* With a touch screen, at 1024 by 700 or 1024 by 768, press A on a fresh page.
   - *Right answer:* The button can be read whole. README.md says that every button fits 1024 by 700.
   - *What it did:* It reads "et the week pas". The words are 137 pixels wide and the button is 109, so the first letter runs into the notebook's border, and Hint covers the last. "Read the last page" spills out too. The words are wider than the button at widths from 1020 to 1112, and at 320. With a mouse they fit.
   - *Also:* At 1024 by 700 with a touch screen, the input of the first review's bug puts the notebook's buttons 9 pixels past the foot of the window.
2. **After a link couldn't be copied, going back to that quarrel leaves the game's keys dead.**
   - *Input:* Deny the page the clipboard. On a fresh page, choose "Copy link", and leave its message up. Click the tab of Bad Blood, where the message goes, and then the tab of The Usual Week. Press → and A.
   - *Right answer:* The story begins on Tuesday, and Agnes answers. README.md gives the arrows to the wheel "after a click or a tap on a quarrel's tab too".
   - *What it did:* The old message came back, with the focus in its field, and neither key did anything. Nor do W, U and Escape. The same happens after "New quarrel" and Cancel. OK, or a click elsewhere, brings the keys back.

### For the owner to decide

README.md admits or decides the first three.

- **A friend's quarrel is forgotten if another link is opened before a move is made in it.** Open `?quarrel=cCdaaa`, turn the wheel, and open `?quarrel=baaaaa` in a second tab. The first tab changes to `baaaaa` too, and `cCdaaa` is no longer in its address, the editor's list or the save. It takes the original link to get it back.
- **Escape throws away the editor's tangle, with no question.** Choose "New quarrel" and "Surprise me", and press Escape. The editor reopens with The Usual Week.
- **A save that lacks only its last `}` loses every medal.** One with two stars opened with none, and with the message. The page offers no way to get back the text that it sets aside.
- **A slow double tap on the last page can make a move in the next game.** At 1024 by 768 with a touch screen, win The Usual Week with A B E → → → W D F B W F C W, and tap "Next: Short Fuses" twice, about 0.4 seconds apart. The second tap knocks on Dev's door, and his promise settles week 1's version. "Try it again" does the same on a 390 by 844 phone. Quicker taps and a mouse's double click were ignored, and Undo takes the knock back.
- **When five pick on one, the last arrow misses.** In `?quarrel=baaaaa`, Fitz's arrow at Agnes ends on the line between them, just on his own side. His panel is right.
