# Reviews

## 2027-01-09, at 50ed405

I found one bug, in the layout on a phone, and none in the rules, the hints or saving. Letters and arrows below are keys.

**What I tried,** on the built site in Chromium:

- About 17,000 random turns, knocks, weeks, Undos and hints, in the four quarrels and in homemade ones, at 390 by 844, 1024 by 700 and 1366 by 768. The stamps, blame, replies, banner, mark, par, medals, hints' weeks and last page all agreed with a model that I wrote separately. So did the par of 100 surprises.
- The ticket's cases. Drags and taps by mouse and by finger, keys during a drag, and double clicks. No way of turning wrote to storage.
- Two tabs, Back after another tab has played, storage that's blocked or full, damaged saves, odd links, a refused clipboard, and a list of 300 quarrels.

### Bugs

1. **On a 390 by 844 phone, "Let the week pass" drops off the screen once there's a medal or the game is past par.**
   - *Input:* With a touch screen, on a fresh page, press A B E → → → W D F B W F C W to win The Usual Week. Choose "Try it again", and reload. Press A → W B W B W → C →, which reaches week 4 with a promise and the wheel turned away.
   - *Right answer:* "Let the week pass" is in sight without scrolling. README.md says that a week fits this phone, and the ticket's case 7 has that button in sight with "Back to my story".
   - *What it did:* The button runs from 832 to 876 pixels down, so only a blank strip of it shows, and the same goes for Hint, Undo and Start over. With just the medal it's cut off by 14 pixels, from week 1, and in a first game that's past par by 10. Scrolling reaches it.

### For the owner to decide

README.md admits the first two, and each loses progress.

- **A tab whose save has failed may never save again.** Open two tabs, make the first one's storage fail, and win a star there. Let storage work again, and knock in the second tab. The first goes on showing its star and taking moves, but saves none of them, even with room to spare. Its message doesn't say that this is now for good.
- **A crash, or two saves at once, loses moves without a word.** I won a star and killed the browser at once. It reopened with only the first knock, made 12 seconds earlier, and no star. Knocks in two tabs in the same millisecond lost one of the two, 15 times out of 15, though a person could hardly do that.
- **A knock isn't always answered for the version that's showing,** as the ticket asks. README.md decides both of these cases.
  - Press A → C. Cleo looks unprovoked and shares the blame, but promises nothing, since a week has one version.
  - Press A B E → → → W D F B W C → → → C. The page says "This version blames Cleo alone", and Cleo says "You have my word already." SPEC.md has neighbors reject any such version.
- **A slow second tap can clear a won game before its last page is read.** At 820 by 1180, after a ten-week win of The Long Grudge, "Try it again" opens just where "Let the week pass" was. A second tap about half a second after the first started over, with no question. Quicker ones were ignored, and starting over keeps the medal.
- **At 1366 by 768, turning the wheel can move the doors.** Open Bad Blood and press →. They drop 33 pixels, a scroll bar appears, and ← doesn't bring them back. It happens with no promise too, so it isn't the doing of "Back to my story".
