# Reviews

The six bugs below have been mended. The owner has settled the questions as the game stood, except
that starting over now brings the watch into sight.

## 2027-01-08, after "Free the key sooner" (2d9563d)

There are three bugs, all in the controls or the layout. I found none in the light, the counts, the
lock's timing, the marks or the saves.

### What I tried

All of it was on the built page in Chromium, with emulated touch and no real phone.

- 234 random attempts in the designed rooms, mostly those with a key, against a model written apart
  from the code. They made 602 turns with light in the air. The counts, the lock and its reason, the
  rim, the row of notches, the grades, the bests and the scrubbed replay always agreed with it.
- Keys, the mouse and two fingers in overlapping pairs, and Space held through a verdict.
- Two tabs, a reload, full storage, a save with 1,006 rooms filled, and a dozen sizes of window.

### Bugs, worst first

1. **A tap on a free key is lost while another finger holds "Hold to hurry".**
   - Input: on a 412×915 touch screen, open The Winding Key. Keep one finger on "Hold to hurry", and
     tap the D button with another.
   - Right answer: notch 1. README.md says that a turn is ignored only while the key is locked, and
     hurrying through a lock is a natural way to wait for it. On a keyboard, → with D does turn it.
   - What it did: it stayed on notch 0, and said "The key is on notch 0, and free to turn." The
     player's next ribbon then goes out on the wrong notch.
   - The tap is also lost if a finger lands on D, another lands on the red button, and the first
     then lifts. I saw that in The Master Key at about tick 100, with the key free throughout.
     "Start over" ignores a tap while a finger is hurrying, too.
2. **One click turns the key by two notches, if Space is let go during the click.**
   - Input: open The Master Key. At about tick 100, hold Space for a third of a second. Press the
     mouse on the D button, let go of Space 40 ms later, and let go of the mouse 40 ms after that.
   - Right answer: notch 1. README.md says that a button turns the key by a notch, and allows that
     while the lantern is open.
   - What it did: it went to notch 1 as Space came up, and to notch 2 as the mouse did. It turned
     only once if Space auto-repeated between the mouse's press and Space's release.
3. **In a small, wide window, firing with Space scrolls the watch out of sight.** This one is minor.
   - Input: open room 1 in a window of 568×320, and hold Space.
   - Right answer: the watch stays in sight, since the player has to see the hand to know when to
     let go. It does at 640×360.
   - What it did: the page jumped down to the red button, and left 20 of the watch's 186 pixels
     showing. At 546×260, which is a small laptop zoomed to 250%, it left none. A phone of 568×320
     opens with the red button and the key's buttons below the screen.

### For the owner to decide

1. **Should the replay play turns that were made in a wait?** The ticket says that it "shows each
   turn when it happened", but it skips long waits. In The Winding Key I turned to notch 3 at tick
   20, fired at 100 to 139, turned five times between 900 and 980, and fired at 1620 to 1659. It
   jumped from about tick 720 on notch 3 to 1580 on notch 4. The slider covers the wait, but starts
   at tick 60, so the first turns can't be seen at all.
2. **Should the slider leave out long waits?** With five minutes between two ribbons, each pixel is
   1.3 seconds, and a ribbon's whole flight is three pixels wide.
3. **Should Space leave the room at a verdict?** It's the fire key, and a fresh tap just after a
   Flawless verdict presses "Next room". The replay and the rim's marks are then gone for good. The
   best is kept.
4. **Should light that will miss the brass lock the key?** This is README.md's open question, and the
   wait can be long. In The Master Key on notch 4, the bit of tick 622 never touches the brass, and
   locks the key until tick 1366. By my model, about 30% of the firings that lock that room's key are
   such misses.
5. **Should starting over forget light that's about to fill the ruby?** README.md says that it does.
   In room 1, fire at 301 to 380 and press S at 580. All 80 bits were bound for the ruby, but the rim
   is left bare, and nothing is saved.
6. **Should the letter keys work on other alphabets?** With a Russian layout, the key in D's place
   does nothing. The buttons still work.

## 2027-01-08, a second look (da000f6)

There are three more bugs, all in the controls or their looks, and none is grave. I found none in the
light, the dreams, the hint or the saved bests. I didn't try the three above again.

### What I tried

I looked where the review above didn't. The first item ran the game's rules in a test that isn't
committed. The rest were on the released page in Chromium, with emulated touch and no real phone.

- Dreams 29 to 2028, at every firing time of a round. Nothing panicked or hung, and each mark on the
  rim still held a round later and an hour later. 480 of them also passed the project's slow model.
- Rooms 1 to 218 in one sitting, played by the hint's gold band alone, at 30, 60 or 144 frames a
  second. Each was Flawless, with gold dots while I fired and gold threads that ended on the ruby.
- Double taps, quick runs of taps on the key, and a finger or the mouse held through a verdict.
- Keys in the dialogs and on the slider, Caps Lock, Space on a focused button, and a mouse chord.
- A save that's cut short or of the wrong shape, blocked storage, no audio, and high-contrast colors.
- A whole lantern with the sound on and the processor slowed six times, and 120 attempts in one room.
  The clock kept time, and the script's heap stayed under 4 MB.

### Bugs, worst first

1. **A double tap on "Next room" fires light in the new room, and spoils its grade.**
   - Input: on a 412×915 touch screen, fill room 1. Double-tap the middle of "Next room", with two
     taps of 60 ms that are 100 ms apart. Then fire for a second, from about tick 373, which is all
     inside The Pendulum's gold band.
   - Right answer: room 2 opens with 400 bits in the lantern, and the firing is Flawless. Both taps
     were aimed at "Next room". A double click whose second half lands on "Hint" or on the key's A
     button is rightly ignored.
   - What it did: the second tap let out 9 bits, which were all lost. The verdict was Bright, and 9%
     was saved as the best. Starting over clears the waste, if the player notices the stray light.
   - A double tap on "Try again" does the same. So does a mouse's double click on a room in the
     tray, where the watch lies behind it, as it does for The Fan at 1280×800.
2. **The notice that a save failed has a button that can't be read.**
   - Input: fill or block the site's storage. Then fill room 1, on a 375×553 touch screen.
   - Right answer: "Dismiss" can be read, like the sentence beside it.
   - What it did: it drew the button and its word in ivory on near-white, so that both all but
     vanish. At this size the notice covers "Try again" and "Next room", and it was still there after
     30 seconds. A tap on the blank spot does close it. The button is as faint at 1280×800, and
     whether the system is light or dark.
3. **In high-contrast mode, the row of notches doesn't show which were tried or have worked.**
   - Input: turn on forced colors, as Windows' contrast themes do. I emulated a light one. In The
     Winding Key, fire at ticks 100 to 119 on notch 0. Once that has landed, start over, fire at 100
     to 129 on notch 3, let that land, and turn to notch 4.
   - Right answer: notch 0 shows as tried, notch 3 as having worked, and notch 1 as neither.
     README.md and the tip under the buttons both promise it, and the rim shows only one notch.
   - What it did: all three were the same black numeral on white. The bar above the counts vanished
     too, and "Sound", while on, was pale gray on white, as if it were disabled.

### For the owner to decide

1. **Should "Start over" bring the watch back into sight on a phone?** At 375×553 in The Master Key,
   the player has to scroll down to reach it, or "Hold to hurry". The clock then restarts with the
   top 178 of the watch's 321 pixels off the screen, and that's where the hand begins. At 390×664 it's
   113 of 366. "Try again" does scroll back. README.md gives the times at which the page scrolls, and
   this isn't one.
2. **Should a dream's solution need light that seems to go through a mirror?** README.md allows a
   mirror to overtake light. No designed room's tested firing has such a bit, but 10 of the first
   100 dreams' do. In Dream No. 57 it's 40 of the 70 bits, and the ruby needs 46, so that firing
   can't fill it without them. Nothing in the help prepares a player for it.
3. **Are two rooms meant to have shortcuts?** Second Glance is about meeting one mirror twice, but
   firing at ticks 1198 to 1255 is Flawless with a single bounce. Grand Complication is about five
   mirrors, but firing at 560 to 594 and 781 to 808 is Flawless, and each bit meets just one.
4. **Should Space press a button that was reached with Tab?** During an attempt, Space on "Start
   over", "Hint", "Rooms", "Sound" or the key's D button fires light and moves the focus to the red
   button. It looks deliberate, but a keyboard's user wastes light in finding it out.
5. **Should the page say when a save can't be read?** With twelve rooms filled and the save's last 20
   characters cut off, it opened on room 1 with no bests and no word. A test asks for the fresh
   start. The old text is kept under "progress.unread" at the next save, but no player would know.
