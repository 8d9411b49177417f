# Reviews

## 2027-01-08, after "Free the key sooner" (2d9563d)

There are three bugs, all in the controls or the layout. I found none in the light, the counts, the
lock's timing, the marks or the saves.

### What I tried

All of it was on the built page in Chromium, with emulated touch and no real phone.

- 234 random attempts in the designed rooms, mostly those with a key, against a model written apart
  from the code. They made 602 turns with light in the air. The counts, the lock and its reason, the
  rim, the row of notches, the grades, the bests and the scrubbed replay always agreed with it.
- Keys, the mouse and two fingers in overlapping pairs, and Space held through a verdict.
- Two tabs, a reload, full storage, a save with 1,006 rooms filled, and a dozen sizes of window.

### Bugs, worst first

1. **A tap on a free key is lost while another finger holds "Hold to hurry".**
   - Input: on a 412×915 touch screen, open The Winding Key. Keep one finger on "Hold to hurry", and
     tap the D button with another.
   - Right answer: notch 1. README.md says that a turn is ignored only while the key is locked, and
     hurrying through a lock is a natural way to wait for it. On a keyboard, → with D does turn it.
   - What it did: it stayed on notch 0, and said "The key is on notch 0, and free to turn." The
     player's next ribbon then goes out on the wrong notch.
   - The tap is also lost if a finger lands on D, another lands on the red button, and the first
     then lifts. I saw that in The Master Key at about tick 100, with the key free throughout.
     "Start over" ignores a tap while a finger is hurrying, too.
2. **One click turns the key by two notches, if Space is let go during the click.**
   - Input: open The Master Key. At about tick 100, hold Space for a third of a second. Press the
     mouse on the D button, let go of Space 40 ms later, and let go of the mouse 40 ms after that.
   - Right answer: notch 1. README.md says that a button turns the key by a notch, and allows that
     while the lantern is open.
   - What it did: it went to notch 1 as Space came up, and to notch 2 as the mouse did. It turned
     only once if Space auto-repeated between the mouse's press and Space's release.
3. **In a small, wide window, firing with Space scrolls the watch out of sight.** This one is minor.
   - Input: open room 1 in a window of 568×320, and hold Space.
   - Right answer: the watch stays in sight, since the player has to see the hand to know when to
     let go. It does at 640×360.
   - What it did: the page jumped down to the red button, and left 20 of the watch's 186 pixels
     showing. At 546×260, which is a small laptop zoomed to 250%, it left none. A phone of 568×320
     opens with the red button and the key's buttons below the screen.

### For the owner to decide

1. **Should the replay play turns that were made in a wait?** The ticket says that it "shows each
   turn when it happened", but it skips long waits. In The Winding Key I turned to notch 3 at tick
   20, fired at 100 to 139, turned five times between 900 and 980, and fired at 1620 to 1659. It
   jumped from about tick 720 on notch 3 to 1580 on notch 4. The slider covers the wait, but starts
   at tick 60, so the first turns can't be seen at all.
2. **Should the slider leave out long waits?** With five minutes between two ribbons, each pixel is
   1.3 seconds, and a ribbon's whole flight is three pixels wide.
3. **Should Space leave the room at a verdict?** It's the fire key, and a fresh tap just after a
   Flawless verdict presses "Next room". The replay and the rim's marks are then gone for good. The
   best is kept.
4. **Should light that will miss the brass lock the key?** This is README.md's open question, and the
   wait can be long. In The Master Key on notch 4, the bit of tick 622 never touches the brass, and
   locks the key until tick 1366. By my model, about 30% of the firings that lock that room's key are
   such misses.
5. **Should starting over forget light that's about to fill the ruby?** README.md says that it does.
   In room 1, fire at 301 to 380 and press S at 580. All 80 bits were bound for the ruby, but the rim
   is left bare, and nothing is saved.
6. **Should the letter keys work on other alphabets?** With a Russian layout, the key in D's place
   does nothing. The buttons still work.
