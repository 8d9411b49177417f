# Slow Light for a Ruby

A timing puzzle inside a pocket watch, drawn in HTML and SVG. Light takes five seconds to cross the
room, and every mirror turns while it's on its way, so a ribbon fans out, splits and sometimes
gathers again. Fill the ruby, and waste as little as you can.

- **Hold** the red button, the watch or Space to let out light. Let go to cut the ribbon.
- **Read the rim.** The clockwork repeats every twelve seconds. A firing time turns gold if its
  light reached the ruby and gray if it didn't, and stays marked until you leave the room.
- **Watch the replay,** which draws the successful threads in gold. You can pause it and scrub it.
- **Set the brass mirror** with A and D, in the rooms that have a key (see below).
- Hold → to hurry the clock. S starts over, H shows a hint, R lists the rooms and ? explains it all.

There are twelve designed rooms, then six with a winding key, and after them the game dreams up
more. Your best result in each is kept in the browser.

    stet run --watch    # serves it at http://127.0.0.1:8080, with Node 22.15 or later
    stet prove
    stet test --scripts # some of the tests need Chromium, and the script needs Python too
    stet release        # writes the site to site/dist

It's written in Stet, whose pages are experimental. It has been tried only in Chromium.

## Presses

- **A double tap counts once.** After a tap or click on "Next room", "Try again", "Start over" or a
  room in the tray, a press that begins within 0.4 seconds and 40 pixels of it on the screen does
  nothing, however long it's held. Keys, and presses elsewhere, work at once. The same goes for the
  button that closes the tray or the help, since the watch can be behind it.
- **A click outside the tray or the help closes it,** and a second one on the watch fires.
- **Space presses the focused button at a verdict.** During an attempt it fires, whichever of the
  panel's buttons has the focus. So if it presses "Next room" or "Try again", a second Space fires.
- **The letter keys need a Latin layout.**
- **Every button answers a tap once,** whatever other keys, fingers or buttons are held or let go
  meanwhile. It answers as the finger lifts, unless that has slid away.
- **The key's buttons don't wait for the lift** if the lantern is open, or opens. So the turn is made
  before that light can lock the key. A press that begins on a locked key never turns it.
- **Every attempt begins with the whole watch in sight.** The page scrolls to its top, whether that's
  by a button, by S or by a reload. Firing never scrolls it.

## The winding key

Six rooms have one brass mirror, which you set with a key. Work out where the light should go first.

- **D** turns the key a notch clockwise and **A** a notch back, and so do the two buttons beside the
  row of notches. The notches run from 0 to 11 and wrap. Each adds 15° to the brass mirror's angle,
  on top of its clockwork. A turn costs no light and no time, so one ruby can be filled from several
  notches. Holding A or D turns it only once.
- **The key is locked** while any light is on its way to the brass mirror, directly or by other
  mirrors, until that light is past the brass. It's also locked once the lantern is empty or the
  ruby is full. The page says which, and a press is then ignored.
- **Light is past the brass only once it has left the mirror's ring for the last time.** So light
  that has just bounced, or that will cross the ring and miss the glass, still locks the key. A turn
  could put the glass in its way.
- **Otherwise it's free,** even while the lantern is open. You can turn it and fire on the new notch
  while an earlier ribbon is still in the air. On a touch screen, one finger can turn it while
  another fires.
- **Each notch has its own marks,** and the rim shows the present notch's. A mark belongs to the
  notch on which its light was fired, wherever the key is when it lands. In the row of notches, one
  that has any mark is gray, or gold if it has a gold one. Starting over keeps the notch and the
  marks, but forgets light that was still on its way to an unfilled ruby, as in any room. Leaving
  the room clears them, and a room opens on notch 0.
- **The replay** shows the mirror, its notch and the rim as they were at each moment, with all the
  ribbons that were in the air. The rim rewinds only in a room with a key. The others keep the
  finished attempt's marks on it throughout.
- **The hint** names the tested notch, and shows its gold band only there. Its dots follow the
  present notch.
- No light reaches the ruby on notch 0, and at most four notches let any reach it.

## The rules that it keeps

The proofs cover the game's rules, and not the page around them. **The controls, the saving, and all
that the page draws, says and plays are only tested,** which takes in all the rules under "Presses".
Touch and contrast themes are emulated in those tests. No proof rules out a crash or a hang. Those
marked † allow 0.01 units for rounding, in a watch that's 720 wide, and cover an attempt's first 115
days, by the game's clock.

A tick is a hundredth of a second, and a round is the clockwork's twelve seconds. A mirror's ring is
the circle that its glass turns in.

**Each bit of light reflects from the mirror's angle at the instant it arrives.**

- Proved (thread.stet, attempt.stet): a bit leaves the lantern along its aim, at the tick and on the
  notch at which it was fired. Each bounce starts where the light has got to, and obeys the law of
  reflection, to within 1e-9, for the mirror's angle at that instant.
- Proved (room.stet): a notch adds 15° to the brass mirror and changes nothing else.
- Proved† (thread.stet): each bounce is later than the last, and is on the glass, to within a
  millionth of a second. Light that crosses a ring without bouncing leaves on the side of the glass
  that it came in on.
- Checked on every call: that a lantern's or a bounce's angle gives a direction of length 1.
- Only tested: how the mirrors move, the light's speed, where the lantern stands and which way an
  angle points.
- Only tested: that light never slips through the glass and back again, or through it just before
  fading. A slow model (model.tests) follows every firing time of a round in rooms 1 to 46, on every
  notch, and samples of later rooms. The game doesn't look for a graze that's over within a
  millionth of a second, or for a bounce that soon after another.

**Turning the key never changes the path or the fate of light that has already been fired.**

- Proved (attempt.stet): a turn changes no bit, takes no time, and doesn't change where the key was
  earlier.
- Proved† (attempt.stet): the key leaves a traveling bit's notch only once that bit is out of the
  brass mirror's ring for good. So light only meets the brass on the notch that it was fired on.
- Proved (attempt.stet): a turn moves a free key by one notch, and does nothing to a locked one. The
  key never moves by itself. That each press makes just one turn is only tested.
- Proved (attempt.stet): a full ruby or an empty lantern always locks the key, and neither is given
  as the reason unless it's so.
- Proved† (attempt.stet): otherwise the key is locked only while some traveling bit is in the brass
  mirror's ring, or will get there.
- Proved (marks.stet): each bit of the present attempt is in just one mark, which has its firing
  time, its notch, and whether it's traveling, lost or collected. A notch counts as tried only by
  its own marks, and as gold just when one of them is gold.
- Only tested: that starting over keeps the marks.

**Every bit is counted once, as traveling, lost or collected.**

- Proved (ledger.stet, attempt.stet): at every tick, the three counts add up to the bits that have
  been fired, and with those still in the lantern they make 400. A bit that's lost or collected
  stays so. The waste and the grade are as they're given below.
- Proved (attempt.stet): an open lantern fires just when it has light left and the ruby isn't full.
  An attempt is over just when no light is traveling and no more can be fired.
- Proved† (thread.stet, ledger.stet, attempt.stet): a bit travels until its path ends, rounded up to
  a tick, and for twenty seconds at most. A collected bit ends touching the ruby. A lost one ends on
  an onyx or the wall, or fades at twenty seconds. No light passes through the ruby or an onyx.
- Only tested: that light stays inside the wall.

**A room is used only after a tested firing, on a tested notch if it has a key, fills the ruby.**

- Checked each time that a room is opened, by following every bit of its firing.
- Proved (tested_room.stet): a room passes just when its firing is one hold that the lantern can
  supply, is long enough to fill the ruby, and loses no light on that notch. Each of those bits ends
  touching the ruby†. A room that hasn't passed can't be played.
- Only tested: that rooms 1 to 46 and samples of later ones do pass, that playing the firings of the
  first 30 wastes nothing, and which notches reach the ruby.
- The search for a dream gives up after 200,000 sketches, and that room then couldn't be opened. In
  a check by hand, none of the first 10,000 dreams took more than 1,500.

**The replay, the rim and the saved bests agree with what happened.**

- Proved (reel.stet): the replay holds every bit that was collected and as many wasted bits as were
  lost, with none in the wrong group. Each collected bit gets a gold thread. That's its own, or that
  of a bit that was fired at most two ticks earlier and met the same mirrors.
- Proved (attempt.stet): a ruby's score is fixed as it fills, and is the waste that the attempt ends
  with.
- Proved (progress.stet): recording a score keeps the lesser waste for that room, and leaves the
  other rooms' bests alone. Bests from before there was a key stay with their rooms and dreams, and
  no room with a key inherits one.
- Only tested: which moments the replay plays. It starts just before the first bit, and skips long
  waits along with any turns in them.
- Only tested: that a full ruby is recorded at once, that a mark on the rim holds in later rounds,
  and that the dreams keep their layouts. The tests check which notes are played, but not how they
  sound.

## Where the brief was silent

- A fast mirror may overtake light. Only a mirror's angle matters and not its speed, so after a
  glancing bounce the light can look as if it went through, and can go on to be collected.
- Light that overflows a full ruby is collected.
- A reload keeps only the bests, besides the sound's switch. It drops the attempt, the notch and the
  rim's marks, and opens the first room that hasn't been filled.
- Rooms are numbered in the order of play, so Dream No. 1 is room 19. Bests that were saved before
  there was a key stay with their rooms and dreams.
- The lantern lets out 100 bits a second and holds 400. It shuts when the ruby is full, and an
  attempt ends once it's shut or empty and no light is traveling.
- The button is read once a frame, so a tap that falls between two frames lets nothing out. The
  clock doesn't hurry while light is coming out.
- Light is lost on the wall or an onyx, or by fading after twenty seconds. It passes the lantern.
- Waste is the lost share of the light that was fired, rounded up. A full ruby is flawless at 5% or
  less, bright at 35% or less, and otherwise cloudy.
- A grade is saved as the ruby fills, with the light that's still out counted by where it will end.
- Both faces of a mirror reflect.
- The tray draws a plan of each designed room. A dream has a moon, since finding one takes a search.
- The page scrolls to its top when a verdict comes.
- A phone of 568×320 opens with the red button below the screen. The watch still fires.
- A save that can't be read starts the game afresh, with no notice.
- If a save fails, a notice takes the title's place until it's dismissed, so it covers no button and
  none of the watch.
- In a contrast theme, an untried notch is empty, a tried one is filled at its ends, and a gold one
  is full. The present one has a ring. In the bar, collected light is solid, lost light is hatched,
  and traveling light is a line. A button that's on has the theme's highlight.

## The code

It's all in site/src, and each file's tests and styles are beside it. test/colors.py checks contrast
from pictures of the built site, which a page test can't read.

| | |
|-|-|
| The rules | geometry, clockwork, room, leg, arrival, thread, ledger, tested_room, attempt, progress |
| The proofs about circles and rounding | contact, bounds |
| The rooms | designs, dream, rooms |
| What to draw and play, as plain functions | shapes, ribbon, marks, reel, tune |
| The state | game, keyboard, levers, button, shield, shown, replay, hint, sound |
| The watch | board, watch_case, pieces, light, dial |
| The rest of the page | app, gauges, controls, winding_key, verdict, sheet, tray, miniature, help, notice |

Draw a new button with `button.Button`, since a plain one loses taps under another finger and
answers the second half of a double tap.

It uses Stet's look, icons, dialog, notices and shortcuts. Space and → are handled by hand, since
shortcuts doesn't report a key's release. It leaves out toasts, because a verdict has to stay beside
its replay; tabs, because choosing a room starts an attempt and doesn't just switch a panel; and
tooltips, because the controls say what they do.
