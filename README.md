# Slow Light for a Ruby

A timing puzzle inside a pocket watch, drawn in HTML and SVG. Light takes five seconds to cross the
room, and every mirror turns while it's on its way, so a ribbon fans out, splits and sometimes
gathers again. Fill the ruby, and waste as little as you can.

- **Hold** the red button, the watch or Space to let out light. Let go to cut the ribbon.
- **Read the rim.** The clockwork repeats every twelve seconds. A firing time turns gold if its
  light reached the ruby and gray if it didn't, and stays marked until you leave the room.
- **Watch the replay,** which draws the successful threads in gold. You can pause it and scrub it.
- **Set the brass mirror** with A and D, in the rooms that have a key (see below).
- Hold → to hurry the clock. S starts over, H shows a hint, R lists the rooms and ? explains it all.

There are twelve designed rooms, then six with a winding key, and after them the game dreams up
more. Your best result in each is kept in the browser.

    stet run --watch    # serves it at http://127.0.0.1:8080, with Node 22.15 or later
    stet prove
    stet test           # a few of the tests need Chromium
    stet release        # writes the site to site/dist

It's written in Stet, whose pages are experimental. It has been tried only in Chromium.

## Open questions for the owner

1. **Is light "past the brass" only once it has left the ring that the mirror turns in?** The game
   takes it so. Light that has just bounced, or that will cross the ring and miss the glass, still
   locks the key. A turn could put the glass in its way, and it would then have to change its path
   or go through the mirror, which the rules below forbid.

## The winding key

Six rooms have one brass mirror, which you set with a key. Work out where the light should go first.

- **D** turns the key a notch clockwise and **A** a notch back, and so do the two buttons beside the
  row of notches. The notches run from 0 to 11 and wrap. Each adds 15° to the brass mirror's angle,
  on top of its clockwork. A turn costs no light and no time, so one ruby can be filled from several
  notches. Holding A or D turns it only once.
- **The key is locked** while any light is on its way to the brass mirror, directly or by other
  mirrors, until that light has left the mirror's ring for the last time. It's also locked once the
  lantern is empty or the ruby is full. The page says which, and a press is then ignored.
- **Otherwise it's free,** even while the lantern is open. You can turn it and fire on the new notch
  while an earlier ribbon is still in the air. On a touch screen, one finger can turn it while
  another fires.
- **Each notch has its own marks,** and the rim shows the present notch's. A mark belongs to the
  notch on which its light was fired, wherever the key is when it lands. In the row of notches, one
  that has any mark is gray, or gold if it has a gold one. Starting over keeps the notch and the
  marks, but forgets light that was still on its way to an unfilled ruby, as in any room. Leaving
  the room clears them, and a room opens on notch 0.
- **The replay** shows the mirror, its notch and the rim as they were at each moment, with all the
  ribbons that were in the air. The rim rewinds only in a room with a key. The others keep the
  finished attempt's marks on it throughout.
- **The hint** names the tested notch, and shows its gold band only there. Its dots follow the
  present notch.
- No light reaches the ruby on notch 0, and at most four notches let any reach it.

## The rules that it keeps

The proofs are about calls that return. Those marked † allow 0.01 units for rounding, in a watch
that's 720 wide, and cover an attempt's first 115 days, by the game's clock.

**Each bit of light reflects from the mirror's angle at the instant it arrives.**

- Proved (thread.stet): light starts at the lantern, along its aim. Every bounce starts where the
  light has got to, and uses that mirror's angle at that time. It keeps the motion along the glass
  and reverses the motion across it, to within 1e-9, however many bounces came before. Every bit in
  an attempt follows the path for the tick and the notch at which it was fired (attempt.stet).
- Proved (room.stet, attempt.stet): a notch adds 15° to the brass mirror and changes nothing else.
- Proved† (attempt.stet): if the key is off a traveling bit's notch at any tick, in play or in the
  replay, that bit is outside the brass mirror's ring from then until it lands. So light only ever
  meets the brass on the notch that it was fired on.
- Proved† (thread.stet): each bounce is later than the last, and is on the glass. That is, the light
  is within the mirror's reach, is still on the side that it came in on, and would have changed
  sides within a millionth of a second. Light that crosses a mirror's sweep without bouncing leaves
  on the side that it came in on. After a bounce, that's the side that it's on a millionth of a
  second later.
- Checked on every call: that the sine and cosine of a lantern's or a bounce's angle make a
  direction of length 1.
- Only tested: that light never goes through the glass and back again unnoticed, or through it just
  before fading. A slow model (model.tests) creeps along the path for every tick of a round in rooms
  1 to 46, on every notch, and for samples of later rooms. The search doesn't look for a graze
  that's over within a millionth of a second, or for a bounce that soon after another. The mirrors'
  motions, the light's speed, where the lantern stands and which way an angle points are only tested
  too.

**Turning the key never changes the path or the fate of light that has already been fired.**

- Proved (attempt.stet): a turn leaves every bit, the clock and the notch at each earlier tick as
  they were. In a room with a key, a press moves it by one notch just when it isn't locked. Any
  other press changes nothing, and time alone never moves the key.
- Proved (attempt.stet): the key is locked whenever the ruby is full or the lantern is empty, and
  neither is given as the reason unless it's so. Otherwise it's free whenever no light is traveling.
- Proved† (attempt.stet, thread.stet): when light locks the key, some traveling bit is in the brass
  mirror's ring or does get there later.
- Proved (marks.stet): every bit that has been fired is in just one mark, which has that bit's
  firing time, its state and the notch that it was fired on. A notch is tried just when it has a
  mark of its own, and gold just when one of those is.
- Only tested: the words that the page has for each lock, that starting over keeps the marks, and
  that the rim, the row of notches, the hint and the replay draw the right notch.

**Every bit is counted once, as traveling, lost or collected.**

- Proved (ledger.stet, attempt.stet): at every tick, the three counts add up to the bits that have
  been fired, and with those still in the lantern they make 400. A bit that's lost or collected
  stays so. An open lantern fires just when it has light left and the ruby isn't full. An attempt is
  over just when no light is traveling and no more can be fired. The waste and the grade are as
  they're given below.
- Proved† (thread.stet, ledger.stet, attempt.stet): a bit travels until its path ends, rounded up to
  a tick, which is within twenty seconds. A collected bit ends touching the ruby. A lost one ends on
  an onyx or the wall, or fades at twenty seconds. No light passes through the ruby or an onyx.
- Only tested: that light stays inside the wall, and that following it comes to an end.

**A room is used only after a tested firing, on a tested notch if it has a key, fills the ruby.**

- This is checked each time that a room is opened, by following every bit of its firing.
- Proved (tested_room.stet): a room passes just when that firing is one hold that the lantern can
  supply, is long enough to fill the ruby, and has only bits that would be collected on that notch.
  Each of their paths ends touching the ruby†. An attempt can't be made in a room that hasn't
  passed.
- Only tested: that rooms 1 to 46 and samples of later ones do pass, that playing the firings of the
  first 30 wastes nothing, and which notches reach the ruby, at every tick of a round. The search
  for a dream gives up after 200,000 sketches, and that room then couldn't be opened. None of the
  first 10,000 dreams takes more than 1,500.

**The replay, the rim and the saved bests agree with what happened.**

- Proved (reel.stet): the replay is given every bit that was collected, as many wasted bits as were
  lost, and none in the wrong group. For each collected bit it's given a thread to draw: the bit's
  own, or one that was fired at most two ticks earlier and met the same mirrors.
- Proved (attempt.stet, progress.stet): a ruby has a score once it's full. That never changes, and
  is the waste that the attempt ends with. Recording a result keeps the lesser waste for that room,
  and leaves the other rooms' bests alone. The first twelve rooms and the dreams read their bests
  from where they were saved before there was a key, and a room with a key inherits none of those.
- Only tested: that a full ruby is recorded at once (after every event and frame of the page tests),
  that a mark on the rim holds in later rounds, that the dreams keep their layouts, all that the
  page draws, its controls, and the saving itself. The tests check which notes are played, but not
  how they sound.

## Where the brief was silent

- A fast mirror may overtake light. Only a mirror's angle matters and not its speed, so after a
  glancing bounce the light can look as if it went through, and can go on to be collected.
- Light that overflows a full ruby is collected.
- A reload keeps only the bests, besides the sound's switch. It drops the attempt, the notch and the
  rim's marks, and opens the first room that hasn't been filled.
- Rooms are numbered in the order of play, so Dream No. 1 is room 19. Bests that were saved before
  there was a key stay with their rooms and dreams.
- The lantern lets out 100 bits a second and holds 400. It shuts when the ruby is full, and an
  attempt ends once it's shut or empty and no light is traveling.
- The button is read once a frame, so a tap that falls between two frames lets nothing out. The
  clock doesn't hurry while light is coming out.
- Light is lost on the wall or an onyx, or by fading after twenty seconds. It passes the lantern.
- Waste is the lost share of the light that was fired, rounded up. A full ruby is flawless at 5% or
  less, bright at 35% or less, and otherwise cloudy.
- A grade is saved as the ruby fills, with the light that's still out counted by where it will end.
- Both faces of a mirror reflect.
- The tray draws a plan of each designed room. A dream has a moon, since finding one takes a search.
- The page scrolls to its top when a verdict comes or goes, and in a new room.

## The code

It's all in site/src, and each file's tests and styles are beside it.

| | |
|-|-|
| The rules | geometry, clockwork, room, leg, arrival, thread, ledger, tested_room, attempt, progress |
| The proofs about circles | contact |
| The rooms | designs, dream, rooms |
| What to draw and play, as plain functions | shapes, ribbon, marks, reel, tune |
| The state | game, levers, replay, loupe, sound |
| The watch | board, watch_case, pieces, light, dial |
| The rest of the page | app, gauges, controls, winding_key, verdict, tray, miniature, help |

It uses Stet's look, icons, dialog and shortcuts. Space and → are handled by hand, since shortcuts
doesn't report a key's release. It leaves out toasts, because a verdict has to stay beside its
replay; tabs, because choosing a room starts an attempt and doesn't just switch a panel; and
tooltips, because the controls say what they do.
