# Slow Light for a Ruby

This is a timing puzzle that you play in a browser, inside a pocket watch. You let out a ribbon of
very slow light from a lantern, and turning mirrors have to carry it to a ruby. Light takes five
seconds to cross the room, and every mirror turns while it's on its way, so a ribbon fans out,
splits and sometimes gathers again. The aim is to fill the ruby, and to waste as little light as you
can.

There are twelve designed rooms, then six with a winding key, and after them the game dreams up
more. Your best result in each is kept in the browser.

## Fill your first ruby

You need Stet, and Node 22.15 or later. Stet's pages are experimental, and this one has been tried
only in Chromium. Run this in the project's folder:

    stet run

1. Open http://127.0.0.1:8080. A first visit begins in The First Mirror with the hint on, so there's
   a gold band on the rim from III to just past IV.
2. Press S to start over, which puts the white hand back at XII.
3. When the hand reaches III, three seconds later, hold Space. Let go when it reaches IV.
4. Wait about four seconds, while the ribbon bounces off the mirror and into the ruby.

The verdict is **Flawless**, with about 100 bits of light collected and none lost. If you were early
or late and it says something else, press "Try again" and go back to step 3.

## How to play

- **Hold the red button, the watch or Space** to let out light, and let go to cut the ribbon.
- **Read the rim.** The clockwork repeats each time that the hand goes round, which takes twelve
  seconds. A firing time turns gold if its light reached the ruby, and gray if it didn't.
- **Watch the replay** that comes with each verdict. It draws the successful threads in gold, and
  you can pause it and scrub it.
- **Turn the winding key with A and D,** in the rooms that have one. It sets the brass mirror, so
  work out where the light should go before you fire.
- **Hold → to hurry the clock.** S starts over, H shows or hides the hint, R opens the tray of
  rooms, and ? opens the help.

## What is proved, and what is only tested

Stet proves these rules of the game. [The proofs in detail](#the-proofs-in-detail) gives their
limits.

- Each bounce obeys the law of reflection, for the mirror's angle at the instant that the light
  arrives.
- Turning the key never changes the path or the fate of light that has already been fired.
- Every bit of light is counted once, as traveling, lost or collected, and the grade follows from
  those counts.
- A room can be played only once a firing has been tried in it, and has filled the ruby with no
  waste.
- The replay holds every bit that was collected, and each bit of an attempt is in just one mark.
- Recording a score never makes a best worse.

**The controls, the saving, and all that the page draws, says and plays are only tested.** So is the
way that the mirrors move, and that light never slips through the glass and back again. Touch and
contrast themes are emulated in those tests. No proof rules out a crash or a hang.

    stet prove          # proves the claims
    stet test --scripts # runs the tests, which need Chromium and Python, and take several minutes
    stet release        # writes the site to site/dist

The rest of this page is the fine print.

## Where the brief was silent

SPEC.md is the brief, and these are the rules that it leaves open. A *tick* is a hundredth of a
second, and a *round* is the clockwork's twelve seconds. A mirror's *ring* is the circle that its
glass turns in.

### Light and mirrors

- The lantern holds 400 bits, and lets out one in each tick that it's open.
- Light is lost on the wall or an onyx, or by fading after twenty seconds. It passes the lantern.
- Both faces of a mirror reflect.
- A fast mirror may overtake light. Only a mirror's angle matters and not its speed, so after a
  glancing bounce the light can look as if it went through, and can go on to be collected.

### Verdicts and grades

- A full ruby shuts the lantern, and light that overflows it is still collected. The attempt ends
  once the lantern is shut or empty, and no light is traveling.
- Waste is the lost share of the light that was fired, rounded up. A full ruby is Flawless at 5% or
  less, Bright at 35% or less, and otherwise Cloudy.
- Any full ruby offers "Next room". That has the focus unless the ruby is Cloudy, and otherwise "Try
  again" has it.

### The winding key

- **D turns the key a notch clockwise and A a notch back,** and so do the two buttons beside the row
  of notches. The notches run from 0 to 11 and wrap. Each adds 15° to the room's one brass mirror,
  on top of its clockwork. A turn costs no light and no time, so one ruby can be filled from several
  notches. Holding A or D turns it only once.
- **The key is locked until all the light in the air has left the brass mirror's ring for the last
  time.** That takes in light that's on its way there by other mirrors, that has just bounced, or
  that will cross the ring and miss the glass, since a turn could put the glass in its way. It's
  also locked once the lantern is empty or the ruby is full. The page says which, and a press that
  begins on a locked key never turns it.
- **Otherwise it's free,** even while the lantern is open. You can turn it and fire on the new notch
  while an earlier ribbon is still in the air.
- No light reaches the ruby on notch 0, and at most four notches let any reach it.

### The rim's marks

- Each notch has its own marks, and the rim shows the present notch's. A mark belongs to the notch
  on which its light was fired, wherever the key is when it lands. In the row of notches, one that
  has any mark is gray, or gold if it has a gold one.
- Starting over keeps the notch and the marks, but forgets light that was still on its way to an
  unfilled ruby. Choosing the present room in the tray does the same. Leaving the room or reloading
  clears the marks, and a room opens on notch 0.

### The hint and the replay

- The hint is on only in the first room, until the player turns it on or off. That choice then holds
  in every room, until a reload.
- In a room with a key, the hint names the tested notch, and shows its gold band only there. Its
  dots follow the present notch.
- The replay starts just before the first bit, and skips long waits along with any turns in them.
- It shows the mirrors and the notch as they were at each moment, with all the ribbons that were in
  the air. The rim rewinds too in a room with a key. The others keep the finished attempt's marks on
  it throughout.

### Rooms and saving

- Rooms are numbered in the order of play, so Dream No. 1 is room 19. Bests that were saved before
  there was a key stay with their rooms and dreams.
- The tray draws a plan of each designed room. A dream has a moon, since finding one takes a search.
- A grade is saved as the ruby fills, with the light that's still out counted by where it will end.
- A reload keeps only the bests and the sound's switch, and opens the first room that hasn't been
  filled.
- If a save fails, a notice takes the title's place until it's dismissed, so it covers no button and
  none of the watch. A save that can't be read starts the game afresh, with no notice.

### Holding, taps and clicks

- Whatever holds the lantern open is read once a frame, so a tap that falls between two frames lets
  nothing out. The clock doesn't hurry while light is coming out.
- **Every button answers a tap once,** whatever other keys, fingers or buttons are held or let go
  meanwhile, so one finger can turn the key while another fires. It answers as the finger lifts,
  unless that has slid away. The key's buttons don't wait for the lift if the lantern is open, or
  opens, so the turn is made before that light can lock the key.
- **A double tap counts once on a button that puts the watch in play.** Those are "Next room", "Try
  again", "Start over", a room in the tray, and the button that closes the tray or the help. After a
  tap or click on one, a press that begins within 0.4 seconds and 40 pixels of it on the screen does
  nothing, however long it's held. Presses elsewhere work at once.
- A click outside the tray or the help closes it, and a second one on the watch fires.

### The keyboard

- Space presses the focused button at a verdict. During an attempt it fires, whichever of the
  panel's buttons has the focus, unless Ctrl, Alt or Meta is down.
- Keys work at once, so if Space presses "Next room" or "Try again", a second Space fires.
- Opening the tray or the help cuts the ribbon and stops the clock, and the game's keys do nothing
  until it's closed.
- The letter keys need a Latin layout.

### Screens

- The page scrolls to its top at a verdict and as each attempt begins, whether that's by a button,
  by S or by a reload, so the whole watch is in sight. Firing never scrolls it.
- A phone of 568×320 opens with the red button below the screen. The watch still fires.
- In a contrast theme, an untried notch is empty, a tried one is filled at its ends, and a gold one
  is full. The present one has an outline. In the bar, collected light is solid, lost light is
  hatched, and traveling light is a line. A button that's on has the theme's highlight.

## The proofs in detail

The proofs cover the game's rules, and not the page around them. Those marked † allow 0.01 units for
rounding, in a watch that's 720 wide, and cover an attempt's first 115 days, by the game's clock.

### Reflection

These are proved:

- A bit leaves the lantern along its aim, at the tick and on the notch at which it was fired. Each
  bounce starts where the light has got to, and obeys the law of reflection, to within 1e-9, for the
  mirror's angle at that instant (thread.stet, attempt.stet).
- A notch adds 15° to the brass mirror and changes nothing else (room.stet).
- † Each bounce is later than the last, and is on the glass, to within a millionth of a second.
  Light that crosses a ring without bouncing leaves on the side of the glass that it came in on
  (thread.stet).

The game checks on every call that a lantern's or a bounce's angle gives a direction of length 1.

Only tests cover how the mirrors move, the light's speed, where the lantern stands and which way an
angle points. It's also only tested that light never slips through the glass and back again, or
through it just before fading. A slow model (model.tests) follows every firing time of a round in
rooms 1 to 46, on every notch, and samples of later rooms. The game doesn't look for a graze that's
over within a millionth of a second, or for a bounce that soon after another.

### The key

These are proved, in attempt.stet unless another file is named:

- A turn changes no bit, takes no time, and doesn't change where the key was earlier.
- † The key leaves a traveling bit's notch only once that bit is out of the brass mirror's ring for
  good. So light only meets the brass on the notch that it was fired on.
- A turn moves a free key by one notch, and does nothing to a locked one. The key never moves by
  itself.
- A full ruby or an empty lantern always locks the key, and neither is given as the reason unless
  it's so.
- † Otherwise the key is locked only while some traveling bit is in the brass mirror's ring, or will
  get there.
- Each bit of the present attempt is in just one mark, which has its firing time, its notch, and
  whether it's traveling, lost or collected. A notch counts as tried only by its own marks, and as
  gold just when one of them is gold (marks.stet).

It's only tested that each press makes just one turn, and that starting over keeps the marks.

### The counts

These are proved:

- At every tick, the three counts add up to the bits that have been fired, and with those still in
  the lantern they make 400. A bit that's lost or collected stays so. The waste and the grade are as
  they're given above (ledger.stet, attempt.stet).
- An open lantern fires just when it has light left and the ruby isn't full. An attempt is over just
  when no light is traveling and no more can be fired (attempt.stet).
- † A bit travels until its path ends, rounded up to a tick, and for twenty seconds at most. A
  collected bit ends touching the ruby. A lost one ends on an onyx or the wall, or fades at twenty
  seconds. No light passes through the ruby or an onyx (thread.stet, ledger.stet, attempt.stet).

It's only tested that light stays inside the wall.

### Tested rooms

Each time that a room is opened, the game checks it by following every bit of its firing, on its
tested notch if it has a key. These are proved, in tested_room.stet:

- A room passes just when its firing is one hold that the lantern can supply, is long enough to fill
  the ruby, and loses no light on that notch. A room that hasn't passed can't be played.
- † Each of those bits ends touching the ruby.

It's only tested that rooms 1 to 46 and samples of later ones do pass, that playing the firings of
the first 30 wastes nothing, and which notches reach the ruby. The search for a dream gives up after
200,000 sketches, and that room then couldn't be opened. In a check by hand, none of the first
10,000 dreams took more than 1,500.

### The replay and the bests

These are proved:

- The replay holds every bit that was collected and as many wasted bits as were lost, with none in
  the wrong group. Each collected bit gets a gold thread. That's its own, or that of a bit that was
  fired at most two ticks earlier and met the same mirrors (reel.stet).
- A ruby's score is fixed as it fills, and is the waste that the attempt ends with (attempt.stet).
- Recording a score keeps the lesser waste for that room, and leaves the other rooms' bests alone.
  Bests from before there was a key stay with their rooms and dreams, and no room with a key
  inherits one (progress.stet).

It's only tested which moments the replay plays, that a full ruby is recorded at once, that a mark
on the rim holds in later rounds, and that the dreams keep their layouts. The tests check which
notes are played, but not how they sound.

## The code

The game is written in Stet and drawn in HTML and SVG. It's all in site/src, and `stet run --watch`
serves it afresh as you edit it.

| What it's for | Modules |
|-|-|
| The rules | geometry, clockwork, room, leg, arrival, thread, ledger, tested_room, attempt, progress |
| The proofs about circles and rounding | contact, bounds |
| The rooms | designs, dream, rooms |
| What to draw and play, as plain functions | shapes, ribbon, marks, reel, tune |
| The state | game, shown, replay, hint, sound |
| What a press does | keyboard, levers, button, shield |
| The watch | board, watch_case, pieces, light, dial |
| The rest of the page | app, gauges, controls, winding_key, verdict, sheet, tray, miniature, help, notice |

Each module's tests and styles are beside it, except that all the styles that depend on the size of
the screen are in app.css. The page tests share their steps in player.tests, and the other tests
share their rooms in samples.tests. test/colors.py checks contrast from pictures of the built site,
which a page test can't read.

Draw a new button with `button.Button`, since a plain one loses taps under another finger and
answers the second half of a double tap. Keep the spec functions and model.tests apart from the code
that they check, however alike they look, or one slip would change both.

The page uses Stet's look, icons, dialog, notices and shortcuts. Space and → are handled by hand,
since shortcuts doesn't report a key's release. It leaves out toasts, because a verdict has to stay
beside its replay; tabs, because choosing a room starts an attempt and doesn't just switch a panel;
and tooltips, because the controls say what they do.
