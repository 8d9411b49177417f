# Slow Light for a Ruby

A timing puzzle inside a pocket watch, drawn in HTML and SVG. Light takes five seconds to cross the
room, and every mirror turns while it's on its way, so a ribbon fans out, splits and sometimes
gathers again. Fill the ruby, and waste as little as you can.

- **Hold** the red button, the watch or Space to let out light. Let go to cut the ribbon.
- **Read the rim.** The clockwork repeats every twelve seconds. A firing time turns gold if its
  light reached the ruby and gray if it didn't, and stays marked until you leave the room.
- **Watch the replay,** which draws the successful threads in gold. You can pause it and scrub it.
- Hold → to hurry the clock. S starts over, H shows a hint, R lists the rooms and ? explains it all.

There are twelve designed rooms, and after them the game dreams up more. Your best result in each
is kept in the browser.

    stet run --watch    # serves it at http://127.0.0.1:8080, with Node 22.15 or later
    stet prove
    stet test           # a few of the tests need Chromium
    stet release        # writes the site to site/dist

It's written in Stet, whose pages are experimental. It has been tried only in Chromium.

## The rules that it keeps

**Each bit of light reflects from the mirror's angle at the instant it arrives.**

- Proved (thread.stet): every bounce starts where the light has got to, and turns it by that
  mirror's angle at the time of the bounce. Every bit in an attempt follows the path for its own
  firing time (attempt.stet).
- Proved (geometry.stet): given two directions of length 1, a reflection keeps the motion along the
  glass and reverses the motion across it, to within 1e-9.
- Only tested: finding when light meets glass, the ruby, an onyx or the wall. A slow model creeps
  along generated paths, and checks that each bounce is on the glass and that nothing is passed
  through. The search looks once a tick, so it could miss a graze that's over within 1/100 s. The
  mirrors' motions, and turning an angle into a direction, are only tested too.

**Every bit is counted once, as traveling, lost or collected.**

- Proved (ledger.stet, attempt.stet): at every tick, the three counts add up to the bits that have
  been fired, and with those still in the lantern they make 400. A bit that's lost or collected
  stays so. A collected bit's path ends at the ruby, and a lost bit's doesn't.
- Only tested: the tick at which a bit stops traveling, the waste and the grade.

**A room is used only after a tested firing time reaches the ruby.**

- This is checked each time that a room is opened, by following every bit of its firing.
- Proved (tested_room.stet): a room passes just when that firing is one hold that the lantern can
  supply, is long enough to fill the ruby, and reaches it with every bit. An attempt can't be made
  in a room that hasn't passed.
- Only tested: that the twelve designed rooms and the first twelve dreams do pass, and that playing
  their firings wastes nothing. If the search for a later dream found no room, opening it would
  show an error.

The proofs are about calls that return. All that the page draws, its controls and the saved results
are only tested. The tests check which notes are played, but not how they sound.

## Where the brief was silent

- The lantern lets out 100 bits a second and holds 400. It shuts when the ruby is full, and an
  attempt ends once it's shut or empty and no light is traveling.
- Light that reaches a full ruby still counts as collected. Light is lost on the wall or an onyx,
  or by fading after twenty seconds.
- Waste is the lost share of the light that was fired, rounded up. A full ruby is flawless at 5% or
  less, bright at 35% or less, and otherwise cloudy.
- Both faces of a mirror reflect. Only its angle matters and not its speed, so after a glancing
  bounce a fast mirror can overtake the light, and leave it on the other side.

## The code

It's all in site/src, and each file's tests and styles are beside it.

| | |
|-|-|
| The rules | geometry, clockwork, room, thread, ledger, tested_room, attempt, progress |
| The rooms | designs, dream, rooms |
| What to draw and play, as plain functions | shapes, ribbon, marks, reel, tune |
| The state | game, levers, replay, loupe, sound |
| The watch | board, watch_case, pieces, light, dial |
| The rest of the page | app, gauges, controls, verdict, tray, miniature, help |

It uses Stet's look, icons, dialog and shortcuts. Space and → are handled by hand, since shortcuts
doesn't report a key's release. It leaves out toasts, because a verdict has to stay beside its
replay; tabs, because choosing a room starts an attempt and doesn't just switch a panel; and
tooltips, because the controls say what they do.
