# Changing Horses at a Gallop

A game on a 2D canvas. You carry the mail two kilometers over the grassland, and it's due at sunset, in 2:35. At each of five stations a groom lets a fresh horse go ahead of you. Draw alongside it, match its speed and its stride, and step across when the three gauges are green. The delivery slip shows your time, and the hoofprints that led up to each change.

| Keys | |
|-|-|
| ← → | Rein and urge. Left alone, a horse holds its speed while its wind lasts |
| ↑ ↓ | Steer |
| A, D | Lengthen or shorten the stride while held, which slides your horse's rise and fall against the other's |
| Space | Step across |
| Esc | Pause, or leave a try's card |
| Enter | Try again, from a try's card |
| M | Turn the sound on or off, on any screen, except while typing in the Route box |

The buttons on the page do the same for a finger or a mouse. On a keyboard with no Latin letters, use the keys in the places of A, D and M. A route's number is its seed, so a link such as `?route=42` gives a friend the same ground and horses. The logbook keeps your best time on each route, in your browser. It skips a saved row that it can't read, and keeps the rest. Storage that can't be read at all counts as an empty logbook.

It's written in Stet, whose pages are experimental. It has been tried only in Chromium.

    stet run --watch     # serves it, and needs Node 22.15 or later
    stet prove
    stet test            # the page tests need Chromium
    slow/every_route.sh  # after a change to the rules

## A press that's a moment late

- A press that would be a false step is forgiven if the hint said "Step across!" on any of the 25 ticks before it, which is half a second. It isn't counted, the horse doesn't shy, and there's no thud, message or lockout.
- It waits, and takes you across on the first of the next 50 ticks on which a step would succeed. The limits are never eased for it. The message, the grade, the diagram and a card's green times are those of a press on that tick.
- Through the 50th of those ticks, the "Step across" button looks held down, and more presses do nothing. Then the press is dropped without a word. It's also dropped if the horse turns for home, which has its usual message.
- A pause holds up both times, and a slower tempo stretches them. A new ride or try starts with no press waiting, and no hint to be late for.

## Touch

- When a try or a ride ends, a touch presses nothing on the card or the slip if it began before that appeared, or in its first half second of real time. That's so however long it's held. A later touch works as usual, and keys and the mouse work at once.
- Nor does a touch that began before the pause menu appeared, or before you came back to a slip or the title, press anything there. Those have no half second.
- Pause and Sound act once for each tap, as the finger lifts, whatever other fingers are down. The buttons of a menu, the card and the slip need the other fingers to be lifted first.

## Practice

A try is one change, ridden by the same rules as a ride. It never changes the logbook, and a timed ride always runs at full speed.

- "Practice", on the title, lists the stations of the route in the Route box. A try starts 60 m short of one, on the previous station's horse, at 36 km/h with half its wind. It's on the line that a ride starts on, or the open one that a loose horse would pick instead.
- "Practice this", on the slip, starts from your ride as it stood after the tick that first brought you within 60 m of that station. The same keys on the same ticks end as that station did.
- Full, three-quarter or half speed changes only how fast the ticks pass. A reload goes back to full speed.
- A try stands still for one real second, which a pause holds up. Keys that are down by then count from its first tick, even if you pressed them before the try began.
- It ends at a good step, or when the horse turns for home. The leap plays out, but the clock has stopped and nothing more counts. If you pause in the leap and start over, the change still counts as made.
- The card shows the station as the slip would, the try's false steps and stumbles, and how long each gauge was green, rounded up to a tenth of a second. For a miss, "Work on" names the gauge that was green least, with ties going to distance and then speed. It goes by the figures on the card, so two that read the same are a tie.
- "Made 2 of 3" counts the finished tries at this station since you left the title or the slip.
- On the card, Enter is "Again", unless you've tabbed to a button that would do something else. Escape is "Done", which goes back to the title or to your slip, as "Give up" does. A late press of Space does nothing.

On the slip and the card, each figure has its limit beside it, and each diagram has a bar that shows 5 m of trail.

## The hints

- The hint says "Step across!" exactly when a step would succeed.
- At any other time, if holding your line would trip your mount within 30 m, it names the nearest such obstacle and the way round, as in "Thorn bush ahead: steer up". Your line includes the drift that's left when you stop steering.
- The way round is the nearer side, unless that would trip you, meet the fresh horse, or leave little room to overshoot. If the fresh horse is in the only good way, the hint says to rein in.
- Only where that advice would trip you, the hint does more. It warns sooner, as early as 36 m before the clump begins, and if steering alone isn't enough it asks for two keys, as in "Thorn bush ahead: rein in and steer down".
- So with no other horse near, doing at once as the hint says from 36 m before a clump gets you past all of it, from any line and at any speed. If you leave a warning too long, or steer into an obstacle's path after that point, there may be no way past. The hint then still names a side.
- No other hint steers you toward the path of an obstacle that's within 30 m ahead and 1.35 m to that side. It says to hold your pace instead. It also holds you back from the fresh horse's tail, if giving way to that would put you in an obstacle's path.
- The hints name the stride that gets you in step sooner, which can be the long way round.

## What the brief left open

- A shyer horse has tighter limits, wanders more and shies sooner. The horses get shyer along the route.
- A step outside the limits leaves you in your own saddle. Unless it's forgiven, the fresh horse shies, and you can't try again for a second, even if the gauges are green.
- A fresh horse turns for home at a flag 310 m past its station. You ride on, and the slip says "Missed".
- The mail changes horses in the instant of the step. The leap that you then see is only a picture.
- A message shows for three seconds, on the line between the trail and the gauges, and only while you're riding. A new one replaces it at once, and has its own three seconds, even if the words are the same. Every new ride or try starts with none. That place needs CSS anchor positioning. A browser without it shows the message at the top, over the map.
- Riding over an obstacle costs speed and a tenth of a full wind.
- A horse sees obstacles up to 36 m ahead. A fresh one holds back if running on would leave it no room to turn.

## Limits

- If a best time can't be saved, Stet's own notice of that comes with the slip, and can lie over the controls of the next ride.
- The fresh horse can nudge you into an obstacle, with too little warning.
- A screen under 320 px high may need scrolling.
- On a phone that's held sideways, the hint lies over the near part of the trail, and the lamps can pass under the clock or the two buttons in the top corners.

## The rules, and how they're kept

The proofs are about the game's rules, in site/src/rules, and about when the hint says "Step across!" and when a time is recorded. The rules move in ticks, 50 to a second. A try is a ride that starts partway along, so what's proved of the first five rules below holds in practice too. No rule depends on a check at run time.

The page around the rules is only tested: what it draws and says, and that it hands the rules your keys, your chosen station and your time. It's also only tested that the game never crashes or hangs. REVIEWS.md lists the faults that have been found.

**A change succeeds only when distance, speed and stride are all within the displayed limits.**
- Proved: unless you're in a leap or locked out by a false step, a step succeeds exactly when the three readings are within the limits that the gauges are given. The horses then really are that close, with no help from rounding. The limits are those of the station's horse, both before and after it's let go.
- Proved: every change in a ride's record is within the limits of that station's horse, and the mail is on the horse that you last changed to. A good step records the two horses as they were, and the time.
- Only tested: that you get a chance to change. That is, each groom lets the horse go, and a lockout ends after a second.
- Tested, at all five stations of one route, and so for every kind of horse: the gauges' limits and green zones, that a gauge is green just when the horses are within its limit, and, from the canvas, the ring's size and color, the mount's dot and both ribbons.
- Tested at the first station only: the readings' figures, the lamps, and that all of each gauge shows at eight sizes of screen, from 320 px wide.

**The rider and the mailbag belong to exactly one horse at a time.**
- One field names the horse that carries both, so they can't be apart, on two horses or on none.
- Proved: that horse is never also a loose one. A good step moves the rider and the mailbag to the fresh horse, and turns the old one loose. A failed step leaves them where they are. So does the passing of time, unless a forgiven press makes its step.
- Tested from the canvas, at one station: there's one rider with the mailbag, on the right horse, before and after a good step, and during and after a failed one. In the leap there's still just one.

**A loose horse always picks open ground over a visible obstacle.** These are proved for every tick of a ride, for the fresh horse and the one that's left behind, on any ground. An obstacle is visible from 36 m, and footing.stet defines the other terms.
- It has always picked a line with no visible obstacle on it, and there always is such a line.
- It never runs into an obstacle that it could have dodged. If there's a way through the next 34 m by pulling up and steering as hard as a rider can, it doesn't stumble there.
- It moves toward its line by 22 mm a tick, or 72 mm if it's startled or off open ground. It waits instead if that would take it from a clear path into that of an obstacle within 12 m. It departs from this only as far as it must to get further without a stumble.

The rule has a limit: a horse that you leave too near an obstacle for any steering to save it still stumbles. It doesn't jump, and a step on three greens is never refused for its sake. Tested, with one random chase on each route: a fresh horse never stumbles. Tested on generated routes: one that you leave stumbles only within 12 m, where a plain model finds no way out either. Which open line a horse prefers, and a fresh horse's pace, are only tested.

**The hints warn of obstacles.**
- Proved: the hint's words are "Step across!" exactly when a step would succeed. At any other time, an obstacle that's in the mount's path within 20 m brings a warning, of that one or a nearer one. Warnings start at 30 m or sooner, but only those last 20 are proved. A warning is always of a real obstacle, whose path the mount is in or within 252 mm of. No other hint says to steer toward a path that's within 1.35 m, if its obstacle is within 20 m.
- Only tested: that warnings and steers are put into the right words, and that the way round works. With no other horse near, it's tested on generated walls of obstacles, from any line, drift and speed. slow/every_route.sh tries every clump of every route, from both edges and the middle, at 54 and 61 km/h. Both also test that wherever steering from 30 m gets past, a rider who does as the hints say is asked for just that.
- Tested on routes 1 to 100: a rider who only follows the hints stumbles at most 10 times in all, or 200 if acting 0.3 s late. One who acts at once, and urges on at "Ride for the post office!", is always on time.

**A message that shows is the newest one of this ride or try.**
- Checked by the compiler: only one action shows a toast. That it replaces the last is only tested, on drawn runs of messages, and so is that each button that starts a ride or a try clears it.

**A touch that began before a card, a slip or the pause menu appeared never presses anything on it.**
- Only tested, with emulated touch and no real phone: that rule, under each button of the pause menu and the slip and from three riding controls for the card, the half second on each button of the card and the slip, and Pause and Sound with up to three other fingers down.

**A press that's a moment late is forgiven.**
- Proved: from a tick on which the hint says "Step across!" through the 25th after it, no run of presses and keys makes a false step. A press outside the limits is forgiven only in that time. It then just waits, and more presses do nothing.
- Proved: you change horses only at a press, or within 50 ticks after a forgiven one. A waiting press makes an ordinary step, at the end of the first tick on which that would succeed, so the limits above hold for it. Until then it's dropped only when its 50 ticks are up or the horse has gone.
- Only tested, on the page: Space and the button, the held look, the messages, the card, pausing, each tempo, and that starting over drops the press. That there's no thud isn't tested.
- Tested on generated rides, against a plain model that keeps a list of what the hint said. Tested on routes 1 to 100: a rider who follows the hints 25 ticks late takes no false step and makes at least 400 changes, and one who follows them at once has the same times as before presses were forgiven.

**Practice.**
- Practice never changes the logbook. Proved: the code that records a delivery never runs during a try. That rests on Stet's experimental model of a page. That nothing else writes to the logbook, and that you go back to the same slip, are only tested.
- Proved: a start from the title has the place, horse, speed and wind that are given above, and no obstacle beside it or on its line within 36 m. The ride that's kept for "Practice this" is an exact copy, taken within 60 m of its station. That it's taken on the first such tick is only tested.
- Proved: a try that has ended is counted once in "Made 2 of 3", and as made only if it was a change. Its score then stays as it is until the next try. "Work on" picks the least of the three green times, with ties as above.
- Only tested: that the end of a try is noticed when it comes. The green times, the false steps and the stumbles are tested against a plain count on generated rides.
- Only tested: that a ride's keys give the same change in a try, at every station of generated rides, late presses included, and at each tempo on the page, and that a timed ride runs at full speed.
- Tested on routes 1 to 100, from the title: a rider who follows the hints makes at least 490 of the 500 changes, and one who is 13 ticks late makes at least 85 of the fifth ones.

**The clock, the flag and the logbook.**
- Proved: the mount moves forward and the clock counts on every tick until the mail is delivered. A fresh horse turns for home in just the tick that takes the mount to its flag.
- Proved: a route's best time is the quicker of the old one and the new. When the logbook is read, each route keeps the quickest of its rows that can be read, and no time is made up. Reading a single row, and saving, are only tested.

Tested at the eight sizes: no message covers the clock, the map, a button, the hint, a gauge, or any part of the canvas that a horse or the lamps can be in.

Also tested at the eight sizes: a finger can reach every button of the title, the list, the card and the slip, though it may have to scroll down, the longest hint fits, neither the hint nor the map covers the lamps, and both strides show whole.

The slip's figures and diagrams, the other hints, the controls and pausing are tested by playing the page, including whole rides, two of which end on the last tick that's on time and the first that's late. The tests run the sound code, but nobody has listened to it.

That a route can be won is tested with the autopilot from behind the title, which chases a horse as the hints advise, but has its own way round obstacles. On each of the 9,999 routes it makes all five changes and is on time, and no loose horse stumbles. For this and for the random chase, the gate tries some routes, and slow/every_route.sh tries them all.

## The code

- site/src/rules has the game, in whole millimeters and fixed ticks, with no vars or views. Start at ride.stet. A loose horse looks ahead in dodge.stet. The hint is chosen in coach.stet, and its warnings come from lookout.stet. A try's score is kept in practice.stet.
- site/src/paint draws the canvas. Start at scene.stet.
- site/src has the state, in game.stet, and the views. The message is in news.stet, and touches.stet decides which touches count. Page tests check it against a twin ride, from shadow.tests, and read the canvas with stills.tests.

The page uses Stet's look, icons, dialog, toasts, shortcuts and data_table. The keys that are held down don't go through widgets/shortcuts, which hears presses and not releases. Its help sheet is left out too, since it couldn't list those keys. The list of stations isn't a data_table, since it's five buttons in the route's order, with nothing to sort or filter. A message is a toast with a hidden button, since no other kind can be taken back.
