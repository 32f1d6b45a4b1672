# Changing Horses at a Gallop

This is a game for the browser, in which you ride a mail relay and change horses without stopping. You carry the mail two kilometers over the grassland, and it's due at sunset, in 2:35. One horse would tire too soon, so at each of five stations a groom lets a fresh one go ahead of you.

To start it, run this in the project's folder, and open the address that it prints. It needs Stet, and Node 22.15 or later.

    stet run --watch

## How to ride

Choose "Take the mail" on the title screen. Your horse, the *mount*, is marked in red, and the fresh horse in blue. Draw alongside the fresh horse, and match its speed and its stride. A gauge shows each of those three measures, and turns green when it's within its limit. Step across when all three are green. A *hint* above the trail always says what to do next.

| Keys | What they do |
|-|-|
| ← → | Rein in, or urge on. Left alone, a horse holds its speed while its *wind*, or stamina, lasts. |
| ↑ ↓ | Steer. |
| A, D | Lengthen or shorten the stride while held, which slides your horse's rise and fall against the other's. |
| Space | Step across. |
| Esc | Pause. |
| M | Turn the sound on or off, on any screen, except while typing in the Route box. |

The buttons on the page do the same for a finger or a mouse. On a keyboard with no Latin letters, use the keys in the places of A, D and M.

A ride ends with the delivery *slip*, which shows your time and the hoofprints that led up to each change. You can also practice one change at a time. Each such attempt is a *try*, and ends with a *card* that says how it went.

### Your first change

1. Type 7 in the Route box, and choose "Take the mail". You set out on Quill, at 36 km/h.
2. Hold → for the first second, which brings Quill to 45 km/h. Then hold no key, whatever the hints say.
3. At 0:09.2, the groom at Lone Elm lets Ginger go, and the gauges begin to read.
4. By 0:18.0 you're alongside, and the hint says "Step across!"
5. Press Space at 0:18.4. The message is "Narrow change! Ginger has the mail."

If you hold → a little more or less than that, the times will differ. If the gauges don't all turn green, do as the hints say.

## The rules

### Time and routes

The game moves in *ticks*, 50 to a second, so the same keys on the same ticks always give the same ride. Below five frames a second, the game and its clock slow down, and don't jump ahead.

A route's number, from 1 to 9999, decides its ground and its horses, so a link such as `?route=42` gives a friend the same ride. The logbook keeps your best time on each route, in your browser. It skips a saved row that it can't read, and keeps the rest. Storage that can't be read at all counts as an empty logbook.

### Changing horses

- A step succeeds only when distance, speed and stride are all within the limits on the gauges. The mail changes horses in that instant, and the leap that you then see is only a picture.
- The horses get shyer along the route. A shyer horse has tighter limits, wanders more and shies sooner.
- A change is graded by the measure that came nearest to its limit. It's "Seamless" if every reading is at most 65% of its limit, "Clean" if every one is at most 90%, and otherwise "Narrow".
- A press outside the limits is a *false step*. You stay in your saddle, the fresh horse shies, and you're locked out for a second, even if the gauges turn green.
- A fresh horse turns for home at a flag 310 m past its station. You ride on, and the slip says "Missed".
- On the slip and the card, each reading has its limit beside it, and each diagram has a bar that shows 5 m of trail.

A press that would be a false step is *forgiven* if the hint said "Step across!" on any of the 25 ticks before it, which is half a second.

- A forgiven press isn't counted, the horse doesn't shy, and there's no thud, message or lockout.
- It waits for up to 50 ticks, and counts as an ordinary press on the first of them on which a step would succeed. Meanwhile the "Step across" button looks held down, and more presses do nothing.
- It's dropped without a message of its own if those ticks run out, or if the horse turns for home.
- A pause holds up both times, and slower practice stretches them.

### Obstacles

Obstacles come in clumps. Riding over one is a *stumble*, which costs speed and a tenth of a full wind.

A *loose* horse is one with no rider, whether it's fresh or has been left behind. It sees obstacles up to 36 m ahead, and always picks open ground. A fresh one holds back if running on would leave it no room to turn.

### Hints and messages

- The hint says "Step across!" exactly when a step would succeed.
- At any other time, if holding your line would trip your mount within 30 m, the hint is a warning. It names the nearest such obstacle and the way round, as in "Thorn bush ahead: steer up". Your line includes the drift that's left when you stop steering.
- The way round is the nearer side, unless that would trip you, meet the fresh horse, or leave little room to overshoot. If the fresh horse is in the only good way, the hint says to rein in.
- Only where steering from 30 m would trip you, the warning comes sooner, as early as 36 m before the clump begins. If steering alone still isn't enough, it asks for two keys, as in "Thorn bush ahead: rein in and steer down".
- So with no other horse near, doing at once as the hint says from 36 m before a clump gets you past all of it, from any line and at any speed.
- No other hint steers you toward the path of an obstacle that's within 30 m ahead and 1.35 m to that side. It says to hold your pace instead. It also holds you back from the fresh horse's tail, if giving way to that would put you in an obstacle's path.
- The hints name the stride that gets you in step sooner, which can be the long way round.

A *message* says what has just happened. It shows for three seconds, on the line between the trail and the gauges, and only while you're riding. A new one replaces it at once, and has its own three seconds, even if the words are the same.

Every new ride or try starts with no message, no press waiting, and no hint to be late for.

### Practice

A try is ridden by the same rules as a timed ride, but never changes the logbook.

- "Practice", on the title, lists the stations of the route in the Route box. A try starts 60 m short of one, on the previous station's horse, at 36 km/h with half its wind. It's on the line that a ride starts on, or the open one that a loose horse would pick instead.
- "Practice this", on the slip, starts from your ride as it stood after the tick that first brought you within 60 m of that station. The same keys on the same ticks end as that station did.
- The *tempo* is full, three-quarter or half speed, and changes only how fast a try's ticks pass. A reload goes back to full speed, and a timed ride always runs at full speed.
- A try stands still for one real second, which a pause holds up. Keys that are down by then count from its first tick, even if you pressed them before the try began.
- It ends at a good step, or when the horse turns for home. The leap plays out, but the clock has stopped and nothing more counts. If you pause in the leap and start over, the change still counts as made.
- The card shows the station as the slip would, the try's false steps and stumbles, and how long each gauge was green, rounded up to a tenth of a second. For a miss, "Work on" names the gauge whose time reads least, with ties going to distance and then speed.
- "Made 2 of 3" counts the finished tries at this station since you left the title or the slip.
- On the card, Enter is "Again", unless you've tabbed to a button that would do something else. Esc is "Done", which goes back to the title or to your slip, as "Give up" does. A late press of Space does nothing.

### Touch

- A touch presses nothing on a card, a slip, the pause menu or the title if it began before that appeared, however long it's held.
- When a try or a ride ends, the card or the slip also ignores a touch that begins in its first half second of real time. Keys and the mouse work at once.
- Pause and Sound act once for each tap, as the finger lifts, whatever other fingers are down. The buttons of a menu, the card and the slip need the other fingers to be lifted first.

### Limits

- A horse that you leave too near an obstacle for any steering to save it still stumbles. It doesn't jump, and a step on three greens is never refused for its sake.
- The fresh horse can nudge you into an obstacle, with too little warning.
- If you leave a warning too long, or steer into an obstacle's path within 36 m of its clump, there may be no way past. The hint then still names a side.
- The warnings suppose that you urge on when you're told to. If you ignore "urge on", you may rarely be told to rein in where steering would have done.
- If a best time can't be saved, Stet's own notice of that comes with the slip, and can lie over the controls of the next ride.
- A screen under 320 px high may need scrolling.
- On a phone that's held sideways, the hint lies over the near part of the trail. The three lamps above the fresh horse, which repeat the gauges, can pass under the clock or the two buttons in the top corners.
- A browser without CSS anchor positioning shows a message at the top, over the map.
- Stet's pages are experimental, and the game has been tried only in Chromium.

## What's proved, and what's only tested

A try is a ride that starts partway along, so what's proved of a ride holds in practice too. No rule depends on a check at run time.

The page around the rules is only tested: what it draws and says, that it fits phones and larger screens, and that it hands the rules your keys, your chosen station and your time. It's also only tested that the game never crashes or hangs. The tests run the sound code, but nobody has listened to it.

**A change succeeds only when distance, speed and stride are all within the displayed limits.**
- It's proved that, unless you're in a leap or locked out, a step succeeds exactly when the three readings are within the limits that the gauges are given. The horses then really are that close, with no help from rounding. The limits are those of the station's horse, both before and after it's let go.
- It's proved that every change in a ride's record is within the limits of that station's horse, and that the mail is on the horse that you last changed to. A good step records the two horses as they were, and the time.
- It's only tested that each groom lets the horse go, that a lockout ends, and how a change is graded. What the gauges and the marks on the trail show is tested for every kind of horse, but the readings' figures and the lamps only at the first station.

**The rider and the mailbag belong to exactly one horse at a time.**
- One field names the horse that carries both, so they can't be apart, on two horses or on none.
- It's proved that this horse is never also a loose one. A good step moves both to the fresh horse, and turns the old one loose. A failed step leaves them where they are. So does the passing of time, unless a forgiven press makes its step.
- It's only tested that the canvas shows one rider with the mailbag, on the right horse.

**A loose horse always picks open ground over a visible obstacle.** The proofs cover every tick of a ride, on any ground, and footing.stet defines their terms.
- It's proved that a loose horse has always picked a line with no visible obstacle on it, and that there always is such a line.
- It's proved that it never runs into an obstacle that it could have dodged. If there's a way through the next 34 m by pulling up and steering as hard as a rider can, it doesn't stumble there.
- It's proved that it moves toward its line by 22 mm a tick, or 72 mm if it's startled or off open ground. It waits instead if that would take it from a clear path into that of an obstacle within 12 m. It departs from this only as far as it must to get further without a stumble.
- It's only tested that a fresh horse never stumbles, and that one that you leave stumbles only close by. Which open line a horse prefers, and a fresh horse's pace, are only tested too.

**The hints say when to step, and warn of obstacles.**
- It's proved that the hint's words are "Step across!" exactly when a step would succeed.
- It's proved that at any other time, an obstacle in the mount's path within 20 m brings a warning, of that one or a nearer one. A warning is always of a real obstacle, whose path the mount is in or within 252 mm of. No other hint says to steer toward a path that's within 1.35 m, if its obstacle is within 20 m.
- Beyond those 20 m, the warnings are only tested. So are the other hints, all their words, that the way round works with no other horse near, and that it asks no more than it must of a rider who follows the hints.

**A press that's a moment late is forgiven.**
- It's proved that from a tick on which the hint says "Step across!" through the 25th after it, no run of presses and keys makes a false step. A press outside the limits is forgiven only in that time. It then just waits, and more presses do nothing.
- It's proved that you change horses only at a press, or within 50 ticks after a forgiven one. A waiting press makes an ordinary step, at the end of the first tick on which that would succeed. Until then it's dropped only when its 50 ticks are up or the horse has gone.
- The page's part is only tested: the key and the button, the messages, the card, pausing, each tempo and starting over. That there's no thud isn't tested.

**Practice never changes the logbook, and scores each try once.**
- It's proved that the code that records a delivery runs only in a timed ride. That rests on Stet's experimental model of a page. It's only tested that nothing else writes to the logbook, and that you go back to the same slip.
- It's proved that a start from the title has the place, horse, speed and wind that are given above, and no obstacle beside it or on its line within 36 m. The ride that's kept for "Practice this" is proved to be an exact copy, taken within 60 m of its station. It's only tested that it's taken on the first such tick, and that the same keys then give the same change at each tempo.
- It's proved that a try that has ended is counted once, and as made only if it was a change. Its score then stays as it is until the next try. "Work on" picks the least of the three green times, with ties as above.
- It's only tested that the end of a try is noticed when it comes, that the card's times and counts are right, and that a timed ride runs at full speed.

**The mail never stops, and the logbook keeps your best time.**
- It's proved that the mount moves forward and the clock counts on every tick until the mail is delivered. A fresh horse turns for home in just the tick that takes the mount to its flag.
- It's proved that a route's best time is the quicker of the old one and the new. When the logbook is read, each route keeps the quickest of its rows that can be read, and no time is made up.
- Reading a single row, saving, and the slip's figures, diagrams and "On time" stamp are only tested.

**A message that shows is the newest one of this ride or try.** The compiler checks that only one action shows a message. It's only tested that a message replaces the last, that each new ride or try clears it, and that it covers no horse, gauge or control.

**A touch that began before a card, a slip or the pause menu appeared never presses anything on it.** This and the other rules of touch are only tested, with emulated touch and no real phone.

**Every route can be won.** This is only tested, with the autopilot that rides behind the title. `stet test` tries some routes, and slow/every_route.sh tries them all. On a sample of routes, it's also tested that a rider who follows the hints at once, and urges on at "Ride for the post office!", is always on time.

## The code

    stet prove
    stet test            # the page tests need Chromium
    slow/every_route.sh  # after a change to the rules

- site/src/rules has the game, in whole millimeters and ticks, with no vars or views. Start at ride.stet. A loose horse looks ahead in dodge.stet. The hint is chosen in coach.stet, and its warnings come from lookout.stet. A try's score is kept in practice.stet.
- site/src/paint draws the canvas. Start at scene.stet.
- site/src has the state and the views. Start at game.stet, which says what screen is up and what kind of ride is on. session.stet runs practice, ticker.stet turns time into ticks, and player.stet gives a ride its sounds and messages.

Tests are filed beside what they test, and five files hold what they share. playing.tests has steps on the page, and riders.tests has the rider who follows the hints. shadow.tests rides a twin beside the page, stills.tests reads the canvas, and rules/samples.tests has horses and ground.

The page uses Stet's look, icons, dialog, toasts, shortcuts and data_table. The keys that are held down don't go through widgets/shortcuts, which hears presses and not releases. Its help sheet is left out too, since it couldn't list those keys. The list of stations isn't a data_table, since it's five buttons in the route's order, with nothing to sort or filter. A message is a toast with a hidden button, since no other kind can be taken back.
