# Reviews

The five bugs below have been fixed. The owner accepted the four other points, and README.md gives them as limits.

## 2027-01-08, at 4899fdb

I played the built page in Chromium, by keys, mouse and emulated touch, and saw each bug below on a real clock. No real phone or other browser was tried.

Nothing was wrong with: presses 25 and 26 ticks late at full and half speed, pausing with a press waiting, held keys, odd text in the Route box and the address, a logbook of 301 routes, bad rows, two tabs delivering, a slower second ride, or going from the slip to a try and back. On the rules alone, no fresh horse stumbled in 3,600 rides with false steps and wild riding, and in 584 warnings with no horse to chase, the way that wasn't named never saved a stumble.

### Bugs

**1. A new message stays hidden while an older one shows, so a good change can read "Not yet".**
- Input: practice Red Butte, the first station of route 20, from the title. Hold just the key that the hint names. Press Space at tick 566 (0:11.4), which is a little early, and again when the hint says "Step across!", at tick 662.
- Right: the second press crosses, so the message should be "… change! Ember has the mail." README.md says that a message shows for three seconds.
- Seen: I'm on Ember, and the message reads "Not yet: 16% out of step." until the card comes. The change's own message never shows.
- Simpler input: take the mail on route 7, hold →, and press Space at 0:09.0 and 0:10.5. At the second press the gauges read 5.2 m, 8.8 km/h and 41%, but the message still says "4.6 m apart, 21.7 km/h off the pace, 45% out of step". The second message appears only at 0:12.0, for half its time. Someone who presses once a second is always told of the press before last, which can name the wrong measures.

**2. On a touch screen, a tap on a riding control can throw away the card or the slip before it's read.**
- Input: at 390 by 844, practice Lone Elm on route 7, and make the change. During the leap, about 0.35 s after the step, touch "Shorten" for 0.3 s.
- Right: the card stays. The finger came down on a riding control before there was a card, and README.md has even a late press of Space do nothing to it.
- Seen: the card shows for 0.2 s, and lifting the finger presses "Done". I'm on the title, and the card and its count are gone. It's the same at 360 by 640. At 320 by 568, "Urge" presses "Again", and "Rein" presses "Next station". A tap that starts just after the card comes does the same.
- The slip too: at 820 by 1180, ride route 7, and touch the upper half of "Steer down" for 0.4 s, starting 0.3 s before the town. The slip shows for 0.15 s, and "Ride it again" is pressed. The time is in the logbook, but the diagrams and "Practice this" are gone for good.

**3. A new timed ride shows the last ride's message.** This one is small.
- Input: on route 7, make the first change, press Escape, and choose "Start over" within three seconds.
- Right: no message, as in a new try, since Quill has the mail again.
- Seen: at 0:00.5, on Quill, "Narrow change! Ginger has the mail." A "Not yet" carries over too, and so does a try's message, by "Done" and "Take the mail".

### Known gaps, for the owner to decide

- **The notice of a failed save blocks a phone's controls.** With storage full, deliver the mail and ride again. At 390 by 844 and 320 by 568, the notice covers the middle of Step across, Rein, Steer down and Urge. It was still there after 40 seconds, and the clock runs while you dismiss it.
- **The fresh horse can nudge you into an obstacle with one tick's warning.** On route 47, do just as the hints say. The hint is "Shorten your stride" until 0:14.6, then "Thorn bush ahead: rein in" for one tick, and you drop from 45 to 25 km/h. Such a rider stumbled 37 times on routes 1 to 1,000. Of the 12 on routes 1 to 250, all were in a chase, and 9 had one tick's warning.
- **A screen that's shorter than the eight tested ones cuts off the controls.** At 740 by 300, the foot of the gauges, Step across and Steer down is off the screen until you scroll.

## 2027-01-08, a second look, at 99a268c

I played the built page in Chromium, and looked where the review above didn't. Its three bugs and its gaps are still open. No real phone or other browser was tried.

Nothing was wrong with: mixing the mouse and the keys, clicks outside the card, a double click on "Done", sorting the logbook and riding from it, blocked storage, a failed save and then a good one, dark mode, four locales, or the layout at 28 more sizes, from 344 to 3,440 px wide. On the rules alone, I followed the hints on routes 1 to 5,000, and rode at every clump of all 9,999 routes from both edges and the middle.

### Bugs

**4. With no other horse near, a warning's way round can lead into a boulder.**
- Input: take the mail on route 4670. Hold just the key that the hint names, and step when told to. At 1:24.6, between stations, the hints have left you at the trail's far edge at 58 km/h, and say "Thorn bush ahead: steer down". Hold ↓ at once, and keep it held.
- Right: no stumble. README.md says "The way round leads past the whole clump", and that with no other horse near it got past every clump that was tried. There is a way: holding ← as well as ↓ from that tick gets past cleanly.
- Seen: the hint says "steer down" for 1.6 s, for a thorn bush, a stump, a thorn bush and a boulder in turn, and never says to rein in. At 1:26.2 I hit the boulder, drop from 55 to 33 km/h, and lose a tenth of the wind. It happened tick by tick and on a real clock. Route 2633 does the same at 1:52.1.
- How often: those are the only two of the 5,000 rides. For a rider who comes up along an edge at 54 km/h, 224 of the 9,999 routes have such a clump, including 12 and 30. From the middle, none has.
- The gate can meet it by chance. Its test "alone, doing as the warnings say gets past every clump, from any line" fails if it draws seed 3386. A copy of its loop also stumbled on 4355, 4664, 6748 and 9179, and on no other.

**5. Pause and Sound ignore a finger while another holds a riding control.** This one is small, and touch was emulated.
- Input: at 390 by 844 or 844 by 390, take the mail, hold "Urge" with one thumb, and tap Pause with the other.
- Right: the ride pauses, as it does for Esc with → held. README.md says that the buttons do the same for a finger, and a second finger does reach "Lengthen" and "Step across".
- Seen: nothing happens, even when the first thumb lifts, and the clock runs on. Sound is the same. Pause works once no other finger is down.

### For the owner to decide

- **On a sideways phone, the hint lies over the near part of the trail.** At 568 by 320, take the mail on route 7 and hold ↓. At 0:24.7, "Stump ahead: steer up" hides most of that stump, and of the thorn bush after it. At 844 by 390 it hides less. README.md promises only that the hint keeps clear of the lamps.
