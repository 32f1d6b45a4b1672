# Changing Horses at a Gallop

A game on a 2D canvas. You carry the mail two kilometers over the grassland, and it's due at sunset, in 2:35. At each of five stations a groom lets a fresh horse go ahead of you. Draw alongside it, match its speed and its stride, and step across when the three gauges are green. The delivery slip shows your time, and the hoofprints that led up to each change.

| Keys | |
|-|-|
| ← → | Rein and urge. Left alone, a horse holds its speed while its wind lasts |
| ↑ ↓ | Steer |
| A, D | Lengthen or shorten the stride while held, which slides your horse's rise and fall against the other's |
| Space | Step across |
| Esc, M | Pause, and turn the sound on or off |

The buttons on the page do the same for a finger or a mouse. A route's number is its seed, so a link such as `?route=42` gives a friend the same ground and horses. The logbook keeps your best time on each route, in your browser.

It's written in Stet, whose pages are experimental. It has been tried only in Chromium.

    stet run --watch    # serves it, and needs Node 22.15 or later
    stet prove
    stet test           # the page tests need Chromium

## What the brief left open

- A shyer horse has tighter limits, wanders more and shies sooner. The horses get shyer along the route.
- A step outside the limits leaves you in your own saddle. The fresh horse shies, and you can't try again for a second, even if the gauges are green.
- A fresh horse turns for home at a flag 310 m past its station. You ride on, and the slip says "Missed".
- The mail changes horses in the instant of the step. The leap that you then see is only a picture.
- Riding over an obstacle costs speed and a tenth of a full wind.
- A horse sees obstacles up to 36 m ahead.

## The rules, and how they're kept

The proofs are about the code in site/src/rules, and cover calls that return. That the page never panics is only tested.

**A change succeeds only when distance, speed and stride are all within the displayed limits.**
- Proved: a seated rider's step succeeds exactly when the three readings are within the limits that the gauges are given. The horses then really are that close, with no help from rounding.
- Tested: that the gauges and the lamps show those numbers. The ring and the ribbons on the trail have only been looked at.

**The rider and the mailbag belong to exactly one horse at a time.**
- One field names the horse that carries both, so they can't be apart, on two horses or on none.
- Proved: that horse is never also a loose one. A good step moves them to the fresh horse and turns the old one loose. A failed step, or the passing of time, leaves them where they are.

**A loose horse always picks open ground over a visible obstacle.**
- Proved: every loose horse has always picked a line with no visible obstacle on it, and there always is such a line. It never moves away from that line, gets nearer to it unless an obstacle is within 12 m, and never swerves into the path of one that's up to 12 m ahead.
- Tested, on generated routes: that a fresh horse gets out of the way in time, however it's chased. A horse that you leave less than 12 m short of an obstacle that you were riding straight at can still stumble over it.

Also proved: the mail moves forward on every tick until it's delivered, and adding a time to the logbook never loses a better one. Saving the logbook is only tested.

The slip's figures and diagrams, the hints, the controls and pausing are tested by playing the page, including whole rides. That a route can be ridden on time is tested on generated routes. The tests run the sound code, but nobody has listened to it.

## The code

- site/src/rules has the game, in whole millimeters and fixed ticks, with no vars or views. Start at ride.stet.
- site/src/paint draws the canvas. Start at scene.stet.
- site/src has the state, in game.stet, and the views.

The page uses Stet's look, icons, dialog, toasts, shortcuts and data_table. The keys that are held down don't go through widgets/shortcuts, which hears presses and not releases. Its help sheet is left out too, since it couldn't list those keys.
