# Breathing Holes

A game for the browser. You're a bowhead whale, and a straggling party of belugas depends on the
holes that you break in the sea ice. Get them from the bay to open water before dark, and a map
then traces everyone's route. There are six crossings, and a new one for each date (in UTC).

It's written in Stet, whose pages are experimental. It has been tried only in Chromium.

    stet run --watch    # serves it at http://127.0.0.1:8080, and needs Node 22.15 or later
    stet prove
    stet test           # the page's tests need Chromium

## Playing

- **Hold** Space, ↑, the button or anywhere on the sea to rise, and let go to dive. A deeper start
  hits harder, but the whale swims on as it dives, so hard blows land far apart.
- **Read the light.** A ring shows where you'd strike, and how many centimeters you'd break. Ice
  that's brighter than the ring gives way. Snow darkens ice without making it stronger.
- **Mind the flags.** Each shows how far one beluga can get. Make the next hole before the nearest.
- **Turn** with ← and →, or the button, to close a gap or reopen a hole.
- P or Escape pauses, R starts again, and M mutes.

There's a star for getting anyone through, one for everyone, and one for doing that within par.
Your best on each crossing is kept in the browser.

## The rules

1. A follower sets out only for a hole that it will reach before it freezes, with a second and a
   half of breath to spare, allowing for drift. It takes the farthest such hole, once it has rested.
2. Otherwise it waits. After 15 seconds of that it turns back, if the holes will last it all the
   way to the bay. A hole that's made within 70 meters brings it on again, unless it has already
   set out on its last swim home.
3. A follower keeps its own hole open, until 8 seconds after it leaves. So nobody drowns, and one
   with no way on or back is still waiting at nightfall.
4. A blow breaks 5 cm of ice for each meter of the rise, up to 150 cm. A lesser blow does nothing.
   Force that's left over makes the hole last longer.
5. Holes drift with the ice and freeze over. A blow within 5 meters of an old hole reopens that
   one, through young ice that's thinner. Coming up that near to the bay or the sea isn't a blow.
6. Every follower is always counted as traveling, waiting, returned or through.
7. At nightfall, those under the ice finish their swims, and nobody else sets out.

A flag goes by the holes as they are now, so it can move if a gap widens or a hole freezes before
its beluga gets there. The map is of the ice, so it shows each hole on its own piece of ice and
not where that drifted to. Its meander from side to side is only decoration.

## What's proved, and what's only tested

These are proved, however the whale is played, short of a panic such as a number overflowing:

- A follower never has less than its spare breath, and a swim uses that breath tick by tick.
- A waiting follower's hole is open. A traveling one is bound for where its hole will have drifted
  to, at no more than its own speed, and arrives before that freezes.
- A follower judges a hole ahead to be safe if it's within reach and will be open for a full breath.
- The four counts add up to the party. As time passes nobody joins or leaves, and whoever is
  through or has returned stays so.
- A rise goes up while the button is held, and its blow is settled where it starts. A deeper start
  never gives a softer blow, and one that's a meter deeper gives a harder one.
- A blow that's at least the thickness found at that place leaves an open hole there, and a lesser
  one changes no hole. Finding the thickness, and passing the whale's blow on, are only tested.
- Noting a result never lowers the stars that were kept.

The rest is only tested: that followers do set out and which hole they choose, when they turn
back, the flags, the advice, the stars, and what the page shows. The tests read back the counts,
the table, and chosen pixels of the sea and the map. A pilot that plays by itself wins three stars
on each of the six crossings, and each date's ice is offered only after the pilot has brought
everyone through it. The sound runs in the tests, but nobody has listened to it.

## The code

| In site/src | |
|-|-|
| rules/ | The game, with no vars or views. Start with party.stet and follower.stet. |
| draw/ | The two canvases: picture.stet paints the sea, and map.stet the final map. |
| views/ | The menu, the dialogs, the overlay and the results. |
| game.stet, keys.stet, sound.stet, progress.stet | The frame loop, the keyboard, sound and saving. |

It uses Stet's look, icons, dialog, tooltips, shortcuts and data_table. It leaves out toasts, since
advice has to go the moment that it stops being true and not after a set time. It also leaves out
the shortcuts' help sheet, since the briefing explains the keys along with touch.
