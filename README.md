# Breathing Holes

A game for the browser. You're a bowhead whale, and a straggling party of belugas depends on the
holes that you break in the sea ice. Get them from the bay to open water before dark, and a map
then traces everyone's route. There are six crossings, and a new one for each date (in UTC).

It's written in Stet, whose pages are experimental. It has been tried only in Chromium.

    stet run --watch    # serves it at http://127.0.0.1:8080, and needs Node 22.15 or later
    stet prove
    stet test           # the page's tests need Chromium

## Playing

- **Hold** Space, ↑, the button or anywhere on the sea to rise, and let go to dive. A deeper start
  hits harder, but the whale swims on as it dives, so hard blows land far apart.
- **Read the light.** A ring shows where you'd strike, and how many centimeters you'd break. Ice
  that's brighter than the ring gives way. Snow darkens ice without making it stronger.
- **Mind the flags.** Each shows how far one beluga can get. Make the next hole on the dashed
  line before the nearest. A blow within 5 m of an old hole only reopens that one.
- **Watch their breath.** The bar on each beluga's card is the breath that it has left.
- **Look ahead.** Each card also says how that beluga's day will end if no more blows land. A hole
  that will freeze too soon is marked in red, so go and renew it.
- **Hurry** with F, or the button, once everyone who's out will get through.
- **Turn** with ← and →, or the button, to close a gap or reopen a hole.
- P or Escape pauses, though Escape first closes a tooltip that's showing. R starts again, and M
  mutes. On a touch screen, Turn, Pause and Mute work while another finger is down. A dialog's
  buttons need it lifted.

There's a star for getting anyone through, one for everyone, and one for doing that within par.
Your best on each crossing is kept in the browser.

## Screens

The smallest screens are 280 by 653, 320 by 568 and 375 by 553 upright, and 568 by 320 and 740 by
280 held sideways. That's with the browser's usual size of text, and larger text may not fit. During
a crossing:

- Every card, count, label and button that's laid over the sea is whole, on the screen and
  uncovered.
- The whale is never behind a card, a count, the advice or a button. Its depths are squeezed to fit
  above them, and a deeper whale is still drawn lower.
- The nearest flag's name stands above the holes' clocks, and is always wholly on the screen. On a
  phone, the clocks of two holes that are within about 10 meters can overlap each other.
- On a short screen, the ice is drawn lower. That keeps the title, the daylight clock, the blows,
  the strip and the advice clear of the holes' clocks, the flags, the ring and the warning marks.
- A screen that's 520 pixels high or less has no cards, and its instructions leave them out.
- On one that's under 360 pixels wide, the cards stand three to a row, and the red tag at the
  screen's edge has just its arrow and its seconds.
- Where the cards are above the buttons, Hurry appears between Turn and Hold to rise.

## The rules

1. A follower sets out only for a hole that it will reach before it freezes, with a second and a
   half of breath to spare, allowing for drift. It takes the farthest such hole, once it has rested.
2. Otherwise it waits. After 15 seconds of that it turns back, if the holes will last it all the
   way to the bay, taking the farthest each time and resting at each. It looks for no other way
   home, and otherwise goes on waiting.
3. A follower's flag stands a breath beyond the end of its chain of holes, which starts at the hole
   that it's at or bound for. Flags go by the holes as they are now, and don't look ahead. A blow
   moves a flag on if the chain ends at a hole farther seaward just after it than just before, or
   now reaches the sea. Reopening a frozen hole counts like making a new one.
4. A blow that breaks through starts a follower's 15 seconds afresh if it moves that follower's own
   flag on, at any distance, or lands within 70 meters of the hole that it's at or bound for. No
   other blow does, and nor does a flag that moves by drift. One that has set out on its last swim
   home is past saving.
   - If it's swimming back toward the bay, it then turns round on the spot. It swims at its usual
     speed to the hole that it just left, rests, and goes on as usual. What it hears is judged
     before it turns, and from the turn it's bound for that hole. One that's swimming seaward keeps
     its course.
   - **It doesn't turn round if it has gone too far to get back safely,** which is with a second and
     a half of breath to spare and before the hole freezes. It then finishes its swim, and rests
     before it comes on. The owner's ticket made no such exception, but without it a beluga that
     turned late in a swim would drown.
   - The way out and back is one swim, on one breath, and the table counts the meters of both.
5. A follower keeps its own hole open, until 8 seconds after it leaves. So nobody drowns, and one
   with no way on or back is still waiting at nightfall.
6. A blow breaks 5 cm of ice for each meter of the rise, up to 150 cm. A lesser blow does nothing.
   Force that's left over makes the hole last longer.
7. Holes drift with the ice and freeze over. A blow within 5 meters of an old hole reopens that
   one, through young ice that's never thicker than what was there before. If it's that near to two,
   it reopens the last to freeze. Coming up in a hole that's still open renews it, and counts
   against par. Coming up that near to the bay or the sea isn't a blow.
8. Every follower is always counted as traveling, waiting, returned or through.
9. At nightfall, those under the ice finish their swims, and nobody else sets out.
10. The star for getting anyone through is kept from the moment that the first follower is through,
    even if you then start again, go to the menu or close the page. The other two come when the
    crossing is over. A star that you've won is never lost, and the pilot that plays behind the menu
    never earns one.
11. By day, "The way is open." comes before all other advice, and is said just while somebody is out
    and everyone who's out will get through. Then come a follower who's turning back, one who has
    given up, ice that held, and a hole at risk. That names the follower whose hole will freeze
    first, allowing for those who will keep it open. Among equals, it's the first in the party. If
    there's no flag and no warning, it names the first who's out and won't get through.
12. The map is a map of the ice, so it shows each hole on its own piece of ice, and no drift. Its
    meander from side to side is only decoration. A swim on which a follower turned round is a
    dotted spur from its hole, as far as it got.
13. The forecast is how each follower's day would end if no more blows landed. A rise counts only
    once it lands. Unless another blow breaks through or you end the day, it comes true: the
    outcome, the time and the reason. A follower is *out* until it's through or has returned.
14. A follower that doesn't get through has one reason, which is judged in the last tick that it
    counts down its 15 seconds: when they run out, or in the last tick of light.
    - *Frozen:* a hole ahead is within its breath, but is frozen, or would be before it arrived. Of
      several, the last to freeze is to blame, and of those that freeze together, the first made.
    - *Gap:* there's no such hole. The table says how far the nearest open hole ahead, or the sea,
      lay beyond its reach, allowing for drift, in meters rounded up.
    - *Out of light:* it never counts, or sets out seaward afterwards. Turning round counts as that.
15. A card's seconds run to the follower's arrival or to that last tick, rounded up.
16. A hole is at risk while it's open, and to blame for a Frozen that's still to come. It's marked
    on the sea and the strip. While it or its clock is out of sight, the edge of the screen shows
    its direction and the seconds on its clock.
17. Hurry is offered while somebody is out and everyone who's out will get through, and runs the day
    four times as fast. Pressing it again, holding to rise, pausing or starting again ends that, and
    it can't start during a hold.
18. Looking ahead and hurrying change nothing that happens.
19. The nearest flag's dashed line starts 5 meters past the hole, or the bay, that the flag is
    reckoned from. It ends at the flag, or 5 meters short of the nearest hole ahead that's too far
    for that follower, whichever comes first. Too far allows for that hole's own drift. A frozen
    hole counts, and so does the sea. One that's within reach doesn't, since reopening it helps.

The ring marks the piece of ice that the whale will strike, allowing for its drift. It doesn't allow
for a turn on the way up, for young ice growing by up to 2 cm meanwhile, or for the centimeter or
two that neighboring pieces shift against each other.

## What's proved, and what's only tested

These are proved of the rules, however the whale is played, unless the program stops on an error
such as a number overflowing. They say what happens, and not what the page shows of it. A *tick* is
a fiftieth of a second, and a *slab* is a two-meter piece of the ice.

**The followers**

- A follower never has less than a second and a half of breath, and a swim uses it tick by tick.
- A waiting follower's hole is open, and stays so for 8 seconds after it leaves. A traveling one
  meets its hole where that has drifted to, before it freezes.
- By day, a rested follower sets out for the farthest hole ahead that it can safely reach, if there
  is one, unless it's turning back. Nobody sets out after dark.
- It turns back only when its 15 seconds have run out, and only if there's then a chain of safe
  swims to the bay, with time to rest between them. That it does turn back then, and gets home, is
  only tested.
- A follower hears a blow that breaks through just when that moves its flag on, or lands within 70
  meters of the hole that it's at or bound for. Hearing one starts its 15 seconds afresh.
- A chain of holes that falls short of the sea ends at the first hole with no way on. A blow that
  gives that hole a way on is always heard, unless the follower is on its last swim home.
- That the flag is drawn a breath past that hole is only tested. A flag isn't a promise: a hole made
  just inside it can drift out of reach before the follower gets there.
- Given a flag and the hole that it's reckoned from, the dashed line starts and ends as rule 19
  says. No point between its ends is within 5 meters of a hole that's too far, or of one that the
  chain already passes. That goes by the holes as they are now. Drawing it is only tested.
- A follower that hears a blow turns round just when it's swimming back, isn't on its last swim
  home, and can safely get back to the hole that it left. It gets there as soon as its speed allows.
  A blow changes no other swim.
- Nobody jumps: a blow moves no follower, and none ever goes faster than its own speed. The paths
  that are drawn on the sea and the map are only tested.
- The four counts add up to the party. Nobody joins or leaves, and whoever is through or has
  returned stays so. Each route is an unbroken chain of swims from the bay to where its follower is.

**The whale and the ice**

- A crossing starts with its level's daylight, and with no air but the bay and the sea. Those are at
  the two ends of the ice, and don't freeze for at least 24 hours.
- A rise goes up while the button is held, and its blow is settled where it starts, at 5 cm a meter.
  By day, that blow lands just when and where the whale reaches the top.
- The blow has to break the slab there, or a hole's young ice if that's thinner. Snow isn't counted.
  Within 5 meters of the bay or the sea, it does nothing. How thick each crossing's slabs are, and
  how they drift, is only tested.
- A blow that's great enough opens one hole there, and a lesser one changes no hole. A new hole
  drifts with its own slab, and lasts a second longer for each 5 cm of force that's left over.
- Nothing else makes a hole or reopens a frozen one, and nothing makes a hole freeze sooner.
- The rules remember rightly whether each hole was open at each tick since it was made. That the map
  draws this is only tested.

**The forecast**

- A forecast comes true, unless another blow breaks through or you end the day. Every follower ends
  where and when it said, by the same route, and with the same thing in its way. Looking ahead
  changes nothing that happens.
- What's in a follower's way is judged only while it counts down its 15 seconds. It's the last to
  freeze of the holes ahead within its breath, or else the gap to the nearest air. That stands until
  it counts again, sets out seaward or turns round.
- While the sea is ahead of a follower, a hole that would outlast a whole breath is never blamed,
  and air within its reach is never called too far.
- The way counts as open just while somebody is out, and everyone who's out is forecast to get
  through.

**The result**

- A crossing is over just when everyone has finished, or it's dark and nobody is under the ice.
- The stars are awarded as described above. The first is never taken back as the day goes on, and
  the other two come only once it's over. Noting a result never lowers the stars that were kept, or
  changes another crossing's.

The proofs take each beluga's speed and breath as given, and none covers the page. So these are only
tested:

- That keys, touches and time reach the rules, and that the counts, the table and the stars show.
  Mute and Pause are pressed in each way beside each kind of hold. No test has a pen.
- That the page makes a new forecast when a day starts or is ended early, and how the cards and the
  table get their words and figures. Each outcome, time and reason is compared with what an onlooker
  then sees, over 120 drawn days.
- The table's swims, meters and least breath.
- Which holes are at risk, and in what order, over 300 drawn days, and their marks. The marks' red
  is read back from the picture, but the words at the screen's edge only from the code behind them.
- How a turn shows. One day's strip, card, table and spur are read back from the page. That a
  turning beluga never jumps on the sea or the map is checked tick by tick on two days, from the
  code behind the pictures.
- What's said under Screens, on 14 sizes from those smallest up to 1920 by 950. The whale is read
  back at its deepest and during a rise, and its outline is checked in 714 poses on drawn sizes.
  The overlay is measured at six moments that have its widest words. The flag's name is compared
  with a clock and with the overlay. On two phones, the advice is read back clear of a marked hole.
- That the dashed line is drawn between its ends, which is read back on three days.
- Hurry: its speed, each way to press it and to end it, and that a hurried day ends as forecast.
- That the dialogs open at the top on four sizes of screen.
- That the first star is saved as soon as it's won, and that the pilot saves none.
- How the whale dives and turns, the flags, the advice, and saving. Who's said to be turning back is
  compared with where they then go, over 300 drawn days, and whom the advice names is checked with
  the party in 40 orders.
- That ice brighter than the ring gives way. The shades are compared for every blow and thickness.
  The ring is read back at four depths, and the ice every half meter across one screen of five
  crossings, including young ice where two holes overlap. The ring's place is compared with the ice
  that's then struck, in three winds on the page and on all six crossings in the rules.
- The map. Its holes, failed blows, routes and names are read back on three crossings, two of them
  on a phone as well. Of the tracing, only one hole's freezing and reopening is read back. Names are
  checked for overlap on four sizes of map, for each second at which the pilot's day could end.
- That the crossings can be won. A pilot that plays by itself wins three stars on each of the six.
  Each date's ice is checked as it's made, and offered only once the pilot has brought everyone
  through it.

The sound runs in the tests, but nobody has listened to it.

## The code

| In site/src | |
|-|-|
| rules/ | The game, with no vars or views. Start with party.stet and follower.stet. forecast.stet looks ahead. |
| draw/ | The two canvases: picture.stet paints the sea, and map.stet the final map. |
| views/ | The menu, the dialogs, the overlay and the results. |
| game.stet, keys.stet, sound.stet, progress.stet | The frame loop, the keyboard, sound and saving. |

It uses Stet's look, icons, dialog, tooltips, shortcuts and data_table. It leaves out toasts, since
advice has to go the moment that it stops being true and not after a set time. It also leaves out
the shortcuts' help sheet, since the briefing explains the keys along with touch.
