# Breathing Holes

Breathing Holes is a game for the browser. You're a bowhead whale, and a straggling party of
belugas, the *followers*, depends on the holes that you break in the sea ice. Your job is to get
them from the bay to the open sea before dark. The holes drift and freeze over, so you have to space
them for the slowest swimmer. A map then traces everyone's route. There are six crossings, and a new
one for each date (in UTC).

## Running it

The game is written in Stet, whose pages are experimental. It has been tried only in Chromium.

    stet run --watch    # serves it at http://127.0.0.1:8080, and needs Node 22.15 or later
    stet prove
    stet test           # the page's tests need Chromium

## Winning your first crossing

Choose "Play First Light", and then "Dive". The clock at the top left counts down from 2:00. Hold
Space for two seconds as it turns to **1:56, 1:51, 1:46, 1:41, 1:36 and 1:31**. Keep an even beat,
since Pip, the calf, can only just swim from one of these holes to the next.

After the sixth blow, the page says "The way is open." Luma and Pip are both through by 1:09, and
you have three stars. This command plays the same day without the page. It counts seconds from
"Dive", and its answer ends with `=> 3`, for the stars.

    stet eval site/src/days.tests 'Moves { holds: [4s, 9s, 14s, 19s, 24s, 29s] }.crossing_at(51s).stars()'

## Playing

- **Hold** Space, ↑, the button or anywhere on the sea to rise, and let go to dive. A deeper start
  hits harder, but the whale swims on as it dives, so hard blows land far apart.
- **Read the light.** A ring shows where you'd strike, and how many centimeters you'd break. Ice
  that's brighter than the ring gives way. Snow darkens ice without making it stronger.
- **Mind the flags.** Each shows how far one follower can get. Make the next hole on the dashed line
  before the nearest, which has a name such as "Pip's limit".
- **Watch the cards.** Each follower's card has its forecast, and a bar for the breath that it has
  left. The *strip*, at the top of the screen, shows the whole crossing in miniature.
- **Turn** with ← and →, or the button, to close a gap or to renew a hole that's marked in red.
- **Hurry** with F, or the button, once the way is open.
- P or Escape pauses, though Escape first closes a tooltip that's showing. R starts again, and M
  mutes. On a touch screen, Turn, Pause and Mute work while another finger is down. A dialog's
  buttons need it lifted.

## The rules

A *tick* is a fiftieth of a second, and a *slab* is a two-meter piece of the ice.

**The followers**

1. A follower sets out only for a hole that it can reach *safely*, which is before the hole freezes
   and with a second and a half of breath to spare, allowing for drift. It takes the farthest such
   hole, once it has rested.
2. Otherwise it waits. After 15 seconds of that it turns back, if the holes will last it all the
   way to the bay, taking the farthest each time and resting at each. It looks for no other way
   home, and otherwise goes on waiting.
3. A follower keeps its own hole open, until 8 seconds after it leaves. So nobody drowns, and one
   with no way on or back is still waiting at nightfall.
4. A blow that breaks through starts a follower's 15 seconds afresh if it moves that follower's own
   flag on (rule 11), at any distance, or lands within 70 meters of the hole that it's at or bound
   for. No other blow does, and nor does a flag that moves by drift. One that has set out on its
   last swim home is past saving.
   - If it's swimming back toward the bay, it then turns round on the spot. It swims at its usual
     speed to the hole that it just left, rests, and goes on as usual. What it hears is judged
     before it turns, and from the turn it's bound for that hole. One that's swimming seaward keeps
     its course.
   - **It doesn't turn round if it has gone too far to get back safely,** since it would drown. It
     finishes its swim, and rests before it comes on.
   - The way out and back is one swim, on one breath, and the results count the meters of both.
5. Every follower is always counted as traveling, waiting, returned or through. It's *out* until
   it's through or has returned.
6. At nightfall, those under the ice finish their swims, and nobody else sets out.

**The ice**

7. A blow breaks 5 cm of ice for each meter of the rise, up to 150 cm. A lesser blow does nothing.
   A hole lasts a second longer for each 5 cm of force that's left over.
8. Holes drift with the ice and freeze over. A blow within 5 meters of an old hole reopens that
   one, through young ice that's never thicker than what was there before. If it's that near to two,
   it reopens the last to freeze. Coming up in a hole that's still open renews it, and counts as a
   blow. Coming up that near to the bay or the sea isn't a blow.
9. The ring marks the piece of ice that the whale will strike, allowing for its drift. It doesn't
   allow for a turn on the way up, for young ice growing by up to 2 cm meanwhile, or for the
   centimeter or two that neighboring slabs shift against each other.

**The flags**

10. A follower's flag stands a breath beyond the end of its chain of holes, which starts at the hole
    that it's at or bound for. Flags go by the holes as they are now, so a flag isn't a promise. A
    hole that's made just inside one can drift out of reach before the follower gets there.
11. A blow moves a flag on if the chain ends at a hole farther seaward just after it than just
    before, or now reaches the sea. Reopening a frozen hole counts like making a new one.
12. The nearest flag's dashed line starts 5 meters past the hole, or the bay, where its chain ends.
    It ends at the flag, or 5 meters short of the nearest hole ahead that's too far for that
    follower, whichever comes first. Too far allows for that hole's own drift. A frozen hole counts,
    and so does the sea. One that's within reach doesn't, since reopening it helps.

**The forecast**

13. The forecast is how each follower's day would end if no more blows landed. A rise counts only
    once it lands. Unless another blow breaks through or you end the day, the outcome, the time and
    the reason all come true.
14. A follower that doesn't get through has one reason. That's judged in the last tick that it
    counts down its 15 seconds, which is when they run out, or in the last tick of light.
    - It's *Frozen* if a hole ahead is within its breath, but is frozen, or would be before it
      arrived. Of several, the last to freeze is to blame, and among equals, the first made.
    - It's *Gap* if there's no such hole. The results say how far the nearest open hole ahead, or
      the sea, lay beyond its reach, allowing for drift, in meters rounded up.
    - It's *Out of light* if it never counts, or sets out seaward afterwards, or turns round.
15. A card's seconds run to the follower's arrival or to that last tick, rounded up.
16. A hole is *at risk* while it's open, and to blame for a Frozen that's still to come. It's marked
    in red on the sea and the strip. While it or its clock is out of sight, a red tag at the edge of
    the screen shows its direction and the seconds on its clock.
17. *The way is open* while somebody is out and everyone who's out will get through. Hurry is
    offered just then, and runs the day four times as fast. Pressing it again, holding to rise,
    pausing or starting again ends that, and it can't start during a hold.
18. Looking ahead and hurrying change nothing that happens.

**The advice, the stars and the map**

19. By day, the advice says "The way is open." just while it is, and that comes first. Then come a
    follower who's turning back, one who has given up, ice that held, and a hole at risk. That names
    the follower whose hole will freeze first, allowing for those who will keep it open. Among
    equals, it's the first in the party. If there's no flag and no warning, the advice names the
    first who's out and won't get through.
20. There's a star for getting anyone through, one for everyone, and one for doing that within
    *par*, which is the number of blows that the crossing allows. The first is kept from the moment
    that it's won, even if you then start again, go to the menu or close the page. The other two
    come when the crossing is over. The browser keeps your best on each crossing, so a star is never
    lost. The *pilot*, which is the whale that plays by itself behind the menu, never earns you one.
21. The map shows each hole on its own piece of ice, and no drift. Its meander from side to side is
    only decoration. A swim on which a follower turned round is a dotted spur from its hole, as far
    as it got.

## Screens

The smallest screens are 280 by 653, 320 by 568 and 375 by 553 upright, and 568 by 320 and 740 by
280 held sideways. That's with the browser's usual size of text, and larger text may not fit. The
*overlay* is all that's laid over the sea during a crossing: the title, the daylight clock, the
counts, the strip, the advice, the cards and the buttons.

- Every part of the overlay is whole, on the screen and uncovered.
- The whale is never behind a card, a count, the advice or a button. Its depths are squeezed to fit
  above them, and a deeper whale is still drawn lower.
- The nearest flag's name stands above the holes' clocks, and is always wholly on the screen. On a
  phone, the clocks of two holes that are within about 10 meters can overlap each other.
- On a short screen, the ice is drawn lower. That keeps the title, the daylight clock, the count of
  blows, the strip and the advice clear of the holes' clocks, the flags, the ring and the red marks.
- A screen that's 520 pixels high or less has no cards, and its instructions leave them out.
- On one that's under 360 pixels wide, the cards stand three to a row, and the red tag has just its
  arrow and its seconds.
- Where the cards are above the buttons, Hurry appears between Turn and Hold to rise.

## What's proved, and what's only tested

What's listed here is proved, except where it says otherwise. The proofs hold however the whale is
played, unless the program stops on an error such as a number overflowing. They take each follower's
speed and breath as given, and none covers the page.

- **The followers.** Nobody drowns, jumps or is miscounted, and each route is an unbroken chain from
  the bay. Rules 1 and 3 to 6 are proved, but for the meters in the results. A follower turns back
  only when its 15 seconds are up and it has a way home. That it does turn back then, and gets home,
  is only tested.
- **The ice.** A blow's force, where and when it lands, and the hole that it opens are proved, and
  nothing else opens a hole or makes one freeze sooner. The bay and the sea stay open for at least
  24 hours. Each crossing's thickness and drift, and how the whale dives and turns, are only tested.
- **The flags.** A chain ends at the first hole with no way on. Given a flag and that hole, the
  dashed line's ends follow rule 12, by the holes as they are now. That the flag stands a breath
  past the hole is only tested.
- **The forecast.** It comes true and changes nothing. When the way is open is proved, and so is
  what's in a follower's way, but for ties. While the sea is ahead, a hole that would outlast a
  breath is never blamed, and air within reach is never called too far. Which holes are at risk is
  only tested, and so is the page's making a new forecast when a day starts or is ended early.
- **The result.** A crossing ends just when it should, and gets the right stars. Noting them never
  lowers those that were kept. The rules remember rightly when each hole was open, for the map.

Everything else is only tested. That includes the controls, Hurry, the advice, saving, the results'
figures, all that's drawn, and that brighter ice gives way. The pilot wins three stars on each of
the six crossings in a test. A date's ice is checked as it's made, and is offered only once the
pilot has brought everyone through it. The tests have these limits:

- The pictures are read back on a few days and crossings. Of the map's tracing, only one hole's
  freezing and reopening is.
- No test can read the words that are painted on the sea. The red tag's and a blow's are checked in
  the code behind the picture, and so is a turning follower's path.
- What's said under Screens is tried on 14 sizes, up to 1920 by 950. The advice is read back clear
  of a marked hole on two phones, and the dialogs and the map's names are tried on four sizes.
- No test has a pen. The sound runs in the tests, but nobody has listened to it.

## The code

| In site/src | |
|-|-|
| rules/ | The game, with no vars or views. Start with party.stet and follower.stet. flag.stet places the flags, and forecast.stet looks ahead. |
| draw/ | The two canvases: picture.stet paints the sea, and map.stet the final map. |
| views/ | The menu, the dialogs, the overlay and the results. |
| app.stet, game.stet, keys.stet, sound.stet, progress.stet | The page, the frame loop, the keyboard, sound and saving. |
| layout.stet | How a screen of each size is arranged during a crossing. |
| days.tests, helpers.tests, pixels.tests | How the tests play a day, open the page and read its pictures. |
| controls.tests | The tests of pressing the sea and the buttons. Other tests are beside their code. |

The spec functions, the helpers that only claims use and the tests' `plain_` models look like copies
of the code on purpose. Keep them apart from it, so that one slip can't change both.

The page uses Stet's look, icons, dialog, tooltips, shortcuts and data_table. It leaves out toasts,
since advice has to go the moment that it stops being true and not after a set time. It also leaves
out the shortcuts' help sheet, since the instructions explain the keys along with touch.
