# Reviews

The four bugs below have since been fixed, and so has the wasted blow on the dashed line. The owner
chose to leave the other questions as they are, and README.md gives each.

## 2027-01-09, of c2ce8b8

Two bugs, both in what the screen shows. I found none in the rules, the forecast or saving. Times
are from "Dive", and each hold lasts two seconds.

### Bugs

**1. On a wide screen, the flag's name hides the clock of the hole that the advice warns of.**

- *Input:* First Light, in a window of 1280 by 700. Hold from 7, 12, 17 and 22 s, press ← at 24 s,
  hold from 41 s, press → at 43 s, and hold from 49 s. Look from 57 s on.
- *Right:* the marked hole's seconds can be read. The advice says "Go and renew it", and rule 16
  promises the seconds even while the clock is out of sight. The owner asked for this very clock to
  be kept clear on phones.
- *Seen:* "Pip's limit" is drawn over the clock at 57, 58, 59 and 60 s, as the hole's last six
  seconds run out. The figure can't be read, and it's shown nowhere else. It's the same at 1366 by
  650, and it's partly covered at 844 by 390, 768 by 1024 and 1920 by 950. It takes only a hole
  made a little before the flag, as the instructions ask.

**2. On the smallest phones, Pip's card and a count are cut off.**

- *Input:* start Snowfall or The Deep Cold on a touch screen of 320 by 568.
- *Right:* all six cards are on the screen. README.md leaves cards out only by height, and Pip is
  the one whom the holes are spaced for.
- *Seen:* Pip's card runs from 283 to 334 pixels, so the end of its forecast and of its breath bar
  are lost. At 280 by 653 the whole card is off the screen, with most of Pause and of the count of
  those who are through. At 568 by 320, on any crossing, "Hold to rise" covers the end of that count.

### For the owner to decide

README.md names each of these, but each can hurt a player.

- **A beluga that's too far out doesn't turn round,** though the ticket made no exception. On First
  Light, hold from 5, 10, 15 and 20 s, press ← at 28 s and → at 40 s, and hold from 48 and 53 s. The
  advice says that a new hole would change Luma's mind, and she hears it, but she swims on and ends
  the day stranded. The exception looks right, since turning would use up her breath.
- **A hole made just inside a flag can be too far by the time that the beluga gets there.** On The
  Ridges, play as the pilot does up to its sixth blow, swim on, and hold from 34.42 s. The hole is
  37 cm inside Pip's flag, and the flag moves on, but Pip then finds it 1.15 m too far. The card
  foretells the gap. I saw this on the last four crossings, by up to 1.8 m, in the rules alone.
- **Larger text brings back the fault on short phones.** At 375 by 553, with the browser's text at
  20 pixels and not 16, the advice covers the flag and the clocks at 52 s of bug 1's day. At 24
  pixels, Pause is off the screen too.

### What I tried

- *The rules:* 1,600 drawn days on the six crossings, of up to two minutes each, about 300 of them
  with a turn. Nobody jumped, ran short of breath, was frozen in or was cut off on the way home. No
  blow spoiled a forecast of "Through", and the advice never warned of one who would get through.
  None of 6,321 blows failed where the ring had promised. Today's Ice was made for 672 dates.
- *The built page, in Chromium:* the ticket's cases 1, 2 and 7, The Deep Cold on five sizes of phone,
  pausing again and again, ending the day twice, starting again, Hurry, a pen, and sorting the table.
  Stars saved by another tab were kept, and full storage gave a notice. With six belugas stranded
  and 76 blows, no frame took over 30 ms.
- *Not tried:* any other browser, a real phone, or listening to the sound.

## 2027-01-09, of ebb4c11

A second look at the same code, where the first review didn't go. Two more bugs, both in what a
phone shows. I found none in the rules or saving. The first review's two bugs are still open.

### Bugs

**1. On a short phone, the whale disappears when it dives deep.**

- *Input:* start First Light on a touch screen of 360 by 640, and touch nothing for 6 s.
- *Right:* the whale can be seen. It's what the player steers, the game is about how deep it starts,
  and the advice says "Dive deeper". The ticket names this size of phone.
- *Seen:* the whale is wholly behind Luma's and Pip's cards, as a faint shadow under their words,
  and it stays at that depth until it rises. The ring and its dots still show. It's the same on The
  Ridges at 375 by 553, and on Snowfall at 390 by 664. At 390 by 844 most of it shows. Held
  sideways, the advice hides it instead: at 12 s, nearly all of it at 568 by 320, and about half at
  740 by 280.

**2. On a short phone held sideways, the daylight clock and the flag's name garble each other.**

- *Input:* start First Light on a touch screen of 740 by 280, which is about what a browser's bars
  leave of a phone 360 pixels wide. Touch nothing, and look at 22 s.
- *Right:* "1:38 of light" and "← Pip's limit" can both be read. A screen this low has no cards, so
  that clock is the only word of how much day is left.
- *Seen:* the clock is printed in white across the flag's yellow name, and its figures can't be
  read. The name keeps that place while the flag is off the left of the screen, which is when the
  player has to go back. At 12 s it's under "par 7" instead. At 780 by 304 those two just touch, and
  at 667 by 331 the name is clear.

### For the owner to decide

- **A blow on the dashed line can leave the gap open.** On First Light, hold from 4, 8 and 14 s,
  press ← at 16 s, hold from 21 s, press → at 23 s, and hold from 27 s. The third hole is just past
  Pip's flag. The last blow lands on Pip's dashed line, 2.4 m inside the flag, but it only renews
  that hole. It counts against par, the flag stays, and the advice is "Turn back and close the gap"
  again. That follows rule 7, but the line runs right up to the flag, and the instructions don't say
  to keep 5 m from an old hole. A blow on the line was spent like this on 25 of 600 drawn days.
- **Escape doesn't pause while a tooltip is showing.** Rest the pointer on Mute, and press Escape.
  The tooltip goes and the day runs on. That's usual for a tooltip, and a second press pauses, but
  README.md gives no exception.

### What I tried

- *The rules:* 600 drawn days on the six crossings, of up to 100 s, with a player who overshoots and
  goes back. Nobody who was said to be turning back was forecast to get through, nobody who returned
  was told that the light ran out, and no gap was zero or less. The nearest flag never stood past
  the sea's edge.
- *Saving:* a record that was cut short or held four stars was kept aside, and new stars were saved.
  With storage blocked, the game played on and gave a notice.
- *The built page, in Chromium:* the menu, both dialogs, the map and the table on three small
  phones, and play on five sizes of phone held sideways and in two low windows. Double clicks and
  taps on the menu, a double click on Pause, Enter held on Pause, and the keys after Hurry and "Try
  again" all did no harm. One day had the same outcomes, swims and meters at 4, 30 and 144 frames a
  second, and started no tone when muted. Today's Ice opened within 90 ms on each of 200 dates.
- *Not tried:* any other browser, a real phone, a screen reader, or listening to the sound.
