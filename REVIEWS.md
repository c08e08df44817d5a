# Reviews

Bugs 1 to 3 of the first review, and 1 and 2 of the second, have been fixed. The owner has chosen to
leave the rest, and what the questions ask about, as they are. README.md lists those as known limits.

## 2027-01-08, at 11a3008

Tried in Chromium, on its software GPU, in six window sizes: tooltips and Undo during a cascade,
keys in dialogs and with the GPU lost, double clicks, a second try at a shift, stale hints, damaged
bests, and storage that's full for one win and free for the next. Sixty random moves on the page,
with 25 undos among them, kept every island balanced and every open line at 0 MW, and each undo put
everything back or was refused for heat. Without the page, 1,500 random games with undos gave no
panic. No bug was found in the grid's rules, the stars or the bests. All five below are in the page.

### Bugs, worst first

1. **A line's tooltip goes on showing the megawatts that it opened with.**
   - Input: at 1366 by 768, in "Wait for night", switch off Highfell–Elk Ford, press Start, and rest
     the pointer on Havnby–Sundby's label for twelve seconds.
   - Right: it follows the line, which carries 65 MW after six seconds and trips after nine.
     SPEC.md says that an open line carries nothing, and only the tooltip gives a line's megawatts.
   - Seen: "Havnby–Sundby: 1 of 30 MW" throughout, while the label under it read 217%, and then
     "tripped".

2. **After a refused undo, the page scrolls back to Undo every second.**
   - Input: on a phone of 390 by 664, in "Wait for night", switch off Highfell–Elk Ford and press
     Start. After two seconds, switch off Raven Pass–Havnby, and tap Undo, which is refused for heat.
     Scroll down to the levers.
   - Right: the page stays where it's put, since the player needs the levers while the clock runs.
   - Seen: within a second it jumped back 510 pixels, which took the gas lever out of the window.
     At 844 by 390, scrolling up to the map jumped back 420 pixels, three times out of three. At 1100
     by 500 the desk did the same, and at 390 by 844 the jump was 39 pixels.

3. **One tap on a town stops the caption from reporting overloads, even in a shift with no cable.**
   - Input: at 390 by 844, in "Share the load", switch off Raven Pass–Havnby, press Start, tap Elk
     Ford once, and wait 18 seconds.
   - Right: "Elk Ford–Havnby is overloaded, and heating up.", as before the tap. There's nothing to
     forecast, and README.md's rule is that the caption then reports an overload.
   - Seen: "Take the cable from Elk Ford to another town or station.", while that line stood at 106%
     and then tripped. This shift has no cable to take.

4. **A click on Undo is lost if its tooltip's words change while the button is held down.**
   - Input: at 1366 by 768, in "Wait for night", switch off Highfell–Elk Ford and press Start. After a
     second, switch off Raven Pass–Havnby. Press Undo while it says "cold in 1 second", and let go
     once the line is cold.
   - Right: the line is switched on, since the button is enabled and the undo is allowed by then.
   - Seen: the line stayed off, with no refusal, and Undo still offered to switch it on.

5. **The last game's trips are announced in a new game.**
   - Input: at 1366 by 768, in "Wait for night", switch off Highfell–Elk Ford and press Start. After
     six seconds, press "Give up", "Try again" and "To the grid", a second apart.
   - Right: no toast, since the game starts afresh and nothing has tripped in it.
   - Seen: three toasts came back for up to three seconds. One said "Raven Pass–Norwick has tripped."
     while that line was on, at 64%, before the first tick.

### For the owner to decide

README.md and the claims allow all of these.

- **Should a hint go when following it would waste a repair?** In free play, wait 76 seconds, set gas
  to 100 and wood to 70, switch off both worn lines, and ask for a hint. It's "I'd switch on Raven
  Pass–Havnby", and it's still there 24 seconds later, while the crew are mending that line.
  Switching it on would make them start again.
- **Should "I'd wait for now" expire?** In "Share the load", set gas to 100 and wood to 70, switch off
  Raven Pass–Havnby, press Start, and ask after four seconds. She was still saying it at 20:50, when
  switching the line on would have won. The shift was lost at 21:00.
- **May Ingrid make an overload worse?** In "The end of the line", switch off Raven Pass–Norwick and
  Gannet Head–Skarvik. She advises switching the first back on, which takes the worst load from 102%
  to 151%. Her rule only protects a grid that has no overload and no dark district. Playing alone, she
  had a line trip in 1 of 40 games of ten days.
- **May a toast cover "Give up" on a shorter phone?** The undo ticket's case 8 is at 390 by 844. With
  the same steps at 390 by 664, the one toast lies over that button.
- **Should one damaged best hide the rest?** With a good best for "Share the load" stored beside one of
  0 ticks for "Too much wind", the list showed no bests at all, and didn't say why.

## 2027-01-08, at c733c1c

A second look, where the first review didn't go. Tried on the built page in Chromium: taps along
every wire, swipes, phones on their side, held keys, storage that's blocked, the deadline falling
while a lever is held, and leaving the page and coming back. Over 1,712 random moves, every island
balanced and every open line carried nothing. The 1,482 grids with no dark district were compared
with a separate solver, and each flow was within a megawatt. Ten days of play gave no error, and
memory didn't grow. Touch was emulated, and most runs skipped the GPU's drawing, for speed.

### Bugs, worst first

1. **On a touch screen, one tap on a wire can switch its line off or on, with no forecast.**
   - Input: at 390 by 844, open the page, and tap the Highfell–Elk Ford wire once, at (220, 132),
     which is about 30 pixels above its label.
   - Right: the line is chosen, and its forecast shows, as it does for a mouse click at that point.
     The help says "Choose a line to see what every other would carry without it".
   - Seen: the line was switched off at once. Within about ten seconds, six lines had tripped and four
     districts were dark. In "Wait for night", the same tap switched that line on while the crew were
     mending it, and lost 11 of their 12 seconds. Of 187 taps spread along the 17 wires, 54 threw a
     switch, on nine lines. At 1180 by 820, 40 did.

2. **A swipe that scrolls the desk moves any lever that it starts on.**
   - Input: at 390 by 844, in "Share the load", press Start. Put a finger on the gas lever's track,
     near its right end and well away from its knob, and swipe straight up.
   - Right: the page scrolls, and no order is given. A phone has to scroll past the levers to reach
     Ingrid, and on the map a press that turns into a scroll does nothing.
   - Seen: the page scrolled, and gas went from 60 to 195 MW. That took Seal Point–Sundby to 171%, and
     six seconds later two lines had tripped, which leaves one star. A swipe down moved it too.

3. **On a large phone on its side, the caption hides the southern lines' labels.**
   - Input: at 932 by 430, in "Share the load", switch off Raven Pass–Havnby and press Start. After two
     seconds, choose Elk Ford–Havnby.
   - Right: every other line's forecast can be read, as README.md's "Choose a line" says.
   - Seen: the caption took two lines, and lay over the labels of Seal Point–Sundby, Birkelund–Sundby
     and Timberly–Birkelund. One of those was the worst, "52% → 269%". The map doesn't scroll at this
     size. At 915 by 350, even a caption of one line covered a third to a half of each.

4. **On a phone on its side, a briefing opens scrolled past its title.**
   - Input: at 844 by 390, choose "The big three".
   - Right: it opens at its top, as the help and the report do, since that's where its advice is.
   - Seen: it opened 154 pixels down, and all that showed of the advice was "of them." The other four
     briefings opened 106 pixels down.

5. **A line that has just been mended keeps its worn rating for one more tick.**
   - Input: in "Share the load", set gas to 100 and wood to 70, switch off Raven Pass–Havnby, and stop
     at tick 157, when the caption says that it's sound.
   - Right: its tooltip says "0 of 70 MW". README.md calls it proved that a sound line has its full
     rating.
   - Seen: "0 of 66 MW", until tick 158. In "Wait for night", Highfell–Elk Ford was mended at tick 720
     and still had 142 MW for its 185, so its forecast read 82%, and 63% a tick later. A player only
     notices if a pause falls on that tick.

### For the owner to decide

- **May hints go round in a circle?** In "The big three", string Highfell to Havnby, set gas to 100,
  switch off Highfell–Raven Pass, and pause after 65 ticks. Ingrid says "I'd set wood to 20 MW." Do
  that and ask again, and it's 40, and then 20, for all of the eight times that I asked.
- **Should a held key act just once?** Holding P pauses and resumes at each repeat of the key, so a
  long press can leave the clock running.
