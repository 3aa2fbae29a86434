# Reviews

The four bugs below are fixed, and the owner has settled every question. The first review's questions 1 and 2 changed the page, and the rest stay as described. README.md has the rules as they are now.

## 2027-01-08, of ff5bec9 ("Put a relay on a link")

Two bugs were found, both in the new button. No count, bold name, all clear or suggestion was wrong.

### What was tried

All of it was on the built page in Chromium, by mouse, keys and an emulated phone's touch.

- The ticket's six cases, and a relay on each of the sample's 29 links.
- 480 random steps on 40 networks of 6 to 11 sites. After each, the bold, fading, counts, all clear and every suggestion were compared with a separate brute-force model. 99 of the steps put a relay on a link, and Undo and Redo were exact each time.
- Files that were cut short, empty, doubled, nested or broke a rule, and ones with odd names and ids. Full storage, an unreadable save, a killed browser, a tab that missed another's changes, and replacing the network and getting it back.
- Double clicks and taps, names at the sheet's edge, and networks of 100 and 400 sites.

Printing, other browsers and a real phone weren't tried.

### Bugs

**1. After a double click on "Put a relay on it", typing the name can remove the relay and cut a station off.**

- Input: in the sample at 1366 by 768, select Quarry – Old Mine, double-click the middle of the button, and type "Big Hill".
- Right answer: a relay named Big Hill between Quarry and Old Mine, and 30 links. The ticket has the relay selected "with that name ready to type over", and asks for the button because "a slip leaves a station cut off".
- What it did: the relay was added, with the focus on its "Remove". The space in the name removed it and both its links, with no message. That left 28 links, Old Mine faded and Eagle Nest bold. Backspace, to clear the name, does the same. Typing "Cold Spur" leaves it as Relay 1 and changes the tool to "+ Relay". Undo is the only way back to the old link, and a reload ends that.
- On none of the sample's 29 links did a double click leave the focus in the name. It was on "Remove" for 8, on a checkbox for 8, and on the strip itself for 13. A double tap on a phone loses it too.

**2. Beside the sheet's edge, the relay isn't halfway along the link that's drawn.**

- Input: in the sample, rename Old Mine to "Old Mine Upper Adit Vault", and drag it past the bottom right corner, so that it stops there. Put a relay on its link to Quarry.
- Right answer: the ends are drawn at (795, 505) and (872, 671), so the relay belongs at about (833, 588). The ticket and README.md both say halfway.
- What it did: it drew the relay at (897, 602), off the link and to the right of both ends. Without the renaming, it's about 27 units from the middle. The links and the findings are right.

### For the owner to decide

Each of these was seen. They're either in README.md as choices, or not ruled out by it.

1. **Should a working relay be able to look struck out?** Put a relay on Signal Peak – Deer Lick. Its two links run through the whole of "Relay 1" and half of each end's name. The line is thinner than a real strike, but a line through a name is the legend's sign for "Failed". In the ticket's case 4, Relay 2 is also written over "recording center".
2. **Should a link's strike be dropped without a word?** Strike out Quarry – Old Mine, and put a relay on it. Old Mine reports again, "Struck out" empties, and nothing says so. If the strike stood for a real outage, that's forgotten.
3. **Should the old link be suggested for the spare radio?** After case 2, Ferry Hill – Heron Bay is the 22nd suggestion, and "ends 3 weaknesses". She has just recorded that this path goes by way of a repeater, so it may not be buildable. She has to rule it out herself.
4. **Should the headline say when it rests on the trial link while something is struck out?** Strike out Sawmill, and try Raven Crag – Inlet. It says "With Sawmill out, every area still has enough stations." That's true only once the link is built, which just the verdict further down tells her.
5. **Should "Take it away" remove a trial link that this tab never showed?** Try one link here, and another in a second tab, without this one hearing of it. "Take it away" here removes the second tab's link. "Put a relay on it" refuses in the like case.
6. **Should a new name be ready to type over on a phone, after "+ Relay", "+ Station" and "+ Area"?** With a mouse it is. After a tap, the name's field takes the focus and loses it at once. A single tap on "Put a relay on it" does keep it.
7. **Should a new relay keep clear of another name?** Put a relay on each diagonal of a rectangle. The two are drawn exactly on top of each other.
8. **Is typing quick enough with Suggestions open?** README.md gives about 0.1 s for an edit at 100 sites. In networks of five or ten valleys, each letter of a name took 0.12 to 0.15 s, and 0.2 to 0.3 s with Suggestions open. In one chain of 100 sites and 25 areas, it took 1.6 s with them open.

## 2027-01-08, of 906f6a3 (a second look at the same code)

Two more bugs were found. One adds a link that nobody meant, which can give an all clear. No finding was wrong for the network as it was saved.

### What was tried

This went where the review above didn't, on the built page in Chromium.

- Printing to PDF, from dark mode, a zoomed sheet and an emulated phone, upright and sideways, and the first pages of a network of 100 sites. Nothing was cropped or ran together across pages.
- Drags on a zoomed sheet, drags that end outside it, and keys pressed in the middle of a drag.
- 1,350 random clicks, drags and keys, shared between two open tabs, of which about 430 changed the network. After each, both tabs' weak points and both parts of the verdict were compared word for word with a separate model. They always matched, and nothing panicked.
- A double click or tap on the margin's buttons for strikes, suggestions and the trial link, in five states and three sizes of window. The second never pressed a button that had slid under the pointer.
- Names from an input method, and with invisible, combining or broken characters, each followed by a reload. Blocked storage, the Back button after another tab's edit, two crashes in a row, and a crash just after undoing a blank sheet.
- High contrast colors, low windows, and dragging among 100 sites.

Other browsers, a screen reader, a real phone and a real printer weren't tried.

### Bugs

**1. On a zoomed sheet, a link that's dropped outside the sheet is joined to a site that's out of sight.**

- Input: in the sample at 1366 by 768, press "Zoom in" once and choose Link. Drag from Windy Gap off the sheet, and let go in the margin, on the line of the heading "Weak points", at (1084, 414).
- Right answer: no link, and Sawmill stays bold. A link is drawn by dragging "from one to the other" of two names, and there's no name there. That's what happens if the sheet isn't zoomed, or if the drop is at (1100, 300).
- What it did: it added Windy Gap – Sag Pond as a built link, though no part of Sag Pond was in view, and no message named it. Sawmill lost its bold, and the headline became "Every area can survive any single failure." After a reload the link is still there, and Undo is gone.
- A finger does the same. At 390 by 800, zoom in once and drop the link among the notes, at (338, 654), and it adds Windy Gap – Spillway. With the Trial link tool, such a drop replaces the trial link that she had.

**2. Beside the sheet's edge, the suggestions aren't "the shortest as drawn".**

- Input: in the sample, rename Inlet to "Mirror Lake North Inlet", and drag it straight left, past the edge, so that it stops there. Open Suggestions.
- Right answer: every suggestion ends one weakness, so README.md puts them in order of "length as drawn". From middle to middle, the first three are Pumice Flat – Ash Creek (119 units), Raven Crag – Mirror Lake North Inlet (143) and Windy Gap – Ash Creek (166).
- What it did: Raven Crag's link fell to fifth, out of the three that show, and behind links of 166, 181 and 199. The page still said that the three "are the shortest as drawn". Which links help is right. It needs the same setting as bug 2 above, so try the two together.

Bug 1 of the review above isn't confined to its button. With "+ Relay", a double click on "Put it anywhere" also leaves the focus on the new relay's "Remove".

### For the owner to decide

Each of these was seen. They're either in README.md as choices, or not ruled out by it.

1. **Should replacing an unreadable save ask first?** While its notice shows, "Start a blank sheet" asks nothing, and says "Undo brings the last one back." Undo gives the sample, and "Save its text" is gone. The notice does warn her to use that button first.
2. **Should one link be able to hide another?** Put a relay on Sawmill – Signal Peak, and try a link between those two. It lies on top of both of the relay's links, so with Strike out, a click on Sawmill – Relay 1 strikes the trial link. A relay that's put on a link always starts out in line like this.
3. **Should Delete remove the selection while the focus is on another name?** Click Quarry, press Tab to reach Fumarole, and press Delete. Quarry and its four links go, with no message, though Enter and the arrows act on Fumarole. Backspace removes it even from a button in the margin.
4. **Should each press of an arrow be a step to undo?** Remove Quarry, and then nudge Sawmill 201 times, which a held key does in seconds. Undo can no longer bring Quarry back. A typed name is one step.
5. **Should "Save to a file" include what the tab hasn't heard of?** If the saved network has changed without this tab hearing of it, the file has the older network that's on show, and nothing says so. An edit would have caught up first.
6. **Should two sites be able to share a name without a word?** Rename Sawmill to "Signal Peak". The headline then warns of "Losing Signal Peak", though the one that had that name is safe. Only the bold tells them apart.
7. **Should the tool in hand show in high contrast colors?** There all seven tools are underlined alike, and the chosen one differs only by a faint tint. The hint below the sheet still follows the tool.
