# Reviews

## 2027-01-08, of ff5bec9 ("Put a relay on a link")

Two bugs were found, both in the new button. No count, bold name, all clear or suggestion was wrong.

### What was tried

All of it was on the built page in Chromium, by mouse, keys and an emulated phone's touch.

- The ticket's six cases, and a relay on each of the sample's 29 links.
- 480 random steps on 40 networks of 6 to 11 sites. After each, the bold, fading, counts, all clear and every suggestion were compared with a separate brute-force model. 99 of the steps put a relay on a link, and Undo and Redo were exact each time.
- Files that were cut short, empty, doubled, nested or broke a rule, and ones with odd names and ids. Full storage, an unreadable save, a killed browser, a tab that missed another's changes, and replacing the network and getting it back.
- Double clicks and taps, names at the sheet's edge, and networks of 100 and 400 sites.

Printing, other browsers and a real phone weren't tried.

### Bugs

**1. After a double click on "Put a relay on it", typing the name can remove the relay and cut a station off.**

- Input: in the sample at 1366 by 768, select Quarry – Old Mine, double-click the middle of the button, and type "Big Hill".
- Right answer: a relay named Big Hill between Quarry and Old Mine, and 30 links. The ticket has the relay selected "with that name ready to type over", and asks for the button because "a slip leaves a station cut off".
- What it did: the relay was added, with the focus on its "Remove". The space in the name removed it and both its links, with no message. That left 28 links, Old Mine faded and Eagle Nest bold. Backspace, to clear the name, does the same. Typing "Cold Spur" leaves it as Relay 1 and changes the tool to "+ Relay". Undo is the only way back to the old link, and a reload ends that.
- On none of the sample's 29 links did a double click leave the focus in the name. It was on "Remove" for 8, on a checkbox for 8, and on the strip itself for 13. A double tap on a phone loses it too.

**2. Beside the sheet's edge, the relay isn't halfway along the link that's drawn.**

- Input: in the sample, rename Old Mine to "Old Mine Upper Adit Vault", and drag it past the bottom right corner, so that it stops there. Put a relay on its link to Quarry.
- Right answer: the ends are drawn at (795, 505) and (872, 671), so the relay belongs at about (833, 588). The ticket and README.md both say halfway.
- What it did: it drew the relay at (897, 602), off the link and to the right of both ends. Without the renaming, it's about 27 units from the middle. The links and the findings are right.

### For the owner to decide

Each of these was seen. They're either in README.md as choices, or not ruled out by it.

1. **Should a working relay be able to look struck out?** Put a relay on Signal Peak – Deer Lick. Its two links run through the whole of "Relay 1" and half of each end's name. The line is thinner than a real strike, but a line through a name is the legend's sign for "Failed". In the ticket's case 4, Relay 2 is also written over "recording center".
2. **Should a link's strike be dropped without a word?** Strike out Quarry – Old Mine, and put a relay on it. Old Mine reports again, "Struck out" empties, and nothing says so. If the strike stood for a real outage, that's forgotten.
3. **Should the old link be suggested for the spare radio?** After case 2, Ferry Hill – Heron Bay is the 22nd suggestion, and "ends 3 weaknesses". She has just recorded that this path goes by way of a repeater, so it may not be buildable. She has to rule it out herself.
4. **Should the headline say when it rests on the trial link while something is struck out?** Strike out Sawmill, and try Raven Crag – Inlet. It says "With Sawmill out, every area still has enough stations." That's true only once the link is built, which just the verdict further down tells her.
5. **Should "Take it away" remove a trial link that this tab never showed?** Try one link here, and another in a second tab, without this one hearing of it. "Take it away" here removes the second tab's link. "Put a relay on it" refuses in the like case.
6. **Should a new name be ready to type over on a phone, after "+ Relay", "+ Station" and "+ Area"?** With a mouse it is. After a tap, the name's field takes the focus and loses it at once. A single tap on "Put a relay on it" does keep it.
7. **Should a new relay keep clear of another name?** Put a relay on each diagonal of a rectangle. The two are drawn exactly on top of each other.
8. **Is typing quick enough with Suggestions open?** README.md gives about 0.1 s for an edit at 100 sites. In networks of five or ten valleys, each letter of a name took 0.12 to 0.15 s, and 0.2 to 0.3 s with Suggestions open. In one chain of 100 sites and 25 areas, it took 1.6 s with them open.
