# Seismic Network Weak Points

An editable diagram of seismic stations, relays and a recording center, drawn in names and hairlines. It shows which single failure would leave an area with too few stations to locate an earthquake, and where one spare radio would prevent that.

It's a page with no server, written in Stet. Stet's pages are experimental, and this one has only been tried in Chromium.

    stet run --watch    # serves it at http://127.0.0.1:8080 (needs Node 22.15 or later)
    stet test           # runs the tests, some of them in Chromium
    stet test --scripts # also checks the built page's look, crossings, printout, double taps and a crash
    stet prove          # proves the claims
    stet release        # writes the site to site/dist

## Using it

The page opens on an invented network that has one weakness. *Stations* are in italics, relays are upright, and a **weak relay** is in bold.

1. **Strike out** the bold relay. The stations behind it fade, and the margin names the areas that are affected. Stations and links can be struck out too.
2. Draw a **trial link**, by clicking two names or dragging from one to the other. The margin says whether the weakness is gone. **Suggestions** searches every pair for you.
3. Say what can't be built. **Rule out** a pair, or select a site and untick **Can take the spare radio**. If a station's radio can't repeat, untick **Passes data on**.
4. Draw your own. Add stations, relays, areas and links, drag names about, and select one to rename it, change its area or remove it. If a link goes by way of a repeater, select it and **Put a relay on it**. The − and + beside an area set how many stations it needs.

Every change can be undone, and is kept in the browser, even through a crash. The Network menu saves and opens files, prints the whole sheet, and starts a blank one. It asks before it replaces a network that has any work in it. Help lists the keys.

## The rules

- A station counts exactly when it has a working path to the center that goes through no other station that's end only, and it counts once. So a loop that's cut off carries nothing.
- A relay is in bold if its loss alone would drop an area below its number.
- Restoring a part brings back exactly what was there, and keeps the edits made meanwhile.
- There's one center, which can't fail or be removed. Each station belongs to one area, so an area that has stations can't be removed.
- Links work both ways, and a station passes on its neighbors' data as a relay does, unless "Passes data on" is unticked. Then it's captioned "end only", and still reports its own data over any of its links.
- A new link is ruled out if its pair is, or if either end has "Can take the spare radio" unticked. The two are kept apart, so ticking the box again leaves the pairs as they were. Links that are already built go on working.
  - A link that's ruled out is never suggested, and is never the trial link. Trying one is refused, and ruling out the trial link takes it away in the same step.
  - The Link tool can still join such a pair. That ends the pair's own ruling, and leaves the checkboxes alone.
  - "Ruled out" lists the sites and then the pairs, each group alphabetically.
- These marks are edits like any other. They outlast renaming, moving, a change of area and a failure. They go when their site is removed, and a new site has none. A file is refused if it marks a site that isn't there, calls a relay or the center end only, has a trial link that's ruled out, or rules out a pair that's linked.
- "Put a relay on it" adds an ordinary relay halfway along a link, named as "+ Relay" would name it, and selects it with that name ready to type over.
  - The new relay is linked to the old link's two ends and to nothing else, and the old link is gone. Every other site, link, area and mark stays as it was.
  - The two links count as already built, so no ruling stops them.
  - One Undo gives back exactly the network from before. Typing a name is a step of its own, as it is after "+ Relay".
  - It never changes what's struck out, or which stations are reporting. So a link that's struck out in the newest saved network is refused until it's restored. A working link with a struck end can take a relay.
  - If it can't be done, the page says why and changes nothing.
- A double click or double tap on "Put a relay on it" or "Put it anywhere" does just what a single one does, and leaves the name ready to type over. So does a double click that adds something on the sheet. A press elsewhere, after a key, or after a pause of half a second is a new one.
- Every allowed link that would help is among the suggestions, and trying it does what its suggestion says. They also say how many more would help but are ruled out.
  - They're in order of areas brought back, weaknesses ended, length as drawn, and then name.
  - Three show at first, "Show more" adds ten, and closing them goes back to three.
- When a suggestion is ruled out or a ruling is allowed, the keyboard's focus goes to the entry that takes its place.
- At a desk, the headline stays put while the rest of the margin scrolls. At 1366 by 768, the sample's margin has room for both parts of a verdict, three suggestions and a struck relay.
- Distances go by the middles of the names where they're drawn, to the nearest unit of the sheet, which is 1000 by 700. That's so for "halfway", "shortest as drawn", a new station's nearest area and "Put it anywhere". A name beside an edge, even a new relay's, is drawn far enough in to keep it inside the sheet.
- The trial link's two names are ringed, so that even a short one is easy to find, on paper too.
- The headline gives the plain all clear only if the links that are already built earn it. If it needs the trial link, it begins "Once the trial link is built". Under either, the page says that it supposes the center keeps working.
- The headline names up to three weak relays, in the order of their list, and counts four or more.
- An area that's short with everything working, the trial link included, is shown in red and makes no relay bold. Its entry in the margin says that its weak points aren't shown.
- A struck part is a what-if. While there is one, the verdict on the trial link has two parts, and the suggestions say that they suppose nothing is struck out.
  - **As struck out** names the areas that the link brings back, and then those that are still short. An area is brought back exactly when, with the struck parts out, it's short without the link and has enough with it. A trial link that's struck out carries nothing here.
  - **With nothing struck out** is the verdict that's given alone at other times.
- If the saved network can't be read, the page says so and shows the sample. "Save its text" downloads exactly what was saved, and changes nothing. The notice goes at the first change, so it says to use the button before that.
- A name or a link that takes the keyboard's focus comes into view, at the same zoom, and a name stays there as the arrows move it. Of a link that's too long for the frame, that's the nearest stretch that fits. One that's in view already, or is clicked, doesn't move the sheet.
- A drag makes a link only to a name that's in view under the pointer when it's let go. Anywhere else, such as outside the sheet's frame, it links nothing and leaves any trial link alone. A name that's dragged past the sheet's edge stops there.
- Nothing new takes a removed thing's place as the selection, the start of a link or what's being dragged, whichever tab adds it. Undoing the removal brings back the thing itself, still selected. A network that replaces another is all new.
- No hairline is drawn through the words of any name or caption, even its own two. One that passes behind words comes right up to them on both sides, where one that has room to end there stops well short.
- A link whose names are too close to leave room for it runs from middle to middle, as often happens beside a new relay, and shows in any gap between their words. No name moves to make room, so where the two lines of type touch or overlap, it may be wholly hidden until one is moved. With Select or Strike out, a click on its middle half is for the link and not for the names.
- A real network has up to about 100 sites, where an edit takes about 0.1 s. Nothing limits the size.

The brief leaves these open, and the page decides them as follows. The owner has confirmed the three answers on what's alphabetical, on every link being ruled out, and on two end-only stations.

- **What's bold while something is struck out?** A relay that's weak alone stays bold. One whose loss would now drop an area turns bold too, and is captioned "if it fails too".
- **What of a weak station or link?** It's listed in the margin, but only relays are drawn in bold.
- **What does one radio buy?** One link, so a second trial link replaces the first. The page knows nothing of range or line of sight, and "shortest" means as drawn.
- **What's alphabetical?** The browser's order for names, in which case and accents only break ties, and "Relay 2" comes before "Relay 10".
- **What if every link that would help is ruled out while something is struck out?** That sentence takes the place of the count, and the note that nothing is supposed to be struck out stays.
- **Does a link between two end-only stations fade?** Only if one of them is silent, as with any link, though it carries nothing.
- **Can the trial link take a relay?** No, struck or not, and the page says to make it permanent first. One radio can't make two links, and calling them built could give an all clear that isn't earned.
- **What of a second tab?** Tabs share one network, and each change is made to the newest that's saved. If two set the same name, number or place, the later wins. The browser has no lock, so of two changes within a few milliseconds, one may be lost. The owner accepts that limit. A tab that still runs a version from before the marks doesn't know them, and drops them if it saves.
- **Are there limits?** A name has up to 28 characters, and an area needs 1 to 99 stations. Undo goes back 200 steps, and starts afresh after a reload or a change in another tab.

The owner has also accepted these, which reviews asked about.

- A link that took a relay can be suggested again, until it's ruled out.
- A new relay can land on another name, and one link can lie on another and take its clicks.
- While something is struck out, the headline counts the trial link without saying so. The verdict says it.
- "Take it away" removes the newest trial link, even one that this tab never showed. "Save to a file" saves the network that this tab shows.
- After a tap on the sheet adds something, its name has to be tapped before it can be typed over.
- "Start a blank sheet" replaces an unreadable save without asking, and Undo then gives the sample.
- Delete and Backspace remove the selection even while the focus is on another name or a button. Each press of an arrow is a step to undo.
- Two sites can share a name.
- In high contrast colors, only a tint and the hint show which tool is in hand.
- With Suggestions open among 100 sites, each letter of a name takes 0.2 to 0.3 s, and over a second in one long chain.

## What's proved

These hold for every network. They're about the functions that work out the answers and make the edits, whose files are in site/src. The proofs don't cover what the page passes to those functions or shows of their answers, the order of a list or repeats in it, or that a call ends without a panic.

**Who is reporting** (links.stet, coverage.stet)

- A site is connected exactly when a working path joins it to the center without going through a station that's end only. The route that's given for it is such a path.
- An area's count is the number of its stations that are connected. It's short exactly when that's below the number it needs.
- The stations behind a part are exactly those that report with it and not without it, while the other struck parts stay out.

**Weak points and the all clear** (weakness.stet, trial.stet)

- A weakness is a part whose loss would make an area short that has enough. Every one is found and none is made up, both with everything working and with the struck parts out.
- The relays picked for bold are exactly those that are a weakness in either case. So losing one more relay that wasn't picked makes no area short.
- An all clear is chosen exactly when every area has enough, and still would after any one loss. It's the plain one if that's so without the trial link, and otherwise "once the trial link is built".

**The spare radio** (trial.stet, suggestions.stet, diagram.stet)

- The trial link is said to end a weakness exactly when, with the link, the area would survive that loss.
- With the struck parts out, an area is "brought back" exactly when it's short without the trial link and has enough with it. It's "still short" exactly when it's short even with it. If no area is either, every area has enough without the link.
- The suggestions are exactly the allowed links that would bring back an area or end a weakness, with nothing struck out. Each one's figures count the short areas and weaknesses that trying it would mend.
- A link that's ruled out is never suggested, and is never the trial link. Ruling a link out or allowing it changes nothing that's built.

**Editing** (diagram.stet, edit_rules.stet, network.stet)

- Each edit makes its own change and no other, and one that's refused changes nothing. It's refused only if it would break a rule, adds what's there already, needs something that's gone, or puts a relay on a link that's struck out or on trial.
- The trial link goes only if it's taken away, replaced, ruled out or made permanent, or one of its ends is removed.
- An edit keeps every strike, unless the struck part itself goes.
- Striking out a working part and restoring it gives back the same network. Any edits and other strikes in between are kept, just as if the part had never been struck out. The one difference is that a link is refused a relay while it's struck out.
- No edit can leave a network without its one center, a station without its area or a link with a loose end. Nor can one leave a mark on a site that's gone, rule out a pair that's linked, or make a relay or the center end only.

**A relay on a link** (diagram.stet, additions.stet, harms.stet)

- The relay is linked to that link's two ends and to nothing else, and the old link is gone.
- Its place is halfway between the middles that are given for its two ends. That those are where the names are drawn is only tested.
- A link takes a relay exactly when it's built and isn't struck out.
- Asking for one never changes what's struck out. It cuts no site off and connects none, then or whichever other parts fail.

**What can never go wrong** (harms.stet)

- Every site and link but the center can fail, so none is taken on trust.
- A failed station never reports, and a loop that's cut off carries nothing.
- A failure never brings a station back, and the trial link never silences one.
- Losing a station that's end only silences no other site.
- No part is called weak for an area that's short with everything working.

## What's checked as it runs

A network that's read from a file or from the browser's storage is refused if it breaks a limit, or a rule about its center, areas, links, marks or struck parts. Tests try a file that breaks each rule.

## What's only tested

- **What's marked and said.** Which names and hairlines are marked bold, faded or struck, the areas' figures, the margin's lists, which all clear the headline gives, when the verdict gives one, and what it says as struck out are read back from the page on 120 generated networks, and compared with a plain model (answers.tests, model.tests). The sentences about each part's loss are compared with that model too (report.tests). Other wording, and where things are drawn, are tested by examples.
- **How it looks.** test/look.mjs opens the sample in Chromium, in light and dark, at a phone's width and with the print styles. It checks the bold, fading, strikes, italics, red, contrast, hairlines and rings, from the styles that the browser works out and not from pixels. It also checks that no word of the sheet or the margin is hidden, cropped or tiny on paper.
- **Crossings.** test/crossings.mjs looks at the pixels of hairlines, for blank paper under all words and ink everywhere else. It tries six crowded networks, a relay on each of the sample's links, and long names that are close together.
- **Where a drag may end.** dropping.tests lets go in and beside each name of scattered networks, by mouse and by finger, zoomed and not.
- **Following the focus.** frame.tests tabs through generated networks on a zoomed sheet, at a desk and on a phone.
- **Telling a new thing from a removed one.** Ids are reused, so whatever comes or goes gets a random stamp, which is kept in the browser beside the network (things.stet). Tests replace each kind of thing from a second tab, whether or not the first hears it. A tab that still runs an earlier version of the page makes no stamps.
- **The suggestions' order,** which of them show, that none is repeated, and how many more are ruled out. They're compared with trying every link in turn on generated networks.
- **Distances as drawn.** distances.tests reads the names' places back from generated networks that are pushed against the edges, and checks a relay's place, the suggestions' order and a new station's place and area by them.
- **The margin's fit.** app.tests measures it at 1366 by 768, in the fonts of the machine that it runs on.
- **The controls:** which edit each click, drag, touch or key makes, and undo, saving, files, an unreadable save's text and a second tab.
- **A relay on a link:** its name, that it's selected, and that losing it is like losing the old link. That one Undo gives back exactly what was saved is tried on 40 generated networks. That a click reaches both new links and all three names is tried on each of the sample's links (relay_on_link.tests, additions.tests).
- **A double press** is compared with a single one: by mouse on each of the sample's links and with each tool that adds something (double_press.tests), and by an emulated finger in six settings (test/double_tap.mjs).
- **A crash.** test/crash.mjs kills Chromium three seconds after an edit, and looks for the edit afterwards.

How a printout falls on its pages, and the opening of the browser's print dialog and file chooser, are neither proved nor tested.

## Stet's parts

The page uses the starter's look, extra/zoomable, extra/undo, and the dialog, menus, shortcuts and toasts widgets. It leaves out extra/data_table, since the margin has sentences and plain lists but no table, and icons, since the brief asks for names and hairlines.
