# Seismic Network Weak Points

This page helps a seismic network technician decide where her one spare radio should go. She draws her stations, relays and recording center, and says how many stations each area needs to locate an earthquake. The page shows which single failure would leave an area with too few, and whether one new link would prevent that.

## Running it

The page is written in Stet and has no server. Stet's pages are experimental, and this one has only been tried in Chromium.

    stet run --watch    # serves it at http://127.0.0.1:8080 (needs Node 22.15 or later)
    stet test           # runs the tests, some of them in Chromium
    stet test --scripts # also runs the scripts in test/ on the built page
    stet prove          # proves the claims
    stet release        # writes the site to site/dist

## An example

The page opens on an invented network. *Stations* are in italics, relays are upright, and a **weak relay** is in bold.

1. Sawmill is the one name in bold. The headline says "Losing Sawmill would leave Cinder Caldera with too few stations."
2. Under "Weak points", press "Strike out" beside Sawmill. Four stations and three relays fade. The headline says "Too few stations are reporting from Cinder Caldera."
3. Choose "Trial link", and click Raven Crag and then Inlet. The faded names come back, and the headline says "With Sawmill out, every area still has enough stations." The verdict in the margin says "It brings back Cinder Caldera." Below that, it says "The weakness is gone. Cinder Caldera no longer depends on Sawmill."
4. Press "Restore" beside Sawmill. No name is bold. The headline says "Once the trial link is built, every area can survive any single failure."

"Suggestions" finds such links for you. To draw your own network, add names and links with the tools, drag the names about, and select anything to edit it. The − and + beside an area set its number. The Network menu saves and opens files, prints the whole sheet, and starts a blank one. Help lists the keys.

## The rules

### What must always hold

- A station counts exactly when an unbroken path of working links carries its data to the center. It counts once, however many paths it has, and a loop that's cut off carries nothing.
- A relay is in bold if its loss alone would drop an area below its number.
- Striking out a part fades the stations behind it, and names the areas that are affected.
- Restoring a part brings back exactly what was there, and keeps the edits made meanwhile.
- Each station belongs to one area, so an area that has stations can't be removed.

### The network

- There's one center, which can't fail or be removed. Any relay, station or link can be struck out.
- Links work both ways, and a station passes on its neighbors' data unless "Passes data on" is unticked. Then it's captioned "end only", and still reports its own data over any of its links. A link fades only if an end is silent, even one between two end-only stations.
- A name has up to 28 characters, and two sites can share one. An area needs 1 to 99 stations.
- Nothing limits a network's size. A real one has up to about 100 sites, where an edit takes about 0.1 s. With Suggestions open, each letter of a name then takes 0.2 to 0.3 s, and over a second in one long chain.

### Weak points and the headline

- While something is struck out, a relay that's weak alone stays bold. One whose loss would now drop an area turns bold too, and is captioned "if it fails too". A weak station or link is listed in the margin, but is never bold.
- An area that's short with everything working, the trial link included, is red and makes no relay bold. The margin says that its weak points aren't shown.
- The headline names up to three weak relays, in the order of their list, and counts four or more.
- It gives the plain all clear only if the links that are built earn it, and begins "Once the trial link is built" if it needs that link. Under either, the page says that it supposes the center keeps working. While something is struck out, the headline counts the trial link and leaves the verdict to say so.

### The spare radio

- One radio makes one link, so a second trial link replaces the first. Its two names are ringed, on paper too. The page knows nothing of range or line of sight.
- The verdict on the trial link supposes that nothing is struck out. While something is, a part headed "As struck out" comes first. That names the areas that are short without the link and have enough with it, and then those that are still short. A struck trial link carries nothing there.
- Every allowed link that would help is suggested, and trying it does what its suggestion says. The order is by areas brought back, weaknesses ended, length as drawn, and then name. Three show at first, "Show more" adds ten, and closing them goes back to three.
- The suggestions say how many more links would help but are ruled out, or else that all of them are. While something is struck out, they always add that they suppose nothing is.

### Ruling links out

- A new link is ruled out if its pair is, or if either end has "Can take the spare radio" unticked. Ticking that box again leaves the pairs as they were.
- Such a link is never suggested and can't be tried, and ruling out the trial link takes it away in the same step. Links that are built go on working. The Link tool can still build one, which ends the pair's ruling and leaves the boxes alone.
- "Ruled out" lists the sites and then the pairs, each alphabetically. That's always the browser's order, in which case and accents only break ties, and "Relay 2" comes before "Relay 10".
- Rulings and "end only" are edits like any other. They outlast renaming, moving, a change of area and a failure. They go with their site, and a new site has none.

### Adding and editing

- If an edit is refused, the page says why and changes nothing.
- Something new is selected, with its name ready to type over, though after a tap on the sheet the name has to be tapped first.
- A double click or tap on "Put a relay on it" or "Put it anywhere" does just what a single one does. So does a double click that adds something on the sheet. A press elsewhere, after a key, or after half a second is a new one.
- "Put a relay on it" replaces a link with an ordinary relay halfway along it, named as "+ Relay" would name it, and linked to just the two ends. Those links count as built, so no ruling stops them. The old link can be suggested again, until it's ruled out.
- Such a relay never changes what's struck out or who is reporting. So a struck link is refused one until it's restored, though a working link with a struck end can take one. The trial link, struck or not, is refused until it's permanent, since one radio can't make two links.
- A drag makes a link only to a name that's in view under the pointer when it's let go. Anywhere else, it links nothing and leaves the trial link alone.
- Nothing new takes a removed thing's place as the selection, the start of a link or what's being dragged, whichever tab adds it. Undoing the removal brings the thing back, still selected. A network that replaces another is all new.

### The sheet

- The sheet is 1000 by 700 units. A name that's dragged past an edge stops there, and any name beside an edge is drawn far enough in to fit.
- Distances go by the middles of the names as they're drawn, to the nearest unit. That's so for "halfway", "shortest as drawn", a new station's nearest area and "Put it anywhere".
- No hairline is drawn through any words, even its own two names. One that passes behind words comes right up to them, and one that has room to end at a name stops well short.
- A link whose names leave it no room runs from middle to middle, and shows in any gap between their words. With Select or Strike out, a click on its middle half is for the link and not the names.
- No name moves to make room. So such a link may be wholly hidden, a new relay can land on another name, and one link can lie on another and take its clicks.
- At a desk, the headline stays put while the rest of the margin scrolls. At 1366 by 768, the sample's margin has room for both parts of a verdict, three suggestions and a struck relay.
- In high contrast colors, only a tint and the hint show which tool is in hand.

### The keyboard

- A name or a link that takes the focus comes into view at the same zoom, and a name stays in view as the arrows move it. Of a link that's too long for the frame, the nearest stretch that fits is shown. One that's in view already, or is clicked, doesn't move the sheet.
- When a suggestion is ruled out or a ruling is allowed, the focus goes to the entry that takes its place.
- Delete and Backspace remove the selection, even while the focus is on another name or a button.

### Undo, saving and other tabs

- Every change can be undone exactly. Putting a relay on a link is one step, typing a name is another, and so is each press of an arrow. Undo goes back 200 steps, and starts afresh after a reload or a change in another tab.
- Every change is kept in the browser, even through a crash. The page asks before it replaces a network that has any work in it.
- A file or a save is refused if it breaks a limit, or a rule about its center, areas, links, marks or struck parts. For marks, that means one on a site that isn't there, an end-only relay or center, a trial link that's ruled out, or a ruled-out pair that's linked.
- If the save can't be read, the page says so and shows the sample. "Save its text" downloads exactly what was saved, and changes nothing. The notice says to do that first, since it goes at the first change. "Start a blank sheet" replaces such a save without asking, and Undo then gives the sample.
- Tabs share one network, and each change is made to the newest that's saved. So a strike in another tab stops a relay, and "Take it away" removes the newest trial link, even if this tab never showed them. "Save to a file" saves what this tab shows.
- If two tabs set the same name, number or place, the later wins. The browser has no lock, so of two changes within a few milliseconds, one may be lost.
- A tab that still runs an old version of the page may drop rulings and "end only" when it saves, and may reuse a removed thing's id unnoticed.

## What's proved

These hold for every network. They're about the functions in site/src that work out the answers and make the edits. The proofs don't cover what the page passes to those functions or shows of their answers, the order of a list or repeats in it, or that a call ends without a panic.

**Who is reporting** (links.stet, coverage.stet)

- A site is connected exactly when a working path joins it to the center through no station that's end only, and the route that's given for it is such a path.
- An area's count is the number of its stations that are connected, and it's short exactly when that's below its number.
- The stations behind a part are exactly those that report with it and not without it, while the other struck parts stay out.

**Weak points and the spare radio** (weakness.stet, trial.stet, suggestions.stet)

- A weakness is a part whose loss would make an area short that has enough. Every one is found and none is made up, both with everything working and with the struck parts out. The relays picked for bold are exactly those that are a weakness in either case.
- An all clear is chosen exactly when every area has enough, and still would after any one loss. It's the plain one only if that's so without the trial link.
- The trial link is said to end a weakness exactly when, with the link, the area would survive that loss. With the struck parts out, an area is "brought back" exactly when it has enough with the link but not without it, and "still short" exactly when it's short even with it.
- The suggestions are exactly the allowed links that would bring back an area or end a weakness, with nothing struck out. Each one's figures count what trying it would mend.

**Editing** (diagram.stet, edit_rules.stet, network.stet, additions.stet)

- Each edit makes its own change and no other, and keeps every strike unless the struck part itself goes. One that's refused changes nothing. It's refused only if it would break a rule, adds what's there already, needs something that's gone, or puts a relay on a link that's struck out or on trial.
- No edit can leave a network without its one center, a station without its area or a link with a loose end. Nor can one leave a mark that a file would be refused for.
- The trial link goes only if it's taken away, replaced, ruled out or made permanent, or one of its ends is removed. Ruling a link out or allowing it changes nothing that's built.
- A relay on a link takes its place, linked to its two ends and nothing else, halfway between the middles that are given for them. That those are where the names are drawn is only tested.

**What can never go wrong** (harms.stet)

- Every site and link but the center can fail, so none is taken on trust.
- A failed station never reports, and a loop that's cut off carries nothing.
- A failure never brings a station back, and the trial link never silences one.
- Losing a station that's end only silences no other site.
- No part is called weak for an area that's short with everything working.
- Asking for a relay on a link never changes what's struck out. It cuts no site off and connects none, then or whichever other parts fail.
- Striking out a working part and restoring it gives back the same network, with any edits and other strikes in between, as if the part had never been struck out. The one difference is that a link is refused a relay while it's struck out.

A file or a save is checked each time that it's read, and tests try a file that breaks each rule.

## What's only tested

- **What the page marks and says** is read back on 120 generated networks, and compared with a plain model (answers.tests, model.tests). That covers bold, fading, strikes, the areas' figures, the margin's lists, the all clear and the verdict. report.tests compares what's said of each loss with that model, and other wording is tested by examples.
- **The suggestions' order,** which of them show, that none is repeated, and how many are ruled out are compared with trying every link in turn.
- **Places and distances,** where a drag may end, and following the focus are tested by examples and on generated networks. The margin's fit is measured in the fonts of the machine that runs the test.
- **The controls,** undo, saving, files and a second tab are tested by examples. So is telling a new thing from a removed one that had its id. Undoing a relay on a link is tried on 40 generated networks, and a double click is compared with a single one.
- **The look** is checked by test/look.mjs in light and dark, at a phone's width and on paper, from the styles that Chromium works out. test/crossings.mjs checks the pixels where hairlines meet words.
- **A double tap** is made by an emulated finger in test/double_tap.mjs, and test/crash.mjs kills Chromium three seconds after an edit.

How a printout falls on its pages, and the opening of the browser's print dialog and file chooser, are neither proved nor tested.

## The code

The page starts in site/src/app.stet. Every change goes through changes.stet to saves.stet, and state.stet works out the answers. labels.stet says where each name goes, and sheet.stet puts the drawing together. The tests share page_helpers.tests and small_networks.tests.

The page uses the starter's look, extra/zoomable, extra/undo, and the dialog, menus, shortcuts and toasts widgets. It leaves out extra/data_table, since the margin has no table, and icons, since the brief asks for names and hairlines.
