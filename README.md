# Seismic Network Weak Points

An editable diagram of seismic stations, relays and a recording center, drawn in names and hairlines. It shows which single failure would leave an area with too few stations to locate an earthquake, and where one spare radio would prevent that.

It's a page with no server, written in Stet. Stet's pages are experimental, and this one has only been tried in Chromium.

    stet run --watch    # serves it at http://127.0.0.1:8080 (needs Node 22.15 or later)
    stet test           # runs the tests, some of them in Chromium
    stet prove          # proves the claims
    stet release        # writes the site to site/dist

## Using it

The page opens on an invented network that has one weakness. *Stations* are in italics, relays are upright, and a **weak relay** is in bold.

1. **Strike out** the bold relay. The stations behind it fade, and the margin names the areas that are affected. Stations and links can be struck out too.
2. Draw a **trial link**, by clicking two names or dragging from one to the other. The margin says whether the weakness is gone. **Suggestions** searches every pair for you.
3. Draw your own. Add stations, relays, areas and links, drag names about, and select one to rename it, change its area or remove it. The − and + beside an area set how many stations it needs.

Every change can be undone, and is kept in the browser. The Network menu saves and opens files, prints, and starts a blank sheet. Help lists the keys.

## The rules

- A station counts only if an unbroken path of working links joins it to the center, and it counts once. So a loop that's cut off carries nothing.
- A relay is in bold if its loss alone would drop an area below its number.
- Restoring a part brings back exactly what was there, and keeps the edits made meanwhile.
- There's one center, which can't fail or be removed. Each station belongs to one area, so an area that has stations can't be removed.

The brief leaves these open, and the page decides them as follows.

- **Who passes data on?** Links work both ways, and a station passes on its neighbors' data as a relay does.
- **What's bold while something is struck out?** A relay that's weak alone stays bold. One whose loss would now drop an area turns bold too, and is captioned "if it fails too".
- **What of an area that's short with everything working?** It's shown in red, and makes no relay bold.
- **What of a weak station or link?** It's listed in the margin, but only relays are drawn in bold.
- **What does one radio buy?** One link, so a second trial link replaces the first. The verdict and the suggestions suppose that nothing is struck out. The page knows nothing of range or line of sight, and "shortest" means as drawn.
- **Are there limits?** A name has up to 28 characters, and an area needs 1 to 99 stations. Undo goes back 200 steps, and starts afresh after a reload or a change in another tab.

## What's proved

These hold for every network. The files are in site/src.

- A site is found to be connected exactly when a working path joins it to the center, and the route that's given for it is such a path (links.stet, coverage.stet).
- An area's count is the number of its stations that are connected, and it's called short exactly when that's below its number (coverage.stet).
- The weaknesses that are found are exactly the losses that would drop an area that has enough. The relays picked for bold are exactly those that have one. No area goes short by losing one more relay that wasn't picked (weakness.stet).
- The trial link is said to cure a weakness exactly when the area would now survive that loss (trial.stet). Trying or discarding it changes no site, area or permanent link (diagram.stet).
- Striking out a working part and restoring it gives back the same network. With any one edit in between, it gives what that edit alone would (network.stet).
- There's always one center, each station's area exists, no link has a loose end, and an edit that's refused changes nothing (diagram.stet).

## What's only tested

- All that's drawn and said: the bold, the fading, the hairlines, the figures and the sentences. Tests read the markup back. The styles that make it look bold or faded were only checked by eye.
- That each edit does what its name says, and that restoring keeps a run of several edits.
- The suggestions, which are compared with trying every link in turn on generated networks.
- Clicks, drags, touch, keys, undo, saving, files and a second tab.

Printing, and the opening of the browser's file chooser, are neither proved nor tested.

## Stet's parts

The page uses the starter's look, extra/zoomable, extra/undo, and the dialog, menus, shortcuts and toasts widgets. It leaves out extra/data_table, since the margin has a few sentences and no table, and icons, since the brief asks for names and hairlines.
