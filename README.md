# Watch Back Engraving Proof

A web page that bends a customer's dedication round a watch back, clear of its window, screws and serial number, in letters that are large enough to cut. It has no server, and keeps the job in the browser. It's written in Stet, whose pages are experimental, and it has only been tried in Chromium.

    stet run --watch    # serves it at http://127.0.0.1:8080
    stet test           # needs Node 22.15 or later, and Chromium
    stet prove
    stet release        # writes the site to site/dist

## Using it

1. **Layout.** Type the dedication, and mark what's on the back by dragging or by typing measurements. Drag a line to move its arc or straight guide, and drag its dots to lengthen it. Pale bands show the free stretches. Choose among up to three proposals: Even, Bold and Discreet. If nothing fits, the page says why.
2. **Customer's proof.** The customer checks it magnified and at life size, and approves it by name. Match a screen against a bank card once, and print at 100%.
3. **Engraver's sheet.** This has baselines, angles, heights, clearances and the position of each letter. It says "Do not cut" until the proof is approved, and then offers the cutting path as SVG and the letters as CSV.

The arrow keys nudge what's selected, further with Shift. Delete removes it, Escape abandons a drag, and Ctrl+Z undoes.

## The rules

A search proposes layouts, and isn't trusted. Every engraving that's drawn, approved or measured is a `Proof` (site/src/rules/proof.stet), which only a small check can make. So these four rules are **checked on every layout**, and what's proved is that nothing which breaks them can pass.

| Rule | Proved of every `Proof` | Only tested |
|-|-|-|
| It has exactly the customer's characters, in order. | Its characters, with the blanks at its breaks, spell the dedication, less any blanks at the two ends. | That each character gets the right strokes, that words aren't split, and that lines run from the top down. |
| No letter is below the engraver's minimum. | The strokes of each letter and digit span at least that height. | Telling letters and digits from punctuation, and that a letter reaches the height without its accent or tail. |
| No letter touches a protected area. | Every point of every cut, and not just its ends, keeps the clearance and half the cut's width from the rim and from the discs and bars that stand for each area. | That those cover the area as it's marked, and that the cuts are all of a letter's strokes. |
| Text on the lower arc reads upright. | On any guide, each letter's "up" is less than a quarter turn from 12 o'clock, and the letters of each unbroken run go from left to right. | That the strokes are drawn that way up, and aren't mirrored. |

It's also proved that:

- Each proposal was checked against the job's own dedication, back and limits.
- The list of lacking characters has each one for which the alphabet finds no strokes, and no others. Splitting the text into characters, and showing the list, are only tested.
- A proof that has a lacking character can't be approved, and any other can be, given a name.

The rest is only tested. That includes the search: it finds the free stretches and good breaks, it keeps lines clear of each other, and on 600 random jobs the check refuses nothing that it finds. It also includes an approval lapsing when the proof changes, the engraver's figures and files, life size, and all that the page draws and does. No file has been tried on an engraving machine.

## What the brief left open

- **The minimum applies to small letters too.** They're seven tenths as tall as capitals, so a 1 mm minimum means 1.45 mm capitals on a line that has any. Punctuation and symbols are exempt.
- **Nothing is substituted.** A character that the alphabet lacks is listed, and a crossed box holds its place. The alphabet has Latin letters with most Western and Central European accents, digits, common punctuation, ♥, ★ and ∞. The usual ways of typing a heart are all cut alike.
- **Lines break only at spaces,** and always where the customer pressed Enter. A line can step over an obstacle between two words.
- **An arc stays in its half of the back,** within 85° of 12 or 6 o'clock. One that's dragged across the middle turns over.
- **Guides are read from the top down,** and from the left where they're within 1 mm of level. Neighbouring guides share the space between them equally, even if one is unused.
- **An approval is for one exact proof.** Any change to the words, the strokes, the back or the engraver's limits voids it, and undoing the change restores it. It's a record in this browser, and not a signature.
- **Limits.** The back is round, flat and 15 to 60 mm across. Areas are discs or round-ended bars. There's one job at a time, with up to 8 guides and 300 characters.

## The code

site/src/rules has the geometry, the alphabet, the search and the check, with no page in them. site/src/desk.stet has the state, and site/src/views draws it.

The page uses Stet's look, icons, tabs, dialogs, tooltips, shortcuts, undo, data tables and zoomable picture. It leaves these parts:

- extra/sortable, since the guides' order follows from where they are on the back.
- extra/zoomable and extra/gestures on the layout screen, where a drag moves a part and not the view.
- extra/panes, since the panels have to stack on a tablet or a phone.
- Toasts, since each message stays beside its cause for as long as it's true.
