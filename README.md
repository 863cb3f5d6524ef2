# Watch Back Engraving Proof

This web page helps a boutique adviser to lay out a customer's dedication on the back of a watch. It bends the words clear of the window, screws and serial number, in letters that are large enough to cut. The customer approves a proof, and the engraver gets measurements and a cutting path.

The page has no server, and keeps the job in the browser. It's written in Stet, whose pages are experimental, and it has only been tried in Chromium.

## Running it

You need Stet and Node 22.15 or later, and the tests need Chromium too.

    stet run --watch    # serves the page at http://127.0.0.1:8080
    stet test           # runs the tests
    stet prove          # proves the claims
    stet release        # writes the site to site/dist

## Guides, lines, runs and holds

- A **guide** is an arc or a straight path on the back, which words follow.
- A **line** is all the words on one guide. Its height is that of its capitals.
- A **run** is an unbroken piece of a line. A line that steps over a screw has two runs.
- A **hold** fixes the words of one guide's line. The page shares the rest among the other guides.

## From a dedication to the engraver's files

1. Press **New job**, and choose **Solid back**. On a real job, you'd now drag the screws and guides to match the watch, or type their measurements, and enter the engraver's minimum height, clearance and width of cut. Pale bands show where each guide is free.
2. Type this under **Dedication**, pressing Enter between the lines:

       For James
       Love, Mum & Dad
       12 July 2027

3. The page proposes up to three layouts. **Even** has capitals of 2.10 mm, **Bold** has 2.00–2.40 mm, and **Discreet** has 1.45 mm. Choose Even.
4. Open **Customer’s proof**, which shows the back magnified and at life size. For a true life size, match the screen against a bank card once, and print at 100%. Tick **I’ve checked every word, name and date**, type "Ann Lee" as the customer's name, and press **Approve this proof**. Its code is 343F-C346.
5. Open **Engraver’s sheet**, which says "Do not cut" and offers no files until the proof is approved. Run A is "For James" on the upper arc. Its baseline is at R 11.95, which is a radius in millimetres, and it goes from 327.9° to 32.3°. Its Nearest is "Rim, 1.86", which is the gap to the closest thing that's protected.
6. Press **Cutting path (SVG)** and **Letters (CSV)** to save the engraver's files. The CSV has a heading and 30 rows, and begins:

       place,character,x_mm,y_mm,turn_degrees,capital_height_mm
       A1,F,-5.93,10.37,-29.8,2.10

## What is proved, and what is only tested

A search proposes layouts, and a small check decides which are shown. No engraving is drawn, approved or measured unless it has passed that check. So the rules in this table are **checked on every layout**, and it's proved that whatever passes has all that's in the middle column. The last column has at most tests behind it, and that good layouts do pass is only tested.

| Rule | Proved | Not proved |
|-|-|-|
| It has exactly the customer's characters. | Its characters, spaces and line breaks spell the dedication, less any blanks at the two ends. No word is split between runs. Each line break of the customer's starts a new guide, which may be beside the last one and not below it. | That a word's letters stay close together. |
| They lie in that order on the metal. | Each line goes from left to right, across its steps too. No line is wholly below a later one, and no letter is directly under a later line's, unless their guides share a row. Lines that lie side by side keep the first two points of [The order of lines](#the-order-of-lines), unless they share an angle on a ring. | Which guides share a row or a ring, and measuring a stroke's angle from the centre. |
| No letter is below the engraver's minimum. | The strokes of each letter and digit, raised or not, span at least that height. Punctuation and symbols are exempt. | Telling which are exempt, and that a letter reaches the height without its accent or tail. |
| No letter touches a protected area. | The edge of every cut, all along it, keeps the clearance from the rim and from the simple shapes that stand for each area. | That those shapes cover the area as it's marked, corners included. |
| No letter is cut over another. | At least 0.04 mm of metal is left between the cuts of any two characters. Those of different lines keep the engraver's clearance too. | |
| Two words never run together. | The metal between any two words of a line is at least a third as wide as its capitals are tall. | That each space gets its full width, which is four tenths of that height. That words on two guides which meet end to end are a space apart too. |
| No character is a blot. | At least 0.04 mm of metal is left between the separate parts of a character, such as an accent and its letter. Capitals are at least five times the width of cut, even at a raised letter's smaller size. | Telling which parts are separate, and that five widths keep a loop open. |
| Text on the lower arc reads upright. | On any guide, the top of each letter points less than a quarter turn from 12 o'clock. | |

It's also proved that:

- Each proposal was checked against the job's own dedication, back and limits, so neither a hold nor Raise ordinals can get round a rule above.
- In every proposal, a held guide has exactly its held words, at any height that they were given. This too is checked on every layout. Splitting the dedication into words, and keeping a hold on its words through an edit, are only tested.
- No letter but s, t, n, d, r or h is taken for an ordinal's ending, and none unless a digit is one or two places before it. Telling digits, and raising exactly the endings, are only tested.
- The list of lacking characters has each one for which the alphabet finds no strokes, and no others. Splitting the text into characters, and showing the list, are only tested.
- A proof that has a lacking character can't be approved, and any other can be, given a name.
- An approval stands just while the proof has the fingerprint that it was approved with. That's a hash of the words, strokes, back and engraver's limits, and the proof code is its first eight characters. So changing any of those voids an approval, and undoing the change restores it. A hold or Raise ordinals counts only if it changes the strokes. That every such change alters the fingerprint is only tested.

Keep these warnings in mind:

- **A reader may take scattered lines in another order than the page does,** so read the picture before approving it.
- **No engraver has confirmed** the 0.04 mm or the five widths, which are the page's own figures. No file has been tried on an engraving machine.
- **The check takes each letter's description on trust:** which character it is, its place on the line, which way is up, and the height of its capitals. That its strokes match all that, aren't mirrored, and are raised where they should be, is only tested. The minimum height and the gaps are measured on the strokes themselves.
- **An approval is a record in this browser,** and not a signature.
- **Nothing is proved about what the page draws or saves,** or that it won't crash or hang.

Everything else is only tested, mostly on random jobs. The search is compared with a slow one that tries every height and break, on up to six words. So are most of its reasons why nothing fits, but not whether the cut is to blame, or which holds are named for order or room. The free stretches, the order of lines, the ordinals' endings and the rule for edits are compared with plain versions. The alphabet is compared with site/src/rules/specimen.txt, which was checked by eye. The engraver's figures and files are read back and measured again, and page tests drive the screens, including the example above. No test can open a field's menu, so a spare key stands in for its Undo.

## The page's other rules

### The back and its guides

- The back is round, flat and 15 to 60 mm across. A job has up to 8 guides and 300 characters.
- A protected area is a disc or a bar, and a bar's ends are square or round. A square straight bar is the rectangle of its length and width. A square curved one ends along radii of the back, and is measured along its middle. New bars are square, and so is a disc that's made into a bar.
- An arc stays in its half of the back, within 85° of 12 or 6 o'clock. One that's dragged across the middle turns over.
- Fitting is on the safe side. Free stretches can miss up to 0.25 mm of room. Neighbouring guides share the space between them equally, even if one is unused. Letters reach at most three tenths of an arc's radius from it.

### Characters and their heights

- **Nothing is substituted.** A character that the alphabet lacks is listed, and a crossed box stands in its place. The alphabet has Latin letters with most Western and Central European accents, digits, common punctuation, ♥, ★ and ∞. The usual ways of typing a heart are all cut alike.
- **Lines break only at spaces,** and always where the customer pressed Enter. A line steps over an obstacle only between two words.
- **Raise ordinals** makes the "th" of "50th" small and raised, wherever strokes are drawn. Plain text stays as typed. It knows only st, nd, rd and th, in small letters, straight after a digit, with no letter or digit straight after them. So 2th is raised too, and 1er and 14TH aren't. The box is off in a new job.
- **A raised letter** has two thirds of its usual size and room. Its foot is a third of the capitals' height above the baseline, as the reader sees it, so the top of an h is level with the digits. An ending is never lowered to make it fit.
- **The minimum applies to each letter at its own size.** A small letter is seven tenths as tall as its capitals, so a 1 mm minimum means 1.45 mm capitals on a line that has any, or 2.15 mm if some are raised.
- **A line has to be tall enough for its cut,** since the drawings never change. One with an É needs 1.40 mm capitals at the usual cut, and 2.45 mm at 0.3 mm. A cedilla or an ogonek is meant to join its letter. A height that would leave exactly 0.04 mm isn't used, since strokes are rounded to a micrometre.
- **Letters are spread to suit the cut,** evenly along a line, if less than 0.05 mm of metal could otherwise be left between two of them. Raised letters can be the cause, and each gets the whole of that spread.

### The three styles

- **Even is as tall as fits, and Discreet as small,** in steps of 0.05 mm, with the guides in their [usual order](#the-order-of-lines). Each has one height for all its lines. Bold makes each line as tall as it can be, and may have no line taller than Even's. No style goes above Tallest capitals.
- **Not every order of the guides is tried.** On about 1 random job in 150, mostly where lines lie side by side, a style falls short or isn't offered. On about 1 in 400 with holds, there's no proposal though another order would give one.
- **If nothing fits, the page says why.** If the cut is the cause, it gives the height that's needed, and if lines would be misread, it blames the order and not the room. It never advises capitals over 6.00 mm.
- **If Raise ordinals takes away a style,** the page names the box and each style that would fit without it, beside the proposals or in the reason why there are none. A style that's only the same as another still fits.

### The order of lines

Lines are read by where their strokes lie, whether they're held or not, and the guides' numbers follow the chosen layout. Guides *share a row* if they're within 1 mm of one straight line or one half circle. Two arcs in the same half of the back make a *ring*.

Two lines lie *side by side* if one is wholly left of the other. Then:

- The left one is read first, unless the right one lies wholly above it.
- On a ring, the right one is never first. If it's wholly higher, and they don't share a row, neither order is offered.
- But if two lines on a ring share some angle from the centre, they go by the next rule. A line's angles run from its first stroke to its last, across any spaces and steps.

Any other two lines are read from the top down. One comes first if it's wholly above the other, passes over it, or is more than 1 mm higher at both its top and its bottom. Guides that share a row are read from the left, even where their circle climbs. Where none of that settles it, the order in which the guides were filled does.

Guides are first filled in their *usual order*, in which they'd cross the line from 12 to 6. If that fails, the page tries them by the heights of their middles, and swaps or leaves out guides whose lines would be misread. Last, it tries them from the left. With holds, it also tries the order that it would use with nothing held. In any other order, a held line has to keep its guide's usual place, unless where the words lie says otherwise.

### Holds

Select a guide, and hold its present line, or choose a first and a last word by their places in the dedication. A hold can't cross a customer's line break, or take words that another guide holds. A new job has none, and only the layout screen marks them.

- **Holding a line where it lies leaves the chosen layout as it is,** whatever else is held. The search takes up holds that have a height first, and then the others in the order that they were made, and each style keeps its layout until it comes to a hold that the layout doesn't keep. If that would change which layout is chosen, the choice moves to the style that has the one that was shown.
- **Moving a line holds it.** A drag or a nudge holds the guide's words from the start of the move, in the same step to undo. A click, a dragged dot or a typed measurement holds nothing.
- **A held line can have its own height,** from 0.30 to 6.00 mm in steps of 0.05, even above Tallest capitals. The styles then size only the other lines. Clearing the height keeps the hold, and choosing other words for the guide keeps the height. Releasing the hold, or removing its guide, clears both.
- **A hold is never bent.** If one can't be kept, there's no proposal. The page names it, offers to release it, and gives the first of these reasons, for the earliest such line in the dedication:
  1. Its height, or Tallest capitals if it has none, is too small for the engraver's minimum or the cut.
  2. Its words don't fit its guide.
  3. It and another held line would be read out of order.
  4. The other words have no room before, between or after the held ones.

When the dedication is edited, its words before and after are compared, from the start and then from the end. What's left between is the change, and holds outside it stay on their words.

- If it replaces or removes only words of one held line, that line takes the new ones.
- If it only adds words, each joins the held line that it's in or beside, unless a line break parts it from that line. Between two, the earlier wins.
- Any other hold that it touches is released, as is one left with no words or with a line break inside. The page says which, until the next change that isn't typing.

That rule sees only the words, and not the cursor, so **it can't always know what was meant.** If the second EVER of "EVER AND EVER" is held, deleting "EVER AND" looks just like deleting "AND EVER", and releases it. Typing "&" over AND leaves the hold alone, but if AND is rubbed out first, "&" is a new word beside the held line, and joins it. A paste that changes the first word and the last releases the holds between them. Words that are cut and pasted elsewhere don't take their hold along.

### Dragging, keys and measurements

- A press only selects a part until it has moved 4 pixels, or 10 with a finger or a pen. Escape abandons a drag.
- Dragging a line moves its guide. Dragging a guide's dot moves both its ends, and neither goes further than the pointer has along the guide, give or take 0.1 mm. If an arc is cut off at 85° and that dot is dragged inward, the arc's angle becomes that of the middle of what shows, and its words are centred there. An angle is in whole degrees, so that dot may stay put for the first half millimetre.
- The arrow keys nudge what's selected, further with Shift, and Delete or Backspace removes it. They act only while the focus is on the picture, or in Protected areas or Guides outside their fields.
- A typed length is rounded to 0.01 mm, though a held height never is.
- A measurement that's out of range is refused, which leaves the job as it was, and its field says so. So does a notice on every screen, which names the field, any part that it belongs to, and the value that stands now. The notice lasts until it's dismissed, the field is given a good value, or a new job is started, and it goes with a part that's removed. It isn't saved or printed.

### The engraver's sheet

- **The sheet names each raised letter.** The list of letters, on the sheet and in its file, gives its own foot and two thirds of the line's capitals. A run's row keeps the line's baseline and capitals, and its Small letters figure is for those that aren't raised.
- **Nearest counts the rim and the marked areas,** and not other lines.
- **Only the sheet's first printed page has the proof code and the approval.**

### Undo and saving

- Ctrl+Z undoes, and Ctrl+Shift+Z or Ctrl+Y redoes, in the layout's fields too. Undo keeps 200 steps, and takes typing back to the last pause of two seconds. Holds and Raise ordinals are undone and saved with the job.
- There's one job at a time. Undo brings back one that New job replaced, but not after a reload or a change in another tab. If its approval stands, New job says whose it is, and to save the engraver's files first.
- A job that was saved before there was a choice opens with round ends on its bars, and with Raise ordinals off.
- **A saved job that can't be read opens as the sample.**

## The code

site/src/desk.stet has the state, and site/src/views draws it. site/src/rules has no page in it, and its files are these:

| What it's for | Files |
|-|-|
| The job, and changing it | job, back, guide, templates, parts, gestures, measures, holds, rewording |
| The alphabet | outlines, alphabet, letter, ordinals, words |
| Setting one line | track, room, line, sizes, sharing |
| The search | candidates, orders, plans, search, proposals |
| The check, which alone can make a `Proof` | proof, reading, clearance, frame, geometry |
| Why something doesn't fit | reasons, unheld_reasons, held_reasons, lost_styles |
| What's shown, approved and sent to the engraver | overview, approval, figures, downloads, paths |
| Arithmetic | vector, units |

A file's tests are beside it. The slow search is in search.tests, the random jobs are in random_jobs.tests, and other shared setup is in the two helpers.tests.

The page uses Stet's look, icons, tabs, dialogs, tooltips, shortcuts, undo, data tables and zoomable picture. It leaves these parts:

- extra/sortable, since the guides' order follows from where they are on the back.
- extra/zoomable and extra/gestures on the layout screen, where a drag moves a part and not the view.
- extra/panes, since the panels have to stack on a tablet or a phone.
- The combobox, since a hold's words are picked from a short list by their place, and not by typing.
- Toasts, since each message stays for as long as it's true, and the page can't take a toast back.
