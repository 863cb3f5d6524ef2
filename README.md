# Watch Back Engraving Proof

A web page that bends a customer's dedication round a watch back, clear of its window, screws and serial number, in letters that are large enough to cut. It has no server, and keeps the job in the browser. It's written in Stet, whose pages are experimental, and it has only been tried in Chromium.

    stet run --watch    # serves it at http://127.0.0.1:8080
    stet test           # needs Node 22.15 or later, and Chromium
    stet prove
    stet release        # writes the site to site/dist

## Using it

1. **Layout.** Type the dedication, and mark what's on the back by dragging or by typing measurements. Drag a line to move its arc or straight guide, and drag its dots to lengthen it. Pale bands show the free stretches. Choose among up to three proposals: Even, Bold and Discreet. If nothing fits, the page says why.
2. **Customer's proof.** The customer checks it magnified and at life size, and approves it by name. Match a screen against a bank card once, and print at 100%.
3. **Engraver's sheet.** This has baselines, angles, heights, clearances and the position of each letter. It says "Do not cut" until the proof is approved, and then offers the cutting path as SVG and the letters as CSV.

The arrow keys nudge what's selected, further with Shift, and Delete or Backspace removes it. They act only while the focus is on the picture, or in Protected areas or Guides outside their fields. Escape abandons a drag. Ctrl+Z undoes and Ctrl+Shift+Z or Ctrl+Y redoes, in the layout's fields too. Typing is undone back to the last pause of two seconds. A press only selects a part until it has moved 4 pixels, or 10 with a finger or a pen.

A measurement that's out of range is refused, and its field says so. So does a notice on every screen, which names the field, any part that it belongs to, and the value that stands now. It lasts until it's dismissed, the field is given a good value, or a new job is started, and it goes with a part that's removed. It isn't saved or printed, and an approval stands.

## Holding words on a guide

Select a guide, and hold its present line, or choose a first and a last word. Those words are then its whole line in every proposal, and the rest share the other guides. Words go by their place in the dedication. A hold can't cross a customer's line break, or take words that another guide holds. Only the layout screen marks what's held.

- **Holding a line where it lies leaves the chosen layout as it is,** whatever else is held. The other styles may change, and if that would change which layout is chosen, the choice moves to the style that has it.
- **Moving a line holds it.** A drag or a nudge holds the guide's words from the start of the move, in the same step to undo. A click, a dragged dot or a typed measurement holds nothing.
- **A held line can have its own height,** from 0.30 to 6.00 mm in steps of 0.05, even above Tallest capitals. The styles then size only the other lines. Clearing the height keeps the hold, and choosing other words for the guide keeps the height. Releasing the hold, or removing its guide, clears both.
- **A hold is never bent, and never bends another rule.** If one can't be kept, there's no proposal. The page names it, offers to release it, and gives the first of these reasons, for the earliest such line in the dedication:
  1. Its height is too small for the engraver's minimum or the cut. If it has none of its own, that's said when Tallest capitals is too small for it.
  2. Its words don't fit its guide.
  3. It and another held line would be read out of order.
  4. The other words have no room before, between or after the held ones.
- **Holds are saved with the job,** and Undo and Redo cover them. New job has none. They're no part of what's approved, so an approval stands if the strokes do.

**When the dedication is edited,** its words before and after are compared, from the start and then from the end. What's left between is the change, and holds outside it stay on their words.

- If it replaces or removes only words of one held line, that line takes the new ones.
- If it only adds words, each joins the held line that it's in or beside, unless a line break parts it from that line. Between two, the earlier wins.
- Any other hold that it touches is released, as is one left with no words or with a line break inside. The page says which, until the next change that isn't typing.

That rule sees only the words, and not the cursor, so **it can't always know what was meant.** If the second EVER of "EVER AND EVER" is held, deleting "EVER AND" looks just like deleting "AND EVER", and releases it. Typing "&" over AND leaves the hold alone, but if AND is rubbed out first, "&" is a new word beside the held line, and joins it. A paste that changes the first word and the last is one change, and releases the holds between them. Words that are cut and pasted elsewhere don't take their hold along. Undo brings a hold back.

## Raising ordinals

Tick **Raise ordinals**, under the dedication, to have the "th" of "50th" small and raised. The box is off in a new job, and in one that was saved before there was a box. It's saved with the job, and Undo and Redo cover it.

- **Only the English endings are known:** st, nd, rd and th, in small letters, straight after a digit, with no letter or digit straight after them. The grammar isn't checked, so 2th is raised too, and 1er and 14TH aren't.
- **A raised letter is two thirds of its usual size,** and takes two thirds of its usual room. Its foot is a third of the capitals' height above the line's baseline, as the reader sees it, so the top of an h is level with the digits.
- **It's raised wherever strokes are drawn,** on held lines too. Plain text stays as typed, and the box never changes which characters are cut, or their order. With the box off, or with no such ending, the proposals, the proof codes and any approval are as they'd be without it.
- **The engraver's limits hold for raised letters too,** so a line that has any needs taller capitals. Like any small letter, each counts as seven tenths of its own capitals, and so a 1 mm minimum means 2.15 mm capitals on that line. Its own capitals also have to be five times the width of cut. Even and Discreet have one height, so their other lines grow with it. Ticking the box can therefore take away a style, or leave no proposal. The page then names the box and each style that would fit without it, beside the proposals or in the reason why there are none, held or not. A style that's only the same as another still fits. An ending is never lowered to make it fit, and taller capitals are never advised if more than 6.00 mm is needed.
- **The sheet names each raised letter.** The list of letters, on the sheet and in its file, gives its own foot and two thirds of the line's capitals. A run's row keeps the line's baseline and capitals, and its Small letters figure is for those that aren't raised.

## The order of lines

Lines are read by where their strokes lie, whether they're held or not. Guides *share a row* if they're within 1 mm of one straight line or one half circle.

**Where one line lies wholly left of another:**

- The left one is read first, unless the right one lies wholly above it.
- Two arcs in the same half of the back read as one *ring*, so there the right one is never first. If it's wholly higher, and they don't share a row, neither order is offered.
- But if the words on two such arcs share some angle from the centre, they go by the next rule. A line's angles run from its first stroke to its last, across any spaces and steps.

**Any other two lines are read from the top down.** One comes first if it's wholly above the other, passes over it, or is more than 1 mm higher at both its top and its bottom. Guides that share a row are read from the left, even where their circle climbs. Where none of that settles it, the order of the guides does.

That's the page's rule, and **a reader may still take scattered lines otherwise.** A saved job whose strokes it changes loses its approval.

## The rules

A search proposes layouts, and a small check decides which are shown. Every engraving that's drawn, approved or measured is a `Proof` (site/src/rules/proof.stet), which only that check can make. So these rules are **checked on every layout**, and it's proved that whatever passes has all that's in the middle column. That good layouts do pass is only tested.

A *line* is all the words on one guide. It may *step* over an obstacle, and each unbroken piece of it is a *run*.

| Rule | Proved | Not proved |
|-|-|-|
| It has exactly the customer's characters. | Its characters, spaces and line breaks spell the dedication, less any blanks at the two ends. No word is split between runs. Each line break of the customer's starts a new guide, which may be beside the last one and not below it. | That a word's letters stay close together. |
| They lie in that order on the metal. | Each line goes from left to right, across its steps too. No line is wholly below a later one, and no letter is directly under a later line's, unless their guides share a row. Where one line lies wholly left of another, they keep the first two points of "The order of lines", above, unless they share an angle on a ring. | Which guides share a row or a ring, and measuring a stroke's angle from the centre. **A reader may still take scattered lines otherwise,** so read the picture before approving it. |
| No letter is below the engraver's minimum. | The strokes of each letter and digit, raised or not, span at least that height. Punctuation and symbols are exempt. | Telling which are exempt, and that a letter reaches the height without its accent or tail. |
| No letter touches a protected area. | The edge of every cut, all along it, keeps the clearance from the rim and from the simple shapes that stand for each area. | That those shapes cover the area as it's marked, corners included. |
| No letter is cut over another. | At least 0.04 mm of metal is left between the cuts of any two characters. Those of different lines keep the engraver's clearance too. | |
| Two words never run together. | The metal between any two words of a line is at least a third as wide as its capitals are tall. | That each space gets its full width, which is four tenths of that height. That words on two guides which meet end to end are a space apart too. |
| No character is a blot. | At least 0.04 mm of metal is left between the separate parts of a character, such as an accent and its letter. Capitals are at least five times the width of cut, even at a raised letter's smaller size. | Telling which parts are separate, and that five widths keep a loop open. |
| Text on the lower arc reads upright. | On any guide, the top of each letter points less than a quarter turn from 12 o'clock. | |

**The check takes each letter's description on trust:** which character it is, its place on the line, which way is up, and the height of its capitals. That its strokes match all that, aren't mirrored, and are raised where they should be, is only tested. The minimum height and the gaps are measured on the strokes themselves.

The last column has at most tests behind it. The 0.04 mm and the five widths are the page's own figures, and **no engraver has confirmed them.**

It's also proved that:

- Each proposal was checked against the job's own dedication, back and limits. So neither a hold nor Raise ordinals can get round a rule above.
- In every proposal, a held guide has exactly its held words, at any height that they were given. This too is checked on every layout. Splitting the dedication into words, and keeping a hold on its words through an edit, are only tested.
- No letter but s, t, n, d, r or h is taken for an ordinal's ending, and none unless a digit is one or two places before it. Telling digits, and raising exactly the endings, are only tested.
- The list of lacking characters has each one for which the alphabet finds no strokes, and no others. Splitting the text into characters, and showing the list, are only tested.
- A proof that has a lacking character can't be approved, and any other can be, given a name.
- An approval stands just while the proof has the fingerprint that it had when it was approved. The fingerprint is a hash of the words, strokes, back and limits, and the proof code is its first eight characters. That any change to those changes it is only tested.

Nothing is proved about what the page draws or saves, or that it won't crash or hang. The rest is only tested, mostly on random jobs with any back and any limits:

- **The alphabet.** Every drawing and accent is compared with its picture in site/src/rules/specimen.txt, which was checked by eye. Look-alikes such as 6 and 9 are also told apart by their shapes. Every character's parts are found again from its drawing, and measured at its smallest with five widths of cut.
- **The search.** The free stretches are compared with plain geometry. The heights, and the reasons why nothing fits, are compared with a slow search that tries every height and every break, on dedications of up to six words. Whether the words would fit but for the cut is left to the page's own search, and to a few examples. On 1,200 jobs the check refuses nothing that the search finds.
- **The order of lines.** On 1,500 jobs with scattered guides, each two lines that lie side by side pass the check in just the order that a plain version of the rule gives.
- **Holds.** The slow search also checks the heights in jobs with holds, and the first two reasons why a hold can't be kept, with their figures. Which holds the other two reasons name is tested by examples. Holding each line where it lies is tried on 2,100 random jobs, most with other holds or scattered guides. The rule for edits is compared with a plain version, on 10,000 random edits.
- **Raised ordinals.** The endings are compared with a plain search on 10,000 random texts. The slow search, the spacing, and the engraver's figures and files are all tried with them raised too, and on 600 more jobs the check refuses nothing. With the box off, 200 jobs that have ordinals, and that the rule for side-by-side lines leaves alone, keep the codes that they had before there was a box. Ticking it changes no proposal of a random job that has no ending. The styles that the page says it costs are read back on 150 jobs.
- **The engraver's figures and files.** The cutting path and the list of letters are read back and held to the job, and each run's figures are measured again from its strokes. No file has been tried on an engraving machine.
- **The page.** That covers life size, keeping the files back until approval, and all else that it draws and does. No test can open a field's menu, so the tests of its Undo run the browser's same command from a spare key.

## What the brief left open

- **The minimum applies to small letters too.** They're seven tenths as tall as capitals, so a 1 mm minimum means 1.45 mm capitals on a line that has any, or 2.15 mm if some are raised. Punctuation and symbols are exempt.
- **A line has to be tall enough for its cut.** The drawings never change, so a line with an É needs 1.40 mm capitals at the usual cut, and 2.45 mm at 0.3 mm. A cedilla or an ogonek is meant to join its letter. A height that would leave exactly 0.04 mm isn't used, since strokes are rounded to a micrometre. If the cut is why nothing fits, the page says so, and gives the height that's needed.
- **Nothing is substituted.** A character that the alphabet lacks is listed, and a crossed box holds its place. The alphabet has Latin letters with most Western and Central European accents, digits, common punctuation, ♥, ★ and ∞. The usual ways of typing a heart are all cut alike.
- **Lines break only at spaces,** and always where the customer pressed Enter. A line can step over an obstacle between two words.
- **A bar's ends are square or round.** A square straight bar is the rectangle of its length and width. A square curved one ends along radii of the back, and is measured along its middle. New bars are square, and so is a disc that's made into a bar. Those that were saved before there was a choice stay round, and their approvals stand if the strokes are unchanged.
- **An arc stays in its half of the back,** within 85° of 12 or 6 o'clock. One that's dragged across the middle turns over.
- **Dragging a guide's dot moves both ends,** and neither goes further than the pointer has along the guide, give or take 0.1 mm. If an arc is cut off at 85° and that dot is dragged inward, the arc's angle becomes that of the middle of what shows, and its words are centred there. An angle is in whole degrees, so that dot may stay put for the first half millimetre.
- **Guides are filled in the order that they'd cross the line from 12 to 6.** If that fails, the page tries them by the heights of their middles, and swaps or leaves out guides whose lines would be misread. Last, it tries guides that lie side by side from the left. The guides' numbers follow the chosen layout.
- **Even is as tall as fits, and Discreet as small,** in steps of 0.05 mm, with the guides in that first order. The exception is where lines would be misread, since the page doesn't try every way round that. On about 1 random job in 150, a style then falls short or isn't offered, mostly where lines lie side by side. If none is, the page blames the order and not the room.
- **Holds don't change how lines are read.** The search takes up holds that have a height first, and then the others in the order that they were made, which is saved. Each style keeps its layout until it comes to a hold that the layout doesn't keep. It then also tries the order that it would use with nothing held. In any other order, a held line has to keep its guide's usual turn, unless where the words lie says otherwise. Not every order is tried, and on about 1 random job with holds in 400 there's no proposal though another order would give one.
- **Fitting is on the safe side.** Free stretches can miss up to 0.25 mm of room. Neighbouring guides share the space between them equally, even if one is unused. Letters reach at most three tenths of an arc's radius from it.
- **Letters are spread to suit the cut,** evenly along a line, if less than 0.05 mm of metal could otherwise be left between two of them. Raised letters lie closer together, so they can be the cause, and each gets the whole of that spread.
- **An approval is for one exact proof.** Any change to the words, the strokes, the back or the engraver's limits voids it, and undoing the change restores it. It's a record in this browser, and not a signature.
- **There's one job at a time.** Undo brings back one that New job replaced, but not after a reload or a change in another tab. If its approval stands, New job says whose it is, and to save the engraver's files first.
- **Limits.** The back is round, flat and 15 to 60 mm across. Areas are discs or bars. A job has up to 8 guides and 300 characters.

## The code

site/src/rules has the geometry, the alphabet, the search and the check, with no page in them. site/src/desk.stet has the state, and site/src/views draws it.

The page uses Stet's look, icons, tabs, dialogs, tooltips, shortcuts, undo, data tables and zoomable picture. It leaves these parts:

- extra/sortable, since the guides' order follows from where they are on the back.
- extra/zoomable and extra/gestures on the layout screen, where a drag moves a part and not the view.
- extra/panes, since the panels have to stack on a tablet or a phone.
- The combobox, since a hold's words are picked from a short list by their place, and not by typing.
- Toasts, since each message stays for as long as it's true, and the page can't take a toast back.
