# Reviews

## 9 January 2027, at 011b1c7

**What I tried.** I drove the built page in Chromium by keys, mouse and touch: odd text, 300 characters on eight guides, a paste of 98,000, two tabs, New job and Undo, and printing to A4. On 351 random jobs, 187 of them with raised endings, I measured the downloaded SVG and CSV with geometry of my own. The characters, endings, minimum height, clearance, gaps and uprightness were all right. I also put 16,000 jobs made from the templates through the rules, and held each proposed line where it lay.

### Bugs

**1. Words are proposed, and approved, in the wrong order on two upper arcs.**

- *Input.* Start from the sample on the Display back. Type "For my Dad" and "2027" as two lines. Give Guide 1 a radius of 15.7 and an angle of 329, and Guide 2 a radius of 12.8 and an angle of 4. Hold nothing.
- *Right answer.* "For" comes before "my Dad" on the metal, or that layout isn't offered. SPEC.md wants the characters in order. By README.md, the two lines below are level, since their tops are only 0.77 mm apart. The left or the outer one is then read first, and "my Dad" is both.
- *What it did.* Even, which is the chosen style, puts "my Dad" on the outer arc at 10 o'clock (x −15.40 to −9.67, top at y 12.89). It puts "For" after it, on the inner arc at 12 (x −0.82 to 2.73, top at y 13.66). **The back reads "my Dad For 2027",** while the text beside the picture says "For / my Dad / 2027". There's no warning. It was approved as 08D0-2965, and the cutting path was offered.

**2. Holding a line where it lies can take away every proposal.** This is rare: 1 of about 7,300 random jobs that fitted.

- *Input.* Set the guides as in bug 1, and type "For my Dad 2027" as one line. Hold "2027" on Guide 3 at 1.90. There are three proposals, and Even is "For / my Dad / 2027". Select Guide 1, which now has "For", and press Hold this line.
- *Right answer.* Even stays as it is. README.md says that "holding a line where it lies leaves that style's layout as it is".
- *What it did.* All three proposals went. The page said "The words between “For” on Guide 2 and “2027” on Guide 3 have no room", though it had just drawn them there. Undo brings them back. The layout that's lost is bug 1's, so try this again once that's mended.

### For the owner to decide

These may be deliberate, but each could hurt a user.

1. **Should "the higher line first" hold for two arcs that look like one ring?** In the sample, type "Tom loves Ann" and "2027" as two lines, turn Guide 1 to 330, and give Guide 2 a radius of 13. Even has "loves Ann" at 10 o'clock and "Tom" at 12, which reads round the back as "loves Ann Tom". Unlike bug 1, this keeps README.md's rule.
2. **Should the page name Raise ordinals whenever it's the cause?** README.md says that the page "says why". On the Solid back, hold "Happy 50th," of "Happy 50th, Dad" on Guide 1, and tick the box. All three proposals go, and the message only says to move or lengthen the guide. In the sample with "14th June", ticking it takes away Even and Discreet, and the choice becomes Bold. The only hint is the general note under the box.
3. **Should a customer's line break always go down a row?** With two straight guides side by side, "Ann" and "Tom" typed as two lines are cut on one baseline.
4. **Should ♥ keep to the minimum height?** Symbols are exempt, so Discreet cuts the heart of "A & B ♥" 0.89 mm tall under a 1 mm minimum.
5. **Should a measurement be rounded without a word?** A width of cut of 0.134 becomes 0.13, and a clearance of 0.254 becomes 0.25. The field shows the new figure, but both are on the unsafe side.
6. **Should the page warn before it loses a job?** Undo keeps 200 steps, and each nudge is one, so an approved job that New job replaced was gone after 200 nudges. README.md names only a reload and another tab. A saved job that's cut short opens as the sample, with no notice.
7. **Is "no room" good enough when a held job's order wasn't tried?** README.md names this gap. In two of the random jobs, raising Tallest capitals from 2.40 to 6.00 took away every proposal, and the page blamed the room.
8. **Will an engraver confirm** the 0.04 mm of metal between cuts, and capitals of five widths of cut? Every proposal relies on them.

## 9 January 2027, a second review, at c4893f9

The code is as it was at the review above, so its two bugs are still open. The numbers here carry on from its numbers.

**What I tried.** I looked where that review didn't, again in Chromium alone.

- *The order of lines on straight guides,* and on a straight guide beside an arc. I compared README.md's rule with the strokes of 24,000 random jobs with moved guides, of which 14,925 fitted. That found bug 3.
- *The three styles against each other,* on 44,000 jobs from the templates. Holding each line where it lay changed no chosen layout.
- *About 1,200 random clicks, drags and entries,* with keys pressed in the middle of drags. After every 70 I undid them all, redid them all and reloaded. Nothing was lost, and nothing panicked.
- *Entries:* a decimal comma, an accent from a dead key, and a tap or a tab in the middle of an entry.
- *Paper and life size:* a sheet of 211 letters, the proof on A5 and US Letter, and a matched screen at a phone's width.
- *Speed:* 149 words on eight arcs took about a second a key, and adding an eighth guide among long curved bars took two.

### Bugs

**3. Words are proposed, and approved, in the wrong order on straight guides too.** This is akin to bug 1, but needs no arc, and README.md warns only of two arcs. Of the 14,925 random jobs, 14 broke README.md's rule on a straight guide.

- *Input.* Start a new job on the Bare back. Give its guide Right of centre −6 and Length 8. Add a straight guide, with Right of centre 6, Above centre 1.1 and Length 12. Type "25 years", set Tallest capitals to 4.2, and choose Bold. Hold nothing.
- *Right answer.* "25" is to the left of "years", or that layout isn't offered. SPEC.md wants the characters in order. By README.md the two lines are level, since their bottoms are 0.03 mm apart, and so the left is read first.
- *What it did.* It put "years" on the left (x −9.76 to −2.70) and "25" on the right (x 4.47 to 10.23). **The back reads "years 25",** though the baseline of "years" is even the higher of the two. The text beside the picture says "25 / years", and there's no warning. It was approved as D75F-F1A8, and the cutting path was offered.
- *With Even and the usual heights.* On the same guides, with Tallest capitals at 2.4, "Dear Mary" is cut as "Mary Dear". The tops are 0.79 mm apart. It was approved as B2A1-9422.
- *Beside an arc.* On the Solid back, turn Guide 1 to 60. Give Guide 2 Right of centre −4, Above centre 4.5 and Length 9. Type "Love,", "Mum", "My darling" and "2027" as four lines. "Mum" is on the left (y 3.52 to 5.48), and "Love," is level with it on the right (y 1.54 to 8.50). It was approved as 6DA3-33E7.

**4. Two held words on one baseline are refused in the right order, and accepted in the wrong one.** A name beside a large number is an ordinary use of held heights. Try this again once bug 3 is mended.

- *Input.* Use the two straight guides of bug 3, and type "Dad 50". Hold "Dad" on the left one at 2.00, and "50" on the right one at 4.20. That puts both baselines at y −1.00.
- *Right answer.* A proposal that reads "Dad 50". Both words fit, they're level, and the first is on the left.
- *What it did.* There's no proposal. The page says "“Dad” on Guide 2 and “50” on Guide 1 would be read out of order. Move the first clear above the second." If the dedication is "50 Dad", with each word held on the same guide at the same height, the page does propose it, and **the back reads "Dad 50".**

### For the owner to decide

These may be deliberate, but each could hurt a user.

9. **Should a refused measurement stay in sight?** Approve the sample, go back to Layout, type 0.6 in Width of cut, and click Engraver's sheet without pressing Enter. The entry is over the limit of 0.5, but the message goes with the screen. The sheet is still approved, for a cut of 0.15. Typing 70 as a screw's width and clicking another screw is as silent.
10. **Should the keys move or remove a screw from the other panel?** Select Screw 1 in the sample, type a dedication, tick Raise ordinals, and press Backspace to correct the text. That screw is removed with no message, so words can be cut over it. Clicking Bold and pressing the down arrow moves it by 0.1 mm.
11. **Should Bold ever be smaller than Even?** In the sample, type "from us all LOVE YOU 14 June 2027 Tom & Ann". Even is 2.40 mm throughout, and Bold, "Each line as tall as it can be", is 2.20 to 2.40. On about 1 job in 25 from the templates, Bold is offered with no line taller than Even's.
12. **Should Nearest count the other lines?** The sheet calls it the gap "to whatever is closest", but it counts only the rim and the marked areas. On the Small back, type "Congratulations", "Sophie" and "With love" as three lines. Sophie's is "Serial number, 6.78", though the next line is about 2 mm away.
13. **Should every printed page carry the proof code, and whether it's approved?** The sample's sheet takes three A4 pages, and the last two have the letters' positions with neither. So pages from before and after a change can't be told apart. On A5, the proof's "This proof has not been approved" is on the second page, and its code is on the first.
