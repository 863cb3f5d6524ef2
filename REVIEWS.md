# Reviews

## 9 January 2027, at 011b1c7

**What I tried.** I drove the built page in Chromium by keys, mouse and touch: odd text, 300 characters on eight guides, a paste of 98,000, two tabs, New job and Undo, and printing to A4. On 351 random jobs, 187 of them with raised endings, I measured the downloaded SVG and CSV with geometry of my own. The characters, endings, minimum height, clearance, gaps and uprightness were all right. I also put 16,000 jobs made from the templates through the rules, and held each proposed line where it lay.

### Bugs

**1. Words are proposed, and approved, in the wrong order on two upper arcs.**

- *Input.* Start from the sample on the Display back. Type "For my Dad" and "2027" as two lines. Give Guide 1 a radius of 15.7 and an angle of 329, and Guide 2 a radius of 12.8 and an angle of 4. Hold nothing.
- *Right answer.* "For" comes before "my Dad" on the metal, or that layout isn't offered. SPEC.md wants the characters in order. By README.md, the two lines below are level, since their tops are only 0.77 mm apart. The left or the outer one is then read first, and "my Dad" is both.
- *What it did.* Even, which is the chosen style, puts "my Dad" on the outer arc at 10 o'clock (x −15.40 to −9.67, top at y 12.89). It puts "For" after it, on the inner arc at 12 (x −0.82 to 2.73, top at y 13.66). **The back reads "my Dad For 2027",** while the text beside the picture says "For / my Dad / 2027". There's no warning. It was approved as 08D0-2965, and the cutting path was offered.

**2. Holding a line where it lies can take away every proposal.** This is rare: 1 of about 7,300 random jobs that fitted.

- *Input.* Set the guides as in bug 1, and type "For my Dad 2027" as one line. Hold "2027" on Guide 3 at 1.90. There are three proposals, and Even is "For / my Dad / 2027". Select Guide 1, which now has "For", and press Hold this line.
- *Right answer.* Even stays as it is. README.md says that "holding a line where it lies leaves that style's layout as it is".
- *What it did.* All three proposals went. The page said "The words between “For” on Guide 2 and “2027” on Guide 3 have no room", though it had just drawn them there. Undo brings them back. The layout that's lost is bug 1's, so try this again once that's mended.

### For the owner to decide

These may be deliberate, but each could hurt a user.

1. **Should "the higher line first" hold for two arcs that look like one ring?** In the sample, type "Tom loves Ann" and "2027" as two lines, turn Guide 1 to 330, and give Guide 2 a radius of 13. Even has "loves Ann" at 10 o'clock and "Tom" at 12, which reads round the back as "loves Ann Tom". Unlike bug 1, this keeps README.md's rule.
2. **Should the page name Raise ordinals whenever it's the cause?** README.md says that the page "says why". On the Solid back, hold "Happy 50th," of "Happy 50th, Dad" on Guide 1, and tick the box. All three proposals go, and the message only says to move or lengthen the guide. In the sample with "14th June", ticking it takes away Even and Discreet, and the choice becomes Bold. The only hint is the general note under the box.
3. **Should a customer's line break always go down a row?** With two straight guides side by side, "Ann" and "Tom" typed as two lines are cut on one baseline.
4. **Should ♥ keep to the minimum height?** Symbols are exempt, so Discreet cuts the heart of "A & B ♥" 0.89 mm tall under a 1 mm minimum.
5. **Should a measurement be rounded without a word?** A width of cut of 0.134 becomes 0.13, and a clearance of 0.254 becomes 0.25. The field shows the new figure, but both are on the unsafe side.
6. **Should the page warn before it loses a job?** Undo keeps 200 steps, and each nudge is one, so an approved job that New job replaced was gone after 200 nudges. README.md names only a reload and another tab. A saved job that's cut short opens as the sample, with no notice.
7. **Is "no room" good enough when a held job's order wasn't tried?** README.md names this gap. In two of the random jobs, raising Tallest capitals from 2.40 to 6.00 took away every proposal, and the page blamed the room.
8. **Will an engraver confirm** the 0.04 mm of metal between cuts, and capitals of five widths of cut? Every proposal relies on them.
