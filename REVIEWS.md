# Reviews

## 2027-01-08, of b9b7ca4
Two bugs were seen, both in reading the log. None was seen in judging finds or placing them.

**Tried:** the 22 given cases. Line endings, blank, short and long rows, odd numbers and ids, and a
log that's empty, cut short, doubled, behind a link or the program's own CSV. 7,200 placings of two
ditto marks. Flipped sights, 4,000 logs with extreme readings, and six kinds of 250,000-row log
(1.3 s at most). 15,000 logs from a separate simulated crew, with free stations, reshots and up to
two faults, compared with the truth: 72 of 50,408 finds were trusted or placed but over 20 mm out in
height, and none was over 25 mm out sideways. I read eight of those logs, and all came down to
the gaps in pole heights below.

### Bug 1: a ditto mark with words after it silently swallows a reshot, or a free station

    kind,id,height,horizontal,zenith,distance,east,north,elevation,note
    marker,S1,,,,,500,300,1012.4,
    marker,M1,,,,,500,320,1012.4,
    setup,S1,1.5,,,,,,,
    backsight,M1,1.5,0,90,20,,,,
    find,a,1.5,90,90,8,,,,
    check,M1,1.5,0.3,90,20,,,,windy
    check,M1,1.5,0.3,90,20,,,," and dusty
    reshot,a,1.5,90.3,90,8,,,,"
    check,M1,1.5,0.3,90,20,,,,

**Right:** exit code 1, naming line 8, which is what happens if line 9 is a `find`. The ticket says
that ditto marks that swallow a row are refused, whatever its kind, and NOTES.md's rule 1 says that
no measurement is lost. NOTES.md's other rules only cover quotes that stand alone, but the ticket
makes no such exception.

**Seen:** exit code 0, no warning, and `1 setup and 1 find`. The reshot is in neither output, and `a`
is proposed at 508.000 300.042, where its reshot places it at 508.000 300.000. A ditto mark with just
a tab or a no-break space after it does the same.

It's worse with a log's first free station. Put these rows after line 5 instead:

    marker,M3,,,,,500,290,1012.4,windy
    check,M1,1.5,0,90,20,,,," and dusty
    free,P1,,,,,,,,
    fix,M1,1.5,0,90,10,,,,
    fix,M3,1.5,180,90,20,,,,"
    find,a,1.5,90,90,8,,,,

The free station vanishes, with exit code 0. `a` is put in setup 1, unchecked, at 508.000 300.000.
It was measured in setup 2, and lay 10 m away, at 508.000 310.000.

### Bug 2 (minor): two extra columns with one name refuse the log
**Input:** any sound log with two more columns, `note,note` or `code,Code`.
**Right:** the usual output, since README.md says that any other columns are ignored.
**Seen:** exit code 1, and `line 1: two columns have the same name`.

### For the owner to decide
These follow the rules as written, or are gaps that README.md or NOTES.md names, but could hurt.

1. **A check on a marker whose fix was left out is taken for a bump.** With the markers of
   README.md's free station, fix M1 at `0,90,20`, M2 at `90.3,90,15.08` and M3 at `180,90,10`. M2 is
   left out, with "is its marker sound?". Check M2 with that very same reading, before and after a
   find at `45,90,20`. The report says that the tripod was bumped, and the find, which was right, is
   `corrected` by 171 mm. Should such a check be able to give a correction?
2. **A placed find hides its reshot's reservations.** A reshot counts as `corrected` even if no check
   follows it, or none had its pole height. After a bump, one that was typed 1.8 for a 1.5 pole placed
   its find 300 mm too low, and replaced a proposal that was right. The find's note was only `placed
   by its reshot on line 11`. Should such a reshot place a find, or its warning be passed on?
3. **A reshot can place the wrong one of two finds that share an id.** Log two finds as `sherd`, and
   reshoot the first. The second was placed 16 m from where it lay, with no warning. A find that was
   moved does the same. Should the note give the distance when it's large?
4. **A reshot from a later setup places nothing** (the open question in NOTES.md). After a knock of
   15 degrees and a new backsight, the reshot was `good`, and its find stayed 2 m out with no
   proposal. NOTES.md tells the crew to start a new setup after putting a tripod back, so this is
   likely after just the worst knocks.
5. **A wrong unit that goes unnoticed can give `corrected` finds.** A log in gon was read in degrees,
   with its marker 8 m away and the instrument's height mistyped by 50 mm. A find came out
   `corrected`, and 1.3 m out. So did one after the unit was changed between setups. The story says
   that the pole may have been 0.161, and never mentions the unit.
6. **The limits under "What the checks can miss" are real.** On one marker, a slide of 40 mm left
   good and corrected finds 43 mm out, and the wrong marker left a good one 11 m out. A pole that was
   raised after a check, with nothing typed, put every find 300 mm out until the next height was
   typed, and all were `good`. Two pole heights that were both 50 mm wrong put a corrected find 50 mm
   out. At a free station, a disturbed marker among two left a good find 86 mm out, swapped names
   among three left one 9 m out, and a wrong pole on every fix left an unchecked one 300 mm out.
7. **An id such as `=1+1` reaches the CSV as typed,** so a spreadsheet would run it.
