# Reviews
Since these reviews, bugs 1, 3 and 4 and items 1 and 2 have been mended. The owner has settled that
the rest stay, and README.md gives each as a limit.

## 2027-01-08, of b9b7ca4
Two bugs were seen, both in reading the log. None was seen in judging finds or placing them.

**Tried:** the 22 given cases. Line endings, blank, short and long rows, odd numbers and ids, and a
log that's empty, cut short, doubled, behind a link or the program's own CSV. 7,200 placings of two
ditto marks. Flipped sights, 4,000 logs with extreme readings, and six kinds of 250,000-row log
(1.3 s at most). 15,000 logs from a separate simulated crew, with free stations, reshots and up to
two faults, compared with the truth: 72 of 50,408 finds were trusted or placed but over 20 mm out in
height, and none was over 25 mm out sideways. I read eight of those logs, and all came down to
the gaps in pole heights below.

### Bug 1: a ditto mark with words after it silently swallows a reshot, or a free station

    kind,id,height,horizontal,zenith,distance,east,north,elevation,note
    marker,S1,,,,,500,300,1012.4,
    marker,M1,,,,,500,320,1012.4,
    setup,S1,1.5,,,,,,,
    backsight,M1,1.5,0,90,20,,,,
    find,a,1.5,90,90,8,,,,
    check,M1,1.5,0.3,90,20,,,,windy
    check,M1,1.5,0.3,90,20,,,," and dusty
    reshot,a,1.5,90.3,90,8,,,,"
    check,M1,1.5,0.3,90,20,,,,

**Right:** exit code 1, naming line 8, which is what happens if line 9 is a `find`. The ticket says
that ditto marks that swallow a row are refused, whatever its kind, and NOTES.md's rule 1 says that
no measurement is lost. NOTES.md's other rules only cover quotes that stand alone, but the ticket
makes no such exception.

**Seen:** exit code 0, no warning, and `1 setup and 1 find`. The reshot is in neither output, and `a`
is proposed at 508.000 300.042, where its reshot places it at 508.000 300.000. A ditto mark with just
a tab or a no-break space after it does the same.

It's worse with a log's first free station. Put these rows after line 5 instead:

    marker,M3,,,,,500,290,1012.4,windy
    check,M1,1.5,0,90,20,,,," and dusty
    free,P1,,,,,,,,
    fix,M1,1.5,0,90,10,,,,
    fix,M3,1.5,180,90,20,,,,"
    find,a,1.5,90,90,8,,,,

The free station vanishes, with exit code 0. `a` is put in setup 1, unchecked, at 508.000 300.000.
It was measured in setup 2, and lay 10 m away, at 508.000 310.000.

### Bug 2 (minor): two extra columns with one name refuse the log
**Input:** any sound log with two more columns, `note,note` or `code,Code`.
**Right:** the usual output, since README.md says that any other columns are ignored.
**Seen:** exit code 1, and `line 1: two columns have the same name`.

### For the owner to decide
These follow the rules as written, or are gaps that README.md or NOTES.md names, but could hurt.

1. **A check on a marker whose fix was left out is taken for a bump.** With the markers of
   README.md's free station, fix M1 at `0,90,20`, M2 at `90.3,90,15.08` and M3 at `180,90,10`. M2 is
   left out, with "is its marker sound?". Check M2 with that very same reading, before and after a
   find at `45,90,20`. The report says that the tripod was bumped, and the find, which was right, is
   `corrected` by 171 mm. Should such a check be able to give a correction?
2. **A placed find hides its reshot's reservations.** A reshot counts as `corrected` even if no check
   follows it, or none had its pole height. After a bump, one that was typed 1.8 for a 1.5 pole placed
   its find 300 mm too low, and replaced a proposal that was right. The find's note was only `placed
   by its reshot on line 11`. Should such a reshot place a find, or its warning be passed on?
3. **A reshot can place the wrong one of two finds that share an id.** Log two finds as `sherd`, and
   reshoot the first. The second was placed 16 m from where it lay, with no warning. A find that was
   moved does the same. Should the note give the distance when it's large?
4. **A reshot from a later setup places nothing** (the open question in NOTES.md). After a knock of
   15 degrees and a new backsight, the reshot was `good`, and its find stayed 2 m out with no
   proposal. NOTES.md tells the crew to start a new setup after putting a tripod back, so this is
   likely after just the worst knocks.
5. **A wrong unit that goes unnoticed can give `corrected` finds.** A log in gon was read in degrees,
   with its marker 8 m away and the instrument's height mistyped by 50 mm. A find came out
   `corrected`, and 1.3 m out. So did one after the unit was changed between setups. The story says
   that the pole may have been 0.161, and never mentions the unit.
6. **The limits under "What the checks can miss" are real.** On one marker, a slide of 40 mm left
   good and corrected finds 43 mm out, and the wrong marker left a good one 11 m out. A pole that was
   raised after a check, with nothing typed, put every find 300 mm out until the next height was
   typed, and all were `good`. Two pole heights that were both 50 mm wrong put a corrected find 50 mm
   out. At a free station, a disturbed marker among two left a good find 86 mm out, swapped names
   among three left one 9 m out, and a wrong pole on every fix left an unchecked one 300 mm out.
7. **An id such as `=1+1` reaches the CSV as typed,** so a spreadsheet would run it.

## 2027-01-08, second review, of 6b5f39c
Two more bugs were seen, both in telling when the tripod moved. The code is the same as at the
review above, so its two bugs are still open.

**Tried:** what that review didn't list. 46,000 simulated setups with leaning poles, misnamed checks,
mistyped instrument heights, sinkings, bumps and wrong poles, alone and together, compared with the
truth. No good or corrected find was over 20 mm out in height. I read six of the setups that had one
over 25 mm out sideways, and each was bug 3, item 8 or a gap that README.md names. 3,000 setups gave
the same answers in gon, on a national grid, with the circle's zero moved and with every other sight
flipped, and their report and CSV agreed on all 42,000 finds. Also odd options, a pipe for a log, a
full disk, a file name that isn't UTF-8, a byte order mark, other encodings, decimal commas, Turkish
ids, notes of several lines, and twelve more kinds of 250,000-row log, such as all bumps or all
misnamed checks (2.4 s at most).

Each input below follows these seven lines:

    kind,id,height,horizontal,zenith,distance,east,north,elevation
    marker,S1,,,,,500,300,1012.4
    marker,M1,,,,,500,320,1012.4
    marker,M2,,,,,515,300,1012.4
    marker,M3,,,,,500,290,1012.4
    setup,S1,1.5,,,,,,
    backsight,M1,1.5,0,90,20,,,

### Bug 3: after two different misses in a row, a perfect check is a bump, and sound finds are moved
The tripod never moves. The pole leans at a check, and again when the crew retries it.

    check,M2,1.5,90,90,15.1,,,
    check,M2,1.5,90,90,15.08,,,
    check,M1,1.5,0,90,20,,,
    find,a,1.5,180,90,8,,,
    check,M1,1.5,0,90,20,,,

**Right:** no bump, lines 8 and 9 listed as doubtful, and `a` good at 500.000 292.000. NOTES.md says
that a miss isn't a bump "if a later check fits the earlier position again", and that such a check
"is listed as doubtful" and "gives no correction". Lines 10 and 12 repeat the backsight exactly. The
program gets it right with either miss alone, or if both read 15.1.

**Seen:** three bumps. Line 10 is `BAD`, with both misses shown as 0 mm. `a` is `corrected` to
499.888 292.000, which is 112 mm out, and the doubtful list says `None.`

A reshot in the place of `a` puts its find 112 mm out too. The second miss may also be a misnamed
check: with `check,M2,1.5,0,90,20,,,` as line 9, `a` is 140 mm out. A simulated crew that always
sighted two markers in a row, and leaned the pole at one such pair, was told of a bump in 876 of
1,000 setups.

### Bug 4: a misnamed check between two markers makes one bump into two, and spoils the correction
The tripod slides 100 mm east, once. The crew sights M1, sights M3 but logs it as M1, and repeats
that sight with the right name.

    check,M1,1.5,359.7135,90,20,,,
    check,M1,1.5,180.5729,90,10,,,
    check,M3,1.5,180.5729,90,10,,,
    find,a,1.5,359.2838,90,8.001,,,
    check,M3,1.5,180.5729,90,10,,,

**Right:** one bump, a slide of 100 mm, line 9 listed as doubtful, and `a` corrected to
500.000 308.000. One position fits lines 8, 10 and 12, and NOTES.md says that "two bumps that one
position fits are taken for one". The program finds that bump and position without line 9.

**Seen:** it says that line 9 can't be trusted, but tells of two bumps, each a turn with no slide,
and the second "between line 8 and line 10", when nothing moved. `a` is `corrected` to
499.820 307.999. That's 180 mm out, where it was 100 mm out before the correction.

A knock of 15 degrees fares similarly. If M1 and M2 both show it, with a misnamed check between, no
bump is reported, every check after the backsight "can't be trusted", and the find gets no proposal.
NOTES.md says that a second marker confirms such a turn.

### For the owner to decide
These follow the rules as written, but could hurt. In items 8 to 12, the doubtful list says `None.`

8. **Sighting two markers in a row doesn't always show a disturbed one.** README.md lists that gap
   under "On one marker". Move M2 by 100 mm at right angles to the line from M1, so that it reads
   `89.772,90,15.08`, and check M1 and M2 both before and after a find at `180,90,8`. The find was
   `corrected` by 112 mm, and its note stated no assumption, though M1 never missed. Should a bump
   that leaves one marker exactly in place be doubtful, or should the crew sight three?
9. **A backsight that's taken again hides a bump.** Log a find at `185,90,8`, and then
   `backsight,M1,1.5,5,90,20,,,` with no new `setup` row. The 5 degrees aren't mentioned, and the
   find is only `unchecked`, though it's 700 mm out if the knock came first. Should the report warn?
10. **One mistyped angle on a setup's last check moves the later finds by metres.** With a zenith of
    99 for 90 on M2, the story says that a pole of `-0.847 would fit`, and a sound find was
    `corrected` upward by 2.3 m. A horizontal of 9 for 0 on M1 moved one 1.3 m. The note does say that
    no check follows. Should a pole height below 0 give a correction?
11. **A pole that's raised for one check can move finds in the middle of a setup too.** README.md
    only warns of a setup's last check. Check M1 with the pole raised 300 mm and nothing typed, log
    finds at 1.5 and then 1.8, and end with a good check at 1.5. The first was `corrected`, and
    300 mm out.
12. **Two faults that README.md doesn't name give wrong corrections.** At a free station whose last
    fix and next check were on a marker that had sunk 100 mm, a sound find was raised 100 mm, though
    the other two fixes agreed. With that fix first, it was doubtful. And with a wrong prism constant
    that added 30 mm to every distance, checks on one marker doubled a find's error to 60 mm.
13. **A real note can be taken for ditto marks.** This one refuses the log, though it's rightly quoted
    and holds no row. With `weigh` for `check`, it's accepted.

        "with bone, shell, ochre, flint, clay, ash, seeds
        to do: wash, draw, check, bag"
