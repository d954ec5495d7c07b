# Reviews

## 2027-01-08, of 86915c4

All of this was tried on the page itself, in Chromium.

- **No fault found:** 400 generated extracts, whose parts, headlines, rates and ranks all matched a
  separate exact model. Labels for 19 and 24 bands, in each view, at 1,400, 1,000 and 390 wide.
  Downloads with odd names and cells, opened again. Other separators, line ends and encodings.
  60 regions by 24 bands, and 1 MB files. Two tabs, full storage, and 400 random steps.
- **Two bugs,** both in opening an extract. Each gives a wrong finding with no warning.

### Bug 1: an unquoted "1,050" is read as 1 if the line ends in a blank cell

Open this file, or paste it into the first label:

    Region,Age,People,Admissions,Notes
    North,0-64,7000,420,
    North,65+,3000,1,050,
    South,0-64,9000,720,
    South,65+,1000,300,

**Right:** it's refused, naming line 3, which has six cells under five headings. README.md says that
an extract is refused "if a line runs on past the headings, as "7,000" does without its quotes".
Without the Notes column, it is. With the quotes, it's "The order reverses", and North's raw rate is
45.0 above South's.

**Seen:** it opens, with 1 admission for North at 65+. The finding is "Age mix hides a wider gap",
with South 59.9 above North, and a rate part of +75.9 that's "unlikely to be only noise". In a
larger extract the count can belong to a region that isn't shown, whose rates and rank are then
wrong.

### Bug 2: an exact total isn't marked if a band has admissions and no people

Admissions of unknown age have no population. Open this file:

    Region,Age,People,Admissions
    North,0-64,7000,420
    North,65+,3000,750
    South,0-64,9000,720
    South,65+,1000,300
    East,0-64,16000,800
    East,65+,4000,800
    West,0-64,18000,1260
    West,65+,2000,420
    England,0-64,50000,3200
    England,65+,10000,2270
    North,Unknown,0,3
    South,Unknown,0,1
    East,Unknown,0,0
    West,Unknown,0,2
    England,Unknown,0,6

The results wait on the band Unknown, so remove it. Choose All the others as Region B.

**Right:** England is marked as a total. Each of its counts is the sum of the others', and none is
missing, which is README.md's rule. All the others has 43,000 people at 0-64, and the gap is 31.0,
as it is when the file has no Unknown lines.

**Seen:** England isn't marked, and nothing says so. All the others has 93,000 people at 0-64, so it
has North's own people once and everyone else's twice. The gap is 28.2. England is ranked 4th by
adjusted rate, and East 5th instead of 4th.

### For the owner to decide

These follow README.md, or fall in a gap that it names, but could hurt a user. The worst are first.

1. **Should the page warn of a region that looks like a total, but isn't marked?** In bug 2's file
   without the Unknown lines, mistype West's last count as "42O", and mend it on the page. England
   stays unmarked, and the gap is again 28.2. It's also left unmarked and ranked if one of its
   counts is out by five, or if the same total is there again as "All areas".
2. **Should a paste be refused if its headings name the regions the other way round?** Over
   "A reversal", paste its last two rows into the label 65–79, with Millbrook's columns first and
   headed "Millbrook people" and so on. Each region gets the other's counts, and the rate part goes
   from −27.9 to −2.8. A whole table headed "People in Millbrook" and so on also goes under
   Seacliff's name. Neither notice mentions the names.
3. **Should comparing a region with its own total have a narrower margin?** The margin takes their
   admissions as independent, though they share the region's. Give North 8000, 500 at 0-64 and
   2000, 520 at 65+, give South and East each 1000, 45 and 250, 50, and add their sum as England.
   North against England is "No clear gap after adjustment", +5.2 against ±8.30. Against All the
   others, which asks the same question, it's +26.0 against ±13.64.
4. **Should the page say when one tiny band makes the margin?** Take 0-64, 100000, 300, 100000, 150
   and 65-94, 20000, 200, 20000, 100 and 95+, 1, 0, 400, 4. Region A's rate is double in both large
   bands, but its one person at 95+ makes it "No clear gap after adjustment", +2.1 against ±3.29.
5. **Should a sheet with no ages in its labels get a caution about a rounded total?** Take Young,
   7000, 420, 9000, 720 and Old, 3000, 750, 1000, 300. Adding All persons, 10000, 1175, 10000, 1020
   takes the rate part from −26.0 to −5.3, with no caution.
6. **Should short headings be checked too?** A file headed "Age, Pop A, Pop B, Adm A, Adm B" is read
   by position, so Region B's people become Region A's admissions, and there's a finding.
7. **Should a reversal that may be only noise keep its headline?** This is README.md's open
   question. 0-64, 600, 33, 800, 48 and 65+, 400, 96, 200, 50 is "The order reverses", on −6.5
   against ±30.88.
8. **Should the table of regions have its own decimals?** It has the pair's. For a rare cause, rates
   of 0.24 and 0.16 both show as 0.2, with different ranks.
9. **Should a rate part that equals its margin always count as noise?** The ticket says "at most".
   The one band 0+, 11000, 337, 11000, 288 is exactly on its margin, and is "unlikely to be only
   noise". With 10,000 people in each region it's exactly on it too, and "may be only noise".

## 2027-01-08, a second look, of f4a3270

This looked where the review above didn't, again on the page itself, in Chromium, and with its real
clipboard. The page hasn't changed, so bugs 1 and 2 are still open. The numbers carry on from there.

- **No fault found:** 400 random steps of opening, pasting, typing, merging, marking and undoing,
  after each of which both that tab and a second one matched a freshly loaded page. A tab that was
  frozen, or left and gone back to, while another changed the figures. A download pasted back as
  cells. Blanks in a pasted column, and a paste of 100,000 lines. The print layout of 60 regions.
  Both charts for a rare cause, and for rates that nearly tie.
- **Two bugs,** both in pasting. Each gives a wrong finding, and no notice says what's wrong.

The tables to paste are shown with commas. Put tabs in their place.

### Bug 3: a paste that replaces every figure can put each region's under the other's name

Start from North and South, with 0-64, 7000, 420, 9000, 720 and 65+, 3000, 750, 1000, 300. There are
two ways to see it.

**With a title, or an empty row, above the headings.** Paste this into the first label. The results
wait on a band called Age, which is the line of headings, so remove it.

    Admissions in 2026,,,,
    Age,South people,South admissions,North people,North admissions
    0-64,9000,900,7000,420
    65+,1000,400,3000,750

**Without the labels.** Or paste this into North's people at 0-64. The headings are dropped, and
the notice is only "Pasted 2 rows."

    South people,South admissions,North people,North admissions,Reference
    9000,900,7000,420,80
    1000,400,3000,750,20

**Right:** "South has 13.0 more admissions per 1,000 people than North", and 62.0 more after
adjustment, as it is without the title, or with the labels. README.md says that headings such as
"North people" name the regions "in a paste that replaces every figure", and both of these do. That
sets them apart from question 2.

**Seen:** "North has 13.0 more admissions per 1,000 people than South", and 62.0 more after
adjustment. The finding blames the wrong region. Opened as a file, the first table loses its names
too, and has Region A and Region B.

### Bug 4: ditto marks in a pasted extract can drop a whole region

Paste this into the first label. Each `"` is a cell with just a ditto mark in it. The text was put
on the clipboard as it's shown, since there was no spreadsheet here to copy it from.

    Region,Age,People,Admissions,Notes
    North,0-64,7000,420,
    North,65+,3000,750,estimated
    South,0-64,9000,720,
    South,65+,1000,300,"
    East,0-64,16000,800,
    East,65+,4000,800,"
    West,0-64,18000,1260,
    West,65+,2000,420,

**Right:** it opens with four regions, since README.md says that "other columns are ignored", or
else it's refused. North against All the others is then "No clear gap after adjustment", with a gap
of 31.0 and a rate part of +1.6. That's what the page gives if West's last line has a ditto mark
too.

**Seen:** it opens with no notice, and East is gone. North's adjusted rate is 88.5 instead of 91.7.
Against All the others, it's "The order reverses", with a gap of 27.0 and a rate part of −9.8 that's
"unlikely to be only noise".

### More for the owner to decide

The worst are first. "The four regions" are bug 4's, without the Notes column.

10. **Should a column of rate ratios be refused when it's pasted without the labels?** On bug 3's
    starting sheet, choose your own reference. Paste the same counts into the first count, with a
    fifth column headed "Rate ratio" that has 0.75 and 0.83. The ratios become the reference, and
    North's adjusted rate is 159.8. With the labels, README.md has that paste refused.
11. **Should a subtotal be compared with All the others?** To the four regions, add "Total North
    and South", with 16000, 1140 and 4000, 1050, and make it Region A. All the others still has
    North and South in it, so the gap is 18.3. Against East and West alone it's 27.5.
12. **Should "Order reverses with" say "none" when that's unknown?** Add Isles, with 1000, 90 and
    0, 0. Its line says "none", and the copy has 0. But Isles against East is "This gap can't be
    split yet", and a low rate at 65+ would reverse them.
13. **Should a rare cause get more decimals?** 0-64, 2000000, 60, 3000000, 40 and 65+, 900000, 900,
    600000, 200 shows a rate part of +0.2, with a margin of ±0.022. It's really 0.172, which is
    outside that range. Both regions' rates at 0-64 are "<0.1", though one is over twice the other.
14. **Should the charts show in a high-contrast theme?** With forced colors, as Chromium emulates
    them, no block and no bar of the bridge can be seen. The figures and gridlines still show.
15. **Should keys in the Totals box change the figures?** Mend a count, type in that box, and press
    Ctrl+Z. The count goes back, and what was typed stays. And one Backspace too many there unmarks
    a total, which is then added into All the others.
16. **Should "Both regions added together" be offered with a total?** The page says that a total is
    never added into a sum. For North against England, that reference adds the two, so it has
    North's people twice.
17. **Should a footnote in two cells refuse an extract?** A last line of "Source: NHS,2026" opens
    as a region and a band. The results wait on that region, which can't be removed, and an exact
    total such as England is left unmarked.

### A test that sometimes fails

The gate failed in one of two runs, at site/src/drawing.tests:49, which waits for a tooltip. The
page isn't at fault. The test's `hover` has to scroll to the label, and a scroll that comes after
the pointer cancels a tooltip, so the two seem to race. On a busy machine, that hover failed in 7 of
30 tries. After `tab.resize(1280, 1400)`, which has the label in view, it failed in none of 30.
