# Reviews

## 2027-01-09, of 112eb63

### What was tried

All of it was in the built page, in Chromium.

- About 40 odd pastes and files: slips, headings, byte order marks, odd names, the same outline
  twice, the largest and smallest numbers, and a long paste on top of a short one.
- 716 generated maps, exact or ragged in five ways, in degrees and in meters. Each was simplified,
  merged and had its islands dropped, and its exports were checked by separate code for crossings,
  gaps, holes, labels and counts. Extra pieces came only from outlines that crossed themselves. Two
  islands within 0.3% of the chosen size were kept, which the grid's rounding allows.
- The sizes in the islands ticket, a reload, Cancel, changes made while one was running, a double
  click on Split, and sums and odd keys in the properties.
- Six large maps, of up to 300,000 points, 12,000 districts, 10,000 islands or 4,000 lakes. The
  slowest took 19 seconds to load.

The three bugs are all in reading a plain list. None was found in the later stages.

### Bugs, worst first

**1. A district vanishes if the next one's name is on the same line as its points.**

    A: 0,0 10,0 10,10 0,10; B: 10,0 20,0 20,10 10,10

- Right: two districts, or a refusal. SPEC.md says that no district vanishes unless it's merged.
- Seen: one district, with B's square and the name "A: 0,0 10,0 10,10 0,10; B". A's ground is in no
  export, and no stage warns.
- It can happen out of sight. Type `A: 0,0 10,0 10,10 0,10` with no line break, and paste after it
  a list of over 200 KB that starts with the line `B:`. The page hides both and says "Got 349 KB".
  Reading that gives one district, named "A: 0,0 10,0 10,10 0,10B".

**2. One bad point cuts a district in two, and most of its ground is lost.** The fifth line has a
period for its comma.

    West:
    -73.9,40.1
    -73.5,40.1
    -73.5,40.5
    -73.6.40.6
    -73.7,40.7
    -73.9,40.5
    -74,40.3
    East: -73.5,40.1 -73.1,40.1 -73.1,40.5 -73.5,40.5

- Right: a refusal that names line 5, as there is for `5O,100`. README.md says that a point with a
  slip in it is refused.
- Seen: three districts, and no warning. West has 36% of its ground, a new district named
  "-73.6.40.6" has 5%, and the rest is in no export.
- An outline is cut in the same way by a line that's `-73.6-40.6`, `NaN,NaN`, `NA,NA`, a
  spreadsheet's two `#N/A` cells, or two good numbers with a no-break space between them.

**3. Points that follow a name with no colon are lost, if more points come on the next line.**

    North 0,0 100,0 100,100
    50,120 0,100 -20,50

- Right: North with six points, or a refusal. The page asks for "a name and then its points", and
  README.md says that most punctuation will do.
- Seen: a district named "North 0,0 100,0 100,100", with just the last three points, and no warning.
- A spreadsheet with the name in the first row's first cell loses that row's point too. The rows
  `North⇥0⇥0`, `⇥100⇥0`, `⇥100⇥100` and `⇥0⇥100`, where ⇥ is a tab, give a triangle and not a square.

### For the owner to decide

Each of these was seen, and may be meant.

- **Dropping islands can leave a district as dust, and not say so.** Paste this, and choose 64.
  Isles loses both of its real islands, and keeps 0.1% of its ground, since the two halves of an
  islet that crosses itself touch each other. Simplify says only "2 islands were dropped." A crumb
  that touches a neighbor does the same. Should the largest island stay, or the district be named?

      Main: 0,0 300,0 300,200 0,200 0,0
      Isles:
      353,50 360,50 360,57 353,57 353,50
      340,50 346,50 346,56 340,56 340,50
      320,10 320.4,10.4 320.4,10 320,10.4 320,10

- **Split also undoes the earlier merges inside a district.** Merge precincts by ward, merge two
  wards by hand, and split that. Their precincts come back, and not the two wards. Nothing asks.
- **A merged district's coast keeps a fixed point wherever two of its members met.** Merge 20 by 20
  squares into one. With the slider at its end, the square has 76 points and takes 2,403 bytes,
  against 282 for one pasted square. Borders says that there are no fixed junctions.
- **A name that starts with "# " is taken for a note.** After Ward 4, an outline under `# 5:` becomes
  part of Ward 4, and a WKT shape on such a line is left out. Neither gets a warning.
- **A column heading is taken for a name.** Unnamed outlines under the line `x,y` all become one
  district with that name. And rows of `id,x,y` are read as x, y and a height.
- **An island that's listed twice under one name vanishes,** as the rule about overlaps implies.
- **A wrong guess at the numbers shows only in Paste and on the map.** Paris as `48.8,2.2` is taken
  for longitude first, and is exported to GeoJSON that way. One longitude of 180.00000000000006 makes
  a GeoJSON map of Fiji x, y, so it isn't joined.
