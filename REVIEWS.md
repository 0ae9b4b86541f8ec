# Reviews

## 2027-01-09, of 112eb63

### What was tried

All of it was in the built page, in Chromium.

- About 40 odd pastes and files: slips, headings, byte order marks, odd names, the same outline
  twice, the largest and smallest numbers, and a long paste on top of a short one.
- 716 generated maps, exact or ragged in five ways, in degrees and in meters. Each was simplified,
  merged and had its islands dropped, and its exports were checked by separate code for crossings,
  gaps, holes, labels and counts. Extra pieces came only from outlines that crossed themselves. Two
  islands within 0.3% of the chosen size were kept, which the grid's rounding allows.
- The sizes in the islands ticket, a reload, Cancel, changes made while one was running, a double
  click on Split, and sums and odd keys in the properties.
- Six large maps, of up to 300,000 points, 12,000 districts, 10,000 islands or 4,000 lakes. The
  slowest took 19 seconds to load.

The three bugs are all in reading a plain list. None was found in the later stages.

### Bugs, worst first

**1. A district vanishes if the next one's name is on the same line as its points.**

    A: 0,0 10,0 10,10 0,10; B: 10,0 20,0 20,10 10,10

- Right: two districts, or a refusal. SPEC.md says that no district vanishes unless it's merged.
- Seen: one district, with B's square and the name "A: 0,0 10,0 10,10 0,10; B". A's ground is in no
  export, and no stage warns.
- It can happen out of sight. Type `A: 0,0 10,0 10,10 0,10` with no line break, and paste after it
  a list of over 200 KB that starts with the line `B:`. The page hides both and says "Got 349 KB".
  Reading that gives one district, named "A: 0,0 10,0 10,10 0,10B".

**2. One bad point cuts a district in two, and most of its ground is lost.** The fifth line has a
period for its comma.

    West:
    -73.9,40.1
    -73.5,40.1
    -73.5,40.5
    -73.6.40.6
    -73.7,40.7
    -73.9,40.5
    -74,40.3
    East: -73.5,40.1 -73.1,40.1 -73.1,40.5 -73.5,40.5

- Right: a refusal that names line 5, as there is for `5O,100`. README.md says that a point with a
  slip in it is refused.
- Seen: three districts, and no warning. West has 36% of its ground, a new district named
  "-73.6.40.6" has 5%, and the rest is in no export.
- An outline is cut in the same way by a line that's `-73.6-40.6`, `NaN,NaN`, `NA,NA`, a
  spreadsheet's two `#N/A` cells, or two good numbers with a no-break space between them.

**3. Points that follow a name with no colon are lost, if more points come on the next line.**

    North 0,0 100,0 100,100
    50,120 0,100 -20,50

- Right: North with six points, or a refusal. The page asks for "a name and then its points", and
  README.md says that most punctuation will do.
- Seen: a district named "North 0,0 100,0 100,100", with just the last three points, and no warning.
- A spreadsheet with the name in the first row's first cell loses that row's point too. The rows
  `North⇥0⇥0`, `⇥100⇥0`, `⇥100⇥100` and `⇥0⇥100`, where ⇥ is a tab, give a triangle and not a square.

### For the owner to decide

Each of these was seen, and may be meant.

- **Dropping islands can leave a district as dust, and not say so.** Paste this, and choose 64.
  Isles loses both of its real islands, and keeps 0.1% of its ground, since the two halves of an
  islet that crosses itself touch each other. Simplify says only "2 islands were dropped." A crumb
  that touches a neighbor does the same. Should the largest island stay, or the district be named?

      Main: 0,0 300,0 300,200 0,200 0,0
      Isles:
      353,50 360,50 360,57 353,57 353,50
      340,50 346,50 346,56 340,56 340,50
      320,10 320.4,10.4 320.4,10 320,10.4 320,10

- **Split also undoes the earlier merges inside a district.** Merge precincts by ward, merge two
  wards by hand, and split that. Their precincts come back, and not the two wards. Nothing asks.
- **A merged district's coast keeps a fixed point wherever two of its members met.** Merge 20 by 20
  squares into one. With the slider at its end, the square has 76 points and takes 2,403 bytes,
  against 282 for one pasted square. Borders says that there are no fixed junctions.
- **A name that starts with "# " is taken for a note.** After Ward 4, an outline under `# 5:` becomes
  part of Ward 4, and a WKT shape on such a line is left out. Neither gets a warning.
- **A column heading is taken for a name.** Unnamed outlines under the line `x,y` all become one
  district with that name. And rows of `id,x,y` are read as x, y and a height.
- **An island that's listed twice under one name vanishes,** as the rule about overlaps implies.
- **A wrong guess at the numbers shows only in Paste and on the map.** Paris as `48.8,2.2` is taken
  for longitude first, and is exported to GeoJSON that way. One longitude of 180.00000000000006 makes
  a GeoJSON map of Fiji x, y, so it isn't joined.

## 2027-01-09, of 189b680

The code is the same as in the review above, so its three bugs are still open. This one looked
elsewhere.

### What was tried

All of it was in the built page, in Chromium.

- The exported SVG as a browser draws it, beside the phone preview. Labels and `tiny` on about 120
  archipelagos.
- The real clipboard, mouse and keyboard, dropped files, all four downloads, the table's pages and
  ranges, and a narrow window. Reloads with long pastes, and with storage half full and nearly full.
- About 45 more odd files: other shapes of GeoJSON and WKT, repeated points and old line endings.
- 90 generated maps in degrees, with districts of very different sizes that meet partway along
  slanting edges. Each was tried at seven positions of the slider, merged into one, and pasted back
  from its lists and its GeoJSON. None was refused, or gained or lost a piece or a hole.
- 13 large maps, of up to 1.8 million points, several of them at the ends of the snap slider. They
  included a staircase, a narrow river and 3,000 towns on top of a county.

### Bugs, worst first

**1. A repeated closing point runs the next outlines together.** The first line here ends with `0,0`
twice, as it does when a tool closes an outline that was already closed.

    0,0 10,0 10,10 0,10 0,0 0,0
    20,0 30,0 30,10 20,10 20,0
    40,0 50,0 50,10 40,10 40,0

- Right: three districts, as there are without the repeat. README.md says that a return to the first
  point ends an outline, and SPEC.md that no district vanishes unless it's merged.
- Seen: two districts, and no warning. "District 2" has both of the last two squares.
- Under a name, ground is lost and made up. This should have pieces of 10,000, 400 and 400, and has
  8,000, 6,400 and 400, again with no warning. A blank line after the repeat avoids it.

      A:
      0,0 100,0 100,100 0,100 0,0 0,0
      200,0 220,0 220,20 200,20 200,0
      200,80 220,80 220,100 200,100 200,80

**2. The exported SVG buries tiny districts under their names, and the preview doesn't show that.**
Paste `County: 0,0 360,0 360,240 0,240`, and then "Precinct 1" to "Precinct 100", which are squares
6 on a side in a block of 10 by 10 from 150,90. Export the SVG, and open it.

- Right: precincts that can be seen, as they are under "Actual size on a phone" while SVG is chosen.
  SPEC.md says that tiny districts stay visible, and README.md that the exports say what's drawn.
- Seen: the preview is a clean grid. In the file, 100 names and circles overprint into a black blot,
  in which no precinct or name can be made out.
- With 50 by 50 districts, nearly the whole map is black. With 30 by 30, none is tiny, but the names
  still overprint each other and the borders.

**3. After a reload, a large map gets the choices of the map before it.** Read a small map, set its
numbers to "Latitude, longitude", and drop islands under 64. Then open a GeoJSON file that only just
fits in storage. Mine had 2,501 districts near -74,40, one with an islet, and a needless member that
padded it to 5,137,850 bytes. It's read correctly, and the page says "There's no room to save your
changes, so a reload will lose them." Change nothing, and reload.

- Right: the map as it was opened, or no map. README.md says that a new map starts at "Keep all".
- Seen: the new map comes back with the old map's choices, and no warning. Its islet is dropped, and
  the GeoJSON has its coordinates swapped, so a label near -73.35,40.05 is at 40.05,-73.35.
- It takes a file in a narrow range of sizes. Files of 0.7 and 2.7 MB came back exactly.

**4. A district with many islets is labeled on a speck, and is wrongly called tiny.** Under the name
`Isles:`, paste 169 squares that are 3 on a side, with their least corners at x and y = 0, 30, … 360.
Add the main island, `310,70 324,70 324,84 310,84 310,70`.

- Right: a label on the main island, and no `tiny`. That island is nearly 14 pixels wide on a phone,
  and README.md says that a district is tiny if it has no room for a dot 8 pixels wide.
- Seen: `"label":[181.5,181.5],"tiny":true`, which is on an islet far from it.
- With 1,200 islets scattered at random round such an island, 4 maps of 10 were called tiny. With 50
  or 200, none was.

**5. A long paste makes a reload lose the text that was already in the field.** Put
`Typed: 0,0 10,0 10,15` and a line break in Paste. After it, paste a list of over 200 KB, and reload
before reading it.

- Right: the first line is still there, or the page has said that it won't be. README.md says that
  the field's text survives a reload, and excepts only the long paste itself.
- Seen: the field is empty, and nothing warned. Text that was added after the long paste survives.

### For the owner to decide

Each of these was seen, and may be meant.

- **A file that's one GeometryCollection becomes one district.** Some tools write a layer that way
  when it has no properties. These two squares become "District 1", with the border between them
  gone and no warning. A test expects a bare geometry to be one district, but README.md doesn't say
  so. Should each member be a district?

      {"type":"GeometryCollection","geometries":[
      {"type":"Polygon","coordinates":[[[0,0],[10,0],[10,10],[0,10],[0,0]]]},
      {"type":"Polygon","coordinates":[[[10,0],[20,0],[20,10],[10,10],[10,0]]]}]}

- **Brackets don't end an outline.** If the rings aren't closed, a square and its hole run together:
  `A: [[[0,0],[100,0],[100,100],[0,100]],[[40,40],[60,40],[60,60],[40,60]]]` has an area of 7,867,
  and not 9,600. Nothing warns.
- **The misreadings that README.md admits are easy to reach, and silent.** Rows such as `10,5;59,3;`,
  with a last semicolon, give a scribble. So does `A: 0 0 5 10 0 5 10 10 5 0 10 5`, which has heights.
  Rows such as `530,100⇥180,200` give a map that's a thousand times too small.
- **Things are left out without a word.** A district that's stored as a closed LineString is in no
  export. Of two files that are dropped together, only the first is read. A file's `crs` isn't
  exported, so a projected map no longer says where it is.
- **One feature with a null geometry refuses the whole file,** though points and lines are skipped.
- **A corrected long paste is added to the bad one.** After a long paste is refused, select all in
  the field and paste the mended list. The page has both, and refuses the same line again, until
  "Discard it" is clicked.
- **The longest snap is slow on a dense, ragged map.** 16 districts with 320,000 points took 14
  seconds to load, and 71 to snap at 4 pixels, with two other maps running on the machine.
