# Boundary Shapes Slimmer

A page that shrinks district outlines for a news graphic, while keeping shared borders joined and
tiny districts visible. It has no server, and nothing that you paste leaves the browser. It's
written in Stet, whose pages are experimental, and it has only been tried in Chromium.

    stet run --watch                 # serves the page
    stet prove --thorough            # proves the claims
    stet test --thorough --scripts   # runs the tests, which need Node 22 and Chromium

## Using it

It opens on a made-up county. The slider under the map sets how far a border may move, in pixels on
a phone, and shows the points and bytes that this saves. The stages are beside it.

1. **Paste** a name and then points or a WKT shape for each district, or GeoJSON, or open a file.
2. **Snap** joins points that nearly match, and closes slivers between neighbors. It leaves
   districts that already fit as they are.
3. **Borders** shows which borders are shared, and where the junctions are.
4. **Merge** the districts that you click or tick. A search never changes which are chosen, and the
   box at the top of the table changes only the rows that are shown. A merge can be split again. A
   merge, a split or a new paste clears the choice.
5. **Simplify** puts a magnifier over the largest change, and marks each shortcut that was refused.
6. **Export** TopoJSON, GeoJSON, SVG or plain lists, each with a label position for every district.

The work survives a reload of its tab, if it fits in the browser's storage of about 5 MB.

### Pasting

- In a plain list, most punctuation will do. A blank line, or a return to the first point, ends an
  outline. Under a name, further outlines are that district's islands and holes.
- A plain outline that isn't under a name is a district of its own. **A hole can't be told from a
  district there, so it becomes one.** Give the district a name to keep its hole.
- Each WKT shape is one district, with all its parts and holes, and may run over several lines. Its
  name is the text before it on its line, without the tab, spaces, comma, bar or colon between them,
  or a prefix such as `SRID=4326;`. With no name there, it takes the one above, if that has no
  points yet.
- A district with no name is "District N", by its place in the paste. A repeated name gets a number.
- A name with no points is refused. So is a WKT shape that's empty, that lacks a closing bracket, or
  that's followed on its line by anything but another shape.

### Snapping

- Two districts fit if they touch, or are linked by exact borders, with no overlap or thin gap
  between them. One may have points on the other's edge, or start a little way along it.
- Nothing is snapped between districts that fit, at any distance. A ragged neighbor comes to them,
  and gives up any sliver that it overlaps them by.
- A notch between two districts is a thin gap, and is closed, if the walk round it is over ten times
  the way across. A channel or a shared lake that's narrower than the snap distance is closed too.
- Where two groups that each fit nearly meet, two junctions that face each other become one. So one
  of them moves, by no more than the snap distance.
- If a ragged border is out by more than its points are apart, joining it can leave crumbs near its
  ends. They're nearly always the ragged district's. But there, a district that fits can still gain
  a crumb or a tiny border, or have a junction moved a little. On very jagged generated maps, that
  happens to under one in a thousand with one ragged district, and to about one in seven where two
  groups that each fit meet along a ragged seam. On smooth ones, it has only been seen at such a
  seam, at the two largest distances.

## The rules, and how far they're proved

The stages only propose maps. What's exported comes from an `Atlas`
([atlas.stet](site/src/map/atlas.stet)), which is **checked every time one is made**, including at
each move of the slider. If a check fails, the page says why and exports nothing from that map.

| Rule | Proved | Only tested |
|-|-|-|
| Neighbors use exactly the same points along a shared border. | In a map that passes the check, both neighbors have every point of their border, and no district has a point that isn't on a border of its own. | Snapping, and finding the borders and who is beside each. |
| Snapping keeps the junctions, neighbors and pieces of districts that fit. | Nothing. | All of it, on generated maps that fit exactly, and on those with one ragged district. |
| Junctions stay fixed after snapping. | Merging keeps every border between districts that are still apart. After simplifying, every district still passes through both ends of each of its borders. | That borders end wherever three districts meet. |
| No district vanishes unless it's merged. | A merge joins the chosen districts and no others, and a split joins none. Simplifying keeps every district and ring. That each has some area is checked on every map. | Reading the paste into separate districts, and the sum that gives an area. That simplifying leaves a district 75% of its area, and that tiny ones are circled. |
| A simplification that would make borders cross is refused. | This is checked on every map, and the check misses no pair of segments that cross. | That a mere touch counts as crossing. That the simplifier avoids such shortcuts one at a time, so that the whole map needn't be refused. That it never jumps a border over an island, or moves one farther than the slider says. |
| Each label is inside its district. | Every label has passed a test that it's inside. | That test itself, and that the spot is roomy. |

The proofs would also hold for code that refused every map, so tests show that it doesn't, on
generated patchworks and scribbles. Writing the exports, and everything on the screen, is only
tested. [test/large_map.mjs](test/large_map.mjs) pastes a ragged map of 320,000 points and an exact
one of 576,000 into the built page, which takes a few seconds for each, and checks the exports with
code of its own.

## Where the brief is silent

- Where outlines overlap by more than a sliver, the smaller district keeps the ground. A paste is
  refused if that would leave a district with none.
- A junction goes only when all the districts round it are merged into one.
- Coordinates are rounded once, before snapping, to a hundred-thousandth of the map's size or
  finer. Tiny rings get more decimals, but an island under about a millionth of the map's size may
  be lost there. If a whole district would be, the paste is refused.
- A phone is 360 by 560 pixels. A district is tiny if it has no room there for a dot 8 pixels wide.
- Whether the numbers are degrees is guessed, and can be corrected. Degrees are drawn with a plain
  stretch for their latitude, and a map that straddles the 180th meridian isn't joined up.
- Of GeoJSON's properties, only the one that names the districts is exported. Points and lines are
  left out.

## The code

It's in site/src. `pipeline.stet` runs the slow stages, and `slim.stet` does what's left for each
move of the slider. They use `input/`, `stages/`, `map/` and `geometry/`, and `output/` writes the
files. Only `state/`, `views/` and `app.stet` have vars or views.

The page uses Stet's look, tabs, toasts, icons, uploads, zoomable, data_table and code_view. It
leaves out extra/panes, since the side panel is sized to hold a phone at its actual size, and
extra/undo, since a merge has Split and the other choices are controls that can be put back. It
draws the table's tick boxes itself, since data_table's own forget the rows that a search hides.
