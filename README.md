# Boundary Shapes Slimmer

A page that shrinks district outlines for a news graphic, while keeping shared borders joined and
tiny districts visible. It has no server, and nothing that you paste leaves the browser. It's
written in Stet, whose pages are experimental, and it has only been tried in Chromium.

    stet run --watch                 # serves the page
    stet prove --thorough            # proves the claims
    stet test --thorough --scripts   # runs the tests, which need Node 22 and Chromium

## Using it

It opens on a made-up county. The slider under the map sets how far a border may move, in pixels on
a phone, and shows the points and bytes that this saves. The stages are beside it.

1. **Paste** a name and then points or a WKT shape for each district, or GeoJSON, or open a file.
2. **Snap** joins points that nearly match, and closes slivers between neighbors. It leaves
   districts that already fit as they are.
3. **Borders** shows which borders are shared, and where the junctions are.
4. **Merge** the districts that you click or tick, or all those that share a property's value. A
   search never changes which are chosen, and the box at the top of the table changes only the rows
   that are shown. A merge can be split again. A merge, a split or a new paste clears the choice.
5. **Simplify** puts a magnifier over the largest change, and marks each shortcut that was refused.
   It can also drop specks of islands.
6. **Export** TopoJSON, GeoJSON, SVG or plain lists, each with a label position for every district.
   The first two also carry the properties that you choose.

Reading a paste, opening a file, using the sample, changing the naming property, merging by a
property and "Split all" each drop the merges. So if there are any, the page asks first, and says
how many would go, counting each merged district as one. "Use the sample" also asks if it would
replace a map of your own. Nothing else asks. If you decline or press Escape, everything is as it
was, and a paste that's refused leaves the merges too.

The work survives a reload of its tab, and so does the text in the Paste field, if they fit in the
browser's storage of about 5 MB. The page says when they don't. A paste that's too long to show is
kept only once it has been read, and so is the text that was in the field before it. A reload before
then loses both, with no warning. And if a map only just fits, so that the page says there's no room
to save your changes, a reload can bring it back with the choices of the map before it.

### Pasting

- In a plain list, most punctuation will do. A blank line, or a return to the first point, ends an
  outline. Under a name, further outlines are that district's islands and holes.
- Where each point is in brackets, square or round, the bracket that closes their list ends the
  outline too, on whichever line it comes.
- A repeat of a closing point is dropped if it's at the end of that point's own line. Any other
  repeat starts the next outline, as it must when two outlines start at the same corner.
- A line that's "#", or starts with "# ", is a note, and is skipped. But it may be a name, such as
  "# 2 Ward". So the paste is refused if a note lies between two points of one district, or holds a
  WKT shape.
- A plain outline that isn't under a name is a district of its own. **A hole can't be told from a
  district there, so it becomes one.** Give the district a name to keep its hole.
- A name on a line with no colon must have a letter, in any script, and no comma, semicolon or tab
  between its words. It also can't start with a number, as "2 Ward" does, or be all but two numbers,
  such as "A1 2". Otherwise it's taken for a point with a slip in it, and the paste is refused with
  that line's number. A colon after the name gets it read.
- With a colon, the name is all that comes before the line's last one, as in "Ward 1: North". In a
  plain list, a line is refused if that would begin with two points, or have two straight after a
  colon, since each district has to start on a new line. Any four numbers count as two points.
- A paste that's too long to show, at over 200 KB, starts on a new line after all the text that was
  in the field, wherever the caret was. It replaces any text that was selected.
- Each WKT shape is one district, with all its parts and holes, and may run over several lines. Its
  name is the text before it on its line, which needs no colon. That's without the tab, spaces,
  comma, semicolon, bar or colon between them, or a prefix such as `SRID=4326;`. With no name there,
  it takes the one above, if that has no points yet.
- If the whole paste is a GeoJSON GeometryCollection, each member is read as a feature with no
  properties. As a member, as a feature's geometry or in WKT, a collection is one district.
- In WKT or GeoJSON, a district has the ground of all its polygons, even where they overlap. In a
  plain list, wherever two of its outlines overlap is a hole.
- A district with no name is "District N", by its place in the paste. A repeated name gets a number.
  Neither takes a name that was pasted for another district.
- If a plain outline has three or more lines, and each is just two numbers with a semicolon or a tab
  between them, a comma inside a number is a decimal comma, as in `10,5;59,3`. The first of those
  lines may follow a name and a colon.
- That's the only place for a decimal comma, and the page never asks how numbers are grouped.
  In any other outline, such as one with a third column or a number like `1.234,5`, a comma divides
  two numbers, which can give a scribble with no complaint. And where the rule does apply,
  `0,0;10,0` is one point and not two, and `1,234` is a little over one.
- A height after a point's two numbers is dropped, and so is a measure in WKT. A line on which only
  some points have a height is refused. So are three columns of numbers, unless bare commas divide
  them. Numbers in any other groups are paired off with no complaint, as are heights with no mark
  between the points.
- A name with no points is refused. So is a WKT shape that's empty, that lacks a closing bracket, or
  that's followed on its line by anything but another shape.

### What a plain list can still hide

These rules don't catch every misreading. Besides the commas and heights above, each of these is
read with no warning, so check the districts that Paste counts.

- A bad line that passes for a name, such as `NaN NaN`, `NA` or a heading `x y`, starts a district.
  So does `North 0 0 10 0`, whose numbers are taken as part of the name.
- A repeat of a closing point that's on the next line, or that has other points after it on its
  line, is taken for the start of the next outline. If it isn't one, outlines run together.
- So do outlines that aren't closed and have no blank line between them, unless each point has its
  own brackets and so does each list. `[0,0 10,0 10,10] [20,0 30,0 30,10]` is one outline.
- Points can still vanish into a name on their line: if there's only one, as in `0,10 B:`, if they
  follow a name with no colon, as in `A 0,0 10,0 10,10; B:`, or if a WKT shape comes after them.
- Rows of `id,x,y` are read as x, y and a height. An outline that's listed twice under one name is
  its own hole, and vanishes.
- A note that's skipped takes with it any name, and any plain points, that are on its line.

### Properties

- Only GeoJSON has properties. A value is text, a number, true or false, and a null, a list or an
  object is no value. Points and lines are left out, with their properties.
- A feature's own `id` is a property, unless its properties have an `id` that's text or a number.
  True and false never name a district as it's read.
- Two values are the same if they're written the same, apart from quotes and outer spaces of any
  kind. So 7 is "7", but not "07" or 7.0.
- Export offers "Leave out", "Keep" or "Add up" for each property that has any value. The choices
  last until there's a new map, which starts with all of them left out.
- A district with one member has its value as it was pasted, even if it has been renamed. A blank
  is exported like any other value. With no value, the key is left out.
- Under "Keep", a merged district has its first member's value if every member has the same one.
- Under "Add up", it has the exact sum of those members that have a value, with no exponent or
  trailing decimal zeros. If none has, there's no sum, and it isn't counted as one that lacks a
  member.
- "Add up" is offered only if all of a property's values are numbers, with at most 30 digits on each
  side of the point when written out. Needless zeros don't count, and a sum may be longer.
- Export counts the districts with no value, and the sums that lack a member, and leaves out a count
  of zero. If both are zero, it says "Every district has a value." So does Merge, if none is missing
  or blank.
- `name`, `label` and `tiny` are the page's own keys. A property with one of them gets `pasted_`
  before it, until it differs from every key that a district was pasted with, even with no value.

### Merging by a property

- Pasted districts with the same value become one, even if they don't touch, and its name is that
  value without outer spaces. One with no value or a blank one stays by itself, and Merge counts
  those together. Any earlier merges are replaced.
- A district that's alone with its value takes that name too. If the name is new, it's listed,
  counted and split like a merge, but it stays in any warning about overlaps, under its new name.
- A group gets its name even if another district was pasted with it. While that one stands by
  itself, it has the lowest number that's free, as in "2 (2)". It has its own name back once that's
  free.
- The same goes for a merge by hand. It's refused a name only if a district that wasn't chosen has
  that name now, and that includes a numbered one such as "2 (2)".

### Names and circles

- The SVG draws the same names and circles as the phone in Export, in the same places. The large map
  has its own, which change with its zoom, and may overlap.
- Every tiny district is circled. A circle that would cross more than two others is small and faint.
- No name overprints another, or covers a tiny district or its circle. It may run over a border.
- The roomiest districts are named first. A name goes on its label position, or a line above or
  below if the district has room. A tiny district's goes above, below or beside its circle.
- A name that fits in none of those places isn't drawn, and Export counts those, if there are any.
  Each path in the SVG still has its district's `data-name`, and its position as `data-label`.
- The drawing is widened for a name that would run off its side, and so is the phone's.
- The reader's font isn't known, so a name is given the room that it takes in DejaVu Sans, which is
  wider than Arial. In a wider font still, or with rare letters, names could touch.
- Borders are 0.6 pixels wide, so districts of a pixel or two can't be told apart in a crowd.

### Dropping islands

- "Drop islands under" offers "Keep all", or 1, 4, 16 or 64 square pixels on a phone. The choice
  lasts until there's a new map, which starts at "Keep all".
- An island is a piece of a district that touches no other piece, even at a point. It may lie in a
  lake. Its size is its ground, without its own lakes, after snapping and merging and before
  simplifying.
- Islands under the chosen size are left out of the map, the phone and all four exports, and
  Simplify counts them. One of exactly that size stays. The size is rounded to half a cell of the
  grid, so that the stretch for latitude can't tip such an island under it.
- No lake is filled. An island's own lakes go with it, and an island in one of those is judged by
  itself.
- **A district that has nothing but such islands keeps its largest,** since no district may vanish.
  In a tie, it keeps the one that's exported first. Simplify names those districts.
- The slider works on what's left, so a dropped island blocks no shortcut, and the 75% that a
  district keeps is of what's left. Labels are placed on what's left too, and Borders counts it.
  But the Area column in Merge is out of the whole district, so it shows what the islands took.
- The frame, the size of a pixel, the properties that are carried and the warnings don't change,
  though a name that moves may widen the phone's drawing.

### The 180th meridian

- A map in degrees is joined up if it has points on both sides of an empty band of longitude that's
  over 180 wide. The side with fewer points moves by 360, and in a tie the positive side does. No
  other map is moved, and nor is one whose numbers are set to x, y.
- The joined map is what's drawn, measured, snapped, simplified and exported, so longitudes may go
  beyond 180. Paste and Export say which side was moved. If you paste such an export back, it's
  guessed to be x, y, and you can set it to degrees.
- Parts of a district that were cut exactly along the meridian become one piece, and districts that
  meet there are neighbors.
- Only points count, so an edge that's over 180 degrees long may be taken the short way round. Set
  the numbers to x, y to keep it.
- A map isn't joined if that would fold an outline into a line, as it would a belt whose only points
  are at -180 and 180.

### Snapping

- Two districts fit if they touch, or are linked by exact borders, with no overlap or thin gap
  between them. One may have points on the other's edge, or start a little way along it.
- Running a little way along a border that two others share isn't a fit, unless it's for longer
  than the snap distance.
- Districts that fit aren't snapped to each other, at any distance. A ragged neighbor comes to them,
  and gives up any sliver that it overlaps them by.
- A notch between two districts is a thin gap, and is closed, if the walk round it is over ten times
  the way across. An enclosed gap is closed if it's on average narrower than the snap distance, and
  has no spot that's farther than that from its shores.
- A pond among districts that fit stays, unless it's long and thin. So does a gap that would add
  over a quarter to each district beside it, and any lake or island that was pasted as a ring.
- Crumbs that joining breaks off a district go to its neighbor, and pinholes are filled. A long snap
  can still pinch a speck off the coast, beside a junction.
- Where two groups that each fit nearly meet, two junctions that face each other may become one. So
  one of them moves, by no more than the snap distance. Or both stay, with a tiny border between.
- If a ragged border is out by more than its points are apart, joining it can leave crumbs near its
  ends. Where that would change districts that fit, every point within the snap distance of that
  junction is gathered onto it. So a point there can move up to twice the snap distance in all.
- If they're still changed after that, every stage but Paste has a warning, and the map can still be
  exported. On very jagged generated maps, that's about one in ten thousand, so a long
  `stet test --for` can fail on one. Outlines that cross themselves and overlap can draw the warning
  too, as 2% of generated scribbles do at the longest snap. There's never one at a snap distance of
  zero.

### Overlaps

- Where outlines overlap by more than a sliver, the smaller district keeps the ground. A paste is
  refused if that would leave a district with none.
- If a district is left with less than half of the ground that was pasted for it, every stage but
  Paste has a warning, and the map can still be exported. The warning names the three that keep
  least, with their shares, and counts the rest. A district drops out of it while it's merged.
- The share is measured after snapping and before simplifying. Ground that snapping adds doesn't
  count toward it.

## The rules, and how far they're proved

Every map is **checked before it's drawn or exported**, including at each move of the slider
([atlas.stet](site/src/map/atlas.stet)). If a check fails, the page says why and exports nothing
from that map. Where the table says "checked", it's proved that a map which breaks the rule can't
pass.

Two gaps are shared by all the rules:

- **The proofs start once the paste has been read.** Reading it into districts, points and values
  is only tested. A plain list can still be misread with no warning, so that a district is lost, cut
  in two or joined to another. [The known cases](#what-a-plain-list-can-still-hide) are above.
- **What's on the screen is only tested,** and so is passing your choices on to the proved code, and
  keeping them through a new snap or a reload.

| Rule | Proved | Only tested |
|-|-|-|
| Neighbors use exactly the same points along a shared border. | Once a border is found to be shared, both neighbors have every point of it, and no district has a point that isn't on a border of its own. After simplifying, a point that two districts shared is kept by both or by neither. | That snapping joins borders that nearly match, at any latitude, and closes thin gaps but not lakes. A gap that it misses passes the check. That it leaves no crumbs where every district was traced separately. |
| Snapping keeps the junctions, neighbors and pieces of districts that fit. | The rule itself isn't. The page looks for such changes after each snap, tries to repair them, and warns of any that are left. It's proved that a repair leaves no more than were found, and doesn't touch a map where none were. | The rule, on generated maps that fit exactly, that have one ragged district, and that have two groups with a ragged seam. Finding which districts fit, and what changed. That search counts a district's pieces and holes together, and excuses changes near a real overlap or beside a long, thin gap. |
| Junctions stay fixed after snapping. | Merging keeps every border between districts that are still apart, point for point. Simplifying keeps both ends of every border, and a point on three districts stays on all three. That borders end wherever they meet is checked. | |
| No district vanishes unless it's merged. | The snapped map has just the districts that were read, each under a name of its own. The merged map has one for each name that's left. Dropping islands keeps every district, and simplifying keeps every district, piece and hole. That each district has some area is checked, but that area may be a speck. | That each gets the ground that was pasted for it. |
| Two districts become one only if you chose them or they share the value. | A merge by hand joins the chosen districts and no others. It's refused a name only if a district that wasn't chosen has it now. Merging by a property joins just those whose values are the same and aren't blank, and names each group by its value. A name or number that the page makes up never joins two districts, and a number for a name that a merge took goes once that name is free. | Taking off the values' quotes and spaces. Which number a district gets, what's listed as a merge, and the counts that Merge shows. |
| A split changes only that merged district. | It goes back to the districts that were pasted, so **any earlier merges inside it are undone too.** Every other merge stands. | "Split all". |
| Merging by a property gives the outlines and labels that merging by hand does. | Either way, the merged map has just the borders between districts that are still apart. | That the outlines and labels are then the same, on generated groupings of six squares. |
| Every exported value is that district's own. | A district gets its one member's value, or the one that its members all share, or their exact sum. It gets none only when the rules above say so. A property that's added up has the same total as in the paste. A property is never exported as `name`, `label` or `tiny`, and a key that's given a prefix isn't one that was pasted. | Pairing each pasted value with its district, and writing the result into that district's feature. Reading a number's digits and writing a sum's. Which properties are listed and can be added up, and the counts that Export shows. |
| Nothing is dropped but islands under the chosen size. | Every border of the merged map stays, point for point, unless it's on a piece that's under the size and touches no other. No border is added. The step that drops islands takes every such piece and counts it, except the largest in a district that has no other kind. | Turning square pixels into an area on the map, at any latitude. Which piece a lake goes with. That the borders which stay make the same outlines in the same order, on generated boards of squares. That the page shows and exports what that step leaves, and which districts Simplify names. |
| Going back to "Keep all" gives the exports that you'd have had without the choice. | At "Keep all", the slider is given exactly the merged map. | That all four exports are then the same, byte for byte. |
| No unmerged district loses over half of its ground to overlaps without a warning. | Of the districts that were found to have lost that much, just the merged ones are left out of the warning. | Finding them and their shares, on generated piles of rectangles and on a few other shapes. |
| No control drops the merges, unless you split them or agree. | Apart from making one merge or splitting one, no control clears or replaces the merges unless it counted none or you agreed to a question. | That count, and what the question says. That a control which keeps the merges passes on the right ones, and that declining changes nothing. |
| Tiny districts stay visible. | That the slider leaves each district 75% of its area is checked. That's of the area it has once any islands are dropped, and dropping them can take nearly all of it. | That tiny ones are circled and can be made out in the SVG, and keep about their shapes and sizes in snapping. |
| No name on the phone or in the SVG overprints another, or hides a tiny district. | No two names get the same pixel, and none gets a pixel that was marked to be kept clear. A name is left out only if each place that it could go would break that. | Which pixels a name needs, and which a tiny district and its circle are on. Where a name could go, and that it's drawn in the place that it got. That the phone and the SVG agree, and the count in Export. |
| A simplification that would make borders cross is refused. | It's checked that no two edges cross or touch, other than end to end. It's also checked that no point of the coordinate grid is inside two districts, or in a hole outside its district, as when a border jumps an island. A simplified border only leaves points out, and keeps the rest in order. | That the simplifier avoids such shortcuts one at a time, so that the whole map needn't be refused. |
| Simplifying moves no border farther than the slider says. | This is checked for every point that a border had after snapping. Whatever snapping moved comes on top. | Working out a distance, and the size of a phone's pixel. The slider's figure is rounded to two digits. |
| Joining a map at the 180th meridian moves a point only by 360 degrees of longitude. | Joining keeps every district, outline and point, in order. A point keeps its latitude, and its longitude stays or has 360 added or taken away. Nothing moves in a map of x, y. The other proofs are about the map after joining. | Finding the empty band and the side that moves. That the later stages are given the joined map, and make one piece of a district that was cut. |
| Each label is inside its district. | Every label position is inside its district, and not in a hole or on an edge. | That a spot is found, and is roomy. Among very many islets, it may not be. |
| The exports say what's drawn. | The numbers that go into GeoJSON and TopoJSON give every district's name, label and outlines, with each point in order. A length on the coordinate grid is written as a decimal with no rounding. | Writing all that out as text, adding the map's origin back, and which piece a hole goes with. The SVG and the lists. The tests read all four formats back, and paste the lists back under generated names. |

What the claims mean by crossing, area and being inside is in
[meaning.stet](site/src/geometry/meaning.stet), which calls none of the code that it judges. That
code is proved to agree with it.

The proofs about maps would also hold for code that refused every map, so tests show that it
doesn't, on generated patchworks and scribbles.

[test/large_map.mjs](test/large_map.mjs) pastes four maps of 320,000 to 576,000 points into the
built page: one ragged, one exact, one in two halves that have slid apart, and one across the 180th
meridian with decimal commas. Each takes several seconds, and the script checks the exports with
code of its own. [test/many_districts.mjs](test/many_districts.mjs) merges 3,000 squares by a
property and adds up their votes, which takes about a second.
[test/many_islands.mjs](test/many_islands.mjs) drops 10,000 islets, which takes under a second.
[test/crowded_maps.mjs](test/crowded_maps.mjs) has Chromium measure the names and circles of 17
maps, of up to 3,600 districts, on the phone and in the SVG. No real survey has been tried.

Three kinds of map are slower. With 3,000 districts or 10,000 islands, a move of the slider takes
one or two seconds. A map that needs mending takes half as long again to load. And the time grows
with the square of the points on one exactly north-south line, to about a minute for 50,000 of them.
With 100 properties chosen on 3,000 districts, each further choice takes about half a second. With
9,000 islands and 500,000 points, a new size of island to drop takes five to ten seconds.

## Where the brief is silent

- A junction goes only when all the districts round it are merged into one.
- Coordinates are rounded once, before snapping, to a hundred-thousandth of the map's size or
  finer. Tiny rings get more decimals, but an island under about a millionth of the map's size may
  be lost there, in silence. If a whole district would be, the paste is refused.
- A phone is 360 by 560 pixels. A district is tiny if it has no room there for a dot 8 pixels wide.
  The search for that room can miss the main island among a hundred or more islets. Such a district
  is then labeled on a speck, and called tiny.
- Whether the numbers are degrees is guessed, and can be corrected. Degrees are drawn with a plain
  stretch for their latitude.
- The lists paste back as the same districts, whatever their names. A line break in a name becomes
  a space, and a name that starts with "# " gets a no-break space, so that it isn't read back as a
  note. Any other that would be misread, such as "1, 2, 3, 4", is written after an invisible word
  joiner, U+2060. A pasted line that starts with that and ends in a colon is a name, whatever is
  between them, so such a name comes back exactly.
- In the SVG, a control character in a name becomes a space. Its labels are rounded to a tenth of a
  pixel, so a district that's smaller than that may be just off the middle of its circle.
- Outlines that cross more than 300,000 times are refused. Untangling isn't proved to finish, but no
  generated map with fewer crossings has been refused.

## The code

It's in site/src. `pipeline.stet` runs the slow stages, and `slim.stet` does what's left for each
move of the slider. They use `input/`, `stages/`, `map/` and `geometry/`, and `output/` writes the
files. Only `state/`, `views/` and `app.stet` have vars or views.

The page uses Stet's look, tabs, dialog, toasts, icons, uploads, zoomable, data_table and code_view. It
leaves out extra/panes, since the side panel is sized to hold a phone at its actual size, and
extra/undo, since a merge has Split, whatever would drop one asks first, and the other choices are
controls that can be put back. It draws the table's tick boxes itself, since data_table's own forget
the rows that a search hides. The properties in Export are a plain list of selects and not a
data_table, since they're a form, with no columns to sort.
