# Boundary Shapes Slimmer

This page shrinks district outlines that are too detailed for a news graphic on a phone. It keeps
neighbors joined along their borders and tiny districts visible, and it finds a place for each
district's label. It has no server, and nothing that you paste leaves your browser.

## Starting it

The page is written in Stet, and needs Node 22. Run this in the project's folder, and then open
<http://127.0.0.1:8080>. The page opens on a made-up county that you can try things on.

    stet run --watch

## Slimming a map

These two districts are neighbors. They disagree slightly about their top corner, and the border
between them has a bend at `190.2,50` that's too small to see on a phone.

    West: 0,0 180,0 190.2,50 200,100 180,200 0,200
    East: 180,0 360,0 360,200 180.05,200 200,100 190.2,50

1. Click **Paste your own**, paste those two lines, and click **Read outlines**. The page counts
   "2 districts, 12 points".
2. Look at the slider under the map. It sets how far a border may move, in pixels on a phone, and
   shows the points and bytes that this saves. Leave it at 0.5 px, which keeps 10 points.
3. Click **Export**, choose **Lists**, and click **Copy it**. You get this:

       West:
       # label 100,100
       180,200 0,200 0,0 180,0 200,100 180,200
       East:
       # label 278.438,82.813
       180,200 200,100 180,0 360,0 360,200 180,200

Both districts now have the corner at `180,200`, both have lost the bend, and each has a label
position inside it. For a graphic, you'd export TopoJSON, GeoJSON or SVG in the same way.

A real map may need the stages between Paste and Export:

- **Snap** joins points that nearly match, and closes slivers between neighbors.
- **Borders** shows which borders are shared, and the junctions where they meet.
- **Merge** makes one district of those that you click or tick, or that share a property's value.
- **Simplify** puts a magnifier over the largest change, and marks each shortcut that was refused.
  It can also drop specks of islands.

Before you publish a map, look through [the limits](#limits).

## What's proved, and what's only tested

What's **proved** holds for every input. What's **only tested** held on the inputs that were tried.
Some rules are **checked** on every map before it's drawn or exported, including at each move of the
slider. It's proved that a map which breaks one of those can't pass. If a check fails, the page says
why, and exports nothing from that map.

Three gaps apply to everything below:

- The proofs start once the paste has been read. Reading it into districts, points and values is
  only tested, and [a plain list can be misread](#pastes-that-are-misread-with-no-warning).
- What's on the screen is only tested. So is passing your choices on to the proved code, and keeping
  them through a new snap or a reload.
- The proofs about maps would also hold for code that refused every map. Only tests show that it
  doesn't, on generated patchworks and scribbles.

**Shared borders**

- Proved: Once a border is found to be shared, both neighbors have every point of it, and no
  district has a point that isn't on a border of its own. After simplifying, a point that two
  districts shared is kept by both or by neither.
- Only tested: Snapping joins borders that nearly match, at any latitude, and closes thin gaps but
  not lakes. A gap that it misses passes the check. It leaves no crumbs where every district was
  traced separately.

**Snapping districts that already fit**

- Only tested: Snapping keeps their junctions, neighbors and pieces, on generated maps that fit
  exactly, that have one ragged district, and that have two groups with a ragged seam.
- Only tested: Finding which districts fit, and what snapping changed in them. That search counts
  pieces and holes together, and excuses changes near a real overlap or beside a long, thin gap.
- Proved: Repairing those changes leaves no more than were found, and doesn't touch a map where
  none were. The page warns of any that are left, which is only tested.

**Junctions, after snapping**

- Proved: Merging keeps every border between districts that are still apart, point for point.
  Simplifying keeps both ends of every border, and a point on three districts stays on all three.
- Checked: Borders end wherever they meet.

**Keeping every district**

- Proved: The snapped map has just the districts that were read, each under a name of its own. The
  merged map has one for each name that's left. Dropping islands keeps every district, and
  simplifying keeps every district, piece and hole. If a district is found to have lost over half
  of its ground to overlaps, it's left out of the warning just when it's merged.
- Checked: Each district has some area, though that may be a speck.
- Only tested: Each gets the ground that was pasted for it. Those that lose over half are found,
  with their shares, on generated piles of rectangles and a few other shapes.

**Merging and splitting**

- Proved: A merge by hand joins the chosen districts and no others, and is refused a name only if a
  district that wasn't chosen has it now. Merging by a property joins just those whose values are
  the same and aren't blank, and names each group by its value. Either way, the merged map has just
  the borders between districts that are still apart.
- Proved: A name or number that the page makes up never joins two districts, and a number for a
  name that a merge took goes once that name is free. A split goes back to the districts that were
  pasted, and every other merge stands.
- Only tested: Taking off the values' quotes and spaces, which number a district gets, what's listed
  as a merge, the counts in Merge, and "Split all". Both ways of merging give the same outlines and
  labels, on generated groupings of six squares.

**Asking before merges are dropped**

- Proved: Apart from making one merge or splitting one, no control clears or replaces the merges
  unless it counted none or you agreed to a question.
- Only tested: That count, and what the question says. A control that keeps the merges passes on
  the right ones, and declining changes nothing.

**Exported properties**

- Proved: A district gets its one member's value, or the one that its members all share, or their
  exact sum. It gets none only when the rules say so. A property that's added up has the same total
  as in the paste. None is exported as `name`, `label` or `tiny`, and a key that's given a prefix
  isn't one that was pasted.
- Only tested: Pairing each pasted value with its district, and writing the result into that
  district's feature. Reading a number's digits, and writing a sum's. Which properties are listed
  and can be added up, and the counts in Export.

**Dropping islands**

- Proved: Every border of the merged map stays, point for point, unless it's on a piece that's under
  the size and touches no other. No border is added. The step that drops islands takes every such
  piece and counts it, except the largest in a district that has no other kind. At "Keep all", the
  slider is given exactly the merged map.
- Only tested: Turning square pixels into an area, at any latitude, and which piece a lake goes
  with. The borders that stay make the same outlines in the same order, on generated boards of
  squares. The page shows and exports what that step leaves, and Simplify names the right
  districts. Going back to "Keep all" gives the same four exports, byte for byte.

**Simplifying**

- Proved: A simplified border only leaves points out, and keeps the rest in order.
- Checked: No two edges cross or touch, other than end to end. No point of the coordinate grid is
  inside two districts, or in a hole outside its district, as when a border jumps an island.
- Checked: No point that a border had after snapping is farther from it than the slider says.
  Whatever snapping moved comes on top, and the slider's figure is rounded to two digits.
- Checked: The slider leaves each district 75% of its area. That's of what's left once islands are
  dropped, and dropping them can take nearly all of it.
- Only tested: The simplifier avoids crossings one shortcut at a time, so that the whole map needn't
  be refused. Working out a distance, and the size of a phone's pixel.

**Labels, names and tiny districts**

- Proved: Every label position is inside its district, and not in a hole or on an edge. On the phone
  and in the SVG, no two names get the same pixel, and none gets one that was marked to be kept
  clear. A name is left out only if each place that it could go would break that.
- Only tested: A label position is found, and is roomy, which among very many islets it may not be.
  Tiny districts are circled, can be made out in the SVG, and keep about their shapes and sizes in
  snapping.
- Only tested: Which pixels a name needs, and which a tiny district and its circle are on. Where a
  name could go, and that it's drawn in the place that it got. That the phone and the SVG agree,
  and the count in Export.

**Joining a map at the 180th meridian**

- Proved: Joining keeps every district, outline and point, in order. A point keeps its latitude, and
  its longitude stays or moves by 360. Nothing moves in a map of x, y. The other proofs are about
  the map after joining.
- Only tested: Finding the empty band, and the side that moves. The later stages are given the
  joined map, and make one piece of a district that was cut.

**The exported files**

- Proved: The numbers that go into GeoJSON and TopoJSON give every district's name, label and
  outlines, with each point in order. A length on the grid is written as a decimal with no rounding.
- Only tested: Writing all that out as text, adding the map's origin back, and which piece a hole
  goes with. The SVG and the lists are only tested too. The tests read all four formats back, and
  paste the lists back under generated names.

## The rules

You can paste or open plain coordinate lists, WKT shapes or GeoJSON. A paste that's too long to
show, at over 200 KB, goes on a new line after all the text in the field, wherever the caret was. It
replaces any text that was selected.

### Points and outlines in a plain list

- Most punctuation will do. An outline ends at a blank line, or at a return to its first point. If
  each point is in square or round brackets, the bracket that closes their list ends it too, on
  whichever line that comes.
- A repeat of a closing point is dropped if it's at the end of that point's own line. Any other
  repeat starts the next outline, as it must when two outlines start at the same corner.
- Under a name, further outlines are that district's islands and holes, and wherever two overlap is
  a hole. **With no name, each outline is a district, even if it was meant as a hole.**
- A comma inside a number is a decimal comma, as in `10,5;59,3`, in just one kind of outline. That
  has three or more lines, each of just two numbers with a semicolon or a tab between them. The
  first line may follow a name and a colon. Anywhere else, a comma divides two numbers.
- A line that's "#", or starts with "# ", is a note, and is skipped. But it may be a name, such as
  "# 2 Ward". So it's refused if it lies between two points of one district, or holds a WKT shape.

### Districts' names

- In a plain list, the name is all that comes before a line's last colon, as in "Ward 1: North".
  Each district has to start on a new line. So such a name is refused if it begins with two points,
  or has two straight after a colon. Any four numbers count as two points.
- A name by itself on a line needs no colon if it has a letter, in any script, and no comma,
  semicolon or tab between its words. It also can't start with a number, as "2 Ward" does, or be all
  but two numbers, such as "A1 2". Otherwise it's refused as a point with a slip in it, with that
  line's number.
- A name with no points is refused. A district with no name is "District N", by its place in the
  paste, and a repeated name gets a number. Neither takes a name that was pasted for another.
- The Lists export pastes back as the same districts, whatever their names. A line break in a name
  becomes a space, and a name that starts with "# " gets a no-break space. Any other that would be
  misread, such as "1, 2, 3, 4", is written after an invisible word joiner, U+2060. Whatever lies
  between that and a colon at the end of its line is read as a name, exactly.

### WKT and GeoJSON

- Each WKT shape or GeoJSON feature is one district, even if it's a collection. It has the ground of
  all its polygons, even where they overlap. But if the whole paste is a GeoJSON GeometryCollection,
  each member is a feature with no properties.
- GeoJSON's points and lines are left out, with their properties.
- A WKT shape may run over several lines. It's refused if it's empty, lacks a closing bracket, or is
  followed on its line by anything but another shape.
- Its name is the text before it on its line, which needs no colon. That's without the tab, spaces,
  comma, semicolon, bar or colon between them, or a prefix such as `SRID=4326;`. With no name there,
  it takes the one above, if that has no points yet.

### Coordinates

- Whether the numbers are degrees is guessed, and you can correct it in Paste. Degrees are drawn
  with a plain stretch for their latitude. A phone is 360 by 560 pixels.
- A height after a point's two numbers is dropped, and so is a measure in WKT. In a list or in WKT,
  a line on which only some points have a height is refused. So are three columns of numbers, unless
  bare commas divide them.
- Coordinates are rounded once, before snapping, to a grid whose cells are a hundred-thousandth of
  the map's size or finer. Tiny rings get more decimals.
- A map in degrees is joined up at the 180th meridian if it has points on both sides of an empty
  band of longitude that's over 180 wide. The side with fewer points moves by 360, and in a tie the
  positive side does. No other map is moved, and nor is one in which that would fold an outline into
  a line, such as a belt whose only points are at -180 and 180.
- The joined map is what's drawn, measured, snapped, simplified and exported, so longitudes may go
  beyond 180. Paste and Export say which side was moved. Parts of a district that were cut exactly
  along the meridian become one piece, and districts that meet there are neighbors.

### Snapping and overlaps

- Two districts fit if they touch, or are linked by exact borders, with no overlap or thin gap
  between them. One may have points on the other's edge, or start a little way along it. Running
  along a border that two others share is a fit only if it's for longer than the snap distance.
- Districts that fit aren't snapped to each other, at any distance. A ragged neighbor comes to them,
  and gives up any sliver that it overlaps them by.
- A notch between two districts is closed if the walk round it is over ten times the way across. An
  enclosed gap is closed if it's on average narrower than the snap distance, and has no spot that's
  farther than that from its shores.
- A pond among districts that fit stays, unless it's long and thin. So does a gap that would add
  over a quarter to each district beside it, and any lake or island that was pasted as a ring.
- Crumbs that joining breaks off a district go to its neighbor, and pinholes are filled.
- Where two groups that each fit nearly meet, two junctions that face each other may become one, and
  one of them moves by no more than the snap distance. Or both stay, with a tiny border between.
- A border that's out by more than its points are apart can leave crumbs near its ends. Where that
  would change districts that fit, every point within the snap distance of that junction is gathered
  onto it. So a point there can move up to twice the snap distance in all.
- Where outlines overlap by more than a sliver, the smaller district keeps the ground. A paste is
  refused if that, or rounding, would leave a district with none.

Two warnings appear at every stage but Paste. Neither stops the map from being exported.

- One says that snapping has changed districts that fit, and gathering points didn't repair that.
  It never appears at a snap distance of zero.
- The other says that a district has less than half of the ground that was pasted for it. That's
  measured after snapping and before simplifying, without any ground that snapping added. It names
  the three that keep least, with their shares, and counts the rest. A district is left out while
  it's merged with another, but not if a property has only renamed it.

### Merging

- A search never changes which districts are chosen, and the box at the top of the table changes
  only the rows that are shown. A merge, a split or a new paste clears the choice.
- Merging by a property replaces any earlier merges. Pasted districts with the same value become
  one, even if they don't touch, and its name is that value without outer spaces. One with no value
  or a blank one stays by itself, and Merge counts those together.
- A district that's alone with its value takes that name too. If the name is new, it's listed,
  counted and split like a merge.
- A merge gets its name even if another district was pasted with it. While that one stands by
  itself, it has the lowest number that's free, as in "2 (2)", until its own name is free again. But
  a merge by hand is refused a name that an unchosen district has now, numbered or not.
- A junction goes only when all the districts round it are merged into one.
- A split goes back to the pasted districts, so **it undoes any earlier merges inside that one,**
  and doesn't ask.

### Properties

- Only GeoJSON has properties. A value is text, a number, true or false, and a null, a list or an
  object is no value. True and false never name a district as it's read.
- A feature's own `id` is a property, unless its properties have an `id` that's text or a number.
- Two values are the same if they're written the same, apart from quotes and outer spaces of any
  kind. So 7 is "7", but not "07" or 7.0.
- Export offers "Leave out", "Keep" or "Add up" for each property that has any value, and TopoJSON
  and GeoJSON carry those that you choose.
- A district with one member has its value as it was pasted, even if it has been renamed. A blank
  is exported like any other value. With no value, the key is left out.
- Under "Keep", a merged district has its first member's value if every member has the same one.
- Under "Add up", it has the exact sum of those members that have a value, with no exponent or
  trailing decimal zeros. If none has, there's no sum.
- "Add up" is offered only if all of a property's values are numbers, with at most 30 digits on each
  side of the point when written out. Needless zeros don't count, and a sum may be longer.
- Export counts the districts with no value, and the sums that lack a member, and leaves out a count
  of zero. A district with no sum is only in the first count. If both are zero, it says "Every
  district has a value." So does Merge, if none is missing or blank.
- `name`, `label` and `tiny` are the page's own keys. A property with one of them gets `pasted_`
  before it, until it differs from every key that a district was pasted with, even with no value.

### Dropping islands

- "Drop islands under" offers "Keep all", or 1, 4, 16 or 64 square pixels on a phone. Islands under
  that size are left out of the map, the phone and all four exports, and Simplify counts them.
- An island is a piece of a district that touches no other piece, even at a point. It may lie in a
  lake. Its size is its ground, without its own lakes, after snapping and merging and before
  simplifying.
- One of exactly the chosen size stays. The size is rounded to half a cell of the grid, so that the
  stretch for latitude can't tip such an island under it.
- No lake is filled. An island's own lakes go with it, and an island in one of those is judged by
  itself.
- **A district that has nothing but such islands keeps its largest,** since no district may vanish.
  In a tie, it keeps the one that's exported first. Simplify names those districts.
- The slider, the labels and the counts in Borders go by what's left, so a dropped island blocks no
  shortcut. But the Area column in Merge is out of the whole district, so it shows what they took.
- The frame, the size of a pixel, the properties that are carried and the warnings don't change,
  though a name that moves may widen the phone's drawing.

### Names and circles

- The SVG draws the same names and circles as the phone in Export, in the same places and the same
  frame. That's widened for a name that would run off its side. The large map has its own names and
  circles, which change with its zoom, and may overlap.
- A district is tiny if it has no room on a phone for a dot 8 pixels wide. Each is circled, and a
  circle that would cross more than two others is small and faint.
- No name overprints another, or covers a tiny district or its circle. It may run over a border.
- The roomiest districts are named first. A name goes on its label position, or a line above or
  below if the district has room. A tiny district's goes above, below or beside its circle.
- A name that fits in none of those places isn't drawn, and Export counts those, if there are any.
  Each path in the SVG still has its district's `data-name`, and its position as `data-label`.
- In the SVG, a control character in a name becomes a space.

### Keeping your work

- Reading a paste, opening a file, using the sample, changing the naming property, merging by a
  property and "Split all" each drop the merges. So if there are any, the page asks first, and says
  how many merged districts would go. "Use the sample" also asks if it would replace a map of your
  own. Nothing else asks.
- If you decline or press Escape, everything is as it was. A refused paste leaves the merges too.
- The choices of properties and of islands last until there's a new map, which starts with every
  property left out and every island kept.
- The work and the text in the Paste field survive a reload of their tab, if they fit in the
  browser's storage of about 5 MB. The page says when they don't.

## Limits

Stet's pages are experimental. This one has been tried only in Chromium, and on no real survey.

### Pastes that are misread with no warning

Check the districts that Paste counts, and look at the map.

- A bad line that passes for a name, such as `NaN NaN`, `NA` or a heading `x y`, starts a district,
  which takes the outlines under it. So does `North 0 0 10 0`, whose numbers go into the name.
- Points can vanish into a name on their line: if there's only one, as in `0,10 B:`, if they follow
  a name with no colon, as in `A 0,0 10,0 10,10; B:`, or if a WKT shape comes after them.
- A note that's skipped takes with it any name, and any plain points, that are on its line.
- Outlines run together if a closing point is repeated on the next line, or with other points after
  it, and that wasn't meant to start an outline. So do outlines that aren't closed and have no blank
  line between them, unless each point and each list has its own brackets.
  `[0,0 10,0 10,10] [20,0 30,0 30,10]` is one outline.
- An outline that's listed twice under one name is its own hole, and vanishes.
- The page never asks how numbers are grouped. Decimal commas give a scribble in rows with a third
  column, a last semicolon or a number like `1.234,5`. Where they are read, `0,0;10,0` is one point
  and not two, and `1,234` is a little over one, so a map can come out a thousand times too small.
- Numbers in groups other than twos and threes are just paired off, as are heights with no mark
  between the points. Rows of `id,x,y` are read as x, y and a height.
- A wrong guess at the numbers shows only in Paste and on the map. Paris as `48.8,2.2` is taken for
  longitude first, and is exported that way. One longitude a hair over 180 makes a map x, y, and it
  isn't joined at the meridian. So a joined export that you paste back has to be set to degrees.
- Only points count in joining, so an edge that's over 180 degrees long may be taken the short way
  round. Set the numbers to x, y to keep it.

### Files, long pastes and reloads

- One GeoJSON feature with a null geometry gets the whole file refused.
- A district that's stored as a closed LineString is left out with no warning. So is a file's `crs`,
  so a projected map no longer says where it is.
- If you drop several files together, only the first is read.
- Once a long paste has been refused, a corrected one is added to it, and the same line is refused
  again. Click "Discard it" before you paste the corrected one.
- A long paste is saved only once it has been read, and so is the text that was in the field before
  it. A reload before then loses both, with no warning.
- If a map only just fits in storage, so that the page says there's no room to save your changes, a
  reload can bring it back with the choices of the map before it.

### Shapes

- A merged district's coast keeps a fixed point wherever two of its members met, and Borders doesn't
  count those as junctions. So 20 by 20 squares that are merged into one still have 76 points.
- Dropping islands can leave a district as specks, if those touch each other or a neighbor and so
  aren't islands. Simplify doesn't name such a district, but Merge shows its area.
- An island under about a millionth of the map's size may be lost in rounding, with no warning.
- A long snap can pinch a speck off the coast, beside a junction.
- Snapping changes districts that fit, and warns of it, on about one in ten thousand very jagged
  generated maps. Outlines that cross themselves and overlap can draw that warning too, as 2% of
  generated scribbles do at the longest snap.
- Outlines that cross more than 300,000 times are refused. Untangling isn't proved to finish, but no
  generated map with fewer crossings has been refused.

### The drawing

- Among a hundred or more islets, the search for a label can miss the main island. The district is
  then labeled on a speck, and called tiny.
- The reader's font isn't known, so a name is given the space that it takes in DejaVu Sans, which is
  wider than Arial. In a wider font still, or with rare letters, names could touch.
- Borders are 0.6 pixels wide, so districts of a pixel or two can't be told apart in a crowd.
- The SVG's labels are rounded to a tenth of a pixel, so a district that's smaller than that may be
  just off the middle of its circle.

### Speed

- Half a million points take about ten seconds to load, and half as long again if snapping has to
  make a repair. The longest snap took over a minute on a dense, ragged map of 320,000 points.
- The time grows with the square of the points on one exactly north-south line, to about a minute
  for 50,000 of them.
- With 3,000 districts or 10,000 islands, a move of the slider takes one or two seconds.
- With 100 properties chosen on 3,000 districts, each further choice takes about half a second.
- With 9,000 islands and 500,000 points, a new size of island to drop takes five to ten seconds.

## The code

It's in site/src. Start with `pipeline.stet`, which runs the slow stages, and `slim.stet`, which
does what's left for each move of the slider. Only `state/`, `views/` and `app.stet` have vars or
views.

| Folder | What it does |
|-|-|
| `input/` | Reads the paste onto the grid. `lists` decides each line's kind, and the rules are in `names`, `notes`, `plain`, `rows` and `wkt`. `shape_list` gives each ring to its district. |
| `stages/` | Snaps, merges, drops islands, ranks the points to simplify, and places labels. |
| `map/` | Has the `Atlas`, which is a map that has passed the checks. Every export comes from one. |
| `geometry/` | Works out crossings, areas and what's inside. `meaning` says what the claims mean by those, and calls none of the code that's proved to agree with it. |
| `phone/` | Lays out the map at phone size, for both the phone and the SVG. Start with `marks`. |
| `output/` | Writes the four formats. |
| `state/` | Keeps the work. `job` takes each request in turn, `background` runs the worker, `preview` has what's drawn and exported, and `session` and `saved` carry it through a reload. |
| `views/` | Draws the page. |

Snapping is most of `stages/`, and starts at `first_pass`. That calls `snap`, which moves points
without disturbing the districts that `fit`. Then `borders` untangles the outlines, finds what
`covers` each side of each border, and has `slivers` hand out the thin pieces. Last, `mend` repairs
what `upsets` finds, and `losses` measures what the overlaps took.

The page uses Stet's look, tabs, dialog, toasts, icons, uploads, zoomable, data_table and code_view.
It leaves out extra/panes, since the side panel is sized to hold a phone at its actual size. It
leaves out extra/undo, since a merge has Split, whatever would drop one asks first, and the other
choices are controls that can be put back. It draws the table's tick boxes itself, since
data_table's own forget the rows that a search hides. The properties in Export are a plain list of
selects and not a data_table, since they're a form, with no columns to sort.

### Running the proofs and the tests

    stet prove --thorough            # proves the claims
    stet test --thorough --scripts   # runs the tests, which need Chromium

A module's tests are beside it, and those in `whole_maps/` paste a map and judge what comes out.
`test_support/` has only their helpers. Its `readers`, like the spec functions and the tests' own
models, is kept apart from the code that it checks, so that one slip can't change both. A long
`stet test --for` can fail on one of the rare jagged maps under [Shapes](#shapes).

The scripts in test/ drive the built page in Chromium, and check it with code of their own:

- `large_map` pastes four maps of 320,000 to 576,000 points. One is ragged, one exact, one in two
  halves that have slid apart, and one across the 180th meridian with decimal commas.
- `many_districts` merges 3,000 squares by a property, and adds up their votes.
- `many_islands` drops 10,000 islets, and brings them back.
- `crowded_maps` measures the names and circles of 17 maps, of up to 3,600 districts.
