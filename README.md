# A Tile for the Gap

This is a full-screen terminal program for someone who is restoring a panel of patterned tiles. You
describe your salvaged tiles in a stock file, and the damaged panel in a panel file. For each gap, the
program narrows the stock to the tiles whose painted edges continue the pattern, trying each one
turned. You see each candidate in place and pin the one that you want. When you quit, it prints a pull
list, which says what to fetch from the store room and how to set each tile.

## An example
Build the program, and start it on the samples:

    stet build
    tmp/main samples/stock.txt samples/panel.txt

The panel is on the left and its five gaps are on the right. The cursor is at the first gap, B2.

1. Press Enter to open B2, and Enter again to pin its best candidate.
2. Press n to go to the next gap, C2.
3. Press Enter to open it, Down to preview its second candidate, and Enter to pin that one.
4. Press q.

The program ends, and prints this:

    Pull list: Stair at Rua das Flores
    2 of 5 gaps pinned

         Pull  Design            From     Size (mm)  Glaze   Leaves
    [ ]     1  estrela           crate 1  140 x 140  glossy       1
    [ ]     1  estrela do Porto  crate 3  137 x 138  glossy       1

    Gap  Design            Turn  Note
    B2   estrela             0°
    C2   estrela do Porto  270°  2 mm too narrow, 3 mm too short

    Turns are clockwise, from the way that the tile is drawn in the stock file.

    Still open: B3, C3, E3

Only q prints the pull list. Ctrl-C prints nothing, and exits with 130.

## Keeping your pins
Nothing is saved unless you name a pins file. This command keeps the pins in `stair.pins`, and sends
the pull list to a file of its own:

    tmp/main samples/stock.txt samples/panel.txt --pins stair.pins > pull-list.txt

The pins are saved as you work, within a quarter of a second, and the same command carries on from
them next time. If they can't be saved there, the screen and the closing message tell you.
[When saving goes wrong](#when-saving-goes-wrong) has the rare cases.

## The keys and the screen
| Key | On the panel | In an open gap | Among its near misses |
|-|-|-|-|
| Arrows | Move | Preview another candidate | Preview another near miss |
| Enter | Open the gap | Pin the candidate | Say why it can't be pinned |
| m | | Show the near misses | Return to the candidates |
| Esc | | Go back to the panel | The same |
| n | Go to the next gap with no pin | | |
| u | Unpin | | |
| p | Show the pull list | | |
| r | Read the stock file again | | |
| z | Zoom to a close-up with letters, or back | The same | The same |
| q | Print the pull list and quit | The same | The same |

Candidates are ranked by **Edge**, the number of edge cells that meet their own color, then by
fewest that [drift](#drift), then by **Size**, the millimeters off in width plus those in height,
then by whether the **Glaze** is the panel's. Below them is how many choices the selected one would
leave for the gaps beside it. Around a preview, a joint is green (`==`) where the cells agree, and
violet (`??`) where either is unknown. Chips are checkered brown, and pinned tiles have a turquoise
frame.

The close-up doesn't scroll within a tile. On 80 columns and 24 rows, it shows a candidate with all
its joints up to 15 cells a side, however many rows the panel has. For a larger grid, use a larger
terminal, or the overview.

## Drift
Hand-painted lines seldom meet exactly. A line `drift 1`, `drift 2` or `drift 3` in the panel file
lets them be that many cells off. Without one, the drift is 0.

Two touching cells of different colors **drift** if each one's color is also on the other tile's
edge, on that joint, within that many cells. Otherwise they **clash**, and one clash rules a tile
out. The search stops at the joint's ends, and a chip stands for no color. Here are three joints with `drift 1`:

    w w b w w     w w b w w     w w b w w     the tile above
    = = ~ ~ =     = = X = X     = = X = =
    w w w b w     w w w w b     w w w w w     the tile that's tried

A drifting cell is neither agreement nor unknown. An Edge of `3~2` means that three cells agree and
two drift, and of tiles with as many agreeing cells, the one with the fewest drifting comes first.
Around a preview, a drifting cell's joint is amber (`~~`). The pull list notes each joint where a pin
drifts, as in "2 cells drift at A1". If you lower the drift, a saved pin that then clashes stops the
program from starting, and the message gives its line in the pins file.

## Near misses
To see why a tile was ruled out, or to find a slip in a grid, press m in an open gap. It lists the
designs that have a copy free but clash at every turn. Each is shown at its turn with the fewest
clashing cells, then the most agreeing, then the smallest. The list goes by fewest clashing cells,
then most agreeing, then the stock's order. In the preview, a clashing cell's joint is red (`XX`),
and the details say which neighbors it clashes with. A near miss can't be pinned.

## Reading the stock again
After you edit the stock file, press r on the panel. The counts of choices, the candidates, the near
misses, the pull list and the colors then all come from the new stock. Your pins, the cursor and the
zoom stay. A design is known by its name, wherever it now stands in the file, so r doesn't say if a
pinned name now belongs to another tile that fits. The panel file and the pins file aren't read
again, and r saves nothing.

If the new stock can't be taken, you go on with the one that you had, and the status line says why:
- The file is missing or has a mistake.
- A pin wouldn't hold, since its design was renamed or removed, has too few copies, or would clash.
  The first such pin in reading order is named. Either grid may have the slip, so a clash names each
  neighbor that it's with, top, right, bottom, left. Unpin it or mend the file, and press r again.
- The stock's colors or the size of its grids don't suit the panel file, as that was at the start.

## The files
A **stock** file names its colors, and then lists its designs. In a grid, `?` is a missing or chipped
cell. Grids are square, with the same number of rows throughout both files. Sizes are width by height
in whole millimeters, `location` is optional, and a line that begins with `#` is a comment. A
comment needs a line of its own, so in both files a glaze with `#` as a word by itself is refused.
`glaze cobalt #2` is a glaze, and a location can have any words.

    color w #f3efe2
    color b navy

    tile blue corner
      copies 3
      size 140 x 140
      glaze glossy
      location crate 4
      bbw
      bww
      ww?

`copies` includes the tiles pinned for this panel, whether you've pulled them or not. Lower it only
when the panel is finished and you no longer need its pins file. The program never changes it.

A **panel** file gives the size and glaze that its gaps need, draws the tiles that survive, and lays
them out. It uses the stock's colors, and may add its own. In the layout, `/90` turns a tile
clockwise, `_` is a gap, and `.` was never tiled. A `gap` line gives one gap a size of its own,
and the `drift` line is optional.

    title Kitchen wall
    size 140 x 140
    glaze glossy
    drift 1

    tile corner
      bbw
      bww
      www

    layout
      corner/180  corner/270  .
      corner/90   _           _

    gap C2 138 x 140

A **pins** file has a line such as `pin B2 90 blue corner` for each pin, and you may edit it. A
save keeps your comments word for word. Those above the `panel` line stay above it, and those after
the last pin stay at the end. Any other stays with the gap of the next pin below it, even if you
replace that pin or unpin it. Lines have to end in LF or CR LF: with CR alone, a file that begins
with a comment is taken for that one comment. A save replaces the file, so a hard link keeps the old
pins.

## When saving goes wrong
If another program changes the pins file during a run, that file is left as it is, even if it has just
what this run was about to write. Saving it again with no change is harmless. From the next save on,
all of the run's pins are saved beside it, as `stair.pins.unsaved`, or if that's taken, as the first
free one of `stair.pins.unsaved-2`, `-3` and so on. The screen and the closing message name it, and the
exit code is 1. It's a pins file too, so you can carry on from it with `--pins`. It has a new file's
permissions, and not the pins file's.

After the last save, an edit leads to an `.unsaved` file only if it takes out a pin that you made in
this run. So an editor's older text can undo an unpin, and nothing is said. Once a run has saved, the
file that it's saving to is made again at the end if it's gone.

Saving has these limits:
- If the file's folder is renamed during a run, later pins are in no file. The program says that it
  can't save them, and exits with 1.
- The pins and the pull list need two files. If the output goes to the pins file, the program refuses
  to start, but by then `>` has emptied that file, and there's no backup. Through a pipe, as in
  `--pins x | tee x`, the program can't notice this at all.
- An edit can't be noticed if it comes in the instant between the program's check of the file and its
  replacing it, or if it writes a save's own text just as that save fails.

## What is proved
These hold for any stock and panel, once they've been read. The proofs don't rule out a crash or
running out of memory, and they stop short of the final text on the screen and the page.

**Pins**
- No design is pinned on this panel more times than it has copies. Pins on other panels aren't
  counted. Pinning never alters the stock or the panel.
- No candidate and no pinned tile clashes with a surviving tile or a pinned one, whichever was pinned
  first. With a drift of 0, any two different colors that touch are a clash.
- Tiles are turned by quarter turns, and never mirrored.
- Pinning sets the selected candidate, and neither that nor unpinning changes another gap. Moving,
  previewing, zooming, looking at near misses and going back change no pin.
- Reading the stock again leaves every pin with its gap, its design's name and its turn. The cursor,
  the zoom and the surviving tiles' grids stay as they are. The designs and the colors are replaced
  together or not at all, and the other rules here still hold.

**Candidates and near misses**
- An edge cell counts as agreement only if both cells are painted in one color, so a missing or
  chipped one never does.
- A gap's candidates are exactly the tiles that can be pinned there, each listed once. Turns with the
  same painting and size are listed as the smallest of them.
- Candidates are in order of most agreeing cells, fewest drifting, size and glaze. Ties go by the
  stock's order, and then by turn.
- Each design with a free copy is among a gap's candidates or its near misses, and never both. A near
  miss is listed once, at the turn and in the order given above, and its counts of cells are right.
- The candidates and near misses are never out of date. Nor are the counts of a gap's choices, of the
  choices that a pin would leave beside it, and of the designs that fit but are pinned elsewhere.
- A pinned gap opens with its own tile selected, at its turn or one that looks the same.

**The pull list and the pins file**
- The number of each design to pull is the number of its pins, and no design is listed twice.
- Each pin has one row in the pull list's table of gaps, and one line for the pins file, with its gap,
  its design and its turn.
- The facts in a pin's note are right: whether any edge confirms it, how many cells drift at each
  neighbor, how far off its size is, and whether its glaze differs.
- The pull list is printed only if the screen ends by quitting.
- In the pins file, the comments that were found to be a gap's are written just above its line, or
  alone if it's open.
- If a pin in a pins file is refused for a clash or for lack of a copy, that reason is true.

## What is only tested
- **Reading the files.** Tests check that the three files are read however their accents and spaces
  are typed, and which words count as one glaze. They check the other reasons for refusing a pin in a
  pins file, such as a design or a gap that isn't found.
- **Saving.** No proof covers it. Tests check that saved pins come back as they were, that only the
  pins file and its `.unsaved` files are written, and that output to the pins file is refused. They
  try two runs at once, an editor, signals, Ctrl-Z, a closed terminal, keys typed ahead, a failing
  disk and a power loss. Random edits and endings have to leave every pin in a file. Every run of four
  steps, each a pin, an unpin, a save or an edit, has to lose no pin and overwrite no edit.
- **Comments.** Random pins files check which comments are a gap's, and that those at the top and the
  end are kept.
- **Reading the stock again.** Tests check that the new designs and colors are the ones in the file,
  that a stock is refused only for a true reason, and which pin and neighbors are named. They check
  that r by itself saves nothing, and that pins are saved as before after it.
- **The printed text.** Tests check the wording of messages and notes, gap names such as B2, and how
  rows and lines are joined. They check how the table of tiles to pull is sorted and filled in, which
  gaps are named as still open, that q is what quits, and that the list is of the final pins.
- **The keys and the screen.** Random stocks, panels and keys are checked against a slow model, at
  each drift, and after r with random edits of the stock. The model covers the status line, the lists,
  the details of candidates and near misses, the close-up and the whole pull list. The colors,
  scrolling and short terminals have examples. Random sizes of tile and panel have to show every joint.
- **Speed.** With 5,000 designs that all fit, and 1,800 gaps, a pin takes about 0.1 s, and with 20,000
  designs about 0.4 s. On a wall with `drift 3` where many cells drift, it took twice as long. With
  20,000 designs and 900 pins, r takes about 0.5 s. A held arrow key falls behind on such a job: 50
  presses of Down can take 5 s with 5,000 designs, and half a minute with 20,000.

The program also checks three things each time that it runs: that all grids are the same size, that
each pin in a pins file obeys the rules, and that nobody else has changed that file before it's
replaced.
