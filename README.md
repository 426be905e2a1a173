# A Tile for the Gap

A full-screen terminal program for restoring a panel of patterned tiles. It narrows your salvaged
tiles to those whose painted edges continue the pattern around a gap, trying each one turned. You
see each candidate in place, pin the one you want, and get a pull list when you quit.

    stet build
    tmp/main samples/stock.txt samples/panel.txt

To keep your pins between runs, and send the pull list to a file:

    tmp/main samples/stock.txt samples/panel.txt --pins stair.pins > pull-list.txt

Those have to be two files. If the output goes to the pins file, the program refuses to start.

| Key | On the panel | In an open gap |
|-|-|-|
| Arrows | Move | Preview another candidate |
| Enter | Open the gap | Pin the candidate |
| Esc | | Go back |
| n | Go to the next gap with no pin | |
| u | Unpin | |
| p | Show the pull list | |
| z | Zoom to a close-up with letters, or back | The same |
| q | Print the pull list and quit | The same |

Candidates are ranked by **Edge**, the number of edge cells that meet their own color, then by
**Size**, the millimeters off in width plus those in height, then by whether the **Glaze** is the
panel's. Below them is how many choices the selected one would leave for the gaps beside it. Around
a preview, a joint is green (`==`) where the cells agree, and violet (`??`) where either is unknown.
Chips are checkered brown, and pinned tiles have a turquoise frame.

The close-up doesn't scroll within a tile. On 80 columns and 24 rows, it shows a candidate with all
its joints up to 15 cells a side. For a larger grid, use a larger terminal, or the overview.

## The files
A **stock** file names its colors, and then lists its designs. In a grid, `?` is a missing or chipped
cell. Grids are square, with the same number of rows throughout both files. Sizes are width by height
in whole millimeters, `location` is optional, and a line that begins with `#` is a comment. A
comment needs a line of its own, so in both files a glaze with `#` as a word by itself is refused.
`glaze cobalt #2` is a glaze, and a location can have any words.

    color w #f3efe2
    color b navy

    tile blue corner
      copies 3
      size 140 x 140
      glaze glossy
      location crate 4
      bbw
      bww
      ww?

`copies` includes the tiles pinned for this panel, whether you've pulled them or not. Lower it only
when the panel is finished and you no longer need its pins file. The program never changes it.

A **panel** file gives the size and glaze that its gaps need, draws the tiles that survive, and lays
them out. It uses the stock's colors, and may add its own. In the layout, `/90` turns a tile
clockwise, `_` is a gap, and `.` was never tiled. A `gap` line gives one gap a size of its own.

    title Kitchen wall
    size 140 x 140
    glaze glossy

    tile corner
      bbw
      bww
      www

    layout
      corner/180  corner/270  .
      corner/90   _           _

    gap C2 138 x 140

A **pins** file has a line such as `pin B2 90 blue corner` for each pin, and you may edit it. A
save keeps your comments word for word. Those above the `panel` line stay above it, and those after
the last pin stay at the end. Any other stays with the gap of the next pin below it, even if you
replace that pin or unpin it.

If another program changes the pins file during a run, that file is left as it is. From then on, all
of the run's pins are saved beside it, as `stair.pins.unsaved`, or if that's taken, as the first free
one of `stair.pins.unsaved-2`, `-3` and so on. The screen and the closing message name it, and the
exit code is 1. It's a pins file too, so you can carry on from it with `--pins`.

## How sure it is
Proved, for any stock and panel once they've been read:
- No design is pinned more times than it has copies, and pinning never alters the stock or the panel.
- No pinned tile has an edge cell of another color than the cell that it touches, on a surviving tile
  or a pinned one.
- Tiles are turned by quarter turns, and never mirrored.
- An edge cell counts as agreement only if both cells are painted in one color, so a missing or
  chipped one never does.
- A gap's candidates are exactly the tiles that can be pinned there, each listed once. Turns with the
  same painting and size are listed as the smallest of them.
- They're in order of edge agreement, size and glaze. Ties go by the stock's order, and then by turn.
  Which words count as one glaze is only tested.
- An open gap's list is never out of date. Nor are the counts of choices, of those that a pin would
  leave, and of designs that are used up, and they agree with the rules above.
- A pinned gap opens with its own tile selected, at its turn or one that looks the same. Pinning sets
  the selected candidate, and neither that nor unpinning changes another gap. Moving, previewing,
  zooming and going back change no pin.
- When a pin is refused, the reason is true. Its wording is only tested.
- The counts of tiles to pull equal the pins, with each design counted once. Sorting and writing that
  table are only tested.
- Each pin has one row in the pull list's table of gaps, and one line for the pins file, with its gap,
  its design and its turn. The misfits that are worked out for it are right. Their wording, the gaps'
  names, and joining the rows and lines into a text are only tested.
- A gap's comments are written just above its line, or alone if it's open. Finding which comments are
  a gap's, and keeping those at the top and the end, are only tested.
- The pull list is printed only if the screen ends by quitting. That q is what quits, and that the
  list is of the final pins, are only tested.

The proofs are about calls that finish, so they don't rule out a crash or running out of memory.

Only tested:
- Reading the three files, however their accents and spaces are typed, and that saved pins come back
  as they were.
- Saving, which is tried with two runs at once, an editor, signals, Ctrl-Z, a closed terminal, keys
  typed ahead, a failing disk and a power loss. Random edits and endings are checked to leave every
  pin in a file, and random pins files to keep every comment in its place.
- That only the pins file and its `.unsaved` files are written, and that output to the pins file is
  refused. It can't be noticed through a pipe, as in `--pins x | tee x`.
- Which key does what, and all that's drawn. Random stocks, panels and keys are checked against a slow
  model: the status line, the lists, a candidate's details, the close-up and the whole pull list. The
  colors, scrolling and short terminals have examples.
- Speed. With 5,000 designs that all fit, and 1,800 gaps, a pin takes about 0.1 s, and with 20,000
  designs about 0.4 s.

Checked as it runs: that all grids are the same size, that each pin in a pins file obeys the rules,
and that nobody else has changed that file before it's replaced. An edit in the instant between that
check and the replacement can't be noticed.
