# Notes

## Rules that must always hold
1. A tile that I'm offered as a candidate, or have pinned, never clashes with a tile beside it, whether
   that one survived on the wall or I pinned it. Two touching cells of different colors clash unless
   they drift: each one's color is also on the other tile's edge, on that joint, within the panel's
   `drift` of where they touch.
2. A tile is turned, but never mirrored.
3. A missing or chipped area never counts as agreement, even against another one, and never turns a
   clash into a drift.
4. I never pin a design more times than I have copies. That's counted for one panel at a time.
5. No tile that fits is kept from me, whichever way it has to be turned, and the best come first: by
   most agreeing cells, then fewest drifting, then size, then glaze.
6. The pull list has exactly the tiles that I pinned, each with its gap and its turn, and every joint
   where a pin drifts.
7. A pin that was saved comes back as it was.
8. A save never loses a comment of mine, and never overwrites a file that another program changed
   during the run or an earlier `.unsaved` file.
9. With `--pins`, when the program ends, whether by q, Ctrl-C or a closed terminal, every pin that I
   made is in a file, or it tells me that it couldn't save.
10. Each design with a free copy is among a gap's candidates or its near misses, and never both.
11. Looking at near misses changes no pin.
12. Reading the stock again changes no pin: each keeps its gap, its design, by name, and its turn.
13. The screen and the pull list never mix an old stock with a new one.
14. If the closing message says that the pins are in a file, that file exists and has them.

## Other rules
- Only the outermost cells are compared. A corner cell counts once for each of its two sides, and
  tiles that touch only at a corner aren't neighbors.
- One clash rules a tile out. A tile of the wrong size is still a candidate, however far off it is.
- `drift` takes just one digit, so `drift 01` and `drift +1` are refused.
- The search for a drifting color passes over chips and other colors, but never goes around a corner.
- Two replacements can confirm each other, even if no surviving tile touches them.
- An open gap, an untiled place and the panel's outside are unknown. A tile that nothing confirms is
  still offered, last, and the screen and the pull list both say so, even if some of its cells drift.
- Candidates that tie stay in the stock's order, with the smaller turn first.
- A quarter turn swaps a tile's width and height. Turns with the same painting and size are listed once.
- A layout's row that begins with `#` is a comment, so a tile in a panel can't have a name that does.
- Files have no end mark, so one that was cut short is read as far as it goes. A pins file that
  stops within "estrela verde" can so pin estrela.
- The copies of a design are alike, so a copy with its own chip is entered as another design.
- Letters and colors go one to one across both files. Glazes are compared as words, ignoring case,
  so "weiß" is the same as "WEISS". Each is shown as it was typed, in lower case. An invisible
  character, such as a zero-width space, makes another glaze.
- In all three files, it doesn't matter whether an accent is typed with its letter or after it, and a
  tab or a no-break space is an ordinary space.
- Near misses start at the first each time that m shows them. Their size and glaze don't affect their
  order, and their clashes are listed top, right, bottom, left.
- What Enter says about a near miss stays until another is selected, or the list is left.
- A pinned gap can be opened again. Its own copy counts as free there, and a new pin replaces the old.
  If a pins file or r left it at a turn that's listed as a smaller one, pinning it again takes the
  smaller.
- The pull list is sorted by location as text, but with each run of the digits 0 to 9 by its value,
  so crate 3 comes before crate 10. Locations that then tie, as 03 and 3 do, go by their text, and
  one location's tiles stay in the stock's order.
- The pull list notes a wrong size or glaze, and names the gaps still open. A pin's drifts go top,
  right, bottom, left, after "no edge confirms it" and before the size.
- Only q prints the pull list. Ctrl-C prints nothing, and exits with 130.
- Without `--pins`, nothing is saved. With it, pins are saved within a quarter of a second, before
  Ctrl-Z suspends, and at the end. A key that's being handled or drawn is finished first, but once a
  pin has waited that long, it's saved before another key is handled. So while the terminal takes no
  output, a new pin waits, and SIGTERM then loses it.
- A save that fails is shown and tried again. If the last fails, the exit code is 1, even after a
  signal, and the pins go to an `.unsaved` file if that can be written.
- Keys that are still waiting when the program notices a closed terminal or a signal are dropped.
- An `.unsaved` file has the comments that the pins file had when the run began. If another program
  changes that file too, the pins move on to the next free name. A file that was removed is made again.
- Once a run has saved, the file that it's saving to is made again at the end if it's gone, even after
  just an unpin. If it can't be read, the pins are saved again too.
- An edit that no save comes after is let be, and the run succeeds, unless the file then lacks the line
  of a pin that the run made, as a save words it. Then the pins go to an `.unsaved` file at the end.
  An edited `.unsaved` file has to have the lines of all the pins, or they move on to the next name.
- A pin that I make is the run's, even if I only open a pinned gap and pin the same tile again. That
  saves nothing by itself, but if the pins file is then removed or loses the line, the pins are saved
  at the end.
- A pins file that names another panel, or has a pin that no longer holds, stops the program from
  starting, and is left as it is.
- A save rewrites the whole pins file, in reading order, without its blank lines and with LF after
  each line. A run that changes no pin saves nothing.
- A comment above the `panel` line stays there even if a pin comes between them. One with neither
  that line nor a pin below it stays at the end. In the next run, the comments of a gap that was
  unpinned belong to whatever is then below them.
- At the start, a mistake in a file is reported with its line, and the exit code is 1.
- r takes the whole of the new stock or none of it. It takes none if a pin would then clash, have no
  copy or have no design, and the status line names the first such pin in reading order. A pin
  clashes with any neighbor that still has a design, even one that's short of copies. Copies go to
  pins in reading order, and a pin that's left without one is refused for that, even if it clashes too.
- r checks the new stock against the panel file as it was at the start, so it refuses colors and a
  grid size that wouldn't start with that file. The panel's own colors stay, so changing one that both
  files have takes a restart.
- What r says of a stock that it can't take names the file without its folder, and wraps if it's long.
- r refuses a stock that's a pipe or a device, since reading that again could wait forever.
- In a stock's tile, `copies`, `size`, `glaze` or `location` by itself is refused as needing a value,
  unless its letters are colors and the grid has room for it as a row.
- A terminal with fewer than 256 colors, or with NO_COLOR set, starts in the close-up.
- On a short terminal, the details are cut short so that three candidates or near misses still show.
- A long name is cut short in an open gap, after 39 characters in its details, on any terminal.
- Where the rows' numbers would keep a tile's joints from fitting, their margin narrows to as little as
  two columns. A number that's too long for it is written downward, or left out if it can't be whole.
