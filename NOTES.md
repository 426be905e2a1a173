# Notes

## Rules that must always hold
1. A tile that I'm offered as a candidate, or have pinned, never clashes with a tile beside it, whether
   that one survived on the wall or I pinned it. README.md says when cells clash, and when they drift.
2. A tile is turned, but never mirrored.
3. A missing or chipped area never counts as agreement, even against another one, and never turns a
   clash into a drift.
4. I never pin a design more times than I have copies. That's counted for one panel at a time.
5. No tile that fits is kept from me, whichever way it has to be turned, and the best come first: by
   most agreeing cells, then fewest drifting, then size, then glaze. Every other design with a free
   copy is a near miss, and none is in both lists.
6. The pull list has exactly the tiles that I pinned, each with its gap and its turn, and every joint
   where a pin drifts.
7. Neither looking at near misses nor reading the stock again changes a pin. Each keeps its gap, its
   design, by name, and its turn.
8. The screen and the pull list never mix an old stock with a new one.
9. With `--pins`, when the program ends, whether by q, Ctrl-C or a closed terminal, every pin that I
   made is in a file, or it tells me that it couldn't save. A file that the closing message names as
   having the pins exists and has them, and a saved pin comes back as it was.
10. A save never loses a comment of mine, and never overwrites a file that another program changed
    during the run or an earlier `.unsaved` file.

## Other rules
These are the ones that neither SPEC.md nor README.md gives.

### Matching
- Only the outermost cells are compared. A corner cell counts once for each of its two sides, and
  tiles that touch only at a corner aren't neighbors. The search for a drifting color passes over
  chips and other colors.
- An open gap, an untiled place and the panel's outside are unknown, but two replacements can confirm
  each other. A tile that nothing confirms is still offered, last, and the screen and the pull list
  both say so, even if some of its cells drift.
- A quarter turn swaps a tile's width and height. A tile of the wrong size is still a candidate,
  however far off it is.
- The copies of a design are alike, so a copy with its own chip is entered as another design.
- A pinned gap's own copy counts as free there, and a new pin replaces the old. If a pins file or r
  left it at a turn that's listed as a smaller one, pinning it again takes the smaller.

### Reading the files
- At the start, a mistake in a file is reported with its line, and the exit code is 1. That includes a
  pins file that names another panel or has a pin that no longer holds, and it's left as it is.
- Files have no end mark, so one that was cut short is read as far as it goes. A pins file that
  stops within "estrela verde" can so pin estrela.
- An accent may be typed with its letter or after it, and a tab or a no-break space is an ordinary one.
- Letters and colors go one to one across the stock and the panel.
- Glazes are compared as words, ignoring case, so "weiß" is the same as "WEISS". Each is shown as it
  was typed, in lower case. An invisible character, such as a zero-width space, makes another glaze.
- In a stock's tile, `copies`, `size`, `glaze` or `location` by itself is refused as needing a value,
  unless its letters are colors and the grid has room for it as a row.
- A panel refuses `drift 01` and `drift +1`, and a tile whose name begins with `#`, since a row of
  the layout that begins that way is a comment.

### Reading the stock again
- Copies go to pins in reading order, and a pin that's left without one is refused for that, even if
  it clashes too. A pin clashes with any neighbor that still has a design, even one short of copies.
- The panel's own colors stay, so changing one that both files have takes a restart.
- A stock that's a pipe or a device is refused, since reading that again could wait forever.
- A refusal names the file without its folder, and wraps if it's long.

### Saving
- Pins are also saved before Ctrl-Z suspends, and at the end. A key that's being handled or drawn is
  finished first, but a pin that has waited its quarter of a second is saved before the next key. So
  while the terminal takes no output, a new pin waits, and SIGTERM then loses it. Keys that are still
  waiting when the program notices a closed terminal or a signal are dropped.
- A save that fails is tried again. If the last fails, the exit code is 1, even after a signal, and
  the pins go to an `.unsaved` file if that can be written.
- A save rewrites the whole file, in reading order, without its blank lines and with LF after each
  line. It makes a removed file again. A run that changes no pin saves nothing, but for the next rule.
- A pin that I make is the run's, even if I only open a pinned gap and pin the same tile again. At the
  end, the pins are saved if the pins file lacks the line of such a pin, as a save words it, or if a
  file that the run has saved to can't be read. Any other late edit is let be, and the run succeeds.
- An `.unsaved` file has the comments that the pins file had when the run began. If another program
  changes it before a later save, or leaves it without the line of any one pin, the pins move on to
  the next free name.
- A comment above the `panel` line stays there even if a pin comes between them. One with neither
  that line nor a pin below it stays at the end. In the next run, the comments of a gap that was
  unpinned belong to whatever is then below them.

### The screen and the pull list
- A terminal with fewer than 256 colors, or with NO_COLOR set, starts in the close-up.
- Near misses start at the first each time that m shows them. What Enter says about one stays until
  another is selected, or the list is left.
- In an open gap, a short terminal cuts the details so that three tiles are still listed. On any
  terminal, a long name is cut short there, after 39 characters in its details.
- Where the rows' numbers would keep a tile's joints from fitting, their margin narrows to as little as
  two columns. A number that's too long for it is written downward, or left out if it can't be whole.
- A near miss's clashes and a pin's drifts are listed top, right, bottom, left. In a pin's note, the
  drifts come after "no edge confirms it", and before a wrong size or glaze.
- The pull list is sorted by location as text, but with each run of the digits 0 to 9 by its value,
  so crate 3 comes before crate 10. Locations that then tie, as 03 and 3 do, go by their text, and
  one location's tiles stay in the stock's order.
