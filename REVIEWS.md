# Reviews
Bugs 1 to 5 below have been fixed. On the questions, the owner has decided that the program stays as it
is, and README.md or NOTES.md gives each limit.

## 2027-01-09, at 3c90b0c
Three bugs. Two lose a pin without warning, though only when another program writes the pins file
during a run. The third is a misleading message. Each uses the sample stock and panel.

### Bugs
**1. A pin that was unpinned and made again is lost to an editor's save.**
- Input: start with `--pins x`, where x has `pin B2 0 estrela`. Press Left and u, and wait a second.
  Open x in an editor. Press Enter twice, which pins estrela 0° at B2 again, and wait a second. In
  the editor, add `# note` and save. Press q.
- Right: the pin goes to `x.unsaved`, with a message and exit code 1. NOTES.md has that for an edit
  that takes out a pin that the run made, and rule 9 says that every such pin is in a file. It's
  what happens if x begins with `pin B2 0 estrela verde`.
- Seen: the pull list has B2, but x has only the `panel` line and the note. There's no `.unsaved`
  file and no message, and the exit code is 0. With Ctrl-C it's 130, and nothing has the pin.

**2. A run overwrites another run's pins file, if it first makes the same pin.**
- Input: start two runs with `--pins x`, where x doesn't exist. In the first, press Enter twice and
  q, which saves `pin B2 0 estrela`. In the second, press Enter twice, which makes that same pin, and
  wait a second. Then press Enter, Down, Enter and q, which swaps it for estrela verde.
- Right: x keeps estrela, and the second run's pin goes to `x.unsaved`, with exit code 1. README.md
  and rule 8 say that a file which another program wrote during the run is left as it is. It's what
  happens if the second run pins estrela verde straight away.
- Seen: x has `pin B2 0 estrela verde`, and the first run's pin is in no file. Both exit with 0, and
  neither says anything.

**3. When r finds that two pins would clash, it names the later one.**
- Input: press Enter, Enter, n, Enter, Down, Enter, which pins estrela at B2 and estrela do Porto at
  C2. In the stock, change estrela's row `wwwblbww` to `wwwblbwy`, and press r.
- Right: the status line names estrela at B2. Both pins would clash, and NOTES.md says that it names
  the first in reading order.
- Seen: "estrela do Porto can't stay pinned at C2: it breaks a neighbor's lines". That sends her to
  a grid that she didn't edit, with no word of B2. No pin changes.

### For the owner to decide
README.md or NOTES.md allows each of these, but each could hurt. All were tried.
- **Should an editor's save be able to undo an unpin silently?** Open x in an editor, unpin B2, save
  the editor's older text, and quit. The pull list has B2 open, x has it pinned, and the exit code
  is 0. NOTES.md allows this, but README.md promises an `.unsaved` file after any outside change.
- **Should the pins file have a backup?** `--pins x > x` is refused, but the shell has emptied x by
  then. `--pins x | tee x` replaces the pins with the pull list, and exits with 0. In one of three
  tries, x was emptied before it was read, so the list had none of its pins either.
- **Should panels share a stock's copies?** Two panels can each pin both copies of estrela.
- **Should r say when a pinned design has changed?** Swap the names of estrela and estrela verde, and
  press r. The pin at B2 becomes the matte tile in crate 2, and the status line only counts designs.
- **Should a file that was cut short be noticed?** A pins file that stops at "estrela" in
  `pin B2 0 estrela verde` pins the wrong design. A stock that stops between tiles is taken by r.
- **Should r read the panel's colors again?** If the panel repeats the stock's `color b`, and both
  files get a new blue, r refuses: "The stock doesn't suit panel.txt:1: b is already #000080". That
  line now agrees with the stock, and nothing says that it takes a restart.
- **Should a long name be shown in full?** Two designs whose names differ only after 39 characters
  look the same in an open gap's list and in its details, however wide the terminal is.

### What else was tried, and held
All of it was on the built program, in a terminal.
- 400 random stocks and panels against a separate model, with every drift, chips, oblong tiles, keys
  typed ahead, and r after an edit that also shuffled the stock. After 5,174 pins, each run's pull
  list and pins file had the model's gaps, designs and turns.
- r with a stock that was empty, doubled, cut within a tile, not UTF-8, CRLF, a folder, a pipe, a
  link or a broken link, with a pinned design renamed or short of copies, with another grid size,
  and after Ctrl-Z.
- Pins files with a BOM, CRLF or no last newline, behind links, and in a missing folder. Three runs
  at once, Ctrl-C and a closed terminal.
- Names that look like the files' keywords or comments, pasted text, function and control keys,
  terminals down to 20 x 4, and panels with no gaps.
- 20,000 designs with 10,000 gaps and 9,000 pins, and 2,000 designs of 64 cells a side. Starting,
  opening a gap, pinning, r and printing each took about half a second or less.

## 2027-01-09, second review, at 09e7383
Two more bugs, both minor. The code hasn't changed since the review above, so its three are still
open. This one looked at what's drawn, at held keys, and at other ways for a run to end.

### Bugs
**4. The closing message can say that the pins are in a file that isn't there.**
- Input: with the samples, start with `--pins x`, where x has `pin B2 0 estrela` and
  `pin C2 90 estrela`. Add `# note` to x in an editor. Press Up and u, which unpins B2, and wait a
  second for `x.unsaved` to appear. Remove `x.unsaved`, and press q or Ctrl-C.
- Right: `x.unsaved` is made again, with the pin at C2. NOTES.md says that a removed one is, and it's
  what happens if the run made a pin in place of the unpin. If this counts as an edit that's "let
  be", the message is still untrue.
- Seen: "the pins are in x.unsaved, since another program has changed their file", and exit code 1.
  There's no such file. x still has B2 pinned, so the unpin is saved nowhere.

**5. On a panel of 10 or more rows, the close-up of a 15-cell tile loses its right joint.**
- Input: a stock with one design, whose grid is 15 rows of 15 `b`, and a panel whose layout is 10 rows
  of one `_`. On 80 columns and 24 rows, press z and Enter.
- Right: all four joints, which is 60 marks. README.md says that at this size the close-up "shows a
  candidate with all its joints up to 15 cells a side". With 9 rows in the layout, it does.
- Seen: 45 marks. The right joint is missing, and nothing shows that it was cut off. The same goes
  for a near miss: its details said "1 cell clashes at C2", but there was no `XX` on that side.

### For the owner to decide
None of these is plainly ruled out, but each could hurt. All were tried.
- **Where should the pins go if their folder is renamed during a run?** Start with `--pins j/x`,
  rename j, pin a tile, and press Ctrl-C. It says "can't save the pins" and exits with 1, and that pin
  is in no file, though the disk can be written. Rule 9 promises a file, but NOTES.md also says that
  an `.unsaved` file is made only if it can be.
- **Should a held arrow key keep up on a large job?** With 5,000 designs that all fit, 1,800 gaps and
  80 x 24, 50 presses of Down on the panel take 5 s. With 20,000 designs and 160 x 50, they take 29 s,
  and later keys wait behind them. With 200 designs they take under a second.
- **Should an invisible character make another glaze?** Put a zero-width space after estrela's
  `glossy`, as pasted text may have. Its Glaze is then "other", and the pull list warns of "glossy
  glaze" on a glossy panel. A soft hyphen in the panel's glaze gives the same warning.
- **Should a pins file whose lines end in CR alone be refused?** If it begins with a comment, the whole
  file is taken for that comment, and the run starts with no pins and no message.
- **Should a pin be saved before it's drawn?** If the terminal has stopped taking output, and SIGTERM
  comes just after a pin, the program is cut off after its grace period, and that pin isn't saved.
  Closing such a terminal does save it.
- **Should saving keep more of the pins file's setup?** A save parts it from a hard link, which keeps
  the old pins. A file of mode 600 keeps its mode, but its `.unsaved` file is 644.

### What else was tried, and held
All of it was on the built program, in a terminal.
- 200 random jobs of 70 steps each against a separate model, with grids of 1 to 20 cells, every drift,
  both zooms and resizing. After each step, the color of every cell and every preview's joint on the
  screen was right, as was the highlighted candidate or near miss. So were each pull list's notes,
  counts, columns and order.
- SIGTERM, SIGINT, SIGQUIT and SIGHUP just after a pin, and a closed terminal with SIGHUP ignored.
  Ctrl-Z and then an editor's stale save, followed by `fg`, `bg`, `kill`, `exit` or a closed terminal.
  Each left the pin in a file.
- `--pins` given the stock, a folder, a pipe, a broken link or a name of 250 letters, and a pins file
  that was moved away or was too large to write. Each saved, or said why not.
- Names with Chinese, emoji and `#`, huge sizes and counts, NO_COLOR, a dumb terminal, one with no size,
  Esc with another key straight after it, and scrolling a pull list with 899 open gaps.
