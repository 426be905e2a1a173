# Notes

## Open questions
- **How exactly must edges meet?** The spec says that a replacement "must meet the lines of all its
  neighbors", so one cell of another color rules a tile out. Hand-painted lines wander, and the
  owner may want a tolerance.
- **Is a tile of the wrong size still a candidate?** The spec only ranks by size, so it is, however
  far off. The difference is shown, and goes on the pull list.
- **Is the stock shared between panels?** A run sees one panel, and never changes the stock file. The
  restorer lowers `copies` once she has pulled the tiles.

## Rules that must always hold
1. A tile that I'm offered, or have pinned, never breaks a line of a tile beside it, whether that one
   survived on the wall or I pinned it.
2. A tile is turned, but never mirrored.
3. A missing or chipped area never counts as agreement, even against another one.
4. I never pin a design more times than I have copies.
5. No tile that fits is kept from me, whichever way it has to be turned, and the best come first: by
   edge agreement, then size, then glaze.
6. The pull list has exactly the tiles that I pinned, each with its gap and its turn.
