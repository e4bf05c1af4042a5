# Notes

## Open questions about the spec
- **When does work "continue" after a piece comes loose?** An outline frees its piece a little before
  it ends, so the freeing line may finish, and later lines may run on until the cutter is two of its
  widths past that moment. Any other move in the board, apart from a lift, is more work, even if it
  only follows an old groove. A piece that's freed at the very end gets a note, and isn't a problem.
- **Is a speck a piece?** A grid breaks a sharp tip into specks that real wood wouldn't shed. So loose
  wood that's nowhere two cells by two is counted in a note, and isn't a problem.
- **Is a plunge a bite?** Yes: a bite is the height of wood that one move takes off a cell. So a deep
  hole passes if it's drilled in pecks, and a full-depth finishing pass doesn't.
- **Where does the cutter start?** A program doesn't say. Unless `--start` does, it's over X0 Y0, 10 mm
  above the board and the tallest clamp.

## Rules that must always hold
1. Wood never grows back: no cell's height ever rises.
2. A move cuts all the wood under the cutter's full width, along its whole length, and no other wood.
3. If any part of the cutter would hit a clamp anywhere along a move, I'm told.
4. My bites and fast moves are judged against the wood that's left at that moment.
5. A piece is loose exactly when no remaining wood connects it to a held area.
6. A program that the checker can't follow is never called safe.
