# Notes

## Open questions
- **What does a curve file look like?** SPEC.md gives no format, so README.md defines one, in
  whole hundredths so that nothing is rounded. A vendor's format would change src/curves.stet only.
- **Can a tool's cycle counter be reset, or wrap?** SPEC.md allows one verdict for each serial and
  cycle, so a new joint that reuses a number gets none. It's logged as a repeated cycle, and its
  curve is archived.
- **Is a curve with no samples a fail?** It has no final torque or angle, and a verdict can't be
  taken back. So it gets no verdict, and stays in its folder with a warning.
- **Is a curve from a tool with no windows a fail?** It gets no verdict either. It stays in its
  folder with a warning, and is judged after a restart with that tool configured.

## Rules that must always hold
1. A half-written curve is never judged: its trailer's count has to equal the samples that it holds.
2. No joint gets two verdicts, however often its file is renamed or rewritten, and across restarts.
3. A joint passes exactly when its final torque and final angle are both inside its own tool's
   windows, limits included.
4. A curve is known by the tool serial and cycle number inside it, and never by its file's name.
5. No curve is archived until its verdict is safely in the results log.
6. No curve is lost: a file leaves an export folder only once the archive holds those very bytes.
7. Every complete curve of a configured tool gets its verdict, even if it arrived while the program
   was down, and one bad file doesn't hold up the others.
