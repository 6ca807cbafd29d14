# Notes

## Open questions
- **What should happen when no buffer of a fixed size can be enough?** Say that a split feeds two
  branches, and their merge needs all of one before the other, or is in the middle of a line that's
  longer than the buffers. Then the other branch's bytes have to wait somewhere, or the run locks
  up. SPEC.md forbids both a lock-up and a buffer over its bound. So in that case alone, the bytes
  that don't fit wait in a temporary file, and the report says how many did. If the bound was meant
  to cover the disk too, such a run would have to fail instead.
- **What should a line merge do with a last line that has no newline?** It adds one, since otherwise
  the next input's line would be joined to it. That byte isn't counted on any edge.

## Rules that must always hold
1. A graph with a cycle is rejected before any command starts.
2. A consumer gets all of its producer's bytes, in order, unless it exits first. Then the edge is
   reported as cut.
3. No edge's buffer ever holds more than its bound.
4. A producer is held back only while the buffer of a consumer that's still running is full.
5. A line merge never puts one input's bytes inside another's line.
6. The runner never locks up, whatever the graph's shape and however slow a branch is.
