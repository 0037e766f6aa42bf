# Notes

## Open questions
SPEC.md is a brief, so these were decided here. The owner may want them otherwise.

- **Who keeps the time?** The feeds do. They number their blocks from one shared clock, and the recorder never looks at its own. A feed that numbers a block wrongly puts it at the wrong moment, and the recorder can't tell.
- **What is a ball's clip?** Its marker gives both ends, as sample positions. The other reading, from one marker to the next, would let a lost marker change its neighbor's clip.
- **Where is the restart point?** At the furthest block that any ledger or marker reaches, or later if the operator says so.
- **May sound replace inserted silence?** Yes. A feed that lagged, or that sends again what a crash lost, would otherwise lose good sound because another track ran longer.

## Rules that must always hold
1. The same sample position is the same match moment in every language.
2. Good sound is never cut or written over, whatever happens to another track.
3. A clip is called complete only if all of it is verified sound, and every such clip is called complete.
4. After recovery, every track is as long as the others and has a true header, no marker points past the end, and whatever isn't verified sound is declared silence.
5. A ball whose marker was saved is always listed.
6. A crash during recovery does no harm: running it again gives the same tracks.
7. Only one recorder or recovery changes a match at a time.
