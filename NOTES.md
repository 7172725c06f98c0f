# Notes

## Open questions about the spec
- **What is in a case?** The spec names a case number and a parcel, and speaks of open cases. Here
  both keys are whole numbers, and a case also has a status (open or closed) and a title.
- **Should the engine itself refuse a second open case on a parcel?** It doesn't. It makes sure
  that a clerk who searched and saw nothing is still right when she commits. What may coexist is
  her decision.
- **What of a transaction that just sits on its locks?** It isn't waiting for anyone, so it isn't
  timed out. It's aborted when the script ends, and those who waited for it go on.

## Rules that must always hold
1. What I saw and what I saved are what they'd have been if the committed transactions had run one
   at a time.
2. Nobody adds, moves, changes or deletes a case in a range that I searched until I'm finished,
   even if I found nothing there.
3. Work that has nothing to do with my ranges doesn't wait for me.
4. Once I'm told that my transaction committed, it's there after any crash, even one during
   recovery.
5. Nobody else ever sees work that I didn't commit, or only a part of what I did commit.
6. We never wait for each other forever.
