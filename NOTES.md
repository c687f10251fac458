# Notes

## Rules that must always hold
1. An echo that the hub expects is never broadcast again, even if it comes back shortened, split or relabeled.
2. A person who really repeats a sentence is heard both times.
3. Splitting never cuts a character in half or loses text, and no piece is over a bridge's limit.
4. A message never returns to its own bridge.
5. A reply or an edit lands on the right message everywhere.
6. A message that the hub has accepted reaches every other bridge, even if a bridge or the hub restarts.
