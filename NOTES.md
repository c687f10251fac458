# Notes

## Rules that must always hold
Rules 1 to 6 hold in each room. README.md, under Limits, has the cases in which the hub has to guess.

1. An echo that the hub expects is never broadcast again, even if it has a quote, or comes back shortened, split or relabeled. Nor is a post whose `ids` have been given, however it comes back.
2. A person who really repeats a sentence is heard both times. A post takes nobody's line once its `ids` are given, or once it's answered and has returned unchanged.
3. Splitting never cuts a character in half or loses text, and no piece is over a bridge's limit.
4. A message never returns to its own bridge, though a reply may quote it there.
5. A reply or an edit lands on the right message everywhere, even if that's a line that was relayed after all.
6. A message that the hub has accepted reaches every other bridge that was in its room, even if a bridge or the hub restarts or the bridge leaves the room for a while, for as long as the hub remembers it.
7. A message's words are only ever posted in its own room, by bridges that were in that room when it was first heard. That includes a quote of them.
8. Short of the memory limits, nothing in one room changes what's relayed, stopped, replied to or edited in another.
9. However a post returns, hearing it never costs a bridge its connection, with one exception. A line over 1 MiB closes the connection unless the hub awaits an answer or an echo from that bridge. So an edit's echo of that size after `done`, or an overdue echo, can close it.

## Other rules

### Recognizing an echo
- A room's last quiet minutes before a bridge left, up to five, may not count against an awaited echo.
- Another label has to end with punctuation, or at the first space after the author's name. That's where the name is first found, or wherever it's a word by itself. A label can't hide the post's first words, and a quote counts as words and not as label.
- Where a person shares the bridge's fixed name, an echo's first line needs a label, unless the declared one is empty.
- An echo may go on from where its last line stopped, or from the post's next line break. The hub keeps the latest 64 such places. In a stretch that repeats itself, such as a row of dots, it may go on from anywhere that it could have reached.
- A line that fits several awaited posts counts for the oldest, unless that one would need more of it to be an unfamiliar label than another would, or the line is just its start and all of another. A later line with no label counts for the newest post that has begun to return, if that's labeled as someone else's than the oldest. A tag at a line's start, such as `<bob>`, only passes for a mark like `[continued]` if the line fits no post otherwise.
- A blank line has nothing to read, or just a post's label in any brackets. It's an echo while any post under its speaker's name is yet to return in full, and counts for a blank post if one is awaited, or else for the newest that has begun to return. A post's blank end is part of that, unless it returned with the last words. A line break there is awaited for the whole five minutes, and a space or an invisible character until the next post's words return.

### Answers to orders
- While an order is unanswered, each line that could be its echo is answered `echo`. They're all relayed after all if the order fails. An `id` in `done` says which one began the post, and a person's line before or after that is relayed. After a plain `done`, the first is the echo and a repeat is relayed.
- A reply to such a line, or to a reply that's waiting, waits for the answer too, unless its parent is under the bridge's unshared name. Other lines may overtake it.
- The lines and replies that waited are relayed in turn and as last edited, as soon as the answer comes, even from a bridge that has left the room. Each is for those who were in the room when it was first reported.
- A listed id is stopped for five minutes even if its message is forgotten. If its line was taken for an earlier post's echo, that post's words are awaited again.
- `ids` after an edit ends the wait for the edited post's echo too. A line that the order named and the list leaves out counts as deleted, and isn't relayed.
- A list still holds after an edit whose `done` has none. If a piece is posted again and listed, edits and deletions leave its older copies alone.
- An order that's sent again may be over a limit that the bridge has lowered since. If it then fails, the rest of its message is split again. Any other order that fails is skipped.

### Posts, replies and edits
- A piece ends after a space or Chinese punctuation if there's one in its second half. An emoji or an accented letter is only parted if it's longer than a whole piece, so a quote that would part either is left out.
- A label takes at most half of the limit, and long names in it are shortened. A hello is refused if that would leave them under 8 units.
- A message with no text posts nothing.
- Only a reply's first piece names its parent. If the parent has no id on that bridge, the reply is posted by itself.
- In a quote, any Unicode white space counts as a space, such as a tab or a full-width one. The parent's speaker is never shortened.
- Only a message's own bridge can edit it, and only the pieces that differ are changed. So a reply's unchanged first piece keeps its quote, or stays without one, whatever has become of the parent. A piece that's new, or can't be edited, is posted as a reply to the message.
- Unless `done` gave `ids`, an order that needs an id waits for its echo, until five seconds after that post was made. An edit or a deletion waits for all of it, even if `done` gave an `id`, since the post may have been split. A line whose echo comes later than that misses the edit. An order waits as long for an id that may yet turn out to be an older post's.

### Requests and memory
- A speaker's name with control characters gets `bad_request`, and so does `null` for `rooms`, `room` or `quote_replies`.
- While the hub has too many messages, it forgets the oldest of the room with the most messages. Then, while it has too much text, it forgets the oldest of the room with the most text. In a tie, the older message goes. A forgotten message is no longer delivered, edited, replied to, quoted or known as a duplicate.
