# Notes

## Rules that must always hold
Rules 1 to 7, 11 and 12 hold in each room.

1. An echo that the hub expects is never broadcast again, even if it has a quote, or comes back shortened, split or relabeled.
2. A person who really repeats a sentence is heard both times.
3. Splitting never cuts a character in half or loses text, and no piece is over a bridge's limit.
4. A message never returns to its own bridge, though a reply may quote it there.
5. A reply or an edit lands on the right message everywhere.
6. A message that the hub has accepted reaches every other bridge that was in its room, even if a bridge or the hub restarts or the bridge leaves the room for a while, for as long as the hub remembers it.
7. Once its `ids` are given, a post is never broadcast again, and takes nobody's line.
8. A message's words are only ever posted in its own room, by bridges that were in that room when it was first heard. That includes a quote of them.
9. Short of the memory limits, nothing in one room changes what's relayed, stopped, replied to or edited in another.
10. However a post returns, hearing it never costs a bridge its connection, with one exception. A line over 1 MiB closes the connection unless the hub awaits an answer or an echo from that bridge. So an edit's echo of that size after `done`, or an overdue echo, can close it.
11. Once a post is answered and has returned unchanged, it takes nobody's line.
12. A reply to a line that's relayed after all answers that line everywhere.

## Other rules
- An echo is awaited from when its order is made until five minutes after `done`. Time that the bridge is away or out of the room doesn't count, and nor may the room's last quiet minutes before it left, up to five.
- Another label has to end with punctuation, or at the first space after the author's name. That's where the name is first found, or wherever it's a word by itself. A label can't hide the post's first words.
- An echo may go on from where its last line stopped, or from the post's next line break. The hub keeps the latest 64 such places. In a stretch that repeats itself, such as a row of dots, it may go on from anywhere that it could have reached.
- A line with nothing to read counts as an echo while any post under its speaker's name is yet to return in full. So does one that's just that post's label, in any brackets.
- If a post ends with a space or an invisible character, a blank line is taken for that until the next post's words return. If it ends with a line break, that lasts for the whole five minutes. Neither holds if the blanks returned with its last words.
- A line that fits several awaited posts counts for the oldest, unless that one would need more of it to be an unfamiliar label than another would, or the line is just its start and all of another (README.md, Limits). But a blank line counts for a blank post if one is awaited, and otherwise for the newest that has begun to return.
- A tag at a line's start, such as `<bob>`, only passes for a mark like `[continued]` if the line fits no post otherwise. A later line with no label counts for the newest post that has begun to return, if that's labeled as someone else's than the oldest.
- A line that was answered `echo` while its order was unanswered is relayed after all, as last edited, if the order fails or the id in `done` shows that it came before the post.
- A reply to such a line, or to a reply that's waiting, is answered `relayed` and waits for the order's answer. It then takes its turn among the lines that are heard again, as last edited, even if the answer lists it. Other lines may overtake it. A reply to a line under the bridge's unshared name doesn't wait.
- `ids` after an edit ends the wait for the edited post's echo too. A line that the order named and the list leaves out counts as deleted, and isn't relayed.
- `ids` may have 10,000 ids. A longer list that was saved before that limit still holds.
- A listed id is still stopped for five minutes if its message is forgotten.
- If a listed line was taken for an earlier post's echo, that post's words are awaited again.
- A list still holds after an edit whose `done` has none. If a piece is posted again and listed, edits and deletions leave its older copies alone.
- While an order is unanswered, a second line that could be its echo is answered `echo` too, and waits. The id in `done` says which is the person's. Without one, the first is the echo and the second is relayed.
- Where a person shares the bridge's fixed name, an echo's first line needs a label, unless the declared one is empty.
- A message is for the other bridges whose latest hello had its room when it was heard. It waits for them while they're away or out of the room. A line that's relayed after all, or a reply that waited, counts as heard when it was first reported.
- If a bridge answers an order for a room that it has left, the lines that waited for that answer are relayed at once.
- `null` for `rooms`, `room` or `quote_replies` gets `bad_request`. A hello is a line like any other, so it has to fit in 1 MiB, escapes included.
- The hub remembers 50,000 messages and 32 MB of text in all. While it's over the count, it forgets the oldest message of the room with the most messages. Then, while it's over the size, it forgets the oldest of the room with the most text. In a tie, the older message goes. A forgotten message is no longer delivered, edited, replied to, quoted or known as a duplicate.
- A piece ends after a space or Chinese punctuation if there's one in its second half. An emoji or an accented letter is only parted if it's longer than a whole piece.
- A label takes at most half of the limit, and long names in it are shortened. A hello is refused if that would leave them under 8 units.
- A speaker's name can't have control characters. A message with no text posts nothing.
- Only a reply's first piece names its parent. If the parent has no id on that bridge, the reply is posted by itself.
- In a quote, any Unicode white space counts as a space, such as a tab or a full-width one. The parent's speaker is never shortened.
- A quote is left out if the reply begins with an emoji or an accented letter that would only stay whole without it (rule 3).
- In an echo, a quote counts as the start of the post's text, and not as its label.
- If an edit of a reply doesn't change its first piece, that keeps the quote that it has, or stays without one, whatever has become of the parent.
- Unless `done` gave `ids`, an order that needs an id waits for its echo, until five seconds after that post was made. An edit or a deletion waits for all of it, even if `done` gave an id, since the post may have been split. A line whose echo comes later than that misses the edit. An order waits as long for an id that may yet turn out to be an older post's.
- Only a message's own bridge can edit it, and only the pieces that differ are changed. A piece that's new, or can't be edited, is posted as a reply to the message.
- An order that's sent again is unchanged, even if the bridge has lowered its limit. If it then fails, the rest of its message is split again. Any other order that fails is skipped.
