# Notes

## Open questions
- **A person who looks just like the echo.** Say that a bridge posts under its speakers' own names, and gives no ids. If ann says the same on that service while her post's echo is awaited, the first line counts as the echo and the second is relayed. If she says just the start of it, or the part that a shortened echo left out, that counts as the echo too, and the real one may then be relayed. An edit or a deletion of the post is then ordered on her own line. Should such a bridge have to give ids, or use a label?
- **Names that look alike.** A service may decorate the name that a post was made under, so `Ann (Tainan)` counts as `ann`, and `bot_` as `bot`, even if the bridge says that nobody shares its name. Without ids, that person's `+1` is taken for the echo of an awaited `+1`, and lost. Should a bridge say whether its service changes names?
- **A post that looks like the rest of another.** If an echo was shortened, and a later post under that name begins with the words that were left out, or with its next line, only an id tells the two apart. Without one, its echo is linked to the earlier post, and a reply or an edit can land there.
- **A text that quotes its own label.** If a service splits such a post just before the quote, the line can be read with a label or without. The hub takes it for a label, so no echo gets through, but those few bytes may stay awaited, as what a shortened echo left out does. If it quotes a label that the service adds, that's taken for text, and the end of a split echo may be relayed.
- **An echo that can't be recognized.** If a service rewrites the words of a post, as by turning an emoji into `:smile:`, it's only stopped by its id or the bridge's unshared name. A bridge with neither has to undo such changes itself. That includes a label after the text, a cut character that's dropped with no U+FFFD in its place, and a part with only a number such as `(2/3)`. An id only stops the first line of such an echo.
- **Rooms.** SPEC.md has none, so a hub is one conversation. Run a hub for each channel.
- **Deletions.** SPEC.md has only replies and edits. A bridge can report a deletion as an edit to an empty text, which deletes the copies on bridges that can edit.

## Rules that must always hold
1. An echo that the hub expects is never broadcast again, even if it comes back shortened, split or relabeled.
2. A person who really repeats a sentence is heard both times.
3. Splitting never cuts a character in half or loses text, and no piece is over a bridge's limit.
4. A message never returns to its own bridge.
5. A reply or an edit lands on the right message everywhere.
6. A message that the hub has accepted reaches every other bridge, even if a bridge or the hub restarts, for as long as the hub remembers it.
7. Once its `ids` are given, a post is never broadcast again, and takes nobody's line.

## Other rules
- An echo is awaited from when its order is made until five minutes after `done`. Time that the bridge is away doesn't count, and nor may the last quiet minutes before it left, up to five.
- Another label has to end with punctuation, or at the first space after the author's name.
- An echo may go on from where its last line stopped, or from the post's next line break.
- A line with nothing to read counts as an echo while any post is awaited under its speaker's name.
- If a post ends with a space or an invisible character, a blank line is taken for that until the next post's words return. If it ends with a line break, that lasts for the whole five minutes.
- A line that fits several awaited posts counts for the oldest, unless that one would need more of it to be an unfamiliar label than another would, or needs a tag at its start to be a mark when that's another's label. A later line with no label counts for the newest that has begun to return, if that has another label than the oldest. And a blank line counts for a blank post if one is awaited, and otherwise for the newest that has begun to return.
- A line that was answered `echo` while its order was unanswered is relayed after all, as last edited, if the order fails or the id in `done` shows that it came before the post.
- `ids` after an edit ends the wait for the edited post's echo too. A line that the order named and the list leaves out counts as deleted, and isn't relayed. Any other that it leaves out is a person's, even if it's a late line of the old text.
- If a listed line was taken for an earlier post's echo, that post's words are awaited again.
- A list still holds after an edit whose `done` has none. If a piece is posted again and listed, edits and deletions leave its older copies alone.
- While an order is unanswered, a second line that could be its echo is answered `echo` too, and waits. The id in `done` says which is the person's. Without one, the first is the echo and the second is relayed.
- Where a person shares the bridge's fixed name, an echo's first line needs a label, unless the declared one is empty.
- A bridge gets the messages that were heard after its first hello. They wait for it while it's away.
- The hub remembers its newest 50,000 messages, or fewer if their texts pass 32 MB. An older one is no longer delivered, edited, replied to or known as a duplicate.
- A piece ends after a space or Chinese punctuation if there's one in its second half. An emoji or an accented letter is only parted if it's longer than a whole piece.
- A label takes at most half of the limit, and long names in it are shortened. A hello is refused if that would leave them under 8 units.
- A speaker's name can't have control characters. A message with no text posts nothing.
- Only a reply's first piece names its parent. If the parent has no id on that bridge, the reply is posted by itself.
- Unless `done` gave `ids`, an order that needs an id waits for its echo, until five seconds after that post was made. An edit or a deletion waits for all of it, even if `done` gave an id, since the post may have been split. A line whose echo comes later than that misses the edit.
- Only a message's own bridge can edit it, and only the pieces that differ are changed. A piece that's new, or can't be edited, is posted as a reply to the message.
- An order that's sent again is unchanged, even if the bridge has lowered its limit. If it then fails, the rest of its message is split again. Any other order that fails is skipped.
