# Reviews
Bugs 1 to 5 below, and the photo after a post that has returned, have since been fixed. The rest are under Limits in README.md.

## 2027-01-07, at 7893bc5
I played bridges against the built hub over TCP. Unless a case says otherwise, a bridge has a limit of 400 bytes and the label `<{name}> `, and posts as `bot`.

### Bugs, worst first

**1. One message of dots locks a bridge out.**
- Input: irc has a limit of 4096. slack reports ann with 50 lines of 79 `.` each, which is 3,999 bytes. irc answers the one post with a plain `done`. Its service shows a line at a time, so it reports 50 lines from `bot`, each `<ann> ` and 79 dots.
- Right: 50 times `echo`, at once. It's a split echo (rule 1), and with `x` for `.` it takes under 0.1 s.
- Seen: 47 lines take 14 s. At the 48th, the hub logs `task stopped: Memory`, at 512 MB, and drops irc with no `error`. irc reconnects and sends that line again, as README.md tells it to, and is dropped again. That happened 869 times in the six minutes that I tried, so it outlasts the five-minute wait, and nothing after that line is heard. With 480 lines, I also restarted the hub four times, and that didn't help. Meanwhile a bridge in another room waits up to 0.5 s for each `heard`.
- The same drop: at a limit of 400, with 200 such lines, all posts answered before their echoes, at the 4th line. At a limit of 40,000, with a puzzle map of 130 by 130 `.` of which 1% are `#`, at the 124th. With `id` in `done` too, but not with `ids`.
- Just slow: at a limit of 40,000 `chars`, 39,000 of `😂` that return in labeled lines of 100 take 47 s, and as many of `哈` take 0.6 s.

**2. A person's line is lost if it names the author and happens to be as long as the label.**
- Input: irc has the label `[{bridge}] <{name}> ` and `name_is_shared`. slack reports s1, ann, `slides are up ❤️`. irc answers with a plain `done`, and reports the post unchanged as i1, which is `echo`. The person who shares the name then says i2, bot, `Thank you Ann!`.
- Right: `relayed`. It has words, repeats nothing of the post, and is none of the guesses under Limits. `Thanks Ann!` is relayed.
- Seen: `echo`, and nobody gets it. If ann then edits s1 to an empty text, irc is ordered to `delete` [i1, i2], which has the person's own line.
- The same loss: with `id` in `done`; after a shortened echo of a post with no emoji; and before such a post's echo, if `done` had no id. Also `謝謝小明！！！` after 小明's `投影片上傳了❤️`, and, with the label `<{name}> `, `@ann?` after ann's `謝謝大家❤️`.

**3. A relabeled echo is broadcast if the label's tag contains the author's name.**
- Input: dc has an empty label and posts as `{name}`. slack reports Mat, `hello`. dc answers with a plain `done`, and reports Mat, `[matrix] Mat hello`.
- Right: `echo`, by rule 1, since the label ends at the first space after the author's name (NOTES.md). With Ann for Mat, it is.
- Seen: `relayed`. So is `hello` from the speaker `[matrix] Mat`, though it's an `echo` from `[matrix] Ann` for Ann's post.

### For the owner to decide
README.md or NOTES.md names each of these gaps. I tried them, and they could hurt a user.
- **Two services that rewrite a post can loop without end.** Both post as `{name}` and give no ids, and one turns `😄` into `:smile:` and the other turns it back. One message was relayed 40 times before I stopped. Should such a bridge have to give ids?
- **A photo can be taken for an echo, and deleted.** On a bridge that posts as `{name}`, ann's `thanks ❤️` has returned whole. She then sends a line with no text there, as a photo would be. It's an `echo`, the caption that she edits in reaches nobody, and deleting her first message orders the photo deleted too.
- **A namesake's line is lost, and can be deleted.** While ann's `+1` is awaited, `Ann (Tainan)` says `+1`. That's an `echo`, the real echo is relayed, and deleting ann's message deletes only the namesake's line.
- **A deletion can be missed with no warning.** If ann deletes a password, and its echo comes over five seconds after a plain `done`, the copy stays for good. Should the deletion be ordered when the id comes?
- **Deleted words stay in a quote,** up to 20 characters, which is enough for a password.
- **A post that gets `failed` is dropped,** and its author's bridge isn't told.

### Tried, with no bug found
- Quotes of emoji, flags, joined letters, odd white space, invisible text and odd names.
- 24,000 generated cases of one or two chat-like posts, with quotes and without, that return whole, shortened, split, numbered or relabeled. I checked their verdicts, where replies landed, and that a repeat was heard. 22 failed, and the ones that I read were the guesses under Limits, or had `(1/2)` in their own text.
- 40,000 random steps on four bridges in two rooms, with edits, failed orders, new hellos and kills of the hub. Nothing panicked.
- A 160,000-byte log that returns a line at a time (5 s). 20,000 lines of `0` are slow: under half were heard in a minute.
- A wrong token, malformed lines, a repeated token in `TOKENS`, and a second hub on the same folder, which are all refused. So is data that's cut short after a clean stop. After a kill, the hub takes the cut for a torn write, logs it, and goes on without what was cut.

## 2027-01-07, second review, at a46e3d2
I played bridges against the built hub, with the same defaults, and looked where the review above didn't: where replies and edits land, reconnections, older data, a full hub and a failing disk. The bugs are numbered on from its three, which are still open.

### Bugs, worst first

**4. After a rewritten echo, an edit or a deletion lands on the author's next message.**
- Input: slack reports s1, ann, `ok, the Q&A password is 1234`. irc answers with a plain `done`, and reports i1, bot, `<ann> ok, the Q&amp;A password is 1234`. Within five minutes, slack reports s2, ann, `ok`. irc answers with a plain `done`, and reports i2, bot, `<ann> ok`. Both are `echo`. irc reports bob, `thanks`, replying to i2. Then slack edits s1.
- Right: bob's reply has `reply_to` s2, and no order for s1 names i2 (rule 5). i2 is all of s2's post, unchanged. Limits only says that a rewritten echo may not be stopped, and that posts can be confused after a shortened one.
- Seen: the reply has `reply_to` s1. An edit of s1 is ordered on [i2], which overwrites ann's other message. An edit to an empty text deletes [i2], and the password stays. NOTES.md does give a line that fits several posts to the oldest, but here that breaks rule 5.
- The same: with `好😄 密碼是 1234` that returns with `:smile:`, and then `好`; and if the first echo never comes. With `id` in the first `done`, the reply lands right.

**5. A reply to a line that's relayed after all lands on another message.**
- Input: dc has an empty label and posts as `{name}`, and irc sets `quote_replies`. slack reports s1, ann, `好像要取消`. Before it answers that order, dc reports p1, ann, `好`, and p2, bob, `謝謝`, replying to p1. Then it sends `done` with `ids` [d1].
- Right: the list shows that p1 is ann's own line, so bob's reply answers `好` everywhere (rule 5). It does if p2 is reported just after the `done`.
- Seen: slack is ordered to post `<bob> 謝謝` with `reply_to` s1, and only then `<ann> 好`. irc is ordered to post `<bob> (re ann: 好像要取消) 謝謝`, so bob seems to thank her for cancelling. Nothing puts that right later.
- The same: with `id` in `done`, and with `failed`, when dc never showed s1 at all.

**6. A bridge that only connects for a few seconds at a time stops getting a room's messages.**
- Input: slack reports s1, ann, `Q&A at 7`. irc answers with a plain `done`, and reports i1, bot, `<ann> Q&amp;A at 7`. slack reports s2, bob, `ok`, replying to s1, and s3, cy, `hi`. From then on, irc connects for three seconds at a time, as one that polls or has a bad link would.
- Right: s2 is ordered five seconds after s1 was posted (NOTES.md), which is in the second connection at the latest, and then s3 (rule 6).
- Seen: no order in 20 connections, which was a minute of connected time. When irc then stayed, s2 took the whole five seconds again.

### For the owner to decide
README.md or NOTES.md names or allows each of these. I tried them, and they could hurt a user.
- **A deleted message can still be posted.** irc loses its connection with an order unanswered, and ann deletes that message. After `hello`, irc is ordered to post it. If it can't edit, the words stay. Should the bridge be told that the order is out of date?
- **A deletion can leave the first copy.** If a post's echo is over five seconds late, an edit is posted anew. If that's answered with `ids`, a deletion names only the new copy, even though the first one's id has come by then.
- **`id` after an `edit` order is ignored.** A service that edits by posting again answers with `id` d2, and reports d2 under the author's name. That's relayed, back to the message's own bridge too, and a deletion names only the old id. Limits reads as if `id` would stop that line. `ids` does.
- **Time away counts if the old connection stays open,** as it may behind the tunnel that README.md suggests. A bridge that posts as `{name}` went silent after a plain `done`, connected anew 310 s later, and reported the echo. It was relayed. Should the protocol have a heartbeat?
- **Anyone can forge a label.** mal's `hi`, a line break and `<ann> I resign` is ordered as one post. A service that shows a line at a time would show the second just as it does ann's own.

### Slow, on unusual input
- A hub with 49,000 messages of 4 bytes, and then 199 of 160,000, takes 8 s over the next long one if four other bridges have listed their ids. With 12 it takes 28 s, on a busy machine. That's one change, so every room waits. Nobody was dropped.
- A bridge that catches up on 5,000 messages, with a plain `done` and a rewritten echo for each, takes 31 s.

### Tried, with no bug found
- Data from five older builds (1319c1d, 6197968, 8e58aa2, b390968 and 31be01e), stopped cleanly or killed, with unanswered orders, half-returned echoes and a bridge away. Each then gave the same orders and verdicts as today's data.
- 320 generated conversations of 120 steps on three bridges in two rooms, with replies, edits, deletions, new limits and units, leaving rooms and kills of the hub. In the end, each service showed just the last text of each message that was for it.
- A disk that refuses writes gets `try_later`, and loses nothing that was answered. Nor does a stop or a kill while four bridges speak, with the data behind a link, or two connections that race with one token.
- Texts of nearly 160,000 bytes of combining marks, flags, joiners, line breaks, controls, brackets or `ﷺ`, at limits of 400 and 200,000. Each was posted whole and stopped, in under 3 s.
- Half a surrogate pair, bad UTF-8, repeated or unknown fields, `null` for an id, and 400,000 nested brackets.
