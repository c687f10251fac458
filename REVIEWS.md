# Reviews

## 2027-01-07, at 7893bc5
I played bridges against the built hub over TCP. Unless a case says otherwise, a bridge has a limit of 400 bytes and the label `<{name}> `, and posts as `bot`.

### Bugs, worst first

**1. One message of dots locks a bridge out.**
- Input: irc has a limit of 4096. slack reports ann with 50 lines of 79 `.` each, which is 3,999 bytes. irc answers the one post with a plain `done`. Its service shows a line at a time, so it reports 50 lines from `bot`, each `<ann> ` and 79 dots.
- Right: 50 times `echo`, at once. It's a split echo (rule 1), and with `x` for `.` it takes under 0.1 s.
- Seen: 47 lines take 14 s. At the 48th, the hub logs `task stopped: Memory`, at 512 MB, and drops irc with no `error`. irc reconnects and sends that line again, as README.md tells it to, and is dropped again. That happened 869 times in the six minutes that I tried, so it outlasts the five-minute wait, and nothing after that line is heard. With 480 lines, I also restarted the hub four times, and that didn't help. Meanwhile a bridge in another room waits up to 0.5 s for each `heard`.
- The same drop: at a limit of 400, with 200 such lines, all posts answered before their echoes, at the 4th line. At a limit of 40,000, with a puzzle map of 130 by 130 `.` of which 1% are `#`, at the 124th. With `id` in `done` too, but not with `ids`.
- Just slow: at a limit of 40,000 `chars`, 39,000 of `😂` that return in labeled lines of 100 take 47 s, and as many of `哈` take 0.6 s.

**2. A person's line is lost if it names the author and happens to be as long as the label.**
- Input: irc has the label `[{bridge}] <{name}> ` and `name_is_shared`. slack reports s1, ann, `slides are up ❤️`. irc answers with a plain `done`, and reports the post unchanged as i1, which is `echo`. The person who shares the name then says i2, bot, `Thank you Ann!`.
- Right: `relayed`. It has words, repeats nothing of the post, and is none of the guesses under Limits. `Thanks Ann!` is relayed.
- Seen: `echo`, and nobody gets it. If ann then edits s1 to an empty text, irc is ordered to `delete` [i1, i2], which has the person's own line.
- The same loss: with `id` in `done`; after a shortened echo of a post with no emoji; and before such a post's echo, if `done` had no id. Also `謝謝小明！！！` after 小明's `投影片上傳了❤️`, and, with the label `<{name}> `, `@ann?` after ann's `謝謝大家❤️`.

**3. A relabeled echo is broadcast if the label's tag contains the author's name.**
- Input: dc has an empty label and posts as `{name}`. slack reports Mat, `hello`. dc answers with a plain `done`, and reports Mat, `[matrix] Mat hello`.
- Right: `echo`, by rule 1, since the label ends at the first space after the author's name (NOTES.md). With Ann for Mat, it is.
- Seen: `relayed`. So is `hello` from the speaker `[matrix] Mat`, though it's an `echo` from `[matrix] Ann` for Ann's post.

### For the owner to decide
README.md or NOTES.md names each of these gaps. I tried them, and they could hurt a user.
- **Two services that rewrite a post can loop without end.** Both post as `{name}` and give no ids, and one turns `😄` into `:smile:` and the other turns it back. One message was relayed 40 times before I stopped. Should such a bridge have to give ids?
- **A photo can be taken for an echo, and deleted.** On a bridge that posts as `{name}`, ann's `thanks ❤️` has returned whole. She then sends a line with no text there, as a photo would be. It's an `echo`, the caption that she edits in reaches nobody, and deleting her first message orders the photo deleted too.
- **A namesake's line is lost, and can be deleted.** While ann's `+1` is awaited, `Ann (Tainan)` says `+1`. That's an `echo`, the real echo is relayed, and deleting ann's message deletes only the namesake's line.
- **A deletion can be missed with no warning.** If ann deletes a password, and its echo comes over five seconds after a plain `done`, the copy stays for good. Should the deletion be ordered when the id comes?
- **Deleted words stay in a quote,** up to 20 characters, which is enough for a password.
- **A post that gets `failed` is dropped,** and its author's bridge isn't told.

### Tried, with no bug found
- Quotes of emoji, flags, joined letters, odd white space, invisible text and odd names.
- 24,000 generated cases of one or two chat-like posts, with quotes and without, that return whole, shortened, split, numbered or relabeled. I checked their verdicts, where replies landed, and that a repeat was heard. 22 failed, and the ones that I read were the guesses under Limits, or had `(1/2)` in their own text.
- 40,000 random steps on four bridges in two rooms, with edits, failed orders, new hellos and kills of the hub. Nothing panicked.
- A 160,000-byte log that returns a line at a time (5 s). 20,000 lines of `0` are slow: under half were heard in a minute.
- A wrong token, malformed lines, a repeated token in `TOKENS`, and a second hub on the same folder, which are all refused. So is data that's cut short after a clean stop. After a kill, the hub takes the cut for a torn write, logs it, and goes on without what was cut.
