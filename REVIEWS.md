# Reviews

## 2027-01-07, at commit 2ed2914
Each case below was seen on the built program, and begins with a new circle.

### Bugs
1. **Escaping a URL's punctuation makes it another picture.** Ann posts
   `https://example.com/heron_(1).jpg`, and Di posts `https://example.com/heron_%281%29.jpg`.
   - Right: Di gets 409 `already_posted`. NOTES.md has the owner's decision that percent escapes
     make no difference, and SPEC.md says that nobody is dealt their own picture or one twice.
   - Seen: Di gets 201. Bo's first draw has both, and Ann is dealt her own photograph.
   - The same goes for `heron@2x.jpg` and `heron%402x.jpg`, `heron[1].jpg` and `heron%5B1%5D.jpg`,
     and `?n=ann's` and `?n=ann%27s`. A correction accepts them too, with 200. RFC 3986 lets a site
     tell these apart, but they're ordinary file names, which some tools escape and others don't.
2. **`.` and `..` make another picture in a path with no leading slash.** Ann posts
   `photos/heron.jpg`, and Di posts `./photos/heron.jpg` or `photos/x/../heron.jpg`.
   - Right: 409 `already_posted`, as `/./heron.jpg` gets after `/heron.jpg`. They lead to the same
     file from any page, and NOTES.md says that these segments make no difference.
   - Seen: 201. Bo is dealt both, and Ann is dealt her own. A correction accepts them too.

### For the owner to decide
README.md or NOTES.md names each of these gaps, and each can hurt a member. The worst is first.

1. **One member can silently keep others' future pictures from being dealt.** Bo and Cy hold Mal's
   `/photos/1`. Mal corrects it to each of `/photos/200` to `/photos/1199` and back, which took
   0.2 s. Bo and Cy never saw those, but have now "had" them all. They critique Mal's picture. Di
   joins and posts `/photos/500`, with 201. Bo, Cy and Mal each draw an empty hand, while Di's
   picture has no critique. Nothing tells Di or a host why. An honest slip does the same to one
   picture: in the ticket's own example, nobody who held Ann's `/photos/124` is dealt Di's.
2. **One member can fill the store, and stop the circle.** With `STET_MEMORY=512M` and 100 members
   holding Mal's picture, 1,592 corrections to new 2,000-byte references filled it in 9 s. After a
   restart, other members' posts and critiques got 507. No route frees the room.
3. **Honest corrections can leave a wrong link in a hand, though the ticket says that cards change
   at once.** Ann mixes up two links: "Heron" has `egret.jpg`, and "Egret" has `heron.jpg`. Bo holds
   both. She has to swap them by way of a third, so she corrects Heron to `tmp`, Egret to
   `egret.jpg` and Heron to `heron.jpg`, each with 200. Her list is right, but Bo's Heron shows
   `tmp`, and his Egret still shows `heron.jpg`. She isn't told. If he flags the dead link, the host
   sees `heron.jpg`.
4. **A photographer chooses which picture a host judges a flag by.**
   - Bo flags `bad.jpg`. Ann corrects it to `nice.jpg`, the host sees that and dismisses the flag,
     and she corrects it back. Cy is dealt `bad.jpg`, and Bo gets `already_flagged`.
   - Bo critiques Ann's three herons. She corrects them to three cars, and flags each critique as
     not about her picture. The host sees "The heron is too dark." beside `car2.jpg`, with no sign
     of a correction. Upholding the three pauses Bo for 30 days.
5. **Two spellings that an early version saved are still dealt as two pictures.** The program at
   97e4729 saved Ann's `https://example.com/h.jpg` and Di's `https://EXAMPLE.com/h.jpg`. Today's
   deals Bo both, and Ann her own. This only matters if you have data from that early.

### Tried, with nothing found
- 25 random games of 600 steps against a model written for this review, with 88 kills. Hands,
  credit, corrections, flags, pages of the host's list and the report's totals all agreed.
- Strangers, other members and a host on a picture's routes. Repeats, with and without an
  idempotency key. Up to 12 critiques, "useful"s, posts, spends, corrections or draws at once.
- Odd and longest references, disguised `javascript:` links, and bad ids, cursors, limits and days.
- In a scene: a correction an hour before a deadline, 8 days of downtime with credit held and
  waiting, and the clock then set back. All of the credit came back, once.
- A second server on the same data (refused), data behind a link, and a journal cut short. After a
  clean stop, one that lacks writes is refused. After a kill, it opens without them and logs it.
- 1,000 members and 5,000 pictures with texts at or near their limits. The slowest draw took 13 ms.

## 2027-01-07, second review, at commit 42933f2
The code is as it was for the review above, whose findings stand and aren't repeated. Each case
begins with a new circle, and was seen on the built program unless it says "in a scene".

### Bugs
Both are narrow.

1. **A photographer can make a widely held picture impossible to remove.** Mal posts `/a` followed
   by 1,990 `|`. It's the only open picture, and 5,000 members draw it. One flags it, and Hal
   upholds the flag.
   - Right: 200, and the picture leaves every hand. The reference is valid, and README.md has a
     removal from 10,000 hands working. With `b` in place of `|`, this one takes 0.13 s.
   - Seen: 422 `over_cpu` after 1 s, on all seven tries. The flag stays open, and the next member
     to draw is dealt the picture. The message says to "ask for less at once", which a host can't.
   - It worked with 3,000 holders, and failed five times in six with 4,000. With 6,000, correcting
     the picture got 422 too. An honest link can come to this: with a name of 328 Cyrillic letters
     and 10,000 holders, one removal in four got 422, and the rest took 0.9 to 1 s.
2. **A bare `%` in a query and its escape make two pictures.** Ann posts
   `https://example.com/h.jpg?w=100%`, and Di posts `https://example.com/h.jpg?w=100%25`.
   - Right: 409 `already_posted`, as `/100%25.jpg` gets after `/100%.jpg`. NOTES.md says that
     percent escapes make no difference.
   - Seen: 201. Bo is dealt both, and Ann is dealt her own. A correction accepts it too. This is
     one more spelling for the first bug above, which doesn't list it.

### For the owner to decide
The worst is first.

1. **A removal bans whichever reference the picture has just then, for good.**
   - Ann slips and posts Di's `/photos/124`, as in the ticket. Bo flags it as the wrong picture, and
     Hal upholds that. Ann's correction gets `removed`, and Di gets `already_posted` for her own
     photograph. No route frees it.
   - Bo flags Mal's `bad.jpg`. Mal corrects it to Di's `/photos/7` before Hal upholds the flag. Di
     is shut out, while Mal posts `bad.jpg` again, with 201, and Cy is dealt it.
2. **Mending a dead link doesn't get it a hearing in a small circle.** In a scene, Bo and Cy are the
   only other members. They're dealt Ann's `heron.jgp`, and let the 48 hours pass. She corrects it
   to `heron.jpg`, with 200. It has no critique and neither has seen it, but both draw empty hands,
   and posting `heron.jpg` afresh gets `already_posted`. Nothing tells her why.
3. **A host can't be dismissed, and a leaked password can't be changed.** After a restart with a new
   `ADMIN_PASSWORD`, Hal's old one gets 200 and the new one 401, with no warning in the log. After
   one with `ADMIN_NAME=ida`, his token still lists the flags. README.md says neither.
4. **A clock that was once ahead holds credit and cards until that date.** In a scene, the clock is
   a year ahead while Ann posts five pictures, puts 2 credits on one, and Bo is dealt it. Twenty
   days after it's put right, she still has 1 `waiting` and 1 `held`, he still has the card, and she
   can't post for a year. NOTES.md names this for posts and strikes, but not for credit or cards.
5. **A circle's only host can't remove a bad picture by flagging it.** Hal is dealt `bad.jpg`, and
   flags it, with 201. His list is empty, upholding gets 404, and Bo is dealt it next. README.md
   says that such a circle needs a second host, but no reply does.
6. **A file name with a time in it is refused.** `Screenshot 2027-01-07 at 12:30.png` and
   `2027-01-07T12:30:00.jpg` get 400, though neither has a scheme. With `photos/` in front, the
   second gets 201.
7. **Some pasted links count as new pictures.** After `https://example.com/h.jpg`, Di can post it
   with `example.com.` as its host, or with a no-break space at its end, and Ann is dealt it. An
   ordinary space there is trimmed, but that one is saved as `%C2%A0`, which changes the link.

### Tried, with nothing found
- Every figure of the report's four spreads against a separate calculation, after each of 3,000
  random steps with strikes, closes and reopens.
- A restart with 15,000 overdue cards, saved by a copy with shorter deadlines. All were taken back
  in 1.2 s, and 900 in 0.07 s. Until then, `POST /hand` still shows a member's overdue cards.
- Deadlines that pass just after corrections have filled the store. Cards and credit came back.
- Going back to a69a61e and bbfe338 and forward again, after a stop and after a kill. Each refuses
  just the data that README.md says, and harms none.
- Join codes with spaces, a line break, accents or 5,000 characters, and their near misses. An
  `ADMIN_NAME` that a member has (no role, and a warning). Logging out, and then a kill.
- Repeated and unknown fields, bad UTF-8, and a longest critique with control characters across a
  kill. Neither it nor the picture's reference was in the log.
- 16 endless streams of corrections to a picture in 3,000 hands. Others' critiques took up to 0.5 s.
- 10,000 members and 50,000 pictures with long escaped references. A draw and the report took 60 ms,
  and a start after a kill 2.5 s.
