# Reviews

## 2027-01-07, at commit 2ed2914
Each case below was seen on the built program, and begins with a new circle.

### Bugs
1. **Escaping a URL's punctuation makes it another picture.** Ann posts
   `https://example.com/heron_(1).jpg`, and Di posts `https://example.com/heron_%281%29.jpg`.
   - Right: Di gets 409 `already_posted`. NOTES.md has the owner's decision that percent escapes
     make no difference, and SPEC.md says that nobody is dealt their own picture or one twice.
   - Seen: Di gets 201. Bo's first draw has both, and Ann is dealt her own photograph.
   - The same goes for `heron@2x.jpg` and `heron%402x.jpg`, `heron[1].jpg` and `heron%5B1%5D.jpg`,
     and `?n=ann's` and `?n=ann%27s`. A correction accepts them too, with 200. RFC 3986 lets a site
     tell these apart, but they're ordinary file names, which some tools escape and others don't.
2. **`.` and `..` make another picture in a path with no leading slash.** Ann posts
   `photos/heron.jpg`, and Di posts `./photos/heron.jpg` or `photos/x/../heron.jpg`.
   - Right: 409 `already_posted`, as `/./heron.jpg` gets after `/heron.jpg`. They lead to the same
     file from any page, and NOTES.md says that these segments make no difference.
   - Seen: 201. Bo is dealt both, and Ann is dealt her own. A correction accepts them too.

### For the owner to decide
README.md or NOTES.md names each of these gaps, and each can hurt a member. The worst is first.

1. **One member can silently keep others' future pictures from being dealt.** Bo and Cy hold Mal's
   `/photos/1`. Mal corrects it to each of `/photos/200` to `/photos/1199` and back, which took
   0.2 s. Bo and Cy never saw those, but have now "had" them all. They critique Mal's picture. Di
   joins and posts `/photos/500`, with 201. Bo, Cy and Mal each draw an empty hand, while Di's
   picture has no critique. Nothing tells Di or a host why. An honest slip does the same to one
   picture: in the ticket's own example, nobody who held Ann's `/photos/124` is dealt Di's.
2. **One member can fill the store, and stop the circle.** With `STET_MEMORY=512M` and 100 members
   holding Mal's picture, 1,592 corrections to new 2,000-byte references filled it in 9 s. After a
   restart, other members' posts and critiques got 507. No route frees the room.
3. **Honest corrections can leave a wrong link in a hand, though the ticket says that cards change
   at once.** Ann mixes up two links: "Heron" has `egret.jpg`, and "Egret" has `heron.jpg`. Bo holds
   both. She has to swap them by way of a third, so she corrects Heron to `tmp`, Egret to
   `egret.jpg` and Heron to `heron.jpg`, each with 200. Her list is right, but Bo's Heron shows
   `tmp`, and his Egret still shows `heron.jpg`. She isn't told. If he flags the dead link, the host
   sees `heron.jpg`.
4. **A photographer chooses which picture a host judges a flag by.**
   - Bo flags `bad.jpg`. Ann corrects it to `nice.jpg`, the host sees that and dismisses the flag,
     and she corrects it back. Cy is dealt `bad.jpg`, and Bo gets `already_flagged`.
   - Bo critiques Ann's three herons. She corrects them to three cars, and flags each critique as
     not about her picture. The host sees "The heron is too dark." beside `car2.jpg`, with no sign
     of a correction. Upholding the three pauses Bo for 30 days.
5. **Two spellings that an early version saved are still dealt as two pictures.** The program at
   97e4729 saved Ann's `https://example.com/h.jpg` and Di's `https://EXAMPLE.com/h.jpg`. Today's
   deals Bo both, and Ann her own. This only matters if you have data from that early.

### Tried, with nothing found
- 25 random games of 600 steps against a model written for this review, with 88 kills. Hands,
  credit, corrections, flags, pages of the host's list and the report's totals all agreed.
- Strangers, other members and a host on a picture's routes. Repeats, with and without an
  idempotency key. Up to 12 critiques, "useful"s, posts, spends, corrections or draws at once.
- Odd and longest references, disguised `javascript:` links, and bad ids, cursors, limits and days.
- In a scene: a correction an hour before a deadline, 8 days of downtime with credit held and
  waiting, and the clock then set back. All of the credit came back, once.
- A second server on the same data (refused), data behind a link, and a journal cut short. After a
  clean stop, one that lacks writes is refused. After a kill, it opens without them and logs it.
- 1,000 members and 5,000 pictures with texts at or near their limits. The slowest draw took 13 ms.
