# Notes

## Rules that must always hold
1. I'm never dealt my own picture, or the same picture twice, however references are spelled,
   corrected or freed by a removal. The one exception is in older data: two pictures that were saved
   apart, and now share a reference, are dealt as two pictures.
2. Among the pictures that a reviewer could be dealt, mine goes before any with equal credit and
   more critiques, counting both the finished and the pending ones. A struck one is neither.
3. Nobody can buy my hearing away. If my picture has no critique, finished or pending, it goes
   before every picture that has one, and credit gets no picture ahead of it. It never waits behind
   one with over 3 more than it has.
4. I pay only for a critique that arrives and isn't struck. If it never arrives or is struck, or its
   deal is withdrawn, all of my credit goes back to my balance, exactly once. A refused critique
   costs neither me nor the reviewer anything.
5. I earn one credit for each critique that its recipient finds useful, and in no other way. Nobody
   else can spend it, I can't spend it twice, and no flag takes it away.
6. If a reviewer ignores my picture, it's dealt again, to someone whom rule 1 allows. If every
   other member has been dealt it, it waits until someone joins.
7. A critique is read only by its writer and its recipient, and by a host while its flag is open.
   It's never lost or rewritten.
8. I'm not told whose picture I hold, or who reviews mine, even by a refusal. No reply tells anyone
   else, even a host, who posted, wrote or flagged something. In a small circle, I may still guess.
9. Nobody adds a picture while 5 of theirs are under 7 days old, however they close, reopen or race
   their requests.
10. While there's a join code, nobody joins without it.
11. A flag changes no count, hand or credit until a host with no part in it upholds it, or another
    flag on the same picture. The host sees the reference that it's about, whatever is corrected
    afterwards, and their decision is final.
12. Nobody is dealt a card while 3 of their critiques were struck under 30 days ago.
13. Only I correct my picture's reference, and at most 5 times, however requests race. A correction
    changes no count, credit or deadline, for me or anyone else.
14. A removed picture is in no hand, and is never opened again or corrected. Its removal bars only
    its photographer, from its reference and that of each flag that it upheld. A picture with any
    valid reference can be removed while 10,000 members hold it.

## Other rules that a member would notice

### Joining
- While there's a join code, `not_invited` comes before any refusal of the name or the password.
  A code that isn't text, or a body that can't be read, counts as no code.
- A member may have 16 requests open at once, and gets 429 for more.

### Pictures and references
- Pictures, critiques and accounts can't be deleted, or edited except to correct a reference.
- A caption has up to 500 characters, and a reference 2,000 bytes. Spaces and non-ASCII letters in a
  reference are saved as percent escapes, which count toward that. A URL's scheme has to be http or
  https, and its host in ASCII (`xn--…`).
- A post's refusals come in this order: `already_posted`, `too_many_pictures`, `too_many_this_week`,
  `too_many_open`.
- Whoever posts a reference first keeps it, even a bare `IMG_0001.jpg` and even while their picture
  is closed, until they correct it or it's removed.
- A member has had each reference that their card showed while they held it, whether or not they
  looked. One that the picture was given after their card had gone doesn't count.

### Hands, critiques and credit
- A reviewer can't pass on a picture, since they could then fish for favorites. They can only wait.
- A reviewer who holds a picture may still critique it after it's closed, unless it's removed.
- A critique's letters and digits are Unicode's (categories L and Nd), so `½` and a vowel sign don't
  count. Nor do the few "letters" that are invisible, combine with another or are emoji.
- Finding a critique useful can't be undone, and has no deadline.
- A new member has no credit, and a deal that was made before credit was added stays free.
- The report has no names or texts, and counts pictures that were closed with no critique.

### Flags and removals
- A flag's refusals come in this order: 400 for its `reason`, 404, `already_flagged`,
  `found_useful`. A host with a part in a flag gets 404 even once it's decided.
- A paused member gets `paused` even if their hand is full.
- A card that's already past its deadline when its picture is removed counts as ignored, and not as
  withdrawn. A critique for it gets `too_late`.
- Closing a removed picture gets 200, and changes nothing.
- If a photographer's other picture already has a reference that a removal then bars them from, it
  keeps that and is still dealt. They can't respell it, or go back to it once it's corrected.

### Data that an earlier version saved
- Pictures from before rule 9 count toward it by when they were posted. Corrections from before
  rule 13 had its limit don't count toward that.
- If two older pictures share a reference, each may be corrected to any spelling of its own.
- An older flag on a picture didn't record its reference. It's taken to be about the one that the
  picture had at the upgrade, and an older removal bars only the removed picture's own reference.
