# Notes

## Open questions
- **Should one member be dealt both of two older pictures that now share a reference?** The ticket
  says that they "stay as two pictures", so each is dealt as it was before, even to the other's
  photographer. That's an exception to rule 1, for older data only. The alternative is to deal a
  member at most one of them, and neither photographer the other's.

## Rules that must always hold
1. I'm never dealt my own picture, or the same picture twice, however references are spelled,
   corrected or freed by a removal.
2. Among the pictures that a reviewer could be dealt, mine goes before any with equal credit and
   more critiques, counting both the finished and the pending ones. A struck one is neither.
3. Nobody can buy my hearing away. If my picture has no critique, finished or pending, it goes
   before every picture that has one, and credit gets no picture ahead of it. It never waits behind
   one with over 3 more than it has.
4. If I spend credit on a critique that never arrives or is struck, or on a deal that's withdrawn, I
   get all of it back, exactly once.
5. I earn one credit for each critique that its recipient finds useful, and in no other way. Nobody
   else can spend it, I can't spend it twice, and no flag takes it away.
6. If a reviewer ignores my picture, it's dealt again.
7. A critique is read only by its writer and its recipient, and by a host while its flag is open.
   It's never lost or rewritten.
8. I'm not told whose picture I hold, or who reviews mine, even by a refusal. No reply tells anyone
   else, even a host, who posted, wrote or flagged something.
9. Nobody adds a picture while 5 of theirs are under 7 days old, however they close, reopen or race
   their requests.
10. A refused critique costs neither me nor the reviewer anything.
11. While there's a join code, nobody joins without it.
12. A flag changes no count, hand or credit until a host with no part in it upholds it. A decision
    is final.
13. Nobody is dealt a card while 3 of their critiques were struck under 30 days ago.
14. A removed picture is in no hand, and is never opened again or corrected.
15. Nobody but me changes my picture's reference.
16. A correction changes no count, credit or deadline, for me or anyone else.
17. No picture's reference changes more than 5 times, however requests race. Corrections from
    before this rule don't count.
18. A host sees the reference that a flag is about, whatever is corrected afterwards.
19. A removal keeps only its photographer from using the picture's reference again, or that of any
    flag that it upheld.
20. A picture with any valid reference can be removed while 10,000 members hold it.

## Other rules that a member would notice
The owner has decided these:
- Credit buys only further critiques, as a head start of at most 3. A first hearing is free, and
  can't be bought. So while pictures are posted faster than they're reviewed, credit buys nothing,
  and goes back unspent.
- A critique has "never arrived" when its reviewer has let 48 hours pass, or when the credit has
  waited 7 days for a reviewer. The credit goes back to the balance, and not onto the picture.
- Two members who have each reviewed the other 3 times in 14 days rest, even if that leaves a hand
  empty.
- "The same picture" is the same reference, by the rule in README.md. Whoever posts a reference
  first keeps it, even a bare `IMG_0001.jpg`, until they correct it or it's removed. It's then free
  for other members to use.
- A member isn't shown a reference that they've had on another picture, even if their card then
  keeps a wrong link. So if Ann slips and posts Di's `/photos/124`, neither she nor those who were
  dealt her slip will review Di's.
- A member of a small circle may guess who reviewed them, as from the pictures that they're dealt,
  so long as no reply tells them (rule 8).
- The report counts pictures that were closed with no critique.
- Wrong join codes aren't limited.
- A host who has flagged a picture may still decide another member's flag on it. If they uphold
  that, their own is upheld with it.

And these fill gaps in the brief:
- The hosts' report has no names or texts.
- A reviewer can't pass on a picture, since they could then fish for favorites. They can only wait.
- A picture that every other member has been dealt isn't dealt again until someone joins, even if
  they all ignored it. Rule 1 wins over rule 6.
- A reviewer who holds a picture may still critique it after it's closed, unless it's removed.
- A critique's letters and digits are Unicode's (categories L and Nd), so `½` and a vowel sign don't
  count. Nor do the few "letters" that are invisible, combine with another or are emoji.
- Shorter critiques that were saved before the 10-letter rule are listed and counted, and can be
  found useful.
- Finding a critique useful can't be undone, and has no deadline. A paid critique that arrives is
  paid for, useful or not, unless it's struck.
- A deal that was made before credit was added is free.
- While there's a join code, `not_invited` comes before any refusal of the name or the password.
  A code that isn't text, or a body that can't be read, counts as no code.
- A host who's added by the `ADMIN` settings needs no join code.
- A new member has no credit.
- A member may have 20 open pictures, and 10,000 in all. A caption has up to 500 characters, a
  critique 4,000, and a reference 2,000 bytes.
- A post's refusals come in this order: `already_posted`, `too_many_pictures`, `too_many_this_week`,
  `too_many_open`.
- Pictures that were saved before rule 9 count by when they were posted, and are all dealt, even if
  a member has more than 5 in the week. One that's dated in the future, because the clock was set
  back, counts until 7 days after its date.
- A reference with a scheme other than http or https is refused, and so is one that another picture
  has, even if that picture is closed but not removed.
- Spaces and non-ASCII letters in a reference are saved as percent escapes, which count toward its
  2,000 bytes. A host has to be in ASCII (`xn--…`).
- Pictures, critiques and accounts can't be deleted, or edited except to correct a reference.
- A member has had each reference that their card showed while they held it, whether or not they
  looked. One that the picture was given after their card had gone doesn't count.
- If two older pictures share a reference, each may still be corrected to any spelling of its own.
- An older flag on a picture didn't record its reference. It's taken to be about the one that the
  picture had when this version first started, so later corrections don't move it either.
- A flag's refusals come in this order: 400 for its `reason`, 404, `already_flagged`,
  `found_useful`. A host with a part in a flag gets 404 even once it's decided.
- A flag that every host has a part in stays open until another host is added.
- A card that's already past its deadline when its picture is removed counts as ignored, and not as
  withdrawn. A critique for it gets `too_late`.
- Closing a removed picture changes nothing.
- If a photographer's other picture already has a reference that a removal then bars them from, it
  keeps that and is still dealt. They can't respell it, or go back to it once it's corrected.
- A removal in older data bars only the removed picture's own reference, since its flags don't say
  which they were about.
- A paused member gets `paused` even if their hand is full. A strike that's dated in the future,
  because the clock was set back, counts until 30 days after its date.
- A member may have 16 requests open at once, and gets 429 for more.
