# Notes

## Open questions
SPEC.md is a brief, so these were decided here. The owner may want another answer.

- **What does credit buy?** The brief only orders pictures with equal credit. If more credit always
  won, the well-off could take every turn. So posting and a first hearing are free, a picture holds
  at most 3 credits, and credit is only a head start for further critiques (rule 3). While pictures
  are posted faster than they're reviewed, credit therefore buys nothing, and goes back unspent.
  Letting it hurry a first hearing would let regulars shut a newcomer out.
- **When has a critique "never arrived"?** When its reviewer has let 48 hours pass, or when the
  credit has waited 7 days for a reviewer. Either way the credit goes back to the member's balance,
  and not onto the picture.
- **How firmly are pairs avoided?** Two members who have each reviewed the other 3 times in 14 days
  aren't eligible for each other's pictures, even if that leaves a hand empty. A circle of two or
  three people will notice.
- **Who may join?** Anyone, and inviting members would be the alternative. As it is, one person with
  spare accounts can earn credit from themselves, which only rule 3 limits. They can also draw a
  picture and sit on it, which counts as its hearing for 48 hours. And they can fill the server's
  memory, after which it refuses everyone's new pictures and critiques.
- **How fast may a member post?** As fast as they like, if they close pictures to stay within 20.
  Each new one gets a first hearing, so one member can keep everyone else from a second critique.
  The alternative is a limit for each day. The report also counts a picture that's closed at once as
  one that got no critiques.
- **Is any text a critique?** Yes, if it isn't just spaces. So "." or an invisible character spends
  the photographer's credit. The alternative is a least length, or a way to dispute one.
- **What is "the same picture"?** The same reference, whoever posts it. The case of a URL's scheme
  and host, a default port, `.` and `..` segments and percent escapes make no difference. Another
  query or fragment does, so adding `?2` gets a photograph dealt again. The service never fetches a
  picture, so it can't tell that two references show one photograph, or that the member who posts
  one really took it. So whoever posts a reference first keeps it, even a bare `IMG_0001.jpg`.
- **How unnamed are members?** No reply names them (rule 8), but a member can still guess. A
  reference or a caption may say whose picture it is. And the dealing favors strangers and rests
  pairs, so a member who watches which pictures they're dealt may work out who has reviewed them,
  most of all in a small circle. That follows from avoiding pairs, which the brief asks for.

## Rules that must always hold
1. I'm never dealt my own picture, or the same picture twice.
2. Among the pictures that a reviewer could be dealt, mine goes before any with equal credit and
   more critiques, counting both the finished and the pending ones.
3. Nobody can buy my hearing away. If my picture has no critique, finished or pending, it goes
   before every picture that has one, and credit gets no picture ahead of it. It never waits behind
   one with over 3 more than it has.
4. If I spend credit on a critique that never arrives, I get all of it back.
5. I earn one credit for each critique that its recipient finds useful, and in no other way. Nobody
   else can spend it, and I can't spend it twice.
6. If a reviewer ignores my picture, it's dealt again.
7. A critique is read only by its writer and its recipient, and is never lost or rewritten.
8. I'm not told whose picture I hold, or who reviews mine, even by a refusal.

## Other rules that a member would notice
- The hosts' report has no names or texts.
- A reviewer can't pass on a picture, since they could then fish for favorites. They can only wait.
- A picture that every other member has been dealt isn't dealt again until someone joins, even if
  they all ignored it. Rule 1 wins over rule 6.
- A reviewer who holds a picture may still critique it after it's closed.
- Finding a critique useful can't be undone, and has no deadline. A paid critique that arrives is
  paid for, useful or not.
- A deal that was made before credit was added is free.
- A new member has no credit.
- A member may have 20 open pictures, and 10,000 in all. A caption has up to 500 characters, a
  critique 4,000, and a reference 2,000 bytes.
- A reference with a scheme other than http or https is refused, and so is one that's been posted
  before, even if that picture is closed.
- Spaces and non-ASCII letters in a reference are saved as percent escapes, which count toward its
  2,000 bytes. A host has to be in ASCII (`xn--…`).
- Pictures, critiques and accounts can't be edited or deleted.
- A member may have 16 requests open at once, and gets 429 for more.
