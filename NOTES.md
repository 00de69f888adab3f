# Notes

## Open questions about the spec
- **How do priority and freed space weigh against each other?** Here priority decides first, and
  freed space decides among equals. So several low-priority reviews may go to save one of a higher
  priority.
- **What is in a shot?** The spec doesn't say. Here it's a name, a status, an artist, a length in
  frames and a note. A status is free text, since each studio has its own stages.
- **May a protected snapshot be dropped by hand?** Here it may not, until it's unprotected.

## Rules that must always hold
1. A review that is still listed shows the shot list exactly as it stood, even after a kill.
2. A protected review is never given up. The edit is refused instead, and only if the protected
   reviews alone leave no room for it.
3. An edit happens whole or not at all. One that's refused costs no review, and one that was
   acknowledged is never lost.
4. Dropping a review frees precisely the copies that no other review needs, and that's the cost
   that was shown for it.
5. No review is given up for nothing, or to keep an unprotected one of a lower priority.
6. The side area never grows past its limit.
7. A damaged file is reported, and never shown as if it were the shot list.
