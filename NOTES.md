# Notes

## Open questions about the spec
- **What is "a sea area", and whose catch?** An area is an ICES statistical rectangle, such as 41F2, so the relay only covers the north-east Atlantic. A catch is kilograms of cod, and 0 is good news.
- **How near is "nearly equal"?** The smaller bundle is worth at least nine tenths of the larger.
- **Does an offer count as reading a note?** It has to say something to be worth accepting. It gives both bundles' worth, the number of areas that you'd get, and which of your own notes you'd give. With a narrow plan, that hints at where the other boat has fished or means to, though never at a catch. So every offer takes a fresh request from both skippers.
- **May a skipper sell on what they were given?** No. Only a skipper's own notes are offered. Nothing stops them from typing one in as their own.
- **What about lies?** The relay can't tell a false note or plan from a true one. It relies on a closed fleet, whose tokens the operator hands out, and on naming who each note came from.

## Rules that must always hold
1. Nobody reads a note of mine until we have both accepted the same trade.
2. If they get my bundle, I get theirs, even if my link drops or the relay loses power.
3. A note that I have marked private is never offered.
4. I never pay for a note that I already hold.
5. Nobody gets more from me by splitting a note into pieces.
6. What I get is worth nearly as much to me as what I give is worth to them.
7. Nobody can chat to me unless we have traded.
