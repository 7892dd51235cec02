# Notes

## Open questions about the spec
- **What is "a sea area", and whose catch?** An area is an ICES statistical rectangle, such as 41F2, so the relay only covers the north-east Atlantic. A catch is kilograms of cod, and 0 is good news.
- **How near is "nearly equal"?** The smaller bundle is worth at least nine tenths of the larger.
- **Does a price count as reading a note?** An offer has to say something to be worth accepting, so it gives both bundles' worth and the number of areas that you'd get. A skipper who sets out to can use offers to read all of a partner's note but its catch, without accepting any. For a shared note, about six offers give the exact depth. For a private one, they get the area, date and rough depth, and one guess at the exact depth in each offer. Every offer takes a fresh request from both. That falls short of rule 1 as the spec words it. Hiding the numbers wouldn't close it, since whether there's an offer is enough. A limit on a pair's unaccepted offers, such as three a day, would slow it, but would also stop two honest skippers who keep adjusting. Leaving private notes out of the price would protect those, but their authors would pay for what they know already, against rule 4. For now it does none of these.
- **Is a plan a secret?** The spec protects only notes. An offer lists those of your own notes that are relevant to the other's plan, so with enough notes you can outline it.
- **When does a receiver "already hold" a note?** When they have any note of the same area, depth and date, even a private one or one with another catch. Otherwise splitting a catch would make it new again.
- **May a skipper sell on what they were given?** No. Only a skipper's own notes are offered. Nothing stops them from typing one in as their own.
- **What about lies?** The relay can't tell a false note or plan from a true one. Pieces of a note that are given false depths or dates count only as one of them, but that one may pass for another haul. Pieces with false areas count apart, against rule 5, and a plan with false depths makes the partner's notes cheap. So it relies on a closed fleet, whose tokens the operator hands out, and on naming who each note came from.
- **Should one partner be able to use up a skipper's 5,000 received notes?** An offer gives its areas and not its number of notes, so six padded trades can stop a skipper from trading with anyone for 30 days. They have to accept each one. The offer could show the number, but that would tell more about sealed notes, and a quota for each partner would let offers get slower as the fleet grows.
- **What should removing a token undo?** For now, nothing. That skipper's request still shows as ASKED, though it can't be answered, and an offer that they had accepted can be released until midnight. Whoever is given their name next gets their notes. The relay could end their requests and offers at startup.

## Rules that must always hold
1. Nobody reads a note of mine until we have both accepted the same trade.
2. If they get my bundle, I get theirs, even if my link drops or the relay loses power.
3. A note that I have marked private is never offered.
4. I never pay for a note that I already hold.
5. Nobody gets more from me by splitting a note into pieces.
6. What I get is worth nearly as much to me as what I give is worth to them.
7. Nobody can chat to me unless we have traded.

## Other rules
- A private note also keeps back its author's other notes of the same area, depth and date.
- An offer lists every note of yours that isn't kept back and is relevant to the other's plan. You're never told which of those they got, even after the trade, since a gap would show a haul that they hold.
- Dropping a note, or making it private, doesn't take it back from anyone who has received it.
- A note can't be dated after today in UTC, or more than 30 days ago. Its depth is 1 to 11,000 metres, and its catch 0 to 1,000,000 kilograms.
- Notes, trades and messages are deleted once they're over 30 days old. A chat closes when the pair's last trade is deleted.
- A skipper has one request or one offer at a time. A new request replaces the last, and an offer has to be accepted or canceled first.
- Requests and offers outlast a dropped link and a restart. A request never lapses.
- On signing in, a skipper is told where they stand and who is asking. What was released or said while they were away is in TRADES, READ and CHAT.
- News of where a skipper stands gives the latest standing, so a slow connection may skip one. It never skips a released note or a message.
- A skipper may have 1,000 notes, and 24 for one area and day. One who holds 5,000 received notes can't ask for a trade until some expire.
- A chat holds 1,000 messages from each skipper, which can't have control characters. A line of over 512 bytes closes the connection.
- Commands and areas may be in either case. Names are exact, and each is one word of printable ASCII.
- A skipper may have 16 connections, and each gets the news. One more is refused at LOGIN, and a dead link keeps its place for up to 200 seconds. Tokens are read at startup, so removing one takes a restart.
