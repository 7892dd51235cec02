# Notes

## Open questions about the spec
None.

## Rules that must always hold
1. Nobody reads a note of mine until we have both accepted the same trade. An offer may give away the area, date and depth of any note that one of its skippers holds, even a private or received one, but never anything of its catch.
2. If they get my bundle, I get theirs, even if my link drops or the relay loses power. Removing a token never takes back either half.
3. A note that I have marked private is never offered.
4. I never pay for a note that I already hold.
5. Nobody gets more from me by splitting a note into pieces.
6. What I get is worth nearly as much to me as what I give is worth to them.
7. Nobody can send me a message or a reason unless we have an open chat, which takes a trade.
8. No one partner can use up all my room for received notes.
9. While a skipper has no token, no trade with them is released, and nobody is left waiting for them.
10. Once someone has missed a SEEK of mine, they can't try other notes or plans against it.
11. I get an offer only with someone whom I'm asking for, or whom my SEEK doesn't except, and one request brings one offer at most.
12. Nobody sees my reason but the skipper whose offer I declined.
13. My CANCEL declines my offer, with any reason that fits on the line or with none, and that offer is never released. A CANCEL counts once it's saved, so a partner's ACCEPT can overtake it.
14. A message that got `OK` can be read by both of us for 30 days.

Rules 4 to 6 take notes and plans at their word.

## Other rules
- A note can't be dated after today in UTC, or more than 30 days ago. Its depth is 1 to 11,000 metres, and its catch 0 to 1,000,000 kilograms. A skipper may have 1,000 notes, and 24 for one area and day.
- Dropping a note, or making it private, doesn't take it back from anyone who has received it.
- An offer lists every note of yours that isn't kept back as private and is relevant to the other's plan. You're never told which of those they got, even after the trade, since a gap would show a haul that they hold.
- Requests and offers outlast a dropped link and a restart. A request never lapses, and outlasts a change of notes or plan. There's no daily limit on offers.
- A SEEK keeps its exceptions and misses even if the other skipper's token is removed and given back. A TRADE replaces its sender's SEEK before anyone is tried, so they don't hold that TRADE back.
- A SEEK may except a name twice, and as many names as fit on its line. Its refusals, in order, are `usage`, `no_skipper`, `yourself`, `no_plan`, `busy` and `trades_full`.
- `partner_full` comes after TRADE's other refusals, and leaves any request as it was. The partner isn't told, and their own request waits as usual. A trade that crosses a limit on received notes is released whole, and a request by name or an offer that an older relay saved over the limit can still become one trade.
- Whatever its reason, a CANCEL that only withdraws a request gets `OK` and tells nobody why, and one with nothing to cancel gets `ERR no_offer`.
- A message or a reason is the rest of its line, with its own spacing, less any ASCII white space at its ends. It can't have control characters.
- A reason lasts as long as the standing that it's part of, even past a restart, 30 days, the closing of the chat or the removal of either token. So does one that an older relay saved from a stranger.
- CHAT gets `ERR no_chat` only if the chat isn't open and has no message left.
- A removed skipper who had a request or an offer stands at `IDLE`, and any other keeps their standing. One whom they were only asking keeps theirs too, and no longer sees `ASKED`.
- On signing in, a skipper is told where they stand and who is asking. What was released or said while they were away is in TRADES, READ and CHAT. After that, a slow connection may skip a standing that's out of date, but never a released note or a message.
- Commands and areas may be in either case. Names are exact, and each is one word of printable ASCII. A line that isn't UTF-8 gets `ERR unknown`, unless its first word is CANCEL.
- A skipper may have 16 connections, and each gets the news. One more is refused at LOGIN. A connection that only listens stays open, but one is taken for dead if it acknowledges nothing, or leaves its buffer full, for 80 seconds. So a dead link keeps its place for up to 200 seconds.
