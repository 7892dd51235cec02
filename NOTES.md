# Notes

## Open questions about the spec
None.

## Rules that must always hold
1. Nobody reads a note of mine until we have both accepted the same trade. An offer may give away the area, date and depth of any note that one of its skippers holds, even a private or received one, but never anything of its catch.
2. If they get my bundle, I get theirs, even if my link drops or the relay loses power.
3. A note that I have marked private is never offered.
4. I never pay for a note that I already hold.
5. Nobody gets more from me by splitting a note into pieces.
6. What I get is worth nearly as much to me as what I give is worth to them.
7. Nobody can send me a message or a reason unless we have an open chat, which takes a trade.
8. No one partner can use up all my room for received notes.
9. While a skipper has no token, no trade with them is released, and nobody is left waiting for them.
10. Removing a token never takes back either half of a released trade.
11. Once someone has missed a SEEK of mine, they can't try other notes or plans against it.
12. I get an offer only with someone whom I'm asking for, or whom my SEEK doesn't except, and one request brings one offer at most.
13. Nobody sees my reason but the skipper whose offer I declined.
14. An offer that I have declined is never released, with a reason or without. A CANCEL counts once it's saved, so a partner's ACCEPT can overtake it.
15. No reason that fits on the line stops my CANCEL from declining my offer.
16. A message that got `OK` can be read by both of us for 30 days.

## Other rules
- An area is an ICES statistical rectangle, such as 41F2, so the relay only covers the north-east Atlantic. A catch is kilograms of cod, and 0 is good news.
- Two bundles are nearly equal if the smaller is worth at least nine tenths of the larger.
- A skipper already holds a note if they have any of the same area, depth and date, even a private one or one with another catch.
- Only a skipper's own notes are offered, so nobody sells on what they were given. Nothing stops them from typing one in as their own.
- There's no daily limit on offers, since each needs the skipper's own request.
- A plan is no secret from a partner whom you ask, and a SEEK asks everyone who isn't excepted. With enough notes, they can outline it from the ones that their offers list.
- The relay doesn't look for lies, so rules 4 to 6 take notes and plans at their word. The remedy for a cheat is to remove their token.
- A private note also keeps back its author's other notes of the same area, depth and date.
- An offer lists every note of yours that isn't kept back and is relevant to the other's plan. You're never told which of those they got, even after the trade, since a gap would show a haul that they hold.
- Dropping a note, or making it private, doesn't take it back from anyone who has received it.
- A note can't be dated after today in UTC, or more than 30 days ago. Its depth is 1 to 11,000 metres, and its catch 0 to 1,000,000 kilograms.
- Notes, trades and messages are deleted once they're over 30 days old. A chat closes when the pair's last trade is deleted, and their next trade opens it again.
- A skipper has one request or one offer at a time, and a SEEK is a request. A new request replaces the last, and an offer has to be accepted or canceled first.
- A TRADE replaces its sender's SEEK before anyone is tried, so that SEEK's exceptions and misses don't hold it back.
- A SEEK keeps its exceptions and misses for as long as it stands, even if its own skipper changes their notes or plan, or the other's token is removed and given back.
- Only misses count against a SEEK. Someone who has an even trade with it, and gets an offer with another skipper, can try it again.
- A SEEK may except a name twice, and as many names as fit on its line.
- A SEEK has no limit on its work, and other changes may wait for it. If a skipper keeps holding up the relay with full logbooks, the remedy is to remove their token.
- A reason loses the same white space at its ends as a message does, which is ASCII's, tabs included. Other spaces are kept, even if it has nothing else. A line that isn't UTF-8 gets `ERR unknown`, unless its first word is CANCEL.
- A reason is part of the other skipper's standing. So it lasts until that changes, even past 30 days, the closing of their chat or the removal of either token. So does one that an older relay saved from a stranger.
- Requests and offers outlast a dropped link, and a restart at which both skippers still have a token. A SEEK needs only its own skipper's. A request never lapses.
- A removed skipper who had a request or an offer stands at `IDLE`, and any other keeps their standing. One whom they were only asking keeps theirs too, and no longer sees `ASKED`.
- A name is a skipper, so whoever is given a token for it next gets its notes, trades and chats, and its standing with any reason in it.
- On signing in, a skipper is told where they stand and who is asking. What was released or said while they were away is in TRADES, READ and CHAT.
- News of where a skipper stands gives the latest standing, so a slow connection may skip one. It never skips a released note or a message.
- A skipper may have 1,000 notes, and 24 for one area and day.
- `partner_full` comes after TRADE's other refusals, and leaves any request as it was. Only notes in released trades that haven't been deleted count toward it.
- The limit for each partner doesn't reach back to older data. A skipper who already held 5,000 notes from one partner gets `trades_full` until those expire, and a request or an offer that was already standing can still become one more trade by name.
- A chat holds 1,000 messages from each skipper, which can't have control characters. A line of over 512 bytes closes the connection.
- Commands and areas may be in either case. Names are exact, and each is one word of printable ASCII.
- A skipper may have 16 connections, and each gets the news. One more is refused at LOGIN, and a dead link keeps its place for up to 200 seconds, whatever it's sent.
- A connection that only listens stays open. One that acknowledges nothing for 80 seconds is taken for dead, and so is one that stops reading and leaves its buffer full for that long.
