# Even Trade of Fishing Notes

A relay at which two skippers swap recent cod observations in equal measure. Each lodges notes and says where they mean to fish. The relay values each note for the other skipper, and offers two sealed bundles of nearly equal worth. When both accept, it releases the bundles together and opens a chat.

## Running it
Build it with `stet build`. Then give each skipper a random token, and start the relay:

    ANN=$(openssl rand -hex 16) BO=$(openssl rand -hex 16)
    echo "ann $ANN, bo $BO"
    TOKENS="ann:$ANN,bo:$BO" tmp/main --listen 127.0.0.1:7000

It keeps its data in ./data, or in the folder that DATA names. Whoever runs it can read every note. The protocol is plain text, so beyond a trusted network put it behind a TLS tunnel or a VPN.

To remove a skipper, take their token out of TOKENS and restart. Before it serves anyone, the relay ends every request by or for a name that has no token, and every unreleased offer with one, whoever has accepted it. If it can't save that, it exits with 1. A removed seeker stands at `IDLE`. Notes, plans, released trades and chats stay, and SAY still works. Giving the name a token again revives no request or offer, and just replacing a token ends nothing.

The relay exits with 2 and changes nothing if a token couldn't be sent with LOGIN, because it has a space or is over 506 bytes. The error names the skipper, and shows no token. **Other slips in TOKENS can look like a removal.** A misspelled or forgotten name, or a semicolon for a comma, ends that skipper's request or offer, and putting it right doesn't bring that back.

The relay trusts its clock and its data folder. A clock that's set far ahead deletes notes, trades and messages as too old, and a copy of the folder that's cut short loses what was cut off.

## A trade
Connect with any line client, such as `nc 127.0.0.1 7000`. Use your own tokens, and today's and yesterday's dates in UTC. This was on 2027-01-09:

    ann> LOGIN <her token>
    ann< OK ann
    ann> PLAN 80 120 41F2
    ann< OK
    ann> NOTE 50F0 100 2027-01-09 350
    ann< OK 1
    ann> NOTE 50F1 110 2027-01-09 0 private
    ann< OK 2
    ann> TRADE bo
    ann< OK
    ann< * ASKING bo
     bo> LOGIN <his token>
     bo< OK bo
     bo< * ASKED ann
     bo> PLAN 80 120 50F0
     bo< OK
     bo> NOTE 41F2 90 2027-01-08 1200
     bo< OK 1
     bo> TRADE ann
     bo< OK
     bo< * OFFER 1 WITH ann GIVE 208 NOTES 1 GET 224 AREAS 1 ACCEPTED nobody
    ann< * OFFER 1 WITH bo GIVE 224 NOTES 1 GET 208 AREAS 1 ACCEPTED nobody
    ann> ACCEPT 1
    ann< OK
    ann< * OFFER 1 WITH bo GIVE 224 NOTES 1 GET 208 AREAS 1 ACCEPTED you
     bo< * OFFER 1 WITH ann GIVE 208 NOTES 1 GET 224 AREAS 1 ACCEPTED them
     bo> ACCEPT 1
     bo< OK
     bo< * NOTE 1 ann 50F0 100 2027-01-09 350
     bo< * TRADED 1 WITH ann
    ann< * NOTE 1 bo 41F2 90 2027-01-08 1200
    ann< * TRADED 1 WITH bo
    ann> SAY bo Thanks, I'll keep clear of there
    ann< OK
     bo< * SAID ann Thanks, I'll keep clear of there

## Finding a partner
A skipper who doesn't know whom to ask can let the relay choose. Here Ann plans for 41F2 and has today's note from 50F0. Bo and Cy plan for 50F0 and each have a note from 41F2, but Bo's is yesterday's:

     bo> SEEK
     bo< OK
     bo< * SEEKING
     cy> SEEK EXCEPT di
     cy< OK
     cy< * SEEKING
    ann> SEEK
    ann< OK
    ann< * OFFER 1 WITH cy GIVE 224 NOTES 1 GET 224 AREAS 1 ACCEPTED nobody
     cy< * OFFER 1 WITH ann GIVE 224 NOTES 1 GET 224 AREAS 1 ACCEPTED nobody

It's an ordinary offer, and uses up both requests, however it ends. Bo hears nothing, and goes on seeking.

**A SEEK asks everyone who isn't excepted, so any of them may learn [what an offer gives away](#what-you-can-learn-before-a-trade-is-released).** Those whom you except aren't told.

To *try* two skippers is to work out the offer that they'd get by asking for each other now. If there's no even trade, it's a *miss*. A SEEK tries its sender with everyone who is seeking or is asking for them, and a new TRADE for a seeker tries those two. Nothing else tries a seeker, so SEEK again after you change your notes or plan. A pair is passed over, which is no miss, if:
- either one's present SEEK excepts the other, or has already missed them; or
- either holds 1,000 or more notes received from the other.

The sender gets an offer with the one whose smaller bundle is worth most, and a tie goes to the name that's first in ASCII order. Anyone else who had an even trade keeps their request. After a miss, a skipper who asked by name stands at `ENDED skipper uneven`. A seeker gets no news of it, and it counts against their SEEK until that ends. A TRADE that's passed over waits as usual, and the seeker sees `ASKED`.

Every SEEK is a new request, even a repeated one. It never lapses, and outlasts a restart or a change of notes or plan. CANCEL withdraws it, and TRADE replaces it. Its refusals, in order, are `usage`, `no_skipper`, `yourself`, `no_plan`, `busy` and `trades_full`.

**What it costs.** A SEEK prices every pair that it tries. It has no limit, and every other change waits until it's done, though queries are still answered. Among 200 full logbooks this can take half a minute. If a skipper keeps holding up the relay like that, remove their token. These were measured on the built relay, in separate runs:

| Skippers tried | Notes each | One SEEK takes |
|-|-|-|
| 200 | 25 | 0.02 s |
| 200 | 120, a month's hauls | 0.14 s |
| 200 | 1,000, a full logbook | 18 to 28 s |
| 1,800 | 1,000 | 73 s |

Thousands of received notes on the same few areas make each try slower still, up to the half second that such an offer takes. Misses are saved too, and 3,000 seekers who have all missed each other take about 600 MB of memory.

## The protocol
It's lines of UTF-8 over TCP. A reply is `OK …` or `ERR word advice`, and a listing is `OK n` followed by n lines. Anything that gets `OK` is on disk.

| Command | What it does |
|-|-|
| `LOGIN token` | Signs in. Any other first line closes the connection |
| `NOTE area metres yyyy-mm-dd kilograms [private]` | Lodges a catch of cod in an ICES rectangle, and returns the note's number |
| `NOTES` | Lists your own notes |
| `PRIVATE note`, `SHARE note`, `DROP note` | Withholds a note, offers it again, or deletes it |
| `PLAN shallowest deepest area…` | Says where you mean to fish, in up to 16 areas. `PLAN` alone shows it |
| `TRADE skipper` | Asks for an offer, which is made once they have asked for you too |
| `SEEK [EXCEPT skipper…]` | Asks for an offer with anyone, apart from those named |
| `ACCEPT offer` | Accepts an offer. It's safe to repeat |
| `CANCEL [reason]` | Withdraws your request, or declines your offer if it hasn't been released, and tells that partner why if you have an open chat |
| `STATUS` | Lists where you stand, and then who is asking for you |
| `TRADES`, `READ trade` | Lists your released trades, or the notes that one brought you |
| `SAY skipper message`, `CHAT skipper` | Sends a message in an open chat, or lists a chat's messages |
| `HELP`, `QUIT` | Lists the commands, or hangs up |

News comes between replies, on lines that begin with `* `:

| News | Meaning |
|-|-|
| `ASKED skipper` | They want to trade with you |
| `ASKING skipper`, `SEEKING`, `IDLE` | Your request is waiting, or has been withdrawn |
| `OFFER n WITH skipper GIVE worth NOTES 1,2 GET worth AREAS count ACCEPTED nobody\|you\|them` | You would give some or all of those notes of yours, and get news of that many areas |
| `ENDED skipper why` | `uneven` if no even trade can be made, `declined` after a CANCEL, `changed` if either skipper changed a note or plan, `lapsed` at midnight UTC, or `left` if their token was removed |
| `ENDED skipper declined reason` | They declined your offer, and said why |
| `NOTE n skipper area metres date kilograms`, then `TRADED n WITH skipper` | The trade is released |
| `SAID skipper message` | A chat message |
| `BYE why` | The relay is closing the connection |

## Saying why you decline
    ann> CANCEL hauling now, ask at six
    ann< OK
    ann< * ENDED bo declined
     bo< * ENDED ann declined hauling now, ask at six

The reason is the rest of the line, with its own spacing, less any spaces at its ends. Only the other skipper in the offer is told it: in the news, in STATUS and on signing in. It outlasts a restart, and goes when their standing next changes.

A reason is passed on only if the two have an open chat when the CANCEL is saved, and it has at most 80 bytes of UTF-8 and no character that SAY would refuse. Any other is dropped whole, and for good. The offer is still declined, and the reply is `OK untold`.

Whatever its reason, a CANCEL that only withdraws a request gets `OK` and tells nobody why, and one with nothing to cancel gets `ERR no_offer`. **A line of over 512 bytes closes the connection and declines nothing,** so an offer that you have accepted can still be released.

A CANCEL counts once it's saved, and not when it's sent. So a partner's ACCEPT can overtake it, even one that was sent later, as when changes are waiting for a long SEEK.

## How long a chat lasts
A chat is open until the pair's last trade is deleted, once it's over 30 days old. A closed chat takes no message or reason. But both skippers can read each message until that is over 30 days old, so CHAT gets `ERR no_chat` only if the chat is closed and has no message left.

## Room for received notes
Received notes count until their trade is deleted, once it's over 30 days old. A skipper who holds 1,000 or more from one partner gets `ERR partner_full` when they send TRADE for that partner, and can still ask anyone else. A SEEK passes that pair over. The partner isn't told, and their own request waits as usual. A trade that crosses the limit is released whole.

A skipper who holds 5,000 or more in all gets `ERR trades_full`, whoever they ask, and for SEEK. No one partner can bring them to that, but several together still could.

## What a note is worth
A note's *relevance* to its receiver is the product of three scores, none of which goes below 0:
- **Freshness:** 14, less its age in days.
- **Area:** 4, less one for each step from the nearest planned area, where a step may be diagonal.
- **Depth:** 4, less one for each 25 metres, or part of that, outside the planned depths.

Its *worth* is how far that exceeds the most relevant note that the receiver holds on the same area. A held note counts in full if it's by the same author or of the same *haul* (area, depth and date). Otherwise it counts for half, so a second opinion still has a price. The catch plays no part.

A bundle has one day's notes from each of its areas: all those of that day that are worth anything. It's worth the sum of its best note in each area. The relay offers the largest two bundles of which the smaller is worth at least nine tenths of the larger, and of those the closest pair. So it may give an earlier day's notes and keep the latest back.

## What you can learn before a trade is released
A skipper is told whether an even trade was found, and if so the two worths, the number of areas that they'd get, and who has accepted. They're also told which of their own notes the bundle is drawn from, which depends on the partner's plan but on none of the partner's notes.

Those numbers, and whether there's an offer at all, come from all the notes that the partner holds, private and received ones included. So someone who arranges their plan and notes for it can work out an area where the partner has a note, its date and roughly its depth. If the note is shared, about six offers give its exact depth. If it's private or received, each offer can confirm one guess at the depth for each area and day. That goes for a note that you have traded away too, in its receiver's offers with others. Catches make no difference to the numbers. Every offer takes a fresh request from both skippers, so don't keep asking for someone who never accepts. A SEEK is such a request to everyone, so except them from it. Each skipper can miss it only once, but each new SEEK gives them another try. Only misses count, so someone whose own SEEK picks another partner can try yours again.

## Lies
The relay doesn't look for lies, and false areas or plans can cheat a partner. Pieces of one note that are given false areas are each paid for, and a false plan makes the partner's notes cheap. Every note names its author, and the remedy is for the operator to remove that skipper's token.

## How sure it is
`stet prove --list-claims` lists the claims. The proofs take the store and the check of a token on trust, and say nothing of panics or timing. Where a rule says that a command succeeds, it can still fail to be saved, as on a full disk. Notes and plans are taken at their word, so no rule stops [a lie](#lies).

**Proved of every change that the relay saves,** starting from an empty one (src/promises.stet)
- A trade begins with nobody's acceptance. After that it only gains acceptances, on the day that it was made. Once released, it stays as it is until it expires.
- A new offer is priced by all that each skipper holds: their own notes, private or not, and those that they've received. Its worths are within nine tenths of each other, and its counts of areas are true.
- A bundle has only its giver's own notes. None is of a haul that the giver keeps private or that the receiver already holds, either when it's offered or when it's released.
- An offer can't outlast a change to either skipper's plan or notes, apart from old notes expiring.
- A message is saved only between two skippers with a released trade, and only in those two's chats. A reason is saved only between two such skippers too.
- A message stays as it is until it's over 30 days old.

**Proved of the commands**
- A connection's commands, queries and news are for the owner of the token that it signed in with. Only the function that runs those commands, the daily sweep and the step that deals with removed skippers can start a change.
- No command edits another skipper's notes or plan, or asks or speaks for them.
- Only a skipper's own ACCEPT with an offer's number accepts it for them, and on the offer's day it always does. A CANCEL that gets `OK` leaves them in no offer.
- A note is saved as private when its author says so, and no command undoes that but their own SHARE or DROP.
- READ gives each skipper of a released trade the whole of the other's bundle, and refuses everyone else.
- Two skippers can send each other messages until their last trade expires, unless the sender already has 1,000 in that chat. Each is saved for both, and a chat's history has every message that's still saved, whether the chat is open or closed.
- Queries (such as STATUS and READ) and news show nothing of another skipper's notes until they're released to you, beyond [what an offer gives away](#what-you-can-learn-before-a-trade-is-released) (src/privacy.stet). That can include a private or received note's area, date and depth.

**Proved of requests and seeking** (src/commands.stet, src/offers.stet, src/seeking.stet)
- An offer needs a request from each skipper: a TRADE for the other, or a SEEK that hasn't excepted or missed them. It uses up both requests, and only a skipper's own TRADE or SEEK makes another.
- A miss counts against each SEEK in the pair. A SEEK's exceptions and misses stay for as long as it does, whatever anyone sends, and through the sweep and the step at startup. The TRADE of someone who was excepted or has missed just waits, and their SEEK gets no offer with that seeker. But only misses count. If someone's SEEK finds an even trade with you and picks another partner, you aren't told, and they can try you again.
- A SEEK that isn't refused makes an offer if anyone whom it should try has an even trade. It picks the best of them, by the smaller bundle and then by name. It's the offer that the two would get by name. Anyone else's standing changes only if they were tried.
- No query or news shows whom a SEEK has excepted or missed, beyond where skippers stand.

**Proved of declining** (src/commands.stet, src/privacy.stet)
- A CANCEL from a skipper who is in an offer deletes that offer and releases nothing, whether its reason is valid, bad or absent. A later trade begins with nobody's acceptance.
- Both skippers then stand as declined, and if the two have an open chat, the other skipper's standing has any valid reason, just as it was given. Nothing else puts a reason in anyone's standing.
- The reply is `OK untold` just when an offer is declined and its reason is dropped. Any other CANCEL that succeeds gets `OK`.
- The reason shows in no query or news but that other skipper's, and a valid one's words make no difference to the CANCEL's own reply. If the CANCEL only withdraws a request, its reason shows to nobody.

**Proved of the daily sweep**
- It edits no note, removes none of the last 30 days, and accepts nothing for anyone.
- A note that was relevant on the day of a trade is relevant to nobody once that trade expires, so it can't be sold to its receiver again.

**Proved of removing a token** (src/departures.stet)
- The step at startup leaves no request and no open offer with a name that has no token.
- It changes no note, plan, message or released trade, and ends no request or offer between two skippers who both have tokens, and no SEEK of a skipper who has one.
- From then on, no command from a skipper who has a token makes a request or an offer with such a name, or releases a trade with one. Nor does the sweep.

**Proved of the offer that two skippers get**
- If any of their shared notes would make an even trade, without keeping back a better note of the same area and day, they're offered one, and its smaller bundle is worth at least as much.
- A skipper who splits their notes is offered the very same bundle, and their own has the same worth and number of areas. This covers pieces with any catches, but only those that keep the note's area, depth, date and privacy.
- A bundle that has a note has all of its author's others of that area and day, unless they're kept back as private or worth nothing.
- A note is worth what it adds to the held note that it overlaps most. That's nothing if the receiver holds its haul, and no more than its gain in relevance if they hold one from the same author on the same area.

**Checked as it runs,** with nothing saved if the check fails
- No note is offered or released after its author has dropped it or made it private.
- The two worths in an offer are within nine tenths of each other, and a released trade stays as it is. These are proved too.

**Only tested**
- The three scores, and that another boat's note counts for half. The claims about worth use these as the code has them, and only say that a fresh note from a planned area and depth is fully relevant.
- Parsing a line, including its `private`, writing out replies and news, and that a release or a message is pushed. A referee accounts for every word that three skippers are sent while they act at random, and checks the prices.
- That TRADE, SEEK, SAY, CHAT and the step at startup call their proved functions, with the right names. The rules about finding an offer, counting a miss, sending or reading a message and ending a removed skipper's offer rely on that.
- That an offer's number isn't used again, so a late ACCEPT can't accept a newer offer.
- That no command gives away a note or a reason in its own reply, or by copying it into a plan, a standing or a message.
- That a valid NOTE, PLAN, TRADE, SEEK or CANCEL gets `OK`.
- That a SEEK with no offer stands until its skipper ends it, that a new one forgets the last one's exceptions and misses, that those who weren't the best keep their requests, and that a miss is no news to a seeker. A plain model checks every standing and line of news while four skippers ask at random.
- That a line which begins with CANCEL reaches the proved command whatever bytes follow, that its reason is read and judged as described, and that a reason stays until the standing changes. The referee and the plain model both follow reasons.
- That a declined offer stays declined, with its reason, through races, crashes, power loss and a full disk.
- That both get their bundles or neither does, through races, crashes, power loss and a full disk.
- That nobody is served until the step at startup is on disk, through crashes and a full disk, and that it leaves skippers at `ENDED skipper left` or `IDLE`.
- That PLAN shows only your own plan, and that CHAT and the news show only messages from your own chats.
- That the relay doesn't start with a token that LOGIN couldn't take.
- Which token signs in whom, that what has expired is removed, and the quotas, including each skipper's connections and each partner's share of their room. test/run.py runs the largest trades through the built relay, where an offer takes a tenth or two of a second. It can take half a second if both skippers hold thousands of notes on the same few areas, and other changes wait for it. That script also times a SEEK among 200 seekers, and slow/full_logbooks.py does so with full logbooks.
- That a dead link gives up its place within 200 seconds, and that a live one stays. That relies on Linux's TCP timers, so the gate only checks their settings. slow/dead_links.py kills real links, with news sent at each delay.
