# Even Trade of Fishing Notes

Skippers who are short of cod quota want to know where other boats have been hitting cod, but nobody likes to share first. This relay lets two of them swap recent catch notes in equal measure. Each lodges notes and says where they mean to fish. The relay values each note for the other skipper, and offers two sealed bundles of nearly equal worth. When both accept, it releases the bundles together and opens a chat.

Begin with [a first trade](#a-first-trade). After that there is a part [for skippers](#for-skippers), one [for the operator](#for-the-operator), and one on [what is proved](#what-is-proved-and-what-is-only-tested). NOTES.md has the finer rules, and AGENTS.md has a map of the code.

## A first trade
Paste these commands into bash, in this folder. They build the relay, give Ann and Bo a token each, and start it with an empty, temporary data folder. It prints [two warnings](#the-warnings-at-a-first-start), which don't matter here.

```bash
stet build
ANN=$(openssl rand -hex 16) BO=$(openssl rand -hex 16)
TOKENS="ann:$ANN,bo:$BO" DATA=$(mktemp -d) tmp/main --listen 127.0.0.1:7000 &
```

Once it says `listening on 127.0.0.1:7000`, paste the trade. `send` signs in with a token, sends some lines and hangs up. The comments show what comes back, where `$TODAY` stands for the date in UTC.

```bash
TODAY=$(date -u +%F)
send() (
  exec 3<>/dev/tcp/127.0.0.1/7000
  printf '%s\n' "LOGIN $1" "${@:2}" QUIT >&3
  cat <&3
)

send "$ANN" "PLAN 80 120 41F2" "NOTE 50F0 100 $TODAY 350" "TRADE bo"
# OK ann
# OK
# OK 1
# OK
# * ASKING bo
# OK

send "$BO" "PLAN 80 120 50F0" "NOTE 41F2 90 $TODAY 1200" "TRADE ann" "ACCEPT 1"
# OK bo
# * ASKED ann
# OK
# OK 1
# OK
# * OFFER 1 WITH ann GIVE 224 NOTES 1 GET 224 AREAS 1 ACCEPTED nobody
# OK
# * OFFER 1 WITH ann GIVE 224 NOTES 1 GET 224 AREAS 1 ACCEPTED you
# OK

send "$ANN" "ACCEPT 1" "SAY bo Thanks, I'll keep clear of there"
# OK ann
# * OFFER 1 WITH bo GIVE 224 NOTES 1 GET 224 AREAS 1 ACCEPTED them
# OK
# * NOTE 1 bo 41F2 90 $TODAY 1200
# * TRADED 1 WITH bo
# OK
# OK

send "$BO" "READ 1"
# OK bo
# * TRADED 1 WITH ann
# OK 1
# ann 50F0 100 $TODAY 350
# OK
```

Ann means to fish area 41F2 at 80 to 120 metres, and has caught 350 kilograms of cod in 50F0, where Bo is going. He has news of 41F2. They asked for each other, and neither saw the other's note until both had accepted. Stop the relay with `kill $!`.

## For skippers
Get a token from the operator, and connect with any line client, such as `nc`. The relay speaks lines of UTF-8 over TCP. A reply is `OK …` or `ERR word advice`, and a listing is `OK n` followed by n lines. Anything that gets `OK` is on disk. A line of over 512 bytes closes the connection.

| Command | What it does |
|-|-|
| `LOGIN token` | Signs in. Any other first line closes the connection |
| `NOTE area metres yyyy-mm-dd kilograms [private]` | Lodges a catch of cod, which may be 0, and returns the note's number |
| `NOTES` | Lists your own notes |
| `PRIVATE note`, `SHARE note`, `DROP note` | Withholds a note, offers it again, or deletes it |
| `PLAN shallowest deepest area…` | Says where you mean to fish, in up to 16 areas. `PLAN` alone shows it |
| `TRADE skipper` | Asks for an offer, which is made once they have asked for you too |
| `SEEK [EXCEPT skipper…]` | Asks for an offer with anyone, apart from those named |
| `ACCEPT offer` | Accepts an offer. It's safe to repeat |
| `CANCEL [reason]` | Withdraws your request, or declines your offer if it hasn't been released |
| `STATUS` | Lists where you stand, and then who is asking for you |
| `TRADES`, `READ trade` | Lists your released trades, or the notes that one brought you |
| `SAY skipper message`, `CHAT skipper` | Sends a message in an open chat, or lists a chat's messages |
| `HELP`, `QUIT` | Lists the commands, or hangs up |

An *area* is an ICES statistical rectangle, such as 41F2, so the relay only covers the north-east Atlantic.

A TRADE or a SEEK that is waiting is called a *request*. You can have one request or one offer at a time. A new request replaces the last, but an offer has to end before you can ask again.

News comes between replies, on lines that begin with `* `.

| News | Meaning |
|-|-|
| `ASKED skipper` | They want to trade with you |
| `ASKING skipper`, `SEEKING`, `IDLE` | Your request is waiting, or has been withdrawn |
| `OFFER n WITH skipper GIVE worth NOTES 1,2 GET worth AREAS count ACCEPTED nobody\|you\|them` | You would give some or all of those notes of yours, and get news of that many areas |
| `ENDED skipper why` | `uneven` if no even trade can be made, `declined` after a CANCEL, `changed` if either skipper changed a note or plan, `lapsed` at midnight UTC, or `left` if their token was removed |
| `ENDED skipper declined reason` | They declined your offer, and said why |
| `NOTE n skipper area metres date kilograms`, then `TRADED n WITH skipper` | The trade is released |
| `SAID skipper message` | They sent you a message |
| `BYE why` | The relay is closing the connection |

### What a note is worth
A note's *relevance* to its receiver is the product of three scores, none of which goes below 0.
- **Freshness** is 14, less its age in days.
- **Area** is 4, less one for each step from the nearest planned area, where a step may be diagonal.
- **Depth** is 4, less one for each 25 metres, or part of that, outside the planned depths.

Its *worth* is how far that exceeds the most relevant note that the receiver holds on the same area, whether that is shared, private or received. A held note counts in full if it's by the same author or of the same *haul* (area, depth and date). Otherwise it counts for half, so a second opinion still has a price. The catch plays no part.

A bundle has only its giver's own notes, and none of a haul that they have marked private. From each of its areas it has one day's notes, and all of those that are worth anything. It's worth the sum of its best note in each area. The relay offers the largest two bundles of which the smaller is worth at least nine tenths of the larger, and of those the closest pair. So it may give an earlier day's notes and keep the latest back.

### Finding a partner
If you don't know whom to ask, SEEK lets the relay choose. It *tries* you with everyone who is seeking or is asking for you, which means that it works out the offer that you two would get now. You get an ordinary offer with the one whose smaller bundle is worth most, and a tie goes to the name that's first in ASCII order. That uses up both requests, however the offer ends. Anyone else who had an even trade keeps their request.

A try that finds no even trade is a *miss*. A skipper who asked by name then stands at `ENDED skipper uneven`. A seeker gets no news of it, and it counts against their SEEK until that ends. The relay passes over a pair, which is no miss, if either one's present SEEK excepts the other or has missed them, or if either holds 1,000 or more notes from the other. A TRADE that's passed over waits as usual, and the seeker sees `ASKED`. Those whom you except aren't told.

If your SEEK brings no offer, it waits. Only someone else's SEEK, or a new TRADE for you, tries you after that, so SEEK again when you change your notes or plan. Every SEEK is a new request, even a repeated one.

### Declining an offer
CANCEL may give a reason, as in `CANCEL hauling now, ask at six`. Only the other skipper in the offer is told it, and it shows in their standing until that next changes. It's passed on only if you two have an open chat, and it has at most 80 bytes and no character that SAY would refuse. Any other reason is dropped whole and for good. The offer is still declined, and the reply is `OK untold`.

**Until your CANCEL is saved, an offer that you have accepted can still be released.** A partner's ACCEPT can overtake it, even one that was sent later, and a line of over 512 bytes declines nothing.

### What is kept, and for how long
Notes, trades and messages are deleted once they're over 30 days old. A chat closes when the pair's last trade is deleted, and their next trade opens it again. A closed chat takes no message or reason, but both skippers can still read the messages that it has.

The notes that you receive count against your room until their trade is deleted. Once you hold 1,000 from one partner, your TRADE for them gets `ERR partner_full`, and you can still ask anyone else. Once you hold 5,000 in all, every TRADE and SEEK gets `ERR trades_full`. No one partner can bring you to that, but several together could.

### What an offer gives away
**An offer can give away the area, date and depth of a note, even a private one, but nothing of its catch.** A skipper is told whether an even trade was found, and if so the two worths, the number of areas that they'd get, and who has accepted. Those numbers, and whether there's an offer at all, come from all the notes that the partner holds, private and received ones included.

So someone who arranges their plan and notes for it can work out an area where you have a note, its date and roughly its depth. If the note is shared, about six offers give its exact depth. If it's private or received, each offer can confirm one guess at the depth for each area and day. That goes for a note that you have traded away too, in its receiver's offers with others. Your plan is no secret either. An offer tells a skipper which of their own notes are relevant to it, so with enough notes they can outline it.

Every offer takes a fresh request from both skippers, so don't keep asking for someone who never accepts. **A SEEK is a request to everyone who isn't excepted,** so except them from it. Each skipper can miss it only once, but each new SEEK gives them another try. Only misses count, so someone whose own SEEK picks another partner can try yours again, and you aren't told.

### Lies
**The relay doesn't look for lies, and false areas or plans can cheat a partner.** Pieces of one note that are given false areas are each paid for, and a false plan makes the partner's notes cheap. Nothing stops a skipper from typing in a received note as their own. Every note names its author, and the remedy is for the operator to remove that skipper's token.

## For the operator
`stet build` writes the relay to tmp/main. Start it as in [the first trade](#a-first-trade), with `--listen` and these settings, and stop it with SIGTERM.

| Setting | What it holds |
|-|-|
| `TOKENS` | Each skipper's name and random token, as `name:token,name:token`. Keep it somewhere safe, since every start needs it |
| `DATA` | The folder for the relay's data, which is ./data if this isn't set |
| `DATA_THERE`, `BACKUP_SENT` | See the warnings below |

The relay exits with 2 for a bad setting, 3 if another relay has its data open, 4 if the data is damaged, and 1 for other failures.

You can read every note, so the skippers have to trust you. The protocol is plain text, so beyond a trusted network put the relay behind a TLS tunnel or a VPN. It trusts its clock too, and one that's set far ahead deletes notes, trades and messages as too old.

### The warnings at a first start
The warning about **DATA_THERE** says that the data folder had nothing in it, so the relay is starting empty. That's right the first time. From then on, set `DATA_THERE=1`, and the relay will exit with 2 if its data is missing, as after a mistyped DATA. Otherwise it would start empty again.

The warning about **BACKUP_SENT** says that the relay knows of no backup on another machine, and it comes at every start. That setting names the folder where Stet's own backup tool (`stet deploy backup`) leaves its receipts. If you back up by hand, the relay can't tell, so set `BACKUP_SENT=none` to silence the warning.

### Backing up and restoring
To back up, stop the relay, copy its whole data folder, as with `cp -a data backup`, and start it again. Keep the copy on another machine, and keep it private, since it has every note. It doesn't have TOKENS.

To restore, stop the relay, move its data folder aside, put a copy of the whole backup in its place, and start the relay with today's TOKENS. **Check that each copy is complete,** as with `diff -r`, because the relay may start on one that was cut short, without what was cut off.

A restore undoes everything since the backup, so tell the skippers. A note that they have since made private is shared again, and an offer that they have declined stands again if it's still the same day.

### Adding and removing skippers
Edit TOKENS and restart. Before it serves anyone, the relay ends every request by or for a name that has no token, and every unreleased offer with one, whoever has accepted it. If it can't save that, it exits with 1. Notes, plans, released trades and chats stay, and SAY still works. Just replacing a token ends nothing. Whoever is given a token for a name gets that name's notes, trades, chats and standing, but no request or offer is revived.

The relay exits with 2 and changes nothing if a token couldn't be sent with LOGIN, because it has a space or is over 506 bytes. The error names the skipper, and shows no token. **Other slips in TOKENS can look like a removal.** A misspelled or forgotten name, or a semicolon for a comma, ends that skipper's request or offer, and putting it right doesn't bring that back.

### What can hold the relay up
Changes are made one at a time, though queries are answered meanwhile. The largest offers take a tenth or two of a second to work out, or half a second if both skippers hold thousands of notes on the same few areas. A SEEK works out an offer for every pair that it tries, and has no limit. If a skipper keeps holding up the relay with those, remove their token. These times were measured on the built relay, in separate runs.

| Skippers tried | Notes each | One SEEK takes |
|-|-|-|
| 200 | 25 | 0.02 s |
| 200 | 120, a month's hauls | 0.14 s |
| 200 | 1,000, a full logbook | 18 to 28 s |
| 1,800 | 1,000 | 73 s |

Misses are saved, and 3,000 seekers who have all missed each other take about 600 MB of memory.

## What is proved and what is only tested
- **Nobody reads your notes until you have both accepted.** It's proved that only your own ACCEPT accepts for you, and that no query or news shows your notes before then, beyond [what an offer gives away](#what-an-offer-gives-away). That no command gives one away in its own reply, or by copying it elsewhere, is only tested.
- **You both get your bundles, or neither does.** It's proved that READ gives each of you the whole of the other's bundle from the release until the trade expires. That this survives crashes, power loss and a full disk is only tested.
- **A private note is never offered, and you never pay for a note that you hold.** Both are proved, at the offer and again at the release.
- **The trade is even.** It's proved that the smaller bundle is worth at least nine tenths of the larger. The scores behind those worths are only tested.
- **Splitting a note wins nothing.** That's proved of the way that an offer is worked out, for pieces that keep the note's area, depth, date and privacy.
- **You get an offer only with someone whom you asked for,** by name or by a SEEK that doesn't except them. That's proved.
- **An offer that you have declined is never released.** It's proved that your CANCEL deletes it, whatever the reason. That its number is never used again is only tested.
- **Strangers can't write to you.** It's proved that a message or a reason is saved only between two skippers with an open chat. That you're shown only your own chats is only tested.

Reading a line, and writing out a reply or the news, are only tested. The proofs take the store and the check of a token on trust, and say nothing of panics or timing. Where they say that a command succeeds, it can still fail to be saved, as on a full disk. They take notes and plans at their word, so none stops [a lie](#lies).

### What else is proved
`stet prove --list-claims` lists every claim exactly.

- **Who acts.** A connection acts only for the owner of the token that it signed in with. No command edits another skipper's notes or plan, or asks or speaks for them. A note stays private through every command but its author's SHARE or DROP.
- **Offers.** An offer is priced by all that each skipper holds, and its counts of areas are true. It can't outlast a change to either skipper's plan or notes, apart from old notes expiring. It can be accepted on the day that it was made, and on no other. If any shared notes would make an even trade, without keeping back a better note of the same area and day, the two are offered one whose smaller bundle is worth at least as much.
- **Seeking.** A SEEK that isn't refused gets the best offer among those whom it should try, if any has an even trade. A miss counts against each SEEK in the pair, and a SEEK keeps its exceptions and misses for as long as it stands. No query or news shows them, beyond where skippers stand. An offer uses up both requests.
- **Reasons.** A valid reason reaches the other skipper's standing just as it was given, if the two have an open chat, and shows in nobody else's queries or news. The reply is `OK untold` just when an offer is declined and its reason is dropped.
- **Messages.** Two skippers with an open chat can write to each other until the sender has 1,000 messages in it. Each message is saved for both, and is in their chat's history until it's over 30 days old.
- **The daily sweep.** It edits no note, removes none of the last 30 days, and accepts nothing for anyone. A note that was relevant on the day of a trade is relevant to nobody once that trade expires, so it can't be sold to its receiver again.
- **Removing a token.** The step at startup leaves no request or offer with a name that has no token, and from then on neither the sweep nor a command from a skipper with a token makes one. That step changes no note, plan, message or released trade, and ends nothing between skippers who still have tokens.

The relay also checks, on every change, that no note is offered or released after its author has dropped it or made it private. It saves nothing if that check fails.

### What else is only tested
- It's only tested that TRADE, SEEK, SAY, CHAT and the step at startup call their proved functions with the right names. What is said above about splitting, finding an offer, counting a miss, sending or reading a message and removing a token relies on that.
- A referee checks the prices, and accounts for every word that three skippers are sent while they act at random. A plain model checks every standing and line of news while four skippers ask, seek and decline. Such tests are the only check that a valid NOTE, PLAN, TRADE or SEEK gets `OK`, that a request or a reason stands until something ends it, that a new SEEK forgets the last one's exceptions and misses, that just the right news is pushed, and that no command leaks a reason.
- Simulated races, crashes, power loss and full disks test that a declined offer stays declined, and that nobody is served until the step at startup is on disk.
- Plain tests cover which token signs in whom, the refusal of a token that LOGIN couldn't take, that PLAN shows only your own plan, the removal of what has expired, and the quotas, including each partner's share of your room.
- test/run.py runs the largest trades through the built relay, and test/first_trade.py runs the example above. Two scripts take too long for `stet test --scripts`, and are run by hand. slow/full_logbooks.py times a SEEK among full logbooks. slow/dead_links.py checks that a dead link gives up its place within 200 seconds and that a live one stays, which relies on Linux's TCP timers.
