# Reviews

## 2027-01-09, at 382a557

**No bug found.**

### What I tried
All on the built relay, except the last.
- **Rules:** 60,000 random commands from five skippers, against a model written for this review. It checked replies, standings, news, prices and bundles through about 1,500 offers, 950 releases and 900 kills, with tokens removed and given back.
- **Input:** the edges of numbers, dates, areas, reasons and the line limit, odd Unicode, a line that arrives in two parts around news, and a NOTE cut off just before `private`, which isn't saved.
- **Two at once:** 300 races of the last ACCEPT against CANCEL or PRIVATE. Both got their bundles, or neither did.
- **Size:** 1,500 seekers who all miss each other, and a SEEK among 400 full logbooks. That took 28 s, and STATUS and LOGIN were answered at once meanwhile. A SIGTERM during it gave `ERR unsaved`, and saved nothing.
- **Data:** a second relay on the same folder (exit 3), a folder reached by a link, and a log that's missing or empty (exit 4) or cut short (gap 7).
- **A month passing,** on the simulated clock, with a trade, a chat, a SEEK and a reason in place.

### Gaps for the owner to decide
I saw each of these. README.md or NOTES.md allows them, but they could hurt a user. Worst first.

1. **Two skippers together can try one SEEK as often as they like, unseen.** Only a miss counts against a SEEK, and an even trade that isn't the best does not. Ann has `PLAN 80 120 41F2`, today's note from 50F0 at 137 m, and one SEEK. Bo has notes from 41F2 at 100 m that are 0, 3 and 4 days old. His friend Al has Ann's plan, and a note from 50F0 at 100 m that's 2 days old. For each depth from 112 up, Bo sends `PLAN 80 depth 50F0`, Al `TRADE bo`, and Bo `SEEK` and `CANCEL`. The first 25 offers were with Al, and Ann got no news. The 26th was with Ann, at 137: her exact depth, for one request. README.md's "about six offers", each needing a fresh request, suggests more protection than that. Should every try count against a SEEK?
2. **An offer can confirm a private haul.** Ann has a private note from 41F2 at 97 m. Bo's note of that area and day at 100 m got an offer with her SEEK, and at 97 m got `ENDED ann uneven`. Its catch stays secret. Should "private" hide the place too?
3. **A refused CANCEL leaves an acceptance standing.** Ann sends `ACCEPT 1` and then CANCEL with 81 `x`. She gets `ERR reason`, and Bo's `ACCEPT 1` releases her note. A reason in Latin-1 (`ERR unknown`), or a line of over 512 bytes, leaves it standing too. The ticket asks for the refusal. Should its advice say that the offer still stands?
4. **Three partners can stop a skipper from trading for a month.** Each gave Ann two bundles of 960 notes, as 24 pieces on each of 40 areas, for 40 of hers. An offer doesn't say how many notes it brings. She then got `ERR trades_full` for anyone, even after all three tokens were removed, and she can't drop received notes.
5. **A reason reaches skippers who haven't traded.** Bo answered Ann's SEEK with `TRADE ann` and `CANCEL buy my nets`, and she was shown that, while his SAY got `ERR no_chat`. Does rule 7 of NOTES.md mean to allow this? A reason also stays with a name whose token was removed, for whoever gets that name next.
6. **A message can get `OK` and be unreadable the next day.** Ann's SAY on the 30th day after their only trade got `OK`. On the 31st, Bo's CHAT got `ERR no_chat`, so he'd have missed it had he been away. It came back when they traded again.
7. **A log that's cut short loses released trades.** With the larger state file cut in half by hand, the relay served 128 of 209 trades, and only logged that it had removed 64 torn bytes. That's the store's recovery from a torn write, but a bad copy looks the same. README.md doesn't say how to back up.
8. **Lies are paid in full.** One haul lodged under four neighbouring areas was worth 728, in place of 224. The only remedy comes after the trade.

## 2027-01-09, at bc2a385

**One small bug.** I found none in the trading rules.

### Bug: a dead link that's sent news keeps its place for over 15 minutes
- **Input.** Cy signs in 16 times, and all 16 links then go dead, with no FIN or reset. To do that on loopback, I gave each client socket a filter that drops every packet (`SO_ATTACH_FILTER`, with the one instruction `ret #0`). Bo, who has a plan, sends `TRADE cy`. Cy then tries LOGIN on a new connection every 5 seconds.
- **Right answer.** `OK cy` within 200 seconds, since NOTES.md says that "a dead link keeps its place for up to 200 seconds".
- **What it did.** It refused him for 940 seconds. With the TRADE sent 150 seconds after the links died, that was 1,090 seconds. With no TRADE it was 195, as promised. This was on Linux, with the default `tcp_retries2` of 15.

So a boat whose link drops about once a minute, while news is coming, could be locked out, and unable to CANCEL an offer that it has accepted.

### What else I tried
All on the built relay, and all as documented, apart from the gaps below.
- **Upgrades:** data from the builds at f6be343, d2f14d8, c8c46cd and 46632b8, after a kill and after a clean stop, with a trade, a chat, a request and a half-accepted offer. Every query gave the same answer, and the offer could be released. Going back to the older build after a reason was saved exits with 4, and loses nothing.
- **The clock,** shifted for the relay's process: midnight with open offers, restarts 1, 13, 14, 30 and 31 days later, three days back, and a year ahead (gap 10).
- **No room:** with memory full, CANCEL, PRIVATE and DROP still end an offer. Failing disk writes give `ERR unsaved`, and the relay recovers by itself. A data folder that's replaced while in use gives `ERR unsaved` too.
- **Waiting behind a SEEK of 64 seconds:** 80 skippers' CANCELs and PRIVATEs, some followed by a hang-up or a reset, and then their partners' ACCEPTs. Each went first, unless it was behind another command on its own connection (gap 9).
- **Slow and many callers:** a slow reader got all 1,000 notes, and 1,000 messages in order. One that stopped reading lost its place in 62 seconds. 400 strangers who held connections to a relay with 256 files kept nobody out. 2,900 skippers asking for one were each announced once.
- **Text:** messages that look like HTTP or news, joined emoji, 1,001 NOTEs piped in with CRLF and a half-close, and 13 odd values of TOKENS (gap 12).

### More gaps for the owner to decide
I saw each of these. They're numbered on from the last review's, worst first.

9. **A CANCEL can be overtaken by an ACCEPT that was sent seconds later.** During someone's SEEK among 200 full logbooks, Ann sent `ACCEPT 1`, and `CANCEL` half a second later. Bo sent `ACCEPT 1` five seconds after that. When the SEEK ended, her note was released, and her CANCEL got `ERR no_offer`, in five runs of five. README.md says that changes wait for a SEEK, but not that they can change order. Does rule 14 begin when a CANCEL is sent, or when it gets `OK`?
10. **One start with the clock far ahead deletes every note, trade and chat.** I ran the relay for two seconds with the clock a year ahead, and then with the right time. Today's notes, trade and chat were gone, and the log had no word of it. Should the sweep hold off after such a jump?
11. **An offer can confirm the haul of a third skipper, who never asked.** Cy traded his note from 41F2 at 137 m to Ann, made it private, and sent `SEEK EXCEPT bo`. Bo's note of that area and day got an offer with Ann's SEEK at 136 m and at 138 m, and `ENDED ann uneven` at 137 m. He learns neither whose haul it is nor its catch. Rule 1 allows this only of "offers that I ask for", though rule 4 seems to need it. Should rule 1 and README.md's warning cover notes that a partner has received?
12. **A space for a comma in TOKENS ends every offer.** With `ann:TOKEN bo:TOKEN`, the relay started with no warning, and neither could sign in. Once that was put right, their offer was gone, and Ann stood at `ENDED bo left`. Should it refuse to start with a token that LOGIN can't take?
