# Reviews

## 2027-01-09, at 382a557

**No bug found.**

### What I tried
All on the built relay, except the last.
- **Rules:** 60,000 random commands from five skippers, against a model written for this review. It checked replies, standings, news, prices and bundles through about 1,500 offers, 950 releases and 900 kills, with tokens removed and given back.
- **Input:** the edges of numbers, dates, areas, reasons and the line limit, odd Unicode, a line that arrives in two parts around news, and a NOTE cut off just before `private`, which isn't saved.
- **Two at once:** 300 races of the last ACCEPT against CANCEL or PRIVATE. Both got their bundles, or neither did.
- **Size:** 1,500 seekers who all miss each other, and a SEEK among 400 full logbooks. That took 28 s, and STATUS and LOGIN were answered at once meanwhile. A SIGTERM during it gave `ERR unsaved`, and saved nothing.
- **Data:** a second relay on the same folder (exit 3), a folder reached by a link, and a log that's missing or empty (exit 4) or cut short (gap 7).
- **A month passing,** on the simulated clock, with a trade, a chat, a SEEK and a reason in place.

### Gaps for the owner to decide
I saw each of these. README.md or NOTES.md allows them, but they could hurt a user. Worst first.

1. **Two skippers together can try one SEEK as often as they like, unseen.** Only a miss counts against a SEEK, and an even trade that isn't the best does not. Ann has `PLAN 80 120 41F2`, today's note from 50F0 at 137 m, and one SEEK. Bo has notes from 41F2 at 100 m that are 0, 3 and 4 days old. His friend Al has Ann's plan, and a note from 50F0 at 100 m that's 2 days old. For each depth from 112 up, Bo sends `PLAN 80 depth 50F0`, Al `TRADE bo`, and Bo `SEEK` and `CANCEL`. The first 25 offers were with Al, and Ann got no news. The 26th was with Ann, at 137: her exact depth, for one request. README.md's "about six offers", each needing a fresh request, suggests more protection than that. Should every try count against a SEEK?
2. **An offer can confirm a private haul.** Ann has a private note from 41F2 at 97 m. Bo's note of that area and day at 100 m got an offer with her SEEK, and at 97 m got `ENDED ann uneven`. Its catch stays secret. Should "private" hide the place too?
3. **A refused CANCEL leaves an acceptance standing.** Ann sends `ACCEPT 1` and then CANCEL with 81 `x`. She gets `ERR reason`, and Bo's `ACCEPT 1` releases her note. A reason in Latin-1 (`ERR unknown`), or a line of over 512 bytes, leaves it standing too. The ticket asks for the refusal. Should its advice say that the offer still stands?
4. **Three partners can stop a skipper from trading for a month.** Each gave Ann two bundles of 960 notes, as 24 pieces on each of 40 areas, for 40 of hers. An offer doesn't say how many notes it brings. She then got `ERR trades_full` for anyone, even after all three tokens were removed, and she can't drop received notes.
5. **A reason reaches skippers who haven't traded.** Bo answered Ann's SEEK with `TRADE ann` and `CANCEL buy my nets`, and she was shown that, while his SAY got `ERR no_chat`. Does rule 7 of NOTES.md mean to allow this? A reason also stays with a name whose token was removed, for whoever gets that name next.
6. **A message can get `OK` and be unreadable the next day.** Ann's SAY on the 30th day after their only trade got `OK`. On the 31st, Bo's CHAT got `ERR no_chat`, so he'd have missed it had he been away. It came back when they traded again.
7. **A log that's cut short loses released trades.** With the larger state file cut in half by hand, the relay served 128 of 209 trades, and only logged that it had removed 64 torn bytes. That's the store's recovery from a torn write, but a bad copy looks the same. README.md doesn't say how to back up.
8. **Lies are paid in full.** One haul lodged under four neighbouring areas was worth 728, in place of 224. The only remedy comes after the trade.
