// Why a line was refused. The client gets "ERR", the case's name and its advice.
pub table Refusal | advice: Str {
  login           | "begin with LOGIN and your token"
  connections     | "you have too many connections open, so close one"
  unknown         | "there is no such command, and HELP lists them"
  usage           | "those are the wrong arguments, and HELP lists the right ones"
  area            | "an area is an ICES rectangle, such as 41F2"
  depth           | "a depth is 1 to 11000 metres"
  date            | "a date is written as 2027-03-01"
  cod             | "a catch is 0 to 1000000 kilograms"
  future          | "that date is after today in UTC"
  too_old         | "the relay keeps notes for only 30 days"
  plan            | "a plan has the shallower depth first, and at most 16 areas"
  no_plan         | "say where you mean to fish first, with PLAN"
  no_note         | "you have no note with that number"
  notes_full      | "you have too many notes, so DROP some"
  day_full        | "you have too many notes for that area and day"
  no_skipper      | "nobody in the fleet has that name"
  yourself        | "it takes two to trade"
  busy            | "ACCEPT or CANCEL your open offer first"
  no_offer        | "you have no such offer or request"
  lapsed          | "that offer lapsed at midnight UTC"
  no_trade        | "no trade with that number has been released to you"
  trades_full     | "you have received too many notes to trade again yet"
  partner_full    | "you hold too many notes from that skipper, so ask others until some expire"
  no_chat         | "a chat opens when a trade with that skipper is released"
  message         | "a message can't have control characters"
  chat_full       | "you have sent that skipper too many messages to send more yet"
  unsaved         | "the relay could not save that, so try again later"
  unsure          | "that may or may not have been saved, so check before you repeat it"
}
