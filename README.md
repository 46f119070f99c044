# Spare Kilos Going Home

A board for one pilgrimage group on its way back to Indonesia, in English and Indonesian. Pilgrims enter their bag and their flights, and post what doesn't fit as parcels. The app finds companions who have room on every flight as far as that airport, and a sender can split a parcel that's too heavy for any of them. A carrier ticks off a parcel's contents in person before accepting it, and the leader sees what's still unplaced, and why. With one button, a leader can also plan who should carry what, so that everything fits together.

    ADMIN_EMAIL=you@example.com ADMIN_PASSWORD=… stet run --watch    # needs Node 22.15 or later
    stet prove && stet test --scripts

Open http://127.0.0.1:8081, and sign in as that admin. On People, invite pilgrims and leaders, or let in those who have joined by themselves. With no mail settings, each mail is printed. The server starts without an admin too, but then nobody can be let in. Any admin can demote or disable another.

[NOTES.md](NOTES.md) has the rules. To read the code, start with src/bag.stet (the limits), src/rules.stet (what every change has to keep) and src/access.stet (who may do what). The leaders' plan is in src/saved_plan.stet and src/planning.stet, and splitting is in share/division.stet and src/splitting.stet. The page starts in site/src/app.stet.

## What's proved
A parcel's *goods* are its weight, contents and destination. A *match* is a companion who is offering their spare kilos, hasn't left, collects their bag at the parcel's airport, and has room as far as there. Someone has *left* once the departure that they've entered has passed. If they then move it later, they count as not having left.

**Of a bag** (src/bag.stet):
- A bag passes the app's check just when it and its parcels are within the limit on every flight that those parcels ride, and it's collected at each parcel's airport.
- The room that's worked out for it is exact: a parcel within it is safe to add, and a heavier one isn't. Taking a parcel out never breaks a limit.
- It shows that room for just the airports outside Saudi Arabia where it's collected.

**Of every change that the server saves, including by code that's added later** (src/rules.stet):
- An accepted parcel counts in its carrier's bag alone, at its current weight and destination. Any other parcel counts in no bag.
- A change to a parcel's goods leaves it with no carrier, no offer and no "no", and keeps its requests.
- Unless a parcel's goods change or it's withdrawn, only a companion changes their own offer or "no" for it, so asking and canceling don't. Their "no" only ends when they offer or accept.
- A parcel's version number rises whenever its goods or status change, and never falls. That's how the server knows that a screen is out of date.
- Someone only becomes a carrier by their own choice, for another person's unplaced parcel, after its sender has asked them.
- Once a carrier has left, they accept nothing, and the goods that they carry don't change. Only they or a leader can then take a parcel out of their bag.
- An acceptance is only canceled by its carrier, by a leader, or by its sender before the carrier has left. A parcel that has a carrier isn't withdrawn.
- Only its carrier hands a parcel over, once they've left and the landing day that they've entered for its destination has begun in UTC+9.
- A carrier and a sender each get an alert when someone else cancels their acceptance, and nobody else gets one about it. Only they can remove it, except that the sender's also goes when the parcel is accepted again.
- That alert is saved with the title, the goods that were accepted and the sender's name. It's only rewritten when another acceptance of the same parcel is canceled.
- No flight of a new or changed trip lands more than 30 days after its departure's date.
- A sender gets an alert about new dates just when their parcel's carrier changes the departure, or the number or landing date of the flight that brings it. The alert ends with the acceptance, and until then only the sender can remove it.
- Only its pilgrim changes a trip. Only its sender posts or withdraws a parcel, or changes its title, its goods or who meets it. Once it's handed over, it never changes and is never removed.
- Who meets a parcel is saved with it, belongs to its sender, and is deleted when it's withdrawn.
- Each item on a list of contents needs a tick of its own.

**Of what people do and see:**
- Accepting a parcel that's waiting on the board succeeds just when the person is a match, has been asked, has ticked every item of its current version, and says that they did so in person. They're then its carrier. Inspections aren't saved, so code that's added later could give a parcel a carrier without one.
- Asking a match, canceling, handing over and withdrawing succeed whenever they're allowed, from a screen that's up to date.
- Saying no saves that answer and ends the request, and offering saves an offer and leaves the request. Canceling a request ends it.
- A trip that lands too late can't be saved, even unchanged. That one of exactly 30 days is accepted is only tested.
- A parcel is posted with the goods that were sent. After an edit, the saved goods or trip are those in the server's reply, but it's only tested that they're what was sent. An edit that leaves the goods alone keeps the acceptance and every request, offer and "no".
- A parcel's list of matches has every companion who can take it, once. Anyone else there has been asked, and is marked as unable to.
- The leader's overview has each unplaced parcel once, with its title, its goods, its planned carrier, the right reason and the number of companions who could take it. Every other parcel on the board is listed once as placed. NOTES.md says how a disabled person's parcels count.
- A carrier's list has each parcel that they're carrying, with its goods.
- A pilgrim's list of alerts has all that are saved for them, and one about a cancellation has the goods and the sender that were saved with it. Those about new dates are just for their own parcels, and give the title, departure, flight and landing date as they now are.
- Dismissing an alert about new dates removes no other alert about new dates, even a newer one for the same parcel. For an alert about a cancellation, that's only tested.
- Only a parcel's sender and its current carrier can find out who meets it. For anyone else, it makes no difference to any reply or refusal from the four calls that can read it (src/privacy.stet). That those two are shown the person who was entered is only tested.

**Of a split.** It changes the original's goods, so all that's proved of every change applies.
- It loses nothing and adds nothing. The two saved parcels' weights, and their quantities of each item, add up to the original's. Both go where it was going.
- Only its sender splits a parcel.
- The new parcel has the title, weight and quantities that were sent, the same sender, and the same person to meet it. Nobody is asked to carry it. The original keeps its title, and no other parcel changes. That both lists keep their order is only tested.
- A sender's split succeeds just when all of these hold. This assumes goods that could be posted today.
  - The parcel is on the board, and hasn't set off or been handed over.
  - Its goods are still those that the form sent. That the form sends the goods that it opened with is only tested.
  - It moves no more than there is, and each part has an item and 0.1 kg.
  - It leaves the sender with at most 20 unplaced parcels, counting both parts.

**Of the plan.** The first four hold of every change that the server saves.
- All that's planned for a companion fits their bag together with what they've accepted, on every flight that it rides. Each such parcel is waiting, and until they leave they're a match for it who hasn't said no.
- Only a leader puts a parcel in the plan, and never for someone who has left. Doing so changes no request, acceptance, parcel or trip.
- A parcel leaves the plan when its goods change. A carrier who has left and then moves their departure later has nothing planned.
- Only a leader or its planned carrier takes a parcel out of the plan, unless its goods change or it's accepted or withdrawn.
- Once asked, a planned carrier who inspects the parcel can accept it, and that leaves the rest of the plan as it was. So they can accept theirs in any order.
- Planning keeps every planned carrier, and only leaves a waiting parcel without one if nobody could be one. Which carrier it picks is only tested.
- A leader's choice, from a screen that's up to date, succeeds just when the parcel is waiting and the companion is a match who hasn't said no and has room left. Planning, choosing, taking out and clearing change nothing but the plan.
- A companion's list of planned parcels has just those that are planned for them. Each planned carrier that a sender is shown is the right one, for a parcel of their own.

**Where the proofs stop.** They begin with what the server receives, and end at its reply. So they don't cover how the page reads a weight that's typed, or what it shows. [REVIEWS.md](REVIEWS.md) lists the bugs that were found there, of which five are still open: searching the overview for a reason, a long title on a phone, long routes and names on a phone, a phone number that a reload drops, and a refusal in English. They take it on trust that Stet's store and sign-in work, and say nothing of timing, or of a call that panics. They also rely on four things that are only tested: the ranks of the roles, working out a departure from Saudi time, looking up a person's name, and keeping the list of disabled people in step with their accounts.

## What's checked at run time
- A bag's limits, whenever one is made or loaded.
- The stored rows, when a server starts on data that another release may have saved. It doesn't start if a bag and a parcel disagree, if the plan doesn't fit or has a carrier who couldn't be one, or if who meets a parcel is missing or isn't its sender's. That the stored rows are good is checked, and not proved. What's proved is that bags, parcels and the plan agree in any rows that pass, and that the test of that refuses no good ones. An operator can skip this check with `skip-invariants`, and then nothing vouches for those rows.
- On every change: only a leader sets someone else's name or takes them off the board, only its owner changes a profile, and a parcel has one planned carrier at most. The rules that are proved of every mutation are checked there as well.

## What's only tested
That a fair post, edit, trip or offer succeeds; that a post or an edit saves the title that was sent; what else becomes of requests and offers; the order of the matches, and the room and the plan's marks that are shown beside each; the order in which parcels are planned, and which are kept when a bag has too little room; that nothing else takes a parcel out of the plan; the reason and the kilos in a refused choice; the reason for a refused split, and that one that's sent twice happens once; that a sender's list of planned carriers misses none; the reason on an alert, and the name of whoever canceled; the reason for a refused trip; that requests and answers from an earlier release keep their meaning; the day that a carrier is told to wait for; that suggested routes look different; the board; the leader's totals and table of bags; and that no other route shows a person what they shouldn't see. So are races, lost replies, crashes, and everything on the page, including that the checklist sends just what was ticked, that each link has an address, and how airports and phone numbers are read.

src/model.tests compares the server with a plain model of NOTES.md, over long random walks by four people. src/state.tests breaks each rule on saved data on purpose, to show that it isn't too loose. test/large_group.py has the built server plan 300 parcels among 450 pilgrims, in under two seconds, and split the largest parcel. src/phone.tests measures the plan's totals and a match's date at phones' widths, in both languages. src/weights.tests types drawn keys into every field that takes a number, in several languages, and compares what's saved. src/direction.tests puts Arabic in every name, title, room, item and flight, and checks each screen with a small model of how a browser orders text. It doesn't cover the notices in which Stet itself quotes what was typed.

The app takes people's word for weights, limits, dates and inspections. No native speaker has read the Indonesian, and the mail is only in English.

## Limits
- One server is one group, and everyone who has been let in shares one board.
- A flight's allowance is one figure. Limits for each piece, cabin bags and sizes aren't tracked.
- Airports come from a fixed list.
- Inspections aren't kept. Only the acceptance is saved.
- Alerts aren't mailed.

## Stet's parts
It uses the look, data_table, combobox, dialog, menus, tabs, toasts, avatar and icons. The board's parcels are luggage tags, and People is the starter's list, so neither is a data_table. The board's filter is a plain select, since it has only the few airports that are in use. A leader chooses a planned carrier with a button beside each match, and not with a combobox, since that list already shows their room and their answer.

## Putting it online
Stet's pages are experimental, and `stet doc KNOWN.pages` lists their known bugs.

For a hosting service, run `stet release --verify --target x86_64-linux-gnu` and then `stet deploy docker`, which adds a Dockerfile and out/backup. Ship everything in out/, and give it these settings. `stet doc DEPLOY BACKUPS` has the rest.
- HOST=0.0.0.0 serves other machines, and PORT is 8080 by default. HOSTS lists the names that people call it by, separated by commas, such as notes.example.com or a router's nas.lan or nas.fritz.box. The server refuses any other, apart from an address or a local name such as localhost.
- STET_BEHIND_PROXY=https says that a proxy in front of it handles TLS. With no proxy, as on a local network, set it to `none`. Passwords and cookies then travel unencrypted.
- DATA is the folder that it saves in, which has to be on a disk that lasts. After the first start, set DATA_THERE=1, so that it won't start empty if that disk is missing. Back it up with `out/backup --from FOLDER --to NEW_FOLDER`, and never with cp. Do that before an upgrade, since an earlier release can't open the requests, answers and alerts that this one saves.
- ADMIN_EMAIL and ADMIN_PASSWORD add an admin. Use an address that's yours, since its mail can reset the password. If no admin can sign in, a new address adds another.
- SMTP is the mail relay's HOST:PORT, and SMTP_LOGIN is user:password@HOST if it needs a login. MAIL_FROM is the sender's address, and SITE_URL is where a mail's links lead.
