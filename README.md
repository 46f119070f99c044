# Spare Kilos Going Home

This is a web app, in English and Indonesian, for one pilgrimage group on its way back to Indonesia. Some pilgrims have light bags, and some have gifts for the whole village. The app lets the first carry parcels for the second, without going over the baggage limit on any flight.

Pilgrims enter their bag and their flights, and post what doesn't fit as parcels. The app finds companions who have room on every flight as far as that airport, and a sender can split a parcel that's too heavy for any of them. A carrier ticks off a parcel's contents in person before accepting it. The leader sees what's still unplaced and why, and can plan who should carry what, so that everything fits together.

## Try it
You need Stet, and Node 22.15 or later. Start the app from this folder, and wait until it prints `Open http://127.0.0.1:8081`.

    ADMIN_EMAIL=admin@example.com ADMIN_PASSWORD=going-home-together stet run --watch

You'll play three people at that address, so give each a browser or a browser profile of their own, or sign out between turns. No mail is sent. It's printed in the terminal, on lines that begin with `mail:`.

1. **Two pilgrims join.** Choose "Create an account", and enter `budi@example.com`, `Budi` and the password `going-home-together`. Choose "Join", copy the code that's printed under "Your code to join", and choose "Join" again. The page says "Your group leader hasn't let you in yet." Do the same for `siti@example.com` and `Siti`.
2. **The admin lets them in.** Sign in with the address and the password that you started with. An admin can do all that a leader can. On People, choose "Let in" beside Budi and beside Siti. Their pages open by themselves.
3. **Budi enters his trip.** Choose "Enter my trip". His bag weighs `15` kg, and he leaves Jeddah tomorrow at 14:00. His flight is `GA 981`, which lands in `Jakarta` the day after, with a limit of `20` kg. Pick the airport from the list, and choose "Save my trip". My trip shows "5 kg spare".
4. **Siti posts a parcel.** Choose "Post a parcel". It's called `Books`, weighs `4` kg, is going to `Jakarta`, and holds `8` of `books`. Choose "Post and find a carrier". Under "Who can take it" she sees Budi, with "Room for 5 kg". The admin's Overview lists Books, with the reason "Sender needs to ask".
5. **Siti asks Budi.** Choose "Ask" beside his name. He shows as "Asked to inspect it", and the reason on Overview becomes "Waiting for inspection".
6. **Budi inspects it and accepts.** On My trip, open Books, which is under "You've been asked to carry". Tick "8 × books" and "I opened it in person", and choose "Accept this parcel". They both see "Accepted by Budi", and his My trip now shows "1 kg spare".
7. **The admin checks the Overview.** It shows 0 kg still unplaced and 4 kg placed, and says "No parcel is waiting for a carrier."

Stop the app with Ctrl-C. It saves everything in data/, so delete that folder to start afresh.

## Reading the code
[NOTES.md](NOTES.md) has the rules, and [AGENTS.md](AGENTS.md) says how to work here. Start with these files:
- src/bag.stet works out what fits in a bag.
- src/rules.stet has what every change has to keep, under the headings and numbers of NOTES.md. src/state.stet has the tables, and lists those rules in the same order.
- src/access.stet says who may see and do what.
- share/standing.stet says what each action does to a sender's request and a companion's answer.
- src/routes.stet lists the files that have the server's calls, and site/src/app.stet starts the page.
- src/scene_helpers.tests shows how a test sets a scene.

To check a change, run `stet prove && stet test --scripts`.

## What's proved
A parcel's *goods* are its weight, contents and destination. A *match* is a companion who is offering their spare kilos, hasn't left, collects their bag at the parcel's airport, and has room as far as there. Someone has *left* while the departure that they've entered is in the past.

**Of every change that the server saves,** including by code that's added later:
- An accepted parcel counts in its carrier's bag alone, at its current weight and destination. Any other parcel counts in no bag.
- Only its pilgrim changes a trip, and only its sender posts, edits or withdraws a parcel. No flight of a new or changed trip lands more than 30 days after its departure's date.
- A change to a parcel's goods leaves it with no carrier, no planned carrier, no offer and no "no", and keeps its requests. Otherwise, until it's withdrawn, only a companion changes their own answer.
- Someone only becomes a carrier by their own choice, after the sender has asked them, and before they've left. Once they've left, the goods that they carry don't change.
- An acceptance is only canceled by its carrier, by a leader, or by its sender before the carrier has left. The carrier and the sender each get an alert if someone else did it.
- A sender gets an alert when their carrier changes the departure, or the number or landing date of the flight that brings the parcel.
- Only its carrier hands a parcel over, once they've left and the landing day that they've entered has begun. It never changes after that.
- Only a leader puts a parcel in the plan, which changes no request, acceptance, parcel or trip. All that's planned for a companion fits their bag together with what they've accepted, and until they leave they're a match who hasn't said no.

**Of the server as it is today:**
- A bag passes the app's check just when it and its parcels are within the limit on every flight that those parcels ride, and it's collected at each parcel's airport.
- The room that's worked out for a bag is exact: a parcel within it is safe to add, and a heavier one isn't. A parcel's list of matches has every companion who can take it, once.
- Accepting a waiting parcel succeeds just when the person is a match, has been asked, has ticked every item of its current version, and says that they did so in person.
- Asking a match, canceling, handing over and withdrawing succeed whenever they're allowed, from a screen that's up to date.
- A split loses nothing and adds nothing, and changes no other parcel.
- Planning keeps every planned carrier, and only leaves a waiting parcel without one if nobody could be one. Once asked, a planned carrier can inspect and accept their parcels in any order.
- The leader's overview lists each unplaced parcel on the board once, with the right reason. A carrier's list has each parcel that they're carrying, and a pilgrim's list of alerts has all that are saved for them.
- For anyone but a parcel's sender and its current carrier, who meets it makes no difference to any reply or refusal from the four calls that can read it (src/privacy.stet).

The proofs begin with what the server receives, and end at its reply. They take it on trust that Stet's store and sign-in work, and say nothing of timing, or of a call that panics. They also rely on four things that are only tested: the ranks of the roles, working out a departure from Saudi time, looking up a person's name, and keeping the list of disabled people in step with their accounts.

**Some things are checked at run time, and not proved.** A bag is checked whenever it's made or loaded. Every change is checked to leave a parcel with one planned carrier at most, and to alter a name, a profile or someone's place on the board only if its author may. When a server starts on another release's data, it checks that the bags, the parcels and the plan agree, and doesn't start if they don't. An operator can skip that with `skip-invariants`, and then nothing vouches for those rows.

## What's only tested
The claims in the code go into more detail than that list. Whatever has no claim is only tested, and these matter most:
- Everything on the page, including how it reads a weight, an airport or a phone number, and that the checklist sends just what was ticked.
- That a fair post, edit, trip or offer succeeds, and that an edit saves what was sent.
- The order of the matches, which carrier planning picks, and which planned parcels are kept when a bag has too little room.
- The board, the suggested routes, the leader's totals and table of bags, and the reasons that refusals and alerts give.
- That no other call shows a person what they shouldn't see.
- Races, lost replies and crashes, and that an earlier release's data keeps its meaning.

src/model.tests compares the server with a plain model of NOTES.md, over long random walks. src/state.tests breaks each rule on purpose, to show that it isn't too loose. src/readme.tests follows the example above. test/large_group.py has the built server plan 300 parcels among 450 pilgrims in under two seconds.

## Limits
- The app takes people's word for weights, limits, dates and inspections. It saves an acceptance, but not the inspection.
- One server is one group, and everyone who has been let in shares one board.
- A flight's allowance is one figure. Limits for each piece, cabin bags and sizes aren't tracked.
- Airports come from a fixed list.
- Alerts aren't mailed, and the mail that is sent is only in English. No native speaker has read the Indonesian.

**These five bugs are open:**
- Searching the overview's unplaced parcels for a reason, such as "Too heavy", gives the wrong rows.
- A long title without spaces makes its parcel's screen too wide for a phone.
- A route with several airports makes Board too wide for a phone, and a carrier's long name can do that to a parcel's screen.
- On Edit parcel, a reload drops a changed phone number for whoever meets it, with no warning.
- A pilgrim who opens /people in Indonesian is refused in English.

**These gaps are known:**
- A flight that left earlier than was entered can't be recorded, so a sender can still change a parcel that's in the air.
- When a carrier is disabled after leaving, the sender gets no alert, and the parcel's screen no longer gives the flight.
- The alert for a split doesn't say that there are now two parcels, and goes once the carrier accepts the original again.
- If nobody is named to meet a parcel, its sender is shown as meeting it, even if they don't fly there.
- A carrier gets no alert when someone else is to meet the parcel.
- The link that calls whoever meets a parcel adds no country code, and there's no WhatsApp link for them.
- A phone number with dots, or with the invisible marks that pasting can bring, is refused without saying what's wrong with it.
- Typing `Bali` and Enter chooses Balikpapan, since Bali's airport is listed as Denpasar. `Jogja`, `Pangkal Pinang` and `Medina` find nothing.
- Going to Board and back, or a reload, empties the form for a new parcel or a first trip once an airport has been picked or a row added.
- If another tab splits off an item that's being edited, Edit parcel's question calls that item by a number, and not by its name.
- Changing the language clears the board's filter, and goes back to the overview's first tab.
- A refusal in Indonesian writes a weight as 1.5, where the rest of the page writes 1,5.
- Arabic script may come out in the wrong order in the notices where Stet itself quotes what was typed. No test covers those.

## Stet's parts
It uses the look, data_table, combobox, dialog, menus, tabs, toasts, avatar and icons. The board's parcels are luggage tags, and People is the starter's list, so neither is a data_table. The board's filter is a plain select, since it has only the few airports that are in use. A leader chooses a planned carrier with a button beside each match, and not with a combobox, since that list already shows their room and their answer.

## Putting it online
Stet's pages are experimental, and `stet doc KNOWN.pages` lists their known bugs.

For a hosting service, run `stet release --verify --target x86_64-linux-gnu` and then `stet deploy docker`, which adds a Dockerfile and out/backup. Ship everything in out/, and give it these settings. `stet doc DEPLOY BACKUPS` has the rest.
- HOST=0.0.0.0 serves other machines, and PORT is 8080 by default. HOSTS lists the names that people call it by, separated by commas, such as notes.example.com or a router's nas.lan or nas.fritz.box. The server refuses any other, apart from an address or a local name such as localhost.
- STET_BEHIND_PROXY=https says that a proxy in front of it handles TLS. With no proxy, as on a local network, set it to `none`. Passwords and cookies then travel unencrypted.
- DATA is the folder that it saves in, which has to be on a disk that lasts. After the first start, set DATA_THERE=1, so that it won't start empty if that disk is missing. Back it up with `out/backup --from FOLDER --to NEW_FOLDER`, and never with cp. Do that before an upgrade, since an earlier release may not be able to open what a later one saves.
- ADMIN_EMAIL and ADMIN_PASSWORD add an admin. Use an address that's yours, since its mail can reset the password. The server starts without an admin too, but then nobody can be let in. Any admin can demote or disable another. If no admin can sign in, a new address adds another.
- SMTP is the mail relay's HOST:PORT, and SMTP_LOGIN is user:password@HOST if it needs a login. MAIL_FROM is the sender's address, and SITE_URL is where a mail's links lead.
