# Spare Kilos Going Home

A board for one pilgrimage group on its way back to Indonesia, in English and Indonesian. Pilgrims enter their bag and their flights, and post what doesn't fit as parcels. The app finds companions who have room on every flight as far as that airport. A carrier ticks off a parcel's contents in person before accepting it, and the leader sees what's still unplaced, and why.

    ADMIN_EMAIL=you@example.com ADMIN_PASSWORD=… stet run --watch    # needs Node 22.15 or later
    stet prove && stet test --scripts

Open http://127.0.0.1:8081, and sign in as that admin. On People, invite pilgrims and leaders, or let in those who have joined by themselves. With no mail settings, each mail is printed. The server starts without an admin too, but then nobody can be let in. Any admin can demote or disable another.

[NOTES.md](NOTES.md) has the rules. To read the code, start with src/bag.stet (the limits), src/rules.stet (what every change has to keep) and src/access.stet (who may do what). The page starts in site/src/app.stet.

## What's proved
- A saved bag and its accepted parcels are within the limit on every flight that those parcels ride, and the bag is collected at each one's airport. That's checked whenever a bag is made or loaded, and the check is proved to match the rule.
- The room that's worked out for a bag is exact: a parcel within it is safe to add, and a heavier one isn't. Taking a parcel out never breaks a limit.
- After any mutation, an accepted parcel is in just its carrier's bag, at its current weight and destination, and any other parcel is in no bag.
- No mutation changes a parcel's weight, contents or destination and leaves it with a carrier.
- Someone only becomes a carrier by their own call, for another person's unplaced parcel, after its sender has asked them.
- Only its pilgrim changes a trip, and only its sender posts or withdraws a parcel, or changes its title or goods. Once it's handed over, those and its carrier never change.
- The one function that can read who meets a parcel answers only its sender and its current carrier.

These take it on trust that Stet's store and sign-in work.

## What's only tested
That a fair call succeeds, the inspection's checklist, who may cancel or hand over, departure times, alerts, the lists of matches, the leader's figures, and that no other route shows a person what they shouldn't see. So are races, stale screens, lost replies, crashes, and everything on the page.

The app takes people's word for weights, limits and inspections. No native speaker has read the Indonesian, and the mail is only in English.

## Stet's parts
It uses the look, data_table, combobox, dialog, menus, tabs, toasts, avatar and icons. The board's parcels are luggage tags, and People is the starter's list, so neither is a data_table. The board's filter is a plain select, since it has only the few airports that are in use.

## Putting it online
Stet's pages are experimental, and `stet doc KNOWN.pages` lists their known bugs.

For a hosting service, run `stet release --verify --target x86_64-linux-gnu` and then `stet deploy docker`, which adds a Dockerfile and out/backup. Ship everything in out/, and give it these settings. `stet doc DEPLOY BACKUPS` has the rest.
- HOST=0.0.0.0 serves other machines, and PORT is 8080 by default. HOSTS lists the names that people call it by, separated by commas, such as notes.example.com or a router's nas.lan or nas.fritz.box. The server refuses any other, apart from an address or a local name such as localhost.
- STET_BEHIND_PROXY=https says that a proxy in front of it handles TLS. With no proxy, as on a local network, set it to `none`. Passwords and cookies then travel unencrypted.
- DATA is the folder that it saves in, which has to be on a disk that lasts. After the first start, set DATA_THERE=1, so that it won't start empty if that disk is missing. Back it up with `out/backup --from FOLDER --to NEW_FOLDER`, and never with cp.
- ADMIN_EMAIL and ADMIN_PASSWORD add an admin. Use an address that's yours, since its mail can reset the password. If no admin can sign in, a new address adds another.
- SMTP is the mail relay's HOST:PORT, and SMTP_LOGIN is user:password@HOST if it needs a login. MAIL_FROM is the sender's address, and SITE_URL is where a mail's links lead.
