# Headstone Desk

This is the inquiry desk of a Polish cemetery index. It tells a family whether a worn headstone has the surname and the year that they hope to find.

A family asks about a grave, and may give other spellings and a range of years. An editor sends volunteers, who aren't told the name or the year, so that it can't sway what they see. Each types what they can read, with a `?` for each illegible character. The desk lines the readings up, fills the gaps from one another and marks the disagreements. The editor then answers, or asks for another visit, to the same stone or a different grave. Editors can also keep one note for each cemetery, such as which gate to use. NOTES.md has the rules.

## Starting it
You need Stet, and Node 22.15 or later. Run this in the project's folder, wait until it prints "ready", and open http://127.0.0.1:8080.

    ADMIN_EMAIL=you@example.com ADMIN_PASSWORD=a-long-password stet run

That adds an admin, who is also an editor, and keeps what's saved in data/. No mail is really sent. Each code and link is printed in this terminal instead, on the lines that have `mail:`.

## One inquiry, from asking to the answer
You can play every part in one browser, by pressing "Sign out" after each step. Use `a-long-password` for everyone.

1. **Ann asks.** Press "Create an account", enter ann@example.com, the name Ann and the password, and press "Join". Copy the code from the terminal, and press "Join" again. Press "Ask about a grave". Enter the surname `Wiśniewska`, the year `1912` and the cemetery `Stary Cmentarz, Tarnów`, and press "Send inquiry".
2. **The editor sends volunteers.** Sign in as you@example.com. Open "Wiśniewska, died 1912", and press the "Send volunteers" button at the foot of its form. Then go to "People", and invite two volunteers: Bo at bo@example.com, and Cy at cy@example.com. The terminal prints a link for each.
3. **Bo reads the stone.** Open Bo's link, without its quotation marks, and set the password. Press "Sign in with it", and sign in as bo@example.com. Open the grave, which shows no name or year. Enter the surname `WI?NIE???A` and the year of death `19?2`, and press "Save my reading" and then "Save". If you look as the editor now, the list says "Could fit".
4. **Cy reads it too.** Do the same with Cy's link and cy@example.com, entering `??ŚNIEWSK?` and `1?12`. Cy only sees Bo's reading after saving.
5. **The editor answers.** Sign in as you@example.com. The two readings fill each other's gaps, so the list says "Matches". Open the inquiry, choose "Confirmed", and press "Send answer" and then "Send". The terminal prints a link for Ann.
6. **Ann reads the answer.** Open that link, and sign in as ann@example.com. It says "The stone has WIŚNIEWSKA and 1912."

## What's proved
A proof covers every possible input, while a test only tries some. These proofs take Stet's own storage and sign-in on trust, and say nothing of what an earlier release saved.

### Readings and answers
Spaces are first evened out, and separate accents joined to their letters. That step is only tested.
- Polish letters stay distinct, so Ł is never L, and Ż, Ź and Z are three letters.
- Only readings of equal length are lined up. A character is settled exactly when someone read it and nobody read another.
- A stone matches exactly when one whole spelling and one whole year that the family gave were read, and nothing legible contradicts them. "Confirmed" is only saved then, and names those two.
- A stone is ruled out exactly when the legible readings stand against every spelling, or every year. That means that none has its length, or that those of its length have a place where a character was read and nobody read the hoped-for one. Gaps alone never rule a name out. "Not a match" is only saved for a stone that's ruled out.
- Giving another spelling or a wider range never makes the fit worse.
- The readings that count are all those since the latest visit to a different grave, and no others. That each screen combines just those is only tested.

### Who can change what
- What a family asks is saved in their name and never changes, and only they can withdraw it. Tidying their other spellings drops nothing but blanks and repeats. That the rest are saved is only tested.
- An account can't ask again if its last 50 inquiries were all in the past 24 hours. The figure of 50, and finding those inquiries, are only tested.
- Only an editor sends volunteers, answers or changes a cemetery's note. An answer never changes, and a closed inquiry stays closed. Saving a note changes nothing but that note.
- Once a visit has a reading, its directions and its choice of stone never change.
- A reading is its reader's own, and is never changed or removed. It never comes from the account of the family, of an editor, or of someone who has been an editor since the inquiry came in.
- No new spelling, and no new reading's surname, has both Latin and Cyrillic letters in one word.
- Only an editor can set someone else's name. Only an admin appoints an editor or an admin, apart from the one that ADMIN_EMAIL adds.

### Who learns what
These are about what families and volunteers are sent, and not about how long that takes.
- When a volunteer lists the graves, opens one or saves a reading, the desk never looks at what a family wrote or was told. That doesn't cover what an editor puts in the directions, whose form starts with the cemetery and grave that the family typed, or in a note.
- Directions are searched for their inquiry's spellings and years, and a note for those of every inquiry that's with volunteers at its cemetery. If the search finds one, the text isn't saved. Nor are volunteers sent if it finds one of that inquiry's in the note. The search itself is only tested, and its known misses are listed below.
- A volunteer sees a visit's readings only once they've saved their own, on that visit or a later one. They aren't sent readings that were set aside.
- A volunteer gets a cemetery's current note just with a grave there that's waiting for their reading. Which graves are waiting, and which names are the same cemetery, are only tested.
- Someone who tries to open another family's inquiry learns nothing of what that family wrote or was told.

## What's only tested
- Nothing else that the desk sends gives a secret away. A volunteer or a former editor can't tell what's hoped for, how an inquiry closed, or anything of a reading that's hidden from them. A family sees no readings until they're answered, and never learns who read their stone or what was set aside.
- Letters of other alphabets keep their accent marks, and the ways of typing a hyphen or an apostrophe come to the same characters.
- "Possible" and "Couldn't be read" are only accepted where the fit allows them. Whether two visits were to one stone rests on the editor's word.
- A reading, directions or an answer are stopped once if what they rest on has changed.
- A note is saved as it was typed, a blank one clears it, and families aren't sent it.
- No screen is wider than a phone, even with the longest text in each field.
- What an earlier release saved still opens. If it had no choice of stone or other spellings, its visits are to the same stone, and its "Confirmed" names the one spelling and exact year. A spelling or a reading there that mixes alphabets keeps its fit.
- What the rules allow is accepted. Made-up runs of asking, sending, reading and answering are compared with a simple model of the rules.
- The tests also cover the screens, the suggested forms of a surname, near misses, second looks, mail, the rest of accounts and roles, and what happens when people act at once, the network fails or the server crashes.

## Limits
- The editors' search looks in one pile of their list, and finds an inquiry by any of its spellings, as it was typed. So "Nowak-Kowalska" doesn't find an inquiry for "Nowak - Kowalska", though "Kowalska" does.
- The form only suggests regular Polish forms, by a name's last letters. Irregular forms have to be typed, such as Wróblowa for Wróbel or Sikorzyna for Sikora, and some suggestions won't be good Polish.
- Typing is sometimes quoted in a notice, and isn't put back in its fields. That happens on a reload after a family has ticked a suggestion, after another editor has changed the note, or after an editor has changed the place and then chosen the stone. It also happens to a note if the inquiry moves to another cemetery.
- A whole word in the wrong alphabet isn't caught. Latin KOT doesn't fit Cyrillic КОТ, though they look the same, and "Not a match" is then accepted. Nor is a look-alike from a third alphabet, such as Greek.
- A ? doesn't end a word, so NOWAK?КОВАЛЬСКАЯ is refused as mixing alphabets, even if the ? is a worn hyphen.
- A worn hyphen has to be typed as a ? with no spaces, as the reading form says. NOWAK ? KOWALSKA keeps its spaces, so that reading alone doesn't fit Nowak-Kowalska.
- One miscounted reading can allow "Not a match". If Wiśniewska's only legible reading is WIŚNIE???, with nine characters in place of ten, the stone doesn't fit.
- Directions that an earlier release saved aren't checked again, so volunteers may still be shown some that today's check would refuse.
- The editors' list shows the cemetery that the family typed, even once volunteers have been sent to another. So it doesn't show which inquiries share a note.
- A family that's answered while their account is disabled gets no mail about it, even once the account is enabled again. The answer is on their inquiry's page.
- The desk goes by account. Someone with two can get round the limit of 50 inquiries, or read a stone from one after seeing the name from the other.
- Disabling someone doesn't withdraw the invitations that they've sent, even one that makes an admin. Look for those on the People screen, and withdraw them too.

## What the check on directions misses
A cemetery's note gets the same check. The editor has to watch for these:
- In a note, the name or year of an inquiry that has closed, or that isn't with volunteers at that cemetery. A volunteer may also notice which word was taken out of a note just before a new grave appeared.
- A hint, a translation, another inquiry's name or year, or a quoted reading that differs from the name or year, or shows no more than half of it.
- A spelling or an alphabet that the family didn't give, as in "Nowack" for Nowak, "Mueller" for Müller or "Kowalski" for Ковальскій.
- A name that's broken up, as in "No wak", and a longer name that's made from it, such as "Nowakowski".
- A name that's run into another word, unless a small letter and then a capital show the join. So "JanNowak" is found, but not "JNowak", "ŚPNowak", "NOWAKJan" or "jannowak".
- A year or a reading that's spaced out, as in "1 9 1 2" or "N O W ? K".
- A name that's encoded in a link, as in "Wi%C5%9Bniewska", or that's on the linked page.
- An irregular Polish form, such as "Chrztu" for Chrzest, and the endings of other languages, apart from the English plural.
- A part of a double name that has only one or two letters.
- A year that's shortened, in words, in Roman numerals or inside a number that doesn't have eight digits, as in "'12" or "191203".

## Where things are
- share/ has what the server and the page both use. Start with lettering.stet, collation.stet and fit.stet.
- src/ is the server. state.stet and rules.stet have the data and its rules, access.stet says who may see what, and privacy.stet has the proofs about secrets.
- Families call inquiries.stet, whose checks are in intake.stet. Volunteers call visits.stet, and editors call queue.stet, desk.stet and cemeteries.stet. The check on directions starts in giveaway.stet.
- site/ is the page, which starts in site/src/app.stet. A form that rests on what others can change uses site/src/basis.stet, and not `calls.deciding_on`.
- A file's tests are beside it, in one that ends in .tests. Some subjects have a file of their own in src/: open_forms, choice_of_stone, unseen_text and screen_widths. src/routes.tests has the simple model, and src/helpers.tests has the helpers that they all share.

These are the commands for working on it.

    stet test           # checks the code and runs its tests
    stet prove          # proves its claims
    stet accept         # records the stored types, after they change
    stet release        # writes a release of the server, with the page in it, to out/

The tests of screen widths run in Chromium. Without it, add `--skip-without-chromium` to `stet test`. To see your edits as you make them, add `--watch` to `stet run`. The page is then at port 8081, so change 8080 to 8081 in each printed link.

The page uses Stet's look, data table, tabs, dialogs, menus and toasts. The lined-up readings are a plain table and not extra/data_table, since their columns are positions in a word, which mustn't be sorted, hidden or folded into cards. They don't use extra/diff_view either, which compares two texts by words and shifts them to fit. Each spelling's fit is a plain list, since there's nothing to sort or search. Other spellings are typed in a textarea and not in the combobox's MultiSelect, which gives the Polish letter keys no way to type into it, and whose chips wouldn't come back after a reload.

## Putting it online
Stet's pages are experimental, and `stet doc KNOWN.pages` lists their known bugs.

For a hosting service, run `stet release --verify --target x86_64-linux-gnu` and then `stet deploy docker`, which adds a Dockerfile and out/backup. Ship everything in out/, and give it these settings. `stet doc DEPLOY BACKUPS` has the rest.
- HOST=0.0.0.0 serves other machines, and PORT is 8080 by default. HOSTS lists the names that people call it by, separated by commas, such as notes.example.com or a router's nas.lan or nas.fritz.box. The server refuses any other, apart from an address or a local name such as localhost.
- STET_BEHIND_PROXY=https says that a proxy in front of it handles TLS. With no proxy, as on a local network, set it to `none`. Passwords and cookies then travel unencrypted.
- DATA is the folder that it saves in, which has to be on a disk that lasts. After the first start, set DATA_THERE=1, so that it won't start empty if that disk is missing. Back it up with `out/backup --from FOLDER --to NEW_FOLDER`, and never with cp. Do that before an upgrade too, since a release from before cemeteries had notes won't start on data that has one.
- ADMIN_EMAIL and ADMIN_PASSWORD add an admin. Use an address that's yours, since its mail can reset the password. If no admin can sign in, a new address adds another.
- SMTP is the mail relay's HOST:PORT, and SMTP_LOGIN is user:password@HOST if it needs a login. MAIL_FROM is the sender's address, and SITE_URL is where a mail's links lead.
