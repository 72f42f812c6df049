# Headstone Desk

The inquiry desk of a Polish cemetery index. A family asks whether a worn headstone has the surname and year that they hope for, and may give other spellings and a range of years. An editor sends volunteers, who aren't told either, and who type what they can read, with a `?` for each illegible character. The app lines the readings up, fills the gaps and marks the disagreements. The editor then answers, or asks for another visit, to the same stone or a different grave. NOTES.md has the rules.

Editors can keep one note for each cemetery, such as which gate to use, and volunteers see it on every grave that's waiting for them there. Two names are the same cemetery if they differ only in case, or in extra spaces at either end or between words. Any other difference makes another cemetery, so "Stary Cmentarz, Tarnow" and "Stary Cmentarz Tarnów" don't get the note for "Stary Cmentarz, Tarnów". An ó is the same letter whether it was typed as one character or with a separate accent.

## Starting it
It needs Node 22.15 or later.

    ADMIN_EMAIL=you@example.com ADMIN_PASSWORD=a-long-password stet run --watch

Open http://127.0.0.1:8081 and sign in as that admin, who is also an editor. Invite volunteers and editors on the People screen. Anyone else can join as a family historian. With no mail settings, each code and link is printed instead of mailed. Admins can demote or disable each other.

    stet test           # checks the code and runs its tests
    stet prove          # proves its claims
    stet accept         # records the stored types, after they change
    stet release        # writes a release of the server, with the page in it, to out/

## What's proved
About readings:
- Each letter of the Polish alphabet is compared as its own capital, in its own place, so Ł is never L, and Ż, Ź and Z are three letters. This starts from the text once its spaces have been evened out and each separate accent has been joined to its letter, which is only tested.
- Every length that was read gets its own lineup. In it, a character is settled exactly when someone read it and nobody read another, and a disagreement lists all that was read.
- One spelling or year matches exactly when someone read each hoped-for character, and no reading has anything legible that contradicts it.
- One spelling or year is ruled out exactly when something of its line is legible, and each legible reading either has the wrong length, or has the right one and there's a place where a character was read and nobody read the hoped-for one. Gaps alone never rule a name out.
- A stone matches exactly when one of the family's spellings and one year in their range both do, each by itself, so nothing is pieced together from two. It's ruled out exactly when every spelling is, or every year is. A spelling is compared with each reading's surname, and a year with its year of birth or of death, whichever the family meant.
- No two spellings or years with different characters can both be confirmed.
- Giving another spelling or a wider range never makes a stone's fit worse.
- Dropping blanks and repeats from the other spellings loses no other one, and makes none up. That each blank and repeat is dropped, and that what's left is what gets saved, are only tested.
- The readings that count are all those since the latest visit to a different grave, and none from before it. That's proved of the function that fetches them for every screen and for an answer. That each screen combines just those is only tested.

About every change to the saved data, whichever call makes it. These are also checked as each change is saved, apart from who gives a role and that losing one is recorded. They say nothing of rows that an earlier release saved, and they take Stet's store on trust.
- A request is saved in its family's name, under the next number, and never changes, so nobody can add a spelling later. Only they can withdraw it.
- A request is refused if its account's last 50 were all saved in the past 24 hours. The figure of 50, and finding those requests, are only tested.
- Only an editor sends volunteers or answers. An answer never changes, and a closed inquiry stays closed.
- "Confirmed" is only saved with a spelling and a year that its family gave, and that the readings that count match in full. No other answer names any. "Not a match" is only saved if those readings rule the stone out, as described above. Both start from the characters that the text was turned into.
- An inquiry's visit number only goes up, by one, and only when an editor saves that visit's directions. Directions, and the choice of the same stone or a different grave, can only be changed for the visit that's open, and only until it has a reading.
- A reading is its reader's own, is for the visit that's open, and is never changed or removed.
- A reading never comes from the family, from an editor, or from someone who is on record as having been an editor since the inquiry came in.
- Whoever loses the editor's or the admin's role is put on that record, for every inquiry so far, and the record is never removed or lowered. All this goes by account, so it can't tell that one person has two.
- Only an admin gives either role, apart from the admin that ADMIN_EMAIL adds.
- Directions are never saved if the search for the hoped-for spellings and years finds one. The search itself is only tested, as is that it covers them all, and what it misses is listed below.
- Only an editor writes, changes or clears a cemetery's note.
- A note is never saved if that search finds in it a spelling or a year of an inquiry that's with volunteers at its cemetery, and volunteers are never sent to a cemetery whose note has one of theirs.
- Only an editor can set someone else's name.

About a cemetery's note. Which names are the same cemetery is only tested.
- The call that saves one changes no inquiry, visit, reading or answer, and no other cemetery's note.
- A grave that's waiting for a volunteer's reading is sent with the current note of the cemetery in its directions, if there is one. Any other grave is sent with none.

About what people are sent:
- The volunteers' three calls never open a request or an answer, and only the one that opens a grave opens readings. The compiler checks this.
- Opening a grave gives the same reply or refusal whatever any family wrote or was told, their spellings and range included, and so does opening an inquiry, for anyone but its own family. This says nothing of the editors' calls, or of how long a reply takes.
- A grave only shows readings from visits up to one on which that volunteer has saved their own, and none that were set aside. The function that fetches them gives only that inquiry's. Those that fetch a family's readings, and the number set aside, give none until they've been answered.

## What's only tested
- That a letter of any other alphabet keeps its accent marks too. The test tries every letter in Unicode.
- That the ways of typing a hyphen or an apostrophe come to the same characters.
- That no call at all tells a volunteer or a former editor what's hoped for, what others have read or how an inquiry closed, that none tells a family who read their stone or what was set aside, and that families are kept apart. These tests play a scene twice with different secrets, and compare every reply.
- That the desk only takes an answer that the fit allows, apart from "Confirmed" and "Not a match". The table of what each fit allows is proved never to force a yes or a no. Whether two visits were to one stone rests on the editor's word.
- That a note is saved as it was typed, that a blank one clears it, that another editor's change stops a save, that a new note stops no reading, and that families aren't sent it.
- The list of readings that were set aside, their number, and which readings are second looks.
- The suggested forms of a surname, the near misses, and the list of years that fit.
- That what an earlier release saved still opens, with its visits all to the same stone, no notes, one spelling and an exact year, and that its "Confirmed" names those.
- That what the rules allow is accepted. Generated runs of asking with or without another spelling and a range, sending to either grave at either of two cemeteries, writing notes, reading, confirming, denying, withdrawing and changing roles are compared with a plain model.
- Everything on the page, the editors' piles, mail, the rest of accounts and roles, and what happens in a race, on a bad network or in a crash.

## Limits
- The form only suggests regular Polish forms, by a name's last letters. Irregular forms have to be typed, such as Wróblowa for Wróbel or Sikorzyna for Sikora, and some suggestions won't be good Polish.
- If the form for asking is reloaded after a suggestion has been ticked, what was typed is quoted in a notice, and isn't put back in its fields.
- If an editor reloads after another has changed the note, or the inquiry moves to another cemetery while they type, what they'd typed is quoted in a notice, and isn't put back in the field.
- A worn hyphen has to be typed as a ? with no spaces, as the reading form says. NOWAK ? KOWALSKA keeps its spaces, so that reading alone doesn't fit Nowak-Kowalska.

## What the check on directions misses
A cemetery's note gets the same check. The editor has to watch for these:
- In a note, the name or year of an inquiry that has closed, or that isn't with volunteers at that cemetery. A volunteer may also notice which word was taken out of a note just before a new grave appeared.
- A hint, a translation, another inquiry's name or year, or a quoted reading that differs from the name or year, or shows no more than half of it.
- A spelling or an alphabet that the family didn't give, as in "Nowack" for Nowak, "Mueller" for Müller or "Kowalski" for Ковальскій.
- A name that's broken up or run into another word with no capital, as in "No wak" or "jannowak", and a longer name that's made from it, such as "Nowakowski".
- An irregular Polish form, such as "Chrztu" for Chrzest, and the endings of other languages, apart from the English plural.
- A part of a double name that has only one or two letters.
- A year that's shortened, in words, in Roman numerals or inside a number that doesn't have eight digits, as in "'12" or "191203".

## Where things are
- share/ has what both sides use. Start with lettering, collation and fit.stet.
- src/ is the server. state.stet and rules.stet have the data and its rules, access.stet says who may see what, and privacy.stet has the proofs about secrets. Families call inquiries.stet, volunteers visits.stet, and editors queue.stet, desk.stet and cemeteries.stet.
- site/ is the page, which starts in site/src/app.stet.

The page uses Stet's look, data table, tabs, dialogs, menus and toasts. The lined-up readings are a plain table and not extra/data_table, since their columns are positions in a word, which mustn't be sorted, hidden or folded into cards. They don't use extra/diff_view either, which compares two texts by words and shifts them to fit. Each spelling's fit is a plain list, since there's nothing to sort or search. Other spellings are typed in a textarea and not in the combobox's MultiSelect, which gives the Polish letter keys no way to type into it, and whose chips wouldn't come back after a reload.

## Putting it online
Stet's pages are experimental, and `stet doc KNOWN.pages` lists their known bugs.

For a hosting service, run `stet release --verify --target x86_64-linux-gnu` and then `stet deploy docker`, which adds a Dockerfile and out/backup. Ship everything in out/, and give it these settings. `stet doc DEPLOY BACKUPS` has the rest.
- HOST=0.0.0.0 serves other machines, and PORT is 8080 by default. HOSTS lists the names that people call it by, separated by commas, such as notes.example.com or a router's nas.lan or nas.fritz.box. The server refuses any other, apart from an address or a local name such as localhost.
- STET_BEHIND_PROXY=https says that a proxy in front of it handles TLS. With no proxy, as on a local network, set it to `none`. Passwords and cookies then travel unencrypted.
- DATA is the folder that it saves in, which has to be on a disk that lasts. After the first start, set DATA_THERE=1, so that it won't start empty if that disk is missing. Back it up with `out/backup --from FOLDER --to NEW_FOLDER`, and never with cp. Do that before an upgrade too, since a release from before cemeteries had notes won't start on data that has one.
- ADMIN_EMAIL and ADMIN_PASSWORD add an admin. Use an address that's yours, since its mail can reset the password. If no admin can sign in, a new address adds another.
- SMTP is the mail relay's HOST:PORT, and SMTP_LOGIN is user:password@HOST if it needs a login. MAIL_FROM is the sender's address, and SITE_URL is where a mail's links lead.
