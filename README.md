# Headstone Desk

The inquiry desk of a Polish cemetery index. A family asks whether a worn headstone has the surname and year that they hope for, and may give other spellings and a range of years. An editor sends volunteers, who aren't told either, and who type what they can read, with a `?` for each illegible character. The app lines the readings up, fills the gaps and marks the disagreements. The editor then answers, or asks for another visit, to the same stone or a different grave. NOTES.md has the rules.

Editors can keep one note for each cemetery, such as which gate to use, and volunteers see it on every grave that's waiting for them there. Two names are the same cemetery if they differ only in case, or in extra spaces at either end or between words. Any other difference makes another cemetery, so "Stary Cmentarz, Tarnow" and "Stary Cmentarz Tarnów" don't get the note for "Stary Cmentarz, Tarnów". An ó is the same letter whether it was typed as one character or with a separate accent.

## Starting it
It needs Node 22.15 or later.

    ADMIN_EMAIL=you@example.com ADMIN_PASSWORD=a-long-password stet run --watch

Open http://127.0.0.1:8081 and sign in as that admin, who is also an editor. Invite volunteers and editors on the People screen. Anyone else can join as a family historian. With no mail settings, each code and link is printed instead of mailed. Admins can demote or disable each other. Disabling someone doesn't withdraw the invitations that they've sent, even one that makes an admin, so look for those on the People screen and withdraw them too.

    stet test           # checks the code and runs its tests
    stet prove          # proves its claims
    stet accept         # records the stored types, after they change
    stet release        # writes a release of the server, with the page in it, to out/

The tests of layout run in Chromium. Without it, add `--skip-without-chromium` to `stet test`.

## What's proved
### Readings
These, and the rules for answers below, start from text whose spaces have been evened out, and whose separate accents have been joined to their letters. That step is only tested.
- Each letter of the Polish alphabet is compared as its own capital, so Ł is never L, and Ż, Ź and Z are three letters.
- Readings of each length are lined up by themselves. A character is settled exactly when someone read it and nobody read another. A disagreement lists all that was read.
- A spelling or a year matches exactly when someone read each of its characters, and nothing legible in any reading contradicts it.
- A spelling or a year is ruled out in just two cases. Either there are legible readings and none has its length, or those of its length have a place where a character was read and nobody read the hoped-for one. Gaps alone never rule a name out.
- A stone matches exactly when one of the family's spellings and one year in their range both do. Nothing is pieced together from two spellings or two years. The year is that of birth or of death, whichever the family meant.
- A stone is ruled out exactly when every spelling is, or every year is.
- The same readings can't confirm two different spellings, or two different years.
- Giving another spelling or a wider range never makes a stone's fit worse.
- Tidying a family's other spellings drops nothing but blanks and repeats, and makes none up. That it drops all of those, and that the rest are saved, is only tested.
- The readings that count are all those since the latest visit to a different grave, and none from before it. That each screen combines just those is only tested.

### What can be saved
These hold for every call that changes the data. They say nothing of what an earlier release saved, and they take Stet's store and sign-in on trust. All but the two about roles are also checked as each change is saved.
- What a family asks is saved in their name, under the next number. It never changes, so nobody can add a spelling later. Only they can withdraw it.
- An account can't ask again if its last 50 inquiries were all saved in the past 24 hours. The figure of 50, and finding those inquiries, are only tested.
- Only an editor sends volunteers or answers. An answer never changes, and a closed inquiry stays closed.
- "Confirmed" names a spelling and a year that the family gave, and that the readings that count match in full. No other answer names any.
- "Not a match" is only saved if the readings that count rule the stone out.
- An inquiry's visits are numbered in order, and each begins with an editor's directions. Those, and the choice of the same stone or a different grave, can only be changed for the open visit, and only until it has a reading.
- A reading is its reader's own, is for the open visit, and is never changed or removed.
- A reading never comes from the family, from an editor, or from someone who has been an editor since the inquiry came in. This goes by account, so it can't tell that one person has two.
- No new spelling, and no new reading's surname, has both Latin and Cyrillic letters in one word. Only a space or a hyphen ends a word.
- Only an editor can set someone else's name.
- Only an admin makes someone an editor or an admin, apart from the admin that ADMIN_EMAIL adds.
- An editor or an admin who is made a volunteer or a family historian goes on record as having seen every inquiry so far. No change of role undoes that.

### Directions and a cemetery's note
The app searches both for the hoped-for spellings and years, and for quoted readings of them. It's proved that nothing is saved if it finds one, but not that it always finds them. The search is only tested, and its known misses are listed below. Which names are the same cemetery is only tested too.
- Directions aren't saved if the search finds one of that inquiry's spellings or years.
- A note isn't saved if the search finds a spelling or a year of any inquiry that's with volunteers at its cemetery. Nor are volunteers sent to a cemetery if the search finds one of that inquiry's in its note.
- Only an editor writes, changes or clears a note.
- Saving a note changes no inquiry, visit, reading or answer, and no other cemetery's note.
- A volunteer who opens a grave that's waiting for their reading gets the current note of the cemetery in its directions, if it has one. Any other grave comes with no note. Which graves are waiting, and which note an editor is shown, are only tested.

### What people are sent
These are about the server's replies to families and volunteers. They say nothing of the editors' calls, or of how long a reply takes.
- Listing the graves, opening one and saving a reading never look at what a family wrote or was told. Of those, only opening a grave looks at what was read.
- A volunteer who opens a grave gets the same reply or refusal, whatever any family wrote or was told. That doesn't cover what an editor puts in the directions or the note, and the editor's form starts with the cemetery and grave that the family typed.
- Someone who tries to open another family's inquiry learns nothing of what that family wrote or was told.
- A volunteer sees a visit's readings only once they've saved their own for that inquiry, on that visit or a later one. Readings that were set aside aren't sent to them.
- A family isn't given the readings, or the number set aside, until they've been answered. That's proved of the two functions that fetch those, and only tested of the reply as a whole.

## What's only tested
- That a letter of any other alphabet keeps its accent marks too. The test tries every letter in Unicode.
- That the ways of typing a hyphen or an apostrophe come to the same characters.
- That no call at all tells a volunteer or a former editor what's hoped for, what others have read or how an inquiry closed, that none tells a family who read their stone or what was set aside, and that families are kept apart. These tests play a scene twice with different secrets, and compare every reply.
- That the desk only takes an answer that the fit allows, apart from "Confirmed" and "Not a match". The table of what each fit allows is proved never to force a yes or a no. Whether two visits were to one stone rests on the editor's word.
- That the search finds a quoted reading which has a ?, could fit a spelling or a year, and shows more than half of it. Generated readings are judged by the desk's own comparison, and put between any two texts.
- That a reading, directions or an answer are stopped once if what they rest on has changed, even after signing in again. Each form is tried with each kind of change, and each way that the page can hear of it.
- That a changed cemetery or plot clears "The same stone", on generated runs of clicking and retyping.
- That no screen is wider than a phone. Chromium opens the screens at 390 pixels, with the longest text in each field.
- That a note is saved as it was typed, that a blank one clears it, that another editor's change stops a save, that a new note stops no reading, and that families aren't sent it.
- The list of readings that were set aside, their number, and which readings are second looks.
- The suggested forms of a surname, the near misses, and the list of years that fit.
- That what an earlier release saved still opens, with its visits all to the same stone, no notes, one spelling and an exact year, and that its "Confirmed" names those. Any spelling or reading there that mixes alphabets keeps its fit.
- That what the rules allow is accepted. Generated runs of asking with or without another spelling and a range, sending to either grave at either of two cemeteries, writing notes, reading, confirming, denying, withdrawing and changing roles are compared with a plain model.
- Everything on the page, the editors' piles, mail, the rest of accounts and roles, and what happens in a race, on a bad network or in a crash.

## Limits
- The editors' search looks in one pile of their list, and finds an inquiry by any of its spellings, as it was typed. So "Nowak-Kowalska" doesn't find an inquiry for "Nowak - Kowalska", though "Kowalska" does.
- The form only suggests regular Polish forms, by a name's last letters. Irregular forms have to be typed, such as Wróblowa for Wróbel or Sikorzyna for Sikora, and some suggestions won't be good Polish.
- If the form for asking is reloaded after a suggestion has been ticked, what was typed is quoted in a notice, and isn't put back in its fields.
- If an editor reloads after another has changed the note, or the inquiry moves to another cemetery while they type, what they'd typed is quoted in a notice, and isn't put back in the field.
- If an editor changes the cemetery or plot, chooses the stone and then reloads, what they'd typed is quoted in a notice, and isn't put back in its fields.
- A whole word in the wrong alphabet isn't caught. Latin KOT doesn't fit Cyrillic КОТ, though they look the same, and "Not a match" is then accepted. Nor is a look-alike from a third alphabet, such as Greek.
- A ? doesn't end a word, so NOWAK?КОВАЛЬСКАЯ is refused as mixing alphabets, even if the ? is a worn hyphen.
- A worn hyphen has to be typed as a ? with no spaces, as the reading form says. NOWAK ? KOWALSKA keeps its spaces, so that reading alone doesn't fit Nowak-Kowalska.
- One miscounted reading can allow "Not a match". If Wiśniewska's only legible reading is WIŚNIE???, with nine characters in place of ten, the stone doesn't fit.
- Directions that an earlier release saved aren't checked again, so volunteers may still be shown some that today's check would refuse.
- The editors' list shows the cemetery that the family typed, even once volunteers have been sent to another. So it doesn't show which inquiries share a note.
- A family that's answered while their account is disabled gets no mail about it, even once the account is enabled again. The answer is on their inquiry's page.
- The desk goes by account. Someone with two can get round the limit of 50 inquiries, or read a stone from one after seeing the name from the other.

## What the check on directions misses
A cemetery's note gets the same check. The editor has to watch for these:
- In a note, the name or year of an inquiry that has closed, or that isn't with volunteers at that cemetery. A volunteer may also notice which word was taken out of a note just before a new grave appeared.
- A hint, a translation, another inquiry's name or year, or a quoted reading that differs from the name or year, or shows no more than half of it.
- A spelling or an alphabet that the family didn't give, as in "Nowack" for Nowak, "Mueller" for Müller or "Kowalski" for Ковальскій.
- A name that's broken up, as in "No wak", and a longer name that's made from it, such as "Nowakowski".
- A name that's run into another word, unless a small letter and then a capital show the join. So "JanNowak" is found, but not "JNowak", "ŚPNowak", "NOWAKJan" or "jannowak".
- A year or a reading that's spaced out, as in "1 9 1 2" or "N O W ? K".
- A name that's encoded in a link, as in "Wi%C5%9Bniewska", or that's on the linked page.
- An irregular Polish form, such as "Chrztu" for Chrzest, and the endings of other languages, apart from the English plural.
- A part of a double name that has only one or two letters.
- A year that's shortened, in words, in Roman numerals or inside a number that doesn't have eight digits, as in "'12" or "191203".

## Where things are
- share/ has what both sides use. Start with lettering, collation and fit.stet.
- src/ is the server. state.stet and rules.stet have the data and its rules, access.stet says who may see what, and privacy.stet has the proofs about secrets. Families call inquiries.stet, volunteers visits.stet, and editors queue.stet, desk.stet and cemeteries.stet.
- site/ is the page, which starts in site/src/app.stet. A form that rests on what others can change uses site/src/basis.stet, and not `calls.deciding_on`.

The page uses Stet's look, data table, tabs, dialogs, menus and toasts. The lined-up readings are a plain table and not extra/data_table, since their columns are positions in a word, which mustn't be sorted, hidden or folded into cards. They don't use extra/diff_view either, which compares two texts by words and shifts them to fit. Each spelling's fit is a plain list, since there's nothing to sort or search. Other spellings are typed in a textarea and not in the combobox's MultiSelect, which gives the Polish letter keys no way to type into it, and whose chips wouldn't come back after a reload.

## Putting it online
Stet's pages are experimental, and `stet doc KNOWN.pages` lists their known bugs.

For a hosting service, run `stet release --verify --target x86_64-linux-gnu` and then `stet deploy docker`, which adds a Dockerfile and out/backup. Ship everything in out/, and give it these settings. `stet doc DEPLOY BACKUPS` has the rest.
- HOST=0.0.0.0 serves other machines, and PORT is 8080 by default. HOSTS lists the names that people call it by, separated by commas, such as notes.example.com or a router's nas.lan or nas.fritz.box. The server refuses any other, apart from an address or a local name such as localhost.
- STET_BEHIND_PROXY=https says that a proxy in front of it handles TLS. With no proxy, as on a local network, set it to `none`. Passwords and cookies then travel unencrypted.
- DATA is the folder that it saves in, which has to be on a disk that lasts. After the first start, set DATA_THERE=1, so that it won't start empty if that disk is missing. Back it up with `out/backup --from FOLDER --to NEW_FOLDER`, and never with cp. Do that before an upgrade too, since a release from before cemeteries had notes won't start on data that has one.
- ADMIN_EMAIL and ADMIN_PASSWORD add an admin. Use an address that's yours, since its mail can reset the password. If no admin can sign in, a new address adds another.
- SMTP is the mail relay's HOST:PORT, and SMTP_LOGIN is user:password@HOST if it needs a login. MAIL_FROM is the sender's address, and SITE_URL is where a mail's links lead.
