# Reviews

## 2027-01-08, at b167c11
I ran the built server, with a Chromium page for each person. Every case starts from the sample order and its eight books, unless it says otherwise.

I found five bugs, none of them grave. I found no way to publish a story too early against the rules, offer a class a book that it can't read, change an edition, or see what's hidden.

### Bugs, worst first
1. **The last plan's effects are shown as this plan's, after another member's change.**
   - Input: the plan has k in lesson 5, and one member has it open. A second member moves k to lesson 9.
   - Right: "Checking the books…", and then five books. NOTES.md says that after a change to the plan, its effects "are hidden until they've been worked out again".
   - Seen: "The letter k moves from lesson 4 to lesson 9", with just "Pik i kam moves from lesson 4 to lesson 5" below it and no sign that this is old. The lessons' numbers did say "Counting…".
   - It lasted 0.3 s on a slow link, 0.4 s with 300 more books of 5,000 characters, and 5 s with those and 581 letters. At that size, starting from a plan that only gave y a lesson, it said "No book's earliest lesson would change" and "0 classes would be left", though five books and a class were affected. The first press of Adopt is still stopped.
2. **Undo stops working once a letter key is pressed, so typing can be lost.**
   - Input: in an empty draft, type `Mama i kam. Papa i kam.`, select it all, press the editor's key for m, and then press Ctrl+Z.
   - Right: the text comes back, as it does if that m is typed on the keyboard. The keys stand in for a keyboard that has no ŋ or ɨ.
   - Seen: the text stays `m`, after three presses and after a reload. With nothing selected, Ctrl+Z doesn't take back the key's letter either.
3. **Search misses a title whose glottal stop is a saltillo.**
   - Input: adopt the letter ꞌ (U+A78C) in lesson 3, and publish "Maꞌa". A teacher, who is shown that letter as ', searches the library for `Ma'a`.
   - Right: the book is found, as "Maʼa" (U+02BC) is. NOTES.md says that every kind of apostrophe is the same character, and that capitals make no difference.
   - Seen: "No book matches that", for all 12 other apostrophes that I tried. Nor does `ꞌama` find "Ꞌama", which begins with its capital. The search of published books under Review misses "Maꞌa" too.
4. **The committee is told "No changes" of a correction that changes the cover.**
   - Input: the author of "Mama" chooses another picture, and sends that. A member opens it under Review.
   - Right: "Changes since the last edition" says that the cover differs, or at least doesn't deny it. Publishing makes an edition with the new cover.
   - Seen: "No changes". The new cover is beside the title, and the old one is nowhere. Likewise, when the page `Mama, mama!` is moved from the text to the translation, the only change that's marked is "Blank line removed".
5. **Titles that look in order are listed out of order under Lessons.**
   - Input: publish "Ma'ama", "Maꞌana" (U+A78C), "Ma'apa", "Mama", "Pan", " Nana" with a space first, and "Ana" with U+200B first, all for lesson 3.
   - Right: Ana, Ma'ama, Maꞌana, Ma'apa, Mama, Nana, Pan. They're to be in order of title, invisible characters are ignored, and all apostrophes are the same. The page doesn't show the space.
   - Seen: Nana, Ma'ama, Ma'apa, Mama, Maꞌana, Pan, Ana.

### For the owner to decide
These follow the rules as they're written, but could hurt someone.
- **A look-alike hyphen hides an untaught letter, even inside a word.** With - as a letter in lesson 9, `Ma-ma` fits lesson 9. Typed with a non-breaking hyphen (U+2011), it counts as two words, and was published for lesson 1. U+2010 passes too. README.md warns only of a word's start and end.
- **So does a look-alike at a word's end,** as README.md says. With a꞉ in lesson 8, `na:` with a plain colon fits lesson 2.
- **A class at lesson 1 has no order of its own.** The page already says "My class is at lesson 1", so its teacher has nothing to set, short of going to 2 and back. When an order that swapped m and i was adopted, that class's letters went from a and m to a and i, and its one book left the shelf. The page said only "Your class is on today's order". The committee's count of classes leaves such a class out.
- **Nobody can see what other authors are drafting,** and authors can't see what others have sent. That's the open question in NOTES.md. Two of them can fill the same empty lesson.
- **ŋ is sorted and searched as n.** A lesson lists "ŋaka", "naka", "Ŋama", "Ŋapa" and "Napa" in that order, though the two are different letters.
- **The ten-second limit can be reached.** With 300 books of 5,000 characters, 581 letters and four open pages, eight quick edits to the plan made calls for the library's list and the words to use run out of time. With the sample's 21 letters none did, and the numbers came in a quarter of a second.
- **On a phone 360 px wide, a whole word of 19 characters makes the plan scroll sideways.** One of 17 fits, and 40 are allowed.

### What held
- 400 random texts, with letters of several characters, accents typed both ways, apostrophes, dashes and invisible characters. The editor's highlights, its earliest lesson and the server's all agreed with a model of my own. Under Lessons each story came once, and each number was its list's length.
- A class's shelves at four lessons, and quick presses of "Next lesson" on a slow link.
- Calls by a visitor and a teacher, orders and editions that don't exist, and a member inviting an invited admin again.
- Two approvals and a return at once, a plan that's changed or adopted behind the confirmation, and double clicks on sending, taking back and inserting a lesson.
- A crash during a save, a restart and a change of role with Lessons open, and eight tabs of it in one browser.
- Leaving unsaved typing and coming back, typing during a slow save, and a draft deleted from another device. What was typed was kept or quoted.
- Editing the plan at the largest size above, where each dialog closed in about 0.1 s, and printing in dark mode.

## 2027-01-08, second review, at 14ac6a1
The code is as the first review had it, and I didn't try its five bugs again. I looked where it hadn't: pasted text, accounts, Back, two devices, dragging, reading together and the largest teaching order. I ran the built server with Chromium, and each case starts from the sample order and its eight books.

I found four more bugs. The first can give a class a letter that it hasn't been taught, and the others are small.

### Bugs, worst first
1. **A pasted line break that can't be seen runs two words together, and lets ng pass as n and g.**
   - Input: paste `Mi go long mun`, a line separator (U+2028) and `go long kanu.` as a story's text. Send it, and publish it. Some word processors use that character for a line break.
   - Right: children see the same words that were checked. Either there's a break between "mun" and "go", or the character is ignored, as NOTES.md says invisible ones are, and the story is for lesson 10. By rule 1, knowing n and g never counts as knowing ng.
   - Seen: it's published for lesson 6, and is ready for a class at 6. "Read together" shows "Mi go long mungo long kanu." on one line, with no gap. Typed as it looks, that text is for lesson 10. The editor and Review also draw such words joined, with no highlight.
   - A paragraph separator (U+2029) and a form feed (U+000C) do the same. With form feeds, what's drawn as "singsing" was published for lesson 6. Two separators in a row start no new page, either. The font here was DejaVu Sans, and another may draw the separators differently.
2. **Back shows a teacher a book that has been withdrawn.**
   - Input: a teacher opens "Kokomo", and then presses Library. A member withdraws it, and it leaves the teacher's library. The teacher presses the browser's Back.
   - Right: "That book isn't in the library". By rule 10, a teacher never sees a book that has been withdrawn.
   - Seen: the whole book, with Print and "Read together". On a slow link the refusal replaced it after 1.3 s. With the link down it was still there after 40 s, and the page said only that it "couldn't be brought up to date". This needs a book that the tab has just had open.
3. **An author is told to send a story again, and can't.**
   - Input: the author of "Kokomo" sends a correction with the text `Kokomo i kamm.` They see the slip, put the text back as it was published, and save.
   - Right: it can be sent, or the page says to take the copy back instead. NOTES.md says that a story with a title, words and a lesson can be sent, and that this replaces the committee's copy.
   - Seen: "They won't see your changes unless you send it again", while "Send to committee" is disabled with no reason given. The slip stays with the committee unless they think to press "Take it back".
4. **A letter's dialog opens by itself.**
   - Input: a member presses w in the plan. A second member removes w, and the first one's dialog goes. The first member then discards the plan.
   - Right: the plan is discarded, and nothing opens.
   - Seen: the dialog for w is back over the plan, with Remove and Save. It also comes back if the second member adds w again.

### For the owner to decide
- **A disabled admin's invitations still work.** An admin invited a second address as an admin, and was then disabled. That link still made a working admin account. Whoever removes an admin has to withdraw those invitations too, and People doesn't say who sent them.
- **A tone mark hides a letter of several characters.** With á and ń in lesson 3, `Kái` was published for lesson 4 and `Mańgo` for 6, though ai is taught in 11 and ng in 10. The committee has to list ái and ńg too, and nothing prompts it to.
- **A hair space (U+200A) parts n from g,** as any space does. It's only about 2 px wide, and "Mungo" with one inside was published for lesson 6.
- **A long word can be broken inside a letter.** In "Read together" on a phone 360 px wide, a line holds about 14 characters. One line ended in the n of ng, and the next began with its g.
- **A correction changes a book while a class is reading it.** "Read together" jumps to the new edition's cover and says nothing, even when the new text is for a later lesson than the class has reached.
- **The letter keys never type into the translation.** With the caret there, a key adds its letter to the story instead.
- **Nobody can change a name.** The first admin is always "Admin", on each book that they write or approve.

### What held
- Joining with an address that has been invited, inviting one that's in use or disabled, an old link after a second invitation, and ADMIN_EMAIL set to a teacher's or a disabled admin's address.
- Two devices saving one draft, and sending from the one that's behind. Each was stopped, and no unseen text was sent.
- Unsaved typing through a refused send, being disabled and being made a teacher. The next person to sign in on that browser didn't see it. A member's half-written note was kept or quoted when the story was sent again or taken back.
- A class's shelves through two adoptions and a move on a slow link, and a lesson that was set while offline.
- Five quick drags on a slow link, odd lesson numbers and lists of letters, and adopting after another member's change.
- HTML in a story, a letter key in the middle of composing a word, highlights at 360 px, dates in Port Moresby's time zone, and printing while "Read together" is open.
- 200 lessons with 600 letters and whole words, 100 waiting stories, and a correction that reorders a story of 5,000 characters. Each screen came in about a second or less. In a story that long, a key took under 0.1 s with the sample order, and up to 0.5 s with the largest.
- A second server on the same data is refused. One whose data file was cut in half starts from what's left, and its log warns of that.
