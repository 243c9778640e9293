# Reviews

## 2027-01-08, at b167c11
I ran the built server, with a Chromium page for each person. Every case starts from the sample order and its eight books, unless it says otherwise.

I found five bugs, none of them grave. I found no way to publish a story too early against the rules, offer a class a book that it can't read, change an edition, or see what's hidden.

### Bugs, worst first
1. **The last plan's effects are shown as this plan's, after another member's change.**
   - Input: the plan has k in lesson 5, and one member has it open. A second member moves k to lesson 9.
   - Right: "Checking the books…", and then five books. NOTES.md says that after a change to the plan, its effects "are hidden until they've been worked out again".
   - Seen: "The letter k moves from lesson 4 to lesson 9", with just "Pik i kam moves from lesson 4 to lesson 5" below it and no sign that this is old. The lessons' numbers did say "Counting…".
   - It lasted 0.3 s on a slow link, 0.4 s with 300 more books of 5,000 characters, and 5 s with those and 581 letters. At that size, starting from a plan that only gave y a lesson, it said "No book's earliest lesson would change" and "0 classes would be left", though five books and a class were affected. The first press of Adopt is still stopped.
2. **Undo stops working once a letter key is pressed, so typing can be lost.**
   - Input: in an empty draft, type `Mama i kam. Papa i kam.`, select it all, press the editor's key for m, and then press Ctrl+Z.
   - Right: the text comes back, as it does if that m is typed on the keyboard. The keys stand in for a keyboard that has no ŋ or ɨ.
   - Seen: the text stays `m`, after three presses and after a reload. With nothing selected, Ctrl+Z doesn't take back the key's letter either.
3. **Search misses a title whose glottal stop is a saltillo.**
   - Input: adopt the letter ꞌ (U+A78C) in lesson 3, and publish "Maꞌa". A teacher, who is shown that letter as ', searches the library for `Ma'a`.
   - Right: the book is found, as "Maʼa" (U+02BC) is. NOTES.md says that every kind of apostrophe is the same character, and that capitals make no difference.
   - Seen: "No book matches that", for all 12 other apostrophes that I tried. Nor does `ꞌama` find "Ꞌama", which begins with its capital. The search of published books under Review misses "Maꞌa" too.
4. **The committee is told "No changes" of a correction that changes the cover.**
   - Input: the author of "Mama" chooses another picture, and sends that. A member opens it under Review.
   - Right: "Changes since the last edition" says that the cover differs, or at least doesn't deny it. Publishing makes an edition with the new cover.
   - Seen: "No changes". The new cover is beside the title, and the old one is nowhere. Likewise, when the page `Mama, mama!` is moved from the text to the translation, the only change that's marked is "Blank line removed".
5. **Titles that look in order are listed out of order under Lessons.**
   - Input: publish "Ma'ama", "Maꞌana" (U+A78C), "Ma'apa", "Mama", "Pan", " Nana" with a space first, and "Ana" with U+200B first, all for lesson 3.
   - Right: Ana, Ma'ama, Maꞌana, Ma'apa, Mama, Nana, Pan. They're to be in order of title, invisible characters are ignored, and all apostrophes are the same. The page doesn't show the space.
   - Seen: Nana, Ma'ama, Ma'apa, Mama, Maꞌana, Pan, Ana.

### For the owner to decide
These follow the rules as they're written, but could hurt someone.
- **A look-alike hyphen hides an untaught letter, even inside a word.** With - as a letter in lesson 9, `Ma-ma` fits lesson 9. Typed with a non-breaking hyphen (U+2011), it counts as two words, and was published for lesson 1. U+2010 passes too. README.md warns only of a word's start and end.
- **So does a look-alike at a word's end,** as README.md says. With a꞉ in lesson 8, `na:` with a plain colon fits lesson 2.
- **A class at lesson 1 has no order of its own.** The page already says "My class is at lesson 1", so its teacher has nothing to set, short of going to 2 and back. When an order that swapped m and i was adopted, that class's letters went from a and m to a and i, and its one book left the shelf. The page said only "Your class is on today's order". The committee's count of classes leaves such a class out.
- **Nobody can see what other authors are drafting,** and authors can't see what others have sent. That's the open question in NOTES.md. Two of them can fill the same empty lesson.
- **ŋ is sorted and searched as n.** A lesson lists "ŋaka", "naka", "Ŋama", "Ŋapa" and "Napa" in that order, though the two are different letters.
- **The ten-second limit can be reached.** With 300 books of 5,000 characters, 581 letters and four open pages, eight quick edits to the plan made calls for the library's list and the words to use run out of time. With the sample's 21 letters none did, and the numbers came in a quarter of a second.
- **On a phone 360 px wide, a whole word of 19 characters makes the plan scroll sideways.** One of 17 fits, and 40 are allowed.

### What held
- 400 random texts, with letters of several characters, accents typed both ways, apostrophes, dashes and invisible characters. The editor's highlights, its earliest lesson and the server's all agreed with a model of my own. Under Lessons each story came once, and each number was its list's length.
- A class's shelves at four lessons, and quick presses of "Next lesson" on a slow link.
- Calls by a visitor and a teacher, orders and editions that don't exist, and a member inviting an invited admin again.
- Two approvals and a return at once, a plan that's changed or adopted behind the confirmation, and double clicks on sending, taking back and inserting a lesson.
- A crash during a save, a restart and a change of role with Lessons open, and eight tabs of it in one browser.
- Leaving unsaved typing and coming back, typing during a slow save, and a draft deleted from another device. What was typed was kept or quoted.
- Editing the plan at the largest size above, where each dialog closed in about 0.1 s, and printing in dark mode.
