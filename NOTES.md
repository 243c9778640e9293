# Notes

## Open questions
There are none.

## Rules that must always hold

### Reading
1. Words are split by taking the longest letter first, so knowing n and g never counts as knowing ng. That's so even while ng has no lesson.
2. Children can read a word once it has been taught as a whole word, or once every letter in it has been taught. A whole word doesn't teach its letters, or any longer word.
3. A story's earliest lesson is the first by which children can read every word of its title and its text.
4. A letter is highlighted just when it hasn't been taught, and nor has its whole word.

### Publishing
5. No story is published for a lesson by which children can't read it. It's published for its earliest lesson.
6. A published edition keeps the text, the teaching order and the lesson that it was approved with, whatever an author or the committee changes later, and wherever it's shelved. A correction is a new edition, by the same author, and the old one stays as it was.
7. The committee publishes only what an author sent, and only the text and the teaching order that were on their screen.

### The library
8. The books that are ready for a class are exactly the library's books that it can read by its lesson in today's order.

### Who may see and do what
Each role can also do all that the ones above it in this table can.

| Who | May |
|-|-|
| A visitor | Sign in, or join as a teacher |
| A teacher | Read and print the library's books, see the teaching order, and set the lesson that their own class has reached |
| An author | Write, change and delete their own drafts, send one to the committee, take it back, and drop a copy that was returned |
| The committee | Change the alphabet and the lessons. Read what's been sent, and publish it or return it with a note. Withdraw a book or put it back. Invite and disable teachers and authors, and make one the other |
| An admin | Give any role, and demote or disable anyone else |

9. Nobody but its author sees or changes a draft. The committee sees only the copy that was sent to it.
10. A teacher never sees a story that hasn't been published, or a book that has been withdrawn. Only a book's latest edition can be put back.

### The teaching order
11. A letter or a whole word is listed only once. A letter and a whole word may be spelled the same.

## Other rules that a user would notice
- Capitals make no difference, and nor does how an accent was typed. Invisible characters are ignored, but for the four that can make text run from right to left. In a story, those are outside the alphabet, and are reported as �.
- A letter with a tone mark is its own letter. Knowing a doesn't count as knowing á, so the alphabet has to list both.
- Spaces, hyphens and dashes separate words, and other punctuation at a word's start or end is skipped. A run of it with writing directly on both sides is part of the word and outside the alphabet, and the author is told that a space may be missing. Punctuation that's part of a letter, as the colon of a: may be, is always that letter.
- Every kind of apostrophe is the same character, and so is a prime. If it's a letter, it's never taken for a quotation mark. If it isn't, it's punctuation, but ʻ, ʼ, ʽ, ʹ and ꞌ are outside the alphabet anywhere, since those are only used as letters.
- A digit, a symbol, punctuation inside a word or any other character outside the alphabet can only be read in a whole word that's taught. A whole word can begin or end with a glottal stop only once that's in the alphabet, and the member is told to add that letter first.
- Spaces, commas and semicolons separate a list of letters or whole words. If a letter in it has any other punctuation but an apostrophe, or a mathematical sign, each such letter is named and the member is asked first. That includes & % @ and #. Declining adds none of the list, and keeps what was typed.
- A blank line in a story starts a new page, even if it has invisible characters. A story's translation is for teachers, and isn't checked.
- The lesson that an author is writing for only decides what's highlighted. A story can be sent if it has a title and some words, and fits any lesson.
- An author can go on editing after they send a story. Sending it again replaces the committee's copy, and clears its note. If their screen hadn't shown that note, the send is stopped once, the note is shown, and what they've typed stays.
- Dropping a returned copy removes its note too, and leaves the draft and any book as they are. From a screen that's out of date, it never removes a newer copy or note.
- Deleting a draft also takes back what was sent. Its book stays, but can no longer be corrected.
- Delete is stopped once if the story has been changed, sent or decided on since it was shown, and so is taking back a copy that has been replaced.
- Books are shelved, counted and sorted by their earliest lesson in today's order, and so are search results. One that fits no lesson comes last, and is never ready. Its badge, its page and its printed cover give today's lesson, and the approved one too if that differs. The committee can approve it again for today's lesson, as a new edition.
- A book's page lists the words that the viewer's own class can't read by its lesson in today's order, and names that lesson. Someone who has never set one is at lesson 1.
- A book that was published before punctuation inside a word was reported still opens as it was approved. It's shelved by today's check like any other, so it may fit no lesson.
- The library lists each book's latest edition, which links to the earlier ones. Withdrawing a book hides all its editions so far, and putting it back brings back only the latest. Publishing a correction returns a withdrawn book to the library too, and the member is told so first.
- Inserting or removing a lesson renumbers the teaching order alone. Drafts and classes keep their numbers, and books their approved lessons.
- Anyone may join as a teacher, and so read the library.
- A committee member may publish their own story. Each book says who approved it.
- An author may still see their own withdrawn text. They can't open the book in the library, but their own story says that it was withdrawn, and their page is sent its latest text.
- There's no cap on how many stories an author may send.
- An author who is made a teacher can't open their drafts, which are kept for them. What they've already sent can still be published.
- There can be 200 lessons, and 600 letters and whole words in all. A letter can have 6 characters, a whole word 40, a title 80 and a story 5,000. A character of a letter or a whole word can have 6 accents.
