# Notes

## Open questions
None.

## Rules that must always hold

### Reading
1. Words are split by taking the longest letter first, so knowing n and g never counts as knowing ng. That's so even while ng has no lesson.
2. Children can read a word once it has been taught as a whole word, or once every letter in it has been taught. A whole word doesn't teach its letters, or any longer word.
3. A story's earliest lesson is the first by which children can read every word of its title and its text.
4. A letter is highlighted just when it hasn't been taught, and nor has its whole word.

### Publishing
5. No story is published for a lesson by which children can't read it. It's published for its earliest lesson.
6. A published edition keeps the text, the teaching order and the lesson that it was approved with, whatever an author or the committee changes later, and wherever it's shelved. A correction is a new edition, by the same author, and the old one stays as it was.
7. The committee publishes only what an author sent, and only the text and the teaching order that were on their screen.

### The library
8. The books that are ready for a class are exactly the library's books that it can read by its lesson in its own order. A letter of today's alphabet that its order lacks counts as a letter with no lesson.

### Who may see and do what
Each role can also do all that the ones above it in this table can.

| Who | May |
|-|-|
| A visitor | Sign in, or join as a teacher |
| A teacher | Read and print the library's books, read each adopted order, set the lesson that their own class has reached, and move it to another order |
| An author | Write, change and delete their own drafts, send one to the committee, take it back, and drop a copy that was returned |
| The committee | See and change the plan for the alphabet and the lessons, and adopt or discard it. Read what's been sent, and publish it or return it with a note. Withdraw a book or put it back. Invite and disable teachers and authors, and make one the other |
| An admin | Give any role, and demote or disable anyone else |

9. Nobody but its author sees or changes a draft. The committee sees only the copy that was sent to it.
10. A teacher never sees a story that hasn't been published, or a book that has been withdrawn. Only a book's latest edition can be put back. Back and Forward never show them one that their tab has seen leave the library, even briefly, unless it has been put back.

### The teaching order
11. A letter or a whole word is listed only once. A letter and a whole word may be spelled the same.
12. Every change to the alphabet or the lessons goes into one plan. Until it's adopted, a plan makes no difference to what teachers and authors are told, or to what's published.
13. A plan is adopted or discarded whole, and only if it has changes and is the one that was on the member's screen. Adopting publishes nothing.
14. Adopted orders are numbered from 1, are dated, and never change. The latest is today's order, which writing, sending, reviewing and approving again go by.

### Classes
15. Once a teacher has set a lesson, nothing that the committee does changes it, or which letters and whole words that class counts as taught.
16. On adoption, a class moves to the new order by itself just when everything that has a lesson in its own order has the same lesson there, and nothing else is taught there in a lesson that it has reached.
17. Setting a lesson or moving a class is refused from a screen that showed it on another order.

### Each lesson's stories
18. No story is counted twice, or under any lesson but its earliest in the order that's shown. An adopted order checks it as for a class on that order, and the plan as if it were adopted.
19. Each number is the length of the list that it opens.
20. Only the stories that the viewer may see are counted. A teacher gets the library, an author also their own waiting stories and drafts, and the committee also all that are waiting.

### What children see
21. Wherever the check parts two words, children see them apart.

### Invitations
22. No invitation gives a role above teacher that its giver can no longer give, unless it's from before givers were recorded.

## Other rules that a user would notice
- Capitals make no difference, and nor does how an accent was typed. Invisible characters are ignored, but for the four that can make text run from right to left. In a story, those are outside the alphabet, and are reported as �.
- A letter with a tone mark is its own letter. Knowing a doesn't count as knowing á, so the alphabet has to list both.
- Spaces, hyphens and dashes separate words, and other punctuation at a word's start or end is skipped. A run of it with writing directly on both sides is part of the word and outside the alphabet, and the author is told that a space may be missing. Punctuation that's part of a letter, as the colon of a: may be, is always that letter.
- Every kind of apostrophe is the same character, and so is a prime. If it's a letter, it's never taken for a quotation mark. If it isn't, it's punctuation, but ʻ, ʼ, ʽ, ʹ and ꞌ are outside the alphabet anywhere, since those are only used as letters.
- A digit, a symbol, punctuation inside a word or any other character outside the alphabet can only be read in a whole word that's taught. A whole word can begin or end with a glottal stop only once that's in the alphabet, and the member is told to add that letter first.
- Spaces, commas and semicolons separate a list of letters or whole words. If a letter in it has any other punctuation but an apostrophe, or a mathematical sign, each such letter is named and the member is asked first. That includes & % @ and #. Declining adds none of the list, and keeps what was typed.
- A line or paragraph separator, a form feed, a vertical tab, U+0085 and a lone carriage return each show as a line break, and a carriage return with a line feed is one. In a title, any break shows as a space. A narrow space shows as an ordinary one, and so does a tab, which can be as narrow. That goes for a translation too, and for books that are already published, whose saved text stays as it is.
- The editor swaps those for ordinary ones as they're pasted. If such a paste has over 500 lines, neither it nor earlier typing can be undone. If a draft was saved with some, it shows ordinary ones, which are saved once that field has been typed in.
- A blank line in a story starts a new page, even if it has invisible characters. A story's translation is for teachers, and isn't checked.
- A letter's or a whole word's key can be undone and redone as typing can, in the title and in the text.
- The lesson that an author is writing for only decides what's highlighted. A story can be sent if it has a title and some words, and fits any lesson.
- An author can go on editing after they send a story. Sending it again replaces the committee's copy, and clears its note. If their screen hadn't shown that note, the send is stopped once, the note is shown, and what they've typed stays.
- Dropping a returned copy removes its note too, and leaves the draft and any book as they are. From a screen that's out of date, it never removes a newer copy or note.
- Deleting a draft also takes back what was sent. Its book stays, but can no longer be corrected.
- Delete is stopped once if the story has been changed, sent or decided on since it was shown, and so is taking back a copy that has been replaced.
- With the plan, the committee sees each letter and whole word that's added, removed or moved, each library book whose earliest lesson would change, each waiting story that would fit no lesson, and how many classes would be left on earlier orders. That counts those that are behind already, and those whose teacher has been disabled. While the plan has changes, each of the committee's screens says that they aren't adopted yet.
- Rearranging the alphabet is a change, and is shown with the others. A change that's undone by hand is none.
- An approval is refused from a screen that showed an earlier order, even one that lists just what today's does.
- Lessons opens on a teacher's own order, on today's for an author and on the plan for a member, even if they have a class. Their class's order is marked in the list of orders, and anyone can choose any that was adopted.
- Under Lessons, each lesson has its number of stories or says that it has none, and so do the stories that fit no lesson. The number opens a list of their titles, authors and stages. That's in order of stage, and then of title, where capitals and accents make no difference.
- A story counts at the first stage that it's in, by the title and text that it has there: in the library, waiting or draft. A returned story is a draft, and so is a withdrawn book with no correction waiting, so only their author sees them. A draft isn't counted if its text has no words.
- Stories that the viewer may not open aren't counted, even as a number. So two authors can write for the same lesson without knowing it.
- A title in those lists opens the book, or the draft. A waiting story's opens its review for a member, and its draft for an author.
- The numbers follow changes without a reload. After a change to the plan, they and the plan's effects are hidden until they've been worked out again, and the plan can be edited meanwhile. If counting fails, the page says so and tries again.
- A class begins on today's order when its teacher first sets a lesson, which they can't do before there is one. Until then they see lesson 1 of today's, aren't counted as a class, and are told that it hasn't begun. The library offers to begin it at lesson 1 with one press, and choosing a later lesson or moving it begins it too. A class that stays on an earlier order is told of today's.
- A teacher can move their class to any adopted order, at any lesson. They're first told each letter taught by then that it hasn't been taught, and each such whole word that it can't already read. The move is stopped once if that list is out of date. The lesson that's suggested is the latest with nothing missed, up to that order's last, or else 1.
- An order that was saved before orders were numbered becomes order 1 if it lists anything, with every class on it. Its date is that of the upgrade. If it was empty, a class keeps its lesson and stays on that empty order, which has no number. It leaves it as a class leaves any other.
- Every library book is shelved, counted and sorted by its earliest lesson in the class's order, and so are search results. One that fits no lesson comes last, and is never ready. Its badge, its page and its printed cover give that lesson, and the approved one too if that differs. If the class's order isn't today's, the library, the page and the cover give its number. The committee can approve a book again for its lesson in today's order, as a new edition.
- A book's page lists the words that the viewer's own class can't read by its lesson in its own order, and names that lesson. If the class hasn't begun, it says so and goes by lesson 1.
- A book that was published before punctuation inside a word was reported still opens as it was approved. It's shelved by today's check like any other, so it may fit no lesson.
- The library lists each book's latest edition, which links to the earlier ones. Withdrawing a book hides all its editions so far, and putting it back brings back only the latest. Publishing a correction returns a withdrawn book to the library too, and the member is told so first.
- After Back or Forward, a book's page waits until the server has confirmed that a teacher or an author may still read it. With the link down it says that the book can't be opened, and keeps trying. A book that's already open stays readable.
- Inserting or removing a lesson renumbers the plan alone. Drafts and classes keep their numbers, and books their approved lessons.
- Anyone may join as a teacher, and so read the library.
- An invitation's giver is whoever last gave it its role, by sending it or by changing that. As soon as they're disabled, or may no longer give that role, it's withdrawn for good. One as a teacher stays, and so does anyone who has accepted.
- A committee member may publish their own story. Each book says who approved it.
- An author may still see their own withdrawn text. They can't open the book in the library, but their own story says that it was withdrawn, and their page is sent its latest text.
- There's no cap on how many stories an author may send.
- An author who is made a teacher can't open their drafts, which are kept for them. What they've already sent can still be published.
- There can be 200 lessons, and 600 letters and whole words in all. A letter can have 6 characters, a whole word 40, a title 80 and a story 5,000. A character of a letter or a whole word can have 6 accents.
